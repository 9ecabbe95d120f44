// A published notice, laid out so that a store can print it and put it up.
import locale
import ../../src/shoppers { PublicNotice }
import ./freshness { kept_fresh, KeptFresh, Unconfirmed }
import ./poster { Poster, Recalled }

view NoticeScreen(id: Text) at "/notices/{id}" in KeptFresh {
  live at_first = await Server.shoppers.notice(id)
  live latest = kept_fresh(() => await Server.shoppers.notice(id))
  live notice = @latest.answer else @at_first

  <title>{@notice.wording.headline}</title>

  // A withdrawal is an all-clear, so it's only shown while it can be confirmed.
  if @notice.withdrawal is not none and not @latest.is_confirmed {
    <Unconfirmed failure={@latest.failure} that="whether this recall is in force"/>
  } else {
    <PublicPoster notice={@notice}/>
  }
  <nav class="row">
    <a class="button primary" href="/">"Check a can"</a>
    <button on.click={Window.print()}>"Print this notice"</button>
  </nav>
}

view PublicPoster(notice: PublicNotice) {
  <Poster
    headline={notice.wording.headline}
    products={notice.products}
    is_withdrawn={notice.withdrawal is not none}
  >
    view byline() {
      "Issued {locale.moment_date(notice.issued_at)}"
      if notice.version > 1 {
        " · Version {notice.version}, of {locale.moment_date(notice.changed_at)}"
      }
    }
    if notice.withdrawal is some(reason) {
      <section><h2>"Why it was withdrawn"</h2><p>{reason}</p></section>
    } else {
      <Recalled wording={notice.wording} ranges={notice.ranges} heading="Can numbers"/>
    }
  </Poster>
}
