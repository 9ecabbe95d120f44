// A published notice, laid out so that a store can print it and put it up.
import locale
import ../../src/shoppers { PublicNotice }
import ./freshness { KeptFresh }
import ./ranges { count_cans, Ranges }

view NoticeScreen(id: Text) at "/notices/{id}" in KeptFresh {
  live notice = await Server.shoppers.notice(id)

  <title>{@notice.wording.headline}</title>

  // A withdrawal is an all-clear, so it's only shown while it can be confirmed.
  if @notice.withdrawal is not none and freshness.is_behind {
    <p class="alert warning">
      "The server can't be reached, so we can't tell you whether this recall is in force."
    </p>
  } else {
    <Poster notice={@notice}/>
  }
  <nav class="row">
    <a class="button primary" href="/">"Check a can"</a>
    <button on.click={Window.print()}>"Print this notice"</button>
  </nav>
}

view Poster(notice: PublicNotice) {
  live wording = notice.wording

  <article class="poster" class.withdrawn={notice.withdrawal is not none}>
    <p class="banner">
      if notice.withdrawal is none { "Product recall" } else { "Recall withdrawn" }
    </p>
    <hgroup>
      <h1>{@wording.headline}</h1>
      <p>
        "Issued {locale.moment_date(notice.issued_at)}"
        if notice.version > 1 {
          " · Version {notice.version}, of {locale.moment_date(notice.changed_at)}"
        }
      </p>
    </hgroup>
    <section><h2>"Products"</h2><p>{notice.products.join(", ")}</p></section>
    if notice.withdrawal is some(reason) {
      <section><h2>"Why it was withdrawn"</h2><p>{reason}</p></section>
    } else {
      <section>
        <h2>"Can numbers"</h2>
        <Ranges ranges={notice.ranges} label="Recalled can numbers"/>
        <p class="muted">
          "{count_cans(notice.ranges)} in all. Each range includes its first and last number."
        </p>
      </section>
      <section><h2>"What's wrong"</h2><p>{@wording.hazard}</p></section>
      <section><h2>"What to do"</h2><p><strong>{@wording.advice}</strong></p></section>
    }
  </article>
}
