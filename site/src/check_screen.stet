// The first screen, where a shopper checks the number on a can, or a whole case.
import locale
import tab
import ../../share/cans
import ../../src/shoppers { PublicNotice }
import ./answer_card { AnswerCard, CaseCards }
import ./freshness { kept_fresh, KeptFresh, Unconfirmed }
import ./ranges { Ranges }

view CheckScreen() at "/" in KeptFresh {
  live at_first = await Server.shoppers.notices()
  live latest = kept_fresh(() => await Server.shoppers.notices())
  live published = @latest.answer else @at_first
  live in_force = @published.filter(notice => notice.withdrawal is none)
  live withdrawn = @published.filter(notice => notice.withdrawal is not none)

  <title>"Is your can recalled?"</title>
  <Checker/>
  <CaseChecker/>
  <section class="stack in-force">
    <h2>"Current recalls"</h2>
    if @latest.failure is not none {
      <p class="alert warning">"There may be a newer recall that isn't shown here."</p>
    } else if @in_force.is_empty() {
      <p class="muted">
        if @latest.is_confirmed { "No recall notice is in force." } else { "Checking…" }
      </p>
    }
    for notice in @in_force { <NoticeCard notice={notice}/> }
  </section>
  if @latest.is_confirmed and not @withdrawn.is_empty() {
    <section class="stack withdrawn">
      <h2>"Withdrawn notices"</h2>
      for notice in @withdrawn { <NoticeCard notice={notice}/> }
    </section>
  }
}

view Checker() {
  var typed = ""

  <section class="checker">
    <Question answer_id="can-answer">
      view fields() {
        <h1>"Is your can recalled?"</h1>
        <p class="muted">
          "Turn the can over, and type the whole number that's stamped on its base."
        </p>
        <div class="row">
          <NumberBox typed={edit @typed} aria-label="Can number" placeholder="Can number"/>
          <button class="primary">"Check"</button>
        </div>
      }
      view answer() { <CurrentAnswer typed={@typed}/> }
      <CanBase typed={@typed.trim()}/>
    </Question>
  </section>
}

view CaseChecker() {
  var first = ""
  var last = ""

  <section class="case-checker stack">
    <Question answer_id="case-answer">
      view fields() {
        <hgroup>
          <h2>"Check a whole case"</h2>
          <p>
            "A case's cans are numbered in a row. You can check up to {cans.most_in_a_check.with_commas()} at once."
          </p>
        </hgroup>
        <div class="row">
          <label>"First can" <NumberBox typed={edit @first}/></label>
          <label>"Last can" <NumberBox typed={edit @last}/></label>
          <button>"Check these cans"</button>
        </div>
      }
      view answer() { <CurrentCaseAnswer first={@first} last={@last}/> }
    </Question>
  </section>
}

// A form, and its answer until something else is typed. `children` go between the two.
view Question(answer_id: Literal, fields: view(), answer: view(), children: view()) {
  var is_asking = false
  var presses = 0

  action ask() {
    restart if running

    @is_asking = true
    @presses += 1
    freshness.ask_again()  // so that the list of notices agrees with the answer

    // On a phone the answer's place may be below the window. It grows when the answer comes.
    Window.scroll_into_view(answer_id)
    await next_draw()
    await Window.wait_for_match("#{answer_id} :is(.answer, .alert)")
    Window.scroll_into_view(answer_id)
  }

  <form on.submit={ask()} on.input={@is_asking = false}>fields()</form>
  children()
  <div id={answer_id} class="whole-row" role="status">
    // Each press starts afresh, so that an earlier answer isn't taken for its own. So does a tab
    // that has been hidden, since it wasn't kept up to date.
    if @is_asking and tab.visible { <div key={@presses}>answer()</div> }
  </div>
}

// The page doesn't take what's typed in a search field for unsaved work.
view NumberBox(edit typed: Text, ...input) {
  <input
    type="search"
    class="stamp"
    inputmode="numeric"
    autocomplete="off"
    required
    value={edit @typed}
    ...
  />
}

// A warning stays up when it can't be confirmed, but an all-clear doesn't.
view CurrentAnswer(typed: Text) {
  live latest = kept_fresh(() => await Server.shoppers.check(typed))

  if @latest.answer is some(answer) and (@latest.is_confirmed or answer.verdict is not :clear) {
    <AnswerCard answer={answer}/>
  } else {
    <Unconfirmed failure={@latest.failure} that="whether this can is safe"/>
  }
}

view CurrentCaseAnswer(first: Text, last: Text) {
  live latest = kept_fresh(() => await Server.shoppers.check_case(first, last))

  if @latest.answer is some(answer) and (@latest.is_confirmed or not answer.is_clear) {
    <div class="stack">
      // Leaving a can off the lists is an all-clear too.
      if not @latest.is_confirmed {
        <Unconfirmed failure={@latest.failure} that="that any can which isn't listed here is safe"/>
      }
      <CaseCards answer={answer}/>
    </div>
  } else if @latest.answer is none
      and @latest.failure is some(refusal)
      and refusal.kind is :invalid {
    <p class="alert warning">{refusal.message}</p>
  } else {
    <Unconfirmed failure={@latest.failure} that="whether these cans are safe"/>
  }
}

// Shows where the number is, and echoes it for comparing with the can.
view CanBase(typed: Str) {
  <svg class="can-base" viewBox="0 0 240 240" aria-hidden="true">
    <circle class="seam" cx="120" cy="120" r="114"/>
    for radius in [102, 92, 82] { <circle cx="120" cy="120" r={radius}/> }
    <rect x="48" y="100" width="144" height="40" rx="6"/>
    <text class="stamp" x="120" y="121" class.long={typed.size > 8}>
      if typed.is_empty() { "••••••" } else { {typed.first_bytes(15)} }
    </text>
  </svg>
}

view NoticeCard(notice: PublicNotice) {
  <article class="card stack">
    <hgroup>
      <h3><a href="/notices/{notice.id}">{notice.wording.headline}</a></h3>
      <p>"{notice.products.join(", ")} · {locale.moment_date(notice.changed_at)}"</p>
    </hgroup>
    <p>{notice.withdrawal else notice.wording.hazard}</p>
    if notice.withdrawal is none {
      <Ranges ranges={notice.ranges} label="Recalled can numbers"/>
    }
  </article>
}
