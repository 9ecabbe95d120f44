// The first screen, where a shopper checks the number on a can, or a whole case.
import locale
import tab
import ../../share/cans
import ../../src/shoppers { PublicNotice }
import ./answer_card { AnswerCard, CaseCards }
import ./freshness { KeptFresh }
import ./ranges { Ranges }

view CheckScreen() at "/" in KeptFresh {
  live published = await Server.shoppers.notices()
  live in_force = @published.filter(notice => notice.withdrawal is none)
  live withdrawn = @published.filter(notice => notice.withdrawal is not none)

  <title>"Is your can recalled?"</title>
  <Checker/>
  <CaseChecker/>
  <section class="stack in-force">
    <h2>"Current recalls"</h2>
    if freshness.is_behind {
      <p class="alert warning">"There may be a newer recall that isn't shown here."</p>
    } else if @in_force.is_empty() {
      <p class="muted">"No recall notice is in force."</p>
    }
    for notice in @in_force { <NoticeCard notice={notice}/> }
  </section>
  if not (@withdrawn.is_empty() or freshness.is_behind) {
    <section class="stack withdrawn">
      <h2>"Withdrawn notices"</h2>
      for notice in @withdrawn { <NoticeCard notice={notice}/> }
    </section>
  }
}

view Checker() {
  var typed = ""

  <section class="checker">
    <Question>
      view fields() {
        <h1>"Is your can recalled?"</h1>
        <p class="muted">
          "Turn the can over, and type the whole number that's stamped on its base."
        </p>
        <div class="row">
          <NumberBox typed={edit @typed} aria-label="Can number" placeholder="Can number"/>
          <button class="primary">"Check"</button>
        </div>
      }
      view answer() { <CurrentAnswer typed={@typed}/> }
      <CanBase typed={@typed.trim()}/>
    </Question>
  </section>
}

view CaseChecker() {
  var first = ""
  var last = ""

  <section class="case-checker stack">
    <Question>
      view fields() {
        <hgroup>
          <h2>"Check a whole case"</h2>
          <p>
            "A case's cans are numbered in a row. You can check up to {cans.most_in_a_check.with_commas()} at once."
          </p>
        </hgroup>
        <div class="row">
          <label>"First can" <NumberBox typed={edit @first}/></label>
          <label>"Last can" <NumberBox typed={edit @last}/></label>
          <button>"Check these cans"</button>
        </div>
      }
      view answer() { <CurrentCaseAnswer first={@first} last={@last}/> }
    </Question>
  </section>
}

// A form, and its answer until something else is typed. `children` go between the two.
view Question(fields: view(), answer: view(), children: view()) {
  var is_asking = false

  action ask() {
    restart if running

    // If the server can't be reached, an earlier answer mustn't be taken for this one. The page
    // forgets a query's result once it has been drawn without it.
    if @is_asking {
      @is_asking = false
      _ = await Window.next_frame()
    }

    @is_asking = true
    Server.refresh()  // so that the list of notices agrees with the answer
  }

  <form on.submit={ask()} on.input={@is_asking = false}>fields()</form>
  children()
  <div class="whole-row" role="status">
    // A hidden tab isn't kept up to date, so it starts afresh when it's shown again.
    if @is_asking and tab.visible { answer() }
  </div>
}

// The page doesn't take what's typed in a search field for unsaved work.
view NumberBox(edit typed: Text, ...input) {
  <input
    type="search"
    class="stamp"
    inputmode="numeric"
    autocomplete="off"
    required
    value={edit @typed}
    ...
  />
}

// A warning stays up when it can't be confirmed, but an all-clear doesn't.
view CurrentAnswer(typed: Text) {
  live answer = Server.shoppers.check(typed)

  if @answer is some(answer) and not (answer.verdict is :clear and freshness.is_behind) {
    <AnswerCard answer={answer}/>
  } else if freshness.is_behind or @answer.failure is not none {
    <p class="alert warning">
      "The server can't be reached, so we can't tell you whether this can is safe."
    </p>
  } else {
    <p class="muted">"Checking…"</p>
  }
}

view CurrentCaseAnswer(first: Text, last: Text) {
  live answer = Server.shoppers.check_case(first, last)

  if @answer is some(answer) and not (answer.is_clear and freshness.is_behind) {
    <div class="stack">
      // Leaving a can off the lists is an all-clear too.
      if freshness.is_behind {
        <p class="alert warning">
          "The server can't be reached, so we can't tell you that any can which isn't listed here is safe."
        </p>
      }
      <CaseCards answer={answer}/>
    </div>
  } else if @answer.failure is some(refusal) and refusal.kind is :invalid {
    <p class="alert warning">{refusal.message}</p>
  } else if freshness.is_behind or @answer.failure is not none {
    <p class="alert warning">
      "The server can't be reached, so we can't tell you whether these cans are safe."
    </p>
  } else {
    <p class="muted">"Checking…"</p>
  }
}

// Shows where the number is, and echoes it for comparing with the can.
view CanBase(typed: Str) {
  <svg class="can-base" viewBox="0 0 240 240" aria-hidden="true">
    <circle class="seam" cx="120" cy="120" r="114"/>
    for radius in [102, 92, 82] { <circle cx="120" cy="120" r={radius}/> }
    <rect x="48" y="100" width="144" height="40" rx="6"/>
    <text class="stamp" x="120" y="121" class.long={typed.size > 8}>
      if typed.is_empty() { "••••••" } else { {typed.first_bytes(15)} }
    </text>
  </svg>
}

view NoticeCard(notice: PublicNotice) {
  <article class="card stack">
    <hgroup>
      <h3><a href="/notices/{notice.id}">{notice.wording.headline}</a></h3>
      <p>"{notice.products.join(", ")} · {locale.moment_date(notice.changed_at)}"</p>
    </hgroup>
    <p>{notice.withdrawal else notice.wording.hazard}</p>
    if notice.withdrawal is none {
      <Ranges ranges={notice.ranges} label="Recalled can numbers"/>
    }
  </article>
}
