// What a shopper is told about their can, or their case.
import icons { Icon }
import ../../src/notices { Wording }
import ../../src/shoppers { Answer, CaseAnswer, Group, Verdict }
import ./ranges { Ranges }

pub view AnswerCard(answer: Answer) {
  <Card verdict={answer.verdict}>
    if answer.number is some(number) {
      <Explanation answer={answer} number={number}/>
    } else {
      <h2>"That number is unknown"</h2>
      <p>
        "A can's number has only digits, and no more than 12. Look again, and don't assume that the can is safe."
      </p>
    }
  </Card>
}

view Explanation(answer: Answer, number: Int) {
  match answer.verdict {
    :recalled => {
      <h2>"Can {number} is recalled"</h2>
      for notice in answer.notices { <WhatToDo id={notice.id} wording={notice.wording}/> }
    }
    :being_checked => {
      <h2>"Can {number} is being checked"</h2>
      <p><strong>"Put it aside, and don't eat from it."</strong></p>
      <p>"It isn't on a recall notice, but it may be added to one. Please check again tomorrow."</p>
    }
    :clear => {
      <h2>"Can {number} is not recalled"</h2>
      <p>"We have a record of this can, and no recall notice covers it."</p>
      if answer.product is some(product) {
        <p>
          "Its label should say "
          <strong>{product}</strong>
          ". If it doesn't, look at the number again."
        </p>
      }
    }
    :unknown => {
      <h2>"Number {number} is unknown"</h2>
      <p><strong>"We have no record of it, so we can't tell you that the can is safe."</strong></p>
      <p>"Look at the number again. If it's right, put the can aside and ask at the store."</p>
    }
  }
}

// Each kind of warning has a card of its own, in the color that it has for one can.
pub view CaseCards(answer: CaseAnswer) {
  total = answer.cans.count()

  if answer.recalled.count > 0 {
    <Card verdict={:recalled}>
      <h2>"{some_of(answer.recalled, total)} recalled"</h2>
      <Ranges ranges={answer.recalled.ranges} label="Cans that are recalled"/>
      for notice in answer.notices { <WhatToDo id={notice.id} wording={notice.wording}/> }
    </Card>
  }
  if answer.being_checked.count > 0 {
    <Card verdict={:being_checked}>
      <h2>"{some_of(answer.being_checked, total)} being checked"</h2>
      <Ranges ranges={answer.being_checked.ranges} label="Cans that are being checked"/>
      <p><strong>"Put aside any can that's listed here, and don't eat from it."</strong></p>
      <p>"It isn't on a recall notice, but it may be added to one. Please check again tomorrow."</p>
    </Card>
  }
  if answer.unknown.count > 0 {
    <Card verdict={:unknown}>
      <h2>"{some_of(answer.unknown, total)} unknown"</h2>
      <Ranges ranges={answer.unknown.ranges} label="Cans that are unknown"/>
      <p>
        <strong>
          "We have no record of any can that's listed here, so we can't tell you that it's safe."
        </strong>
      </p>
      <p>
        "Look at the numbers again. If they're right, put those cans aside and ask at the store."
      </p>
    </Card>
  }
  if answer.is_clear { <ClearCase answer={answer}/> }
}

view ClearCase(answer: CaseAnswer) {
  total = answer.cans.count()

  <Card verdict={:clear}>
    if total == 1 {
      <h2>"This can is not recalled"</h2>
      <p>"Its label should say:"</p>
    } else {
      <h2>"None of these {total.with_commas()} cans is recalled"</h2>
      <p>"Their labels should say:"</p>
    }
    <ul class="products" aria-label="Products">
      for product in answer.products { <li><strong>{product}</strong></li> }
    </ul>
    <p>"If a label says anything else, look at the numbers again."</p>
  </Card>
}

// Gives "12 of these 24 cans are".
fn some_of(group: Group, total: Int) -> Text {
  if total == 1 { return "This can is" }
  verb = if group.count == 1 { "is" } else { "are" }
  "{group.count.with_commas()} of these {total.with_commas()} cans {verb}"
}

view WhatToDo(id: Str, wording: Wording) {
  <p><strong>{wording.advice}</strong></p>
  <p>"{wording.hazard} " <a href="/notices/{id}">"Read the notice"</a></p>
}

view Card(verdict: Verdict, children: view()) {
  <article class="answer {verdict.name}">
    <VerdictIcon verdict={verdict}/>
    <div class="stack">children()</div>
  </article>
}

view VerdictIcon(verdict: Verdict) {
  match verdict {
    :recalled => <Icon name={icons.octagon_alert}/>
    :being_checked => <Icon name={icons.hourglass}/>
    :clear => <Icon name={icons.circle_check}/>
    :unknown => <Icon name={icons.circle_question_mark}/>
  }
}
