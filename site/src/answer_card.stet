// What a shopper is told about their can.
import icons { Icon }
import ../../src/shoppers { Answer, Verdict }

pub view AnswerCard(answer: Answer) {
  <article class="answer {answer.verdict.name}">
    <VerdictIcon verdict={answer.verdict}/>
    <div class="stack">
      if answer.number is some(number) {
        <Explanation answer={answer} number={number}/>
      } else {
        <h2>"That number is unknown"</h2>
        <p>
          "A can's number has only digits, and no more than 12. Look again, and don't assume that the can is safe."
        </p>
      }
    </div>
  </article>
}

view Explanation(answer: Answer, number: Int) {
  match answer.verdict {
    :recalled => {
      <h2>"Can {number} is recalled"</h2>
      for notice in answer.notices {
        <p><strong>{notice.wording.advice}</strong></p>
        <p>"{notice.wording.hazard} " <a href="/notices/{notice.id}">"Read the notice"</a></p>
      }
    }
    :being_checked => {
      <h2>"Can {number} is being checked"</h2>
      <p><strong>"Put it aside, and don't eat from it."</strong></p>
      <p>"It isn't on a recall notice, but it may be added to one. Please check again tomorrow."</p>
    }
    :clear => {
      <h2>"Can {number} is not recalled"</h2>
      <p>"We have a record of this can, and no recall notice covers it."</p>
      if answer.product is some(product) {
        <p>
          "Its label should say "
          <strong>{product}</strong>
          ". If it doesn't, look at the number again."
        </p>
      }
    }
    :unknown => {
      <h2>"Number {number} is unknown"</h2>
      <p><strong>"We have no record of it, so we can't tell you that the can is safe."</strong></p>
      <p>"Look at the number again. If it's right, put the can aside and ask at the store."</p>
    }
  }
}

view VerdictIcon(verdict: Verdict) {
  match verdict {
    :recalled => <Icon name={icons.octagon_alert}/>
    :being_checked => <Icon name={icons.hourglass}/>
    :clear => <Icon name={icons.circle_check}/>
    :unknown => <Icon name={icons.circle_question_mark}/>
  }
}
