// Checking a whole case at once.
import server/scenarios { anonymous, wait }
import ./main { play }
import ./batches
import ./records { Sheet }
import ./sample { sample_cannery }
import ./shoppers { CaseAnswer, Group }

fn answer_for(first: Int, last: Int) -> CaseAnswer {
  anonymous().send(Server.shoppers.check_case("{first}", "{last}"))
}

// Gives "12: 2888–2899".
fn summary(group: Group) -> Text {
  "{group.count}: {group.ranges.map(range => range.label()).join(", ")}"
}

test "a case's recalled cans are merged, and one that's on two notices counts once" with scenarios {
  play(() => {
    cannery = sample_cannery()
    cannery.publish("D-41")
    wait(1m)
    cannery.publish("D-40")
    answer = answer_for(1990, 3509)
    expect answer.verdict is :recalled and summary(answer.recalled) == "920: 1990–2899, 3500–3509"
    expect answer.notices.map(it => copy it.id) == [cannery.id("D-40"), cannery.id("D-41")]
    expect answer_for(2900, 3499).verdict is :clear and answer_for(2900, 3499).notices.is_empty()
  })
}

test "one can that's unknown or being checked keeps a case from being clear" with scenarios {
  play(() => {
    cannery = sample_cannery()
    cannery.publish("D-41")
    expect answer_for(4700, 4999).verdict is :clear
    expect answer_for(4700, 5000).verdict is :unknown
      and summary(answer_for(4700, 5000).unknown) == "1: 5000"

    cannery.set_cleaned("B-6", false)
    expect answer_for(4999, 5000).verdict is :being_checked
    answer = answer_for(3700, 6049)
    expect [answer.recalled, answer.being_checked, answer.unknown].map(summary)
      == ["350: 3700–3799, 4500–4699, 6000–6049", "1000: 3800–4499, 4700–4999", "1000: 5000–5999"]
  })
}

test "a can on a notice is recalled, and not unknown, after its batch is removed" with scenarios {
  play(() => {
    cannery = sample_cannery()
    cannery.publish("D-41")
    cannery.remove("B-9")
    answer = answer_for(5990, 6109)
    expect summary(answer.recalled) == "100: 6000–6099"
      and summary(answer.unknown) == "10: 5990–5999"
  })
}

test "a clear case's products are named once each, in alphabetical order" with scenarios {
  play(() => {
    cannery = sample_cannery()
    names = ["Yams", "Zucchini", "peas", "Épinards", "Peas ", " Okra", "Zucchini", "Beets", "Corn"]
    for i, product in names {
      sheet = cannery.sheet(11 + i, "C", true, ["D-42"], 7000 + 10 * i, 7009 + 10 * i)
      _ = cannery.ann.send(Server.batches.record(Sheet { ..sheet, product }))
    }

    expect answer_for(7010, 7079).products == ["Beets", "Épinards", " Okra", "peas", "Zucchini"]
    expect answer_for(7009, 7010).products == ["Yams", "Zucchini"]
    expect answer_for(7080, 7090).products.is_empty()
  })
}

test "a check can have 10,000 cans, at either end of the numbers" with scenarios {
  play(() => {
    first = each(1, 999_999_990_000)
    expect answer_for(first, first + 9_999).unknown.count == 10_000
  })
}

test "the server refuses too many cans, ends in the wrong order, and what isn't a number"
    with scenarios {
  play(() => {
    (first, last, reason) = each(
      ("1", "10001", "That's 10,001 cans"),
      ("1", "999999999999", "That's 999,999,999,999 cans"),
      ("2", "1", "lower than the first"),
      ("", "5", "The first number is unknown"),
      ("0", "5", "The first number is unknown"),
      ("1", "2-4", "The last number is unknown"),
      ("999999999999", "1000000000000", "The last number is unknown"),
    )
    reply = anonymous().post_call(Server.shoppers.check_case(first, last))
    expect reply.status() == 400 and reply.body.contains(reason)
  })
}
