// Checking a whole case at once.
import test_tabs { BrowserTab, css, open_tab }
import server/scenarios { anonymous, kill, start, wait }
import ./main { play }
import ./batches
import ./records { Sheet }
import ./sample { Cannery, sample_cannery }
import ./shoppers { CaseAnswer, Group }

fn answer_for(first: Int, last: Int) -> CaseAnswer {
  anonymous().send(Server.shoppers.check_case("{first}", "{last}"))
}

// Gives "12: 2888–2899".
fn summary(group: Group) -> Text {
  "{group.count}: {group.ranges.map(range => range.label()).join(", ")}"
}

test "a case's recalled cans are merged, and one that's on two notices counts once" with scenarios {
  play(() => {
    cannery = sample_cannery()
    cannery.publish("D-41")
    wait(1m)
    cannery.publish("D-40")
    answer = answer_for(1990, 3509)
    expect not answer.is_clear and summary(answer.recalled) == "920: 1990–2899, 3500–3509"
    expect answer.notices.map(it => copy it.id) == [cannery.id("D-40"), cannery.id("D-41")]
    expect answer_for(2900, 3499).is_clear and answer_for(2900, 3499).notices.is_empty()
  })
}

test "one can that's unknown or being checked keeps a case from being clear" with scenarios {
  play(() => {
    cannery = sample_cannery()
    cannery.publish("D-41")
    expect answer_for(4700, 4999).is_clear
    expect not answer_for(4700, 5000).is_clear
      and summary(answer_for(4700, 5000).unknown) == "1: 5000"

    cannery.set_cleaned("B-6", false)
    expect not answer_for(4700, 4999).is_clear
    answer = answer_for(3700, 6049)
    expect [answer.recalled, answer.being_checked, answer.unknown].map(summary)
      == ["350: 3700–3799, 4500–4699, 6000–6049", "1000: 3800–4499, 4700–4999", "1000: 5000–5999"]
  })
}

test "a can on a notice is recalled, and not unknown, after its batch is removed" with scenarios {
  play(() => {
    cannery = sample_cannery()
    cannery.publish("D-41")
    cannery.remove("B-9")
    answer = answer_for(5990, 6109)
    expect summary(answer.recalled) == "100: 6000–6099"
      and summary(answer.unknown) == "10: 5990–5999"
  })
}

test "a clear case's products are named once each, in alphabetical order" with scenarios {
  play(() => {
    cannery = sample_cannery()
    names = ["Yams", "Zucchini", "peas", "Épinards", "Peas ", " Okra", "Zucchini", "Beets", "Corn"]
    for i, product in names {
      sheet = cannery.sheet(11 + i, "C", true, ["D-42"], 7000 + 10 * i, 7009 + 10 * i)
      _ = cannery.ann.send(Server.batches.record(Sheet { ..sheet, product }))
    }

    expect answer_for(7010, 7079).products == ["Beets", "Épinards", " Okra", "peas", "Zucchini"]
    expect answer_for(7009, 7010).products == ["Yams", "Zucchini"]
    expect answer_for(7080, 7090).products.is_empty()
  })
}

test "a check can have 10,000 cans, at either end of the numbers" with scenarios {
  play(() => {
    first = each(1, 999_999_990_000)
    expect answer_for(first, first + 9_999).unknown.count == 10_000
  })
}

test "the server refuses too many cans, ends in the wrong order, and what isn't a number"
    with scenarios {
  play(() => {
    (first, last, reason) = each(
      ("1", "10001", "That's 10,001 cans"),
      ("1", "999999999999", "That's 999,999,999,999 cans"),
      ("2", "1", "lower than the first"),
      ("", "5", "The first number is unknown"),
      ("0", "5", "The first number is unknown"),
      ("1", "2-4", "The last number is unknown"),
      ("999999999999", "1000000000000", "The last number is unknown"),
    )
    reply = anonymous().post_call(Server.shoppers.check_case(first, last))
    expect reply.status() == 400 and reply.body.contains(reason)
  })
}

// ## The page

// The headings, ranges, products and refusals in a case's answer, from the top.
pub fn shown(tab: BrowserTab) -> List<Text> {
  tab.texts(css(".case-checker [role=status] :is(h2, li, .alert)"))
}

pub fn ask(tab: BrowserTab, first: Str, last: Str) -> List<Text> {
  tab.type("First can", first)
  tab.type("Last can", last)
  tab.click("Check these cans")
  shown(tab)
}

pub fn is_green(tab: BrowserTab) -> Bool { tab.count(css(".case-checker .answer.clear")) > 0 }

// The answer has the advice and a link for each of these deliveries' notices, and no others.
fn shows_notices(tab: BrowserTab, cannery: Cannery, codes: [Str]) -> Bool {
  advice =
    tab.texts(css(".case-checker strong")).filter(it => it.starts_with("Don't open the can."))
  advice.size == codes.size
    and tab.count(css(".case-checker a")) == codes.size
    and codes.all(
      code => tab.count(css(".case-checker a[href='/notices/{cannery.id(code)}']")) == 1
    )
}

test "with no notice, a case is green and names its products" with scenarios, test_tabs {
  play(() => {
    _ = sample_cannery()
    tab = open_tab("/")
    expect tab.texts(css("main :is(h1, h2)"))
      == ["Is your can recalled?", "Check a whole case", "Current recalls"]
    expect ask(tab, "1000", "1023") == ["None of these 24 cans is recalled", "Cut green beans"]
    expect is_green(tab)
    expect ask(tab, "2890", "2913")
      == ["None of these 24 cans is recalled", "Cut green beans", "Mixed vegetables"]
    expect ask(tab, "2900", "2900") == ["This can is not recalled", "Mixed vegetables"]
  })
}

test "a case that's partly recalled says which cans, and what to do" with scenarios, test_tabs {
  play(() => {
    cannery = sample_cannery()
    cannery.publish("D-41")
    tab = open_tab("/")
    expect ask(tab, "2888", "2911") == ["12 of these 24 cans are recalled", "2888–2899"]
    expect shows_notices(tab, cannery, ["D-41"]) and not is_green(tab)
    expect ask(tab, "1977", "2000") == ["1 of these 24 cans is recalled", "2000"]
    expect ask(tab, "2900", "2923") == ["None of these 24 cans is recalled", "Mixed vegetables"]
    expect shows_notices(tab, cannery, [])
  })
}

test "recalled cans are merged across batches, and their notice is shown once"
    with scenarios, test_tabs {
  play(() => {
    cannery = sample_cannery()
    cannery.publish("D-41")
    tab = open_tab("/")
    expect ask(tab, "2490", "2513") == ["24 of these 24 cans are recalled", "2490–2513"]
    expect ask(tab, "2800", "4599")
      == ["500 of these 1,800 cans are recalled", "2800–2899", "3500–3799", "4500–4599"]
    expect shows_notices(tab, cannery, ["D-41"])
  })
}

test "a case shows each notice that covers any of it, until that's withdrawn"
    with scenarios, test_tabs {
  play(() => {
    cannery = sample_cannery()
    cannery.publish("D-41")
    cannery.publish("D-40")
    tab = open_tab("/")
    expect ask(tab, "1990", "2013") == ["24 of these 24 cans are recalled", "1990–2013"]
    expect shows_notices(tab, cannery, ["D-40", "D-41"])
    expect ask(tab, "1000", "1023") == ["24 of these 24 cans are recalled", "1000–1023"]
    expect shows_notices(tab, cannery, ["D-40"])

    cannery.withdraw("D-40")
    expect ask(tab, "1990", "2013") == ["14 of these 24 cans are recalled", "2000–2013"]
    expect shows_notices(tab, cannery, ["D-41"])
    expect ask(tab, "1000", "1023") == ["None of these 24 cans is recalled", "Cut green beans"]
  })
}

test "a case's ends are typed as one can is, and have to be in order" with scenarios, test_tabs {
  play(() => {
    sample_cannery().publish("D-41")
    tab = open_tab("/")
    expect ask(tab, " 02 250", "2250") == ["This can is recalled", "2250"]
    expect ask(tab, "1000", "1O23").join("").starts_with("The last number is unknown.")
    expect ask(tab, "2300", "2200") == ["The last number is lower than the first."]
    tab.type("Can number", "2250")
    tab.click("Check")
    expect tab.texts(css(".answer h2")) == ["Can 2250 is recalled"]
  })
}

test "a shopper can check 10,000 cans, and no more" with scenarios, test_tabs {
  play(() => {
    var cannery = sample_cannery()
    cannery.publish("D-41")
    cannery.record(11, "C", true, ["D-42"], 10_000, 29_999)
    tab = open_tab("/")
    expect ask(tab, "10000", "19999")
      == ["None of these 10,000 cans is recalled", "Mixed vegetables"]
    expect ask(tab, "10000", "20000") == ["That's 10,001 cans, and a check can have up to 10,000."]
  })
}

test "cans that are unknown or being checked are listed apart, and are never green"
    with scenarios, test_tabs {
  play(() => {
    cannery = sample_cannery()
    cannery.publish("D-41")
    tab = open_tab("/")
    expect ask(tab, "6990", "7013") == ["14 of these 24 cans are unknown", "7000–7013"]
    expect not is_green(tab)
    cannery.set_cleaned("B-6", false)
    expect ask(tab, "3800", "3823") == ["24 of these 24 cans are being checked", "3800–3823"]
    expect not is_green(tab) and shows_notices(tab, cannery, [])
    expect ask(tab, "4690", "5000") == [
      "10 of these 311 cans are recalled",
      "4690–4699",
      "300 of these 311 cans are being checked",
      "4700–4999",
      "1 of these 311 cans is unknown",
      "5000",
    ]
  })
}

test "a case's answer goes when either end is retyped, and leaves one can's answer alone"
    with scenarios, test_tabs {
  play(() => {
    _ = sample_cannery()
    tab = open_tab("/")
    tab.type("Can number", "2250")
    tab.click("Check")
    _ = ask(tab, "1000", "1023")
    tab.type(each("First can", "Last can"), "1010")
    expect shown(tab).is_empty()

    // A refusal isn't an outage, however often it's repeated.
    _ = ask(tab, "2300", "2200")
    wait(2m)
    expect shown(tab) == ["The last number is lower than the first."]
    expect tab.texts(css(".answer h2")) == ["Can 2250 is not recalled"]
      and tab.is_visible("No recall notice is in force.")
  })
}

test "a shopper who reads a case's notice and comes back isn't warned of unsaved text"
    with scenarios, test_tabs {
  play(() => {
    sample_cannery().publish("D-41")
    tab = open_tab("/")
    _ = ask(tab, "2888", "2911")
    tab.click("Read the notice")
    expect tab.is_visible("Product recall")
    tab.back()
    expect not tab.has_text(css("body"), "may not have been saved")
  })
}

test "a case's answer fits on a phone, even with the longest numbers and products"
    with scenarios, test_tabs {
  set_time_limit(2m)
  play(() => {
    var cannery = sample_cannery()
    cannery.record(11, "C", true, ["D-41"], 999_999_990_000, 999_999_994_999)
    sheet = cannery.sheet(12, "C", true, ["D-42"], 7000, 7999)
    _ = cannery.ann.send(Server.batches.record(Sheet { ..sheet, product: "W".repeat(80) }))
    cannery.publish("D-41")
    tab = open_tab("/")
    tab.resize(360, 740)
    for (first, last) in [("999999990000", "999999999999"), ("6990", "7013")] {
      expect ask(tab, first, last).size >= 3
      expect not tab.overflows_horizontally(css("html"))
      card = tab.bounding_boxes(css(".case-checker .answer"))[0]
      expect tab.bounding_boxes(css(".case-checker :is(input, button, h2, li, strong)"))
        .all(it => it.x + it.width <= card.x + card.width + 0.5)
    }
  })
}

// Whether all of it is in a window of this height.
fn is_in_window(tab: BrowserTab, target: Str, height: Int) -> Bool {
  box = tab.bounding_boxes(target)[0]
  0.0 <= box.y and box.y + box.height <= F64(height) + 0.5
}

fn scroll_to_top(tab: BrowserTab) {
  tab.scroll_by(css(".case-checker h2", text: "Check a whole case"), 0.0, -10_000.0)
}

test "on a phone, a press brings a case's answer into view, and later checks leave it"
    with scenarios, test_tabs {
  set_time_limit(2m)
  play(() => {
    sample_cannery().publish("D-41")
    tab = open_tab("/")
    tab.resize(390, 664)
    _ = ask(tab, "2888", "2911")
    expect is_in_window(tab, css("h2", text: "12 of these 24 cans are recalled"), 664)

    scroll_to_top(tab)
    wait(1m)
    expect tab.bounding_box(css("header")).y == 0.0

    expect ask(tab, "2911", "2888") == ["The last number is lower than the first."]
    expect is_in_window(tab, css(".case-checker .alert"), 664)
  })
}

// One can is checked if `last` is blank. Returns whether the answer's first line is then in view.
fn shows_answer(tab: BrowserTab, first: Str, last: Str, height: Int) -> Bool {
  (checker, button) = if last == "" {
    (".checker", "Check")
  } else {
    (".case-checker", "Check these cans")
  }

  if last == "" {
    tab.type("Can number", first)
  } else {
    tab.type("First can", first)
    tab.type("Last can", last)
  }

  // The button is at the window's lower edge, or as near to that as it goes.
  box = tab.bounding_box(button)
  tab.scroll_by(button, 0.0, box.y + box.height - F64(height))
  tab.click(button)
  wait(10s)
  is_in_window(tab, css("{checker} [role=status] :is(h2, .alert)"), height)
}

test "every answer and refusal starts in view after a press, and nothing later moves the page"
    with scenarios, test_tabs {
  set_time_limit(3m)
  play(() => {
    cannery = sample_cannery()
    cannery.publish("D-41")
    tab = open_tab("/")
    (width, height) = each((390, 664), (664, 320))
    tab.resize(width, height)
    for can in ["2250", "1000", "x"] { expect shows_answer(tab, can, "", height) }
    for (first, last) in [("1000", "1023"), ("1", "9999"), ("2", "1")] {
      expect shows_answer(tab, first, last, height)
    }

    kill()
    for last in ["", "2911"] { expect shows_answer(tab, "2888", last, height) }

    scroll_to_top(tab)
    start([])
    wait(1m)
    cannery.withdraw("D-41")
    wait(1m)
    tab.hide()
    tab.show()
    expect is_green(tab) and tab.bounding_box(css("header")).y == 0.0
  })
}
