import calls { Edit }
import tasks
import test_tabs { BrowserTab, css }
import server/scenarios { anonymous, wait }
import ./main { play }
import ./sample { Cannery, sample_cannery, shoppers_replies, verdict_on }
import ./shoppers

test "a manager publishes a notice once, even if the reply is lost, and then withdraws it"
    with scenarios, test_tabs {
  play(() => {
    cannery = sample_cannery()
    tab = cannery.open_delivery(cannery.manager, "D-41")
    tab.click("Publish a notice")
    expect tab.is_visible("Recall 1,500 cans")
    tab.type("Headline", "Beans recalled")
    tab.press("enter")
    expect anonymous().send(Server.shoppers.notices()).is_empty()
    tab.set_network(:lost_reply(1))
    tab.click("Publish to shoppers")
    wait(45s)
    expect tab.is_visible("It covers 1,500 cans, which is exactly what the trace catches.")
    expect anonymous().send(Server.shoppers.check("2000")).notices[0].wording.headline
      == "Beans recalled"

    tab.click("Withdraw")
    tab.type("What should shoppers be told?", "It was a false alarm.")
    tab.click("Withdraw notice")
    expect tab.is_visible("Notice withdrawn")
    expect tab.texts(css(".timeline strong"))
      == ["Manager withdrew the notice", "Manager published version 1, covering 1,500 cans"]
  })
}

test "everyone sees how a notice differs from the records, and only a manager can update it"
    with scenarios, test_tabs {
  play(() => {
    cannery = sample_cannery()
    cannery.publish("D-41")
    cannery.set_cleaned("B-6", false)
    cannery.set_cleaned("B-7", true)
    (lab, office) =
      (cannery.open_delivery(cannery.ann, "D-41"), cannery.open_delivery(cannery.manager, "D-41"))
    expect lab.is_visible("Notice needs updating")
    expect lab.texts(css(".difference strong")) == ["To add: 1,000 cans", "To take off: 200 cans"]
    expect lab.texts(css(".adds li")) == ["3800–4499", "4700–4999"]
    expect lab.texts(css(".releases li")) == ["4500–4699"]
    expect not lab.is_visible("Update the notice") and not lab.is_visible("Withdraw")

    office.click("Update the notice")
    expect office.texts(css("form > .ranges li"))
      == ["2000–2899", "3500–4499", "4700–4999", "6000–6099"]
    office.click("Publish to shoppers")
    wait(15s)
    expect lab.is_visible("It covers 2,300 cans, which is exactly what the trace catches.")
  })
}

test "if the trace changes while a manager is writing, their first press is stopped"
    with scenarios, test_tabs {
  play(() => {
    cannery = sample_cannery()
    tab = cannery.open_delivery(cannery.manager, "D-41")
    tab.click("Publish a notice")
    tab.type("Headline", "Beans recalled")
    cannery.set_cleaned("B-3", true)
    wait(15s)
    tab.click("Publish to shoppers")
    expect tab.has_text(css("body"), "changed since") and tab.is_visible("Recall 600 cans")
    expect anonymous().send(Server.shoppers.notices()).is_empty()
    tab.click("Publish to shoppers")
    expect cans.total(anonymous().send(Server.shoppers.notices())[0].ranges) == 600
  })
}

test "quality staff flag a delivery, and a manager dismisses the flag" with scenarios, test_tabs {
  play(() => {
    cannery = sample_cannery()
    lab = cannery.open_delivery(cannery.ann, "D-41")
    lab.click("Flag as suspect")
    lab.type("What was found?", "Glass in a crate.")
    lab.click("Flag delivery")
    expect lab.is_visible("Flagged, waiting for a manager")
      and not lab.is_visible("It's a false alarm")

    office = cannery.open_delivery(cannery.manager, "D-41")
    expect office.is_visible("Shoppers haven't been told.")
      and office.texts(css(".recall .finding")) == ["Ann found: Glass in a crate."]
    office.click("It's a false alarm")
    expect office.texts(css("dialog q")) == ["Glass in a crate."]
    office.type("Why is no recall needed?", "It was ice.")
    office.click("Dismiss flag")
    expect office.is_visible("Not under suspicion")
    expect office.texts(css(".timeline strong"))
      == ["Manager dismissed the flag", "Ann flagged it as suspect"]
  })
}

test "only a manager who has seen every finding can dismiss a flag" with scenarios {
  play(() => {
    cannery = sample_cannery()
    id = cannery.id("D-41")
    cannery.flag("D-41", "It might be glass.")
    dismissal = Server.recalls.dismiss_flag(id, Seen.of(1), "It's probably ice.")
    expect cannery.ann.send(dismissal) fails e and e.kind is :forbidden
    cannery.flag("D-41", "The lab says that it's glass.")
    expect cannery.manager.send(dismissal) fails e and e.code == "changed_elsewhere"
  })
}

test "a notice answers a flag, and the delivery can be flagged again once that's withdrawn"
    with scenarios {
  play(() => {
    cannery = sample_cannery()
    (ann, id) = (cannery.ann, cannery.id("D-41"))
    cannery.flag("D-41", "Glass")
    cannery.publish("D-41")
    expect ann.send(Server.recalls.of_delivery(id)).findings.is_empty()
    cannery.flag("D-41", "Glass")
    cannery.withdraw("D-41")
    expect ann.send(Server.recalls.of_delivery(id)).stage is :withdrawn
    cannery.flag("D-41", "Glass")
    expect ann.send(Server.recalls.of_delivery(id)).stage is :flagged
  })
}

test "a notice needs updating once it doesn't name the product in its cans"
    with scenarios, test_tabs {
  play(() => {
    cannery = sample_cannery()
    cannery.publish("D-41")
    cannery.correct("B-3", (edit sheet) => sheet.product = "Baby food")
    office = cannery.open_delivery(cannery.manager, "D-41")
    expect office.is_visible("Notice needs updating")
    expect office.texts(css(".difference strong")) == ["Products to name: Baby food"]

    office.click("Update the notice")
    office.click("Publish to shoppers")
    expect office.is_visible("Notice published") and office.count(css(".difference")) == 0
    expect anonymous().send(Server.shoppers.notices())[0].products
      == ["Baby food", "Cut green beans", "Mixed vegetables"]

    cannery.correct("B-3", (edit sheet) => sheet.product = "Cut green beans")
    wait(15s)
    expect office.texts(css(".difference strong")) == ["Products to take off: Baby food"]
  })
}

test "a finding that comes while a manager is writing the notice stops their first press"
    with scenarios, test_tabs {
  play(() => {
    cannery = sample_cannery()
    id = cannery.id("D-41")
    cannery.flag("D-41", "It smells odd.")
    cannery.manager.send(Server.recalls.dismiss_flag(id, Seen.of(1), "That was the drain."))
    cannery.flag("D-41", "Grit in a crate.")
    tab = cannery.open_delivery(cannery.manager, "D-41")
    tab.click("Publish a notice")
    tab.type("What shoppers should do", "Rinse the beans well.")
    cannery.flag("D-41", "The lab found a toxin too.")
    wait(15s)
    tab.click("Publish to shoppers")
    expect anonymous().send(Server.shoppers.notices()).is_empty()
    expect tab.texts(css("dialog q")) == ["Grit in a crate.", "The lab found a toxin too."]
    tab.type("What shoppers should do", "Don't eat them.")
    tab.click("Publish to shoppers")
    expect anonymous().send(Server.shoppers.notice(id)).wording.advice == "Don't eat them."
  })
}

// ## While a notice is in force

test "a finding during a recall stops a withdrawal, and waits beside the notice until it's dismissed"
    with scenarios, test_tabs {
  play(() => {
    cannery = sample_cannery()
    cannery.publish("D-41")
    (id, as_published) = (cannery.id("D-41"), shoppers_replies())
    (lab, office) =
      (cannery.open_delivery(cannery.ann, "D-41"), cannery.open_delivery(cannery.manager, "D-41"))
    office.click("Withdraw")
    office.type("What should shoppers be told?", "It was a false alarm.")
    lab.click("Add a finding")
    lab.type("What was found?", "Second test found toxin")
    lab.click("Flag delivery")
    wait(each(0s, 15s))
    office.click("Withdraw notice")
    expect office.texts(css("dialog q")) == ["Second test found toxin"]
    office.click("Cancel")
    expect shoppers_replies() == as_published and verdict_on(2100) is :recalled

    desk = cannery.manager.open_tab("/desk")
    expect desk.texts(css(".recall .badge"))
      == ["Notice published", "1 finding waiting for a manager"]
    cannery.set_cleaned("B-6", false)
    wait(15s)
    badges: List<Text> = ["Notice needs updating", "1 finding waiting for a manager"]
    expect desk.texts(css(".recall .badge")) == badges
    expect lab.texts(css(".recall :is(h2, .badge)")) == badges
    expect lab.texts(css(".recall q")) == ["Second test found toxin"]
    desk.click("Deliveries")
    expect desk.texts(css("td .badge")) == badges
    expect verdict_on(2100) is :recalled and verdict_on(4000) is :being_checked

    as_corrected = shoppers_replies()
    expect not lab.is_visible("Dismiss the findings")
    expect cannery.ann.send(Server.recalls.dismiss_flag(id, Seen.of(2), "It's nothing")) fails e
      and e.kind is :forbidden
    office.click("Dismiss the findings")
    expect office.texts(css("dialog q")) == ["Second test found toxin"]
    office.type("Why are they being dismissed?", "The notice already says not to eat them.")
    office.click("Dismiss findings")
    expect office.texts(css(".recall :is(h2, .badge, q)")) == ["Notice needs updating"]
    expect shoppers_replies() == as_corrected
      and anonymous().send(Server.shoppers.notice(id)).version == 1
  })
}

test "each decision on a notice in force lists the findings, is stopped by a new one, and answers them"
    with scenarios, test_tabs {
  play(() => {
    cannery = sample_cannery()
    id = cannery.id("D-41")
    cannery.flag("D-41", "Glass")
    cannery.publish("D-41")
    cannery.flag("D-41", "Grit")
    (opener, question, accept, outcome) = each(
      ("Update the notice", "What's wrong", "Publish to shoppers", "Notice published"),
      ("Withdraw", "What should shoppers be told?", "Withdraw notice", "Notice withdrawn"),
      (
        "Dismiss the findings",
        "Why are they being dismissed?",
        "Dismiss findings",
        "Notice published",
      ),
    )

    tab = cannery.open_delivery(cannery.manager, "D-41")
    tab.click(opener)
    expect tab.texts(css("dialog q")) == ["Grit"]
    tab.type(question, "Careful words")
    cannery.flag("D-41", "Toxin")
    wait(each(0s, 15s))
    tab.click(accept)
    expect tab.texts(css("dialog q")) == ["Grit", "Toxin"]
    expect cannery.ann.send(Server.recalls.of_delivery(id)).findings.size == 2

    tab.click(accept)
    expect tab.texts(css(".recall :is(h2, .badge, q)")) == [outcome]
  })
}

test "a finding that races a withdrawal is never answered by it" with scenarios {
  play(() => {
    cannery = sample_cannery()
    cannery.publish("D-41")
    id = cannery.id("D-41")
    attempts = [
      (copy cannery.ann, Server.recalls.raise_flag(id, "Toxin")),
      (copy cannery.manager, sample.withdrawal(cannery.manager, id)),
    ]

    simulate(only: [], () => {
      _ = tasks.map_index(2, i => attempts[i].0.post_call(attempts[i].1))
    })

    expect cannery.ann.send(Server.recalls.of_delivery(id)).findings.size == 1
  })
}
