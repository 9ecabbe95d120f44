import calls { Edit }
import test_tabs { BrowserTab, css, open_tab }
import server/scenarios { anonymous, kill, start, wait }
import ./main { play }
import ./records { Sheet }
import ./sample { sample_cannery }
import ./batches

pub fn ask(tab: BrowserTab, typed: Str) -> Text {
  tab.type("Can number", typed)
  tab.click("Check")
  tab.texts(css(".answer h2")).join("")
}

test "a shopper is told about each kind of can, without an account" with scenarios, test_tabs {
  play(() => {
    cannery = sample_cannery()
    cannery.publish("D-41")
    tab = open_tab("/")
    expect ask(tab, " 0 2899") == "Can 2899 is recalled"
    expect tab.has_text(css(".answer.recalled"), "Don't open the can.")
    expect ask(tab, "5000") == "Number 5000 is unknown"
    expect ask(tab, "10-00") == "That number is unknown"
    expect ask(tab, "3800") == "Can 3800 is not recalled"
    expect tab.texts(css(".answer.clear strong")) == ["Cut green beans"]

    cannery.set_cleaned("B-6", false)
    tab.click("Check")
    expect tab.texts(css(".answer h2")) == ["Can 3800 is being checked"]
  })
}

test "a new server has no notices, and calls no can clear" with scenarios, test_tabs {
  play(() => {
    tab = open_tab("/")
    expect tab.is_visible("No recall notice is in force.")
    expect ask(tab, "1000") == "Number 1000 is unknown"
    tab.visit("/notices/1")
    expect tab.is_visible("There's no such notice.")
  })
}

test "an all-clear doesn't stay up for another number, or when the server can't be reached"
    with scenarios, test_tabs {
  play(() => {
    sample_cannery().publish("D-41")
    tab = open_tab("/")
    expect ask(tab, "1999") == "Can 1999 is not recalled"
    tab.type("Can number", "2000")
    expect tab.count(css(".answer")) == 0

    _ = ask(tab, "1999")
    tab.set_network(:offline)
    tab.click("Check")
    wait(1m)
    expect tab.count(css(".answer")) == 0
      and tab.has_text(css("body"), "The server can't be reached")
  })
}

test "a notice shows its products and ranges, and says so once it's withdrawn"
    with scenarios, test_tabs {
  play(() => {
    cannery = sample_cannery()
    cannery.publish("D-41")
    tab = open_tab("/")
    ranges: List<Text> = ["2000–2899", "3500–3799", "4500–4699", "6000–6099"]
    expect tab.texts(css(".in-force .ranges li")) == ranges
    tab.click("Green beans and mixed vegetables recalled")
    expect tab.texts(css(".poster .ranges li")) == ranges
    expect tab.is_visible("Cut green beans, Mixed vegetables")
      and tab.has_text(css(".poster"), "1,500 cans in all.")

    tab.hide()  // Otherwise it would refresh itself all day, which is slow to simulate.
    wait(24h)
    cannery.withdraw("D-41")
    tab.show()
    tab.reload()
    expect tab.is_visible("Recall withdrawn") and tab.is_visible("A second test found nothing.")
    expect tab.is_visible("Issued Mar 1, 2027 · Version 2, of Mar 2, 2027")
    tab.click("Check a can")
    expect tab.is_visible("No recall notice is in force.")
      and tab.count(css(".withdrawn article")) == 1
  })
}

test "the newest notice comes first, and each names only the products that it covers"
    with scenarios, test_tabs {
  play(() => {
    cannery = sample_cannery()
    salad = Sheet { ..cannery.sheet(11, "A", true, ["D-40"], 7000, 7999), product: "Bean salad" }
    _ = cannery.ann.send(Server.batches.record(salad))
    cannery.publish("D-40")
    wait(24h)
    cannery.publish("D-41")
    expect open_tab("/").texts(css(".in-force hgroup p")) == [
      "Cut green beans, Mixed vegetables · Mar 2, 2027",
      "Bean salad, Cut green beans, Mixed vegetables · Mar 1, 2027",
    ]
  })
}

test "the whole reply for a can is the same whatever went into its batch" with scenarios {
  play(() => {
    cannery = sample_cannery()
    checking = Server.shoppers.check("3000")
    at_first = anonymous().post_call(checking)
    expect at_first.text_at("verdict") == "clear"

    remixed = cannery.sheet(4, "B", true, ["D-40", "B-1"], 2900, 3499)
    cannery.correct("B-4", (edit sheet) => sheet = remixed)
    expect anonymous().post_call(checking).body == at_first.body
  })
}

// ## The page's own messages

test "a shopper who reads a notice and comes back isn't warned of unsaved text"
    with scenarios, test_tabs {
  play(() => {
    sample_cannery().publish("D-41")
    tab = open_tab("/")
    _ = ask(tab, "2500")
    tab.click("Read the notice")
    if each(true, false) { tab.back() } else { tab.click("Check a can") }
    expect not tab.has_text(css("body"), "may not have been saved")
  })
}

type Move = type_number | check | read_notice | go_home | reload | switch_tabs
type Moves = List<Move> where it.size <= 8

test "a shopper with a good connection gets no message from the page, wherever they go" (
  moves: Moves,
) with scenarios, test_tabs {
  set_time_limit(2m)
  play(() => {
    sample_cannery().publish("D-41")
    tab = open_tab("/")
    _ = ask(tab, "2500")
    for i, move in moves {
      is_home = tab.address() == "/"
      match move {
        :type_number => if is_home { tab.type("Can number", "100{i}") }
        :check => if is_home { _ = ask(tab, "200{i}") }
        :read_notice => if is_home { tab.click(css(".in-force a")) } else { tab.back() }
        :go_home => if not is_home { tab.click("Check a can") }
        :reload => tab.reload()
        :switch_tabs => {
          tab.hide()
          tab.show()
        }
      }

      // The screens' own parts are sections, articles and navs.
      expect tab.texts(css("main > div, #notices")).join("") == ""
    }
  })
}
