// Every form of the desk's that takes some work to fill in is interrupted in every way.
import test_tabs { BrowserTab, css }
import server/scenarios
import ./account { sign_in_by_form }
import ./main { play }
import ./people { id_of }
import ./sample { cannery_with_shipments, sample_cannery }

// `opener` is the button or link that leads to the form.
type Form { address: Text, opener: Text, field: Text }

type Interruption = escape | reload | cancel

fn Form.open(self, tab: BrowserTab) {
  if not tab.is_visible("Cancel") { tab.click(@opener) }
}

fn Form.interrupt(self, tab: BrowserTab, typed: Str) {
  @open(tab)
  at_first = tab.value(@field)
  tab.type(@field, typed)
  interruption = each(Interruption.escape, :reload, :cancel)
  match interruption {
    :escape => tab.press("escape")
    :reload => tab.reload()
    :cancel => tab.click("Cancel")
  }

  @open(tab)
  expect tab.value(@field) == if interruption is :cancel { at_first } else { typed }
}

test "what's typed in a form comes back, unless it was canceled" with scenarios, test_tabs {
  set_time_limit(2m)
  play(() => {
    cannery = sample_cannery()
    cannery.flag("D-40", "Glass")
    cannery.publish("D-41")
    flagged: Text = cannery.delivery_address("D-40")
    published: Text = cannery.delivery_address("D-41")
    form = each(
      Form { address: "/desk/batches", opener: "Record a batch", field: "Product" },
      Form { address: "/desk/batches/{cannery.id("B-1")}", opener: "Correct", field: "Product" },
      Form { address: "/desk/deliveries", opener: "Record a delivery", field: "What arrived" },
      Form { address: flagged, opener: "Correct details", field: "What arrived" },
      Form { address: flagged, opener: "Add a finding", field: "What was found?" },
      Form { address: flagged, opener: "It's a false alarm", field: "Why is no recall needed?" },
      Form { address: flagged, opener: "Publish a notice", field: "What's wrong" },
      Form { address: published, opener: "Withdraw", field: "What should shoppers be told?" },
    )

    form.interrupt(cannery.manager.open_tab(form.address), "Careful words")
  })
}

test "signing out erases a draft, and the message about that can be dismissed"
    with scenarios, test_tabs {
  play(() => {
    tab = sample_cannery().ann.open_tab("/desk/batches/new")
    tab.type("Product", "Careful words")
    tab.click("Sign out")
    expect tab.has_text(css("main"), "the previous account")
    tab.click("Dismiss")
    expect not tab.has_text(css("main"), "the previous account")

    tab.visit("/desk/batches/new")
    sign_in_by_form(tab, "ann", "a-password")
    expect tab.value("Product") == ""
  })
}

test "a finding outlasts its tab, but not its author's sign-in" with scenarios, test_tabs {
  play(() => {
    cannery = cannery_with_shipments()
    first_tab = cannery.open_delivery(cannery.ann, "D-41")
    first_tab.click("Flag as suspect")
    first_tab.type("What was found?", "Toxin in B-2")
    first_tab.close()

    was_disabled = each(false, true)
    if was_disabled {
      ann_id = id_of(cannery.manager, "Ann")
      for is_disabled in [true, false] {
        cannery.manager.send(Server.people.set_disabled(ann_id, is_disabled))
      }
    }

    tab = cannery.open_delivery(cannery.ann, "D-41")
    if was_disabled { sign_in_by_form(tab, "ann", "a-password") }
    tab.click("Flag as suspect")
    expect tab.value("What was found?") == if was_disabled { "" } else { "Toxin in B-2" }
  })
}

test "a reason that was saved leaves no draft, even if saving took its form away"
    with scenarios, test_tabs {
  play(() => {
    cannery = sample_cannery()
    cannery.publish("D-41")
    forms: List<(Text, Text, Text)> = [
      ("/desk/batches/{cannery.id("B-10")}", "Remove", "Remove batch"),
      (cannery.delivery_address("D-41"), "Withdraw", "Withdraw notice"),
      (cannery.delivery_address("D-41"), "Flag as suspect", "Flag delivery"),
      (cannery.delivery_address("D-41"), "It's a false alarm", "Dismiss flag"),
    ]

    tab = cannery.manager.open_tab("/desk")
    for (address, opener, accept) in forms {
      tab.visit(address)
      tab.click(opener)
      tab.type(css("textarea"), "Careful words")
      tab.click(accept)
      expect tab.is_visible("Careful words") and not tab.is_visible("Discard")
      tab.reload()
      expect not tab.is_visible("Discard")
    }
  })
}

test "what's typed about a store comes back too, unless it was canceled" with scenarios, test_tabs {
  set_time_limit(2m)
  play(() => {
    cannery = cannery_with_shipments()
    cannery.publish("D-41")
    _ = cannery.take_back(2100, 2299)
    form = each(
      Form { address: "/desk/stores", opener: "Add a store", field: "Contact details" },
      Form {
        address: "/desk/stores/{cannery.id("Alder")}",
        opener: "Correct details",
        field: "Contact details",
      },
      Form { address: "/desk/shipments", opener: "Record a shipment", field: "Last can" },
      Form {
        address: "/desk/shipments/{cannery.id("4000–4399")}",
        opener: "Correct",
        field: "Last can",
      },
      Form { address: "/desk/returns", opener: "Record a return", field: "Last can" },
      Form {
        address: "/desk/returns",
        opener: "Strike out 2100–2299",
        field: "Why is it being struck out?",
      },
      Form {
        address: cannery.delivery_address("D-41"),
        opener: "Record a call to Alder Market",
        field: "Note (optional)",
      },
    )

    form.interrupt(cannery.manager.open_tab(form.address), "4321")
  })
}
