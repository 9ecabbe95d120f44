// Two days at a cannery, which the scenes share. D-41 is the delivery that turns out to be bad.
//
//     Batch  Tank  Cleaned  Made from        Cans       Caught?
//     B-1    A     yes      D-40             1000-1999
//     B-2    A     no       D-41             2000-2499  by the delivery
//     B-3    A     no       D-42             2500-2899  by the tank
//     B-4    B     yes      D-42             2900-3499
//     B-5    B     yes      D-42, B-3's      3500-3799  by leftovers, despite the cleaning
//     B-6    A     yes      D-42             3800-4499
//     B-7    B     no       D-40             4500-4699  by the tank
//     B-8    C     yes      B-6's            4700-4999
//     B-9    C     no       D-41, B-7's      6000-6099  by the delivery and by leftovers
//     B-10   B     yes      D-42             6100-6999
import calls { Edit, ExportCall, Seen }
import test_tabs { BrowserTab }
import time
import server/scenarios { TestClient, anonymous }
import ../share/cans { CanRange }
import ./account { signed_in }
import ./notices { Wording }
import ./people { invited }
import ./records { Delivery, Sheet, Store }
import ./shipments { Details }
import ./shoppers { Verdict }
import ./batches
import ./deliveries
import ./destinations
import ./recalls
import ./returns
import ./shipment_lists
import ./store_calls
import ./stores
import ./tanks

// Ann is on the quality staff. `ids` has each record's id, by its name.
pub data Cannery { manager: TestClient, ann: TestClient, ids: Map<Text, Text> = Map() }

pub fn Cannery.id(self, name: Str) -> Text { @ids.get(name) else panic("it isn't in the sample") }

// Batch B-`number` starts four hours after the one before it.
pub fn start_of(number: Int) -> Moment {
  (time.parse("2027-02-22T02:00:00Z") else never) + 4h * number
}

// `sources` has the codes of the batch's deliveries and of the batches that gave it leftovers.
pub fn Cannery.sheet(
  self,
  number: Int,
  tank: Str,
  was_cleaned: Bool,
  sources: [Str],
  first: Int,
  last: Int,
) -> Sheet {
  Sheet {
    code: "B-{number}",
    product: if tank == "A" { "Cut green beans" } else { "Mixed vegetables" },
    tank_id: @id("Tank {tank}"),
    started_at: start_of(number),
    was_cleaned,
    delivery_ids: sources.filter(code => code.starts_with("D")).map(code => @id(code)),
    leftover_ids: sources.filter(code => code.starts_with("B")).map(code => @id(code)),
    cans: CanRange { first, last },
  }
}

pub fn Cannery.record(
  edit self,
  number: Int,
  tank: Str,
  was_cleaned: Bool,
  sources: [Str],
  first: Int,
  last: Int,
) {
  sheet = @sheet(number, tank, was_cleaned, sources, first, last)
  @ids[sheet.code] = @ann.send(Server.batches.record(sheet))
}

// The call that would make this change to a batch's sheet.
pub fn Cannery.correction(self, code: Str, change: fn(edit Sheet)) -> ExportCall<Sheet> {
  saved = @ann.send(Server.batches.sheet_of(@id(code)))
  var sheet = copy saved
  change(edit sheet)
  Server.batches.correct(@id(code), Edit.of(saved, sheet), "Checked against the log")
}

pub fn Cannery.correct(self, code: Str, change: fn(edit Sheet)) {
  _ = @ann.send(@correction(code, change))
}

pub fn Cannery.set_cleaned(self, code: Str, was_cleaned: Bool) {
  @correct(code, (edit sheet) => sheet.was_cleaned = was_cleaned)
}

pub fn Cannery.remove(self, code: Str) {
  sheet = @ann.send(Server.batches.sheet_of(@id(code)))
  @ann.send(Server.batches.remove(@id(code), Seen.of(sheet), "Entered twice"))
}

// Ann flags a delivery, or adds a finding to it.
pub fn Cannery.flag(self, code: Str, finding: Str) {
  @ann.send(Server.recalls.raise_flag(@id(code), finding))
}

pub fn Cannery.delivery_address(self, code: Str) -> Text { "/desk/deliveries/{@id(code)}" }

pub fn Cannery.open_delivery(self, person: TestClient, code: Str) -> BrowserTab {
  person.open_tab(@delivery_address(code))
}

// The call that would publish a delivery's notice, as this person sees it now.
pub fn publication(person: TestClient, id: Text) -> ExportCall<Wording> {
  wording = Wording {
    headline: "Green beans and mixed vegetables recalled",
    hazard: "Some cans may contain small pieces of glass.",
    advice: "Don't open the can. Take it back to the store for a full refund.",
  }

  change = Edit.of(person.send(Server.notices.wording(id)), wording)
  Server.notices.publish(id, Seen.of(person.send(Server.notices.proposal(id))), change)
}

pub fn withdrawal(person: TestClient, id: Text) -> ExportCall<()> {
  seen = Seen.of(person.send(Server.notices.proposal(id)))
  Server.notices.withdraw(id, seen, "A second test found nothing.")
}

pub fn Cannery.publish(self, code: Str) { _ = @manager.send(publication(@manager, @id(code))) }
pub fn Cannery.withdraw(self, code: Str) { @manager.send(withdrawal(@manager, @id(code))) }

pub fn verdict_on(number: Int) -> Verdict {
  anonymous().send(Server.shoppers.check("{number}")).verdict
}

pub fn Cannery.receive(edit self, code: Str, produce: Str, supplier: Str) {
  received_on = time.Date.parse("2027-02-21") else never
  @ids[code] = @ann.send(Server.deliveries.add(Delivery { code, produce, supplier, received_on }))
}

pub fn sample_cannery() -> Cannery {
  var cannery = Cannery { manager: signed_in("manager"), ann: invited("Ann", :quality).0 }
  for name in ["Tank A", "Tank B", "Tank C"] {
    cannery.ids[name] = cannery.ann.send(Server.tanks.add(name))
  }

  cannery.receive("D-40", "Green beans", "Vale Growers")
  cannery.receive("D-41", "Green beans", "Moor Farm")
  cannery.receive("D-42", "Beans and carrots", "Ash Farm")
  cannery.record(1, "A", true, ["D-40"], 1000, 1999)

  // These two are recorded out of order, since the trace has to go by when each started.
  cannery.record(3, "A", false, ["D-42"], 2500, 2899)
  cannery.record(2, "A", false, ["D-41"], 2000, 2499)
  cannery.record(4, "B", true, ["D-42"], 2900, 3499)
  cannery.record(5, "B", true, ["D-42", "B-3"], 3500, 3799)
  cannery.record(6, "A", true, ["D-42"], 3800, 4499)
  cannery.record(7, "B", false, ["D-40"], 4500, 4699)
  cannery.record(8, "C", true, ["B-6"], 4700, 4999)
  cannery.record(9, "C", false, ["D-41", "B-7"], 6000, 6099)
  cannery.record(10, "B", true, ["D-42"], 6100, 6999)
  cannery
}

// The sample knows a store by the first word of its name.
pub fn Cannery.add_store(edit self, name: Str, contact: Str) {
  @ids[name.cut(' ').0] = @ann.send(Server.stores.add(Store { name, contact }))
}

pub fn cannery_with_stores() -> Cannery {
  var cannery = sample_cannery()
  cannery.add_store("Cedar Foods", "Cy, 555-0103")
  cannery.add_store("Alder Market", "Al, 555-0101")
  cannery.add_store("Birch Grocers", "Bea, 555-0102")
  cannery
}

pub fn Cannery.shipment(self, store: Str, first: Int, last: Int) -> Details {
  shipped_on = time.Date.parse("2027-02-26") else never
  Details { store_id: @id(store), shipped_on, cans: CanRange { first, last } }
}

// The sample knows a shipment by its range, as in "1000–2199".
pub fn Cannery.ship(edit self, store: Str, first: Int, last: Int) {
  details = @shipment(store, first, last)
  @ids[details.cans.label()] = @ann.send(Server.shipments.record(details))
}

pub fn cannery_with_shipments() -> Cannery {
  var cannery = cannery_with_stores()
  cannery.ship("Alder", 1000, 2199)
  cannery.ship("Alder", 3700, 3999)
  cannery.ship("Birch", 2200, 2599)
  cannery.ship("Birch", 2600, 3599)
  cannery.ship("Cedar", 4000, 4399)
  cannery
}

// The call that would correct a shipment to these details.
pub fn Cannery.reshipment(self, label: Str, details: Details) -> ExportCall<Details> {
  Server.shipments.correct(
    @id(label),
    Edit.of(@details_of(label), details),
    "Checked against the dispatch note",
  )
}

pub fn Cannery.unshipment(self, label: Str) -> ExportCall<()> {
  Server.shipments.remove(@id(label), Seen.of(@details_of(label)), "Entered twice")
}

fn Cannery.details_of(self, label: Str) -> Details {
  history = @ann.send(Server.shipment_lists.history(@id(label)))
  history.versions.last()?.details.details else panic("a history has a version")
}

// The call that would record telling a store, as this person sees its row now.
pub fn telling(person: TestClient, id: Text, store_id: Text) -> ExportCall<()> {
  shown = person.send(Server.destinations.of_delivery(id))
  ranges = shown.stores.first_where(row => row.id == store_id)?.ranges else []
  Server.store_calls.record(id, store_id, Seen.of(ranges), Seen.of(shown.last_withdrawal), "")
}

pub fn Cannery.tell(self, code: Str, store: Str) { @ann.send(telling(@ann, @id(code), @id(store))) }

// Each store that's still to call about this delivery, with the cans that it hasn't heard of.
pub fn Cannery.to_call(self, code: Str) -> List<Text> {
  @ann.send(Server.destinations.of_delivery(@id(code))).stores
    .filter(row => not row.unheard.is_empty())
    .map(row => "{row.name}: {row.unheard.map(range => range.label()).join(", ")}")
}

// Returns the return's id.
pub fn Cannery.take_back(self, first: Int, last: Int) -> Text {
  @ann.send(Server.returns.record(CanRange { first, last }))
}

// The server's whole replies to a shopper, for some cans, for a case and for the list of notices.
pub fn shoppers_replies() -> List<Text> {
  shopper = anonymous()
  typed: List<Text> = ["2100", "2250", "3000", "4000", "4600", "5500"]
  replies = typed.map(can => shopper.post_call(Server.shoppers.check(can)))
    + [shopper.post_call(Server.shoppers.check_case("1000", "6999"))]
    + [shopper.post_call(Server.shoppers.notices())]
  replies.map(reply => "{reply.status()} {reply.body}")
}
