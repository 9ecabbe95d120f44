// Plays drawn shipments, calls and returns on the sample cannery and on a plain model, which is
// written from NOTES.md and goes through the cans a hundred at a time. The server has to accept
// just what the model does, and then show the same rows.
import server/scenarios { Reply, kill, start }
import ../share/cans { CanRange }
import ./drawn_play { is_saved, ledger_of }
import ./ledger { Coverage, Ledger }
import ./main { play }
import ./sample {
  Cannery, cannery_with_shipments, publication, shoppers_replies, telling, withdrawal,
}
import ./desk
import ./destinations
import ./returns
import ./shipments
import ./store_calls

type Lot = Int where 40 <= it <= 41  // as in D-40
type Shop = Int where 0 <= it <= 2
type Pick = Int where 0 <= it <= 5
type First = Int where 20 <= it <= 50
type Length = Int where 1 <= it <= 6

const shops: List<Text> = ["Alder", "Birch", "Cedar"]

// Hundred 25 is cans 2500 to 2599.
data Span { first: Int, last: Int }

type Shipping =
  | ship(Shop, First, Length)
  | reship(Pick, Shop, Pick, Pick)  // Each end moves by up to three hundreds.
  | unship(Pick)
  | take_back(First, Length)
  | strike_return(Pick)
  | tell(Lot, Shop)
  | strike_call(Pick)

type Action = shipping(Shipping) | publish(Lot) | withdraw(Lot) | cleaning(Pick) | resize | crash
type Actions = List<Action> where it.size <= 14

data Sent { id: Text, shop: Shop, span: Span }
data Returned { id: Text, span: Span, counts: Bool = true }

data Told {
  lot: Lot,
  place: Int,
  shop: Shop,
  hundreds: List<Int>,
  is_struck: Bool = false,
  is_stale: Bool = false,
}

type Day {
  cannery: Cannery,
  ledger: Ledger,
  sent: List<Sent> = [],
  returned: List<Returned> = [],
  told: List<Told> = [],
}

fn Span.hundreds(self) -> List<Int> { List.filled_by(@last - @first + 1, i => @first + i) }
fn Span.cans(self) -> CanRange { CanRange { first: @first * 100, last: @last * 100 + 99 } }
fn ranges_of(hundreds: [Int]) -> List<CanRange> { Coverage { hundreds }.ranges() }

// ## The model

fn Day.id(self, lot: Lot) -> Text { @cannery.id("D-{lot}") }
fn Day.is_in_force(self, lot: Lot) -> Bool { @ledger.folders[@id(lot)].is_in_force() }

fn Day.shop_with(self, hundred: Int) -> Shop? {
  @sent.first_where(it => it.span.hundreds().has(hundred))?.shop
}

fn Day.is_back(self, hundred: Int) -> Bool {
  @returned.any(it => it.counts and it.span.hundreds().has(hundred))
}

// The delivery's hundreds that went to this shop, or with none, those that weren't shipped.
fn Day.row(self, lot: Lot, shop: Shop?) -> List<Int> {
  theirs = @ledger.traced(@id(lot)).hundreds + @ledger.folders[@id(lot)].covered().hundreds
  Span { first: 1, last: 80 }.hundreds().filter(it => theirs.has(it) and @shop_with(it) == shop)
}

fn Day.off_notice(self, lot: Lot, shop: Shop?) -> List<Int> {
  covered = @ledger.folders[@id(lot)].covered().hundreds
  @row(lot, shop).filter(it => @is_in_force(lot) and not covered.has(it))
}

fn Day.unheard(self, lot: Lot, shop: Shop) -> List<Int> {
  counted =
    @told.filter(it => it.lot == lot and it.shop == shop and not it.is_struck and not it.is_stale)
  @row(lot, shop).filter(hundred => not counted.any(it => it.hundreds.has(hundred)))
}

// The lowest hundred that stops a shipment which `had` these from having those that are `wanted`.
fn Day.obstacle(self, had: [Int], wanted: [Int]) -> Int? {
  wanted.first_where(
    it => not had.has(it) and (@ledger.product_in(it * 100) is none or @shop_with(it) is not none)
  ) else had.first_where(it => not wanted.has(it) and @is_back(it))
}

// ## Playing

fn is_saved_unless(reply: Reply, obstacle: Int?) -> Bool {
  if obstacle is some(hundred) { expect reply.contains("an {hundred * 100}") }
  is_saved(reply, obstacle is none)
}

fn Day.details(self, shop: Shop, span: Span) -> shipments.Details {
  @cannery.shipment(shops[shop], span.cans().first, span.cans().last)
}

fn Day.change(edit self, shipping: Shipping) {
  ann = copy @cannery.ann
  match shipping {
    :ship(shop, first, length) => {
      span = Span { first, last: first + length - 1 }
      reply = ann.post_call(Server.shipments.record(@details(shop, span)))
      if is_saved_unless(reply, @obstacle([], span.hundreds())) {
        @sent.push(Sent { id: reply.text_at(""), shop, span })
      }
    }
    :reship(pick, shop, earlier, later) => {
      was = copy (@sent.get(pick) else return)
      first = max(was.span.first + 2 - earlier, 1)
      span = Span { first, last: max(first, was.span.last + later - 2) }
      @cannery.ids["picked"] = was.id
      reply = ann.post_call(@cannery.reshipment("picked", @details(shop, span)))
      if is_saved_unless(reply, @obstacle(was.span.hundreds(), span.hundreds())) {
        @sent[pick] = Sent { id: was.id, shop, span }
      }
    }
    :unship(pick) => {
      was = copy (@sent.get(pick) else return)
      @cannery.ids["picked"] = was.id
      reply = ann.post_call(@cannery.unshipment("picked"))
      if is_saved_unless(reply, @obstacle(was.span.hundreds(), [])) { _ = @sent.remove(pick) }
    }
    :take_back(first, length) => {
      span = Span { first, last: first + length - 1 }
      reply = ann.post_call(Server.returns.record(span.cans()))
      if is_saved_unless(
        reply,
        span.hundreds().first_where(it => @shop_with(it) is none or @is_back(it)),
      ) {
        @returned.push(Returned { id: reply.text_at(""), span })
      }
    }
    :strike_return(pick) => {
      edit row = @returned[pick % @returned.size]
      if is_saved(ann.post_call(Server.returns.strike_out(row.id, "A slip")), row.counts) {
        row.counts = false
      }
    }
    :tell(lot, shop) => {
      hundreds = @row(lot, shop)
      reply = ann.post_call(telling(ann, @id(lot), @cannery.id(shops[shop])))
      if is_saved(reply, @is_in_force(lot) and not hundreds.is_empty()) {
        @told.push(Told { lot, place: @told.count(it => it.lot == lot), shop, hundreds })
      }
    }
    :strike_call(pick) => {
      call = copy @told[pick % @told.size]
      reply = ann.post_call(Server.store_calls.strike_out(@id(call.lot), call.place, "A slip"))
      if is_saved(reply, not call.is_struck) { @told[pick % @told.size].is_struck = true }
    }
  }
}

fn Day.act(edit self, action: Action) {
  manager = copy @cannery.manager
  match action {
    :shipping(shipping) => {
      before = shoppers_replies()
      @change(shipping)
      expect shoppers_replies() == before
    }
    :publish(lot) => {
      _ = manager.send(publication(manager, @id(lot)))
      traced = @ledger.traced(@id(lot))
      @ledger.folders[@id(lot)].versions.push(traced)
    }
    :withdraw(lot) => if is_saved(
      manager.post_call(withdrawal(manager, @id(lot))),
      @is_in_force(lot),
    ) {
      @ledger.folders[@id(lot)].versions.push(Coverage {})
      for edit call in @told {
        if call.lot == lot { call.is_stale = true }
      }
    }
    :cleaning(pick) => {
      edit sheet = @ledger.sheets[@cannery.id("B-{pick + 2}")]
      sheet.was_cleaned = not sheet.was_cleaned
      @cannery.set_cleaned(sheet.code, sheet.was_cleaned)
    }
    :resize => {
      edit sheet = @ledger.sheets[@cannery.id("B-3")]
      last = if sheet.cans?.last == 2899 { 2699 } else { 2899 }
      sheet.cans = CanRange { first: 2500, last }
      @cannery.correct("B-3", (edit it) => it.cans = sheet.cans)
    }
    :crash => {
      kill()
      start([])
    }
  }
}

fn Day.compare(self, lot: Lot) {
  shown = @cannery.ann.send(Server.destinations.of_delivery(@id(lot)))
  all_shops: List<Shop> = [0, 1, 2]
  listed = all_shops
    .filter(shop => not @row(lot, shop).is_empty())
    .sorted_by(shop => -@row(lot, shop).size)
  expect shown.stores.map(row => copy row.id) == listed.map(shop => @cannery.id(shops[shop]))
  for i, shop in listed {
    row = shown.stores[i]
    expect row.ranges == ranges_of(@row(lot, shop))
      and row.off_notice == ranges_of(@off_notice(lot, shop))
      and row.unheard == ranges_of(@unheard(lot, shop))
      and row.back == 100 * @row(lot, shop).count(it => @is_back(it))
  }

  expect shown.is_in_force == @is_in_force(lot)
    and shown.unshipped == ranges_of(@row(lot, none))
    and shown.unshipped_off_notice == ranges_of(@off_notice(lot, none))
  expect @cannery.ann.send(Server.store_calls.of_delivery(@id(lot)))
      .map(it => (copy it.ranges, it.strike is not none, it.is_before_withdrawal))
    == @told
      .filter(it => it.lot == lot)
      .map(it => (ranges_of(it.hundreds), it.is_struck, it.is_stale))

  shipped = listed.flat_map(shop => @row(lot, shop))
  expected = desk.Progress {
    id: @id(lot),
    to_call: listed.count(shop => not @unheard(lot, shop).is_empty()),
    shipped: 100 * shipped.size,
    back: 100 * shipped.count(it => @is_back(it)),
  }

  expect @cannery.ann.send(Server.desk.progress()).first_where(it => it.id == @id(lot))
    == if @is_in_force(lot) { some(expected) } else { none }
}

fn work_through(actions: [Action]) {
  cannery = cannery_with_shipments()
  var day = Day { cannery, ledger: ledger_of(cannery) }
  sample: List<(Shop, Int, Int)> = [(0, 10, 21), (0, 37, 39), (1, 22, 25), (1, 26, 35), (2, 40, 43)]
  for (shop, first, last) in sample {
    span = Span { first, last }
    day.sent.push(Sent { id: day.cannery.id(span.cans().label()), shop, span })
  }

  // With these to begin with, even a short day has a call and a return to upset.
  morning: List<Action> = [:publish(41), :shipping(:tell(41, 0)), :shipping(:take_back(21, 2))]
  for action in morning + actions {
    day.act(action)
    day.compare(40)
    day.compare(41)
  }
}

test "the server agrees with a plain model through a drawn day of shipping" (actions: Actions)
    with scenarios {
  set_time_limit(2m)
  play(() => work_through(actions))
}

test "the server agrees with the model through a day that has every kind of action" with scenarios {
  set_time_limit(2m)
  play(() => work_through([
    :shipping(:ship(0, 36, 1)), :shipping(:ship(2, 43, 2)), :shipping(:ship(2, 49, 2)),
    :shipping(:tell(41, 0)), :shipping(:tell(41, 2)), :shipping(:tell(40, 0)),
    :cleaning(4), :resize, :publish(40), :shipping(:tell(40, 1)),
    :shipping(:reship(3, 2, 2, 1)), :shipping(:reship(2, 1, 1, 2)), :shipping(:reship(4, 1, 3, 2)),
    :shipping(:take_back(22, 3)), :shipping(:take_back(26, 6)), :shipping(:unship(2)),
    :shipping(:strike_return(0)), :shipping(:strike_return(0)), :shipping(:unship(2)),
    :shipping(:strike_call(1)), :shipping(:strike_call(1)), :crash,
    :withdraw(41), :withdraw(41), :publish(41), :shipping(:tell(41, 0)),
  ]))
}
