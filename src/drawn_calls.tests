// Ann reads Cedar's cans out, and drawn changes come before she saves the call. Her first press may
// only save a call about the cans that she read, under the notice that she read them from.
import calls { Edit }
import test_tabs { BrowserTab }
import server/scenarios { wait }
import ../share/cans { CanRange }
import ./main { play }
import ./sample { Cannery, cannery_with_stores }
import ./store_calls

// B-11 is the only batch that D-43 reaches, so its whole table can go too.
type Change = reship(to: Last) | unship | withdraw | publish | untrace | retrace | open | cancel
type Changes = List<Change> where it.size <= 6
type Last = Int where 7001 <= it <= 7003

type Desk {
  cannery: Cannery,
  tab: BrowserTab,
  shipped: CanRange? = CanRange { first: 7000, last: 7001 },
  is_in_force: Bool = true,
  is_open: Bool = false,
  missed_withdrawal: Bool = false,  // while the dialog was open
}

fn Desk.make(edit self, change: Change) {
  match change {
    :reship(last) => {
      @make_unshipped()
      @cannery.ship("Cedar", 7000, last)
      @shipped = CanRange { first: 7000, last }
    }
    :unship => @make_unshipped()
    :withdraw => if @is_in_force {
      @cannery.withdraw("D-43")
      @is_in_force = false
      @missed_withdrawal = true
    }
    :publish => if not @is_in_force {
      @trace_to("D-43")
      @cannery.publish("D-43")
      @is_in_force = true
    }
    :untrace => @trace_to("D-42")
    :retrace => @trace_to("D-43")
    :open => if not @is_open and @is_in_force and @shipped is not none {
      @tab.click("Record a call to Cedar Foods")
      @is_open = true
      @missed_withdrawal = false
    }
    :cancel => if @tab.is_visible("Cancel") {
      @tab.click("Cancel")
      @is_open = false
    }
  }

  wait(10s)
}

fn Desk.make_unshipped(edit self) {
  range = @shipped.take() else return
  @cannery.manager.send(@cannery.unshipment(range.label()))
  wait(10s)
}

fn Desk.trace_to(self, code: Str) {
  ids: List<Text> = [@cannery.id(code)]
  _ = @cannery.manager.send(@cannery.correction("B-11", (edit sheet) => sheet.delivery_ids = ids))
}

fn Desk.told(self) -> List<CanRange> {
  @cannery.ann.send(Server.store_calls.of_delivery(@cannery.id("D-43")))
    .flat_map(it => copy it.ranges)
}

fn call_through(changes: [Change]) {
  var cannery = cannery_with_stores()
  cannery.receive("D-43", "Peas", "Moor Farm")
  cannery.record(11, "C", true, ["D-43"], 7000, 7099)
  cannery.ship("Cedar", 7000, 7001)
  cannery.publish("D-43")
  tab = cannery.open_delivery(cannery.ann, "D-43")
  var desk = Desk { cannery, tab }
  read_out = copy desk.shipped
  for change in changes + [:publish] { desk.make(change) }
  if desk.shipped is none { desk.make(:reship(7002)) }
  desk.make(:open)

  tab.click("Save call")
  if desk.shipped != read_out or desk.missed_withdrawal { expect desk.told() == [] }
  if desk.told().is_empty() { tab.click("Save call") }
  expect desk.told() == [desk.shipped else never]
}

test "a first press never saves a call about cans that weren't read out" (changes: Changes)
    with scenarios, test_tabs {
  set_time_limit(2m)
  play(() => call_through(changes))
}

test "nor does it once the whole table has gone and come back" with scenarios, test_tabs {
  play(() => call_through([
    each(Change.open, :cancel),
    :withdraw,
    :untrace,
    :reship(each(7001, 7003)),
  ]))
}
