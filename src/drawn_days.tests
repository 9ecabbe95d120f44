// Plays a drawn day's work on the sample cannery and on the model in ledger.tests. The server has
// to accept just what the model does, and then tell shoppers and staff the same.
import calls { Edit, Seen }
import server/scenarios { anonymous, kill, start }
import ../share/cans { CanRange }
import ./drawn_play { is_saved, ledger_of }
import ./ledger { Coverage, Ledger }
import ./main { play }
import ./records { Sheet }
import ./sample { Cannery, publication, sample_cannery, withdrawal }
import ./batches
import ./desk
import ./recalls
import ./shoppers { Verdict }
import ./traces

// There are few choices of each thing, so that actions often meet.
type Lot = Int where 40 <= it <= 42  // as in D-40
type Pick = Int where 0 <= it <= 11

type Tweak =
  | cleaning
  | tank(Pick)
  | start(Pick)
  | cans(Pick)
  | no_cans
  | delivery(Lot)
  | leftovers(Pick)
  | product

// A new batch starts as a clean one, after all the others.
type Change = record(Lot, Tweak) | correct(Pick, Tweak) | remove(Pick) | flag(Lot)
type Decision = publish | withdraw | dismiss

// In `decide_late`, the change comes between the manager's reading of the screen and their press.
type Action =
  | by_staff(Change)
  | by_manager(Change)
  | decide(Decision, Lot)
  | decide_late(Decision, Lot, Change)
  | crash

type Actions = List<Action> where it.size <= 12

// `cans` has both ends of every range that's been used, and `saves` says which calls were accepted.
type Day { cannery: Cannery, ledger: Ledger, cans: Set<Int> = Set(), saves: List<Bool> = [] }

fn Day.tank_ids(self) -> List<Text> { ["A", "B", "C"].map(letter => @cannery.id("Tank {letter}")) }
fn Day.delivery_id(self, lot: Lot) -> Text { @cannery.id("D-{lot}") }

// Once every batch has been removed, this gives one that's gone.
fn Day.batch(self, pick: Pick) -> (Text, Sheet) {
  ids = @ledger.sheets.keys()
  if ids.is_empty() {
    return (@cannery.id("B-1"), @cannery.sheet(1, "A", true, ["D-40"], 1000, 1999))
  }

  id = ids[pick % ids.size]
  (id, @ledger.sheets[id])
}

fn toggled(ids: [Text], id: Text) -> List<Text> {
  if ids.has(id) { ids.filter(other => other != id) } else { ids + [id] }
}

fn Day.tweaked(self, original: Sheet, tweak: Tweak) -> Sheet {
  var sheet = copy original
  match tweak {
    :cleaning => sheet.was_cleaned = not sheet.was_cleaned
    :tank(pick) => sheet.tank_id = @tank_ids()[pick % 3]
    :start(pick) => sheet.started_at = sample.start_of(pick)
    :cans(pick) => sheet.cans = CanRange { first: 4800 + 100 * pick, last: 4999 + 100 * pick }
    :no_cans => sheet.cans = none
    :delivery(lot) => sheet.delivery_ids = toggled(sheet.delivery_ids, @delivery_id(lot))
    :leftovers(pick) => sheet.leftover_ids = toggled(sheet.leftover_ids, @batch(pick).0)
    :product => sheet.product = "Bean salad"
  }

  sheet
}

fn Day.change(edit self, change: Change, is_by_manager: Bool = false) -> Bool {
  person = if is_by_manager { copy @cannery.manager } else { copy @cannery.ann }
  var next = copy @ledger
  (reply, is_possible) = match change {
    :record(lot, tweak) => {
      number = 11 + @saves.size
      plain =
        @cannery.sheet(number, "C", true, ["D-{lot}"], 5900 + 100 * number, 5999 + 100 * number)
      sheet = @tweaked(plain, tweak)
      recording = person.post_call(Server.batches.record(sheet))
      next.sheets[if recording.status() == 200 { recording.text_at("") } else { "refused" }] = sheet
      (recording, true)
    }
    :correct(pick, tweak) => {
      (id, was) = @batch(pick)
      next.sheets[id] = @tweaked(was, tweak)
      correction = Server.batches.correct(id, Edit.of(was, next.sheets[id]), "A slip")
      (person.post_call(correction), @ledger.sheets.has(id))
    }
    :remove(pick) => {
      (id, was) = @batch(pick)
      next.sheets.retain((other_id, _) => other_id != id)
      (person.post_call(Server.batches.remove(id, Seen.of(was), "A slip")), @ledger.sheets.has(id))
    }
    :flag(lot) => {
      id = @delivery_id(lot)
      finding: Text = "Finding {@saves.size}"
      next.folders[id].findings.push(finding)
      (person.post_call(Server.recalls.raise_flag(id, finding)), true)
    }
  }

  is_accepted = is_saved(reply, is_possible and next.is_sound())
  @saves.push(is_accepted)
  if is_accepted { @ledger = next }
  is_accepted
}

fn Day.decide(edit self, decision: Decision, lot: Lot, meanwhile: Change? = none) {
  (manager, id) = (copy @cannery.manager, @delivery_id(lot))
  (publishing, withdrawing) = (publication(manager, id), withdrawal(manager, id))
  seen_events = Seen.of(Int(manager.send(Server.recalls.of_delivery(id)).events.size))
  shown = @ledger.traced(id)
  has_new_flag = meanwhile is some(change) and @change(change) and change == :flag(lot)
  is_as_shown = @ledger.traced(id) == shown

  folder = copy @ledger.folders[id]
  (reply, is_valid) = match decision {
    :publish => (manager.post_call(publishing), is_as_shown and not shown.hundreds.is_empty())
    :withdraw => (manager.post_call(withdrawing), is_as_shown and folder.is_in_force())
    :dismiss => {
      dismissal = Server.recalls.dismiss_flag(id, seen_events, "It was ice")
      (manager.post_call(dismissal), not folder.findings.is_empty())
    }
  }

  // Every decision answers the flag, so none may be made on a screen that missed a finding.
  is_accepted = is_saved(reply, is_valid and not has_new_flag)
  @saves.push(is_accepted)
  if not is_accepted { return }
  @ledger.folders[id].findings = []
  if decision is :publish { @ledger.folders[id].versions.push(shown) }
  if decision is :withdraw { @ledger.folders[id].versions.push(Coverage {}) }
}

fn Day.compare_for_shoppers(edit self) {
  for _, sheet in @ledger.sheets {
    range = sheet.cans else continue
    _ = @cans.add(range.first)
    _ = @cans.add(range.last)
  }

  shopper = anonymous()
  for can in @cans {
    answer = shopper.send(Server.shoppers.check("{can}"))
    expect answer.verdict == @ledger.verdict(can) and answer.product == @ledger.product_in(can)
    expect answer.notices.map(it => copy it.id).sorted() == @ledger.notices_for(can)
  }

  notices = shopper.send(Server.shoppers.notices())
  expect notices.size == @ledger.folders.count((_, folder) => not folder.versions.is_empty())
  for notice in notices {
    folder = @ledger.folders[notice.id]
    expect notice.ranges == folder.covered().ranges() and notice.version == folder.versions.size
    expect if folder.is_in_force() {
      notice.products == folder.covered().products
    } else {
      notice.withdrawal is not none
    }
  }
}

// The model judges a case by trying one can from each of its hundreds.
fn Day.compare_case(self, first_hundred: Int, last_hundred: Int) {
  hundreds = List.filled_by(last_hundred + 1 - first_hundred, i => first_hundred + i)
  verdicts = hundreds.map(hundred => (hundred, @ledger.verdict(hundred * 100)))
  checking = Server.shoppers.check_case("{first_hundred * 100}", "{last_hundred * 100 + 99}")
  answer = anonymous().send(checking)
  for (group, verdict) in [
    (copy answer.recalled, Verdict.recalled),
    (copy answer.being_checked, Verdict.being_checked),
    (copy answer.unknown, Verdict.unknown),
  ] {
    expected = Coverage { hundreds: verdicts.filter(it => it.1 == verdict).map(it => it.0) }
    expect group.ranges == expected.ranges() and group.count == 100 * expected.hundreds.size
  }

  notice_ids = hundreds.flat_map(hundred => @ledger.notices_for(hundred * 100))
  expect answer.notices.map(it => copy it.id).sorted() == once_each(notice_ids)
  expect answer.is_clear == verdicts.all(it => it.1 is :clear)
  products = hundreds.filter_map(hundred => @ledger.product_in(hundred * 100))
  expect answer.products == if answer.is_clear { once_each(products) } else { [] }
}

fn once_each(names: [Text]) -> List<Text> {
  Map.of(names, name => (copy name, true)).keys().sorted()
}

fn Day.compare_for_staff(self) {
  open_recalls = @cannery.ann.send(Server.desk.open_recalls())
  for id, folder in @ledger.folders {
    recall = @cannery.ann.send(Server.recalls.of_delivery(id))
    expect recall.stage == @ledger.stage(id) and recall.covered == folder.covered().ranges()
    expect recall.findings.map(it => copy it.text) == folder.findings
    editions = recall.events.filter(event => event.kind is :published(_) | :withdrawn)
    expect editions.map(it => copy it.ranges) == folder.versions.map(it => it.ranges())

    ranges = @ledger.traced(id).ranges()
    caught = @ledger.sheets.keys().filter(it => @ledger.is_caught(@ledger.sheets[it], id)).sorted()
    to_clean = @tank_ids().filter(tank_id => @ledger.is_suspect(tank_id, Clock.now(), id))
    traced = @cannery.ann.send(Server.traces.of_delivery(id))
    expect traced.ranges == ranges
      and traced.steps.filter(it => not it.causes.is_empty()).map(it => copy it.id).sorted()
        == caught
      and traced.tanks.filter(it => it.is_suspect).map(it => copy it.id) == to_clean

    listed = open_recalls.filter(it => it.id == id)
    expect listed.size
      == if folder.findings.is_empty() and not folder.is_in_force() { 0 } else { 1 }
    for open in listed {
      expect open.stage == recall.stage
        and open.findings == folder.findings.size
        and open.ranges == ranges
        and open.batch_ids.sorted() == caught
        and open.tank_ids == to_clean
    }
  }
}

// Returns whether each call was accepted.
fn work_through(actions: [Action]) -> List<Bool> {
  cannery = sample_cannery()
  var day = Day { cannery, ledger: ledger_of(cannery) }
  for action in actions {
    match action {
      :by_staff(change) => _ = day.change(change)
      :by_manager(change) => _ = day.change(change, is_by_manager: true)
      :decide(decision, lot) => day.decide(decision, lot)
      :decide_late(decision, lot, change) => day.decide(decision, lot, meanwhile: change)
      :crash => {
        kill()
        start([])
      }
    }

    day.compare_for_shoppers()
    for (first, last) in [(5, 104), (10, 20), (29, 34), (38, 49), (61, 69)] {
      day.compare_case(first, last)
    }

    day.compare_for_staff()
  }

  day.saves
}

test "the server agrees with a plain ledger through a drawn day" (actions: Actions) with scenarios {
  set_time_limit(2m)

  // With a flag and a notice to begin with, even a short day can dismiss, update and withdraw.
  morning: List<Action> = [:by_staff(:flag(40)), :decide(:publish, 41)]
  play(() => { _ = work_through(morning + actions) })
}

test "each kind of action can be accepted, and each but a finding can be refused" with scenarios {
  script: List<(Action, List<Bool>)> = [
    (:decide(:dismiss, 41), [false]),
    (:by_staff(:flag(41)), [true]),
    (:decide_late(:dismiss, 41, :flag(41)), [true, false]),
    (:decide(:dismiss, 41), [true]),
    (:decide(:withdraw, 41), [false]),
    (:decide(:publish, 41), [true]),
    (:by_staff(:flag(41)), [true]),
    (:decide_late(:dismiss, 41, :flag(41)), [true, false]),
    (:decide(:dismiss, 41), [true]),
    (:decide(:dismiss, 41), [false]),
    (:decide_late(:withdraw, 41, :flag(41)), [true, false]),
    (:by_staff(:record(40, :cans(0))), [false]),  // These are B-8's.
    (:by_staff(:record(41, :no_cans)), [true]),
    (:by_staff(:record(40, :cleaning)), [true]),
    (:by_manager(:correct(5, :cleaning)), [true]),
    (:by_manager(:correct(5, :start(9))), [false]),  // B-8 took its leftovers before that.
    (:by_staff(:remove(6)), [false]),                // B-9 took its leftovers.
    (:decide_late(:publish, 41, :remove(8)), [true, false]),
    (:crash, []),
    (:decide(:publish, 41), [true]),
    (:decide_late(:withdraw, 41, :correct(2, :product)), [true, false]),
    (:decide(:withdraw, 41), [true]),
    (:by_staff(:flag(41)), [true]),
    (:decide_late(:publish, 41, :flag(41)), [true, false]),
    (:decide(:publish, 41), [true]),
    (:decide_late(:publish, 41, :flag(40)), [true, true]),
    (:decide_late(:publish, 41, :correct(2, :no_cans)), [true, false]),
    (:decide(:publish, 41), [true]),
    (:by_staff(:correct(2, :cans(3))), [true]),
  ]

  set_time_limit(2m)
  play(() => {
    expect work_through(script.map(line => copy line.0)) == script.flat_map(line => copy line.1)
  })
}
