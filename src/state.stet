// What the server saves, and the rules that it follows. Rows are held in memory, and each change is
// synced to a log on disk before the reply is sent.
import server/members
import server/private_rows { Private }
import server/saved_state
import server/store
import ../share/cans { CanNumber, CanRange, covers, overlap }
import ./indexes {
  BatchIndexes, DeliveryIndexes, ReturnIndexes, ShipmentIndexes, StoreIndexes, TankIndexes,
}
import ./records {
  Batch, Call, DeliveryCorrection, Flag, History, Notice, Return, SavedDelivery, SavedStore, Sheet,
  Shipment, Store, Strike, Tank, Version,
}
import ./roles { Role }
import ./stock
import ./tracing

// A form shows the message that follows each `where`.
pub type UserName = Text
  where not it.is_blank() and it.char_count() <= 100, "Enter a name of up to 100 characters."

// The owner of every private row. Only access.stet can look inside one, for someone who is signed
// in.
pub const cannery = "cannery"

// Each table's key is its row's id, unless a comment says otherwise or it's a `History`.
pub type State {
  // By user id. Show these to others, and not email addresses.
  pub names: store.Table<Text, UserName> = store.Table(),

  // By user id, for those who have renamed themselves since.
  pub joining_names: store.Table<Text, UserName> = store.Table(),

  // By user id, the id of the manager who last invited them. Older invitations have no row.
  pub inviters: store.Table<Text, Text> = store.Table(),
  pub tanks: store.Table<Text, Tank, store.InMemory, TankIndexes> = store.Table(),
  pub deliveries: store.Table<Text, Private<SavedDelivery>, store.InMemory, DeliveryIndexes> =
    store.Table(),

  // By the delivery's id, and the correction's place in its history, from 0.
  pub delivery_history: store.Table<(Text, Int), DeliveryCorrection> = store.Table(),
  pub batches: store.Table<Text, Batch, store.InMemory, BatchIndexes> = store.Table(),
  pub batch_history: History<Sheet> = store.Table(),
  pub notices: store.Table<Text, Notice> = store.Table(),  // by the delivery's id

  // By the delivery's id, and the flag's place among that delivery's, from 0.
  pub flags: store.Table<(Text, Int), Flag> = store.Table(),
  pub stores: store.Table<Text, SavedStore, store.InMemory, StoreIndexes> = store.Table(),
  pub store_history: History<Store> = store.Table(),
  pub shipments: store.Table<Text, Shipment, store.InMemory, ShipmentIndexes> = store.Table(),
  pub shipment_history: History<Shipment> = store.Table(),

  // By the delivery's id, and the call's place among that delivery's, from 0.
  pub calls: store.Table<(Text, Int), Call> = store.Table(),
  pub returns: store.Table<Text, Return, store.InMemory, ReturnIndexes> = store.Table(),
}

// These two tables are saved under the names that earlier releases gave them.
pub State is store.Tables {
  batch_history as "history", delivery_history as "corrections"
}

pub const database = saved_state.Database<State>.new()

// Users sign in with an email address that they've shown is theirs. Their session is in a cookie.
pub const store_options: saved_state.Options = saved_state.Options {
  members: members.Options {
    token_transport: :cookie,
    names: :confirmed_emails,
    // So that a manager who leaves can be removed by another.
    top_role: Role.manager.rank(),
  },
}

pub State is saved_state.Stored {
  keeps_members = true
  keeps_jobs = true
  staff_role = Role.manager.rank()  // An export that takes `Staff` is only for managers.

  // This runs after every change, whichever mutation, job or sign-up made it. If a rule is broken,
  // nothing is saved. Each `proved require` shows that no mutation can break that rule.
  fn rules(before: State, after: State, edit tx: saved_state.Tx) {
    State {
      names,
      joining_names,
      inviters: _,
      tanks,
      deliveries,
      delivery_history,
      batches,
      batch_history,
      notices,
      flags,
      stores,
      store_history,
      shipments,
      shipment_history,
      calls,
      returns,
    } = after

    is_manager = tx.role >= Role.manager.rank()

    only_own_name = names.all_changes(before.names, (member_id, _, _) => member_id == tx.user_id)
    tx.guard_rule("only a manager can set someone else's name", only_own_name or is_manager)

    remembers_names = names.all_changes(before.names, (member_id, old_name, _) => {
      joining_name = before.joining_names.get(member_id) else old_name else return true
      member_id != tx.user_id or joining_names.get(member_id) == joining_name
    })

    tx.guard_rule(
      "the name that someone joined under is kept",
      remembers_names and joining_names.all_old_rows(before.joining_names, _ => false),
    )

    records_unchanged = tanks.all_changes(before.tanks, (_, _, _) => false)
      and deliveries.all_changes(before.deliveries, (_, _, _) => false)
      and batches.all_changes(before.batches, (_, _, _) => false)
      and flags.all_changes(before.flags, (_, _, _) => false)
    kept_records = tx.keeps_rule(
      "only quality staff and managers can change the records",
      tx.role >= Role.quality.rank() or records_unchanged,
    )
    proved require kept_records

    // This isn't an invariant, since an earlier release may have saved a larger batch.
    are_small = batches.all_changes(before.batches, (_, _, batch) => {
      range = batch?.sheet.cans else return true
      range.last < range.first + 1_000_000
    })

    kept_small = tx.keeps_rule("no batch is saved with over a million cans", are_small)
    proved require kept_small

    is_in_history = batches.all_changes(before.batches, (id, _, batch) => {
      entry = batch_history.get((id, before.batch_history.count_under(id))) else return false
      is_faithful = if batch is some(saved) {
        entry.details == saved.sheet and entry.kind is not :removed
      } else {
        entry.kind is :removed
      }

      is_faithful and entry.author_id == tx.user_id and entry.at == tx.now
    })

    kept_in_history = tx.keeps_rule("each change to a batch goes in its history", is_in_history)
    proved require kept_in_history

    kept_history = tx.keeps_rule(
      "a batch's history is never rewritten",
      batch_history.all_old_rows(before.batch_history, _ => false),
    )
    proved require kept_history

    are_real = batch_history.all_changes(before.batch_history, (key, _, _) => {
      key.1 == before.batch_history.count_under(key.0)
        and batches.get(key.0) != before.batches.get(key.0)
    })

    kept_real = tx.keeps_rule("a batch's history has only real changes", are_real)
    proved require kept_real

    // `invariants` stops a delivery from being removed.
    is_in_corrections = deliveries.all_changes(before.deliveries, (id, old_row, row) => {
      if old_row is none or row is none { return true }
      entry = delivery_history.get((id, before.delivery_history.count_under(id))) else return false
      entry.before == old_row
        and entry.after == row
        and entry.author_id == tx.user_id
        and entry.at == tx.now
    })

    kept_in_corrections =
      tx.keeps_rule("each change to a delivery goes in its history", is_in_corrections)
    proved require kept_in_corrections

    kept_corrections = tx.keeps_rule(
      "a delivery's history is never rewritten",
      delivery_history.all_old_rows(before.delivery_history, _ => false),
    )
    proved require kept_corrections

    are_real_corrections = delivery_history.all_changes(before.delivery_history, (key, _, _) => {
      key.1 == before.delivery_history.count_under(key.0)
        and before.deliveries.has(key.0)
        and deliveries.get(key.0) != before.deliveries.get(key.0)
    })

    kept_real_corrections =
      tx.keeps_rule("a delivery's history has only real changes", are_real_corrections)
    proved require kept_real_corrections

    may_flag = flags.all_new_values(
      before.flags,
      flag => flag.is_raised,
      is_raised => is_manager or is_raised,
    )
    kept_flags = tx.keeps_rule(
      "a flag stands until a manager answers it",
      may_flag and flags.all_old_rows(before.flags, _ => false),
    )
    proved require kept_flags

    // A delivery's last flag counts as answered if it has any other version.
    are_current = flags.all_changes(before.flags, (key, _, flag) => {
      added = flag else return true
      added.author_id == tx.user_id
        and added.notice_versions == (notices.get(key.0)?.version() else 0)
    })

    kept_current =
      tx.keeps_rule("a flag is saved with its author and its notice's version", are_current)
    proved require kept_current

    notices_unchanged = notices.all_changes(before.notices, (_, _, _) => false)
    kept_notices = tx.keeps_rule(
      "only a manager can publish or change a notice",
      is_manager or notices_unchanged,
    )
    proved require kept_notices

    is_exact = notices.all_changes(before.notices, (id, _, notice) => {
      published = notice else return true
      not published.is_in_force() or published.current.ranges == before.affected_cans(id)
    })

    kept_exact = tx.keeps_rule("a notice is published with exactly the affected cans", is_exact)
    proved require kept_exact

    keeps_editions = notices.all_changes(before.notices, (_, old_notice, notice) => {
      previous = old_notice else return true
      notice is some(next) and next.earlier == previous.editions()
    })

    kept_editions = tx.keeps_rule("a notice's earlier versions are kept", keeps_editions)
    proved require kept_editions

    shipping_unchanged = stores.all_changes(before.stores, (_, _, _) => false)
      and shipments.all_changes(before.shipments, (_, _, _) => false)
      and calls.all_changes(before.calls, (_, _, _) => false)
      and returns.all_changes(before.returns, (_, _, _) => false)
    kept_shipping = tx.keeps_rule(
      "only quality staff and managers can change the shipping records",
      tx.role >= Role.quality.rank() or shipping_unchanged,
    )
    proved require kept_shipping

    // Shoppers' answers come from the notices and the batches alone, as privacy.stet shows.
    kept_apart = tx.keeps_rule(
      "a change to the shipping records leaves the notices and the other records alone",
      shipping_unchanged or (notices_unchanged and records_unchanged),
    )
    proved require kept_apart

    are_stores_logged = stores.all_changes(before.stores, (id, old_row, row) => {
      entry = store_history.get((id, before.store_history.count_under(id))) else return false
      is_true_entry(entry, old_row?.details, row?.details, tx.user_id, tx.now)
    })

    are_real_store_entries = store_history.all_changes(
      before.store_history,
      (key, old_entry, _) => {
        old_entry is none
          and key.1 == before.store_history.count_under(key.0)
          and stores.get(key.0) != before.stores.get(key.0)
      },
    )

    kept_store_history = tx.keeps_rule(
      "a store's history has each change to it, and nothing else, for good",
      are_stores_logged and are_real_store_entries,
    )
    proved require kept_store_history

    are_shipments_logged = shipments.all_changes(before.shipments, (id, old_row, row) => {
      entry = shipment_history.get((id, before.shipment_history.count_under(id))) else return false
      is_true_entry(entry, old_row, row, tx.user_id, tx.now)
    })

    are_real_shipment_entries = shipment_history.all_changes(
      before.shipment_history,
      (key, old_entry, _) => {
        old_entry is none
          and key.1 == before.shipment_history.count_under(key.0)
          and shipments.get(key.0) != before.shipments.get(key.0)
      },
    )

    kept_shipment_history = tx.keeps_rule(
      "a shipment's history has each change to it, and nothing else, for good",
      are_shipments_logged and are_real_shipment_entries,
    )
    proved require kept_shipment_history

    are_true_calls = calls.all_changes(before.calls, (key, old_call, call) => {
      if old_call is not none { return true }
      (some(added), some(notice)) = (call, notices.get(key.0)) else return false
      notice.is_in_force()
        and added.notice_version == notice.version()
        and added.author_id == tx.user_id
        and added.at == tx.now
        and added.strike is none
    })

    kept_true_calls = tx.keeps_rule(
      "a call is saved with its author, its time and the version of the notice in force",
      are_true_calls,
    )
    proved require kept_true_calls

    calls_are_kept = calls.all_changes(before.calls, (_, old_call, call) => {
      saved = old_call else return true
      call is some(struck)
        and saved == Call { ..struck, strike: none }
        and is_struck_by(struck.strike, tx.user_id, tx.now)
    })

    kept_calls = tx.keeps_rule("a call can only be struck out, and only once", calls_are_kept)
    proved require kept_calls

    are_true_returns = returns.all_changes(before.returns, (_, old_row, row) => {
      changed = row else return false
      if old_row is some(saved) {
        saved == Return { ..changed, strike: none }
          and is_struck_by(changed.strike, tx.user_id, tx.now)
      } else {
        changed == Return { cans: changed.cans, author_id: tx.user_id, at: tx.now }
      }
    })

    kept_returns = tx.keeps_rule(
      "a return is saved with its author and its time, and can only be struck out, once",
      are_true_returns,
    )
    proved require kept_returns

    // The invariants and an index guard these. Here it's shown that no mutation can break them.
    if not tx.skips_proof {
      proved require if before.has_separate_cans() { after.has_separate_cans() }
      proved require if before.has_all_sources() { after.has_all_sources() }
      proved require if before.has_separate_starts() { after.has_separate_starts() }
      proved require if stock.has_separate_shipments(before) { stock.has_separate_shipments(after) }
      proved require if stock.has_separate_returns(before) { stock.has_separate_returns(after) }
      proved require if stock.is_sound(before) { stock.has_only_shipped_returns(after) }
    }
  }

  // These hold of all the rows. The trace relies on them.
  fn invariants(before: State, after: State, edit checks: saved_state.Checks) {
    State { tanks, deliveries, batches, stores, shipments, returns, .. } = after
    are_kept = tanks.all_changes(before.tanks, (id, _, _) => tanks.has(id))
      and deliveries.all_changes(before.deliveries, (id, _, _) => deliveries.has(id))
    kept_on_record = checks.keeps_rule("tanks and deliveries stay on record", are_kept)
    proved require kept_on_record

    has_sources = batches.all_new_values(
      before.batches,
      batch => copy batch.sheet,
      sheet => after.has_sources_of(sheet),
    )
    checks.guard_rule("a batch's tank, deliveries and earlier leftovers are on record", has_sources)

    stays_earlier = batches.all_old_rows(before.batches, source => {
      after.users_of_leftovers(source.id).all(batch => after.has_sources_of(batch.sheet))
    })

    checks.guard_rule("a batch stays ahead of those that took its leftovers", stays_earlier)

    has_own_cans = batches.all_changes(before.batches, (id, _, _) => after.has_own_cans(id))
    checks.guard_rule("no can number belongs to two batches", has_own_cans)

    stores_are_kept = stores.all_changes(before.stores, (id, _, _) => stores.has(id))
    kept_stores = checks.keeps_rule("stores stay on record", stores_are_kept)
    proved require kept_stores

    have_stores =
      shipments.all_new_values(before.shipments, it => it.store_id, id => stores.has(id))
    kept_their_stores = checks.keeps_rule("a shipment's store is on record", have_stores)
    proved require kept_their_stores

    are_apart = shipments.all_changes(before.shipments, (id, _, row) => {
      shipment = row else return true
      stock.shipments_with(after, shipment.cans).all(((other_id, _)) => other_id == id)
    })

    checks.guard_rule("no can is in two shipments", are_apart)

    are_back_once = returns.all_changes(before.returns, (id, _, row) => {
      added = row else return true
      added.strike is not none
        or stock.returns_with(after, added.cans).all(((other_id, _)) => other_id == id)
    })

    checks.guard_rule("no can is back twice", are_back_once)

    were_shipped = returns.all_new_values(
      before.returns,
      row => copy row,
      row => stock.stranded(after, row.cans).is_empty(),
    )
      and shipments.all_old_rows(
        before.shipments,
        row => stock.stranded(after, row.cans).is_empty(),
      )
    checks.guard_rule("every can that's back is in a shipment", were_shipped)
  }
}

// Whether the entry says what became of a row, who did that and when.
fn is_true_entry<T: Owned + Equal>(
  entry: Version<T>,
  old_row: T?,
  row: T?,
  user_id: Str,
  now: Moment,
) -> Bool {
  is_faithful = match entry.kind {
    :recorded => old_row is none and row == entry.details
    :corrected => old_row is not none and row == entry.details
    :removed => row is none and old_row == entry.details
  }

  is_faithful and entry.author_id == user_id and entry.at == now
}

fn is_struck_by(strike: Strike?, user_id: Str, now: Moment) -> Bool {
  strike is some(made) and made.author_id == user_id and made.at == now
}

fn State.has_sources_of(self, sheet: Sheet) -> Bool {
  @tanks.has(sheet.tank_id)
    and sheet.delivery_ids.all(id => @deliveries.has(id))
    and sheet.leftover_ids.all(
      id => @batches.get(id) is some(source) and source.sheet.started_at < sheet.started_at
    )
}

fn State.has_own_cans(self, id: Text) -> Bool {
  // Of two batches that overlap, one ends inside the other, so they can't both pass.
  claim if result and @batches.row(id) is some(batch) {
    batch.id == id and every other_id: Text {
      if @batches.row(other_id) is some(other)
          and other.id != id
          and other.sheet.cans is some(range) {
        not batch.sheet.has_can(range.last)
      }
    }
  }

  saved = @batches.get(id) else return true
  is_shared = saved.sheet.cans is some(range) and @batch_with_cans(range, except_id: id) is not none
  saved.id == id and not is_shared
}

pub fn State.batches_in_order(self) -> List<Batch> {
  claim every id: Text {
    if @batches.row(id) is some(batch) { result.has(batch) }
  }

  claim every batch in result {
    any id: Text { @batches.row(id) == batch }
  }

  claim result.size == @batches.size()
  claim every i in 1..result.size { result[i - 1].sheet.started_at <= result[i].sheet.started_at }

  var batches = @batches.all().values()
  batches.sort_by(batch => batch.sheet.started_at)
  batches
}

pub fn State.affected_cans(self, delivery_id: Text) -> List<CanRange> {
  // The rule about publishing calls this too, so only these claims would notice a mistake in it.
  claim every number: Int {
    covers(result, number) == tracing.is_affected(@batches_in_order(), delivery_id, number)
  }

  claim every i in 1..result.size { result[i - 1].last + 1 < result[i].first }

  // These say what mustn't happen in terms of the saved rows, and not of the trace. No can that has
  // the delivery in it is left out.
  claim every id: Text {
    if @batches.row(id) is some(batch) and batch.sheet.delivery_ids.has(delivery_id) {
      every number: Int {
        if batch.sheet.has_can(number) { covers(result, number) }
      }
    }
  }

  // No number is recalled that was never stamped on a can.
  claim every number: Int {
    if covers(result, number) {
      any id: Text {
        @batches.row(id) is some(batch) and batch.sheet.has_can(number)
      }
    }
  }

  tracing.affected_cans(@batches_in_order(), delivery_id)
}

pub fn State.users_of_leftovers(self, source_id: Text) -> List<Batch> {
  claim every id: Text {
    if @batches.row(id) is some(batch) and batch.sheet.leftover_ids.has(source_id) {
      result.has(batch)
    }
  }

  claim every batch in result { batch.sheet.leftover_ids.has(source_id) }

  @batches.all().values().filter(batch => batch.sheet.leftover_ids.has(source_id))
}

// Returns a batch that has any of these cans. Batches' ranges don't overlap, so it either ends
// among them, or is the next to end after them.
pub fn State.batch_with_cans(self, range: CanRange, except_id: Str? = none) -> Batch? {
  // The invariant and a sheet's check both call this, so only these claims would notice a mistake
  // in it.
  claim if result is some(found) {
    found.id != except_id
      and found.sheet.cans is some(theirs)
      and overlap(theirs, range)
      and any id: Text { @batches.row(id) == found }
  }

  claim if @has_separate_cans() and result is none {
    every id: Text {
      if @batches.row(id) is some(batch) and id != except_id and batch.sheet.cans is some(theirs) {
        not overlap(theirs, range)
      }
    }
  }

  // This much is true even if batches do overlap.
  claim if result is none {
    every id: Text {
      if @batches.row(id) is some(batch)
          and batch.id != except_id
          and batch.sheet.cans is some(theirs) {
        not range.has(theirs.last)
      }
    }
  }

  furthest = @next_last_can(range.last) else range.last
  for nearby_id in @ids_ending_in(range.first, furthest) {
    nearby = @batches.get(nearby_id) else panic("an index only has saved rows")
    theirs = nearby.sheet.cans else panic("that index only has batches with cans")
    if nearby.id != except_id and theirs.first <= range.last { return nearby }
  }

  none
}

// Returns those of these cans that no batch has.
pub fn State.unbatched(self, range: CanRange) -> List<CanRange> {
  claim cans.is_merged(result)
  claim if @has_separate_cans() {
    every number: Int {
      covers(result, number) == (range.has(number) and not @is_batched(number))
    }
  }

  var batched = List<CanRange>()
  for id in @ids_ending_in(range.first, @next_last_can(range.last) else range.last) {
    batched.push(@batches.get(id)?.sheet.cans else panic("that index only has batches with cans"))
  }

  cans.without([range], batched)
}

pub spec fn State.is_batched(self, number: Int) -> Bool {
  any id: Text {
    @batches.row(id) is some(batch) and batch.sheet.has_can(number)
  }
}

fn State.next_last_can(self, number: CanNumber) -> CanNumber? {
  claim if result is some(last) {
    last > number and any id: Text {
      @batches.row(id) is some(batch) and batch.sheet.cans?.last == last
    }
  } else {
    every id: Text {
      if @batches.row(id)?.sheet.cans is some(range) { range.last <= number }
    }
  }

  @batches.all_by(it => it.last_can).from(number + 1).limit(1).values().first()?.sheet.cans?.last
}

fn State.ids_ending_in(self, low: Int, high: Int) -> List<Text> {
  claim every id in result {
    @batches.row(id)?.sheet.cans is some(range) and low <= range.last <= high
  }

  claim every id: Text {
    if @batches.row(id)?.sheet.cans is some(range) and low <= range.last <= high { result.has(id) }
  }

  @batches.all_by(it => it.last_can).from(low).through(high).keys()
}

// No can number belongs to two batches, and each batch is saved under its own id.
pub spec fn State.has_separate_cans(self) -> Bool {
  every id: Text {
    if @batches.row(id) is some(batch) {
      batch.id == id and every other_id: Text {
        if @batches.row(other_id) is some(other)
            and other_id != id
            and batch.sheet.cans is some(ours)
            and other.sheet.cans is some(theirs) {
          not overlap(ours, theirs)
        }
      }
    }
  }
}

// A batch's tank, deliveries and leftovers are on record. Its leftovers come from earlier batches,
// or else the trace would miss them.
spec fn State.has_all_sources(self) -> Bool {
  every id: Text {
    if @batches.row(id) is some(batch) {
      @tanks.row(batch.sheet.tank_id) is not none
        and every delivery_id in batch.sheet.delivery_ids {
          @deliveries.row(delivery_id) is not none
        }
        and every source_id in batch.sheet.leftover_ids {
          @batches.row(source_id) is some(source)
            and source.sheet.started_at < batch.sheet.started_at
        }
    }
  }
}

// No two batches start in one tank at once, so the trace never has to guess which came first.
spec fn State.has_separate_starts(self) -> Bool {
  every id: Text {
    every other_id: Text {
      if @batches.row(id) is some(batch)
          and @batches.row(other_id) is some(other)
          and other_id != id {
        batch.sheet.tank_id != other.sheet.tank_id
          or batch.sheet.started_at != other.sheet.started_at
      }
    }
  }
}

pub proof fn new_state_is_valid() {
  claim State {}.has_separate_cans()
    and State {}.has_all_sources()
    and State {}.has_separate_starts()
    and stock.is_sound(State {})
}
