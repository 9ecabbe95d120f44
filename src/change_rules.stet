// Who may change the saved rows, and how. `State.rules` runs all of these after every change, and
// each `proved require` shows that no mutation can break the rule above it.
import server/saved_state { Tx }
import server/store { Indexes, InMemory, SavedKey, Table }
import ./records { Call, History, Return, Strike, Versioned }
import ./roles { Role }
import ./state { State }

// ## People's names

pub fn for_names(before: State, after: State, edit tx: Tx) {
  State { names, joining_names, .. } = after
  only_own_name = names.all_changes(before.names, (member_id, _, _) => member_id == tx.user_id)
  tx.guard_rule("only a manager can set someone else's name", only_own_name or is_manager(tx))

  remembers_names = names.all_changes(before.names, (member_id, old_name, _) => {
    joining_name = before.joining_names.get(member_id) else old_name else return true
    member_id != tx.user_id or joining_names.get(member_id) == joining_name
  })

  tx.guard_rule(
    "the name that someone joined under is kept",
    remembers_names and only_grows(before.joining_names, joining_names),
  )
}

// ## Production: tanks, deliveries, batches and flags

pub fn for_production(before: State, after: State, edit tx: Tx) {
  only_staff_record = tx.keeps_rule(
    "only quality staff and managers can change the records",
    is_staff(tx) or leaves_production(before, after),
  )
  proved require only_staff_record
}

pub fn for_batches(before: State, after: State, edit tx: Tx) {
  State { batches, batch_history, .. } = after

  // This isn't in row_rules.stet, since an earlier release may have saved a larger batch.
  within_a_million = batches.all_changes(before.batches, (_, _, batch) => {
    range = batch?.sheet.cans else return true
    range.last < range.first + 1_000_000
  })

  batches_fit = tx.keeps_rule("no batch is saved with over a million cans", within_a_million)
  proved require batches_fit

  batch_changes_are_logged = tx.keeps_rule(
    "each change to a batch goes in its history",
    logs_each_change(
      before.batches,
      batches,
      before.batch_history,
      batch_history,
      tx,
      batch => copy batch.sheet,
    ),
  )
  proved require batch_changes_are_logged

  batch_history_lasts = tx.keeps_rule(
    "a batch's history is never rewritten",
    only_grows(before.batch_history, batch_history),
  )
  proved require batch_history_lasts

  batch_history_is_real = tx.keeps_rule(
    "a batch's history has only real changes",
    logs_only_changes(before.batches, batches, before.batch_history, batch_history),
  )
  proved require batch_history_is_real
}

pub fn for_deliveries(before: State, after: State, edit tx: Tx) {
  State { deliveries, delivery_history, .. } = after

  // A new delivery has no history yet, and row_rules.stet stops one from being removed.
  logs_each_correction = deliveries.all_changes(before.deliveries, (id, old_row, row) => {
    if old_row is none or row is none { return true }
    correction =
      delivery_history.get((id, before.delivery_history.count_under(id))) else return false
    correction.before == old_row
      and correction.after == row
      and correction.author_id == tx.user_id
      and correction.at == tx.now
  })

  delivery_changes_are_logged =
    tx.keeps_rule("each change to a delivery goes in its history", logs_each_correction)
  proved require delivery_changes_are_logged

  delivery_history_lasts = tx.keeps_rule(
    "a delivery's history is never rewritten",
    only_grows(before.delivery_history, delivery_history),
  )
  proved require delivery_history_lasts

  delivery_history_is_real = tx.keeps_rule(
    "a delivery's history has only real changes",
    logs_only_changes(before.deliveries, deliveries, before.delivery_history, delivery_history)
      and delivery_history.all_changes(
        before.delivery_history,
        (key, _, _) => before.deliveries.has(key.0),
      ),
  )
  proved require delivery_history_is_real
}

pub fn for_flags(before: State, after: State, edit tx: Tx) {
  State { flags, notices, .. } = after
  only_manager_dismisses = flags.all_new_values(
    before.flags,
    flag => flag.is_raised,
    is_raised => is_manager(tx) or is_raised,
  )
  flags_stand = tx.keeps_rule(
    "a flag stands until a manager answers it",
    only_manager_dismisses and only_grows(before.flags, flags),
  )
  proved require flags_stand

  // A delivery's last flag counts as answered if it has any other version.
  have_author_and_version = flags.all_changes(before.flags, (key, _, flag) => {
    added = flag else return true
    added.author_id == tx.user_id
      and added.notice_versions == (notices.get(key.0)?.version() else 0)
  })

  flags_are_true = tx.keeps_rule(
    "a flag is saved with its author and its notice's version",
    have_author_and_version,
  )
  proved require flags_are_true
}

fn leaves_production(before: State, after: State) -> Bool {
  is_unchanged(before.tanks, after.tanks)
    and is_unchanged(before.deliveries, after.deliveries)
    and is_unchanged(before.batches, after.batches)
    and is_unchanged(before.flags, after.flags)
}

// ## Notices

pub fn for_notices(before: State, after: State, edit tx: Tx) {
  only_managers_publish = tx.keeps_rule(
    "only a manager can publish or change a notice",
    is_manager(tx) or is_unchanged(before.notices, after.notices),
  )
  proved require only_managers_publish

  match_their_traces = after.notices.all_changes(before.notices, (id, _, notice) => {
    published = notice else return true
    not published.is_in_force() or published.current.ranges == before.affected_cans(id)
  })

  notices_are_exact =
    tx.keeps_rule("a notice is published with exactly the affected cans", match_their_traces)
  proved require notices_are_exact

  keep_their_editions = after.notices.all_changes(before.notices, (_, old_notice, notice) => {
    previous = old_notice else return true
    notice is some(next) and next.earlier == previous.editions()
  })

  editions_last = tx.keeps_rule("a notice's earlier versions are kept", keep_their_editions)
  proved require editions_last
}

// ## Shipping: stores, shipments, calls and returns

pub fn for_shipping(before: State, after: State, edit tx: Tx) {
  leaves_shipping = is_unchanged(before.stores, after.stores)
    and is_unchanged(before.shipments, after.shipments)
    and is_unchanged(before.calls, after.calls)
    and is_unchanged(before.returns, after.returns)
  only_staff_ship = tx.keeps_rule(
    "only quality staff and managers can change the shipping records",
    is_staff(tx) or leaves_shipping,
  )
  proved require only_staff_ship

  // Shoppers' answers come from the notices and the batches alone, as privacy.stet shows.
  shipping_is_separate = tx.keeps_rule(
    "a change to the shipping records leaves the notices and the other records alone",
    leaves_shipping
      or (is_unchanged(before.notices, after.notices) and leaves_production(before, after)),
  )
  proved require shipping_is_separate
}

pub fn for_stores_and_shipments(before: State, after: State, edit tx: Tx) {
  State { stores, store_history, shipments, shipment_history, .. } = after
  store_history_is_true = tx.keeps_rule(
    "a store's history has each change to it, and nothing else, for good",
    logs_each_change(
      before.stores,
      stores,
      before.store_history,
      store_history,
      tx,
      row => copy row.details,
    )
      and logs_only_changes(before.stores, stores, before.store_history, store_history)
      and only_grows(before.store_history, store_history),
  )
  proved require store_history_is_true

  shipment_history_is_true = tx.keeps_rule(
    "a shipment's history has each change to it, and nothing else, for good",
    logs_each_change(
      before.shipments,
      shipments,
      before.shipment_history,
      shipment_history,
      tx,
      row => copy row,
    )
      and logs_only_changes(before.shipments, shipments, before.shipment_history, shipment_history)
      and only_grows(before.shipment_history, shipment_history),
  )
  proved require shipment_history_is_true
}

pub fn for_calls(before: State, after: State, edit tx: Tx) {
  have_author_and_version = after.calls.all_changes(before.calls, (key, old_call, call) => {
    if old_call is not none { return true }
    (some(added), some(notice)) = (call, after.notices.get(key.0)) else return false
    notice.is_in_force()
      and added.notice_version == notice.version()
      and added.author_id == tx.user_id
      and added.at == tx.now
      and added.strike is none
  })

  calls_are_true = tx.keeps_rule(
    "a call is saved with its author, its time and the version of the notice in force",
    have_author_and_version,
  )
  proved require calls_are_true

  are_only_struck = after.calls.all_changes(before.calls, (_, old_call, call) => {
    saved = old_call else return true
    call is some(struck)
      and saved == Call { ..struck, strike: none }
      and is_made_in(struck.strike, tx)
  })

  calls_last = tx.keeps_rule("a call can only be struck out, and only once", are_only_struck)
  proved require calls_last
}

pub fn for_returns(before: State, after: State, edit tx: Tx) {
  are_new_or_struck = after.returns.all_changes(before.returns, (_, old_row, row) => {
    changed = row else return false
    if old_row is some(saved) {
      saved == Return { ..changed, strike: none } and is_made_in(changed.strike, tx)
    } else {
      changed == Return { cans: changed.cans, author_id: tx.user_id, at: tx.now }
    }
  })

  returns_are_true = tx.keeps_rule(
    "a return is saved with its author and its time, and can only be struck out, once",
    are_new_or_struck,
  )
  proved require returns_are_true
}

fn is_made_in(strike: Strike?, tx: Tx) -> Bool {
  strike is some(made) and made.author_id == tx.user_id and made.at == tx.now
}

// ## What the rules share

// These don't ask access.stet, so that a mistake there breaks a rule.
fn is_staff(tx: Tx) -> Bool { tx.role >= Role.quality.rank() }
fn is_manager(tx: Tx) -> Bool { tx.role >= Role.manager.rank() }

fn is_unchanged<K: SavedKey, V: Copy + Owned + Equal, By: Indexes<K, V>>(
  before: Table<K, V, InMemory, By>,
  after: Table<K, V, InMemory, By>,
) -> Bool {
  after.all_changes(before, (_, _, _) => false)
}

// No row is edited or removed.
fn only_grows<K: SavedKey, V: Copy + Owned + Equal>(
  before: Table<K, V>,
  after: Table<K, V>,
) -> Bool {
  after.all_old_rows(before, _ => false)
}

// Each changed row's next version says what became of it, who did that and when.
fn logs_each_change<V: Copy + Owned + Equal, By: Indexes<Text, V>, T: Versioned>(
  old_rows: Table<Text, V, InMemory, By>,
  rows: Table<Text, V, InMemory, By>,
  old_history: History<T>,
  history: History<T>,
  tx: Tx,
  details_of: pure fn(V) -> T,
) -> Bool {
  rows.all_changes(old_rows, (id, old_row, row) => {
    version = history.get((id, old_history.count_under(id))) else return false
    is_faithful = match (version.kind, old_row, row) {
      (:recorded, none, some(saved))
        | (:corrected, some(_), some(saved))
        | (:removed, some(saved), none) => details_of(saved) == version.details
      else => false
    }

    is_faithful and version.author_id == tx.user_id and version.at == tx.now
  })
}

// A history only changes at its end, and only along with its record's row.
fn logs_only_changes<V: Copy + Owned + Equal, By: Indexes<Text, V>, H: Copy + Owned + Equal>(
  old_rows: Table<Text, V, InMemory, By>,
  rows: Table<Text, V, InMemory, By>,
  old_history: Table<(Text, Int), H>,
  history: Table<(Text, Int), H>,
) -> Bool {
  history.all_changes(old_history, (key, _, _) => {
    key.1 == old_history.count_under(key.0) and rows.get(key.0) != old_rows.get(key.0)
  })
}
