// What the server saves. Rows are held in memory, and each change is synced to a log on disk before
// the reply is sent. The rules that they follow are in change_rules.stet and row_rules.stet.
import server/members
import server/private_rows { Private }
import server/saved_state
import server/store
import ../share/cans { CanRange, covers }
import ./change_rules
import ./indexes {
  BatchIndexes, DeliveryIndexes, ReturnIndexes, ShipmentIndexes, StoreIndexes, TankIndexes,
}
import ./records {
  Batch, Call, DeliveryCorrection, Flag, History, Notice, Return, SavedDelivery, SavedStore, Sheet,
  Shipment, Store, Tank,
}
import ./roles { Role }
import ./row_rules
import ./tracing

// A form shows the message that follows each `where`.
pub type UserName = Text
  where not it.is_blank() and it.char_count() <= 100, "Enter a name of up to 100 characters."

// The owner of every private row. Only access.stet can look inside one, for someone who is signed
// in.
pub const cannery = "cannery"

// Each table's key is its row's id, unless a comment says otherwise or it's a `History`.
pub type State {
  // By user id. Show these to others, and not email addresses.
  pub names: store.Table<Text, UserName> = store.Table(),

  // By user id, for those who have renamed themselves since.
  pub joining_names: store.Table<Text, UserName> = store.Table(),

  // By user id, the id of the manager who last invited them. Older invitations have no row.
  pub inviters: store.Table<Text, Text> = store.Table(),
  pub tanks: store.Table<Text, Tank, store.InMemory, TankIndexes> = store.Table(),
  pub deliveries: store.Table<Text, Private<SavedDelivery>, store.InMemory, DeliveryIndexes> =
    store.Table(),

  // By the delivery's id, and the correction's place in its history, from 0.
  pub delivery_history: store.Table<(Text, Int), DeliveryCorrection> = store.Table(),
  pub batches: store.Table<Text, Batch, store.InMemory, BatchIndexes> = store.Table(),
  pub batch_history: History<Sheet> = store.Table(),
  pub notices: store.Table<Text, Notice> = store.Table(),  // by the delivery's id

  // By the delivery's id, and the flag's place among that delivery's, from 0.
  pub flags: store.Table<(Text, Int), Flag> = store.Table(),
  pub stores: store.Table<Text, SavedStore, store.InMemory, StoreIndexes> = store.Table(),
  pub store_history: History<Store> = store.Table(),
  pub shipments: store.Table<Text, Shipment, store.InMemory, ShipmentIndexes> = store.Table(),
  pub shipment_history: History<Shipment> = store.Table(),

  // By the delivery's id, and the call's place among that delivery's, from 0.
  pub calls: store.Table<(Text, Int), Call> = store.Table(),
  pub returns: store.Table<Text, Return, store.InMemory, ReturnIndexes> = store.Table(),
}

// These two tables are saved under the names that earlier releases gave them.
pub State is store.Tables {
  batch_history as "history", delivery_history as "corrections"
}

pub const database = saved_state.Database<State>.new()

// Users sign in with an email address that they've shown is theirs. Their session is in a cookie.
pub const store_options: saved_state.Options = saved_state.Options {
  members: members.Options {
    token_transport: :cookie,
    names: :confirmed_emails,
    // So that a manager who leaves can be removed by another.
    top_role: Role.manager.rank(),
  },
}

pub State is saved_state.Stored {
  keeps_members = true
  keeps_jobs = true
  staff_role = Role.manager.rank()  // An export that takes `Staff` is only for managers.

  // This runs after every change, whichever mutation or job made it. If a rule is broken,
  // nothing is saved.
  fn rules(before: State, after: State, edit tx: saved_state.Tx) {
    // A new table won't compile until it's listed here, so that its rules aren't forgotten.
    State {
      names: _,
      joining_names: _,
      inviters: _,
      tanks: _,
      deliveries: _,
      delivery_history: _,
      batches: _,
      batch_history: _,
      notices: _,
      flags: _,
      stores: _,
      store_history: _,
      shipments: _,
      shipment_history: _,
      calls: _,
      returns: _,
    } = after

    change_rules.for_names(before, after, edit tx)
    change_rules.for_production(before, after, edit tx)
    change_rules.for_batches(before, after, edit tx)
    change_rules.for_deliveries(before, after, edit tx)
    change_rules.for_flags(before, after, edit tx)
    change_rules.for_notices(before, after, edit tx)
    change_rules.for_shipping(before, after, edit tx)
    change_rules.for_stores_and_shipments(before, after, edit tx)
    change_rules.for_calls(before, after, edit tx)
    change_rules.for_returns(before, after, edit tx)
    row_rules.prove_kept(before, after, tx)

    // A function only leaves its helpers' proofs to each mutation if it has such a line itself.
    proved require true
  }

  // These hold of all the rows, so a new release also checks them as it starts.
  fn invariants(before: State, after: State, edit checks: saved_state.Checks) {
    row_rules.for_sources(before, after, edit checks)
    row_rules.for_cans(before, after, edit checks)
    row_rules.for_shipments(before, after, edit checks)
    row_rules.for_returns(before, after, edit checks)
    proved require true  // as in `rules`
  }
}

pub fn State.batches_in_order(self) -> List<Batch> {
  claim every id: Text {
    if @batches.row(id) is some(batch) { result.has(batch) }
  }

  claim every batch in result {
    any id: Text { @batches.row(id) == batch }
  }

  claim result.size == @batches.size()
  claim every i in 1..result.size { result[i - 1].sheet.started_at <= result[i].sheet.started_at }

  var batches = @batches.all().values()
  batches.sort_by(batch => batch.sheet.started_at)
  batches
}

pub fn State.affected_cans(self, delivery_id: Text) -> List<CanRange> {
  // The rule about publishing calls this too, so only these claims would notice a mistake in it.
  claim every number: Int {
    covers(result, number) == tracing.is_affected(@batches_in_order(), delivery_id, number)
  }

  claim every i in 1..result.size { result[i - 1].last + 1 < result[i].first }

  // These say what mustn't happen in terms of the saved rows, and not of the trace. No can that has
  // the delivery in it is left out.
  claim every id: Text {
    if @batches.row(id) is some(batch) and batch.sheet.delivery_ids.has(delivery_id) {
      every number: Int {
        if batch.sheet.has_can(number) { covers(result, number) }
      }
    }
  }

  // No number is recalled that was never stamped on a can.
  claim every number: Int {
    if covers(result, number) {
      any id: Text {
        @batches.row(id) is some(batch) and batch.sheet.has_can(number)
      }
    }
  }

  tracing.affected_cans(@batches_in_order(), delivery_id)
}

pub fn State.users_of_leftovers(self, source_id: Text) -> List<Batch> {
  claim every id: Text {
    if @batches.row(id) is some(batch) and batch.sheet.leftover_ids.has(source_id) {
      result.has(batch)
    }
  }

  claim every batch in result { batch.sheet.leftover_ids.has(source_id) }

  @batches.all().values().filter(batch => batch.sheet.leftover_ids.has(source_id))
}
