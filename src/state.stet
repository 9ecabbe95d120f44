// What the server saves, and the rules that it follows. Rows are held in memory, and each change is
// synced to a log on disk before the reply is sent.
import unicode
import server/members
import server/private_rows { Private }
import server/saved_state
import server/store
import ./records { Delivery, Tank }
import ./roles { Role }

// A form shows the message that follows each `where`.
pub type UserName = Text
  where not it.is_blank() and it.char_count() <= 100, "Enter a name of up to 100 characters."

pub data TankIndexes { name: store.Index<Text> }

pub TankIndexes is store.Indexes<Text, Tank> {
  fn add_keys(edit self, _id: Text, tank: Tank) { @name.add_unique(unicode.name_key(tank.name)) }
}

pub data SavedDelivery { details: Delivery }

pub data DeliveryIndexes { code: store.Index<Text> }

pub DeliveryIndexes is store.Indexes<Text, Private<SavedDelivery>> {
  fn add_keys(edit self, _id: Text, row: Private<SavedDelivery>) {
    code = unicode.name_key(row.read_for_index(@code).details.code)
    @code.add_unique(code)
  }
}

// The owner of every private row. Only access.stet can look inside one, for someone who is signed
// in.
pub const cannery = "cannery"

// Each table's key is its row's id, unless a comment says otherwise.
pub type State {
  // By user id. Show these to others, and not email addresses.
  pub names: store.Table<Text, UserName> = store.Table(),
  pub tanks: store.Table<Text, Tank, store.InMemory, TankIndexes> = store.Table(),
  pub deliveries: store.Table<Text, Private<SavedDelivery>, store.InMemory, DeliveryIndexes> =
    store.Table(),
}

pub State is store.Tables

pub const database = saved_state.Database<State>.new()

// Users sign in with an email address that they've shown is theirs. Their session is in a cookie.
pub const store_options: saved_state.Options = saved_state.Options {
  members: members.Options {
    token_transport: :cookie,
    names: :confirmed_emails,
    // So that a manager who leaves can be removed by another.
    top_role: Role.manager.rank(),
  },
}

pub State is saved_state.Stored {
  keeps_members = true
  keeps_jobs = true
  staff_role = Role.manager.rank()  // An export that takes `Staff` is only for managers.

  // This runs after every change, whichever mutation, job or sign-up made it. If a rule is broken,
  // nothing is saved. Each `proved require` shows that no mutation can break that rule.
  fn rules(before: State, after: State, edit tx: saved_state.Tx) {
    State { names, tanks, deliveries } = after
    is_manager = tx.role >= Role.manager.rank()

    only_own_name = names.all_changes(before.names, (member_id, _, _) => member_id == tx.user_id)
    tx.guard_rule("only a manager can set someone else's name", only_own_name or is_manager)

    records_unchanged = tanks.all_changes(before.tanks, (_, _, _) => false)
      and deliveries.all_changes(before.deliveries, (_, _, _) => false)
    kept_records = tx.keeps_rule(
      "only quality staff and managers can change the records",
      tx.role >= Role.quality.rank() or records_unchanged,
    )
    proved require kept_records
  }
}
