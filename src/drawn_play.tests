// What the drawn days share: the model that they start from, and how they judge a reply.
import server/scenarios { Reply }
import ./batches
import ./ledger { Folder, Ledger }
import ./sample { Cannery }

// The cannery mustn't have had a flag or a notice yet.
pub fn ledger_of(cannery: Cannery) -> Ledger {
  var filled = Ledger {}
  for name, id in cannery.ids {
    if name.starts_with("D-") { filled.folders[id] = Folder {} }
    if name.starts_with("B-") {
      filled.sheets[id] = cannery.ann.send(Server.batches.sheet_of(id))
    }
  }

  filled
}

// Expects the server to have accepted the call just if the model finds it valid. A refusal has to
// be the mutation's own, since one that's left to `State.rules` would be a 500.
pub fn is_saved(reply: Reply, is_valid: Bool) -> Bool {
  expect reply.status() / 100 == if is_valid { 2 } else { 4 }
  is_valid
}
