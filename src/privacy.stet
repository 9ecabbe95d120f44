// Proves that nothing which a shopper can ask for depends on the desk's own tables. Nothing calls
// this code.
import calls { CallError }
import error
import ./shoppers { Answer, CaseAnswer, PublicNotice }
import ./state { State }

// Every export in shoppers.stet, with its arguments. Add a case for each new one.
pub type Question =
  | check(typed: Text)
  | check_case(first: Text, last: Text)
  | notices
  | notice(id: Text)

type Reply =
  | answer(Answer)
  | case_answer(CaseAnswer)
  | notices(List<PublicNotice>)
  | notice(PublicNotice)
  | refusal(CallError)
  | failure(error.Error)

fn reply_to(db: State, question: Question) -> Reply {
  match question {
    :check(typed) => Reply.answer(shoppers.check(db, typed))
    :check_case(first, last) => Reply.case_answer(shoppers.check_case(db, first, last))
    :notices => Reply.notices(shoppers.notices(db))
    :notice(id) => Reply.notice(shoppers.notice(db, id))
  } catch e {
    match e {
      CallError(refusal) => :refusal(refusal)
      error.Error(failure) => :failure(failure)
    }
  }
}

// Swapping the deliveries, flags, tanks, histories, staff's names, inviters and shipping records
// for any others changes no reply, and no refusal.
pub fn secrets_change_no_reply(edit db: State, other: State, question: Question) -> ProofOnly<Bool>
    fails nothing {
  claim result

  before = reply_to(db, question)
  db.deliveries = copy other.deliveries
  db.delivery_history = copy other.delivery_history
  db.flags = copy other.flags
  db.tanks = copy other.tanks
  db.batch_history = copy other.batch_history
  db.names = copy other.names
  db.joining_names = copy other.joining_names
  db.inviters = copy other.inviters
  db.stores = copy other.stores
  db.store_history = copy other.store_history
  db.shipments = copy other.shipments
  db.shipment_history = copy other.shipment_history
  db.calls = copy other.calls
  db.returns = copy other.returns
  after = reply_to(db, question)
  proof_only(identical(before, after))
}
