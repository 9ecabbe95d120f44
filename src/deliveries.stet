// The vegetables that arrive from suppliers.
import calls { Edit }
import fields
import text_search
import time
import extra/data_table { Query, ServerPage }
import server/backend { Tx, User }
import server/private_rows { Private }
import ./access
import ./days
import ./look_alikes
import ./recalls { Stage }
import ./records { DeliveryCorrection, Reason, SavedDelivery }
import ./searches
import ./state { cannery, State }

pub type Delivery = records.Delivery

pub data DeliveryRow {
  id: Text,
  code: Text,
  produce: Text,
  supplier: Text,
  received_on: time.Date,
  stage: Stage,
  findings: Int,  // that wait for a manager
}

pub DeliveryRow is fields.Fields

export query list(user: User, db: State, query: Query) -> ServerPage<DeliveryRow> {
  searches.check_size(query.search, filter: query.filter)
  words = query.search_words()
  var rows = List<DeliveryRow>()
  for (id, saved) in access.deliveries(db, user) {
    Delivery { code, produce, supplier, received_on } = saved.details
    if not words.all(word => text_search.contains("{code} {produce} {supplier}", word)) { continue }
    stage = recalls.stage_of(user, db, id)
    findings = recalls.waiting_flags(user, db, id).size
    rows.push(DeliveryRow { id, code, produce, supplier, received_on, stage, findings })
  }

  order = query.order("-received_on")
  match order.field {
    "code" => rows.sort_by(row => row.code[..])
    "produce" => rows.sort_by(row => row.produce[..])
    "supplier" => rows.sort_by(row => row.supplier[..])
    else => rows.sort_by(row => row.received_on)
  }

  if order.is_descending { rows.reverse() }
  query.page_of(rows)
}

export query one(user: User, db: State, id: Text) -> Delivery {
  access.delivery(db, user, id).details
}

export mutation add(user: User, edit db: State, edit tx: Tx, delivery: Delivery) -> Text {
  access.permit(tx.role, :record)
  id = tx.new_id()
  check_code(user, db, id, delivery.code)
  days.check_has_come(delivery.received_on, tx.now, field: "received_on")
  db.deliveries.insert(id, Private(cannery, SavedDelivery { details: delivery }))
  id
}

export mutation correct(
  user: User,
  edit db: State,
  edit tx: Tx,
  id: Text,
  change: Edit<Delivery>,
  reason: Reason,
) -> Delivery {
  access.permit(tx.role, :record)
  var saved = access.delivery(db, user, id)
  details = change.over(saved.details)
  if details == saved.details { return details }
  check_code(user, db, id, details.code)
  days.check_has_come(details.received_on, tx.now, field: "received_on")
  saved.details = details
  correction = DeliveryCorrection {
    before: db.deliveries.get(id) else panic("it was just read"),
    after: Private(cannery, saved),
    reason: Private(cannery, Text(reason)),
    author_id: tx.user_id,
    at: tx.now,
  }

  db.deliveries.put(id, correction.after)
  db.delivery_history.insert((id, db.delivery_history.count_under(id)), correction)
  details
}

fn check_code(user: User, db: State, id: Str, code: Str) {
  claim fails
    == look_alikes.is_taken(db.deliveries, row => access.inside(user, row).details.code, id, code)

  namesake = look_alikes.namesake(
    db.deliveries,
    it => it.look,
    row => access.inside(user, row).details.code,
    id,
    code,
  )
  if namesake is not none {
    fail calls.invalid("Delivery {code} is already on record.", field: "code")
  }
}
