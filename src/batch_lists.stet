// Lists of batches, and the choices that a batch's form offers.
import fields
import text_search
import unicode
import extra/data_table { Query, ServerPage }
import server/backend { User }
import ../share/cans { CanRange }
import ./access
import ./records { Batch }
import ./searches
import ./state { State }

pub data BatchRow {
  id: Text,
  code: Text,
  product: Text,
  tank: Text,
  started_at: Moment,
  was_cleaned: Bool,
  made_from: Text,
  cans: Text,
}

pub BatchRow is fields.Fields

// The search also finds a batch by the number of any of its cans.
export query list(user: User, db: State, query: Query) -> ServerPage<BatchRow> {
  searches.check_size(query.search, filter: query.filter)
  (words, number) = (query.search_words(), cans.read_number(query.search))
  tank_ids = query.filter_values("tank")
  var found = access.batches(db, user)
  found.retain(batch => tank_ids.is_empty() or tank_ids.has(batch.sheet.tank_id))
  found.retain(batch => {
    (number is some(can) and batch.sheet.has_can(can))
      or words.all(word => text_search.contains("{batch.sheet.code} {batch.sheet.product}", word))
  })

  order = query.order("-started_at")
  if order.field == "cans" { found.sort_by(batch => batch.sheet.cans?.first else 0) }
  if order.field == "product" { found.sort_by(batch => batch.sheet.product[..]) }
  if order.is_descending { found.reverse() }
  page = query.page_of(found)
  ServerPage {
    rows: page.rows.map(batch => row_for(user, db, batch)),
    total: page.total,
    query: page.query,
  }
}

fn row_for(user: User, db: State, batch: Batch) -> BatchRow {
  sheet = batch.sheet
  deliveries = sheet.delivery_ids.map(id => "{access.delivery(db, user, id).details.code}")
  leftovers = sheet.leftover_ids.map(id => "{access.batch(db, user, id).sheet.code} leftovers")
  BatchRow {
    id: batch.id,
    code: sheet.code,
    product: sheet.product,
    tank: access.tank(db, user, sheet.tank_id).name,
    started_at: sheet.started_at,
    was_cleaned: sheet.was_cleaned,
    made_from: (deliveries + leftovers).join(", "),
    cans: cans.label_of(sheet.cans),
  }
}

pub type Ingredient = delivery | leftovers
pub data Choice { id: Text, label: Text }

const max_choices = 30

// Gives the newest that match the search. An exact code comes first, since Enter picks the first,
// and "B-1" mustn't pick B-10. Those in `chosen` come too, since the form needs their labels.
export query choices(
  user: User,
  db: State,
  ingredient: Ingredient,
  search: Text,
  chosen: List<Text>,
) -> List<Choice> {
  searches.check_size(search)
  chosen_ids = Set.of(chosen)
  exact_start: Text = "{unicode.name_key(search)} · "
  var offered = List<Choice>()
  for choice in reverse all_choices(user, db, ingredient) {
    is_match = offered.size < max_choices and text_search.contains(choice.label, search)
    if unicode.name_key(choice.label).starts_with(exact_start) {
      offered.insert(0, choice)
    } else if is_match or chosen_ids.has(choice.id) {
      offered.push(choice)
    }
  }

  offered
}

fn all_choices(user: User, db: State, ingredient: Ingredient) -> List<Choice> {
  match ingredient {
    :delivery => access.deliveries(db, user)
      .map(((id, saved)) => Choice { id, label: "{saved.details.code} · {saved.details.produce}" })
    :leftovers => access.batches(db, user)
      .map(batch => Choice { id: batch.id, label: "{batch.sheet.code} · {batch.sheet.product}" })
  }
}
