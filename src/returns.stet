// The cans that have come back from the stores.
import calls
import fields
import extra/data_table { Query, ServerPage }
import server/backend { Tx, User }
import ../share/cans { CanNumber, CanRange }
import ./access
import ./account
import ./records { Reason, Return }
import ./searches
import ./state { State }
import ./stock
import ./strikes { ShownStrike }

// `stores` are the names of those that its cans were shipped to.
pub data ReturnRow {
  id: Text,
  cans: CanRange,
  stores: List<Text>,
  author: Text,
  at: Moment,
  strike: ShownStrike?,
}

pub ReturnRow is fields.Fields

// Newest first. The search finds a return by the number of any of its cans.
export query list(user: User, db: State, query: Query) -> ServerPage<ReturnRow> {
  searches.check_size(query.search, filter: query.filter)
  number = cans.read_number(query.search)
  var found = access.returns(db, user)
  found.retain(((_, row)) => query.search.is_blank() or (number is some(can) and row.cans.has(can)))
  found.reverse()
  page = query.page_of(found)
  rows = page.rows.map(((id, row)) => ReturnRow {
    id,
    cans: row.cans,
    stores: senders_of(user, db, row.cans),
    author: account.name_of(db, row.author_id),
    at: row.at,
    strike: row.strike.map(strike => strikes.shown(db, strike)),
  })

  ServerPage { rows, total: page.total, query: page.query }
}

fn senders_of(user: User, db: State, range: CanRange) -> List<Text> {
  store_ids = Set.of(stock.shipments_with(db, range).map(((_, shipment)) => copy shipment.store_id))
  var names = List<Text>()
  for store_id in store_ids { names.push(access.store(db, user, store_id).name) }

  names
}

export mutation record(_user: User, edit db: State, edit tx: Tx, range: CanRange) -> Text {
  access.permit(tx.role, :record)
  if lowest_refused(db, range) is some(can) {
    is_back = not stock.back(db, CanRange { first: can, last: can }).is_empty()
    why = if is_back { "Can {can} is already back." } else { "Can {can} wasn't shipped." }
    fail calls.invalid(why, field: "first")
  }

  id = tx.new_id()
  db.returns.insert(id, Return { cans: range, author_id: tx.user_id, at: tx.now })
  id
}

fn lowest_refused(db: State, range: CanRange) -> CanNumber? {
  claim if stock.has_separate_returns(db) and result is none {
    every id: Text {
      if db.returns.row(id) is some(saved) and saved.strike is none {
        not cans.overlap(saved.cans, range)
      }
    }
  }

  claim if stock.has_separate_shipments(db) and stock.has_separate_returns(db) {
    cans.is_lowest(result, number => {
      range.has(number) and (not stock.is_shipped(db, number) or stock.is_back(db, number))
    })
  }

  still_out = cans.without(stock.shipped(db, range), stock.back(db, range))
  refused = cans.without([range], still_out)
  prove every id: Text {
    if stock.has_separate_returns(db)
        and db.returns.row(id) is some(saved)
        and saved.strike is none
        and cans.overlap(saved.cans, range) {
      stock.is_back(db, max(saved.cans.first, range.first))
        and cans.covers(refused, max(saved.cans.first, range.first))
    }
  }

  refused.first()?.first
}

export mutation strike_out(user: User, edit db: State, edit tx: Tx, id: Text, reason: Reason) {
  access.permit(tx.role, :record)
  saved = access.one_return(db, user, id)
  db.returns.put(id, Return { ..saved, strike: strikes.make(db, tx, saved.strike, reason) })
}
