// All that the public can ask for. None of it needs an account.
import calls
import text_search
import unicode
import ../share/cans { CanNumber, CanRange }
import ./access
import ./records { Notice, Wording }
import ./state { State }
import ./verdicts

pub type Verdict = verdicts.Verdict

pub data PublicNotice {
  key id: Text,
  wording: Wording,
  products: List<Text>,
  ranges: List<CanRange>,
  withdrawal: Text?,
  version: Int,
  issued_at: Moment,
  changed_at: Moment,
}

// `number` is none if what was typed isn't a can number, and `notices` are those that cover the
// can.
pub data Answer {
  verdict: Verdict,
  number: CanNumber? = none,
  product: Text? = none,
  notices: List<PublicNotice> = [],
}

export query check(db: State, typed: Text) -> Answer by anyone {
  claim succeeds and result.number == cans.read_number(typed)
  claim succeeds
    and if result.number is some(can) {
      result.verdict == verdicts.judge(db, can)
    } else {
      result.verdict is :unknown
    }

  // The answer comes with every notice that covers the can, and no other.
  claim succeeds and every shown in result.notices {
    is_current(db, shown) and result.number is some(can) and cans.covers(shown.ranges, can)
  }

  claim succeeds and every id: Text {
    if result.number is some(can)
        and db.notices.row(id) is some(saved)
        and cans.covers(saved.current.ranges, can) {
      any shown in result.notices { shown.id == id }
    }
  }

  // Nobody is told that their can is recalled without being told what to do.
  claim succeeds and (result.verdict is :recalled) == not result.notices.is_empty()
  claim succeeds
    and result.product == if result.number is some(can) { access.product_in(db, can) } else { none }

  // The answer has nothing else, such as what went into the batch.
  claim succeeds
    and result == Answer {
      verdict: result.verdict,
      number: result.number,
      product: result.product,
      notices: result.notices,
    }

  number = cans.read_number(typed) else return Answer { verdict: :unknown }
  Answer {
    verdict: verdicts.judge(db, number),
    number,
    product: access.product_in(db, number),
    notices: newest_first(db).filter(it => cans.covers(it.ranges, number)),
  }
}

// Some of a case's cans, and how many they are.
pub data Group { ranges: List<CanRange>, count: Int }

// A notice without its ranges, which may be far more than the case's.
pub data Advice { key id: Text, wording: Wording }

// A can that's in none of the groups is clear. `notices` are those that cover any of the cans, and
// only a case that's all clear has `products`.
pub data CaseAnswer {
  cans: CanRange,
  is_clear: Bool,
  recalled: Group,
  being_checked: Group,
  unknown: Group,
  notices: List<Advice>,
  products: List<Text>,
}

export query check_case(db: State, first: Text, last: Text) -> CaseAnswer by anyone {
  case = read_case(first, last)
  verdicts.Warnings { recalled, being_checked, unknown } = verdicts.judge_case(db, case)
  is_clear = recalled.is_empty() and being_checked.is_empty() and unknown.is_empty()
  covering = newest_first(db).filter(it => not cans.common(it.ranges, [case]).is_empty())
  CaseAnswer {
    cans: case,
    is_clear,
    recalled: counted(recalled),
    being_checked: counted(being_checked),
    unknown: counted(unknown),
    notices: covering.map(it => Advice { id: it.id, wording: it.wording }),
    products: if is_clear { alphabetical(access.products_in(db, case)) } else { [] },
  }
}

fn read_case(typed_first: Str, typed_last: Str) -> CanRange {
  (first, last) = (read_end("first", typed_first), read_end("last", typed_last))
  if last < first {
    fail calls.invalid("The last number is lower than the first.")
  }

  case = CanRange { first, last }
  if case.count() > cans.most_in_a_check {
    fail calls.invalid(
      "That's {case.count().with_commas()} cans, and a check can have up to {cans.most_in_a_check.with_commas()}."
    )
  }

  case
}

fn read_end(which: Str, typed: Str) -> CanNumber {
  cans.read_number(typed) else fail calls.invalid(
    "The {which} number is unknown. A can's number has only digits, and no more than 12. Look again, and don't assume that the cans are safe."
  )
}

fn counted(take ranges: List<CanRange>) -> Group { Group { count: cans.total(ranges), ranges } }

// Staff type a product afresh for each batch, so "Peas" and "peas " are named only once.
fn alphabetical(names: [Text]) -> List<Text> {
  var distinct = List<Text>(), keys = Set<Text>()
  for name in names {
    if keys.add(unicode.name_key(name)) { distinct.push(name) }
  }

  distinct.sorted_by(name => text_search.fold(unicode.trim(name)))
}

export query notices(db: State) -> List<PublicNotice> by anyone {
  claim succeeds and lists_all_notices(db, result)

  newest_first(db)
}

export query notice(db: State, id: Text) -> PublicNotice by anyone {
  claim succeeds == (db.notices.row(id) is not none)
  claim if succeeds { result.id == id and is_current(db, result) }

  for_the_public(id, access.notice(db, id) else fail calls.not_found("There's no such notice."))
}

fn newest_first(db: State) -> List<PublicNotice> {
  claim lists_all_notices(db, result)

  published = access.notices(db).map((id, saved) => for_the_public(id, saved))
  published.sorted_by(it => it.changed_at).reversed()
}

fn for_the_public(id: Str, saved: Notice) -> PublicNotice {
  current = saved.current
  PublicNotice {
    id,
    wording: current.wording,
    products: current.products,
    ranges: current.ranges,
    withdrawal: current.withdrawal,
    version: saved.version(),
    issued_at: saved.earlier.first()?.at else current.at,
    changed_at: current.at,
  }
}

spec fn lists_all_notices(db: State, list: [PublicNotice]) -> Bool {
  every shown in list { is_current(db, shown) } and every id: Text {
    db.notices.row(id) is none or any shown in list { shown.id == id }
  }
}

// It says what the notice's latest version says, and nothing else.
spec fn is_current(db: State, shown: PublicNotice) -> Bool {
  db.notices.row(shown.id) is some(saved)
    and shown.version == saved.earlier.size + 1
    and shown == PublicNotice {
      id: shown.id,
      wording: saved.current.wording,
      products: saved.current.products,
      ranges: saved.current.ranges,
      withdrawal: saved.current.withdrawal,
      version: shown.version,
      issued_at: saved.earlier.first()?.at else saved.current.at,
      changed_at: saved.current.at,
    }
}
