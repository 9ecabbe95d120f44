// All that the public can ask for. None of it needs an account.
import calls
import text_search
import unicode
import ../share/cans { CanNumber, CanRange }
import ./access
import ./records { Notice, Wording }
import ./state { State }
import ./verdicts

pub type Verdict = verdicts.Verdict

pub data PublicNotice {
  key id: Text,
  wording: Wording,
  products: List<Text>,
  ranges: List<CanRange>,
  withdrawal: Text?,
  version: Int,
  issued_at: Moment,
  changed_at: Moment,
}

// `number` is none if what was typed isn't a can number, and `notices` are those that cover the
// can.
pub data Answer {
  verdict: Verdict,
  number: CanNumber? = none,
  product: Text? = none,
  notices: List<PublicNotice> = [],
}

export query check(db: State, typed: Text) -> Answer by anyone {
  claim succeeds and result.number == cans.read_number(typed)
  claim succeeds
    and if result.number is some(can) {
      result.verdict == verdicts.judge(db, can)
    } else {
      result.verdict is :unknown
    }

  // The answer comes with every notice that covers the can, and no other.
  claim succeeds and every shown in result.notices {
    is_current(db, shown) and result.number is some(can) and cans.covers(shown.ranges, can)
  }

  claim succeeds and every id: Text {
    if result.number is some(can)
        and db.notices.row(id) is some(saved)
        and cans.covers(saved.current.ranges, can) {
      any shown in result.notices { shown.id == id }
    }
  }

  // Nobody is told that their can is recalled without being told what to do.
  claim succeeds and (result.verdict is :recalled) == not result.notices.is_empty()
  claim succeeds
    and result.product == if result.number is some(can) { access.product_in(db, can) } else { none }

  // The answer has nothing else, such as what went into the batch.
  claim succeeds
    and result == Answer {
      verdict: result.verdict,
      number: result.number,
      product: result.product,
      notices: result.notices,
    }

  number = cans.read_number(typed) else return Answer { verdict: :unknown }
  Answer {
    verdict: verdicts.judge(db, number),
    number,
    product: access.product_in(db, number),
    notices: newest_first(db).filter(it => cans.covers(it.ranges, number)),
  }
}

// Some of a case's cans, and how many they are.
pub data Group { ranges: List<CanRange>, count: Int }

// A notice without its ranges, which may be far more than the case's.
pub data Advice { key id: Text, wording: Wording }

// A can that's in none of the groups is clear. `notices` are those that cover any of the cans, and
// only a case that's all clear has `products`.
pub data CaseAnswer {
  cans: CanRange,
  is_clear: Bool,
  recalled: Group,
  being_checked: Group,
  unknown: Group,
  notices: List<Advice>,
  products: List<Text>,
}

export query check_case(db: State, first: Text, last: Text) -> CaseAnswer by anyone {
  claim succeeds
    == (cans.read_number(first) is some(low)
      and cans.read_number(last) is some(high)
      and low <= high < low + 10_000)
  claim if succeeds {
    result.cans.first == cans.read_number(first) and result.cans.last == cans.read_number(last)
  }

  // The cans that are listed as recalled are those that a notice in force covers.
  claim if succeeds {
    every number: Int {
      cans.covers(result.recalled.ranges, number)
        == (result.cans.has(number) and verdicts.is_recalled(db, number))
    }
  }

  // The other lists have the cans that would get those answers alone.
  claim if succeeds {
    every number: Int {
      cans.covers(result.being_checked.ranges, number)
        == (result.cans.has(number) and verdicts.judge(db, number) is :being_checked)
    }
  }

  claim if succeeds {
    every number: Int {
      cans.covers(result.unknown.ranges, number)
        == (result.cans.has(number) and verdicts.judge(db, number) is :unknown)
    }
  }

  claim if succeeds {
    adds_up(result.recalled, result.cans)
      and adds_up(result.being_checked, result.cans)
      and adds_up(result.unknown, result.cans)
  }

  claim if succeeds {
    result.is_clear == every group in [result.recalled, result.being_checked, result.unknown] {
      group.ranges.is_empty()
    }
  }

  // The worst mistake would be to pass a case that has a can which wouldn't pass alone.
  claim if succeeds and result.is_clear {
    every number: Int {
      if result.cans.has(number) { verdicts.judge(db, number) is :clear }
    }
  }

  claim if succeeds { advises_on(db, result.cans, result.notices) }

  // A clear case names each product that's in its cans, and no other.
  claim if succeeds {
    every name in result.products { access.is_product_in(db, result.cans, name) }
  }

  claim if succeeds and result.is_clear {
    every name: Text {
      if access.is_product_in(db, result.cans, name) { is_named(result.products, name) }
    }
  }

  case = read_case(first, last)
  verdicts.Warnings { recalled, being_checked, unknown } = verdicts.judge_case(db, case)
  is_clear = recalled.is_empty() and being_checked.is_empty() and unknown.is_empty()
  CaseAnswer {
    cans: case,
    is_clear,
    recalled: counted(recalled, case),
    being_checked: counted(being_checked, case),
    unknown: counted(unknown, case),
    notices: advice_on(db, case),
    products: if is_clear { alphabetical(access.products_in(db, case)) } else { [] },
  }
}

// Its ranges are merged, and its count is what going through the case can by can would give.
spec fn adds_up(group: Group, case: CanRange) -> Bool {
  cans.is_merged(group.ranges)
    and group.count == cans.count_one_by_one(group.ranges, case.first, case.last + 1)
}

// It has the latest words of every notice that covers any of these cans, and of no other.
spec fn advises_on(db: State, case: CanRange, list: [Advice]) -> Bool {
  every shown in list {
    db.notices.row(shown.id) is some(saved)
      and shown == Advice { id: shown.id, wording: saved.current.wording }
      and any range in saved.current.ranges { cans.overlap(range, case) }
  }
    and every id: Text {
      if db.notices.row(id) is some(saved)
          and any range in saved.current.ranges { cans.overlap(range, case) } {
        any shown in list { shown.id == id }
      }
    }
}

fn advice_on(db: State, case: CanRange) -> List<Advice> {
  claim advises_on(db, case, result)

  newest_first(db)
    .filter(it => it.ranges.any(range => range.meets(case)))
    .map(it => Advice { id: it.id, wording: it.wording })
}

fn read_case(typed_first: Str, typed_last: Str) -> CanRange {
  (first, last) = (read_end("first", typed_first), read_end("last", typed_last))
  if last < first {
    fail calls.invalid("The last number is lower than the first.")
  }

  case = CanRange { first, last }
  if case.count() > cans.most_in_a_check {
    fail calls.invalid(
      "That's {case.count().with_commas()} cans, and a check can have up to {cans.most_in_a_check.with_commas()}."
    )
  }

  case
}

fn read_end(which: Str, typed: Str) -> CanNumber {
  cans.read_number(typed) else fail calls.invalid(
    "The {which} number is unknown. A can's number has only digits, and no more than 12. Look again, and don't assume that the cans are safe."
  )
}

fn counted(take ranges: List<CanRange>, case: CanRange) -> Group {
  proved require cans.is_merged(ranges)
  proved require every number: Int {
    if cans.covers(ranges, number) { case.has(number) }
  }

  claim result.ranges == ranges and adds_up(result, case)

  proof cans.lengths_count_each_once(ranges, case)
  Group { count: cans.total(ranges), ranges }
}

// Staff type a product afresh for each batch, so "Peas" and "peas " are named only once.
fn alphabetical(names: [Text]) -> List<Text> {
  claim every name in result { names.has(name) }
  claim every name in names { is_named(result, name) }

  var distinct = List<Text>(), keys = Set<Text>()
  for done, name in names {
    invariant every key: Text {
      keys.has(key) == any kept in distinct { unicode.name_key(kept) == key }
    }

    invariant every earlier in names[..done] { is_named(distinct, earlier) }

    if keys.add(unicode.name_key(name)) { distinct.push(name) }
  }

  distinct.sorted_by(name => text_search.fold(unicode.trim(name)))
}

spec fn is_named(list: [Text], name: Text) -> Bool {
  any listed in list { unicode.name_key(listed) == unicode.name_key(name) }
}

export query notices(db: State) -> List<PublicNotice> by anyone {
  claim succeeds and lists_all_notices(db, result)

  newest_first(db)
}

export query notice(db: State, id: Text) -> PublicNotice by anyone {
  claim succeeds == (db.notices.row(id) is not none)
  claim if succeeds { result.id == id and is_current(db, result) }

  for_the_public(id, access.notice(db, id) else fail calls.not_found("There's no such notice."))
}

fn newest_first(db: State) -> List<PublicNotice> {
  claim lists_all_notices(db, result)

  published = access.notices(db).map((id, saved) => for_the_public(id, saved))
  published.sorted_by(it => it.changed_at).reversed()
}

fn for_the_public(id: Str, saved: Notice) -> PublicNotice {
  current = saved.current
  PublicNotice {
    id,
    wording: current.wording,
    products: current.products,
    ranges: current.ranges,
    withdrawal: current.withdrawal,
    version: saved.version(),
    issued_at: saved.earlier.first()?.at else current.at,
    changed_at: current.at,
  }
}

spec fn lists_all_notices(db: State, list: [PublicNotice]) -> Bool {
  every shown in list { is_current(db, shown) } and every id: Text {
    db.notices.row(id) is none or any shown in list { shown.id == id }
  }
}

// It says what the notice's latest version says, and nothing else.
spec fn is_current(db: State, shown: PublicNotice) -> Bool {
  db.notices.row(shown.id) is some(saved)
    and shown.version == saved.earlier.size + 1
    and shown == PublicNotice {
      id: shown.id,
      wording: saved.current.wording,
      products: saved.current.products,
      ranges: saved.current.ranges,
      withdrawal: saved.current.withdrawal,
      version: shown.version,
      issued_at: saved.earlier.first()?.at else saved.current.at,
      changed_at: saved.current.at,
    }
}
