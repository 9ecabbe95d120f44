// Decides what a shopper is told about a can, or a case of them.
import ../share/cans { CanRange, covers, is_merged }
import ./access
import ./state { State }
import ./stock
import ./tracing

// A can is `being_checked` if the records catch it, and a manager has yet to add it to the notice.
pub type Verdict = recalled | being_checked | clear | unknown

pub fn judge(db: State, number: Int) -> Verdict {
  claim (result is :recalled) == is_on_a_notice(db, number)
  claim (result is :unknown) == not (is_on_a_notice(db, number) or stock.is_batched(db, number))

  // The worst mistake would be a false all-clear.
  claim (result is :clear)
    == (stock.is_batched(db, number) and not is_on_a_notice(db, number) and every id: Text {
      if db.notices.row(id) is some(notice) and notice.current.withdrawal is none {
        not covers(tracing.affected_cans(db.batches_in_order(), id), number)
      }
    })

  notices = access.notices(db)
  if notices.any((_, notice) => covers(notice.current.ranges, number)) { return :recalled }

  batches = db.batches_in_order()
  if not batches.any(batch => batch.sheet.has_can(number)) { return :unknown }

  is_caught = notices.any(
    (id, notice) => notice.is_in_force() and covers(tracing.affected_cans(batches, id), number)
  )
  if is_caught { :being_checked } else { :clear }
}

// The cans of a case that aren't clear, by their verdicts.
pub data Warnings {
  recalled: List<CanRange>,
  being_checked: List<CanRange>,
  unknown: List<CanRange>,
}

// Gives each can the verdict that `judge` would, but traces each notice only once.
pub fn judge_case(db: State, case: CanRange) -> Warnings {
  claim is_merged(result.recalled) and is_merged(result.being_checked) and is_merged(result.unknown)
  claim every number: Int {
    covers(result.recalled, number) == (case.has(number) and is_recalled(db, number))
  }

  claim every number: Int {
    covers(result.recalled, number) == (case.has(number) and judge(db, number) is :recalled)
  }

  claim every number: Int {
    covers(result.being_checked, number)
      == (case.has(number) and judge(db, number) is :being_checked)
  }

  claim every number: Int {
    covers(result.unknown, number) == (case.has(number) and judge(db, number) is :unknown)
  }

  batches = db.batches_in_order()
  notices = access.notices(db)
  var on_notices = List<CanRange>(), caught = List<CanRange>()
  for id, notice in notices {
    invariant every number: Int {
      covers(on_notices, number)
        == (case.has(number) and any done: Text {
          notices.get(done) is some(it)
            and not _rest.has(done)
            and covers(it.current.ranges, number)
        })
    }

    invariant every number: Int {
      covers(caught, number)
        == (case.has(number) and any done: Text {
          notices.get(done) is some(it)
            and not _rest.has(done)
            and it.current.withdrawal is none
            and covers(tracing.affected_cans(batches, done), number)
        })
    }

    if not notice.is_in_force() { continue }
    on_notices.append(cans.common(notice.current.ranges, [case]))
    caught.append(cans.common(tracing.affected_cans(batches, id), [case]))
  }

  recalled = cans.merge(on_notices)
  on_record = batches.filter_map(batch => batch.sheet.cans)
  Warnings {
    recalled,
    being_checked: cans.without(caught, recalled),
    unknown: cans.without([case], on_record + recalled),
  }
}

pub spec fn is_recalled(db: State, number: Int) -> Bool {
  any id: Text {
    db.notices.row(id) is some(notice)
      and notice.current.withdrawal is none
      and covers(notice.current.ranges, number)
  }
}

spec fn is_on_a_notice(db: State, number: Int) -> Bool {
  any id: Text {
    db.notices.row(id) is some(notice) and covers(notice.current.ranges, number)
  }
}
