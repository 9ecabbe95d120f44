// All that the public can ask for. None of it needs an account.
import calls
import ../share/cans { CanNumber, CanRange }
import ./access
import ./records { Notice, Wording }
import ./state { State }
import ./verdicts

pub type Verdict = verdicts.Verdict

pub data PublicNotice {
  key id: Text,
  wording: Wording,
  products: List<Text>,
  ranges: List<CanRange>,
  withdrawal: Text?,
  version: Int,
  issued_at: Moment,
  changed_at: Moment,
}

// `number` is none if what was typed isn't a can number, and `notices` are those that cover the
// can.
pub data Answer {
  verdict: Verdict,
  number: CanNumber? = none,
  product: Text? = none,
  notices: List<PublicNotice> = [],
}

export query check(db: State, typed: Text) -> Answer by anyone {
  claim succeeds and result.number == cans.read_number(typed)
  claim succeeds
    and if result.number is some(can) {
      result.verdict == verdicts.judge(db, can)
    } else {
      result.verdict is :unknown
    }

  number = cans.read_number(typed) else return Answer { verdict: :unknown }
  Answer {
    verdict: verdicts.judge(db, number),
    number,
    product: access.product_in(db, number),
    notices: newest_first(db).filter(it => cans.covers(it.ranges, number)),
  }
}

export query notices(db: State) -> List<PublicNotice> by anyone { newest_first(db) }

export query notice(db: State, id: Text) -> PublicNotice by anyone {
  for_the_public(id, access.notice(db, id) else fail calls.not_found("There's no such notice."))
}

fn newest_first(db: State) -> List<PublicNotice> {
  published = access.notices(db).map((id, saved) => for_the_public(id, saved))
  published.sorted_by(it => it.changed_at).reversed()
}

fn for_the_public(id: Str, saved: Notice) -> PublicNotice {
  current = saved.current
  PublicNotice {
    id,
    wording: current.wording,
    products: current.products,
    ranges: current.ranges,
    withdrawal: current.withdrawal,
    version: saved.version(),
    issued_at: saved.earlier.first()?.at else current.at,
    changed_at: current.at,
  }
}
