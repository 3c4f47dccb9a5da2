// What a skipper bears of each loss. Everyone may read it, and an admin sets it.
import calls { Seen }
import time
import server/backend { Now, Staff, Tx, User }
import ../share/gear { Day }
import ../share/words { Stamp }
import ./access
import ./account
import ./norway
import ./schedule { Start, Timing }
import ./state { State }

pub type Deductible = Int where 0 <= it <= 100_000_000, "Enter whole kroner, from 0 to 100 million."

// With no `applies_from`, it starts when it's made.
pub data DeductibleChange {
  amount: Deductible,
  made_at: Moment,
  author_id: Text,
  applies_from: time.Date? = none,
}

pub data Setting { amount: Int, timing: Timing, made: Stamp, author: Text }

// `amount` applies now. `with_a_day` counts the settings that have one, since saving those doesn't
// change `amount`.
pub data Standing { amount: Int, with_a_day: Int }

// `settings` has the last saved first, and is empty until an admin sets one.
pub data History { standing: Standing, settings: List<Setting>, may_set: Bool }

fn starts_of(changes: [DeductibleChange]) -> List<Start> {
  changes.map(change => Start.of(change.made_at, change.applies_from))
}

// The deductible that applies at a moment. `changes` has the oldest first.
fn amount_at(changes: [DeductibleChange], moment: Moment) -> Deductible {
  spec starts = changes.map(change => Start.of(change.made_at, change.applies_from))
  claim if schedule.applying(starts, moment) is some(i) {
    result == changes[i].amount
  } else {
    result == 0
  }

  position = schedule.applying(starts_of(changes), moment) else return 0
  changes[position].amount
}

// The one for a loss, which goes only by what had been saved before it.
pub fn applying_at(changes: [DeductibleChange], cutoff: Moment) -> Deductible {
  claim result == amount_at(changes.filter(change => change.made_at < cutoff), cutoff)

  // No skipper bears a deductible that was saved after their loss, or whose day hadn't begun.
  claim result == 0 or any change in changes {
    change.amount == result
      and change.made_at < cutoff
      and (if change.applies_from is some(day) { norway.moment_at(day, none) <= cutoff })
  }

  // If none has a day, it's the last one that was set before then, or else 0.
  claim if changes.all(change => change.applies_from is none) {
    every i, change in changes {
      if change.made_at < cutoff and changes[i + 1..].all(later => later.made_at >= cutoff) {
        result == change.amount
      }
    }
  }

  claim if changes.all(change => change.made_at >= cutoff) { result == 0 }

  amount_at(changes.filter(change => change.made_at < cutoff), cutoff)
}

fn Standing.of(changes: [DeductibleChange], now: Moment) -> Standing {
  Standing {
    amount: amount_at(changes, now),
    with_a_day: changes.count(it => it.applies_from is not none),
  }
}

export query history(user: User, db: State, now: Now) -> History {
  changes = db.deductibles.all().values()
  timings = schedule.timings(starts_of(changes), now)
  settings = List.filled_by(changes.size, i => Setting {
    amount: changes[i].amount,
    timing: timings[i],
    made: norway.stamp(changes[i].made_at),
    author: account.name_of(db, changes[i].author_id),
  })

  History {
    standing: Standing.of(changes, now),
    settings: settings.reversed(),
    may_set: access.may_set_deductible(user.role),
  }
}

export mutation set(
  _: Staff,
  edit db: State,
  edit tx: Tx,
  seen: Seen<Standing>,
  amount: Deductible,
  applies_from: Day?,
) {
  // A setting with a day is saved as it was sent, even if it repeats today's amount.
  claim if succeeds and applies_from is not none {
    db.deductibles.row(old db.deductibles.size() + 1) is some(saved)
      and saved.amount == amount
      and saved.applies_from == applies_from
  }

  if not access.may_set_deductible(tx.role) {
    fail calls.forbidden("Only an admin can set the deductible.")
  }

  schedule.check_day(applies_from, tx.now)
  standing = Standing.of(db.deductibles.all().values(), tx.now)
  seen.check_unchanged(standing)
  if applies_from is none and amount == standing.amount { return }
  setting = DeductibleChange { amount, made_at: tx.now, author_id: tx.user_id, applies_from }
  db.deductibles.insert(db.deductibles.size() + 1, setting)
}
