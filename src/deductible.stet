// What a skipper bears of each loss. Everyone may read it, and an admin sets it.
//
// It works as the reduction does, by setting.stet. reduction.stet says where the two differ.
import calls { Seen }
import time
import server/backend { Now, Staff, Tx, User }
import ../share/gear { Day }
import ../share/words { Stamp }
import ./access
import ./norway
import ./schedule { Timing }
import ./setting { Saving, Setting }
import ./state { State }

pub type Deductible = Int where 0 <= it <= 100_000_000, "Enter whole kroner, from 0 to 100 million."

pub data DeductibleChange {
  amount: Deductible,
  made_at: Moment,
  author_id: Text,
  applies_from: time.Date? = none,
}

pub DeductibleChange is Setting {
  fn saving(self) -> Saving {
    // The claims and rules on settings go by this, so only these would notice a slip in it.
    claim result.made_at == @made_at and result.applies_from == @applies_from
    claim result.author_id == @author_id

    Saving { made_at: @made_at, author_id: @author_id, applies_from: @applies_from }
  }
}

pub data ShownSetting { amount: Int, timing: Timing, made: Stamp, author: Text }

// The amount that applies now, and how many settings have a day. The form has to have shown both.
pub data Current { amount: Int, with_a_day: Int }

// `settings` is empty until an admin sets one. The reply fixes the name `standing`, which here has
// nothing to do with a loss's.
pub data ShownDeductible { standing: Current, settings: List<ShownSetting>, may_set: Bool }

fn applying_at(changes: [DeductibleChange], moment: Moment) -> Deductible {
  claim result == (setting.applying_at(changes, moment)?.amount else 0)

  setting.applying_at(changes, moment)?.amount else 0
}

pub fn for_a_loss(changes: [DeductibleChange], cutoff: Moment) -> Deductible {
  claim result == (setting.for_a_loss(changes, cutoff)?.amount else 0)

  // No skipper bears a deductible that was saved after their loss, or whose day hadn't begun.
  claim result == 0 or any change in changes {
    change.amount == result
      and change.made_at < cutoff
      and (if change.applies_from is some(day) { norway.moment_at(day, none) <= cutoff })
  }

  claim if changes.all(change => change.made_at >= cutoff) { result == 0 }

  setting.for_a_loss(changes, cutoff)?.amount else 0
}

fn Current.of(changes: [DeductibleChange], now: Moment) -> Current {
  Current { amount: applying_at(changes, now), with_a_day: setting.count_with_a_day(changes) }
}

export query history(user: User, db: State, now: Now) -> ShownDeductible {
  changes = db.deductibles.all().values()
  ShownDeductible {
    standing: Current.of(changes, now),
    settings: setting.history(db, changes, now, (change, timing, made, author) => {
      ShownSetting { amount: change.amount, timing, made, author }
    }),
    may_set: access.may_add_settings(user.role),
  }
}

export mutation set(
  _: Staff,
  edit db: State,
  edit tx: Tx,
  seen: Seen<Current>,
  amount: Deductible,
  applies_from: Day?,
) {
  // A setting with a day is saved as it was sent, even if it repeats today's amount.
  claim if succeeds and applies_from is not none {
    db.deductibles.row(old db.deductibles.size() + 1) is some(saved)
      and saved.amount == amount
      and saved.applies_from == applies_from
  }

  if not access.may_add_settings(tx.role) {
    fail calls.forbidden("Only an admin can set the deductible.")
  }

  schedule.check_day(applies_from, tx.now)
  current = Current.of(db.deductibles.all().values(), tx.now)
  seen.check_unchanged(current)

  // Unlike the reduction, the starting 0 kr isn't saved if it's unchanged.
  if applies_from is not none or amount != current.amount {
    added = DeductibleChange { amount, made_at: tx.now, author_id: tx.user_id, applies_from }
    db.deductibles.insert(db.deductibles.size() + 1, added)
  }
}
