// The mutual's yearly reduction. Everyone may read it, and an admin sets it.
//
// It works as the deductible does, by setting.stet, with two differences. Saving the starting
// figures with no day makes a setting, so that they become the mutual's own. And its form has five
// figures, so it sends an `Edit`, by which it can say which of them another admin has changed.
import calls { Edit, Seen }
import time
import server/backend { Now, Staff, Tx, User }
import ../share/gear { Day }
import ../share/valuing { Rates, starting_rates }
import ../share/words { Stamp }
import ./access
import ./norway
import ./schedule { Timing }
import ./setting { Saving, Setting }
import ./state { State }

pub data RateChange {
  rates: Rates,
  made_at: Moment,
  author_id: Text,
  applies_from: time.Date? = none,
}

pub RateChange is Setting {
  fn saving(self) -> Saving {
    // The claims and rules on settings go by this, so only these would notice a slip in it.
    claim result.made_at == @made_at and result.applies_from == @applies_from
    claim result.author_id == @author_id

    Saving { made_at: @made_at, author_id: @author_id, applies_from: @applies_from }
  }
}

pub data ShownSetting { rates: Rates, timing: Timing, made: Stamp, author: Text }

// `rates` apply now, and `settings` is empty until an admin sets one.
pub data ShownReduction {
  rates: Rates,
  are_starting_rates: Bool,
  settings: List<ShownSetting>,
  with_a_day: Int,
  may_set: Bool,
}

pub fn applying_at(changes: [RateChange], moment: Moment) -> Rates {
  claim result == (setting.applying_at(changes, moment)?.rates else starting_rates)

  setting.applying_at(changes, moment)?.rates else starting_rates
}

pub fn for_a_loss(changes: [RateChange], cutoff: Moment) -> Rates {
  claim result == (setting.for_a_loss(changes, cutoff)?.rates else starting_rates)

  // No loss is valued by a setting that was saved after it, or whose day hadn't begun.
  claim result == starting_rates or any change in changes {
    change.rates == result
      and change.made_at < cutoff
      and (if change.applies_from is some(day) { norway.moment_at(day, none) <= cutoff })
  }

  // The starting figures are repeated here, so that an edit to them is refused.
  claim if changes.all(change => change.made_at >= cutoff) {
    result == Rates { nets: 20, pots: 10, electronics: 15, other: 10, floor: 20 }
  }

  setting.for_a_loss(changes, cutoff)?.rates else starting_rates
}

pub proof fn later_rates_change_nothing(changes: [RateChange], count: Size, cutoff: Moment) {
  require count <= changes.size
  require every change in changes[count..] { change.made_at >= cutoff }
  claim for_a_loss(changes, cutoff) == for_a_loss(changes[..count], cutoff)
}

fn none_has_started(changes: [RateChange], now: Moment) -> Bool {
  setting.starts_of(changes).all(start => start.at > now)
}

export query history(user: User, db: State, now: Now) -> ShownReduction {
  changes = db.rate_changes.all().values()
  ShownReduction {
    rates: applying_at(changes, now),
    are_starting_rates: none_has_started(changes, now),
    settings: setting.history(db, changes, now, (change, timing, made, author) => {
      ShownSetting { rates: change.rates, timing, made, author }
    }),
    with_a_day: setting.count_with_a_day(changes),
    may_set: access.may_add_settings(user.role),
  }
}

// Returns the figures that then apply, from which the form goes on.
export mutation set(
  _: Staff,
  edit db: State,
  edit tx: Tx,
  with_a_day: Seen<Int>,
  change: Edit<Rates>,
  applies_from: Day?,
) -> Rates {
  // A setting with a day is saved with it, even if it repeats today's figures.
  claim if succeeds and applies_from is not none {
    db.rate_changes.row(old db.rate_changes.size() + 1)?.applies_from == applies_from
  }

  if not access.may_add_settings(tx.role) {
    fail calls.forbidden("Only an admin can set the yearly reduction.")
  }

  schedule.check_day(applies_from, tx.now)
  changes = db.rate_changes.all().values()
  with_a_day.check_unchanged(setting.count_with_a_day(changes))
  applying = applying_at(changes, tx.now)
  rates = change.over(applying)

  // Unlike the deductible, the starting figures are saved even if they're unchanged.
  if applies_from is not none or rates != applying or none_has_started(changes, tx.now) {
    added = RateChange { rates, made_at: tx.now, author_id: tx.user_id, applies_from }
    db.rate_changes.insert(db.rate_changes.size() + 1, added)
  }

  if applies_from is none { rates } else { applying }
}
