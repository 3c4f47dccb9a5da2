// The mutual's yearly reduction. Everyone may read it, and an admin sets it.
import calls { Edit, Seen }
import server/backend { Now, Staff, Tx, User }
import ../share/gear { Day }
import ../share/valuing { RateChange, Rates }
import ../share/words { Stamp }
import ./access
import ./account
import ./norway
import ./rebuild
import ./schedule { Timing }
import ./state { State }

pub data Setting { rates: Rates, timing: Timing, made: Stamp, author: Text }

// `rates` apply now, and `settings` has the last saved first. `with_a_day` counts the settings that
// have one, since saving those doesn't change `rates`.
pub data Reduction {
  rates: Rates,
  are_starting_rates: Bool,
  settings: List<Setting>,
  with_a_day: Int,
  may_set: Bool,
}

pub fn current(db: State, now: Moment) -> Rates {
  rebuild.rates_at(db.rate_changes.all().values(), now)
}

fn none_has_started(changes: [RateChange], now: Moment) -> Bool {
  rebuild.starts_of(changes).all(start => start.at > now)
}

export query history(user: User, db: State, now: Now) -> Reduction {
  changes = db.rate_changes.all().values()
  timings = schedule.timings(rebuild.starts_of(changes), now)
  settings = List.filled_by(changes.size, i => Setting {
    rates: changes[i].rates,
    timing: timings[i],
    made: norway.stamp(changes[i].made_at),
    author: account.name_of(db, changes[i].author_id),
  })

  Reduction {
    rates: current(db, now),
    are_starting_rates: none_has_started(changes, now),
    settings: settings.reversed(),
    with_a_day: changes.count(it => it.applies_from is not none),
    may_set: access.may_set_rates(user.role),
  }
}

// Returns the figures that then apply, from which the form goes on.
export mutation set(
  _: Staff,
  edit db: State,
  edit tx: Tx,
  with_a_day: Seen<Int>,
  change: Edit<Rates>,
  applies_from: Day?,
) -> Rates {
  // A setting with a day is saved with it, even if it repeats today's figures.
  claim if succeeds and applies_from is not none {
    db.rate_changes.row(old db.rate_changes.size() + 1)?.applies_from == applies_from
  }

  if not access.may_set_rates(tx.role) {
    fail calls.forbidden("Only an admin can set the yearly reduction.")
  }

  schedule.check_day(applies_from, tx.now)
  (changes, applying) = (db.rate_changes.all().values(), current(db, tx.now))
  with_a_day.check_unchanged(changes.count(it => it.applies_from is not none))
  rates = change.over(applying)

  // Saving the starting rates as they are makes them the mutual's own.
  if applies_from is not none or rates != applying or none_has_started(changes, tx.now) {
    setting = RateChange { rates, made_at: tx.now, author_id: tx.user_id, applies_from }
    db.rate_changes.insert(db.rate_changes.size() + 1, setting)
  }

  if applies_from is none { rates } else { applying }
}
