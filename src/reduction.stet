// The mutual's yearly reduction. Everyone may read it, and an admin sets it.
import calls { Edit }
import server/backend { Staff, Tx, User }
import ../share/valuing { RateChange, Rates, starting_rates }
import ../share/words { Stamp }
import ./access
import ./account
import ./norway
import ./state { State }

pub data Setting { rates: Rates, made: Stamp, author: Text }

// `settings` has the newest first, and is empty while the starting rates apply.
pub data Reduction { rates: Rates, settings: List<Setting>, may_set: Bool }

pub fn current(db: State) -> Rates {
  db.rate_changes.get(db.rate_changes.size())?.rates else starting_rates
}

export query history(user: User, db: State) -> Reduction {
  settings = db.rate_changes.all().reversed().values().map(change => Setting {
    rates: change.rates,
    made: norway.stamp(change.made_at),
    author: account.name_of(db, change.author_id),
  })

  Reduction { rates: current(db), settings, may_set: access.may_set_rates(user.role) }
}

export mutation set(_: Staff, edit db: State, edit tx: Tx, change: Edit<Rates>) -> Rates {
  if not access.may_set_rates(tx.role) {
    fail calls.forbidden("Only an admin can set the yearly reduction.")
  }

  rates = change.over(current(db))

  // Saving the starting rates as they are makes them the mutual's own.
  if rates != current(db) or db.rate_changes.size() == 0 {
    setting = RateChange { rates, made_at: tx.now, author_id: tx.user_id }
    db.rate_changes.insert(db.rate_changes.size() + 1, setting)
  }

  rates
}
