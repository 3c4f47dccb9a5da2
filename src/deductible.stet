// What a skipper bears of each loss. Everyone may read it, and an admin sets it.
import calls { Seen }
import server/backend { Staff, Tx, User }
import ../share/words { Stamp }
import ./access
import ./account
import ./norway
import ./state { State }

pub type Deductible = Int where 0 <= it <= 100_000_000, "Enter whole kroner, from 0 to 100 million."

pub data DeductibleChange { amount: Deductible, made_at: Moment, author_id: Text }

pub data Setting { amount: Int, made: Stamp, author: Text }

// `settings` has the newest first, and is empty until an admin sets one.
pub data History { amount: Int, settings: List<Setting>, may_set: Bool }

// The deductible that applied at a moment. `changes` has the oldest first.
pub fn applying_at(changes: [DeductibleChange], cutoff: Moment) -> Deductible {
  // It's the last one that was set before then, or else 0.
  claim every i, change in changes {
    if change.made_at < cutoff and changes[i + 1..].all(later => later.made_at >= cutoff) {
      result == change.amount
    }
  }

  claim if changes.all(change => change.made_at >= cutoff) { result == 0 }

  changes.filter(change => change.made_at < cutoff).last()?.amount else 0
}

fn current(db: State) -> Int { db.deductibles.get(db.deductibles.size())?.amount else 0 }

export query history(user: User, db: State) -> History {
  settings = db.deductibles.all().reversed().values().map(change => Setting {
    amount: change.amount,
    made: norway.stamp(change.made_at),
    author: account.name_of(db, change.author_id),
  })

  History { amount: current(db), settings, may_set: access.may_set_deductible(user.role) }
}

export mutation set(_: Staff, edit db: State, edit tx: Tx, seen: Seen<Int>, amount: Deductible) {
  if not access.may_set_deductible(tx.role) {
    fail calls.forbidden("Only an admin can set the deductible.")
  }

  seen.check_unchanged(current(db))
  if amount == current(db) { return }
  setting = DeductibleChange { amount, made_at: tx.now, author_id: tx.user_id }
  db.deductibles.insert(db.deductibles.size() + 1, setting)
}
