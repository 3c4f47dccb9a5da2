// What a skipper adds to their own register.
import calls
import server/backend { Tx, User }
import server/private_rows { Private }
import ../share/gear { Boat, Count, Day, Gear, Move, Note, Place, Reason }
import ./access
import ./checks
import ./register { Entry, Fact }
import ./state { State }

pub data Portion { gear: Int, count: Count }

// Gear that was moved together, as when a boat is loaded for a season.
pub data Load { from: Place, to: Place, day: Day, portions: List<Portion>, note: Note }

const max_portions = 500

// Returns the boat's number.
export mutation add_boat(user: User, edit db: State, edit tx: Tx, boat: Boat) -> Int {
  add_facts(user, edit db, tx, [:boat(boat)], "")
}

// Returns the gear's number.
export mutation list_gear(user: User, edit db: State, edit tx: Tx, listed: Gear) -> Int {
  add_facts(user, edit db, tx, [:gear(listed)], "")
}

// Makes an entry for each portion. If one of them is refused, none is saved.
export mutation move_gear(user: User, edit db: State, edit tx: Tx, load: Load) {
  Load { from, to, day, portions, note } = load
  if portions.is_empty() { fail calls.invalid("Say how many of something were moved.") }
  if portions.size > max_portions {
    fail calls.invalid("Move at most {max_portions} lots at once.")
  }

  moves = portions.map(it => Fact.move(Move { gear: it.gear, count: it.count, from, to, day }))
  _ = add_facts(user, edit db, tx, moves, note)
}

export mutation correct_boat(
  user: User,
  edit db: State,
  edit tx: Tx,
  entry: Int,
  boat: Boat,
  reason: Reason,
) {
  correct(user, edit db, tx, entry, :boat(boat), reason)
}

export mutation correct_gear(
  user: User,
  edit db: State,
  edit tx: Tx,
  entry: Int,
  listed: Gear,
  reason: Reason,
) {
  correct(user, edit db, tx, entry, :gear(listed), reason)
}

export mutation correct_move(
  user: User,
  edit db: State,
  edit tx: Tx,
  entry: Int,
  move: Move,
  reason: Reason,
) {
  correct(user, edit db, tx, entry, :move(move), reason)
}

export mutation withdraw(user: User, edit db: State, edit tx: Tx, entry: Int, reason: Reason) {
  correct(user, edit db, tx, entry, :withdrawn, reason)
}

// Only the latest entry on a subject can be corrected, so a screen that's out of date can't undo a
// correction that it hasn't shown.
fn correct(user: User, edit db: State, tx: Tx, number: Int, fact: Fact, reason: Reason) {
  entries = access.entries(db, user, user.id)
  mistaken = entries.first_where(entry => entry.number == number)
    else fail calls.not_found("Your logbook has no such entry.")
  if entries.last_where(entry => entry.subject == mistaken.subject) is some(latest)
      and latest.number != number {
    fail calls.invalid("Entry {latest.number} has already corrected this one. Look at that first.")
  }

  _ = add_facts(user, edit db, tx, [fact], reason, subject: mistaken.subject)
}

// Returns the number of the last entry that it makes. Only a correction has a `subject` already.
fn add_facts(
  user: User,
  edit db: State,
  tx: Tx,
  facts: [Fact],
  note: Note,
  subject: Int? = none,
) -> Int {
  var entries = access.entries(db, user, tx.user_id)
  for fact in facts {
    // These are for the proofs that every entry is stamped, and takes the next number.
    invariant entries.size == db.entries.count_in(:under(tx.user_id))
    invariant entries.size >= (old db).entries.count_in(:under(tx.user_id))
    invariant if (old db).is_valid() { db.is_valid() and db.has_register(tx.user_id, entries) }
    invariant every key: (Text, Int) {
      db.entries.row(key) == (old db).entries.row(key)
        or (db.entries.row(key) is some(stored)
          and key.0 == tx.user_id
          and (old db).entries.count_in(:under(tx.user_id)) < key.1 <= entries.size
          and stored.read(private_rows.read_as(tx.user_id)) is some(added)
          and added.made_at == tx.now
          and added.number == key.1)
    }

    number = entries.size + 1
    entry = Entry { number, subject: subject else number, made_at: tx.now, fact, note }
    db.entries.insert((tx.user_id, number), Private(tx.user_id, entry))
    entries.push(entry)
  }

  checks.check(entries)
  entries.size
}
