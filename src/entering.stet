// What a skipper adds to their own register.
import calls
import server/backend { Tx, User }
import server/private_rows { Private }
import ../share/gear { Boat, Count, Day, Gear, Move, Note, Place }
import ./access
import ./checks
import ./register { Entry, Fact, Register }
import ./state { State }

pub data Portion { gear: Int, count: Count }

// Gear that was moved together, as when a boat is loaded for a season.
pub data Load { from: Place, to: Place, day: Day, portions: List<Portion>, note: Note }

const max_portions = 500

// Returns the boat's number.
export mutation add_boat(user: User, edit db: State, edit tx: Tx, boat: Boat) -> Int {
  add_facts(user, edit db, tx, [:boat(boat)], "")
}

// Returns the gear's number.
export mutation list_gear(user: User, edit db: State, edit tx: Tx, listed: Gear) -> Int {
  add_facts(user, edit db, tx, [:gear(listed)], "")
}

// Makes an entry for each portion. If one of them is refused, none is saved.
export mutation move_gear(user: User, edit db: State, edit tx: Tx, load: Load) {
  Load { from, to, day, portions, note } = load
  if portions.is_empty() { fail calls.invalid("Say how many of something were moved.") }
  if portions.size > max_portions {
    fail calls.invalid("Move at most {max_portions} lots at once.")
  }

  lots = Register.of(access.entries(db, user, user.id)).lots
  if not portions.all(portion => lots.has(portion.gear)) {
    fail calls.invalid("Some of that gear isn't in your register.")
  }

  moves = portions.map(it => Fact.move(Move { gear: it.gear, count: it.count, from, to, day }))
  _ = add_facts(user, edit db, tx, moves, note)
}

// Returns the number of the last entry that it makes.
fn add_facts(user: User, edit db: State, tx: Tx, facts: [Fact], note: Note) -> Int {
  var entries = access.entries(db, user, user.id)
  for fact in facts {
    invariant every key: (Text, Int) {
      db.entries.row(key) == (old db).entries.row(key)
        or (db.entries.row(key) is some(stored)
          and stored.read(private_rows.read_as(stored.owner)) is some(added)
          and added.made_at == tx.now
          and added.number == key.1)
    }

    entry = Entry { number: entries.size + 1, made_at: tx.now, fact, note }
    db.entries.insert((tx.user_id, entry.number), Private(tx.user_id, entry))
    entries.push(entry)
  }

  checks.check(entries)
  entries.size
}
