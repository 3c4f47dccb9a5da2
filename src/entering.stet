// What a skipper adds to their own register.
import server/backend { Tx }
import server/private_rows { Private }
import ../share/gear { Boat }
import ./register { Entry }
import ./state { State }

// Returns the boat's number.
export mutation add_boat(edit db: State, edit tx: Tx, boat: Boat) -> Int {
  number = db.entries.count_under(tx.user_id) + 1
  entry = Entry { number, made_at: tx.now, fact: :boat(boat) }
  db.entries.insert((tx.user_id, number), Private(tx.user_id, entry))
  number
}
