// A skipper's register is a list of entries, to which they can only add.
import ../share/gear { Boat }

pub type Fact = boat(Boat)

// A register's entries are numbered from 1, and a boat is known by the number of its entry.
pub data Entry { number: Int, made_at: Moment, fact: Fact }
