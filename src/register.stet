// A skipper's register is a list of entries, to which they can only add. This works out what a list
// of entries comes to.
import time
import ../share/gear { Boat, Gear, Move, Note, Place }

pub type Fact = boat(Boat) | gear(Gear) | move(Move) | withdrawn

// A register's entries are numbered from 1. A boat, a lot of gear or a move is a subject, and is
// known by the number of its first entry. A later entry on the same subject is a correction.
pub data Entry { number: Int, subject: Int, made_at: Moment, fact: Fact, note: Note }

pub spec fn is_numbered(entries: [Entry]) -> Bool {
  every i, entry in entries { entry.number == i + 1 }
}

// Gear that was listed together, and each time that some of it was moved.
pub data Lot { gear: Gear, moves: List<Move> = [] }

pub data Register { boats: Map<Int, Boat> = Map(), lots: Map<Int, Lot> = Map() }

// A register's entries with what they come to, for working that out once and using it many times.
pub type Ledger {
  pub readonly entries: List<Entry>,
  pub readonly boats: Map<Int, Boat>,
  pub readonly moves: Map<Int, Move>,
  pub readonly lots: Map<Int, Lot>,
  pub readonly listings: Map<Int, Gear>,
}
  claim latest_entries(@entries) returns _
  claim all_boats(@entries) returns _ and identical(@boats, all_boats(@entries))
  claim latest_moves(@entries) returns _ and identical(@moves, latest_moves(@entries))
  claim Register.of(@entries) returns _ and identical(@lots, Register.of(@entries).lots)
  claim all_gear(@entries) returns _ and identical(@listings, all_gear(@entries))

pub fn Ledger.of(take entries: List<Entry>) -> Ledger {
  claim identical(result.entries, entries)

  (boats, moves) = (all_boats(entries), latest_moves(entries))
  (lots, listings) = (Register.of(entries).lots, all_gear(entries))
  Ledger { entries, boats, moves, lots, listings }
}

// The day that a fact tells of, which may be long before its entry was made.
pub fn Fact.day(self) -> time.Date? {
  match self {
    :gear(listed) => listed.since
    :move(move) => move.day
    else => none
  }
}

// The latest entry on each subject, in the order that the subjects were first entered. They're
// borrowed and not copied, since this runs for every row in the list of losses.
pub fn latest_entries(entries: [Entry]) -> Map<Int, read Entry> {
  claim every subject: Int {
    result.get(subject) == entries.last_where(entry => entry.subject == subject)
  }

  // A lot only gets the moves that follow it, so a correction mustn't take it out of its turn.
  claim result.entry_list().map(item => item.key) == subjects_in(entries)

  var latest = Map<Int, read Entry>()
  for entry in entries { latest[entry.subject] = entry }
  latest
}

spec fn subjects_in(entries: [Entry]) -> [Int] {
  last = entries.last() else return []
  earlier = subjects_in(entries[..entries.size - 1])
  if earlier.has(last.subject) { earlier } else { earlier + [last.subject] }
}

// Each move as it was last corrected, unless the move itself has been withdrawn.
fn latest_moves(entries: [Entry]) -> Map<Int, Move> {
  claim every subject, move in result { latest_entries(entries).get(subject)?.fact == :move(move) }
  claim every subject, entry in latest_entries(entries) {
    if entry.fact is :move(_) { result.has(subject) }
  }

  var moves = Map<Int, Move>()
  for subject, entry in latest_entries(entries) {
    if entry.fact is :move(move) { moves[subject] = move }
  }

  moves
}

// Gear that has been withdrawn takes its moves with it.
pub fn Register.of(entries: [Entry]) -> Register {
  // A lot is what its latest entry says, so a correction replaces it and a withdrawal ends it.
  spec facts = latest_entries(entries)
  claim every number, lot in result.lots { facts.get(number)?.fact == :gear(lot.gear) }
  claim every number, entry in facts {
    if entry.fact is :gear(_) { result.lots.has(number) }
  }

  // It has each move of its own that was first entered after it, once, as last corrected.
  claim every at, item in facts.entry_list() {
    if result.lots.get(item.key) is some(lot) {
      lot.moves == moves_of(item.key, facts.entry_list()[at..])
    }
  }

  var register = Register {}
  latest = latest_entries(entries)
  spec all = latest.entry_list()
  for subject, entry in latest {
    invariant every at in 0..all.size {
      if register.lots.get(all[at].key) is some(lot) {
        at < all.size - _rest.size()
          and lot.moves == moves_of(all[at].key, all[at..all.size - _rest.size()])
      }
    }

    match entry.fact {
      :boat(boat) => register.boats[subject] = boat
      :gear(listed) => register.lots[subject] = Lot { gear: listed }
      :move(move) => if edit register.lots.get(move.gear) is some(lot) { lot.moves.push(move) }
      :withdrawn => {}
    }
  }

  register
}

spec fn moves_of(number: Int, items: [MapEntry<Int, read Entry>]) -> [Move] {
  items.flat_map(item => if item.value.fact is :move(move) and move.gear == number {
    [move]
  } else {
    []
  })
}

// Each boat as it was last described, even if it has since been withdrawn.
pub fn all_boats(entries: [Entry]) -> Map<Int, Boat> {
  claim every number: Int {
    result.has(number) == entries.any(entry => entry.subject == number and entry.fact is :boat(_))
  }

  var boats = Map<Int, Boat>()
  for entry in entries {
    if entry.fact is :boat(boat) { boats[entry.subject] = boat }
  }

  boats
}

// The same for gear.
pub fn all_gear(entries: [Entry]) -> Map<Int, Gear> {
  claim every entry in entries {
    if entry.fact is :gear(_) { result.has(entry.subject) }
  }

  var lots = Map<Int, Gear>()
  for entry in entries {
    if entry.fact is :gear(listed) { lots[entry.subject] = listed }
  }

  lots
}

// How many were at a place when the day ended.
pub fn Lot.count_at(self, place: Place, day: time.Date) -> Int {
  listed: Int = if @gear.place == place and @gear.since <= day { @gear.count } else { 0 }
  arrived =
    @moves.sum(move => if move.to == place and move.day <= day { Int(move.count) } else { 0 })
  left =
    @moves.sum(move => if move.from == place and move.day <= day { Int(move.count) } else { 0 })
  listed + arrived - left
}

// Names a place as a sentence would, as in "from the boathouse to Havørn".
pub fn Register.name_of(self, place: Place) -> Text {
  match place {
    :boathouse => "the boathouse"
    :aboard(boat) => @boats.get(boat)?.name else "boat {boat}"
    else => "{place}"
  }
}
