// Refuses a register that couldn't be true, or is too large to show. A late entry changes every day
// that follows it, so the whole history is checked, and not just today.
import calls
import time
import unicode
import ../share/gear { Gear, Move, Place }
import ../share/words
import ./norway
import ./register { Entry, Fact, Lot, Register }
import ./room

pub fn check(entries: [Entry]) {
  claim if succeeds {
    every entry in entries { not is_ahead(entry) }
  }

  // No place ends any day with fewer than none of a lot.
  claim if succeeds {
    every _, lot in Register.of(entries).lots { is_never_short(lot) }
  }

  for i, entry in entries {
    invariant every earlier in entries[..i] { not is_ahead(earlier) }

    check_not_ahead(entry)
  }

  check_subjects(entries)
  room.check_register(entries)
  register = Register.of(entries)
  check_boats(register)
  for _, lot in register.lots {
    check_listing(register, lot.gear)
    for move in lot.moves { check_move(register, lot.gear, move) }
    check_never_short(register, lot)
  }
}

spec fn is_ahead(entry: Entry) -> Bool {
  opaque
  match entry.fact {
    :gear(listed) => listed.since > norway.day_of(entry.made_at)
    :move(move) => move.day > norway.day_of(entry.made_at)
    :boat(_) | :withdrawn => false
  }
}

spec fn is_never_short(lot: Lot) -> Bool {
  opaque
  every place: Place, day: time.Date { lot.count_at(place, day) >= 0 }
}

fn check_not_ahead(entry: Entry) {
  claim fails == is_ahead(entry)

  if entry.fact.day() is some(day) and day > norway.day_of(entry.made_at) {
    fail calls.invalid("{words.day(day)} hasn't come yet. Enter it once it has happened.")
  }
}

fn check_subjects(entries: [Entry]) {
  var facts = Map<Int, Fact>()
  for entry in entries {
    original = facts.get(entry.subject) else entry.fact
    if original is :move(move) and facts.get(move.gear) is not some(:gear(_)) {
      fail calls.invalid("That gear isn't in your register.")
    }

    if facts.get(entry.subject) is some(earlier) {
      if earlier is :withdrawn {
        fail calls.invalid("That has been withdrawn. Enter it afresh.")
      }

      if earlier == entry.fact { fail calls.invalid("That's what the entry says already.") }
      if not can_replace(earlier, entry.fact) {
        fail calls.invalid("A correction has to be about the same thing as the entry.")
      }
    }

    facts[entry.subject] = entry.fact
  }
}

fn can_replace(earlier: Fact, later: Fact) -> Bool {
  match (earlier, later) {
    (:boat(_), :boat(_)) | (:gear(_), :gear(_)) | (_, :withdrawn) => true
    (:move(mistaken), :move(corrected)) => mistaken.gear == corrected.gear
    else => false
  }
}

// The assessor picks a boat by its name.
fn check_boats(register: Register) {
  var names = Set<Text>()
  for _, boat in register.boats {
    name = unicode.name_key(boat.name)
    if names.has(name) {
      fail calls.invalid("You already have a boat of that name.", field: "name")
    }

    names.add(name)
  }
}

fn check_listing(register: Register, listed: Gear) {
  check_place(register, listed, listed.place)
  if not listed.place.is_kept() {
    fail calls.invalid("List gear on a boat or in the boathouse.")
  }

  if listed.since < listed.bought_on {
    fail calls.invalid("It can't have been there before it was bought.", field: "since")
  }
}

fn check_move(register: Register, listed: Gear, move: Move) {
  claim if succeeds { move.day >= listed.since }

  check_place(register, listed, move.from)
  check_place(register, listed, move.to)
  if move.from == move.to { fail calls.invalid("Choose two different places.") }
  if not move.from.is_kept() {
    fail calls.invalid("If gear that was written off has turned up, correct that entry.")
  }

  if move.day < listed.since {
    fail calls.invalid(
      "{listed.name} is listed from {words.day(listed.since)}, so it can't have moved on {words.day(move.day)}."
    )
  }
}

fn check_place(register: Register, listed: Gear, place: Place) {
  if place is :aboard(boat) and not register.boats.has(boat) {
    fail calls.invalid("That would leave {listed.name} on a boat that isn't in your register.")
  }
}

// Entries don't say at what time gear moved, so the counts are tested at the end of each day.
fn check_never_short(register: Register, lot: Lot) {
  proved require every move in lot.moves { move.day >= lot.gear.since }
  claim if succeeds { is_never_short(lot) }

  var counts = Map<Place, Int>()
  counts[lot.gear.place] = lot.gear.count
  moves = lot.moves.sorted_by(move => move.day)
  for i, move in moves {
    invariant every place: Place {
      (counts.get(place) else 0) == count_after(lot.gear, moves[..i], place)
    }

    invariant every n in 0..=i, place: Place {
      if ends_a_day(moves, n) { count_after(lot.gear, moves[..n], place) >= 0 }
    }

    counts.get_or_insert(move.from, 0) -= move.count
    counts.get_or_insert(move.to, 0) += move.count
    if moves.get(i + 1)?.day == move.day { continue }
    for place, count in counts {
      if count >= 0 { continue }
      fail calls.invalid(
        "That doesn't add up: on {words.day(move.day)}, {register.name_of(place)} would be {-count} short of {lot.gear.name}. If another entry is wrong, correct that one first."
      )
    }

    prove every place: Place { (counts.get(place) else 0) >= 0 }
    prove every place: Place { count_after(lot.gear, moves[..i + 1], place) >= 0 }
  }

  prove every place: Place, day: time.Date { lot.count_at(place, day) >= 0 } by {
    days_end_with_a_move(lot, moves, place, day)
  }
}

// ## The proof of check_never_short

spec fn count_after(listed: Gear, moves: [Move], place: Place) -> Int {
  (if listed.place == place { listed.count } else { 0 }) + moves.sum(move => gain(move, place))
}

spec fn gain(move: Move, place: Place) -> Int {
  (if move.to == place { move.count } else { 0 })
    - (if move.from == place { move.count } else { 0 })
}

spec fn ends_a_day(moves: [Move], n: Int) -> Bool {
  n == 0 or n == moves.size or moves[n - 1].day != moves[n].day
}

// A place's count on any day is its count after the last move up to then, where it was tested.
proof fn days_end_with_a_move(lot: Lot, moves: [Move], place: Place, day: time.Date) {
  require is_permutation(moves, lot.moves)
  require every i in 0..moves.size {
    every j in 0..i { moves[j].day <= moves[i].day }
  }

  require every move in lot.moves { move.day >= lot.gear.since }
  require every n in 0..=moves.size {
    if ends_a_day(moves, n) { count_after(lot.gear, moves[..n], place) >= 0 }
  }

  claim lot.count_at(place, day) >= 0

  n = moves.find_where(move => move.day > day) else moves.size
  prove ends_a_day(moves, n)
  prove every move in moves[..n] { move.day <= day }
  prove every move in moves[n..] { move.day > day }
  prove moves.sum(move => if move.day <= day { gain(move, place) } else { 0 })
    == moves[..n].sum(move => gain(move, place))
  prove lot.moves.sum(move => if move.day <= day { gain(move, place) } else { 0 })
    == lot.moves.sum(move => if move.to == place and move.day <= day { Int(move.count) } else { 0 })
      - lot.moves.sum(move => if move.from == place and move.day <= day {
        Int(move.count)
      } else {
        0
      })
}
