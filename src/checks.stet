// Refuses a register that couldn't be true. A late entry changes every day that follows it, so the
// whole history is checked, and not just today.
import calls
import unicode
import ../share/gear { Gear, Move, Place }
import ../share/words
import ./norway
import ./register { Entry, Fact, Lot, Register }

pub fn check(entries: [Entry]) {
  for entry in entries { check_not_ahead(entry) }
  check_subjects(entries)
  register = Register.of(entries)
  check_boats(register)
  for _, lot in register.lots {
    check_listing(register, lot.gear)
    for move in lot.moves { check_move(register, lot.gear, move) }
    check_never_short(register, lot)
  }
}

fn check_not_ahead(entry: Entry) {
  if entry.fact.day() is some(day) and day > norway.day_of(entry.made_at) {
    fail calls.invalid("{words.day(day)} hasn't come yet. Enter it once it has happened.")
  }
}

fn check_subjects(entries: [Entry]) {
  var facts = Map<Int, Fact>()
  for entry in entries {
    original = facts.get(entry.subject) else entry.fact
    if original is :move(move) and facts.get(move.gear) is not some(:gear(_)) {
      fail calls.invalid("That gear isn't in your register.")
    }

    if facts.get(entry.subject) is some(earlier) {
      if earlier is :withdrawn {
        fail calls.invalid("That has been withdrawn. Enter it afresh.")
      }

      if earlier == entry.fact { fail calls.invalid("That's what the entry says already.") }
      if not can_replace(earlier, entry.fact) {
        fail calls.invalid("A correction has to be about the same thing as the entry.")
      }
    }

    facts[entry.subject] = entry.fact
  }
}

fn can_replace(earlier: Fact, later: Fact) -> Bool {
  match (earlier, later) {
    (:boat(_), :boat(_)) | (:gear(_), :gear(_)) | (_, :withdrawn) => true
    (:move(mistaken), :move(corrected)) => mistaken.gear == corrected.gear
    else => false
  }
}

// The assessor picks a boat by its name.
fn check_boats(register: Register) {
  var names = Set<Text>()
  for _, boat in register.boats {
    name = unicode.name_key(boat.name)
    if names.has(name) {
      fail calls.invalid("You already have a boat of that name.", field: "name")
    }

    names.add(name)
  }
}

fn check_listing(register: Register, listed: Gear) {
  check_place(register, listed, listed.place)
  if not listed.place.is_kept() {
    fail calls.invalid("List gear on a boat or in the boathouse.")
  }

  if listed.since < listed.bought_on {
    fail calls.invalid("It can't have been there before it was bought.", field: "since")
  }
}

fn check_move(register: Register, listed: Gear, move: Move) {
  check_place(register, listed, move.from)
  check_place(register, listed, move.to)
  if move.from == move.to { fail calls.invalid("Choose two different places.") }
  if not move.from.is_kept() {
    fail calls.invalid("If gear that was written off has turned up, correct that entry.")
  }

  if move.day < listed.since {
    fail calls.invalid(
      "{listed.name} is listed from {words.day(listed.since)}, so it can't have moved on {words.day(move.day)}."
    )
  }
}

fn check_place(register: Register, listed: Gear, place: Place) {
  if place is :aboard(boat) and not register.boats.has(boat) {
    fail calls.invalid("That would leave {listed.name} on a boat that isn't in your register.")
  }
}

// Entries don't say at what time gear moved, so the counts are tested at the end of each day.
fn check_never_short(register: Register, lot: Lot) {
  var counts = Map<Place, Int>()
  counts[lot.gear.place] = lot.gear.count
  moves = lot.moves.sorted_by(move => move.day)
  for i, move in moves {
    counts.get_or_insert(move.from, 0) -= move.count
    counts.get_or_insert(move.to, 0) += move.count
    if moves.get(i + 1)?.day == move.day { continue }
    for place, count in counts {
      if count >= 0 { continue }
      fail calls.invalid(
        "That doesn't add up: on {words.day(move.day)}, {register.name_of(place)} would be {-count} short of {lot.gear.name}. If another entry is wrong, correct that one first."
      )
    }
  }
}
