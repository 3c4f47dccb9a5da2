// Puts a register's entries into words. Each uses the names that boats and gear had when it was
// made, so that it reads the same for good.
import fields
import time
import ../share/gear { Place }
import ../share/words { Stamp }
import ./norway
import ./register { Entry, Fact }

// `about` is the number of the boat or the gear that it concerns. `day` is the one that it tells
// of.
pub data Wording {
  key number: Int,
  about: Int,
  made: Stamp,
  day: time.Date?,
  title: Text,
  details: Text,
  note: Text,
  corrects: Int?,
  corrected_by: Int? = none,
}

pub Wording is fields.Fields

// The name of each boat and lot, by its number.
type Names = Map<Int, Text>

// Returns one for each entry, in the same order.
pub fn describe(entries: [Entry]) -> List<Wording> {
  claim result.size == entries.size
  claim every i, entry in entries { result[i].number == entry.number }

  var names = Names(), latest = Map<Int, Entry>(), lines = List<Wording>()
  for entry in entries {
    match entry.fact {
      :boat(boat) => names[entry.subject] = boat.name
      :gear(listed) => names[entry.subject] = listed.name
      else => {}
    }

    mistaken = latest.get(entry.subject)
    lines.push(describe_one(entry, mistaken, names))
    if mistaken is some(earlier) { lines[earlier.number - 1].corrected_by = entry.number }
    latest[entry.subject] = entry
  }

  lines
}

fn describe_one(entry: Entry, mistaken: Entry?, names: Names) -> Wording {
  // A withdrawal says nothing of its own, so it goes by what it withdraws.
  fact = if entry.fact is :withdrawn { mistaken?.fact else entry.fact } else { entry.fact }
  sentence = sentence_for(fact, names)
  Wording {
    number: entry.number,
    about: if fact is :move(move) { move.gear } else { entry.subject },
    made: norway.stamp(entry.made_at),
    day: fact.day(),
    title: if entry.fact is :withdrawn { "Withdrew “{sentence}”" } else { sentence },
    details: if mistaken is some(earlier) {
      changes(earlier.fact, entry.fact, names)
    } else {
      details_of(fact)
    },
    note: entry.note,
    corrects: mistaken?.number,
  }
}

fn sentence_for(fact: Fact, names: Names) -> Text {
  match fact {
    :boat(boat) => "Added the boat {boat.name}"
    :gear(listed) => {
      preposition = if listed.place is :boathouse { "in" } else { "aboard" }
      "Listed {words.number(listed.count)} × {listed.name} {preposition} {place_name(listed.place, names)}"
    }
    :move(move) => {
      what: Text = "{words.number(move.count)} × {names.get(move.gear) else "gear"} from {place_name(move.from, names)}"
      match move.to {
        :lost => "Lost {what}"
        :sold => "Sold {what}"
        :scrapped => "Scrapped {what}"
        else => "Moved {what} to {place_name(move.to, names)}"
      }
    }
    :withdrawn => "an entry"
  }
}

fn place_name(place: Place, names: Names) -> Text {
  match place {
    :boathouse => "the boathouse"
    :aboard(boat) => names.get(boat) else "a boat"
    else => "{place}"
  }
}

fn details_of(fact: Fact) -> Text {
  match fact {
    :boat(boat) => boat.mark
    :gear(listed) => {
      serial: Text = if listed.serial.is_blank() { "" } else { ", marked {listed.serial}" }
      "{listed.kind.label}, {words.kroner(listed.price)} each, bought {words.day(listed.bought_on)}{serial}"
    }
    else => ""
  }
}

// Says what a correction changed, as in "Price each: 500 kr → 650 kr".
fn changes(mistaken: Fact, corrected: Fact, names: Names) -> Text {
  before = particulars(mistaken, names)
  var changed = List<Text>()
  for i, (label, value) in particulars(corrected, names) {
    if before.get(i) is some((_, was)) and was != value { changed.push("{label}: {was} → {value}") }
  }

  changed.join("; ")
}

fn particulars(fact: Fact, names: Names) -> List<(Text, Text)> {
  match fact {
    :boat(boat) => [("Name", boat.name), ("Mark", or_none(boat.mark))]
    :gear(listed) => [
      ("Name", listed.name),
      ("Kind", Text(listed.kind.label)),
      ("Marking", or_none(listed.serial)),
      ("How many", words.number(listed.count)),
      ("Price each", words.kroner(listed.price)),
      ("Bought", words.day(listed.bought_on)),
      ("Where", place_name(listed.place, names)),
      ("There since", words.day(listed.since)),
    ]
    :move(move) => [
      ("How many", words.number(move.count)),
      ("From", place_name(move.from, names)),
      ("To", place_name(move.to, names)),
      ("Day", words.day(move.day)),
    ]
    :withdrawn => []
  }
}

fn or_none(marking: Str) -> Text {
  if marking.is_blank() { "none" } else { marking }
}
