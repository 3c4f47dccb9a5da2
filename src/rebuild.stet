// Rebuilds what a boat carried on the day of a loss, and what it was worth.
//
// Each entry has two dates: the day that it tells of, which the skipper chooses, and the stamp,
// which they can't. The stamp decides whether it was declared, and the day decides where gear was.
import fields
import time
import ../share/gear { Gear, Kind, Move }
import ../share/valuing { Rates, Tally }
import ./register { Entry, Lot, Register }

// What was entered before `cutoff` is declared. Once a loss is recorded, `last_entry` is the
// register's last at that time, so that not even a clock that's set back can add to it.
pub data Loss {
  boat: Int,
  day: time.Date,
  time_of_day: time.TimeOfDay?,
  cutoff: Moment,
  rates: Rates,
  last_entry: Int? = none,
}

// The part of a lot that was aboard.
pub data Line {
  key gear: Int,
  name: Text,
  kind: Kind,
  serial: Text,
  count: Int,
  price: Int,
  bought_on: time.Date,
  years: Int,
  percent: Int,
  value: Int,
}

pub Line is fields.Fields

pub fn Loss.tally(self, listed: Gear, count: Int) -> Tally {
  worth = @rates.value(listed, count, @day)
  Tally { count, price: listed.price, percent: worth.percent, value: worth.value }
}

pub fn Loss.is_late(self, entry: Entry) -> Bool {
  entry.made_at >= @cutoff or (@last_entry is some(last) and entry.number > last)
}

pub fn declared_entries(entries: [Entry], loss: Loss) -> List<Entry> {
  claim every entry in result { entry.made_at < loss.cutoff }
  claim every entry in result {
    entries.has(entry) and entry.number <= (loss.last_entry else entry.number)
  }

  // Nothing that a skipper entered in time is left out.
  claim every entry in entries {
    if entry.made_at < loss.cutoff and entry.number <= (loss.last_entry else entry.number) {
      result.has(entry)
    }
  }

  entries.filter(entry => not loss.is_late(entry))
}

// What had been declared before the loss.
pub fn declared(entries: [Entry], loss: Loss) -> List<Line> {
  claim result == aboard(
    entries.filter(
      entry => entry.made_at < loss.cutoff and entry.number <= (loss.last_entry else entry.number)
    ),
    loss,
  )

  // The late entries are the last ones, unless the clock was set back, so the rest needn't be
  // copied.
  count = entries.find_where(entry => loss.is_late(entry)) else entries.size
  if entries[count..].all(entry => loss.is_late(entry)) { return aboard(entries[..count], loss) }
  aboard(declared_entries(entries, loss), loss)
}

// What was aboard, if all of these entries are true.
pub fn aboard(entries: [Entry], loss: Loss) -> List<Line> {
  claim every line in result {
    any entry in entries { entry.subject == line.gear and entry.fact is :gear(_) }
  }

  claim result == lines_of(Register.of(entries).lots, loss)

  lines_of(Register.of(entries).lots, loss)
}

// Each lot that was aboard has just one line, and no other lot has any.
pub fn lines_of(lots: Map<Int, Lot>, loss: Loss) -> List<Line> {
  claim every line in result {
    lots.get(line.gear) is some(lot) and line.is_right_for(lot, loss)
  }

  claim every line in result { result.first_where(it => it.gear == line.gear) == line }
  claim every number, lot in lots {
    result.count(line => line.gear == number)
      == (if how_many_aboard(lot, loss) > 0 { 1 } else { 0 })
  }

  var lines = List<Line>()
  for number, lot in lots {
    invariant every line in lines { lots.has(line.gear) and not _rest.has(line.gear) }
    invariant every gear, other in lots {
      lines.count(line => line.gear == gear)
        == (if not _rest.has(gear) and how_many_aboard(other, loss) > 0 { 1 } else { 0 })
    }

    count = count_aboard(lot, loss)
    if count <= 0 { continue }
    listed = lot.gear
    worth = loss.rates.value(listed, count, loss.day)
    lines.push(Line {
      gear: number,
      name: listed.name,
      kind: listed.kind,
      serial: listed.serial,
      count,
      price: listed.price,
      bought_on: listed.bought_on,
      years: worth.years,
      percent: worth.percent,
      value: worth.value,
    })
  }

  lines
}

spec fn Line.is_right_for(self, lot: Lot, loss: Loss) -> Bool {
  listed = lot.gear
  worth = loss.rates.value(listed, @count, loss.day)
  @count == how_many_aboard(lot, loss)
    and (@name, @kind, @serial) == (listed.name, listed.kind, listed.serial)
    and (@price, @bought_on) == (listed.price, listed.bought_on)
    and (@years, @percent, @value) == (worth.years, worth.percent, worth.value)
}

// The rule in NOTES.md, a move at a time. It's kept apart from the code that it checks.
spec fn how_many_aboard(lot: Lot, loss: Loss) -> Int {
  is_listed_aboard = lot.gear.place == :aboard(loss.boat) and lot.gear.since <= loss.day
  (if is_listed_aboard { lot.gear.count } else { 0 }) + lot.moves.sum(move => effect(move, loss))
}

spec fn effect(move: Move, loss: Loss) -> Int {
  if move.day > loss.day { return 0 }
  is_lost_that_day = move.day == loss.day and move.to is :lost
  (if move.to == :aboard(loss.boat) { move.count } else { 0 })
    - (if move.from == :aboard(loss.boat) and not is_lost_that_day { move.count } else { 0 })
}

// Gear that was lost that day was aboard that day. Otherwise, writing it off would make it seem
// never to have been there.
fn count_aboard(lot: Lot, loss: Loss) -> Int {
  claim result == how_many_aboard(lot, loss)

  lost = lot.moves.filter(move => loss.took(move)).sum(move => Int(move.count))
  lot.count_at(:aboard(loss.boat), loss.day) + lost
}

// How many of a lot the skipper had that day, wherever they were.
pub fn count_owned(lot: Lot, day: time.Date) -> Int {
  claim result == how_many_owned(lot, day)
  claim result <= lot.gear.count

  if lot.gear.since > day { return 0 }
  written_off = lot.moves.filter(move => move.day < day and not move.to.is_kept())
  lot.gear.count - written_off.sum(move => Int(move.count))
}

// The rule in NOTES.md. It's kept apart from the code that it checks.
pub spec fn how_many_owned(lot: Lot, day: time.Date) -> Int {
  if day < lot.gear.since { return 0 }
  lot.gear.count - lot.moves.sum(move => {
    if move.to is :lost | :sold | :scrapped and move.day < day { Int(move.count) } else { 0 }
  })
}

// Whether this move writes gear off as lost from that boat on that day.
pub fn Loss.took(self, move: Move) -> Bool {
  move.to is :lost and move.from == :aboard(@boat) and move.day == @day
}

// Whether it matters if this move came before the loss or after it. A move has no time to tell by.
pub fn Loss.is_unsure_of(self, move: Move) -> Bool {
  move.day == @day
    and (move.to == :aboard(@boat) or move.from == :aboard(@boat))
    and not @took(move)
}

pub fn total(lines: [Line]) -> Int { lines.sum(line => line.value) }

// The register had `count` entries at some time, and all the rest came after the loss. Whatever
// those say, the same gear was declared at the same value.
pub proof fn later_entries_change_nothing(entries: [Entry], count: Size, loss: Loss) {
  require count <= entries.size
  require every entry in entries[count..] {
    entry.made_at >= loss.cutoff or (loss.last_entry is some(last) and entry.number > last)
  }

  claim declared(entries, loss) == declared(entries[..count], loss)
  claim total(declared(entries, loss)) == total(declared(entries[..count], loss))
}
