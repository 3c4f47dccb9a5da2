// What was lost, out of all that was aboard, and what's due for it.
import codec
import fields
import json { Json }
import sha256
import time
import ./cases { Case, Limit, Ruling, Step }
import ./rebuild { Line, Loss, Tally }
import ./register { Lot }
import ./report

// What another of the skipper's losses was closed with. It holds those counts.
pub data Hold { number: Int, loss: Loss, fixed: Settlement? }

fn Hold.count(self, gear: Int) -> Int { @fixed?.lines.get(gear)?.settled.count else 0 }

// Another loss, and how many of one lot it holds.
pub data Holder { key number: Int, day: time.Date, count: Int }

// A lot that's written off as lost from the boat that day, and how much of it is settled.
pub data LostLot {
  key gear: Int,
  name: Text,
  written_off: Int,
  aboard: Int,       // its count in the agreed total
  lost_in_all: Int,  // written off as lost, anywhere on any day
  holders: List<Holder>,
  unheld: Int,  // what they have left of those
  ceiling: Limit?,
  settled: Tally,
}

pub LostLot is fields.Fields

// `lines` are by their gear, and `total` is their sum.
pub data Settlement { lines: Map<Int, LostLot>, total: Int, deductible: Int, due: Int }

// The rules in NOTES.md. They're kept apart from the code that they check.
pub spec fn Settlement.is_of(
  self,
  lots: Map<Int, Lot>,
  case: Case,
  declared: [Line],
  steps: [Step],
  others: [Hold],
) -> Bool {
  (every gear, lot in lots { @lines.has(gear) == (lost_there(lot, case.loss) != 0) })
    and (every gear, line in @lines {
      lots.get(gear) is some(lot) and line.is_of(gear, lot, case.loss, declared, steps, others)
    })
    and @total == @lines.values().sum(line => line.settled.value)
    and @deductible == case.deductible
    and @due == (if @total > @deductible { @total - @deductible } else { 0 })
}

spec fn LostLot.is_of(
  self,
  gear: Int,
  lot: Lot,
  loss: Loss,
  declared: [Line],
  steps: [Step],
  others: [Hold],
) -> Bool {
  @gear == gear
    and @written_off == lost_there(lot, loss)
    and @settles_nothing_twice(lot, loss, others)
    and @settles_the_least(
      lot,
      as_agreed(gear, declared, steps),
      cases.latest_ceiling(steps, gear),
      others,
    )
}

// The harm that mustn't happen. Together with any group of the other losses, this one never has
// more of the lot than is written off from their own boats on their own days.
pub spec fn LostLot.settles_nothing_twice(self, lot: Lot, loss: Loss, others: [Hold]) -> Bool {
  @settled.count <= 0 or every group: [Int] {
    @settled.count + others.sum(it => if group.has(it.number) { held(it, @gear) } else { 0 })
      <= lost_there(lot, loss)
        + others.sum(it => if group.has(it.number) { lost_there(lot, it.loss) } else { 0 })
  }
}

spec fn LostLot.settles_the_least(
  self,
  lot: Lot,
  agreed: Tally,
  ceiling: Int?,
  others: [Hold],
) -> Bool {
  (count, left) = (@settled.count, max(0, lost_anywhere(lot) - held_by(others, @gear)))
  (count <= @written_off
      and count <= agreed.count
      and count <= left
      and count <= (ceiling else count))
    and (count == @written_off or count == agreed.count or count == left or ceiling == count)
    and (@settled.price, @settled.percent) == (agreed.price, agreed.percent)
    and @settled.value == (count * agreed.price * agreed.percent + 50) / 100
}

pub spec fn lost_there(lot: Lot, loss: Loss) -> Int {
  lot.moves.sum(move => {
    if move.from == :aboard(loss.boat) and move.to is :lost and move.day == loss.day {
      Int(move.count)
    } else {
      0
    }
  })
}

pub spec fn lost_anywhere(lot: Lot) -> Int {
  lot.moves.sum(move => if move.to is :lost { Int(move.count) } else { 0 })
}

spec fn held(other: Hold, gear: Int) -> Int { other.fixed?.lines.get(gear)?.settled.count else 0 }

pub spec fn held_by(others: [Hold], gear: Int) -> Int { others.sum(other => held(other, gear)) }

pub spec fn as_agreed(gear: Int, declared: [Line], steps: [Step]) -> Tally {
  line = match cases.latest_ruling(steps, gear) {
    some(ruling) if ruling.counted is some(counted) => return counted
    some(ruling) if ruling.is_accepted => ruling.line
    else => declared.first_where(it => it.gear == gear)
  }

  Tally {
    count: line?.count else 0,
    price: line?.price else 0,
    percent: line?.percent else 0,
    value: line?.value else 0,
  }
}

// `lots` are as all the entries have them.
pub fn Settlement.of(
  lots: Map<Int, Lot>,
  case: Case,
  declared: [Line],
  steps: [Step],
  others: [Hold],
) -> Settlement {
  claim result.is_of(lots, case, declared, steps, others)

  (declared_lots, rulings) = (report.by_lot(declared), cases.rulings(steps))
  ceilings = cases.ceilings(steps)
  var lines = Map<Int, LostLot>()
  for gear, lot in lots {
    invariant every number, other in lots {
      lines.has(number) == (not _rest.has(number) and lost_there(other, case.loss) != 0)
    }

    invariant every number, line in lines {
      lots.get(number) is some(other)
        and line.is_of(number, other, case.loss, declared, steps, others)
    }

    if count_written_off(lot, case.loss) == 0 { continue }
    agreed = agreed_on(declared_lots.get(gear), rulings.get(gear))
    prove agreed == as_agreed(gear, declared, steps)
    lines[gear] = LostLot.of(gear, lot, case.loss, agreed, ceilings.get(gear), others)
  }

  total = lines.values().sum(line => line.settled.value)
  Settlement { lines, total, deductible: case.deductible, due: max(0, total - case.deductible) }
}

fn LostLot.of(
  gear: Int,
  lot: Lot,
  loss: Loss,
  agreed: Tally,
  ceiling: Limit?,
  others: [Hold],
) -> LostLot {
  claim result.gear == gear and result.written_off == lost_there(lot, loss)
  claim result.settles_the_least(lot, agreed, ceiling?.count, others)
  claim result.settles_nothing_twice(lot, loss, others)

  written_off = count_written_off(lot, loss)
  lost_in_all = lot.moves.sum(move => if move.to is :lost { Int(move.count) } else { 0 })
  unheld = max(0, lost_in_all - others.sum(other => other.count(gear)))
  count = min(min(written_off, agreed.count), min(unheld, ceiling?.count else unheld))
  LostLot {
    gear,
    name: lot.gear.name,
    written_off,
    aboard: agreed.count,
    lost_in_all,
    holders: holders_of(gear, others),
    unheld,
    ceiling,
    settled: agreed.with_count(count),
  }
}

pub spec fn Settlement.has_the_write_offs(self, lots: Map<Int, Lot>, loss: Loss) -> Bool {
  (every gear, _ in @lines { lots.has(gear) }) and every gear, lot in lots {
    lost_there(lot, loss) == (@lines.get(gear)?.written_off else 0)
  }
}

// Whether any lot's number written off there that day is no longer the one that this has.
pub fn Settlement.is_outdated(self, lots: Map<Int, Lot>, loss: Loss) -> Bool {
  claim result == not @has_the_write_offs(lots, loss)

  @lines.any((gear, _) => not lots.has(gear))
    or lots.any(
      (gear, lot) => count_written_off(lot, loss) != (@lines.get(gear)?.written_off else 0)
    )
}

Settlement is Json

// Stands for a settlement in a request, which a long one wouldn't fit in.
pub fn Settlement.fingerprint(self) -> Text { codec.hex(sha256.sha256(json.encode(self))) }

fn count_written_off(lot: Lot, loss: Loss) -> Int {
  claim result == lost_there(lot, loss)

  lot.moves.sum(move => if loss.took(move) { Int(move.count) } else { 0 })
}

fn holders_of(gear: Int, others: [Hold]) -> List<Holder> {
  others
    .map(other => Holder { number: other.number, day: other.loss.day, count: other.count(gear) })
    .filter(holder => holder.count > 0)
}

// A lot as the agreed total has it.
fn agreed_on(declared: Line?, latest: Ruling?) -> Tally {
  if latest?.counted is some(counted) { return counted }
  agreed = if latest is some(ruling) and ruling.is_accepted { ruling.line } else { declared }
  line = agreed else return Tally { count: 0, price: 0, percent: 0, value: 0 }
  Tally { count: line.count, price: line.price, percent: line.percent, value: line.value }
}
