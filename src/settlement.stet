// What was lost, out of all that was aboard, and what's due for it.
import codec
import json { Json }
import sha256
import ../share/lost_lot { Holder, LatestCeiling, LostLot }
import ../share/valuing { Tally }
import ./cases { Case, Ruling, Step }
import ./rebuild { Line, Loss }
import ./register { Lot }
import ./report

// A loss that's open or closed, and not dropped. If it has been closed with a settlement, that's
// `fixed`, and it holds the counts in it. Otherwise it holds nothing.
pub data LiveLoss { number: Int, loss: Loss, fixed: Settlement? }

fn LiveLoss.count(self, gear: Int) -> Int { @fixed?.lines.get(gear)?.settled.count else 0 }

// `lines` are by their gear, and `total` is their sum.
pub data Settlement { lines: Map<Int, LostLot>, total: Int, deductible: Int, due: Int }

// The rules in NOTES.md. They're kept apart from the code that they check.
pub spec fn Settlement.is_of(
  self,
  lots: Map<Int, Lot>,
  case: Case,
  declared: [Line],
  steps: [Step],
  others: [LiveLoss],
) -> Bool {
  (every gear, lot in lots { @lines.has(gear) == (lost_there(lot, case.loss) != 0) })
    and (every gear, line in @lines {
      lots.get(gear) is some(lot)
        and is_right_line(line, gear, lot, case.loss, declared, steps, others)
    })
    and @total == @lines.values().sum(line => line.settled.value)
    and @deductible == case.deductible
    and @due == (if @total > @deductible { @total - @deductible } else { 0 })
}

spec fn is_right_line(
  line: LostLot,
  gear: Int,
  lot: Lot,
  loss: Loss,
  declared: [Line],
  steps: [Step],
  others: [LiveLoss],
) -> Bool {
  line.gear == gear
    and line.written_off == lost_there(lot, loss)
    and settles_nothing_twice(line, lot, loss, others)
    and are_its_holders(line.holders, gear, lot, others)
    and settles_the_least(
      line,
      lot,
      as_agreed(gear, declared, steps),
      cases.latest_ceiling(steps, gear),
      others,
    )
}

// The harm that mustn't happen. Together with any group of the other losses, this one never has
// more of the lot than is written off from their own boats on their own days.
pub spec fn settles_nothing_twice(line: LostLot, lot: Lot, loss: Loss, others: [LiveLoss]) -> Bool {
  line.settled.count <= 0 or every group: [Int] {
    line.settled.count
        + others.sum(it => if group.has(it.number) { held(it, line.gear) } else { 0 })
      <= lost_there(lot, loss)
        + others.sum(it => if group.has(it.number) { lost_there(lot, it.loss) } else { 0 })
  }
}

// Whether these are just the losses that hold some of the lot back, each with how many.
spec fn are_its_holders(holders: [Holder], gear: Int, lot: Lot, others: [LiveLoss]) -> Bool {
  (every other in others {
    held_back(other, gear, lot) == 0 or holders.any(it => it.number == other.number)
  })
    and every it in holders {
      it.count > 0 and any other in others {
        (it.number, it.day, it.count) == (other.number, other.loss.day, held_back(other, gear, lot))
      }
    }
}

spec fn settles_the_least(
  line: LostLot,
  lot: Lot,
  agreed: Tally,
  ceiling: Int?,
  others: [LiveLoss],
) -> Bool {
  left = max(0, line.written_off - others.sum(other => held_back(other, line.gear, lot)))
  count = line.settled.count
  (count <= line.written_off
      and count <= agreed.count
      and count <= left
      and count <= (ceiling else count))
    and (count == line.written_off or count == agreed.count or count == left or ceiling == count)
    and (line.settled.price, line.settled.percent) == (agreed.price, agreed.percent)
    and line.settled.value == (count * agreed.price * agreed.percent + 50) / 100
}

pub spec fn lost_there(lot: Lot, loss: Loss) -> Int {
  lot.moves.sum(move => {
    if move.from == :aboard(loss.boat) and move.to is :lost and move.day == loss.day {
      Int(move.count)
    } else {
      0
    }
  })
}

spec fn held(other: LiveLoss, gear: Int) -> Int {
  other.fixed?.lines.get(gear)?.settled.count else 0
}

spec fn held_back(other: LiveLoss, gear: Int, lot: Lot) -> Int {
  max(0, held(other, gear) - lost_there(lot, other.loss))
}

pub spec fn as_agreed(gear: Int, declared: [Line], steps: [Step]) -> Tally {
  line = match cases.latest_ruling(steps, gear) {
    some(ruling) if ruling.counted is some(counted) => return counted
    some(ruling) if ruling.is_accepted => ruling.line
    else => declared.first_where(it => it.gear == gear)
  }

  Tally {
    count: line?.count else 0,
    price: line?.price else 0,
    percent: line?.percent else 0,
    value: line?.value else 0,
  }
}

// `lots` are as all the entries have them.
pub fn Settlement.of(
  lots: Map<Int, Lot>,
  case: Case,
  declared: [Line],
  steps: [Step],
  others: [LiveLoss],
) -> Settlement {
  claim result.is_of(lots, case, declared, steps, others)

  (declared_lots, rulings) = (report.by_lot(declared), cases.rulings(steps))
  ceilings = cases.ceilings(steps)
  var lines = Map<Int, LostLot>()
  for gear, lot in lots {
    invariant every number, other in lots {
      lines.has(number) == (not _rest.has(number) and lost_there(other, case.loss) != 0)
    }

    invariant every number, line in lines {
      lots.get(number) is some(other)
        and is_right_line(line, number, other, case.loss, declared, steps, others)
    }

    if count_written_off(lot, case.loss) == 0 { continue }
    agreed = agreed_on(declared_lots.get(gear), rulings.get(gear))
    prove agreed == as_agreed(gear, declared, steps)
    lines[gear] = line_for(gear, lot, case.loss, agreed, ceilings.get(gear), others)
  }

  total = lines.values().sum(line => line.settled.value)
  Settlement { lines, total, deductible: case.deductible, due: max(0, total - case.deductible) }
}

fn line_for(
  gear: Int,
  lot: Lot,
  loss: Loss,
  agreed: Tally,
  ceiling: LatestCeiling?,
  others: [LiveLoss],
) -> LostLot {
  claim result.gear == gear and result.written_off == lost_there(lot, loss)
  claim settles_the_least(result, lot, agreed, ceiling?.count, others)
  claim settles_nothing_twice(result, lot, loss, others)
  claim are_its_holders(result.holders, gear, lot, others)

  written_off = count_written_off(lot, loss)
  holders = holders_of(gear, lot, others)
  unheld = max(0, written_off - holders.sum(holder => holder.count))
  count = min(min(unheld, agreed.count), ceiling?.count else unheld)
  LostLot {
    gear,
    name: lot.gear.name,
    written_off,
    aboard: agreed.count,
    lost_in_all: none,
    holders,
    unheld,
    ceiling,
    settled: agreed.with_count(count),
  }
}

pub spec fn Settlement.has_the_write_offs(self, lots: Map<Int, Lot>, loss: Loss) -> Bool {
  (every gear, _ in @lines { lots.has(gear) }) and every gear, lot in lots {
    lost_there(lot, loss) == (@lines.get(gear)?.written_off else 0)
  }
}

// Whether any lot's number written off there that day is no longer the one that this has.
pub fn Settlement.have_write_offs_changed(self, lots: Map<Int, Lot>, loss: Loss) -> Bool {
  claim result == not @has_the_write_offs(lots, loss)

  @lines.any((gear, _) => not lots.has(gear))
    or lots.any(
      (gear, lot) => count_written_off(lot, loss) != (@lines.get(gear)?.written_off else 0)
    )
}

Settlement is Json

// Stands for a settlement in a request, which a long one wouldn't fit in.
pub fn Settlement.fingerprint(self) -> Text { codec.hex(sha256.sha256(json.encode(self))) }

fn count_written_off(lot: Lot, loss: Loss) -> Int {
  claim result == lost_there(lot, loss)

  lot.moves.sum(move => if loss.took(move) { Int(move.count) } else { 0 })
}

fn holders_of(gear: Int, lot: Lot, others: [LiveLoss]) -> List<Holder> {
  claim are_its_holders(result, gear, lot, others)
  claim result.sum(it => it.count) == others.sum(other => held_back(other, gear, lot))

  write_offs = Lot { gear: lot.gear, moves: lot.moves.filter(move => move.to is :lost) }
  prove every other in others {
    lost_there(write_offs, other.loss) == lost_there(lot, other.loss)
  }

  others
    .map(other => Holder {
      number: other.number,
      day: other.loss.day,
      count: other.count(gear) - count_written_off(write_offs, other.loss),
    })
    .filter(holder => holder.count > 0)
}

// A lot as the agreed total has it.
fn agreed_on(declared: Line?, latest: Ruling?) -> Tally {
  if latest?.counted is some(counted) { return counted }
  agreed = if latest is some(ruling) and ruling.is_accepted { ruling.line } else { declared }
  line = agreed else return Tally { count: 0, price: 0, percent: 0, value: 0 }
  Tally { count: line.count, price: line.price, percent: line.percent, value: line.value }
}
