// What was lost, out of all that was aboard, and what's due for it.
import codec
import fields
import json { Json }
import sha256
import time
import ./cases { Case, Limit, Ruling, Step }
import ./rebuild { Line, Loss, Tally }
import ./register { Lot }
import ./report

// What another of the skipper's losses was closed with. It holds those counts.
pub data Hold { number: Int, day: time.Date, fixed: Settlement? }

fn Hold.count(self, gear: Int) -> Int { @fixed?.lines.get(gear)?.settled.count else 0 }

// Another loss, and how many of one lot it holds.
pub data Holder { key number: Int, day: time.Date, count: Int }

// A lot that's written off as lost from the boat that day, and how much of it is settled.
pub data LostLot {
  key gear: Int,
  name: Text,
  written_off: Int,
  aboard: Int,       // its count in the agreed total
  lost_in_all: Int,  // written off as lost, anywhere on any day
  holders: List<Holder>,
  unheld: Int,  // what they have left of those
  ceiling: Limit?,
  settled: Tally,
}

pub LostLot is fields.Fields

// `lines` are by their gear, and `total` is their sum.
pub data Settlement { lines: Map<Int, LostLot>, total: Int, deductible: Int, due: Int }

// `lots` are as all the entries have them.
pub fn Settlement.of(
  lots: Map<Int, Lot>,
  case: Case,
  declared: [Line],
  steps: [Step],
  others: [Hold],
) -> Settlement {
  (declared_lots, rulings) = (report.by_lot(declared), cases.rulings(steps))
  ceilings = cases.ceilings(steps)
  var lines = Map<Int, LostLot>()
  for gear, lot in lots {
    written_off = count_written_off(lot, case.loss)
    if written_off == 0 { continue }
    agreed = agreed_on(declared_lots.get(gear), rulings.get(gear))
    lost_in_all = lot.moves.sum(move => if move.to is :lost { Int(move.count) } else { 0 })
    unheld = max(0, lost_in_all - others.sum(other => other.count(gear)))
    ceiling = ceilings.get(gear)
    count = min(min(written_off, agreed.count), min(unheld, ceiling?.count else unheld))
    lines[gear] = LostLot {
      gear,
      name: lot.gear.name,
      written_off,
      aboard: agreed.count,
      lost_in_all,
      holders: holders_of(gear, others),
      unheld,
      ceiling,
      settled: agreed.with_count(count),
    }
  }

  total = lines.values().sum(line => line.settled.value)
  Settlement { lines, total, deductible: case.deductible, due: max(0, total - case.deductible) }
}

// Whether any lot's number written off there that day is no longer the one that this has.
pub fn Settlement.is_outdated(self, lots: Map<Int, Lot>, loss: Loss) -> Bool {
  @lines.any((gear, _) => not lots.has(gear))
    or lots.any(
      (gear, lot) => count_written_off(lot, loss) != (@lines.get(gear)?.written_off else 0)
    )
}

Settlement is Json

// Stands for a settlement in a request, which a long one wouldn't fit in.
pub fn Settlement.fingerprint(self) -> Text { codec.hex(sha256.sha256(json.encode(self))) }

fn count_written_off(lot: Lot, loss: Loss) -> Int {
  lot.moves.sum(move => if loss.took(move) { Int(move.count) } else { 0 })
}

fn holders_of(gear: Int, others: [Hold]) -> List<Holder> {
  others
    .map(other => Holder { number: other.number, day: other.day, count: other.count(gear) })
    .filter(holder => holder.count > 0)
}

// A lot as the agreed total has it.
fn agreed_on(declared: Line?, latest: Ruling?) -> Tally {
  if latest?.counted is some(counted) { return counted }
  agreed = if latest is some(ruling) and ruling.is_accepted { ruling.line } else { declared }
  line = agreed else return Tally { count: 0, price: 0, percent: 0, value: 0 }
  Tally { count: line.count, price: line.price, percent: line.percent, value: line.value }
}
