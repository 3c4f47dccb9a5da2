// What was lost, out of all that was aboard, and what's due for it.
import codec
import fields
import json { Json }
import sha256
import ./cases { Case, Ruling, Step }
import ./rebuild { Line, Loss, Tally }
import ./register { Lot }
import ./report

// A lot that's written off as lost from the boat that day, and how much of it is settled.
pub data LostLot {
  key gear: Int,
  name: Text,
  written_off: Int,
  aboard: Int,  // its count in the agreed total
  settled: Tally,
}

pub LostLot is fields.Fields

// `lines` are by their gear, and `total` is their sum.
pub data Settlement { lines: Map<Int, LostLot>, total: Int, deductible: Int, due: Int }

// `lots` are as all the entries have them.
pub fn Settlement.of(
  lots: Map<Int, Lot>,
  case: Case,
  declared: [Line],
  steps: [Step],
) -> Settlement {
  (declared_lots, rulings) = (report.by_lot(declared), cases.rulings(steps))
  var lines = Map<Int, LostLot>()
  for gear, lot in lots {
    written_off = count_written_off(lot, case.loss)
    if written_off == 0 { continue }
    agreed = agreed_on(declared_lots.get(gear), rulings.get(gear))
    lines[gear] = LostLot {
      gear,
      name: lot.gear.name,
      written_off,
      aboard: agreed.count,
      settled: agreed.with_count(min(written_off, agreed.count)),
    }
  }

  total = lines.values().sum(line => line.settled.value)
  Settlement { lines, total, deductible: case.deductible, due: max(0, total - case.deductible) }
}

// Whether any lot's number written off there that day is no longer the one that this has.
pub fn Settlement.is_outdated(self, lots: Map<Int, Lot>, loss: Loss) -> Bool {
  @lines.any((gear, _) => not lots.has(gear))
    or lots.any(
      (gear, lot) => count_written_off(lot, loss) != (@lines.get(gear)?.written_off else 0)
    )
}

Settlement is Json

// Stands for a settlement in a request, which a long one wouldn't fit in.
pub fn Settlement.fingerprint(self) -> Text { codec.hex(sha256.sha256(json.encode(self))) }

fn count_written_off(lot: Lot, loss: Loss) -> Int {
  lot.moves.sum(move => if loss.took(move) { Int(move.count) } else { 0 })
}

// A lot as the agreed total has it.
fn agreed_on(declared: Line?, latest: Ruling?) -> Tally {
  if latest?.counted is some(counted) { return counted }
  agreed = if latest is some(ruling) and ruling.is_accepted { ruling.line } else { declared }
  line = agreed else return Tally { count: 0, price: 0, percent: 0, value: 0 }
  Tally { count: line.count, price: line.price, percent: line.percent, value: line.value }
}
