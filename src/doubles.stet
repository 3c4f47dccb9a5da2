// Finds gear that an agreed total may count twice, because it was withdrawn after the loss and
// listed again. Nothing says whether two lots are the same, so this is only for a warning.
import ../share/gear { Kind }
import ./cases { Ruling }
import ./rebuild { Loss }
import ./register { Entry }
import ./report { Difference }

// A lot that the agreed total counts, and that was withdrawn late, first listed late, or both.
pub data Suspect { key gear: Int, name: Text, is_withdrawn: Bool, is_new: Bool }

// Each of these lots may be the same gear as another of them.
pub data Double { key kind: Kind, lots: List<Suspect> }

// `rulings` has the latest on each lot. A suspect that's counted is always among the differences.
pub fn find(
  entries: [Entry],
  loss: Loss,
  differences: [Difference],
  rulings: Map<Int, Ruling>,
) -> List<Double> {
  var withdrawn = Set<Int>(), new = Set<Int>()
  for entry in entries {
    if not loss.is_late(entry) { continue }
    if entry.fact is :withdrawn { withdrawn.add(entry.subject) }
    if entry.number == entry.subject { new.add(entry.subject) }
  }

  var by_kind = Map<Kind, List<Suspect>>()
  for difference in differences {
    Difference { gear, name, .. } = difference
    if not withdrawn.has(gear) and not new.has(gear) { continue }
    kind = counted_as(difference, rulings.get(gear)) else continue
    suspect = Suspect { gear, name, is_withdrawn: withdrawn.has(gear), is_new: new.has(gear) }
    by_kind.get_or_insert(kind, []).push(suspect)
  }

  by_kind.map((kind, lots) => Double { kind, lots }).filter(it => has_pair(it.lots))
}

// The kind of gear that the agreed total takes a lot for, if it counts any of it. So correcting a
// declared lot's kind before withdrawing it hides nothing.
fn counted_as(difference: Difference, latest: Ruling?) -> Kind? {
  match latest {
    some(ruling) if ruling.counted is some(counted) => if counted.count > 0 {
      difference.kind
    } else {
      none
    }
    some(ruling) if ruling.is_accepted => ruling.line?.kind
    else => difference.declared?.kind
  }
}

// One lot can be both withdrawn and new, and that isn't a pair.
fn has_pair(lots: [Suspect]) -> Bool {
  lots.size > 1 and lots.any(lot => lot.is_withdrawn) and lots.any(lot => lot.is_new)
}
