// Finds the lots of which a closed loss would settle more, if it were reopened.
import ../share/lost_lot { Holder, LostLot }
import ./settlement { Settlement }

// `released` has the losses that hold less back than at the closing, each with what it still does.
pub data Shortfall {
  key gear: Int,
  name: Text,
  settled: Int,
  would_settle: Int,
  is_more_written_off: Bool,
  released: List<Holder>,
}

// No lot is left with less than it would get, unless it's named with both counts.
pub spec fn are_all(found: [Shortfall], fixed: Settlement, reopened: Settlement) -> Bool {
  (every gear, line in reopened.lines {
    line.settled.count <= (fixed.lines.get(gear)?.settled.count else 0)
      or found.any(it => it.gear == gear)
  })
    and every it in found {
      it.settled == (fixed.lines.get(it.gear)?.settled.count else 0)
        and reopened.lines.get(it.gear)?.settled.count == it.would_settle
        and it.settled < it.would_settle
    }
}

pub fn find(fixed: Settlement, reopened: Settlement) -> List<Shortfall> {
  claim are_all(result, fixed, reopened)

  var found = List<Shortfall>()
  for gear, now in reopened.lines {
    was = fixed.lines.get(gear)
    settled = was?.settled.count else 0
    if now.settled.count <= settled { continue }
    found.push(Shortfall {
      gear,
      name: now.name,
      settled,
      would_settle: now.settled.count,
      is_more_written_off: now.written_off > (was?.written_off else 0),
      released: was.map(line => released(line, now)) else [],
    })
  }

  found
}

fn released(was: LostLot, now: LostLot) -> List<Holder> {
  still = now.held_back_by()
  was.held_back_by().filter_map(holder => {
    count = still.first_where(it => it.number == holder.number)?.count else 0
    if count < holder.count { Holder { ..holder, count } } else { none }
  })
}
