// What a skipper and an assessor both read about one boat's day.
import time
import ../share/gear { Boat, Gear, Kind, Place }
import ../share/valuing { Rates, Tally }
import ../share/words { Stamp }
import ./norway
import ./rebuild { Line, Loss }
import ./register { Entry, Ledger, Lot }
import ./wording { Wording }

// Gear of which the late entries tell another story. A line is none if that story has none aboard.
// If it `moved_that_day`, its count at the day's end may not be the one at the loss.
pub data Difference {
  key gear: Int,
  name: Text,
  kind: Kind,
  declared: Line?,
  with_late: Line?,
  moved_that_day: Bool,
  owned: Tally,  // all that the skipper had of the lot that day, going by all entries
}

// The same, with the late entries that bear on it. A reply has all of these side by side.
pub data ShownDifference {
  key gear: Int,
  name: Text,
  kind: Kind,
  declared: Line?,
  with_late: Line?,
  moved_that_day: Bool,
  owned: Tally,
  entries: List<Wording>,
}

fn Difference.shown_with(self, take entries: List<Wording>) -> ShownDifference {
  Difference { gear, name, kind, declared, with_late, moved_that_day, owned } = self
  ShownDifference { gear, name, kind, declared, with_late, moved_that_day, owned, entries }
}

pub data Report {
  day: time.Date,
  time_of_day: time.TimeOfDay?,
  rates: Rates,
  declared_boat: Boat?,  // This is none if the boat itself was entered late.
  declared: List<Line>,
  declared_total: Int,
  total_with_late: Int,
  differences: List<ShownDifference>,
  lost: List<Wording>,  // These write gear off as lost from the boat that day.
  late: List<Wording>,  // This has every entry since the loss, whatever it's about.

  // When gear was first written off as lost from the boat that day, if that was before the loss.
  // The loss's time may then be too late.
  written_off_before: Stamp?,
}

// A report's figures, for when its words aren't needed. Those take far longer.
pub data Comparison { declared: List<Line>, with_late: List<Line>, differences: List<Difference> }

pub spec fn Comparison.is_of(self, entries: [Entry], loss: Loss) -> Bool {
  @declared == rebuild.declared(entries, loss)
    and @with_late == rebuild.aboard(entries, loss)
    and are_the_differences(@differences, entries, loss)
}

pub spec fn Report.unworded_differences(self) -> [Difference] {
  @differences.map(shown => {
    ShownDifference { gear, name, kind, declared, with_late, moved_that_day, owned, .. } = shown
    Difference { gear, name, kind, declared, with_late, moved_that_day, owned }
  })
}

// Whether a report has the right figures for this register and this loss.
pub spec fn Report.is_of(self, entries: [Entry], loss: Loss) -> Bool {
  (@day, @time_of_day, @rates) == (loss.day, loss.time_of_day, loss.rates)
    and @declared == rebuild.declared(entries, loss)
    and @declared_total == @declared.sum(line => line.value)
    and @total_with_late == rebuild.aboard(entries, loss).sum(line => line.value)
    and are_the_differences(@unworded_differences(), entries, loss)
    and (if register.is_numbered(entries) { @accounts_for(entries, loss) })
    and warns_of_its_time(@written_off_before, entries, loss)
}

// No entry that counts as made before a loss tells of that loss, unless there's a warning with a
// stamp that's no later. Any warning has the stamp of such an entry.
spec fn warns_of_its_time(warning: Stamp?, entries: [Entry], loss: Loss) -> Bool {
  stamp = warning else return every entry in entries { not foretells(entry, loss) }
  any first in entries {
    foretells(first, loss) and stamp == norway.stamp(first.made_at) and every entry in entries {
      if foretells(entry, loss) { first.made_at <= entry.made_at }
    }
  }
}

spec fn foretells(entry: Entry, loss: Loss) -> Bool {
  entry.made_at < loss.cutoff
    and entry.number <= (loss.last_entry else entry.number)
    and entry.fact is :move(move)
    and (move.from, move.to, move.day) == (Place.aboard(loss.boat), Place.lost, loss.day)
}

spec fn are_the_differences(differences: [Difference], entries: [Entry], loss: Loss) -> Bool {
  tell_apart(differences, rebuild.declared(entries, loss), rebuild.aboard(entries, loss))
    and ask_about_day_trips(differences, entries, loss)
    and every it in differences { is_all_owned(it.owned, it.gear, entries, loss) }
}

// The assessor is asked about every lot that the late entries change, and is shown both its lines.
spec fn tell_apart(differences: [Difference], declared: [Line], with_late: [Line]) -> Bool {
  (every line in declared + with_late {
    (declared.has(line) and with_late.has(line)) or differences.any(it => it.gear == line.gear)
  })
    and every it in differences {
      it.declared == declared.first_where(line => line.gear == it.gear)
        and it.with_late == with_late.first_where(line => line.gear == it.gear)
    }
}

// The assessor is also asked about every lot whose count at the day's end may not be the one at
// the loss, because of a late move.
spec fn ask_about_day_trips(differences: [Difference], entries: [Entry], loss: Loss) -> Bool {
  every entry in entries {
    if late_trip_of(entry, entries, loss) is some(lot) {
      differences.any(it => it.gear == lot and it.moved_that_day)
    }
  }
}

// If this is a late entry on a move that now puts gear on the boat that day, or takes some off
// other than as lost, this is its lot.
spec fn late_trip_of(entry: Entry, entries: [Entry], loss: Loss) -> Int? {
  :move(move) = (try register.latest_entries(entries).get(entry.subject)).fact else return none
  boat = Place.aboard(loss.boat)
  if loss.is_late(entry)
      and move.day == loss.day
      and (move.to == boat or (move.from == boat and move.to is not :lost))
      and register.Register.of(entries).lots.has(move.gear) {
    return move.gear
  }

  none
}

// Whether this is all that the skipper had of a lot that day, valued as all entries describe it. A
// lot that has been withdrawn has a count of 0, and its last price.
pub spec fn is_all_owned(owned: Tally, number: Int, entries: [Entry], loss: Loss) -> Bool {
  lot = register.Register.of(entries).lots.get(number)
  described = if lot is some(kept) {
    some(kept.gear)
  } else {
    register.all_gear(entries).get(number)
  }

  listed = described else return false
  percent = loss.rates.percent_left(listed.kind, valuing.full_years(listed.bought_on, loss.day))
  owned.count == (if lot is some(had) { rebuild.how_many_owned(had, loss.day) } else { 0 })
    and (owned.price, owned.percent) == (listed.price, percent)
    and owned.value == (owned.count * listed.price * percent + 50) / 100
}

// Each entry is either declared or in the late list, and never both. That list has nothing else.
spec fn Report.accounts_for(self, entries: [Entry], loss: Loss) -> Bool {
  declared = rebuild.declared_entries(entries, loss)
  @late.map(line => line.number)
    == entries.filter(entry => not declared.has(entry)).map(entry => entry.number)
}

pub fn Report.of(entries: [Entry], loss: Loss) -> Report {
  claim result.is_of(entries, loss)

  ledger = Ledger.of(entries)
  Report.worded(ledger, loss, Comparison.of(ledger, loss))
}

// The lots in `always` are among the differences even if the late entries no longer change them.
pub fn Comparison.of(ledger: Ledger, loss: Loss, always: [Int] = []) -> Comparison {
  claim result.is_of(ledger.entries, loss)

  Ledger { entries, lots, listings, .. } = ledger
  (declared, with_late) = (rebuild.declared(entries, loss), rebuild.lines_of(lots, loss))
  (declared_lots, lots_with_late) = (by_lot(declared), by_lot(with_late))
  moved = moved_late_that_day(ledger, loss)
  differences = listings
    .map((number, listed) => Difference {
      gear: number,
      name: listed.name,
      kind: listed.kind,
      declared: declared_lots.get(number),
      with_late: lots_with_late.get(number),
      moved_that_day: moved.has(number) and lots.has(number),
      owned: all_owned(ledger, number, listed, loss),
    })
    .filter(it => it.declared != it.with_late or it.moved_that_day or always.has(it.gear))

  prove with_late == rebuild.aboard(entries, loss)
  prove every line in declared { listings.has(line.gear) }
  prove every line in with_late { listings.has(line.gear) }
  prove every number, _ in listings {
    declared.first_where(line => line.gear == number)
        == with_late.first_where(line => line.gear == number)
      or differences.any(it => it.gear == number)
  }

  prove every line in declared {
    with_late.has(line) or differences.any(it => it.gear == line.gear)
  }

  prove every line in with_late {
    declared.has(line) or differences.any(it => it.gear == line.gear)
  }

  prove every it in differences { is_all_owned(it.owned, it.gear, entries, loss) }
  prove every number, _ in lots { listings.has(number) }
  prove every number, _ in lots {
    if moved.has(number) {
      differences.any(it => it.gear == number and it.moved_that_day)
    }
  }

  prove tell_apart(differences, rebuild.declared(entries, loss), rebuild.aboard(entries, loss))
  prove ask_about_day_trips(differences, entries, loss)
  prove are_the_differences(differences, entries, loss)
  Comparison { declared, with_late, differences }
}

pub fn Report.worded(ledger: Ledger, loss: Loss, compared: Comparison) -> Report {
  claim if compared.is_of(ledger.entries, loss) { result.is_of(ledger.entries, loss) }
  claim identical(result.declared, compared.declared)
  claim result.unworded_differences() == compared.differences

  Ledger { entries, lots, .. } = ledger
  lines = wording.describe(entries)
  late = entries.filter(entry => loss.is_late(entry)).map(entry => copy lines[entry.number - 1])
  spec in_time = rebuild.declared_entries(entries, loss)
  prove every entry in entries { in_time.has(entry) != loss.is_late(entry) }
  prove entries.filter(entry => not in_time.has(entry))
    == entries.filter(entry => loss.is_late(entry))
  prove if register.is_numbered(entries) {
    late.map(line => line.number)
      == entries.filter(entry => loss.is_late(entry)).map(entry => entry.number)
  }

  bearing = bearing_on(late, loss.day)
  differences = compared.differences.map(it => it.shown_with(bearing.get(it.gear) else []))
  Report {
    day: loss.day,
    time_of_day: loss.time_of_day,
    rates: loss.rates,
    declared_boat: register.all_boats(rebuild.declared_entries(entries, loss)).get(loss.boat),
    declared: compared.declared,
    declared_total: rebuild.total(compared.declared),
    total_with_late: rebuild.total(compared.with_late),
    differences,
    lost: write_offs(entries, lots, loss).map(entry => copy lines[entry.number - 1]),
    late,
    written_off_before: first_write_off_before(entries, loss),
  }
}

fn all_owned(ledger: Ledger, number: Int, listed: Gear, loss: Loss) -> Tally {
  claim if ledger.listings.get(number) == listed {
    is_all_owned(result, number, ledger.entries, loss)
  }

  match ledger.lots.get(number) {
    some(lot) => loss.tally(lot.gear, rebuild.count_owned(lot, loss.day))
    none => loss.tally(listed, 0)
  }
}

pub fn by_lot(lines: [Line]) -> Map<Int, Line> {
  claim every number: Int {
    result.get(number) == lines.first_where(line => line.gear == number)
  }

  var found = Map<Int, Line>()
  for line in lines {
    if not found.has(line.gear) { found[line.gear] = line }
  }

  found
}

// The entries that could change what was aboard on a day, by the lot or the boat that they're
// about. A correction can take a move away from that day, so it counts whichever day it gives.
fn bearing_on(lines: [Wording], day: time.Date) -> Map<Int, List<Wording>> {
  var found = Map<Int, List<Wording>>()
  for line in lines {
    if line.corrects is not none or (line.day is some(told) and told <= day) {
      found.get_or_insert(line.about, []).push(line)
    }
  }

  found
}

// The lots that went on or off the boat that day, by a move that was entered or corrected late.
fn moved_late_that_day(ledger: Ledger, loss: Loss) -> Set<Int> {
  claim every entry in ledger.entries {
    if late_trip_of(entry, ledger.entries, loss) is some(lot) { result.has(lot) }
  }

  Ledger { entries, moves, .. } = ledger

  // Few moves are on any one day, so these are far quicker to look in than all of them.
  trips = moves.filter((_, move) => loss.is_unsure_of(move))
  var lots = Set<Int>()
  for entry in entries {
    if loss.is_late(entry) and trips.get(entry.subject) is some(move) { lots.add(move.gear) }
  }

  lots
}

// An entry counts even if it has been corrected since. The clock may have been set back, so the
// first entry needn't have the earliest stamp.
fn first_write_off_before(entries: [Entry], loss: Loss) -> Stamp? {
  claim warns_of_its_time(result, entries, loss)

  early = entries.filter(
    entry => not loss.is_late(entry) and entry.fact is :move(move) and loss.took(move)
  )
  norway.stamp((try early.min_by(entry => entry.made_at)).made_at)
}

fn write_offs(entries: [Entry], lots: Map<Int, Lot>, loss: Loss) -> List<read Entry> {
  register.latest_entries(entries).values().filter(entry => {
    entry.fact is :move(move) and loss.took(move) and lots.has(move.gear)
  })
}
