// Short ways to write gear, entries and losses in tests.
import time
import ../share/gear { Boat, Count, Day, Gear, Move, Place }
import ../share/valuing
import ./entering { Load, Portion }
import ./norway
import ./rebuild { Loss }
import ./register { Entry, Fact }

// A register in a test begins with these entries. A boat or a lot goes by its first entry's number.
pub const havorn_number = 1
pub const crab_pots = 2
pub const first_loading = 3

pub const havorn = Place.aboard(havorn_number)

pub fn day(text: Str) -> Day {
  Day.of(time.Date.parse(text) else panic("no date")) else panic("too early")
}

pub fn moment(text: Str) -> Moment { time.parse(text) else panic("no timestamp") }

pub fn boat(name: Str) -> Boat { Boat { name, mark: "N-45-V" } }

// Sixty pots at 500 kroner, bought on 10 May 2024.
pub fn pots(place: Place = :boathouse, since: Str = "2027-01-05") -> Gear {
  Gear {
    name: "Crab pots",
    kind: :pots,
    serial: "",
    count: 60,
    price: 500,
    bought_on: day("2024-05-10"),
    place,
    since: day(since),
  }
}

pub fn moved(lot: Int, count: Count, from: Place, to: Place, on: Str) -> Fact {
  :move(Move { gear: lot, count, from, to, day: day(on) })
}

pub fn load(lot: Int, count: Count, from: Place, to: Place, on: Str) -> Load {
  Load { from, to, day: day(on), portions: [Portion { gear: lot, count }], note: "" }
}

pub fn loss_on(date: Str, clock: Str = "") -> Loss {
  time_of_day = time.TimeOfDay.parse(clock)
  cutoff = norway.moment_at(day(date), time_of_day)
  Loss { boat: havorn_number, day: day(date), time_of_day, cutoff, rates: valuing.starting_rates }
}

// Adds an entry to a register. By default it's made on the day that scenes begin.
pub fn enter(edit entries: List<Entry>, fact: Fact, at: Str = "2027-03-01T09:00:00Z") {
  correct(edit entries, entries.size + 1, fact, at)
}

pub fn correct(
  edit entries: List<Entry>,
  subject: Int,
  fact: Fact,
  at: Str = "2027-03-01T09:00:00Z",
) {
  entries.push(Entry { number: entries.size + 1, subject, made_at: moment(at), fact, note: "" })
}

// The pots are in the boathouse.
pub fn havorn_and_pots() -> List<Entry> {
  var entries = List<Entry>()
  enter(edit entries, :boat(boat("Havørn")), at: "2027-01-05T09:00:00Z")
  enter(edit entries, :gear(pots()), at: "2027-01-05T09:00:00Z")
  entries
}
