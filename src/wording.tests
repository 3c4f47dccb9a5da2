import ../share/gear { Gear }
import ./samples { boat, correct, enter, havorn_and_pots, moved, pots }

test "an entry keeps its words when a boat is renamed, and a correction says what it changed" {
  var entries = havorn_and_pots()
  enter(edit entries, moved(2, 40, :boathouse, :aboard(1), "2027-02-01"))
  correct(edit entries, 1, :boat(boat("Terna")))
  correct(edit entries, 2, :gear(Gear { ..pots(), price: 650, serial: "KN" }))
  correct(edit entries, 3, moved(2, 30, :boathouse, :sold, "2027-02-02"))
  correct(edit entries, 3, :withdrawn)

  lines = describe(entries)
  expect lines.map(line => "{line.title}|{line.details}".replace("\u{a0}", " ")) == [
    "Added the boat Havørn|N-45-V",
    "Listed 60 × Crab pots in the boathouse|Pots, 500 kr each, bought 10 May 2024",
    "Moved 40 × Crab pots from the boathouse to Havørn|",
    "Added the boat Terna|Name: Havørn → Terna",
    "Listed 60 × Crab pots in the boathouse|Marking: none → KN; Price each: 500 kr → 650 kr",
    "Sold 30 × Crab pots from the boathouse|How many: 40 → 30; To: Terna → sold; Day: 1 Feb 2027 → 2 Feb 2027",
    "Withdrew “Sold 30 × Crab pots from the boathouse”|",
  ]
  expect lines.map(line => line.about) == [1, 2, 2, 1, 2, 2, 2]
  expect lines.map(line => line.corrects else 0) == [0, 0, 0, 1, 2, 3, 6]
  expect lines.map(line => line.corrected_by else 0) == [4, 5, 6, 0, 0, 7, 0]
}
