import ../share/gear { Gear, Move, Place }
import ./checks
import ./register { Fact }
import ./samples {
  boat, correct, day, enter, havorn, havorn_and_pots, loss_on, moment, moved, pots,
}

// Havørn has had 40 of the pots aboard since 1 February, each worth 400 kr.
fn loaded() -> List<Entry> {
  var entries = havorn_and_pots()
  enter(edit entries, moved(2, 40, :boathouse, havorn, "2027-02-01"), at: "2027-02-01T07:00:00Z")
  entries
}

test "an entry that's made afterward changes what was aboard, and not what was declared" {
  (subject, fact, with_late) = each(
    (4, moved(2, 20, :boathouse, havorn, "2027-02-10"), 24_000),
    (4, moved(2, 15, havorn, :boathouse, "2027-02-10"), 10_000),
    (4, moved(2, 15, havorn, :boathouse, "2027-02-15"), 16_000),
    (4, Fact.gear(pots(havorn)), 40_000),
    (2, Fact.gear(Gear { ..pots(), price: 1_000 }), 32_000),
    (2, Fact.withdrawn, 0),
    (3, Fact.withdrawn, 0),
  )
  var entries = loaded()
  correct(edit entries, subject, fact)
  expect total(declared(entries, loss_on("2027-02-14"))) == 16_000
  expect total(aboard(entries, loss_on("2027-02-14"))) == with_late
}

test "gear that was lost that day was aboard, and gear that was lost earlier wasn't" {
  var entries = loaded()
  enter(edit entries, moved(2, 10, havorn, :lost, "2027-02-14"))
  enter(edit entries, moved(2, 5, :boathouse, :lost, "2027-02-14"))
  expect aboard(entries, loss_on("2027-02-14"))[0].count == 40
  expect aboard(entries, loss_on("2027-02-15"))[0].count == 30
}

test "gear that was sold, scrapped or taken off that day wasn't aboard" {
  var entries = loaded()
  enter(edit entries, :boat(boat("Terna")))
  to = each(Place.sold, :scrapped, :boathouse, :aboard(4))
  enter(edit entries, moved(2, 10, havorn, to, "2027-02-14"))
  expect aboard(entries, loss_on("2027-02-14"))[0].count == 30
}

test "an entry on the day is declared only if it's known to have come before the loss" {
  (at, clock, count) = each(
    ("2027-02-13T22:59:59Z", "", 45),
    ("2027-02-13T23:00:00Z", "", 40),  // midnight in Norway
    ("2027-02-14T13:29:59Z", "14:30", 45),
    ("2027-02-14T13:30:00Z", "14:30", 40),
  )
  var entries = loaded()
  enter(edit entries, moved(2, 5, :boathouse, havorn, "2027-02-13"), at)
  expect declared(entries, loss_on("2027-02-14", clock))[0].count == count
}

test "a time that the clocks repeat or skip is taken at its earliest" {
  expect loss_on("2026-10-25", "02:30").cutoff == moment("2026-10-25T00:30:00Z")
  expect loss_on("2027-03-28", "02:30").cutoff == moment("2027-03-28T00:30:00Z")
  expect loss_on("2027-07-01").cutoff == moment("2027-06-30T22:00:00Z")
}

test "gear is valued at its age on the day of the loss" {
  expect total(declared(loaded(), loss_on("2027-05-09"))) == 16_000
  expect total(declared(loaded(), loss_on("2027-05-10"))) == 14_000
  expect declared(loaded(), loss_on("2027-01-31")).is_empty()
}

// ## Against a plain model

const places: [Place] = [:boathouse, :aboard(1), :aboard(3), :lost, :sold, :scrapped]

fn february(date: Int) -> Text { "2027-02-{date.zero_pad(2)}" }

// Counts the pots aboard Havørn by going through February a day at a time.
fn plain_count(moves: [Move], loss_date: Int) -> Int {
  var count = 0
  for date in 1..=loss_date {
    for move in moves.filter(it => it.day.day == date) {
      if move.to == havorn { count += move.count }
      if move.from == havorn and not (date == loss_date and move.to is :lost) {
        count -= move.count
      }
    }
  }

  count
}

// One step is taken each day. It adds a move, or corrects or withdraws an earlier one.
test "each day's figures match a count by hand" (steps: [(u8, u8, u8, u8, u8); 20]) {
  var entries = havorn_and_pots(), moves = Map<Int, Move>(), known_each_morning = List<List<Move>>()
  enter(edit entries, :boat(boat("Terna")), at: "2027-01-05T09:00:00Z")
  for i, (choice, count, from, to, date) in steps {
    known_each_morning.push(moves.values())
    on = day(february(Int(date) % (i + 1) + 1))
    move = Move {
      gear: 2,
      count: Int(count % 20) + 1,
      from: places[from % 3],
      to: places[to % 6],
      day: on,
    }

    subject = if choice % 4 < 2 {
      entries.size + 1
    } else {
      moves.keys().get(choice / 4 % 3) else continue
    }

    is_withdrawal = choice % 4 == 3
    correct(
      edit entries,
      subject,
      if is_withdrawal { :withdrawn } else { :move(move) },
      at: "{february(i + 1)}T12:00:00Z",
    )
    checks.check(entries) catch _ {
      _ = entries.pop()
      continue
    }

    if is_withdrawal { _ = moves.swap_remove(subject) } else { moves[subject] = move }
  }

  for i, known in known_each_morning {
    loss = loss_on(february(i + 1))
    expect total(declared(entries, loss)) == plain_count(known, i + 1) * 400
    expect total(aboard(entries, loss)) == plain_count(moves.values(), i + 1) * 400
  }
}
