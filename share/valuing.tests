import ./gear { Day }

fn day(text: Str) -> Day {
  Day.of(time.Date.parse(text) else panic("no date")) else panic("early")
}

fn value_on(on: Str, kind: Kind, price: Price = 1_000, bought: Str = "2024-05-10") -> Int {
  bought_on = day(bought)
  listed = Gear {
    name: "Gear",
    kind,
    serial: "",
    count: 9,
    price,
    bought_on,
    place: :boathouse,
    since: bought_on,
  }

  rates = Rates { nets: 30, pots: 10, electronics: 15, other: 5, floor: 25 }
  rates.value(listed, 3, day(on)).value
}

test "gear loses its kind's share of the price on each anniversary" {
  expect value_on("2025-05-09", :pots) == 3_000
  expect value_on("2025-05-10", :pots) == 2_700
  expect value_on("2027-04-30", :pots) == 2_400
  expect Kind.all.map(kind => value_on("2026-06-01", kind)) == [1_200, 2_400, 2_100, 2_700]
}

test "old gear keeps the floor" {
  expect value_on(each("2027-05-10", "9999-12-31"), :nets) == 750
}

// Every day before an admin's first setting is valued by these, so they can never be edited.
test "the starting reduction is the one that was first released" {
  percents = [1, 4, 9].map(years => Kind.all.map(kind => starting_rates.percent_left(kind, years)))
  expect percents == [[80, 90, 85, 90], [20, 60, 40, 60], [20, 20, 20, 20]]
}

test "gear that was bought on a leap day ages on 1 March" {
  expect value_on("2025-02-28", :pots, bought: "2024-02-29") == 3_000
  expect value_on("2025-03-01", :pots, bought: "2024-02-29") == 2_700
}

test "a line is rounded once, and half a krone goes up" {
  expect value_on("2025-05-10", :pots, price: 5) == 14  // 13.50
  expect value_on("2025-05-10", :pots, price: 2) == 5   // 5.40
}

test "full years agree with the calendar's months" (bought_on: time.Date, on: time.Date) {
  expect full_years(bought_on, on) == max(0, bought_on.months_until(on) / 12)
}
