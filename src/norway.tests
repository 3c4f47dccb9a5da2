import ./samples { day, moment }

// Summer time begins and ends at 01:00 UTC, on the last Sundays of March and October.
fn last_sunday(year: Int, month: Int) -> time.Date {
  last = day("{year}-{month.zero_pad(2)}-31")
  days_since_sunday = (last.day_number() - day("2023-01-01").day_number()) % 7
  last.plus_days(-days_since_sunday) else panic("that's in the same month")
}

// The rule on a recorded loss calls `moment_at` too, so only a test would notice a mistake in it.
test "a loss's cutoff follows Norway's clocks, on every day of twenty years" {
  for date in day("2024-01-01").through(day("2043-12-31")) {
    (spring, autumn) = (last_sunday(date.year, 3), last_sunday(date.year, 10))
    for clock in ["00:00", "01:59", "02:00", "02:59", "03:00", "23:59"] {
      is_summer = (date > spring or (date == spring and clock >= "02:00"))
        and (date < autumn or (date == autumn and clock < "03:00"))
      expected = moment("{date}T{clock}:00{if is_summer { "+02:00" } else { "+01:00" }}")
      expect moment_at(date, time.TimeOfDay.parse(clock)) == expected
    }

    midnight = moment_at(date, none)
    expect midnight == moment_at(date, time.TimeOfDay.parse("00:00"))
    expect day_of(midnight) == date and day_of(midnight - 1ms) < date
  }
}
