import ./samples { day, moment }

fn saved_at(at: Str) -> Start { Start.of(moment(at), none) }

fn from_day(on: Str) -> Start { Start.of(moment("2027-03-02T09:00:00Z"), day(on)) }

test "a setting starts at Norway's midnight, in summer and in winter" {
  (on, midnight) =
    each(("2027-04-01", "2027-03-31T22:00:00Z"), ("2028-01-01", "2027-12-31T23:00:00Z"))
  expect applying([from_day(on)], moment(midnight) - 1ms) is none
  expect applying([from_day(on)], moment(midnight)) == 0
}

test "of two that start together, the one that was saved last applies" {
  (april, at_midnight) = (from_day("2027-04-01"), saved_at("2027-03-31T22:00:00Z"))
  expect applying([each(april, at_midnight), each(april, at_midnight)], april.at) == 1
}

test "of two with no day, the one that was saved last applies, though the clock was set back" {
  starts = [saved_at("2027-04-05T09:00:00Z"), saved_at("2027-03-20T09:00:00Z")]
  expect applying(starts, moment("2027-04-10T09:00:00Z")) == 1
  expect applying([from_day("2027-04-01"), starts[0], starts[1]], starts[0].at) == 0
  expect timings(starts, starts[1].at).map(it => it.mark) == [some(:replaced), none]
}

// Each pick is a setting, which starts on the hour. One with no day is saved after the last such.
fn generated(picks: [(Bool, u8)]) -> List<Start> {
  var clock = 0, starts = List<Start>()
  for (has_day, pick) in picks {
    clock += Int(pick) % 2
    hour = if has_day { clock + 1 + Int(pick) % 5 } else { clock }
    starts.push(Start { at: Moment.epoch() + 1h * hour, has_day })
  }

  starts
}

test "the one that started last applies, as a sort finds it" (picks: List<(Bool, u8)>) {
  starts = generated(picks)
  by_start = List.filled_by(starts.size, i => (starts[i].at, Int(i))).sorted()
  for hour in -1..=12 {
    now = Moment.epoch() + 1h * hour
    expect applying(starts, now) == by_start.last_where(it => it.0 <= now)?.1
  }
}

test "a setting is marked as replaced, or else as to come until it starts" (
  picks: List<(Bool, u8)>,
) {
  (starts, now) = (generated(picks), Moment.epoch() + 3h)
  for i, timing in timings(starts, now) {
    is_replaced = starts[i + 1..].any(later => later.at == starts[i].at)
    expect (timing.mark == :replaced) == is_replaced
    expect (timing.mark == :to_come) == (starts[i].at > now and not is_replaced)
    expect (applying(starts, starts[i].at) == i) == not is_replaced
  }
}

test "a day runs from Norway's tomorrow to the same date in two years" {
  (now, first, last) = each(
    ("2027-03-02T00:00:00+01:00", "2027-03-03", "2029-03-02"),
    ("2027-03-02T23:59:59+01:00", "2027-03-03", "2029-03-02"),
    ("2027-07-01T00:30:00+02:00", "2027-07-02", "2029-07-01"),
    ("2028-02-29T12:00:00+01:00", "2028-03-01", "2030-02-28"),
  )

  for on in [first, last] { check_day(day(on), moment(now)) }
  for date in [day(first).plus_days(-1), day(last).plus_days(1)] {
    expect check_day(date, moment(now)) fails e and e.kind is :invalid
  }
}
