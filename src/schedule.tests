import ./samples { day, moment }

fn saved_at(at: Str) -> Start { Start.of(moment(at), none) }

fn from_day(on: Str) -> Start { Start.of(moment("2027-03-02T09:00:00Z"), day(on)) }

test "a setting starts at Norway's midnight, in summer and in winter" {
  (on, midnight) =
    each(("2027-04-01", "2027-03-31T22:00:00Z"), ("2028-01-01", "2027-12-31T23:00:00Z"))
  expect applying([from_day(on)], moment(midnight) - 1ms) is none
  expect applying([from_day(on)], moment(midnight)) == 0
}

test "of two that start together, the one that was saved last applies" {
  (april, at_midnight) = (from_day("2027-04-01"), saved_at("2027-03-31T22:00:00Z"))
  expect applying([each(april, at_midnight), each(april, at_midnight)], april.at) == 1
}

test "of two with no day, the one that was saved last applies, though the clock was set back" {
  starts = [saved_at("2027-04-05T09:00:00Z"), saved_at("2027-03-20T09:00:00Z")]
  expect applying(starts, moment("2027-04-10T09:00:00Z")) == 1
  expect applying([from_day("2027-04-01"), starts[0], starts[1]], starts[0].at) == 0
}

// Each pick is a setting, which starts on the hour. One with no day is saved after the last such.
fn generated(picks: [(Bool, u8)]) -> List<Start> {
  var clock = 0, starts = List<Start>()
  for (has_day, pick) in picks {
    clock += Int(pick) % 2
    hour = if has_day { clock + 1 + Int(pick) % 5 } else { clock }
    starts.push(Start { at: Moment.epoch() + 1h * hour, has_day })
  }

  starts
}

test "the one that started last applies, as a sort finds it" (picks: List<(Bool, u8)>) {
  starts = generated(picks)
  by_start = List.filled_by(starts.size, i => (starts[i].at, Int(i))).sorted()
  for hour in -1..=12 {
    now = Moment.epoch() + 1h * hour
    expect applying(starts, now) == by_start.last_where(it => it.0 <= now)?.1
  }
}
