// When a setting of the reduction or the deductible starts, and which of them applies.
import calls
import time
import ../share/words { Stamp }
import ./norway

pub data Start { at: Moment, has_day: Bool }

pub type Mark = to_come | replaced

// What a history says of when a setting applies.
pub data Timing { start: Stamp, mark: Mark? }

pub fn Start.of(made_at: Moment, applies_from: time.Date?) -> Start {
  day = applies_from else return Start { at: made_at, has_day: false }
  Start { at: norway.moment_at(day, none), has_day: true }
}

// The position of the setting that applies at a moment. `starts` is in the order of saving.
pub fn applying(starts: [Start], moment: Moment) -> Int? {
  // Those with no day started in the order that they were saved, even if a clock that was set back
  // has stamped them otherwise. So only the last of them can apply.
  last_with_no_day = starts.find_last_where(start => not start.has_day and start.at <= moment)
  var latest: Int? = none
  for i, start in starts {
    if start.at > moment or not (start.has_day or i == last_with_no_day) { continue }
    if latest is some(earlier) and starts[earlier].at > start.at { continue }
    latest = i
  }

  latest
}

// Gives the start and the mark of each, in the same order.
pub fn timings(starts: [Start], now: Moment) -> List<Timing> {
  var found = List<Timing>(), later_starts = Set<Moment>(), first_with_no_day: Moment? = none
  for start in reverse starts {
    // This only happens if the clock was set back.
    is_overtaken = not start.has_day and first_with_no_day is some(first) and first < start.at
    mark: Mark? = if later_starts.has(start.at) or is_overtaken {
      :replaced
    } else if start.at > now {
      :to_come
    } else {
      none
    }

    found.push(Timing { start: norway.stamp(start.at), mark })
    later_starts.add(start.at)
    if not start.has_day and not is_overtaken { first_with_no_day = start.at }
  }

  found.reversed()
}

// A day that has begun is refused, since it would change what was declared for a loss on it.
pub fn check_day(applies_from: time.Date?, now: Moment) {
  day = applies_from else return
  if norway.moment_at(day, none) <= now {
    fail calls.invalid(
      "Pick a day after today, or leave it empty to start now.",
      field: "applies_from",
    )
  }

  if norway.day_of(now).plus_months(24) is some(last) and day > last {
    fail calls.invalid(
      "Pick a day within two years, up to {words.day(last)}.",
      field: "applies_from",
    )
  }
}
