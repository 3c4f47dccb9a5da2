// When a setting of the reduction or the deductible starts, and which of them applies.
import calls
import time
import ../share/words { Stamp }
import ./norway

pub data Start { at: Moment, has_day: Bool }

pub type Mark = to_come | replaced

// What a history says of when a setting applies.
pub data Timing { start: Stamp, mark: Mark? }

pub fn Start.of(made_at: Moment, applies_from: time.Date?) -> Start {
  claim result.has_day == (applies_from is not none)
  claim result.at == (if applies_from is some(day) { norway.moment_at(day, none) } else { made_at })

  day = applies_from else return Start { at: made_at, has_day: false }
  Start { at: norway.moment_at(day, none), has_day: true }
}

// The position of the setting that applies at a moment. `starts` is in the order of saving.
pub fn applying(starts: [Start], moment: Moment) -> Int? {
  // No setting is used before it starts, and one is used as soon as any has.
  claim if result is some(i) { 0 <= i < starts.size and starts[i].at <= moment }
  claim (result is none) == starts.all(start => start.at > moment)

  // It's the one that started last, or of two that started together, the one that was saved last.
  claim if result is some(i) {
    is_in_the_running(starts, i, moment) and every j in 0..starts.size {
      if is_in_the_running(starts, j, moment) {
        starts[j].at < starts[i].at or (starts[j].at == starts[i].at and j <= i)
      }
    }
  }

  // Those with no day started in the order that they were saved, even if a clock that was set back
  // has stamped them otherwise. So only the last of them can apply.
  last_with_no_day = starts.find_last_where(start => not start.has_day and start.at <= moment)
  var latest: Int? = none
  for i, start in starts {
    invariant if latest is some(best) { 0 <= best < i and is_in_the_running(starts, best, moment) }
    invariant every j in 0..i {
      if is_in_the_running(starts, j, moment) {
        latest is some(best)
          and (starts[j].at < starts[best].at or (starts[j].at == starts[best].at and j <= best))
      }
    }

    if start.at > moment or not (start.has_day or i == last_with_no_day) { continue }
    if latest is some(earlier) and starts[earlier].at > start.at { continue }
    latest = i
  }

  latest
}

// Whether it has started and, if it has no day, no other such setting that was saved later has.
pub spec fn is_in_the_running(starts: [Start], i: Int, moment: Moment) -> Bool {
  starts[i].at <= moment
    and (starts[i].has_day
      or every j in i + 1..starts.size { starts[j].has_day or starts[j].at > moment })
}

// The exception in `is_in_the_running` only matters if the server's clock has been set back.
pub proof fn the_last_to_start_applies(starts: [Start], moment: Moment) {
  require every i in 0..starts.size {
    every j in 0..i {
      starts[i].has_day or starts[j].has_day or starts[j].at <= starts[i].at
    }
  }

  claim every j, start in starts {
    if start.at <= moment {
      applying(starts, moment) is some(i)
        and (start.at < starts[i].at or (start.at == starts[i].at and j <= i))
    }
  }
}

// Gives the start and the mark of each, in the same order.
pub fn timings(starts: [Start], now: Moment) -> List<Timing> {
  var found = List<Timing>(), later_starts = Set<Moment>(), first_with_no_day: Moment? = none
  for start in reverse starts {
    // This only happens if the clock was set back.
    is_overtaken = not start.has_day and first_with_no_day is some(first) and first < start.at
    mark: Mark? = if later_starts.has(start.at) or is_overtaken {
      :replaced
    } else if start.at > now {
      :to_come
    } else {
      none
    }

    found.push(Timing { start: norway.stamp(start.at), mark })
    later_starts.add(start.at)
    if not start.has_day and not is_overtaken { first_with_no_day = start.at }
  }

  found.reversed()
}

// A day that has begun is refused, since it would change what was declared for a loss on it.
pub fn check_day(applies_from: time.Date?, now: Moment) {
  claim if applies_from is some(day) {
    succeeds
      == (norway.moment_at(day, none) > now
        and day <= (norway.day_of(now).plus_months(24) else day))
  } else {
    succeeds
  }

  day = applies_from else return
  if norway.moment_at(day, none) <= now {
    fail calls.invalid(
      "Pick a day after today, or leave it empty to start now.",
      field: "applies_from",
    )
  }

  if norway.day_of(now).plus_months(24) is some(last) and day > last {
    fail calls.invalid(
      "Pick a day within two years, up to {words.day(last)}.",
      field: "applies_from",
    )
  }
}
