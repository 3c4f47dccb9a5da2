// When a setting of the reduction or the deductible starts, and which of them applies.
import time
import ./norway

pub data Start { at: Moment, has_day: Bool }

pub fn Start.of(made_at: Moment, applies_from: time.Date?) -> Start {
  day = applies_from else return Start { at: made_at, has_day: false }
  Start { at: norway.moment_at(day, none), has_day: true }
}

// The position of the setting that applies at a moment. `starts` is in the order of saving.
pub fn applying(starts: [Start], moment: Moment) -> Int? {
  // Those with no day started in the order that they were saved, even if a clock that was set back
  // has stamped them otherwise. So only the last of them can apply.
  last_with_no_day = starts.find_last_where(start => not start.has_day and start.at <= moment)
  var latest: Int? = none
  for i, start in starts {
    if start.at > moment or not (start.has_day or i == last_with_no_day) { continue }
    if latest is some(earlier) and starts[earlier].at > start.at { continue }
    latest = i
  }

  latest
}
