// What the yearly reduction and the deductible share. Each is a list of settings, oldest first, to
// which an admin adds. reduction.stet says where the two differ.
import time
import ../share/words { Stamp }
import ./account
import ./norway
import ./schedule { Start, Timing }
import ./state { State }

// When a setting was saved, and by whom. With no `applies_from`, it starts when it's made.
pub data Saving { made_at: Moment, author_id: Str, applies_from: time.Date? }

// The saved rows fix their own fields' names, so each table has its own type.
pub trait Setting: Copy + Owned { saving(self) -> Saving }

pub fn starts_of<S: Setting>(settings: [S]) -> List<Start> {
  settings.map(it => Start.of(it.saving().made_at, it.saving().applies_from))
}

// The setting that applies at a moment, if any has started.
pub fn applying_at<S: Setting>(settings: [S], moment: Moment) -> S? {
  spec starts = settings.map(it => Start.of(it.saving().made_at, it.saving().applies_from))
  claim if schedule.applying(starts, moment) is some(i) {
    identical(result, some(settings[i]))
  } else {
    result is none
  }

  copy settings[try schedule.applying(starts_of(settings), moment)]
}

// The one for a loss, which goes only by what had been saved before it.
pub fn for_a_loss<S: Setting>(settings: [S], cutoff: Moment) -> S? {
  claim identical(result, applying_at(settings.filter(it => it.saving().made_at < cutoff), cutoff))

  // If none has a day, it's the last one that was set before then.
  claim if settings.all(it => it.saving().applies_from is none) {
    every i, it in settings {
      if it.saving().made_at < cutoff
          and settings[i + 1..].all(later => later.saving().made_at >= cutoff) {
        identical(result, some(it))
      }
    }
  }

  applying_at(settings.filter(it => it.saving().made_at < cutoff), cutoff)
}

// Saving a setting with a day doesn't change the figures that apply now. So a form sends this too,
// to say which of those it has shown.
pub fn count_with_a_day<S: Setting>(settings: [S]) -> Int {
  settings.count(it => it.saving().applies_from is not none)
}

// Has `row` make a line for each setting, from its timing, its stamp and its author's name. The
// last saved comes first.
pub fn history<S: Setting, Row: Owned>(
  db: State,
  settings: [S],
  now: Moment,
  row: fn(S, Timing, Stamp, Text) -> Row,
) -> List<Row> {
  timings = schedule.timings(starts_of(settings), now)
  var rows = List.filled_by(settings.size, i => {
    Saving { made_at, author_id, .. } = settings[i].saving()
    row(settings[i], timings[i], norway.stamp(made_at), account.name_of(db, author_id))
  })

  rows.reverse()
  rows
}
