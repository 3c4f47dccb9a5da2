// The mutual's days are Norwegian ones, wherever the server or the reader is.
import time
import tzdata
import zone
import ../share/words { Stamp }

const oslo: zone.Zone = tzdata.load("Europe/Oslo") else panic("tzdata has Oslo")

pub fn day_of(moment: Moment) -> time.Date { oslo.to_local(moment).date }

pub fn stamp(moment: Moment) -> Stamp {
  local = oslo.to_local(moment)
  Stamp { date: local.date, time: local.time }
}

// With no time, this is the start of the day. Where the clocks change and a time could mean two
// moments, it's the earlier, so that no entry is taken to be before a loss when it may not be.
pub fn moment_at(day: time.Date, time_of_day: time.TimeOfDay?) -> Moment {
  clock = time_of_day else return oslo.start_of_day(day)
  match oslo.to_moment(zone.LocalTime { date: day, time: clock }) {
    :unique(moment) | :ambiguous(moment, _) | :skipped(moment, _) => moment
  }
}
