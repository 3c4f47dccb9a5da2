// The mutual's days are Norwegian ones, wherever the server or the reader is.
import time
import tzdata
import zone
import ../share/words { Stamp }

const oslo: zone.Zone = tzdata.load("Europe/Oslo") else panic("tzdata has Oslo")

pub fn day_of(moment: Moment) -> time.Date { oslo.to_local(moment).date }

pub fn stamp(moment: Moment) -> Stamp {
  local = oslo.to_local(moment)
  Stamp { date: local.date, time: local.time }
}
