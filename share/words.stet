// Days, times and money are written the same way for every reader, so that two people can go
// through a report together.
import time

// A moment, as a clock in Norway showed it.
pub data Stamp { date: time.Date, time: time.TimeOfDay }

pub fn Stamp.text(self) -> Text { "{day(@date)} at {clock(@time)}" }

pub fn clock(at: time.TimeOfDay) -> Text { "{at.hour.zero_pad(2)}:{at.minute.zero_pad(2)}" }

pub fn day(date: time.Date) -> Text {
  "{date.day} {time.month_names[date.month - 1].first_bytes(3)} {date.year}"
}

// Thousands are set apart by a space, as in Norway, at which a line doesn't break.
pub fn number(amount: Int) -> Text { amount.with_commas().replace(",", "\u{a0}") }

pub fn kroner(amount: Int) -> Text { "{number(amount)}\u{a0}kr" }

pub fn change(amount: Int) -> Text { "{if amount < 0 { "−" } else { "+" }}{kroner(amount.abs())}" }

expect day(time.Date { year: 2027, month: 12, day: 4 }) == "4 Dec 2027"
