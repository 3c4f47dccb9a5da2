// Days, times and money are written the same way for every reader, so that two people can go
// through a report together.
import time

// A moment, as a clock in Norway showed it.
pub data Stamp { date: time.Date, time: time.TimeOfDay }

pub fn Stamp.text(self) -> Text { "{day(@date)} at {clock(@time)}" }

pub fn clock(at: time.TimeOfDay) -> Text { "{at.hour.zero_pad(2)}:{at.minute.zero_pad(2)}" }

pub fn day(date: time.Date) -> Text {
  "{date.day} {time.month_names[date.month - 1].first_bytes(3)} {date.year}"
}

// Thousands are set apart by a space, as in Norway, at which a line doesn't break.
pub fn number(amount: Int) -> Text { amount.with_commas().replace(",", "\u{a0}") }

// Takes the spaces out of a number whose thousands are set apart, by either sort. Any other text is
// left as it is, so that 15 00 is refused and not guessed at.
pub fn ungrouped(typed: Str) -> Text {
  groups = typed.replace("\u{a0}", " ").trim().split(' ').list()
  is_grouped = groups[0].size <= 3
    and groups[1..].all(group => group.size == 3)
    and groups.all(group => group.parse_digits(10) is not none)
  if is_grouped { groups.join("") } else { typed }
}

expect ungrouped(each("1 500 000", "1\u{a0}500 000", " 1 500 000 ", "1500000")) == "1500000"

test "text that isn't in thousands is left as it is" {
  typed = each("", " ", "15 00", "1 5000", "1500 000", "1  500", "1 500 kr", "1 -50", "1,500")
  expect ungrouped(typed) == typed
}

pub fn kroner(amount: Int) -> Text { "{number(amount)}\u{a0}kr" }

pub fn change(amount: Int) -> Text { "{if amount < 0 { "−" } else { "+" }}{kroner(amount.abs())}" }

expect day(time.Date { year: 2027, month: 12, day: 4 }) == "4 Dec 2027"
