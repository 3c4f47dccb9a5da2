// What a skipper can say in their register. A form shows the message that follows each `where`.
import time

pub type Name = Text
  where not it.is_blank() and it.char_count() <= 80, "Enter a name of up to 80 characters."

pub type Marking = Text where it.char_count() <= 40, "Use at most 40 characters."
pub type Note = Text where it.char_count() <= 1_000, "Use at most 1,000 characters."

pub type Reason = Text
  where not it.is_blank() and it.char_count() <= 1_000, "Say why, in up to 1,000 characters."

pub type Remark = Text
  where not it.is_blank() and it.char_count() <= 1_000,
    "Write something, in up to 1,000 characters."

pub type Reference = Text
  where not it.is_blank() and it.char_count() <= 1_000,
    "Give a reference, in up to 1,000 characters."

pub type Count = Int where 1 <= it <= 100_000, "Enter a number from 1 to 100 000."
pub type Price = Int where 1 <= it <= 100_000_000, "Enter whole kroner, from 1 to 100 million."
pub type Amount = Int where it >= 1, "Enter whole kroner, from 1."

// The limit catches a year that's typed as 26, which would make gear two thousand years old.
pub type Day = time.Date where it.year >= 1900, "Enter the year in full."

pub table Kind | label: Str {
  nets         | "Nets"
  pots         | "Pots"
  electronics  | "Electronics"
  other        | "Other gear"
}

// Gear that's written off is moved to one of the last three, so that it's always somewhere.
pub type Place = boathouse | aboard(Int) | lost | sold | scrapped

pub fn Place.is_kept(self) -> Bool { self is :boathouse | :aboard(_) }

// A place is written as text so that it can be an option in a form.
pub Place is Shown, FromText {
  fn text(self) -> Text {
    match self {
      :boathouse => "boathouse"
      :aboard(boat) => "boat-{boat}"
      :lost => "lost"
      :sold => "sold"
      :scrapped => "scrapped"
    }
  }

  fn read(text: Str) -> Place? {
    match text {
      "boathouse" => :boathouse
      "lost" => :lost
      "sold" => :sold
      "scrapped" => :scrapped
      else => :aboard(try (try text.strip_prefix("boat-")).to_int())
    }
  }
}

// `mark` is the fishing registration mark on the bow, such as N-45-V.
pub data Boat { name: Name, mark: Marking }

// Things of one sort that were bought together, such as 60 crab pots. `price` is for each of them,
// and they were all at `place` on the day `since`.
pub data Gear {
  name: Name,
  kind: Kind,
  serial: Marking,
  count: Count,
  price: Price,
  bought_on: Day,
  place: Place,
  since: Day,
}

pub data Move { gear: Int, count: Count, from: Place, to: Place, day: Day }
