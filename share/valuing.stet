// What gear is worth at its age. Amounts are in whole kroner.
import time
import ./gear { Gear, Kind, Price }

pub type Percent = Int where 0 <= it <= 100, "Enter a whole percentage from 0 to 100."

// The percentage of its price that each kind of gear loses in a year, and the least that it keeps.
pub data Rates {
  nets: Percent,
  pots: Percent,
  electronics: Percent,
  other: Percent,
  floor: Percent,
}

// These apply until an admin sets the mutual's own. Never edit them, since that would change what
// was declared on every day before that.
pub const starting_rates: Rates = Rates {
  nets: 20,
  pots: 10,
  electronics: 15,
  other: 10,
  floor: 20,
}

pub data Valuation { years: Int, percent: Int, value: Int }

pub fn Rates.yearly(self, kind: Kind) -> Percent {
  claim if kind is :nets { result == @nets }
  claim if kind is :pots { result == @pots }
  claim if kind is :electronics { result == @electronics }
  claim if kind is :other { result == @other }

  match kind {
    :nets => @nets
    :pots => @pots
    :electronics => @electronics
    :other => @other
  }
}

pub fn Rates.summary(self) -> Text {
  "Nets {@nets}%, pots {@pots}%, electronics {@electronics}% and other gear {@other}% a year, never below {@floor}%"
}

// Whether the anniversary that's `years` after a purchase has come. In a year with no 29 February,
// the first day that isn't before it is 1 March.
spec fn has_turned(years: Int, bought_on: time.Date, day: time.Date) -> Bool {
  (bought_on.year + years, bought_on.month, bought_on.day) <= (Int(day.year), day.month, day.day)
}

pub spec fn is_age(years: Int, bought_on: time.Date, day: time.Date) -> Bool {
  if day < bought_on { return years == 0 }
  has_turned(years, bought_on, day) and not has_turned(years + 1, bought_on, day)
}

// Gear becomes a year older on the anniversary of its purchase.
pub fn full_years(bought_on: time.Date, day: time.Date) -> Int {
  has_had_anniversary =
    day.month > bought_on.month or (day.month == bought_on.month and day.day >= bought_on.day)
  max(0, Int(day.year) - Int(bought_on.year) - (if has_had_anniversary { 0 } else { 1 }))
}

pub fn Rates.percent_left(self, kind: Kind, years: Int) -> Int {
  max(Int(@floor), 100 - years * @yearly(kind))
}

// Values `count` of a lot on a day.
pub fn Rates.value(self, listed: Gear, count: Int, day: time.Date) -> Valuation {
  spec paid = count * listed.price
  spec reduction = result.years * @yearly(listed.kind)
  claim is_age(result.years, listed.bought_on, day)
  claim result.percent == max(Int(@floor), 100 - reduction)
  claim if count >= 0 { -50 < result.value * 100 - paid * result.percent <= 50 }

  // The mutual never counts gear as worth more than was paid for it, or as a debt.
  claim if count >= 0 { 0 <= result.value <= paid }

  years = full_years(listed.bought_on, day)
  percent = @percent_left(listed.kind, years)
  Valuation { years, percent, value: worth(count, listed.price, percent) }
}

// Half a krone is rounded up.
pub fn worth(count: Int, price: Int, percent: Int) -> Int { (count * price * percent + 50) / 100 }

pub proof fn never_gains_with_age(
  rates: Rates,
  listed: Gear,
  count: gear.Count,
  day: time.Date,
  later: time.Date,
) {
  require day <= later
  claim rates.value(listed, count, later).value <= rates.value(listed, count, day).value
}

// So many of a lot, and what they were worth on the day of a loss.
pub data Tally { count: Int, price: Int, percent: Int, value: Int }

// Values another number of the same lot.
pub fn Tally.with_count(self, count: Int) -> Tally {
  spec exact = count * @price * @percent
  claim (result.count, result.price, result.percent) == (count, @price, @percent)
  claim if exact >= 0 { -50 < result.value * 100 - exact <= 50 }

  Tally { ..self, count, value: worth(count, @price, @percent) }
}
