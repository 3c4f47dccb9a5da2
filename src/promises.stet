// The brief's main rule, proved of the queries that the page calls: the total declared before a
// loss never changes because of anything entered afterward. Nothing calls this code.
//
// `State.rules` proves that every change leaves a State that `follows` the one before it, and
// `changes_add_up` carries that over any number of them.
import time
import server/backend { Now, User }
import ../share/gear { Day }
import ./access
import ./cases { LossId }
import ./fleet
import ./losses
import ./norway
import ./rebuild { Loss }
import ./reduction { RateChange }
import ./register { Entry }
import ./state { State }

pub proof fn changes_add_up(first: State, second: State, third: State, since: Moment, now: Moment) {
  require second.keeps(first) and third.keeps(second)
  claim third.keeps(first)
  claim if since <= now and second.follows(first, since) and third.follows(second, now) {
    third.follows(first, since)
  }
}

// Whoever looks up a boat's day, and whenever, they get the same declared gear and total.
pub proof fn a_days_total_never_changes(
  earlier: State,
  later: State,
  reader: User,
  later_reader: User,
  now: Now,
  later_now: Now,
  skipper_id: Text,
  boat: Int,
  day: Day,
  time_of_day: time.TimeOfDay?,
) {
  require earlier.is_valid() and later.is_valid()
  require later.follows(earlier, norway.moment_at(day, time_of_day))
  claim if fleet.boat_day(reader, earlier, now, skipper_id, boat, day, time_of_day) returns first {
    if fleet.boat_day(
      later_reader, later, later_now, skipper_id, boat, day, time_of_day,
    ) returns second {
      first.report?.declared == second.report?.declared
        and first.report?.declared_total == second.report?.declared_total
    }
  }

  cutoff = norway.moment_at(day, time_of_day)
  same_rates_apply(earlier, later, cutoff)
  if access.entries(earlier, reader, skipper_id) returns was {
    if access.entries(later, later_reader, skipper_id) returns entries {
      register_only_grows(earlier, later, skipper_id, was, entries)
      prove every entry in entries[was.size..] { entry.made_at >= cutoff }
      if fleet.loss_at(earlier, now, boat, day, time_of_day) returns loss {
        rebuild.later_entries_change_nothing(entries, was.size, loss)
      }
    }
  }
}

// Once a loss is recorded, that's so whatever the later stamps say, as when a clock is set back.
pub proof fn a_recorded_total_never_changes(
  earlier: State,
  later: State,
  reader: User,
  later_reader: User,
  id: LossId,
) {
  require earlier.is_valid() and later.is_valid() and later.keeps(earlier)
  claim if losses.one(reader, earlier, id) returns first {
    if losses.one(later_reader, later, id) returns second {
      first.report.declared == second.report.declared
        and first.report.declared_total == second.report.declared_total
    }
  }

  if access.entries(earlier, reader, id.skipper_id) returns was {
    if access.entries(later, later_reader, id.skipper_id) returns entries {
      register_only_grows(earlier, later, id.skipper_id, was, entries)
      if earlier.case(id.skipper_id, id.number) is some(case) {
        prove later.case(id.skipper_id, id.number) == case
        prove case.loss.last_entry is some(last) and last <= was.size
        rebuild.later_entries_change_nothing(entries, was.size, case.loss)
      }
    }
  }
}

proof fn register_only_grows(
  earlier: State,
  later: State,
  skipper_id: Text,
  was: [Entry],
  entries: [Entry],
) {
  require later.is_valid() and later.keeps(earlier)
  require earlier.has_register(skipper_id, was) and later.has_register(skipper_id, entries)
  claim was.size <= entries.size and entries[..was.size] == was
  claim every i in was.size..entries.size {
    entries[i].number == i + 1
      and later.entry(skipper_id, i + 1) == entries[i]
      and earlier.entry(skipper_id, i + 1) is none
  }

  prove later.entry(skipper_id, was.size) == earlier.entry(skipper_id, was.size) or was.size == 0
}

proof fn same_rates_apply(earlier: State, later: State, cutoff: Moment) {
  require later.follows(earlier, cutoff)
  claim if earlier.rate_changes.all().values() returns was {
    if later.rate_changes.all().values() returns changes {
      reduction.for_a_loss(was, cutoff) == reduction.for_a_loss(changes, cutoff)
    }
  }

  // Both have the same settings from before the cutoff, and list them in the same order.
  (old_rows, new_rows) = (earlier.rate_changes.entries(), later.rate_changes.entries())
  (old_in_time, new_in_time) =
    (old_rows.filter(row => row.1.made_at < cutoff), new_rows.filter(row => row.1.made_at < cutoff))
  prove every row in old_in_time {
    later.rate_changes.row(row.0) == row.1 and new_rows.has(row) and new_in_time.has(row)
  }

  prove every row in new_in_time {
    earlier.rate_changes.row(row.0) == row.1 and old_rows.has(row) and old_in_time.has(row)
  }

  same_members_sorted(old_in_time, new_in_time, (x, y) => x.0 < y.0)
  filter_values(old_rows, cutoff)
  filter_values(new_rows, cutoff)
  if earlier.rate_changes.all().values() returns was {
    if later.rate_changes.all().values() returns changes {
      prove was == old_rows.map(row => row.1)
      prove changes == new_rows.map(row => row.1)
    }
  }
}

proof fn filter_values(rows: [(Int, RateChange)], cutoff: Moment) {
  claim rows.map(row => row.1).filter(change => change.made_at < cutoff)
    == rows.filter(row => row.1.made_at < cutoff).map(row => row.1)
}
