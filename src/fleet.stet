// Picking a boat and a day.
import calls
import fields
import time
import server/backend { Now, Staff, User }
import server/http
import server/members { Member }
import ../share/gear { Boat, Day }
import ./access
import ./account
import ./cases
import ./norway
import ./rebuild { Loss }
import ./reduction
import ./register { Entry, Fact }
import ./report { Report }
import ./state { State, database }

// `former_names` lets a search find a boat by what it was called at the time of a loss. Two
// skippers can have the same name and boat, but not the same `email`.
pub data FleetBoat {
  skipper_id: Text,
  number: Int,
  name: Text,
  mark: Text,
  skipper: Text,
  email: Text,
  is_disabled: Bool,
  former_names: Text,
  is_withdrawn: Bool,
  last_entry: time.Date,
}

pub FleetBoat is fields.Fields

// `recorded_as` is the number of the loss on that day, if one has been recorded.
pub data BoatDay { boat: Boat, skipper: Text, report: Report?, recorded_as: Int?, may_record: Bool }

// Every boat that has ever been entered, so that withdrawing one can't hide it.
export query boats(staff: Staff, request: http.Request) -> List<FleetBoat> {
  (user, accounts) = (User.of_staff(staff), database.members())
  database.read(request, db => db.names.all().keys().flat_map(id => match accounts.get(id) {
    some(member) => boats_of(member, account.name_of(db, id), access.entries(db, user, id))
    none => List<FleetBoat>()  // They were invited after this request began.
  }))
}

fn boats_of(member: Member, skipper: Str, entries: [Entry]) -> List<FleetBoat> {
  last = entries.last() else return []
  var facts_by_boat = Map<Int, List<Fact>>()
  for entry in entries {
    if entry.fact is :boat(_) | :withdrawn {
      facts_by_boat.get_or_insert(entry.subject, []).push(entry.fact)
    }
  }

  register.all_boats(entries).map((number, boat) => {
    facts = facts_by_boat.get(number) else panic("every boat has an entry")
    FleetBoat {
      skipper_id: member.id,
      number,
      name: boat.name,
      mark: boat.mark,
      skipper,
      email: member.name,
      is_disabled: member.disabled,
      former_names: former_names(facts, boat).join(", "),
      is_withdrawn: facts.has(:withdrawn),
      last_entry: norway.day_of(last.made_at),
    }
  })
}

fn former_names(facts: [Fact], now: Boat) -> List<Text> {
  var names = Set<Text>()
  for fact in facts {
    if fact is :boat(was) and was.name != now.name { names.add(was.name) }
  }

  names.into_list()
}

// Until a day has been picked, there's no report.
export query boat_day(
  user: User,
  db: State,
  now: Now,
  skipper_id: Text,
  boat: Int,
  day: Day?,
  time_of_day: time.TimeOfDay?,
) -> BoatDay {
  claim if succeeds { (result.report is none) == (day is none) }
  claim if succeeds and day is some(picked) and result.report is some(report) {
    report.is_of(access.entries(db, user, skipper_id), loss_at(db, now, boat, picked, time_of_day))
  }

  entries = access.entries(db, user, skipper_id)
  loss = day.map(it => loss_at(db, now, boat, it, time_of_day))
  BoatDay {
    boat: find_boat(entries, boat),
    skipper: account.name_of(db, skipper_id),
    report: loss.map(it => Report.of(entries, it)),
    recorded_as: if loss is some(picked) {
      recorded_as(db, user, skipper_id, picked)
    } else {
      none
    },
    may_record: access.may_assess(user.id, user.role, skipper_id),
  }
}

pub fn find_boat(entries: [Entry], number: Int) -> Boat {
  claim if fails refusal { refusal == calls.not_found() }
  claim succeeds == entries.any(entry => entry.subject == number and entry.fact is :boat(_))

  register.all_boats(entries).get(number) else fail calls.not_found()
}

// A loss can't be in the future, since entries could then still be added to what was declared.
pub fn loss_at(
  db: State,
  now: Moment,
  boat: Int,
  day: time.Date,
  time_of_day: time.TimeOfDay?,
) -> Loss {
  claim if succeeds { result.cutoff <= now }
  spec moment = norway.moment_at(day, time_of_day)
  claim succeeds == (moment <= now)
  claim if succeeds {
    result == Loss {
      boat,
      day,
      time_of_day,
      cutoff: moment,
      rates: reduction.for_a_loss(db.rate_changes.all().values(), moment),
    }
  }

  cutoff = norway.moment_at(day, time_of_day)
  if cutoff > now {
    fail calls.invalid("That's still in the future. Pick a day and a time that have been.")
  }

  rates = reduction.for_a_loss(db.rate_changes.all().values(), cutoff)
  Loss { boat, day, time_of_day, cutoff, rates }
}

// Returns the number under which a loss on that boat and day has been recorded. One that was
// dropped doesn't count, so that it can be recorded again with the right time.
pub fn recorded_as(db: State, user: User, skipper_id: Str, loss: Loss) -> Int? {
  claim if fails refusal { refusal == calls.not_found() }
  claim if access.owns_their_rows(db, user) { succeeds }
  claim if succeeds { result == first_not_dropped(db, user, skipper_id, loss) }
  claim if succeeds and (user.role > 0 or user.id == skipper_id) {
    (result is none) == is_day_free(db, skipper_id, loss.boat, loss.day)
  }

  for (owner_id, number, case) in access.cases(db, user) {
    if (owner_id, case.loss.boat, case.loss.day) != (skipper_id, loss.boat, loss.day) { continue }
    if cases.status(access.steps(db, user, skipper_id, number)) is not :dropped { return number }
  }

  none
}

// What `recorded_as` finds, in terms of the rows that the user may read.
pub spec fn first_not_dropped(db: State, user: User, skipper_id: Text, loss: Loss) -> Int? {
  opaque
  access.readable_losses(db, user)
    .first_where(row => {
      (owner_id, number) = row.0
      owner_id == skipper_id
        and db.case(owner_id, number) is some(case)
        and (case.loss.boat, case.loss.day) == (loss.boat, loss.day)
        and db.status_of(owner_id, number) is not :dropped
    })?.0.1
}

// Whether every loss that's recorded for this boat and day has been dropped.
pub spec fn is_day_free(db: State, skipper_id: Text, boat: Int, day: time.Date) -> Bool {
  opaque
  every number: Int {
    if db.case(skipper_id, number) is some(case)
        and (case.loss.boat, case.loss.day) == (boat, day) {
      db.status_of(skipper_id, number) is :dropped
    }
  }
}
