// The words in which claims speak of the saved rows. None of this is built.
part of state

pub spec fn State.entry(self, skipper_id: Text, number: Int) -> Entry? {
  (try @entries.row((skipper_id, number))).read(private_rows.read_as(skipper_id))
}

pub spec fn State.case(self, skipper_id: Text, number: Int) -> Case? {
  stored = try @losses.row((skipper_id, number))
  stored.read(private_rows.read_as(stored.owner))
}

// These three give one skipper's rows with their keys, in order.
pub spec fn State.entry_rows(self, skipper_id: Text) -> [((Text, Int), Private<Entry>)] {
  @entries.entries().filter(row => row.0.0 == skipper_id)
}

pub spec fn State.loss_rows(self, skipper_id: Text) -> [((Text, Int), Private<Case>)] {
  @losses.entries().filter(row => row.0.0 == skipper_id)
}

pub spec fn State.step_rows(
  self,
  skipper_id: Text,
  number: Int,
) -> [((Text, Int, Int), Private<Step>)] {
  @steps.entries().filter(row => row.0.0 == skipper_id and row.0.1 == number)
}

pub spec fn State.steps_of(self, skipper_id: Text, number: Int) -> [Step] {
  @step_rows(skipper_id, number).map(row => inside(row.1))
}

pub spec fn State.status_of(self, skipper_id: Text, number: Int) -> Status {
  cases.status_after(@steps_of(skipper_id, number))
}

// `State.invariants` proves this of every change, and of the rows that a server starts with.
pub spec fn State.is_valid(self) -> Bool { @has_numbered_entries() and @has_last_entries() }

spec fn State.has_last_entries(self) -> Bool {
  every skipper_id: Text, number: Int {
    if @losses.row((skipper_id, number)) is some(stored) {
      stored.read(private_rows.read_as(skipper_id))?.loss.last_entry is some(last)
        and @entries.row((skipper_id, last)) is not none
    }
  }
}

spec fn State.has_numbered_entries(self) -> Bool {
  every skipper_id: Text, number: Int {
    if @entries.row((skipper_id, number)) is not none {
      @entry(skipper_id, number)?.number == number
        and (number == 1 or (number > 1 and @entries.row((skipper_id, number - 1)) is not none))
    }
  }
}

pub proof fn new_state_is_valid() { claim State {}.is_valid() }

// Whether it still has every entry and recorded loss that `earlier` had.
pub spec fn State.keeps(self, earlier: State) -> Bool {
  every key: (Text, Int) {
    (earlier.entries.row(key) is none or @entries.row(key) == earlier.entries.row(key))
      and (earlier.losses.row(key) is none or @losses.row(key) == earlier.losses.row(key))
  }
}

// Whether it also has the same reductions, and any new entry or reduction is stamped `since` or
// later.
pub spec fn State.follows(self, earlier: State, since: Moment) -> Bool {
  @keeps(earlier)
    and (every skipper_id: Text, number: Int {
      if @entry(skipper_id, number) is some(entry) {
        earlier.entry(skipper_id, number) is not none or entry.made_at >= since
      }
    })
    and (every number: Int {
      @rate_changes.row(number) == earlier.rate_changes.row(number)
        or (earlier.rate_changes.row(number) is none
          and @rate_changes.row(number) is some(change)
          and change.made_at >= since)
    })
}

// Whether this is the skipper's whole register, in order.
pub spec fn State.has_register(self, skipper_id: Text, entries: [Entry]) -> Bool {
  every number: Int { @entry(skipper_id, number) == entries.get(number - 1) }
}

pub proof fn numbers_have_no_gaps(numbers: [Int]) {
  require every i in 0..numbers.size {
    every j in 0..i { numbers[j] < numbers[i] }
  }

  require every number in numbers { number == 1 or (number > 1 and numbers.has(number - 1)) }
  claim every i, number in numbers { number == i + 1 }

  if numbers.size > 0 { numbers_have_no_gaps(numbers[..numbers.size - 1]) }
}
