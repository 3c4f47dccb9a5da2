// A recorded loss, and the steps that are taken to settle it. Like a register, a case is only ever
// added to.
import ../share/gear { Note }
import ./rebuild { Line, Loss }

pub data Case { loss: Loss, description: Text, assessor_id: Text, recorded_at: Moment }

// An assessor's answer to the late entries on one lot of gear. `line` is what those had aboard at
// the time, so that what was accepted isn't changed by any that follow.
pub data Ruling { gear: Int, name: Text, line: Line?, is_accepted: Bool }

// A case that should never have been recorded is dropped.
pub type Act = remark | rule(Ruling) | close(total: Int) | drop | reopen

pub data Step { author_id: Text, made_at: Moment, act: Act, text: Note }

pub table Status | label: Str {
  open           | "Open"
  closed         | "Closed"
  dropped        | "Dropped"
}

pub table Status.allows(self, act: Act) -> Bool {
  _     | :remark => true
  :open | :reopen => false
  :open | _       => true
  _     | :reopen => true
  _     | _       => false
}

// Only remarks are added to a loss that's closed or dropped, until it's reopened.
pub proof fn only_an_open_loss_is_decided(standing: Status, act: Act) {
  claim standing.allows(act) == (act is :remark or (act is :reopen) != (standing is :open))
}

pub spec fn status_after(steps: [Step]) -> Status {
  last = steps.last() else return :open
  match last.act {
    :close(_) => :closed
    :drop => :dropped
    :reopen => :open
    :remark | :rule(_) => status_after(steps[..steps.size - 1])
  }
}

pub fn status(steps: [Step]) -> Status {
  claim result == status_after(steps)

  match steps.last_where(step => step.act is :close(_) | :drop | :reopen)?.act {
    some(:close(_)) => :closed
    some(:drop) => :dropped
    else => :open
  }
}

pub spec fn latest_ruling(steps: [Step], lot: Int) -> Ruling? {
  last = try steps.last()
  if last.act is :rule(ruling) and ruling.gear == lot { return ruling }
  latest_ruling(steps[..steps.size - 1], lot)
}

// The latest ruling on each lot, by its number.
pub fn rulings(steps: [Step]) -> Map<Int, Ruling> {
  claim every lot: Int { result.get(lot) == latest_ruling(steps, lot) }
  claim every lot, ruling in result { ruling.gear == lot }

  var latest = Map<Int, Ruling>()
  for step in steps {
    if step.act is :rule(ruling) { latest[ruling.gear] = ruling }
  }

  latest
}

pub fn accepted(steps: [Step]) -> List<Ruling> {
  claim every ruling: Ruling {
    result.has(ruling) == (ruling.is_accepted and latest_ruling(steps, ruling.gear) == ruling)
  }

  claim is_one_for_each_lot(result)

  rulings(steps).values().filter(ruling => ruling.is_accepted)
}

pub spec fn is_one_for_each_lot(accepted: [Ruling]) -> Bool {
  every i, ruling in accepted {
    every earlier in accepted[..i] { earlier.gear != ruling.gear }
  }
}

// What accepting a ruling adds to the declared total, or takes from it.
pub spec fn gain(declared: [Line], ruling: Ruling) -> Int {
  (ruling.line?.value else 0)
    - declared.sum(line => if line.gear == ruling.gear { line.value } else { 0 })
}

// What was declared, with each line that has been accepted in place of the declared one.
pub fn agreed_total(declared: [Line], accepted: [Ruling]) -> Int {
  claim if accepted.is_empty() { result == rebuild.total(declared) }
  claim if is_one_for_each_lot(accepted) {
    result == declared.sum(line => line.value) + accepted.sum(ruling => gain(declared, ruling))
  }

  proof if is_one_for_each_lot(accepted) { each_ruling_replaces_its_lot(declared, accepted) }
  unchanged = declared.filter(line => not accepted.any(ruling => ruling.gear == line.gear))
  rebuild.total(unchanged) + accepted.sum(ruling => ruling.line?.value else 0)
}

proof fn each_ruling_replaces_its_lot(declared: [Line], accepted: [Ruling]) {
  require is_one_for_each_lot(accepted)
  claim declared.sum(line => if accepted.any(it => it.gear == line.gear) { 0 } else { line.value })
      + accepted.sum(ruling => ruling.line?.value else 0)
    == declared.sum(line => line.value) + accepted.sum(ruling => gain(declared, ruling))

  if accepted.size > 0 {
    each_ruling_replaces_its_lot(declared, accepted[..accepted.size - 1])
  }
}
