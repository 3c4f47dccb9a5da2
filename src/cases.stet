// A recorded loss, and the steps that are taken to settle it. Like a register, a case is only ever
// added to.
import ../share/gear { Note }
import ./rebuild { Line, Loss }

pub data Case { loss: Loss, description: Text, assessor_id: Text, recorded_at: Moment }

// An assessor's answer to the late entries on one lot of gear. `line` is what those had aboard at
// the time, so that what was accepted isn't changed by any that follow.
pub data Ruling { gear: Int, name: Text, line: Line?, is_accepted: Bool }

// A case that should never have been recorded is dropped.
pub type Act = remark | rule(Ruling) | close(total: Int) | drop | reopen

pub data Step { author_id: Text, made_at: Moment, act: Act, text: Note }

pub table Status | label: Str {
  open           | "Open"
  closed         | "Closed"
  dropped        | "Dropped"
}

pub table Status.allows(self, act: Act) -> Bool {
  _     | :remark => true
  :open | :reopen => false
  :open | _       => true
  _     | :reopen => true
  _     | _       => false
}

pub fn status(steps: [Step]) -> Status {
  match steps.last_where(step => step.act is :close(_) | :drop | :reopen)?.act {
    some(:close(_)) => :closed
    some(:drop) => :dropped
    else => :open
  }
}

// The latest ruling on each lot, by its number.
pub fn rulings(steps: [Step]) -> Map<Int, Ruling> {
  var latest = Map<Int, Ruling>()
  for step in steps {
    if step.act is :rule(ruling) { latest[ruling.gear] = ruling }
  }

  latest
}

pub fn accepted(steps: [Step]) -> List<Ruling> {
  rulings(steps).values().filter(ruling => ruling.is_accepted)
}

// What was declared, with each line that has been accepted in place of the declared one.
pub fn agreed_total(declared: [Line], accepted: [Ruling]) -> Int {
  claim if accepted.is_empty() { result == rebuild.total(declared) }

  unchanged = declared.filter(line => not accepted.any(ruling => ruling.gear == line.gear))
  rebuild.total(unchanged) + accepted.sum(ruling => ruling.line?.value else 0)
}
