// A recorded loss, and the steps that are taken to settle it. Like a register, a case is only ever
// added to.
import ../share/gear { Amount, Day, Note }
import ../share/lost_lot { LatestCeiling }
import ../share/valuing { Tally }
import ./deductible { Deductible }
import ./rebuild { Line, Loss }
import ./settlement { Settlement }

// A skipper's losses are numbered from 1, so that a number says nothing of anyone else's.
pub data LossId { skipper_id: Text, number: Int }

// `deductible` is the one that applied when the loss happened.
pub data Case {
  loss: Loss,
  description: Text,
  assessor_id: Text,
  recorded_at: Moment,
  deductible: Deductible = 0,
}

// An assessor's answer to the late entries on one lot of gear. `line` is what those had aboard at
// the time, so that what was accepted isn't changed by any that follow. If they're not accepted,
// the lot is kept as declared, unless the assessor has `counted` it.
pub data Ruling { gear: Int, name: Text, line: Line?, is_accepted: Bool, counted: Tally? = none }

pub fn Ruling.replaces_declared(self) -> Bool { @is_accepted or @counted is not none }

// What it puts in place of the declared line, if it replaces that.
fn Ruling.value(self) -> Int { @counted?.value else @line?.value else 0 }

// Whether it's still an answer to what all the entries say of its lot.
pub fn Ruling.is_current(self, with_late: Line?, owned: Tally) -> Bool {
  counted = @counted else return @line == with_late
  (@line?.count else 0) == (with_late?.count else 0)
    and owned.with_count(counted.count).value == counted.value
    and counted.count <= owned.count
}

// The most of a lot that an assessor lets this loss settle. Its step's text has the reason.
pub data Ceiling { gear: Int, name: Text, count: Int }

// Money that was paid or paid back. Its step's text has the reference or the reason.
pub data Payment { amount: Amount, day: Day }

// A case that should never have been recorded is dropped. `limit` sets a ceiling, and keeps that
// name because saved steps and replies have it.
pub type Act =
  | remark
  | rule(Ruling)
  | close(total: Int)
  | drop
  | reopen
  | limit(Ceiling)
  | pay(Payment)
  | repay(Payment)

// A closing has the `settlement` that it fixed, unless it's from before there were any. That's
// shared and not copied, so that a loss can be read however often a long one has been fixed.
pub data Step {
  author_id: Text,
  made_at: Moment,
  act: Act,
  text: Note,
  settlement: Frozen<Settlement>? = none,
}

pub table Status | label: Str {
  open           | "Open"
  closed         | "Closed"
  dropped        | "Dropped"
}

pub table Status.allows(self, act: Act) -> Bool {
  _       | :remark              => true
  :closed | :pay(_) or :repay(_) => true
  :open   | :pay(_) or :reopen   => false
  :open   | _                    => true
  _       | :reopen              => true
  _       | _                    => false
}

// Nothing is decided about a loss that's closed or dropped, until it's reopened.
pub proof fn only_an_open_loss_is_decided(status: Status, act: Act) {
  claim if act is not :pay(_) | :repay(_) {
    status.allows(act) == (act is :remark or (act is :reopen) != (status is :open))
  }

  claim if act is :pay(_) { status.allows(act) == (status is :closed) }
  claim if act is :repay(_) { status.allows(act) == (status is not :dropped) }
}

pub spec fn status_after(steps: [Step]) -> Status {
  last = steps.last() else return :open
  match last.act {
    :close(_) => :closed
    :drop => :dropped
    :reopen => :open
    :remark | :rule(_) | :limit(_) | :pay(_) | :repay(_) => status_after(steps[..steps.size - 1])
  }
}

pub fn status(steps: [Step]) -> Status {
  claim result == status_after(steps)

  match steps.last_where(step => step.act is :close(_) | :drop | :reopen)?.act {
    some(:close(_)) => :closed
    some(:drop) => :dropped
    else => :open
  }
}

pub spec fn fixed_after(steps: [Step]) -> Settlement? {
  claim if status_after(steps) is :dropped { result is none }

  last = try steps.last()
  match last.act {
    :close(_) => (try last.settlement).value
    :drop => none
    else => fixed_after(steps[..steps.size - 1])
  }
}

// What the latest closing fixed. Reopening the loss leaves that in place, but dropping it doesn't.
pub fn fixed_settlement(steps: [Step]) -> Settlement? {
  claim identical(result, fixed_after(steps))

  last = try steps.last_where(step => step.act is :close(_) | :drop)
  if last.act is :close(_) { copy (try last.settlement).value } else { none }
}

// The loss was closed after `count` steps, and all the rest were in turn. Whatever they are, it has
// the same settlement unless one of them reopens it.
pub proof fn closing_fixes_the_settlement(steps: [Step], count: Size) {
  require count <= steps.size and status_after(steps[..count]) is :closed
  require every i in count..steps.size {
    status_after(steps[..i]).allows(steps[i].act) and steps[i].act is not :reopen
  }

  claim status_after(steps) is :closed and fixed_after(steps) == fixed_after(steps[..count])

  if count < steps.size { closing_fixes_the_settlement(steps[..steps.size - 1], count) }
}

pub spec fn due_after(steps: [Step]) -> Int? {
  if status_after(steps) is :closed { fixed_after(steps)?.due } else { none }
}

// Only a closed loss has an amount due.
pub fn due(steps: [Step]) -> Int? {
  claim result == due_after(steps)

  if status(steps) is :closed { fixed_settlement(steps)?.due } else { none }
}

// Payments less repayments.
pub spec fn paid_after(steps: [Step]) -> Int {
  steps.sum(step => {
    (if step.act is :pay(payment) { Int(payment.amount) } else { 0 })
      - (if step.act is :repay(repayment) { Int(repayment.amount) } else { 0 })
  })
}

pub fn paid(steps: [Step]) -> Int {
  claim result == paid_after(steps)

  steps.sum(step => match step.act {
    :pay(payment) => Int(payment.amount)
    :repay(payment) => -Int(payment.amount)
    else => 0
  })
}

pub spec fn latest_ruling(steps: [Step], lot: Int) -> Ruling? {
  last = try steps.last()
  if last.act is :rule(ruling) and ruling.gear == lot { return ruling }
  latest_ruling(steps[..steps.size - 1], lot)
}

// The latest ruling on each lot, by its number.
pub fn rulings(steps: [Step]) -> Map<Int, Ruling> {
  claim every lot: Int { result.get(lot) == latest_ruling(steps, lot) }
  claim every lot, ruling in result { ruling.gear == lot }

  var latest = Map<Int, Ruling>()
  for step in steps {
    if step.act is :rule(ruling) { latest[ruling.gear] = ruling }
  }

  latest
}

pub spec fn latest_ceiling(steps: [Step], lot: Int) -> Int? {
  last = try steps.last()
  if last.act is :limit(ceiling) and ceiling.gear == lot { return ceiling.count }
  latest_ceiling(steps[..steps.size - 1], lot)
}

// The latest ceiling on each lot, by its number.
pub fn ceilings(steps: [Step]) -> Map<Int, LatestCeiling> {
  claim every lot: Int { result.get(lot)?.count == latest_ceiling(steps, lot) }

  var latest = Map<Int, LatestCeiling>()
  for i, step in steps {
    if step.act is :limit(ceiling) {
      latest[ceiling.gear] = LatestCeiling {
        count: ceiling.count,
        reason: step.text,
        position: i + 1,
      }
    }
  }

  latest
}

// The latest ruling on each lot that isn't kept as declared.
pub fn replacements(steps: [Step]) -> List<Ruling> {
  claim every ruling: Ruling {
    result.has(ruling)
      == ((ruling.is_accepted or ruling.counted is not none)
        and latest_ruling(steps, ruling.gear) == ruling)
  }

  claim is_one_for_each_lot(result)

  rulings(steps).values().filter(ruling => ruling.replaces_declared())
}

pub spec fn is_one_for_each_lot(replacing: [Ruling]) -> Bool {
  every i, ruling in replacing {
    every earlier in replacing[..i] { earlier.gear != ruling.gear }
  }
}

// What a replacement adds to the declared total, or takes from it.
pub spec fn gain(declared: [Line], ruling: Ruling) -> Int {
  (ruling.counted?.value else ruling.line?.value else 0)
    - declared.sum(line => if line.gear == ruling.gear { line.value } else { 0 })
}

// What was declared, with each line that has been accepted or counted in place of the declared one.
pub fn agreed_total(declared: [Line], replacing: [Ruling]) -> Int {
  claim if replacing.is_empty() { result == rebuild.total(declared) }
  claim if is_one_for_each_lot(replacing) {
    result == declared.sum(line => line.value) + replacing.sum(ruling => gain(declared, ruling))
  }

  proof if is_one_for_each_lot(replacing) { each_ruling_replaces_its_lot(declared, replacing) }
  unchanged = declared.filter(line => not replacing.any(ruling => ruling.gear == line.gear))
  rebuild.total(unchanged) + replacing.sum(ruling => ruling.value())
}

proof fn each_ruling_replaces_its_lot(declared: [Line], replacing: [Ruling]) {
  require is_one_for_each_lot(replacing)
  claim declared.sum(line => if replacing.any(it => it.gear == line.gear) { 0 } else { line.value })
      + replacing.sum(ruling => ruling.value())
    == declared.sum(line => line.value) + replacing.sum(ruling => gain(declared, ruling))

  if replacing.size > 0 {
    each_ruling_replaces_its_lot(declared, replacing[..replacing.size - 1])
  }
}
