// These tests break each rule in `State.rules` on purpose. The mutations never do, so nothing else
// would notice if a rule were weakened or removed.
import time
import ../share/gear { Amount, Boat, Note }
import ../share/valuing { Rates }
import ./cases { Payment }
import ./deductible { Deductible }
import ./rebuild { Loss }
import ./samples
import ./settlement { Settlement }

const now = samples.moment("2027-03-01T09:00:00Z")
const own_rates = Rates { ..valuing.starting_rates, pots: 1 }

fn boat_entry(number: Int, made_at: Moment = now) -> Entry {
  Entry {
    number,
    subject: number,
    made_at,
    fact: :boat(Boat { name: "Boat {number}", mark: "" }),
    note: "",
  }
}

fn rate_change(made_at: Moment) -> RateChange {
  RateChange { rates: own_rates, made_at, author_id: "admin" }
}

fn put_entry(edit current: State, skipper_id: Str, entry: Entry) {
  current.entries.put((skipper_id, entry.number), Private(skipper_id, entry))
}

// It's now 10:00 in Norway, and the reduction was set at 09:00.
fn loss_at(clock: Str, cutoff: Moment, rates: Rates) -> Loss {
  (day, time_of_day) = (samples.day("2027-03-01"), time.TimeOfDay.parse(clock))
  Loss { boat: 1, day, time_of_day, cutoff, rates, last_entry: 1 }
}

const loss_just_now = loss_at("10:00", now, own_rates)
const loss_before_the_setting = loss_at("09:00", now - 1h, valuing.starting_rates)

fn put_loss(
  edit current: State,
  number: Int,
  loss: Loss = loss_just_now,
  assessor_id: Str = "astrid",
  recorded_at: Moment = now,
  amount: Deductible = 0,
) {
  case = Case { loss, description: "Storm", assessor_id, recorded_at, deductible: amount }
  current.losses.put(("kari", number), Private("kari", case))
}

fn put_step(
  edit current: State,
  position: Int,
  author_id: Str,
  act: Act,
  made_at: Moment = now,
  loss: Int = 1,
) {
  current.steps.put(("kari", loss, position), Private("kari", Step {
    author_id,
    made_at,
    act,
    text: "",
  }))
}

// Kari has a boat and a loss.
fn with_a_loss() -> State {
  var before = State {}
  before.names.put("kari", "K")
  put_entry(edit before, "kari", boat_entry(1, made_at: now - 1h))
  before.rate_changes.put(1, rate_change(now - 1h))
  put_loss(edit before, 1, loss_before_the_setting)
  put_step(edit before, 1, "kari", :remark)
  before
}

// Returns the rule that stops `user_id` from making this edit to that State.
fn broken_rule(user_id: Str, role: Role = :skipper, make_edit: fn(edit State)) -> Text? {
  broken_from(with_a_loss(), user_id, role, make_edit)
}

fn broken_from(before: State, user_id: Str, role: Role, make_edit: fn(edit State)) -> Text? {
  var after = copy before, tx = saved_state.fake_tx(user_id, now, role.rank())
  make_edit(edit after)
  saved_state.run_rules(before, after, edit tx)
  tx.broken_rule.map(error => "{error.text()}")
}

test "only staff can set someone else's name" {
  expect broken_rule("kari", db => db.names.put("kari", "Kari")) is none
  expect broken_rule("ola", db => db.names.put("kari", "Kari")) is not none
  expect broken_rule("ola", :assessor, db => db.names.put("kari", "Kari")) is none
}

test "nobody makes an account for themselves" {
  expect broken_rule("ola", db => db.names.put("ola", "Kari")) == "only staff add an account"
  expect broken_rule("astrid", :assessor, db => db.names.put("ola", "Ola")) is none
}

test "no entry is ever changed or removed" {
  (rule, role) = ("no entry is ever changed or removed", each(Role.all))
  expect broken_rule("kari", role, db => put_entry(edit db, "kari", boat_entry(1))) == rule
  expect broken_rule("kari", role, db => db.entries.remove(("kari", 1))) == rule
}

test "only a skipper writes in their register" {
  rule = "only a skipper writes in their register"
  expect broken_rule("kari", db => put_entry(edit db, "kari", boat_entry(2))) is none
  expect broken_rule("ola", each(Role.all), db => put_entry(edit db, "kari", boat_entry(2))) == rule
  expect broken_rule("ola", db => db.entries.put(("ola", 1), Private("kari", boat_entry(1))))
    == rule
}

test "an entry is stamped with when it was made" {
  entry = boat_entry(2, made_at: now + each(-1ms, 1ms))
  expect broken_rule("kari", db => put_entry(edit db, "kari", entry))
    == "an entry is stamped with when it was made"
}

test "a new entry takes the next number" {
  rule = "a new entry takes the next number"
  expect broken_rule("kari", db => put_entry(edit db, "kari", boat_entry(each(-1, 0, 3)))) == rule
  expect broken_rule("ola", db => put_entry(edit db, "ola", boat_entry(2))) == rule
  for (last, broken) in [(3, none), (4, some(Text(rule)))] {
    expect broken_rule("kari", db => {
      for number in [2, last] { put_entry(edit db, "kari", boat_entry(number)) }
    }) == broken
  }
}

test "entries are numbered from 1, with no gaps" {
  var damaged = State {}
  put_entry(edit damaged, "kari", boat_entry(7))
  expect broken_from(damaged, "kari", :skipper, db => put_entry(edit db, "kari", boat_entry(2)))
    == "entries are numbered from 1, with no gaps"
}

test "a register always adds up" {
  entry = Entry { ..boat_entry(2), fact: :gear(samples.pots(:aboard(9))) }
  expect broken_rule("kari", db => put_entry(edit db, "kari", entry)) == "a register always adds up"
}

const reduction_rule = "only an admin adds a reduction, and never for the past"

test "only an admin sets the reduction, and never for the past" {
  rule = reduction_rule
  expect broken_rule("admin", :admin, db => db.rate_changes.put(2, rate_change(now))) is none
  expect broken_rule("astrid", :assessor, db => db.rate_changes.put(2, rate_change(now))) == rule
  expect broken_rule("admin", :admin, db => db.rate_changes.put(2, rate_change(now - 1ms))) == rule
  expect broken_rule("admin", :admin, db => db.rate_changes.put(1, rate_change(now))) == rule
  expect broken_rule("admin", :admin, db => db.rate_changes.remove(1)) == rule
}

test "a reduction's day is one that hasn't begun" {
  for (on, is_fair) in [("2027-02-28", false), ("2027-03-01", false), ("2027-03-02", true)] {
    change = RateChange { ..rate_change(now), applies_from: samples.day(on) }
    broken = broken_rule("admin", :admin, db => db.rate_changes.put(2, change))
    if is_fair { expect broken is none } else { expect broken == reduction_rule }
  }
}

test "a new reduction takes the next number, and has its author's name" {
  (admin_id, number) = each(("admin", 0), ("admin", 3), ("berit", 2))
  expect broken_rule(admin_id, :admin, db => db.rate_changes.put(number, rate_change(now)))
    == reduction_rule
}

fn put_deductible(edit current: State, number: Int, made_at: Moment = now) {
  current.deductibles.put(number, DeductibleChange { amount: 2_000, made_at, author_id: "admin" })
}

// It was set to 2 000 kr at 09:00.
fn with_a_deductible() -> State {
  var before = with_a_loss()
  put_deductible(edit before, 1, made_at: now - 1h)
  before
}

const deductible_rule = "only an admin adds a deductible, and never for the past"

test "an admin adds each deductible, in turn, with a name and a stamp" {
  (rule, before) = (deductible_rule, with_a_deductible())
  expect broken_from(before, "admin", :admin, db => put_deductible(edit db, 2)) is none
  expect broken_from(before, "admin", :assessor, db => put_deductible(edit db, 2)) == rule
  expect broken_from(before, "berit", :admin, db => put_deductible(edit db, 2)) == rule
  expect broken_from(before, "admin", :admin, db => put_deductible(edit db, 2, now - 1ms)) == rule
  expect broken_from(before, "admin", :admin, db => put_deductible(edit db, each(0, 1, 3))) == rule
  expect broken_from(before, "admin", :admin, db => db.deductibles.remove(1)) == rule
}

test "a deductible's day is one that hasn't begun" {
  (on, is_fair) = each(("2027-02-28", false), ("2027-03-01", false), ("2027-03-02", true))
  change = DeductibleChange {
    amount: 1,
    made_at: now,
    author_id: "admin",
    applies_from: samples.day(on),
  }

  broken = broken_rule("admin", :admin, db => db.deductibles.put(1, change))
  if is_fair { expect broken is none } else { expect broken == deductible_rule }
}

test "a loss has the deductible that applied when it happened" {
  (loss, applied) = each((loss_just_now, 2_000), (loss_before_the_setting, 0))
  amount: Deductible = each(0, 2_000)
  broken = broken_from(
    with_a_deductible(),
    "astrid",
    :assessor,
    db => put_loss(edit db, 2, loss, amount: amount),
  )
  if amount == applied {
    expect broken is none
  } else {
    expect broken == "a loss has the deductible that applied when it happened"
  }
}

test "nothing about a loss is ever changed or removed" {
  for_losses = "no recorded loss is ever changed or removed"
  expect broken_rule("admin", :admin, db => put_loss(edit db, 1)) == for_losses
  expect broken_rule("admin", :admin, db => db.losses.remove(("kari", 1))) == for_losses

  rule = "no step is ever changed or removed"
  expect broken_rule("admin", :admin, db => put_step(edit db, 1, "admin", :remark)) == rule
  expect broken_rule("kari", db => db.steps.remove(("kari", 1, 1))) == rule
}

test "a loss is recorded afterward, by an assessor whose boat it isn't" {
  rule = "a loss is recorded afterward, by an assessor whose boat it isn't"
  expect broken_rule("astrid", :assessor, db => put_loss(edit db, 2)) is none
  ahead = Loss { ..loss_just_now, cutoff: now + 1ms }
  expect broken_rule("astrid", :assessor, db => put_loss(edit db, 2, ahead)) == rule
  expect broken_rule("kari", each(Role.all), db => put_loss(edit db, 2)) == rule
  expect broken_rule("ola", db => put_loss(edit db, 2)) == rule
}

test "a loss has its own day's cutoff and reduction, and the register as it stands" {
  fair = loss_before_the_setting
  expect broken_rule("astrid", :assessor, db => put_loss(edit db, 2, fair)) is none
  loss = each(
    Loss { ..fair, rates: own_rates },
    Loss { ..loss_just_now, rates: valuing.starting_rates },
    Loss { ..fair, cutoff: fair.cutoff - 1ms },
    Loss { ..fair, day: samples.day("2027-02-28") },
    Loss { ..fair, time_of_day: none },
    Loss { ..fair, last_entry: none },
    Loss { ..fair, last_entry: 0 },
    Loss { ..fair, last_entry: 2 },
  )
  expect broken_rule("astrid", :assessor, db => put_loss(edit db, 2, loss))
    == "a loss has its own day's cutoff and reduction, and the register as it stands"
}

test "a loss's last entry is in its register" {
  no_entries = Loss { ..loss_at("10:00", now, valuing.starting_rates), last_entry: 0 }
  expect broken_from(State {}, "astrid", :assessor, db => put_loss(edit db, 1, no_entries))
    == "a loss's last entry is in its register"
}

test "a loss has its assessor's name and a stamp" {
  (assessor_id, recorded_at) = each(("bjorn", now), ("astrid", now - 1ms), ("astrid", now + 1ms))
  expect broken_rule(
    "astrid",
    :assessor,
    db => put_loss(edit db, 2, assessor_id: assessor_id, recorded_at: recorded_at),
  ) == "a loss has its assessor's name and a stamp"
}

test "what's said about a loss has its author's name and a stamp" {
  rule = "what's said about a loss has its author's name and a stamp"
  expect broken_rule("kari", db => put_step(edit db, 2, "kari", :remark)) is none
  expect broken_rule("kari", db => put_step(edit db, 2, "astrid", :remark)) == rule
  expect broken_rule("kari", db => put_step(edit db, 2, "kari", :remark, now - 1ms)) == rule
}

test "a loss is decided by an assessor whose boat it isn't" {
  (rule, act) = ("a loss is decided by an assessor whose boat it isn't", each(Act.close(1), :drop))
  expect broken_rule("astrid", :assessor, db => put_step(edit db, 2, "astrid", act)) is none
  expect broken_rule("kari", each(Role.all), db => put_step(edit db, 2, "kari", act)) == rule
  expect broken_rule("ola", db => put_step(edit db, 2, "ola", act)) == rule
}

test "a loss is between its skipper and the assessors" {
  rule = "a loss is between its skipper and the assessors"
  expect broken_rule("astrid", :assessor, db => put_step(edit db, 2, "astrid", :remark)) is none
  expect broken_rule("ola", db => put_step(edit db, 2, "ola", :remark)) == rule
  expect broken_rule("kari", db => put_step(edit db, 1, "kari", :remark, loss: 2)) == rule
}

test "a loss or a step belongs to the skipper in its key" {
  case = Case { loss: loss_just_now, description: "Storm", assessor_id: "astrid", recorded_at: now }
  step = Step { author_id: "astrid", made_at: now, act: :remark, text: "" }
  for (owner, is_fair) in [("kari", true), ("ola", false)] {
    broken = [
      broken_rule("astrid", :assessor, db => db.losses.put(("kari", 2), Private(owner, case))),
      broken_rule("astrid", :assessor, db => db.steps.put(("kari", 1, 2), Private(owner, step))),
    ]
    expect broken.all(rule => (rule is none) == is_fair)
  }
}

const turn_rule = "a step comes last, and only an open loss is decided"

test "a step comes last" {
  expect broken_rule("kari", db => put_step(edit db, each(0, 3), "kari", :remark)) == turn_rule
}

test "only an open loss is decided, and only one that isn't open is reopened" {
  rule = Act.rule(cases.Ruling { gear: 2, name: "Pots", line: none, is_accepted: true })
  (earlier, is_open) =
    each((rule, true), (Act.close(1), false), (Act.drop, false), (Act.reopen, true))
  var before = with_a_loss()
  put_step(edit before, 2, "astrid", earlier)
  put_step(edit before, 3, "kari", :remark)
  for (act, is_allowed) in [
    (rule, is_open),
    (Act.close(1), is_open),
    (Act.drop, is_open),
    (Act.limit(cases.Ceiling { gear: 2, name: "Pots", count: 1 }), is_open),
    (Act.reopen, not is_open),
    (Act.remark, true),
  ] {
    broken = broken_from(before, "astrid", :assessor, db => put_step(edit db, 4, "astrid", act))
    if is_allowed { expect broken is none } else { expect broken == turn_rule }
  }
}

// ## Payments

fn money(amount: Amount, on: Str = "2027-03-01") -> Payment {
  Payment { amount, day: samples.day(on) }
}

// Adds the next step to Kari's loss. A closing fixes `due`, if there is one.
fn push_step(
  edit current: State,
  act: Act,
  author_id: Str = "admin",
  text: Note = "KID 4711",
  due: Int? = none,
) {
  settlement =
    due.map(it => Frozen.of(Settlement { lines: Map(), total: it, deductible: 0, due: it }))
  step = Step { author_id, made_at: now, act, text, settlement }
  current.steps.put(("kari", 1, current.steps.size() + 1), Private("kari", step))
}

// It's closed with 6 000 kr due, of which 2 000 kr is paid. These acts then follow.
fn partly_paid(acts: [Act] = []) -> State {
  var before = with_a_loss()
  push_step(edit before, :close(24_000), due: 6_000)
  for act in [Act.pay(money(2_500)), Act.repay(money(500))] { push_step(edit before, act) }
  for act in acts { push_step(edit before, act) }
  before
}

fn broken_by_admin(before: State, act: Act) -> Text? {
  broken_from(before, "admin", :admin, db => push_step(edit db, act))
}

test "a payment is an admin's, and has a reference or a reason" {
  (rule, before) = ("a payment is an admin's, and has a reference or a reason", partly_paid())
  act = each(Act.pay(money(1)), Act.repay(money(1)))
  expect broken_by_admin(before, act) is none
  expect broken_from(before, "admin", :assessor, db => push_step(edit db, act)) == rule
  expect broken_from(before, "admin", :admin, db => push_step(edit db, act, text: " ")) == rule
  expect broken_from(before, "kari", :admin, db => push_step(edit db, act, author_id: "kari"))
    == "a loss is decided by an assessor whose boat it isn't"
}

test "a payment's day is from the loss's to today" {
  payment = money(1, each("2027-02-28", "2027-03-02"))
  expect broken_by_admin(partly_paid(), each(Act.pay(payment), Act.repay(payment)))
    == "a payment's day is from the loss's to today"
}

test "no more is paid than is due, or repaid than is paid, and a paid loss isn't dropped" {
  rule = "no more is paid than is due, or repaid than is paid, and a paid loss isn't dropped"
  expect broken_by_admin(partly_paid(), :pay(money(4_000))) is none
  expect broken_by_admin(partly_paid(), :pay(money(4_001))) == rule
  expect broken_by_admin(partly_paid(), :repay(money(2_000))) is none
  expect broken_by_admin(partly_paid(), :repay(money(2_001))) == rule
  expect broken_by_admin(partly_paid([:reopen]), :drop) == rule
  expect broken_by_admin(partly_paid([:reopen, :repay(money(2_000))]), :drop) is none

  // The last closing has no settlement.
  expect broken_by_admin(partly_paid([:reopen, :close(24_000)]), :pay(money(1))) == rule
}

test "only a closed loss takes a payment, and a dropped one takes no repayment" {
  (reopened, dropped) = (partly_paid([:reopen]), partly_paid([:reopen, :drop]))
  expect broken_by_admin(each(reopened, dropped), :pay(money(1))) == turn_rule
  expect broken_by_admin(reopened, :repay(money(1))) is none
  expect broken_by_admin(dropped, :repay(money(1))) == turn_rule
}

test "no payment is ever changed or removed" {
  rule = "no step is ever changed or removed"
  expect broken_from(partly_paid(), "admin", :admin, db => db.steps.remove(("kari", 1, 4))) == rule
  expect broken_from(
    partly_paid(),
    "admin",
    :admin,
    db => put_step(edit db, 3, "admin", :pay(money(1))),
  ) == rule
}
