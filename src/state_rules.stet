// The rules that every change has to follow, a table at a time. state.tests breaks each on purpose.
part of state

// ## Names

fn guard_names(before: State, after: State, edit tx: Tx) {
  only_their_own =
    after.names.all_changes(before.names, (member_id, _, _) => member_id == tx.user_id)
  tx.guard_rule("only staff can set someone else's name", only_their_own or is_by_staff(tx))

  // An account gets its name in the change that makes it, and has no register without one. The
  // first admin's change has an admin's role.
  nobody_is_new = after.names.all_changes(before.names, (_, old_name, _) => old_name is not none)
  tx.guard_rule("only staff add an account", nobody_is_new or is_by_staff(tx))
}

// ## Entries

fn guard_entries(before: State, after: State, edit tx: Tx) {
  entries = after.entries
  keep(
    edit tx,
    "no entry is ever changed or removed",
    entries.all_old_rows(before.entries, _ => false),
  )

  is_their_own = all_new_entries(before, after, ((skipper_id, _), _) => skipper_id == tx.user_id)
  keep(edit tx, "only a skipper writes in their register", is_their_own)

  is_stamped = all_new_entries(before, after, ((_, number), entry) => {
    entry.made_at == tx.now and entry.number == number
  })

  keep(edit tx, "an entry is stamped with when it was made", is_stamped)

  is_next = all_new_entries(before, after, ((skipper_id, number), _) => {
    before.entries.count_under(skipper_id) < number <= entries.count_under(skipper_id)
  })

  keep(edit tx, "a new entry takes the next number", is_next)

  // One change may add several entries, so the register is checked at the last of them.
  adds_up = all_new_entries(before, after, ((skipper_id, number), _) => {
    if entries.has((skipper_id, number + 1)) { return true }
    reader = private_rows.read_as(skipper_id)
    rows = entries.all().under(skipper_id).values()
    checks.check(rows.filter_map(row => copy row.read(reader))) catch _ { return false }
    true
  })

  tx.guard_rule("a register always adds up", adds_up)
}

// ## Losses

fn guard_losses(before: State, after: State, edit tx: Tx) {
  losses_stay = after.losses.all_old_rows(before.losses, _ => false)
  keep(edit tx, "no recorded loss is ever changed or removed", losses_stay)

  fairly_recorded = all_new_losses(before, after, (skipper_id, case) => {
    is_by_staff(tx) and skipper_id != tx.user_id and case.loss.cutoff <= tx.now
  })

  keep(edit tx, "a loss is recorded afterward, by an assessor whose boat it isn't", fairly_recorded)

  true_to_its_day = all_new_losses(before, after, (skipper_id, Case { loss, .. }) => {
    loss.cutoff == norway.moment_at(loss.day, loss.time_of_day)
      and loss.rates == reduction.for_a_loss(after.rate_changes.all().values(), loss.cutoff)
      and loss.last_entry == before.entries.count_under(skipper_id)
  })

  keep(
    edit tx,
    "a loss has its own day's cutoff and reduction, and the register as it stands",
    true_to_its_day,
  )

  has_its_deductible = all_new_losses(before, after, (_, case) => {
    case.deductible == deductible.for_a_loss(after.deductibles.all().values(), case.loss.cutoff)
  })

  keep(edit tx, "a loss has the deductible that applied when it happened", has_its_deductible)

  is_signed = all_new_losses(before, after, (_, case) => {
    case.assessor_id == tx.user_id and case.recorded_at == tx.now
  })

  keep(edit tx, "a loss has its assessor's name and a stamp", is_signed)
}

// ## Steps

fn guard_steps(before: State, after: State, edit tx: Tx) {
  steps_stay = after.steps.all_old_rows(before.steps, _ => false)
  keep(edit tx, "no step is ever changed or removed", steps_stay)

  is_signed = all_new_steps(before, after, (_, step) => {
    step.author_id == tx.user_id and step.made_at == tx.now
  })

  keep(edit tx, "what's said about a loss has its author's name and a stamp", is_signed)

  fairly_decided = all_new_steps(before, after, ((skipper_id, _, _), step) => {
    step.act is :remark or (is_by_staff(tx) and skipper_id != tx.user_id)
  })

  keep(edit tx, "a loss is decided by an assessor whose boat it isn't", fairly_decided)

  is_theirs_to_discuss = all_new_steps(before, after, ((skipper_id, number, _), _) => {
    after.losses.has((skipper_id, number)) and (is_by_staff(tx) or skipper_id == tx.user_id)
  })

  keep(edit tx, "a loss is between its skipper and the assessors", is_theirs_to_discuss)

  // A change adds at most one step to a loss, so each is judged by all that came before it.
  is_in_turn = all_new_steps(before, after, ((skipper_id, number, position), step) => {
    position == before.steps.count_under((skipper_id, number)) + 1
      and (step.act is :remark
        or is_its_turn(step.act, cases.status(before.steps_taken(skipper_id, number))))
  })

  keep(edit tx, "a step comes last, and only an open loss is decided", is_in_turn)
}

fn is_its_turn(act: Act, status: Status) -> Bool {
  // So what cases.stet proves of steps that are in turn holds of those that are saved.
  claim act is :remark or result == status.allows(act)

  match act {
    :pay(_) => status is :closed
    :repay(_) => status is not :dropped
    :reopen => status is not :open
    else => status is :open
  }
}

// ## Steps that are payments or repayments

fn guard_payments(before: State, after: State, edit tx: Tx) {
  fairly_paid = all_new_steps(before, after, (_, step) => {
    step.act is not :pay(_) | :repay(_) or (is_by_an_admin(tx) and not step.text.is_blank())
  })

  keep(edit tx, "a payment is an admin's, and has a reference or a reason", fairly_paid)

  fairly_dated = all_new_steps(before, after, ((skipper_id, number, _), step) => {
    :pay(payment) | :repay(payment) = step.act else return true
    after.losses.get((skipper_id, number)) is some(case)
      and inside(case).loss.day <= payment.day
      and payment.day <= norway.day_of(tx.now)
  })

  keep(edit tx, "a payment's day is from the loss's to today", fairly_dated)

  is_covered = all_new_steps(before, after, ((skipper_id, number, _), step) => {
    step.act is not :pay(_) | :repay(_) | :drop
      or fits_the_balance(step.act, before.steps_taken(skipper_id, number))
  })

  keep(
    edit tx,
    "no more is paid than is due, or repaid than is paid, and a paid loss isn't dropped",
    is_covered,
  )
}

fn fits_the_balance(act: Act, earlier: [Step]) -> Bool {
  match act {
    :pay(payment) => cases.due(earlier) is some(due) and payment.amount <= due - cases.paid(earlier)
    :repay(payment) => payment.amount <= cases.paid(earlier)
    :drop => cases.paid(earlier) == 0
    else => true
  }
}

// ## The reduction and the deductible

fn guard_settings(before: State, after: State, edit tx: Tx) {
  keep(
    edit tx,
    "an admin adds each reduction in turn, with a name and a stamp, and never for the past",
    are_fairly_set(before.rate_changes, after.rate_changes, tx),
  )

  keep(
    edit tx,
    "an admin adds each deductible in turn, with a name and a stamp, and never for the past",
    are_fairly_set(before.deductibles, after.deductibles, tx),
  )
}

// The order matters, since of two settings that start together, the later one applies.
fn are_fairly_set<S: Setting + store.Row + Equal>(
  before: store.Table<Int, S>,
  after: store.Table<Int, S>,
  tx: Tx,
) -> Bool {
  after.all_changes(before, (number, old_setting, added) => {
    Saving { made_at, author_id, applies_from } = (added else return false).saving()
    old_setting is none
      and before.size() < number <= after.size()
      and is_by_an_admin(tx)
      and author_id == tx.user_id
      and made_at == tx.now
      and is_ahead(applies_from, tx.now)
  })
}

fn is_ahead(applies_from: time.Date?, now: Moment) -> Bool {
  day = applies_from else return true
  norway.moment_at(day, none) > now
}

// ## What the rules share

// A rule that's kept is guarded as the server runs, and also proved of every change that it can
// make. One that's given to `guard_rule` is only guarded.
fn keep(edit tx: Tx, rule: Literal, holds: Bool) {
  is_kept = tx.keeps_rule(rule, holds)
  proved require is_kept
}

fn is_by_staff(tx: Tx) -> Bool { tx.role >= Role.assessor.rank() }
fn is_by_an_admin(tx: Tx) -> Bool { tx.role >= Role.admin.rank() }

// Each of these three tests the rows that a change touches. A row fails if it has been removed, or
// if its owner isn't the skipper in its key.
fn all_new_entries(before: State, after: State, passes: fn((Text, Int), Entry) -> Bool) -> Bool {
  after.entries.all_changes(before.entries, (key, _, row) => {
    row?.read(private_rows.read_as(key.0)) is some(entry) and passes(key, entry)
  })
}

fn all_new_losses(before: State, after: State, passes: fn(Text, Case) -> Bool) -> Bool {
  after.losses.all_changes(before.losses, ((skipper_id, _), _, row) => {
    row?.read(private_rows.read_as(skipper_id)) is some(case) and passes(skipper_id, case)
  })
}

fn all_new_steps(before: State, after: State, passes: fn((Text, Int, Int), Step) -> Bool) -> Bool {
  after.steps.all_changes(before.steps, (key, _, row) => {
    row?.read(private_rows.read_as(key.0)) is some(step) and passes(key, step)
  })
}

fn State.steps_taken(self, skipper_id: Str, number: Int) -> List<Step> {
  claim identical(result, @steps_of(skipper_id, number))

  rows = @steps.all().under((skipper_id, number)).to_list()
  spec saved = @step_rows(skipper_id, number)
  prove every row in rows { @steps.entries().has(row) and saved.has(row) }
  prove every row in saved { @steps.row(row.0) == row.1 and rows.has(row) }
  proof same_members_sorted(rows, saved, (x, y) => x.0.2 < y.0.2)
  rows.map(((_, stored)) => inside(stored))
}
