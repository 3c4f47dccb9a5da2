// How each rule in `State.rules` is tested, under the same headings. state.tests breaks each one on
// purpose.
part of state

// One change to the State, with who made it and when.
data Change { before: read State, after: read State, user_id: Text, role: Int, now: Moment }

fn Change.is_by_staff(self) -> Bool { @role >= Role.assessor.rank() }
fn Change.is_by_an_admin(self) -> Bool { @role >= Role.admin.rank() }

// ## Names

fn Change.names_are_their_own(self) -> Bool {
  @after.names.all_changes(@before.names, (member_id, _, _) => member_id == @user_id)
    or @is_by_staff()
}

// An account gets its name in the change that makes it, and has no register without one. The first
// admin's change has an admin's role.
fn Change.accounts_are_invited(self) -> Bool {
  @after.names.all_changes(@before.names, (_, old_name, _) => old_name is not none)
    or @is_by_staff()
}

// ## Entries

// Tests each row that the change touches. One fails if it has been removed, or if its owner isn't
// the skipper in its key. Losses and steps are tested in the same way.
fn Change.all_new_entries(self, passes: fn((Text, Int), Entry) -> Bool) -> Bool {
  @after.entries.all_changes(@before.entries, (key, _, row) => {
    row?.read(private_rows.read_as(key.0)) is some(entry) and passes(key, entry)
  })
}

fn Change.entries_stay(self) -> Bool { @after.entries.all_old_rows(@before.entries, _ => false) }

fn Change.entries_are_their_own(self) -> Bool {
  @all_new_entries(((skipper_id, _), _) => skipper_id == @user_id)
}

fn Change.entries_are_stamped(self) -> Bool {
  @all_new_entries(((_, number), entry) => entry.made_at == @now and entry.number == number)
}

fn Change.entries_come_next(self) -> Bool {
  @all_new_entries(((skipper_id, number), _) => {
    @before.entries.count_under(skipper_id) < number <= @after.entries.count_under(skipper_id)
  })
}

// One change may add several entries, so the register is checked at the last of them.
fn Change.entries_add_up(self) -> Bool {
  @all_new_entries(((skipper_id, number), _) => {
    if @after.entries.has((skipper_id, number + 1)) { return true }
    reader = private_rows.read_as(skipper_id)
    rows = @after.entries.all().under(skipper_id).values()
    checks.check(rows.filter_map(row => copy row.read(reader))) catch _ { return false }
    true
  })
}

// ## Losses

fn Change.all_new_losses(self, passes: fn(Text, Case) -> Bool) -> Bool {
  @after.losses.all_changes(@before.losses, ((skipper_id, _), _, row) => {
    row?.read(private_rows.read_as(skipper_id)) is some(case) and passes(skipper_id, case)
  })
}

fn Change.losses_stay(self) -> Bool { @after.losses.all_old_rows(@before.losses, _ => false) }

fn Change.losses_are_fairly_recorded(self) -> Bool {
  @all_new_losses((skipper_id, case) => {
    @is_by_staff() and skipper_id != @user_id and case.loss.cutoff <= @now
  })
}

fn Change.losses_are_true_to_their_day(self) -> Bool {
  @all_new_losses((skipper_id, Case { loss, .. }) => {
    loss.cutoff == norway.moment_at(loss.day, loss.time_of_day)
      and loss.rates == reduction.for_a_loss(@after.rate_changes.all().values(), loss.cutoff)
      and loss.last_entry == @before.entries.count_under(skipper_id)
  })
}

fn Change.losses_have_their_deductible(self) -> Bool {
  @all_new_losses((_, case) => {
    case.deductible == deductible.for_a_loss(@after.deductibles.all().values(), case.loss.cutoff)
  })
}

fn Change.losses_are_signed(self) -> Bool {
  @all_new_losses((_, case) => case.assessor_id == @user_id and case.recorded_at == @now)
}

// ## Steps

fn Change.all_new_steps(self, passes: fn((Text, Int, Int), Step) -> Bool) -> Bool {
  @after.steps.all_changes(@before.steps, (key, _, row) => {
    row?.read(private_rows.read_as(key.0)) is some(step) and passes(key, step)
  })
}

fn State.steps_taken(self, skipper_id: Str, number: Int) -> List<Step> {
  claim identical(result, @steps_of(skipper_id, number))

  rows = @steps.all().under((skipper_id, number)).to_list()
  spec saved = @step_rows(skipper_id, number)
  prove every row in rows { @steps.entries().has(row) and saved.has(row) }
  prove every row in saved { @steps.row(row.0) == row.1 and rows.has(row) }
  proof same_members_sorted(rows, saved, (x, y) => x.0.2 < y.0.2)
  rows.map(((_, stored)) => inside(stored))
}

fn Change.steps_stay(self) -> Bool { @after.steps.all_old_rows(@before.steps, _ => false) }

fn Change.steps_are_signed(self) -> Bool {
  @all_new_steps((_, step) => step.author_id == @user_id and step.made_at == @now)
}

fn Change.steps_are_fairly_decided(self) -> Bool {
  @all_new_steps(((skipper_id, _, _), step) => {
    step.act is :remark or (@is_by_staff() and skipper_id != @user_id)
  })
}

fn Change.steps_are_theirs_to_take(self) -> Bool {
  @all_new_steps(((skipper_id, number, _), _) => {
    @after.losses.has((skipper_id, number)) and (@is_by_staff() or skipper_id == @user_id)
  })
}

// A change adds at most one step to a loss, so each is judged by all that came before it.
fn Change.steps_are_in_turn(self) -> Bool {
  @all_new_steps(((skipper_id, number, position), step) => {
    position == @before.steps.count_under((skipper_id, number)) + 1
      and (step.act is :remark
        or is_its_turn(step.act, cases.status(@before.steps_taken(skipper_id, number))))
  })
}

fn is_its_turn(act: Act, status: Status) -> Bool {
  // So what cases.stet proves of steps that are in turn holds of those that are saved.
  claim act is :remark or result == status.allows(act)

  match act {
    :pay(_) => status is :closed
    :repay(_) => status is not :dropped
    :reopen => status is not :open
    else => status is :open
  }
}

// ## Steps that are payments or repayments

fn Change.payments_are_fair(self) -> Bool {
  @all_new_steps((_, step) => {
    step.act is not :pay(_) | :repay(_) or (@is_by_an_admin() and not step.text.is_blank())
  })
}

fn Change.payments_are_dated(self) -> Bool {
  @all_new_steps(((skipper_id, number, _), step) => {
    :pay(payment) | :repay(payment) = step.act else return true
    @after.losses.get((skipper_id, number)) is some(case)
      and inside(case).loss.day <= payment.day
      and payment.day <= norway.day_of(@now)
  })
}

fn Change.payments_are_covered(self) -> Bool {
  @all_new_steps(((skipper_id, number, _), step) => {
    step.act is not :pay(_) | :repay(_) | :drop
      or fits_the_balance(step.act, @before.steps_taken(skipper_id, number))
  })
}

fn fits_the_balance(act: Act, earlier: [Step]) -> Bool {
  match act {
    :pay(payment) => cases.due(earlier) is some(due) and payment.amount <= due - cases.paid(earlier)
    :repay(payment) => payment.amount <= cases.paid(earlier)
    :drop => cases.paid(earlier) == 0
    else => true
  }
}

// ## The reduction and the deductible

// A setting is only ever added, with the next number, its admin's name and a stamp. The number
// matters, since of two settings that start together, the one with the higher number applies.
fn Change.settings_are_fair<S: Setting + store.Row + Equal>(
  self,
  before: store.Table<Int, S>,
  after: store.Table<Int, S>,
) -> Bool {
  after.all_changes(before, (number, old_setting, added) => {
    Saving { made_at, author_id, applies_from } = (added else return false).saving()
    old_setting is none
      and before.size() < number <= after.size()
      and @is_by_an_admin()
      and author_id == @user_id
      and made_at == @now
      and is_ahead(applies_from, @now)
  })
}

fn is_ahead(applies_from: time.Date?, now: Moment) -> Bool {
  day = applies_from else return true
  norway.moment_at(day, none) > now
}
