// What the server saves, and the rules that it follows. Rows are held in memory, and each change is
// synced to a log on disk before the reply is sent.
part state_facts

import time
import server/members
import server/private_rows { Private }
import server/saved_state
import server/store
import ./cases { Act, Case, Status, Step }
import ./checks
import ./deductible { DeductibleChange }
import ./norway
import ./reduction { RateChange }
import ./register { Entry }
import ./roles { Role }

// A form shows the message that follows each `where`.
pub type UserName = Text
  where not it.is_blank() and it.char_count() <= 100, "Enter a name of up to 100 characters."

// A private row's owner is the skipper whom it's about.
pub type State {
  // By user id. Show these to others. Only staff see email addresses.
  pub names: store.Table<Text, UserName> = store.Table(),

  // By skipper and number.
  pub entries: store.Table<(Text, Int), Private<Entry>> = store.Table(),
  pub losses: store.Table<(Text, Int), Private<Case>> = store.Table(),

  // By skipper, loss and position.
  pub steps: store.Table<(Text, Int, Int), Private<Step>> = store.Table(),

  pub rate_changes: store.Table<Int, RateChange> = store.Table(),       // numbered from 1
  pub deductibles: store.Table<Int, DeductibleChange> = store.Table(),  // numbered from 1
}

pub State is store.Tables

pub const database = saved_state.Database<State>.new()

// Users sign in with an email address that they've shown is theirs. Their session is in a cookie.
pub const store_options: saved_state.Options = saved_state.Options {
  members: members.Options {
    token_transport: :cookie,
    names: :confirmed_emails,
    top_role: Role.admin.rank(),  // so that an admin who leaves can be removed by another
  },
}

pub State is saved_state.Stored {
  keeps_members = true
  keeps_jobs = true
  staff_role = Role.assessor.rank()  // The lowest rank for an export that takes `Staff`.

  // This runs after every change, whichever mutation or job made it. If a rule is broken,
  // nothing is saved. state.tests breaks each one on purpose.
  fn rules(before: State, after: State, edit tx: saved_state.Tx) {
    State { names, entries, losses, steps, rate_changes, deductibles } = after

    only_own_name = names.all_changes(before.names, (member_id, _, _) => member_id == tx.user_id)
    tx.guard_rule(
      "only staff can set someone else's name",
      only_own_name or tx.role >= Role.assessor.rank(),
    )

    // An account gets its name in the change that makes it, and has no register without one. The
    // first admin's change has an admin's role.
    nobody_is_new = names.all_changes(before.names, (_, old_name, _) => old_name is not none)
    tx.guard_rule("only staff add an account", nobody_is_new or tx.role >= Role.assessor.rank())

    entries_stay = entries.all_old_rows(before.entries, _ => false)
    kept_entries = tx.keeps_rule("no entry is ever changed or removed", entries_stay)
    proved require kept_entries

    only_own_register = entries.all_changes(before.entries, ((skipper_id, _), _, row) => {
      skipper_id == tx.user_id and row?.owner == tx.user_id
    })

    kept_own_register = tx.keeps_rule("only a skipper writes in their register", only_own_register)
    proved require kept_own_register

    is_stamped = entries.all_changes(before.entries, ((_, number), _, row) => {
      row is some(stored)
        and stored.read(private_rows.read_as(stored.owner)) is some(entry)
        and entry.made_at == tx.now
        and entry.number == number
    })

    kept_stamps = tx.keeps_rule("an entry is stamped with when it was made", is_stamped)
    proved require kept_stamps

    is_next = entries.all_changes(before.entries, ((skipper_id, number), _, _) => {
      before.entries.count_under(skipper_id) < number <= entries.count_under(skipper_id)
    })

    kept_numbers = tx.keeps_rule("a new entry takes the next number", is_next)
    proved require kept_numbers

    // One change may add several entries, so the register is checked at the last of them.
    adds_up = entries.all_changes(before.entries, ((skipper_id, number), _, _) => {
      if entries.has((skipper_id, number + 1)) { return true }
      reader = private_rows.read_as(skipper_id)
      rows = entries.all().under(skipper_id).values()
      checks.check(rows.filter_map(row => copy row.read(reader))) catch _ { return false }
      true
    })

    tx.guard_rule("a register always adds up", adds_up)

    cases_stay = losses.all_old_rows(before.losses, _ => false)
      and steps.all_old_rows(before.steps, _ => false)
    kept_cases = tx.keeps_rule("nothing about a loss is ever changed or removed", cases_stay)
    proved require kept_cases

    is_assessor = tx.role >= Role.assessor.rank()
    fairly_recorded = losses.all_changes(before.losses, ((skipper_id, _), _, row) => {
      is_assessor
        and skipper_id != tx.user_id
        and row is some(stored)
        and stored.read(private_rows.read_as(skipper_id)) is some(case)
        and case.loss.cutoff <= tx.now
    })

    kept_recording = tx.keeps_rule(
      "a loss is recorded afterward, by an assessor whose boat it isn't",
      fairly_recorded,
    )
    proved require kept_recording

    true_to_its_day = losses.all_changes(before.losses, ((skipper_id, _), _, row) => {
      row is some(stored)
        and stored.read(private_rows.read_as(skipper_id))?.loss is some(loss)
        and loss.cutoff == norway.moment_at(loss.day, loss.time_of_day)
        and loss.rates == reduction.for_a_loss(rate_changes.all().values(), loss.cutoff)
        and loss.last_entry == before.entries.count_under(skipper_id)
    })

    kept_figures = tx.keeps_rule(
      "a loss has its own day's cutoff and reduction, and the register as it stands",
      true_to_its_day,
    )
    proved require kept_figures

    has_its_deductible = losses.all_changes(before.losses, ((skipper_id, _), _, row) => {
      row is some(stored)
        and stored.read(private_rows.read_as(skipper_id)) is some(case)
        and case.deductible == deductible.for_a_loss(deductibles.all().values(), case.loss.cutoff)
    })

    kept_own_deductible =
      tx.keeps_rule("a loss has the deductible that applied when it happened", has_its_deductible)
    proved require kept_own_deductible

    is_record_signed = losses.all_changes(before.losses, ((skipper_id, _), _, row) => {
      row is some(stored)
        and stored.read(private_rows.read_as(skipper_id)) is some(case)
        and case.assessor_id == tx.user_id
        and case.recorded_at == tx.now
    })

    kept_recorders = tx.keeps_rule("a loss has its assessor's name and a stamp", is_record_signed)
    proved require kept_recorders

    is_signed = steps.all_changes(before.steps, ((skipper_id, _, _), _, row) => {
      row is some(stored)
        and stored.read(private_rows.read_as(skipper_id)) is some(step)
        and step.author_id == tx.user_id
        and step.made_at == tx.now
    })

    kept_signatures =
      tx.keeps_rule("what's said about a loss has its author's name and a stamp", is_signed)
    proved require kept_signatures

    fairly_decided = steps.all_changes(before.steps, ((skipper_id, _, _), _, row) => {
      row is some(stored)
        and stored.read(private_rows.read_as(skipper_id)) is some(step)
        and (step.act is :remark or (is_assessor and skipper_id != tx.user_id))
    })

    kept_deciding =
      tx.keeps_rule("a loss is decided by an assessor whose boat it isn't", fairly_decided)
    proved require kept_deciding

    is_theirs_to_discuss = steps.all_changes(before.steps, ((skipper_id, number, _), _, _) => {
      losses.has((skipper_id, number)) and (is_assessor or skipper_id == tx.user_id)
    })

    kept_discussion =
      tx.keeps_rule("a loss is between its skipper and the assessors", is_theirs_to_discuss)
    proved require kept_discussion

    // A change adds at most one step to a loss, so each is judged by all that came before it.
    is_in_turn = steps.all_changes(before.steps, ((skipper_id, number, position), _, row) => {
      position == before.steps.count_under((skipper_id, number)) + 1
        and row is some(stored)
        and stored.read(private_rows.read_as(skipper_id)) is some(step)
        and (step.act is :remark
          or is_its_turn(step.act, cases.status(before.history(skipper_id, number))))
    })

    kept_turns = tx.keeps_rule("a step comes last, and only an open loss is decided", is_in_turn)
    proved require kept_turns

    fairly_paid = steps.all_changes(before.steps, ((skipper_id, _, _), _, row) => {
      row is some(stored)
        and stored.read(private_rows.read_as(skipper_id)) is some(step)
        and (step.act is not :pay(_) | :repay(_)
          or (tx.role >= Role.admin.rank() and not step.text.is_blank()))
    })

    kept_paying =
      tx.keeps_rule("a payment is an admin's, and has a reference or a reason", fairly_paid)
    proved require kept_paying

    fairly_dated = steps.all_changes(before.steps, ((skipper_id, number, _), _, row) => {
      reader = private_rows.read_as(skipper_id)
      :pay(payment) | :repay(payment) = (row?.read(reader)?.act else return false) else return true
      losses.get((skipper_id, number)) is some(case)
        and inside(case).loss.day <= payment.day
        and payment.day <= norway.day_of(tx.now)
    })

    kept_days = tx.keeps_rule("a payment's day is from the loss's to today", fairly_dated)
    proved require kept_days

    is_covered = steps.all_changes(before.steps, ((skipper_id, number, _), _, row) => {
      stored = row else return false
      act = inside(stored).act
      act is not :pay(_) | :repay(_) | :drop
        or fits_the_balance(act, before.history(skipper_id, number))
    })

    kept_balances = tx.keeps_rule(
      "no more is paid than is due, or repaid than is paid, and a paid loss isn't dropped",
      is_covered,
    )
    proved require kept_balances

    rates_go_forward = rate_changes.all_changes(before.rate_changes, (_, old_change, change) => {
      old_change is none
        and change?.made_at == tx.now
        and is_ahead(change?.applies_from, tx.now)
        and tx.role >= Role.admin.rank()
    })

    kept_rates =
      tx.keeps_rule("only an admin sets the reduction, and never for the past", rates_go_forward)
    proved require kept_rates

    // Of two settings that start together, the one with the higher number applies.
    is_latest = rate_changes.all_changes(before.rate_changes, (number, _, change) => {
      before.rate_changes.size() < number <= rate_changes.size() and change?.author_id == tx.user_id
    })

    kept_settings =
      tx.keeps_rule("a new reduction takes the next number, and has its author's name", is_latest)
    proved require kept_settings

    fairly_set = deductibles.all_changes(before.deductibles, (number, old_change, change) => {
      old_change is none
        and before.deductibles.size() < number <= deductibles.size()
        and change?.made_at == tx.now
        and is_ahead(change?.applies_from, tx.now)
        and change?.author_id == tx.user_id
        and tx.role >= Role.admin.rank()
    })

    kept_deductibles =
      tx.keeps_rule("an admin adds each deductible, in turn, with a name and a stamp", fairly_set)
    proved require kept_deductibles

    // This is what promises.stet needs of a change. The rules above guard it.
    if not tx.skips_proof {
      proved require after.follows(before, tx.now)
    }
  }

  // These are true of all the rows, so a new release tests them on what's already saved, too.
  fn invariants(before: State, after: State, edit guards: saved_state.Checks) {
    State { entries, losses, .. } = after

    in_sequence = entries.all_changes(before.entries, ((skipper_id, number), _, row) => {
      row is some(stored)
        and stored.read(private_rows.read_as(skipper_id))?.number == number
        and (number == 1 or (number > 1 and entries.has((skipper_id, number - 1))))
    })

    guards.guard_rule("entries are numbered from 1, with no gaps", in_sequence)

    has_last_entry = losses.all_changes(before.losses, ((skipper_id, _), _, row) => {
      row is some(stored)
        and stored.read(private_rows.read_as(skipper_id))?.loss.last_entry is some(last)
        and entries.has((skipper_id, last))
    })

    guards.guard_rule("a loss's last entry is in its register", has_last_entry)
    proved require if before.is_valid() and guards.have_passed() { after.is_valid() }
  }
}

// Only rules and claims may call these two, which don't ask who is reading. main.stet enforces
// that.
pub fn inside<T: Copy + Owned>(stored: Private<T>) -> T {
  copy (stored.read(private_rows.read_as(stored.owner)) else panic("that's its owner's reader"))
}

fn State.history(self, skipper_id: Str, number: Int) -> List<Step> {
  claim identical(result, @steps_of(skipper_id, number))

  rows = @steps.all().under((skipper_id, number)).to_list()
  spec saved = @step_rows(skipper_id, number)
  prove every row in rows { @steps.entries().has(row) and saved.has(row) }
  prove every row in saved { @steps.row(row.0) == row.1 and rows.has(row) }
  proof same_members_sorted(rows, saved, (x, y) => x.0.2 < y.0.2)
  rows.map(((_, stored)) => inside(stored))
}

fn is_ahead(applies_from: time.Date?, now: Moment) -> Bool {
  day = applies_from else return true
  norway.moment_at(day, none) > now
}

fn is_its_turn(act: Act, status: Status) -> Bool {
  // So what cases.stet proves of steps that are in turn holds of those that are saved.
  claim act is :remark or result == status.allows(act)

  match act {
    :pay(_) => status is :closed
    :repay(_) => status is not :dropped
    :reopen => status is not :open
    else => status is :open
  }
}

fn fits_the_balance(act: Act, earlier: [Step]) -> Bool {
  match act {
    :pay(payment) => cases.due(earlier) is some(due) and payment.amount <= due - cases.paid(earlier)
    :repay(payment) => payment.amount <= cases.paid(earlier)
    :drop => cases.paid(earlier) == 0
    else => true
  }
}
