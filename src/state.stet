// What the server saves, and the rules that it follows. Rows are held in memory, and each change is
// synced to a log on disk before the reply is sent.
part state_facts, state_rules

import time
import server/members
import server/private_rows { Private }
import server/saved_state { Tx }
import server/store
import ./cases { Act, Case, Status, Step }
import ./checks
import ./deductible { DeductibleChange }
import ./norway
import ./reduction { RateChange }
import ./register { Entry }
import ./roles { Role }
import ./setting { Saving, Setting }

// A form shows the message that follows each `where`.
pub type UserName = Text
  where not it.is_blank() and it.char_count() <= 100, "Enter a name of up to 100 characters."

// A private row's owner is the skipper whom it's about.
pub type State {
  // By user id. Show these to others. Only staff see email addresses.
  pub names: store.Table<Text, UserName> = store.Table(),

  // By skipper and number.
  pub entries: store.Table<(Text, Int), Private<Entry>> = store.Table(),
  pub losses: store.Table<(Text, Int), Private<Case>> = store.Table(),

  // By skipper, loss and position.
  pub steps: store.Table<(Text, Int, Int), Private<Step>> = store.Table(),

  pub rate_changes: store.Table<Int, RateChange> = store.Table(),       // numbered from 1
  pub deductibles: store.Table<Int, DeductibleChange> = store.Table(),  // numbered from 1
}

pub State is store.Tables

pub const database = saved_state.Database<State>.new()

// Users sign in with an email address that they've shown is theirs. Their session is in a cookie.
pub const store_options: saved_state.Options = saved_state.Options {
  members: members.Options {
    token_transport: :cookie,
    names: :confirmed_emails,
    top_role: Role.admin.rank(),  // so that an admin who leaves can be removed by another
  },
}

pub State is saved_state.Stored {
  keeps_members = true
  keeps_jobs = true
  staff_role = Role.assessor.rank()  // The lowest rank for an export that takes `Staff`.

  // This runs after every change, whichever mutation or job made it. If a rule is broken, nothing
  // is saved. state_rules.stet has the test for each.
  fn rules(before: State, after: State, edit tx: Tx) {
    // A new table won't compile until it's listed here.
    State { names: _, entries: _, losses: _, steps: _, rate_changes, deductibles } = after
    change = Change { before, after, user_id: tx.user_id, role: tx.role, now: tx.now }

    // Names
    tx.guard_rule("only staff can set someone else's name", change.names_are_their_own())
    tx.guard_rule("only staff add an account", change.accounts_are_invited())

    // Entries
    keep(edit tx, "no entry is ever changed or removed", change.entries_stay())
    keep(edit tx, "only a skipper writes in their register", change.entries_are_their_own())
    keep(edit tx, "an entry is stamped with when it was made", change.entries_are_stamped())
    keep(edit tx, "a new entry takes the next number", change.entries_come_next())
    tx.guard_rule("a register always adds up", change.entries_add_up())

    // Losses
    keep(edit tx, "no recorded loss is ever changed or removed", change.losses_stay())
    keep(
      edit tx,
      "a loss is recorded afterward, by an assessor whose boat it isn't",
      change.losses_are_fairly_recorded(),
    )
    keep(
      edit tx,
      "a loss has its own day's cutoff and reduction, and the register as it stands",
      change.losses_are_true_to_their_day(),
    )
    keep(
      edit tx,
      "a loss has the deductible that applied when it happened",
      change.losses_have_their_deductible(),
    )
    keep(edit tx, "a loss has its assessor's name and a stamp", change.losses_are_signed())

    // Steps
    keep(edit tx, "no step is ever changed or removed", change.steps_stay())
    keep(
      edit tx,
      "what's said about a loss has its author's name and a stamp",
      change.steps_are_signed(),
    )
    keep(
      edit tx,
      "a loss is decided by an assessor whose boat it isn't",
      change.steps_are_fairly_decided(),
    )
    keep(
      edit tx,
      "a loss is between its skipper and the assessors",
      change.steps_are_theirs_to_take(),
    )
    keep(edit tx, "a step comes last, and only an open loss is decided", change.steps_are_in_turn())

    // Steps that are payments or repayments
    keep(
      edit tx,
      "a payment is an admin's, and has a reference or a reason",
      change.payments_are_fair(),
    )
    keep(edit tx, "a payment's day is from the loss's to today", change.payments_are_dated())
    keep(
      edit tx,
      "no more is paid than is due, or repaid than is paid, and a paid loss isn't dropped",
      change.payments_are_covered(),
    )

    // The reduction and the deductible
    keep(
      edit tx,
      "only an admin adds a reduction, and never for the past",
      change.settings_are_fair(before.rate_changes, rate_changes),
    )
    keep(
      edit tx,
      "only an admin adds a deductible, and never for the past",
      change.settings_are_fair(before.deductibles, deductibles),
    )

    // This is what promises.stet needs of a change. The rules above guard it.
    if not tx.skips_proof {
      proved require after.follows(before, tx.now)
    }
  }

  // These are true of all the rows, so a new release tests them on what's already saved, too.
  fn invariants(before: State, after: State, edit guards: saved_state.Checks) {
    State { entries, losses, .. } = after

    in_sequence = entries.all_changes(before.entries, ((skipper_id, number), _, row) => {
      row is some(stored)
        and stored.read(private_rows.read_as(skipper_id))?.number == number
        and (number == 1 or (number > 1 and entries.has((skipper_id, number - 1))))
    })

    guards.guard_rule("entries are numbered from 1, with no gaps", in_sequence)

    has_last_entry = losses.all_changes(before.losses, ((skipper_id, _), _, row) => {
      row is some(stored)
        and stored.read(private_rows.read_as(skipper_id))?.loss.last_entry is some(last)
        and entries.has((skipper_id, last))
    })

    guards.guard_rule("a loss's last entry is in its register", has_last_entry)
    proved require if before.is_valid() and guards.have_passed() { after.is_valid() }
  }
}

// Guards a rule as `guard_rule` does, and also has it proved of every change that the server can
// make. Call it only from `State.rules`, since that's what passes the proof on to each change. If
// the proof fails, Stet points here, and names the mutation but not the rule.
fn keep(edit tx: Tx, rule: Literal, holds: Bool) {
  is_kept = tx.keeps_rule(rule, holds)
  proved require is_kept
}

// Only rules and claims may call this, since it doesn't ask who is reading. main.stet enforces
// that, for the helpers in state_rules.stet too.
pub fn inside<T: Copy + Owned>(stored: Private<T>) -> T {
  copy (stored.read(private_rows.read_as(stored.owner)) else panic("that's its owner's reader"))
}
