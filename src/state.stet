// What the server saves, and the rules that it follows. Rows are held in memory, and each change is
// synced to a log on disk before the reply is sent.
part state_facts, state_rules

import time
import server/members
import server/private_rows { Private }
import server/saved_state { Tx }
import server/store
import ./cases { Act, Case, Status, Step }
import ./checks
import ./deductible { DeductibleChange }
import ./norway
import ./reduction { RateChange }
import ./register { Entry }
import ./roles { Role }
import ./setting { Saving, Setting }

// A form shows the message that follows each `where`.
pub type UserName = Text
  where not it.is_blank() and it.char_count() <= 100, "Enter a name of up to 100 characters."

// A private row's owner is the skipper whom it's about.
pub type State {
  // By user id. Show these to others. Only staff see email addresses.
  pub names: store.Table<Text, UserName> = store.Table(),

  // By skipper and number.
  pub entries: store.Table<(Text, Int), Private<Entry>> = store.Table(),
  pub losses: store.Table<(Text, Int), Private<Case>> = store.Table(),

  // By skipper, loss and position.
  pub steps: store.Table<(Text, Int, Int), Private<Step>> = store.Table(),

  pub rate_changes: store.Table<Int, RateChange> = store.Table(),       // numbered from 1
  pub deductibles: store.Table<Int, DeductibleChange> = store.Table(),  // numbered from 1
}

pub State is store.Tables

pub const database = saved_state.Database<State>.new()

// Users sign in with an email address that they've shown is theirs. Their session is in a cookie.
pub const store_options: saved_state.Options = saved_state.Options {
  members: members.Options {
    token_transport: :cookie,
    names: :confirmed_emails,
    top_role: Role.admin.rank(),  // so that an admin who leaves can be removed by another
  },
}

pub State is saved_state.Stored {
  keeps_members = true
  keeps_jobs = true
  staff_role = Role.assessor.rank()  // The lowest rank for an export that takes `Staff`.

  // This runs after every change, whichever mutation or job made it. If a rule is broken, nothing
  // is saved.
  fn rules(before: State, after: State, edit tx: Tx) {
    // A new table won't compile until it's listed here. Give it rules in state_rules.stet.
    State { names: _, entries: _, losses: _, steps: _, rate_changes: _, deductibles: _ } = after

    guard_names(before, after, edit tx)
    guard_entries(before, after, edit tx)
    guard_losses(before, after, edit tx)
    guard_steps(before, after, edit tx)
    guard_payments(before, after, edit tx)
    guard_settings(before, after, edit tx)

    // This is what promises.stet needs of a change. The rules above guard it.
    if not tx.skips_proof {
      proved require after.follows(before, tx.now)
    }
  }

  // These are true of all the rows, so a new release tests them on what's already saved, too.
  fn invariants(before: State, after: State, edit guards: saved_state.Checks) {
    State { entries, losses, .. } = after

    in_sequence = entries.all_changes(before.entries, ((skipper_id, number), _, row) => {
      row is some(stored)
        and stored.read(private_rows.read_as(skipper_id))?.number == number
        and (number == 1 or (number > 1 and entries.has((skipper_id, number - 1))))
    })

    guards.guard_rule("entries are numbered from 1, with no gaps", in_sequence)

    has_last_entry = losses.all_changes(before.losses, ((skipper_id, _), _, row) => {
      row is some(stored)
        and stored.read(private_rows.read_as(skipper_id))?.loss.last_entry is some(last)
        and entries.has((skipper_id, last))
    })

    guards.guard_rule("a loss's last entry is in its register", has_last_entry)
    proved require if before.is_valid() and guards.have_passed() { after.is_valid() }
  }
}

// Only rules and claims may call this, since it doesn't ask who is reading. main.stet enforces
// that, for the helpers in state_rules.stet too.
pub fn inside<T: Copy + Owned>(stored: Private<T>) -> T {
  copy (stored.read(private_rows.read_as(stored.owner)) else panic("that's its owner's reader"))
}
