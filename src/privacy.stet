// Proves that no query tells a skipper anything about another's entries, losses or steps. Each
// function asks the same of two States that differ only in those, and compares the outcomes,
// refusals included. Nothing calls this code, so add a function for each new query.
import calls { CallError }
import error
import time
import server/backend { Now, User }
import ../share/gear { Day }
import ./access
import ./account
import ./books
import ./cases { LossId }
import ./deductible
import ./fleet
import ./inventory
import ./listed_loss { ListedLoss }
import ./logbook
import ./losses
import ./rebuild
import ./reduction
import ./shown_loss { ShownLoss }
import ./state { State }

// Everyone's name, the reduction and the deductible are the same in both, and so are the skipper's
// own rows. `State.rules` sees to it that the rows under their id are theirs.
spec fn differ_only_in_others(a: State, b: State, user: User) -> Bool {
  user.role <= 0
    and access.owns_their_rows(a, user)
    and identical(a.names, b.names)
    and identical(a.rate_changes, b.rate_changes)
    and identical(a.deductibles, b.deductibles)
    and (every n: Int { a.entries.row((user.id, n)) == b.entries.row((user.id, n)) })
    and (every n: Int { a.losses.row((user.id, n)) == b.losses.row((user.id, n)) })
    and (every n: Int, at: Int {
      identical(a.steps.row((user.id, n, at)), b.steps.row((user.id, n, at)))
    })
}

type Outcome<T> = replied(T) | refused(CallError) | failed(error.Error)

fn outcome<T>(ask: fn() -> T fails CallError | error.Error) -> Outcome<T> {
  :replied(ask() catch failure {
    return match failure {
      CallError(refusal) => :refused(refusal)
      error.Error(fault) => :failed(fault)
    }
  })
}

pub fn inventory_hides_others(a: State, b: State, user: User, now: Now) -> ProofOnly<Bool>
    fails nothing {
  claim result

  proof if differ_only_in_others(a, b, user) { same_entries(a, b, user) }
  first = outcome(() => inventory.mine(user, a, now))
  second = outcome(() => inventory.mine(user, b, now))
  proof_only(if differ_only_in_others(a, b, user) { identical(first, second) })
}

pub fn own_logbook_hides_others(a: State, b: State, user: User) -> ProofOnly<Bool> fails nothing {
  claim result

  proof if differ_only_in_others(a, b, user) { same_entries(a, b, user) }
  first = outcome(() => logbook.mine(user, a))
  second = outcome(() => logbook.mine(user, b))
  proof_only(if differ_only_in_others(a, b, user) { identical(first, second) })
}

pub fn logbook_hides_others(a: State, b: State, user: User, skipper_id: Text) -> ProofOnly<Bool>
    fails nothing {
  claim result

  proof if differ_only_in_others(a, b, user) { same_entries(a, b, user) }
  first = outcome(() => logbook.of_skipper(user, a, skipper_id))
  second = outcome(() => logbook.of_skipper(user, b, skipper_id))
  proof_only(if differ_only_in_others(a, b, user) { identical(first, second) })
}

pub fn loss_hides_others(a: State, b: State, user: User, id: LossId) -> ProofOnly<Bool>
    fails nothing {
  claim result

  proof if differ_only_in_others(a, b, user) { same_loss(a, b, user, id) }
  first = outcome(() => losses.one(user, a, id))
  second = outcome(() => losses.one(user, b, id))
  proof_only(if differ_only_in_others(a, b, user) { identical(first, second) })
}

pub fn boat_day_hides_others(
  a: State,
  b: State,
  user: User,
  now: Now,
  skipper_id: Text,
  boat: Int,
  day: Day?,
  time_of_day: time.TimeOfDay?,
) -> ProofOnly<Bool> fails nothing {
  claim result

  proof if differ_only_in_others(a, b, user) {
    same_entries(a, b, user)
    same_recordings(a, b, user)
  }

  first = outcome(() => fleet.boat_day(user, a, now, skipper_id, boat, day, time_of_day))
  second = outcome(() => fleet.boat_day(user, b, now, skipper_id, boat, day, time_of_day))
  proof_only(if differ_only_in_others(a, b, user) { identical(first, second) })
}

pub fn loss_list_hides_others(a: State, b: State, user: User) -> ProofOnly<Bool> fails nothing {
  claim result

  proof if differ_only_in_others(a, b, user) {
    same_losses(a, b, user)
    prove every id: LossId { is_same_row(a, b, user, id) } by { same_row(a, b, user, id) }
  }

  first = outcome(() => losses.list(user, a))
  second = outcome(() => losses.list(user, b))

  proof_only(if differ_only_in_others(a, b, user) { identical(first, second) })
}

pub fn reduction_hides_others(a: State, b: State, user: User, now: Now) -> ProofOnly<Bool>
    fails nothing {
  claim result

  first = outcome(() => reduction.history(user, a, now))
  second = outcome(() => reduction.history(user, b, now))
  proof_only(if differ_only_in_others(a, b, user) { identical(first, second) })
}

pub fn deductible_hides_others(a: State, b: State, user: User, now: Now) -> ProofOnly<Bool>
    fails nothing {
  claim result

  first = outcome(() => deductible.history(user, a, now))
  second = outcome(() => deductible.history(user, b, now))
  proof_only(if differ_only_in_others(a, b, user) { identical(first, second) })
}

pub fn my_name_hides_others(a: State, b: State, user: User) -> ProofOnly<Bool> fails nothing {
  claim result

  first = outcome(() => account.my_name(user, a))
  second = outcome(() => account.my_name(user, b))
  proof_only(if differ_only_in_others(a, b, user) { identical(first, second) })
}

// ## Lemmas

spec fn is_same_loss(a: State, b: State, user: User, id: LossId) -> Bool {
  access.can_read_loss(a, user, id) == access.can_read_loss(b, user, id)
    and (if ShownLoss.read(user, a, id) returns x {
      if ShownLoss.read(user, b, id) returns y { identical(x, y) }
    })
}

proof fn same_loss(a: State, b: State, user: User, id: LossId) {
  require differ_only_in_others(a, b, user)
  claim is_same_loss(a, b, user, id)

  same_entries(a, b, user)
  same_steps(a, b, user, id.number)
  same_live_losses(a, b, user, id)
}

spec fn is_same_row(a: State, b: State, user: User, id: LossId) -> Bool {
  access.can_read_loss(a, user, id) == access.can_read_loss(b, user, id)
    and every x: ListedLoss, y: ListedLoss {
      if id.skipper_id == user.id
          and listed_loss.is_its_row(x, a, id)
          and listed_loss.is_its_row(y, b, id) {
        x == y
      }
    }
}

proof fn same_row(a: State, b: State, user: User, id: LossId) {
  require differ_only_in_others(a, b, user)
  claim is_same_row(a, b, user, id)

  same_entries(a, b, user)
  same_steps(a, b, user, id.number)
  same_live_losses(a, b, user, id)
}

proof fn same_live_losses(a: State, b: State, user: User, id: LossId) {
  require differ_only_in_others(a, b, user)
  claim access.can_read_their_losses(a, user, id.skipper_id)
    == access.can_read_their_losses(b, user, id.skipper_id)
  claim if id.skipper_id == user.id {
    identical(books.live_losses(a, user.id), books.live_losses(b, user.id))
  }

  same_losses(a, b, user)
  prove every number: Int {
    identical(a.step_rows(user.id, number), b.step_rows(user.id, number))
  } by {
    same_steps(a, b, user, number)
  }
}

proof fn same_recordings(a: State, b: State, user: User) {
  require differ_only_in_others(a, b, user)
  claim access.owns_their_rows(b, user)
  claim every skipper_id: Text, loss: rebuild.Loss {
    fleet.first_not_dropped(a, user, skipper_id, loss)
      == fleet.first_not_dropped(b, user, skipper_id, loss)
  }

  same_losses(a, b, user)
  prove every number: Int {
    identical(a.step_rows(user.id, number), b.step_rows(user.id, number))
  } by {
    same_steps(a, b, user, number)
  }
}

proof fn same_entries(a: State, b: State, user: User) {
  require differ_only_in_others(a, b, user)

  spec in_a = a.entry_rows(user.id)
  spec in_b = b.entry_rows(user.id)
  claim identical(in_a, in_b)

  prove every row in in_a {
    b.entries.row(row.0) == row.1 and b.entries.entries().has(row) and in_b.has(row)
  }

  prove every row in in_b {
    a.entries.row(row.0) == row.1 and a.entries.entries().has(row) and in_a.has(row)
  }

  same_members_sorted(in_a, in_b, (x, y) => x.0.1 < y.0.1)
}

proof fn same_losses(a: State, b: State, user: User) {
  require differ_only_in_others(a, b, user)

  spec in_a = a.loss_rows(user.id)
  spec in_b = b.loss_rows(user.id)
  claim identical(in_a, in_b)

  prove every row in in_a {
    b.losses.row(row.0) == row.1 and b.losses.entries().has(row) and in_b.has(row)
  }

  prove every row in in_b {
    a.losses.row(row.0) == row.1 and a.losses.entries().has(row) and in_a.has(row)
  }

  same_members_sorted(in_a, in_b, (x, y) => x.0.1 < y.0.1)
}

proof fn same_steps(a: State, b: State, user: User, number: Int) {
  require differ_only_in_others(a, b, user)

  spec in_a = a.step_rows(user.id, number)
  spec in_b = b.step_rows(user.id, number)
  claim identical(in_a, in_b)

  prove every row in in_a {
    identical(b.steps.row(row.0), some(row.1)) and b.steps.entries().has(row) and in_b.has(row)
  }

  prove every row in in_b {
    identical(a.steps.row(row.0), some(row.1)) and a.steps.entries().has(row) and in_a.has(row)
  }

  same_members_sorted(in_a, in_b, (x, y) => x.0.2 < y.0.2)
}
