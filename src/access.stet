// Who may see and do what. Queries and mutations get their rows from these functions, and don't
// test the user themselves.
import calls
import server/backend { Tx, User }
import server/private_rows { Private }
import ./cases { Case, LossId, Step }
import ./register { Entry }
import ./roles { Role }
import ./state { State, inside }

pub fn is_staff(rank: Int) -> Bool { rank >= Role.assessor.rank() }

fn may_read(user: User, skipper_id: Str) -> Bool { user.id == skipper_id or is_staff(user.role) }

// The only way for a query to look inside a private row.
pub fn open<T: Copy + Owned>(user: User, stored: Private<T>) -> T {
  // Any role above rank 0 is the mutual's staff.
  claim succeeds == (stored.owner == user.id or user.role > 0)
  claim if fails refusal { refusal == calls.not_found() }
  claim if succeeds {
    identical(stored.read(private_rows.read_as(stored.owner)), some(result))
  }

  if not may_read(user, stored.owner) { fail calls.not_found() }
  copy (stored.read(private_rows.read_as(stored.owner)) else panic("that's its owner's reader"))
}

// A skipper's whole register, oldest first. Another skipper can't tell whether it exists.
pub fn entries(db: State, user: User, skipper_id: Str) -> List<Entry> {
  spec saved = db.entry_rows(skipper_id)
  claim succeeds
    == (may_read(user, skipper_id)
      and db.names.has(skipper_id)
      and saved.all(row => may_read(user, row.1.owner)))
  claim if fails refusal { refusal == calls.not_found() }
  claim if succeeds { identical(result, saved.map(row => inside(row.1))) }
  claim if succeeds { result.size == db.entries.count_in(:under(skipper_id)) }
  claim if succeeds and db.is_valid() { db.has_register(skipper_id, result) }

  if not may_read(user, skipper_id) or not db.names.has(skipper_id) { fail calls.not_found() }
  rows = db.entries.all().under(skipper_id).to_list()
  prove every row in rows { db.entries.entries().has(row) and saved.has(row) }
  prove every row in saved { db.entries.row(row.0) == row.1 and rows.has(row) }
  proof same_members_sorted(rows, saved, (x, y) => x.0.1 < y.0.1)
  spec numbers = rows.map(row => row.0.1)
  prove every n: Int {
    (db.entries.row((skipper_id, n)) is not none) == numbers.has(n)
  }

  proof if db.is_valid() { state.numbers_have_no_gaps(numbers) }

  rows.map(((_, stored)) => open(user, stored))
}

pub spec fn readable_losses(db: State, user: User) -> [((Text, Int), Private<Case>)] {
  if user.role > 0 { db.losses.entries()[..] } else { db.loss_rows(user.id) }
}

// The losses that a user may read, each with its skipper and its number.
pub fn cases(db: State, user: User) -> List<(Text, Int, Case)> {
  spec saved = readable_losses(db, user)
  claim succeeds == saved.all(row => may_read(user, row.1.owner))
  claim if fails refusal { refusal == calls.not_found() }
  claim if succeeds {
    identical(result, saved.map(row => (row.0.0, row.0.1, inside(row.1))))
  }

  walk = if is_staff(user.role) { db.losses.all() } else { db.losses.all().under(user.id) }
  rows = walk.to_list()
  proof if not is_staff(user.role) {
    prove every row in rows { db.losses.entries().has(row) and saved.has(row) }
    prove every row in saved { db.losses.row(row.0) == row.1 and rows.has(row) }
    same_members_sorted(rows, saved, (x, y) => x.0.1 < y.0.1)
  }

  rows.map(((key, stored)) => (copy key.0, key.1, open(user, stored)))
}

// One skipper's losses, each with its number.
pub fn cases_of(db: State, user: User, skipper_id: Str) -> List<(Int, Case)> {
  spec saved = db.loss_rows(skipper_id)
  claim succeeds == (may_read(user, skipper_id) and saved.all(row => may_read(user, row.1.owner)))
  claim if fails refusal { refusal == calls.not_found() }
  claim if succeeds {
    identical(result, saved.map(row => (row.0.1, inside(row.1))))
  }

  if not may_read(user, skipper_id) { fail calls.not_found() }
  rows = db.losses.all().under(skipper_id).to_list()
  prove every row in rows { db.losses.entries().has(row) and saved.has(row) }
  prove every row in saved { db.losses.row(row.0) == row.1 and rows.has(row) }
  proof same_members_sorted(rows, saved, (x, y) => x.0.1 < y.0.1)
  rows.map(((key, stored)) => (key.1, open(user, stored)))
}

pub fn case(db: State, user: User, skipper_id: Str, number: Int) -> Case {
  if not may_read(user, skipper_id) { fail calls.not_found() }
  open(user, db.losses.get((skipper_id, number)) else fail calls.not_found())
}

pub fn steps(db: State, user: User, skipper_id: Str, number: Int) -> List<Step> {
  spec saved = db.step_rows(skipper_id, number)
  claim succeeds == (may_read(user, skipper_id) and saved.all(row => may_read(user, row.1.owner)))
  claim if fails refusal { refusal == calls.not_found() }
  claim if succeeds { identical(result, saved.map(row => inside(row.1))) }

  if not may_read(user, skipper_id) { fail calls.not_found() }
  rows = db.steps.all().under((skipper_id, number)).to_list()
  prove every row in rows { db.steps.entries().has(row) and saved.has(row) }
  prove every row in saved { db.steps.row(row.0) == row.1 and rows.has(row) }
  proof same_members_sorted(rows, saved, (x, y) => x.0.2 < y.0.2)
  rows.map(((_, stored)) => open(user, stored))
}

// The members insure one another, so an assessor may well have a boat.
pub fn may_assess(user_id: Str, rank: Int, skipper_id: Str) -> Bool {
  is_staff(rank) and user_id != skipper_id
}

pub fn check_assessor(tx: Tx, skipper_id: Str) {
  if not may_assess(tx.user_id, tx.role, skipper_id) {
    fail calls.forbidden("Another assessor has to deal with a loss on your own boat.")
  }
}

pub fn may_pay(user_id: Str, rank: Int, skipper_id: Str) -> Bool {
  rank >= Role.admin.rank() and user_id != skipper_id
}

// That goes for both the reduction and the deductible.
pub fn may_add_settings(rank: Int) -> Bool { rank >= Role.admin.rank() }

// ## What claims say of who can read

// Whether the loss and its boat exist, and the user may read all that's needed to show it.
pub spec fn can_read_loss(db: State, user: User, id: LossId) -> Bool {
  opaque
  can_read_books(db, user, id.skipper_id)
    and (user.role > 0
      or (db.losses.row((user.id, id.number))?.owner == user.id
        and db.step_rows(user.id, id.number).all(row => row.1.owner == user.id)))
    and db.case(id.skipper_id, id.number) is some(case)
    and db.entry_rows(id.skipper_id)
      .any(row => inside(row.1).subject == case.loss.boat and inside(row.1).fact is :boat(_))
}

// The same for a skipper's register and all their losses, from which any one is worked out.
pub spec fn can_read_books(db: State, user: User, skipper_id: Text) -> Bool {
  (user.role > 0
      or (skipper_id == user.id and db.entry_rows(user.id).all(row => row.1.owner == user.id)))
    and can_read_their_losses(db, user, skipper_id)
    and db.names.has(skipper_id)
}

pub spec fn can_read_their_losses(db: State, user: User, skipper_id: Text) -> Bool {
  opaque
  user.role > 0
    or (skipper_id == user.id
      and db.loss_rows(user.id).all(
        row => row.1.owner == user.id
          and db.step_rows(user.id, row.0.1).all(step => step.1.owner == user.id)
      ))
}

// Whether the losses and steps under a user's id have them as their owner.
pub spec fn owns_their_rows(db: State, user: User) -> Bool {
  opaque
  db.loss_rows(user.id).all(row => row.1.owner == user.id) and every number: Int {
    db.step_rows(user.id, number).all(row => row.1.owner == user.id)
  }
}
