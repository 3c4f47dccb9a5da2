// A loss as a row in the list. It's proved to have the figures of the loss's own screen.
import calls
import fields
import time
import server/backend { User }
import ./access
import ./account
import ./books { Books }
import ./cases { Case, LossId, Step }
import ./figures { Balance, Figures, Standing }
import ./rebuild
import ./shown_loss { ShownLoss }
import ./state { State }

pub data ListedLoss {
  id: LossId,
  day: time.Date,
  boat: Text,
  skipper: Text,
  description: Text,
  declared_total: Int,
  standing: Standing,
  balance: Balance,
  is_outdated: Bool,
  would_settle_more: Bool,
}

pub ListedLoss is fields.Fields

pub fn ListedLoss.read(user: User, db: State, books: Books, id: LossId) -> ListedLoss {
  proved require books.are_as_saved(db, id.skipper_id)
    and access.can_read_books(db, user, id.skipper_id)
  claim succeeds == access.can_read_loss(db, user, id)
  claim if fails refusal { refusal == calls.not_found() }
  claim if succeeds { is_its_row(result, db, id) }
  claim if succeeds { matches_its_screen(result, user, db, id) }

  case = access.case(db, user, id.skipper_id, id.number)
  steps = access.steps(db, user, id.skipper_id, id.number)
  ListedLoss.of(books, id, account.name_of(db, id.skipper_id), case, steps)
    else fail calls.not_found()
}

fn ListedLoss.of(
  books: Books,
  id: LossId,
  skipper: Text,
  case: Case,
  steps: [Step],
) -> ListedLoss? {
  boat = try books.ledger.boats.get(case.loss.boat)
  figures = Figures.of(books, id.number, case, steps)
  ListedLoss {
    id,
    day: case.loss.day,
    boat: boat.name,
    skipper,
    description: case.description,
    declared_total: rebuild.total(figures.compared.declared),
    standing: figures.standing,
    balance: figures.balance,
    is_outdated: figures.write_offs_changed,
    would_settle_more: not figures.shortfalls.is_empty(),
  }
}

// ## What the claims mean

// A row goes only by its own skipper's rows, whichever others came before it.
pub spec fn is_its_row(row: ListedLoss, db: State, id: LossId) -> Bool {
  opaque
  case = db.case(id.skipper_id, id.number) else return false
  steps = db.steps_of(id.skipper_id, id.number)
  steps.size <= Size.max_items() and any books: Books {
    books.are_as_saved(db, id.skipper_id)
      and ListedLoss.of(books, id, account.name_of(db, id.skipper_id), case, steps) == row
  }
}

pub spec fn matches_its_screen(row: ListedLoss, user: User, db: State, id: LossId) -> Bool {
  opaque
  if ShownLoss.read(user, db, id) returns loss { row == listing(id, loss) }
}

spec fn listing(id: LossId, loss: ShownLoss) -> ListedLoss {
  ListedLoss {
    id,
    day: loss.report.day,
    boat: loss.boat.name,
    skipper: loss.skipper,
    description: loss.description,
    declared_total: loss.report.declared_total,
    standing: loss.standing,
    balance: loss.balance,
    is_outdated: loss.is_outdated,
    would_settle_more: not loss.shortfalls.is_empty(),
  }
}
