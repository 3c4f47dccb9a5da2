// A loss as its screen shows it: its figures, with the words, names and warnings around them.
import calls
import server/backend { User }
import ../share/gear { Boat }
import ../share/words { Stamp }
import ./access
import ./account
import ./books { Books, other_losses }
import ./cases { Act, LossId, Step }
import ./doubles { Double }
import ./figures { Balance, Figures, Question, Standing, are_the_marks, is_the_settlement }
import ./fleet
import ./nearby { NearbyLot }
import ./norway
import ./register { Register }
import ./report { Report, is_all_owned }
import ./settlement { Settlement }
import ./shortfalls { Shortfall }
import ./state { State }

// `Figures` explains the fields that come from it.
pub data ShownLoss {
  boat: Boat,
  skipper: Text,
  description: Text,
  assessor: Text,
  recorded: Stamp,
  report: Report,
  questions: Map<Int, Question>,
  standing: Standing,
  settlement: Settlement?,
  nearby: List<NearbyLot>,
  closing: Closing,
  is_outdated: Bool,
  shortfalls: List<Shortfall>,
  balance: Balance,
  doubles: List<Double>,
  steps: List<ShownStep>,
  may_decide: Bool,
  may_pay: Bool,
}

// All that an assessor has to have been shown, to close a loss.
pub data Closing { standing: Standing, due: Int, fingerprint: Text }

// `due` is what a closing fixed.
pub data ShownStep { author: Text, made: Stamp, act: Act, text: Text, due: Int? }

pub fn ShownLoss.read(user: User, db: State, id: LossId) -> ShownLoss {
  claim if succeeds { result.has_the_right_totals(db, user, id) }
  claim if succeeds { result.has_the_right_settlement(db, user, id) }
  claim if fails refusal { refusal == calls.not_found() }
  claim succeeds == access.can_read_loss(db, user, id)

  case = access.case(db, user, id.skipper_id, id.number)
  books = Books.read(user, db, id.skipper_id)
  steps = access.steps(db, user, id.skipper_id, id.number)
  figures = Figures.of(books, id.number, case, steps)
  Figures { compared, standing, .. } = figures
  entries = books.ledger.entries
  report = Report.worded(books.ledger, case.loss, compared)
  ShownLoss {
    boat: fleet.find_boat(entries, case.loss.boat),
    skipper: account.name_of(db, id.skipper_id),
    description: case.description,
    assessor: account.name_of(db, case.assessor_id),
    recorded: norway.stamp(case.recorded_at),
    report,
    questions: figures.questions,
    standing,
    settlement: figures.settlement,
    nearby: nearby.find(books.ledger.lots, case.loss, books.losses.map(other => other.loss)),
    closing: Closing {
      standing,
      due: figures.settlement?.due else 0,
      fingerprint: figures.settlement?.fingerprint() else "",
    },
    is_outdated: figures.write_offs_changed,
    shortfalls: figures.shortfalls,
    balance: figures.balance,
    doubles: doubles.find(entries, case.loss, compared.differences, cases.rulings(steps)),
    steps: steps.map(step => shown_step(db, step)),
    may_decide: access.may_assess(user.id, user.role, id.skipper_id),
    may_pay: access.may_pay(user.id, user.role, id.skipper_id),
  }
}

fn shown_step(db: State, step: Step) -> ShownStep {
  author = account.name_of(db, step.author_id)
  ShownStep {
    author,
    made: norway.stamp(step.made_at),
    act: step.act,
    text: step.text,
    due: step.settlement?.due,
  }
}

// ## What the claims mean

// Whether these are the figures of the loss as it was recorded, and of what's been decided since.
pub spec fn ShownLoss.has_the_right_totals(self, db: State, user: User, id: LossId) -> Bool
    fails calls.CallError {
  steps = access.steps(db, user, id.skipper_id, id.number)
  entries = access.entries(db, user, id.skipper_id)
  db.case(id.skipper_id, id.number) is some(case)
    and @report.is_of(entries, case.loss)
    and (every lot, question in @questions {
      question.gear == lot and is_all_owned(question.owned, lot, entries, case.loss)
    })
    and @standing.status == db.status_of(id.skipper_id, id.number)
    and @standing.is_of(steps, @report.declared, @report.unworded_differences())
}

// Whether it has the settlement that the register and the other losses give while it's open, or
// else the one that was fixed, with its marks, and what the saved steps say is due and paid.
pub spec fn ShownLoss.has_the_right_settlement(self, db: State, user: User, id: LossId) -> Bool
    fails calls.CallError {
  steps = db.steps_of(id.skipper_id, id.number)
  lots = Register.of(access.entries(db, user, id.skipper_id)).lots
  case = db.case(id.skipper_id, id.number) else return false
  (declared, others) = (@report.declared, other_losses(db, id))
  is_the_settlement(@settlement, lots, case, declared, steps, others)
    and are_the_marks(@is_outdated, @shortfalls, lots, case, declared, steps, others)
    and @balance.is_of(steps)
}
