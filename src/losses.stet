// Recording a loss, reading it and talking it over.
import calls { CallError }
import fields
import time
import server/backend { Staff, Tx, User }
import server/private_rows { Private }
import ../share/gear { Boat, Day, Note, Remark }
import ../share/valuing { Tally }
import ../share/words { Stamp }
import ./access
import ./account
import ./cases { Act, Case, Ruling, Status, Step }
import ./deductible
import ./doubles { Double }
import ./fleet
import ./nearby { NearbyLot }
import ./norway
import ./rebuild { Line, Loss }
import ./register { Ledger, Lot, Register }
import ./report { Comparison, Difference, Report, is_all_owned }
import ./room
import ./settlement { LiveLoss, Settlement }
import ./shortfalls { Shortfall }
import ./state { State }

// A skipper's losses are numbered from 1, so that a number says nothing of anyone else's.
pub data LossId { skipper_id: Text, number: Int }

// Whether to accept the late entries on one lot, or to give a count of up to `owned`. If they've
// changed since its `ruling`, that still stands, but the question is undecided again.
pub data Question {
  gear: Int,
  name: Text,
  with_late: Line?,
  owned: Tally,
  ruling: Ruling?,
  is_decided: Bool,
  decisions: Int,  // on this lot, as in Standing
}

// `decisions` counts all but remarks, so payments too. It tells an old screen from a new one when
// the rest has been changed and changed back, as by closing and reopening.
pub data Standing { status: Status, agreed_total: Int, undecided: Int, decisions: Int }

// All that an assessor has to have been shown, to close a loss.
pub data Closing { standing: Standing, due: Int, fingerprint: Text }

// Only a loss that's closed with a settlement has anything `due` or `left`. What's left is below 0
// if the skipper has to pay some back.
pub data Balance { due: Int?, paid: Int, left: Int? }

pub data ListedLoss {
  id: LossId,
  day: time.Date,
  boat: Text,
  skipper: Text,
  description: Text,
  declared_total: Int,
  standing: Standing,
  balance: Balance,
  is_outdated: Bool,
  would_settle_more: Bool,
}

pub ListedLoss is fields.Fields

// `due` is what a closing fixed.
pub data ShownStep { author: Text, made: Stamp, act: Act, text: Text, due: Int? }

pub data ShownLoss {
  boat: Boat,
  skipper: Text,
  description: Text,
  assessor: Text,
  recorded: Stamp,
  report: Report,
  questions: Map<Int, Question>,  // There's one for each of the report's differences, by its gear.
  standing: Standing,
  settlement: Settlement?,  // This is none if it's dropped, or was closed before there were any.
  nearby: List<NearbyLot>,
  closing: Closing,

  // A closed loss can have two marks. `is_outdated` is "Write-offs changed", under the name that
  // replies have always had. Any shortfall gives it "Would settle more".
  is_outdated: Bool,
  shortfalls: List<Shortfall>,

  balance: Balance,
  doubles: List<Double>,
  steps: List<ShownStep>,
  may_decide: Bool,
  may_pay: Bool,
}

// What all of a skipper's losses are worked out from. It takes far longer to read than a loss does.
data Books { skipper_id: Text, ledger: Ledger, losses: List<LiveLoss> }

// All that a loss comes to, which its screen and its row in the list both show.
data Figures {
  compared: Comparison,
  questions: Map<Int, Question>,
  standing: Standing,
  settled: Settled,
  balance: Balance,
}

// A loss's settlement with its marks, as in ShownLoss.
data Settled { settlement: Settlement?, write_offs_changed: Bool, shortfalls: List<Shortfall> }

export query list(user: User, db: State) -> List<ListedLoss> {
  spec ids =
    access.readable_losses(db, user).map(row => LossId { skipper_id: row.0.0, number: row.0.1 })
  claim succeeds == ids.all(id => can_read(db, user, id))
  claim if fails { fails CallError(refusal) and refusal == calls.not_found() }
  claim if succeeds { result.size == ids.size }
  claim if succeeds {
    every i, id in ids { is_its_row(result[i], db, id) }
  }

  claim if succeeds {
    every i, id in ids { matches_its_screen(result[i], user, db, id) }
  }

  // A skipper's losses are next to each other, so their books are read once.
  var rows = List<ListedLoss>(), kept: Books? = none
  for i, (skipper_id, number, _) in access.cases(db, user) {
    invariant if kept is some(earlier) {
      earlier.are_as_saved(db, earlier.skipper_id) and can_read_books(db, user, earlier.skipper_id)
    }

    invariant rows.size == i
    invariant every at in 0..i {
      can_read(db, user, ids[at])
        and is_its_row(rows[at], db, ids[at])
        and matches_its_screen(rows[at], user, db, ids[at])
    }

    id = LossId { skipper_id, number }
    if kept?.skipper_id != skipper_id { kept = read_books(user, db, skipper_id) }
    books = kept else panic("they've been read")
    rows.push(read_row(user, db, books, id))
  }

  rows
}

fn read_row(user: User, db: State, books: Books, id: LossId) -> ListedLoss {
  proved require books.are_as_saved(db, id.skipper_id) and can_read_books(db, user, id.skipper_id)
  claim succeeds == can_read(db, user, id)
  claim if fails refusal { refusal == calls.not_found() }
  claim if succeeds { is_its_row(result, db, id) }
  claim if succeeds { matches_its_screen(result, user, db, id) }

  case = access.case(db, user, id.skipper_id, id.number)
  steps = access.steps(db, user, id.skipper_id, id.number)
  books.row(id, account.name_of(db, id.skipper_id), case, steps) else fail calls.not_found()
}

fn Books.row(self, id: LossId, skipper: Text, case: Case, steps: [Step]) -> ListedLoss? {
  boat = try register.all_boats(@ledger.entries).get(case.loss.boat)
  figures = @figures(id.number, case, steps)
  ListedLoss {
    id,
    day: case.loss.day,
    boat: boat.name,
    skipper,
    description: case.description,
    declared_total: rebuild.total(figures.compared.declared),
    standing: figures.standing,
    balance: figures.balance,
    is_outdated: figures.settled.write_offs_changed,
    would_settle_more: not figures.settled.shortfalls.is_empty(),
  }
}

spec fn Books.are_as_saved(self, db: State, skipper_id: Text) -> Bool {
  @skipper_id == skipper_id
    and identical(@ledger.entries, db.entry_rows(skipper_id).map(row => state.inside(row.1)))
    and identical(@losses, live_losses(db, skipper_id))
}

// A row goes only by its own skipper's rows, whichever others came before it.
pub spec fn is_its_row(row: ListedLoss, db: State, id: LossId) -> Bool {
  opaque
  case = db.case(id.skipper_id, id.number) else return false
  steps = db.steps_of(id.skipper_id, id.number)
  steps.size <= Size.max_items() and any books: Books {
    books.are_as_saved(db, id.skipper_id)
      and books.row(id, account.name_of(db, id.skipper_id), case, steps) == row
  }
}

spec fn matches_its_screen(row: ListedLoss, user: User, db: State, id: LossId) -> Bool {
  opaque
  if read_loss(user, db, id) returns loss { row == listing(id, loss) }
}

spec fn listing(id: LossId, loss: ShownLoss) -> ListedLoss {
  ListedLoss {
    id,
    day: loss.report.day,
    boat: loss.boat.name,
    skipper: loss.skipper,
    description: loss.description,
    declared_total: loss.report.declared_total,
    standing: loss.standing,
    balance: loss.balance,
    is_outdated: loss.is_outdated,
    would_settle_more: not loss.shortfalls.is_empty(),
  }
}

export query one(user: User, db: State, id: LossId) -> ShownLoss {
  claim if succeeds { result.is_true_to(db, user, id) }
  claim if succeeds { result.is_settled_by(db, user, id) }

  read_loss(user, db, id)
}

// Whether these are the figures of the loss as it was recorded, and of what's been decided since.
pub spec fn ShownLoss.is_true_to(self, db: State, user: User, id: LossId) -> Bool
    fails calls.CallError {
  steps = access.steps(db, user, id.skipper_id, id.number)
  entries = access.entries(db, user, id.skipper_id)
  db.case(id.skipper_id, id.number) is some(case)
    and @report.is_of(entries, case.loss)
    and (every lot, question in @questions {
      question.gear == lot and is_all_owned(question.owned, lot, entries, case.loss)
    })
    and @standing.status == db.status_of(id.skipper_id, id.number)
    and @standing.is_of(steps, @report.declared, @report.unworded_differences())
}

spec fn Standing.is_of(self, steps: [Step], declared: [Line], differences: [Difference]) -> Bool {
  @status == cases.status_after(steps)
    and @decisions == steps.count(step => step.act is not :remark)
    and @agreed_total
      == declared.sum(line => line.value)
        + cases.replacements(steps).sum(ruling => cases.gain(declared, ruling))
    and (@undecided == 0) == differences.all(
      it => cases.latest_ruling(steps, it.gear) is some(ruling)
        and settles(ruling, it.with_late, it.owned)
    )
}

// Whether it has the settlement that the register and the other losses give while it's open, or
// else the one that was fixed, with its marks, and what the saved steps say is due and paid.
pub spec fn ShownLoss.is_settled_by(self, db: State, user: User, id: LossId) -> Bool
    fails calls.CallError {
  steps = db.steps_of(id.skipper_id, id.number)
  lots = Register.of(access.entries(db, user, id.skipper_id)).lots
  case = db.case(id.skipper_id, id.number) else return false
  settled = Settled {
    settlement: @settlement,
    write_offs_changed: @is_outdated,
    shortfalls: @shortfalls,
  }

  settled.is_of(lots, case, @report.declared, steps, other_losses(db, id)) and @balance.is_of(steps)
}

spec fn Settled.is_of(
  self,
  lots: Map<Int, Lot>,
  case: Case,
  declared: [Line],
  steps: [Step],
  others: [LiveLoss],
) -> Bool {
  status = cases.status_after(steps)
  (if status is :open {
    @settlement is some(settled) and settled.is_of(lots, case, declared, steps, others)
  } else {
    @settlement == cases.fixed_after(steps)
  })
    and (if status is :closed and @settlement is some(fixed) {
      @write_offs_changed == not fixed.has_the_write_offs(lots, case.loss)
        and any reopened: Settlement {
          reopened.is_of(lots, case, declared, steps, others)
            and shortfalls.are_all(@shortfalls, fixed, reopened)
        }
    } else {
      not @write_offs_changed and @shortfalls.is_empty()
    })
}

spec fn Balance.is_of(self, steps: [Step]) -> Bool {
  @due == cases.due_after(steps)
    and @paid == cases.paid_after(steps)
    and (if @due is some(due) {
      @left is some(left) and left == due - @paid
    } else {
      @left is none
    })
}

// The rule in NOTES.md for when a lot is undecided again. It's kept apart from the code.
spec fn settles(ruling: Ruling, with_late: Line?, owned: Tally) -> Bool {
  match ruling.counted {
    none => ruling.line == with_late
    some(agreed) => not ((with_late?.count else 0) != (ruling.line?.count else 0)
      or (agreed.count * owned.price * owned.percent + 50) / 100 != agreed.value
      or owned.count < agreed.count)
  }
}

pub fn read_loss(user: User, db: State, id: LossId) -> ShownLoss {
  claim if succeeds { result.is_true_to(db, user, id) }
  claim if succeeds { result.is_settled_by(db, user, id) }
  claim if fails refusal { refusal == calls.not_found() }
  claim succeeds == can_read(db, user, id)

  case = access.case(db, user, id.skipper_id, id.number)
  books = read_books(user, db, id.skipper_id)
  steps = access.steps(db, user, id.skipper_id, id.number)
  figures = books.figures(id.number, case, steps)
  Figures { compared, standing, settled, .. } = figures
  entries = books.ledger.entries
  report = Report.worded(books.ledger, case.loss, compared)
  ShownLoss {
    boat: fleet.find_boat(entries, case.loss.boat),
    skipper: account.name_of(db, id.skipper_id),
    description: case.description,
    assessor: account.name_of(db, case.assessor_id),
    recorded: norway.stamp(case.recorded_at),
    report,
    questions: figures.questions,
    standing,
    settlement: settled.settlement,
    nearby: nearby.find(books.ledger.lots, case.loss, books.losses.map(other => other.loss)),
    closing: Closing {
      standing,
      due: settled.settlement?.due else 0,
      fingerprint: settled.settlement?.fingerprint() else "",
    },
    is_outdated: settled.write_offs_changed,
    shortfalls: settled.shortfalls,
    balance: figures.balance,
    doubles: doubles.find(entries, case.loss, compared.differences, cases.rulings(steps)),
    steps: steps.map(step => shown_step(db, step)),
    may_decide: access.may_assess(user.id, user.role, id.skipper_id),
    may_pay: access.may_pay(user.id, user.role, id.skipper_id),
  }
}

fn read_books(user: User, db: State, skipper_id: Str) -> Books {
  claim succeeds == can_read_books(db, user, skipper_id)
  claim if fails refusal { refusal == calls.not_found() }
  claim if succeeds { result.are_as_saved(db, skipper_id) }
  claim if succeeds { access.entries(db, user, skipper_id) returns _ }

  ledger = Ledger.of(access.entries(db, user, skipper_id))
  Books { skipper_id, ledger: ledger, losses: read_live_losses(user, db, skipper_id) }
}

fn Books.figures(self, number: Int, case: Case, steps: [Step]) -> Figures {
  spec declared = result.compared.declared
  claim result.compared.is_of(@ledger.entries, case.loss)
  claim every lot, question in result.questions {
    question.gear == lot and is_all_owned(question.owned, lot, @ledger.entries, case.loss)
  }

  claim result.standing.is_of(steps, declared, result.compared.differences)
  claim result.settled.is_of(
    @ledger.lots,
    case,
    declared,
    steps,
    @losses.filter(other => other.number != number),
  )
  claim result.balance.is_of(steps)

  replacing = cases.replacements(steps)
  compared = Comparison.of(@ledger, case.loss, always: replacing.map(ruling => ruling.gear))
  questions = questions_in(compared.differences, steps)
  standing = Standing {
    status: cases.status(steps),
    agreed_total: cases.agreed_total(compared.declared, replacing),
    undecided: questions.count((_, question) => not question.is_decided),
    decisions: steps.count(step => step.act is not :remark),
  }

  prove (standing.undecided == 0) == (every _, question in questions { question.is_decided })
  prove every it in compared.differences {
    questions.get(it.gear) is some(question)
      and question.with_late == it.with_late
      and question.owned == it.owned
  }

  others = @losses.filter(other => other.number != number)
  settled = Settled.of(@ledger.lots, case, compared.declared, steps, others)
  Figures { compared, questions, standing, settled, balance: balance_after(steps) }
}

fn Settled.of(
  lots: Map<Int, Lot>,
  case: Case,
  declared: [Line],
  steps: [Step],
  others: [LiveLoss],
) -> Settled {
  claim result.is_of(lots, case, declared, steps, others)

  unmarked = Settled { settlement: none, write_offs_changed: false, shortfalls: [] }
  if cases.status(steps) is :open {
    return Settled { ..unmarked, settlement: Settlement.of(lots, case, declared, steps, others) }
  }

  fixed = cases.fixed_settlement(steps) else return unmarked
  reopened = Settlement.of(lots, case, declared, steps, others)
  Settled {
    write_offs_changed: fixed.have_write_offs_changed(lots, case.loss),
    shortfalls: shortfalls.find(fixed, reopened),
    settlement: fixed,
  }
}

// Whether the loss and its boat exist, and the user may read all that's needed to show it.
pub spec fn can_read(db: State, user: User, id: LossId) -> Bool {
  opaque
  can_read_books(db, user, id.skipper_id)
    and (user.role > 0
      or (db.losses.row((user.id, id.number))?.owner == user.id
        and db.step_rows(user.id, id.number).all(row => row.1.owner == user.id)))
    and db.case(id.skipper_id, id.number) is some(case)
    and db.entry_rows(id.skipper_id).any(
      row => state.inside(row.1).subject == case.loss.boat and state.inside(row.1).fact is :boat(_)
    )
}

spec fn can_read_books(db: State, user: User, skipper_id: Text) -> Bool {
  (user.role > 0
      or (skipper_id == user.id and db.entry_rows(user.id).all(row => row.1.owner == user.id)))
    and can_read_losses(db, user, skipper_id)
    and db.names.has(skipper_id)
}

fn balance_after(steps: [Step]) -> Balance {
  claim result.is_of(steps)

  (due, paid) = (cases.due(steps), cases.paid(steps))
  Balance { due, paid, left: due.map(it => it - paid) }
}

// A skipper's losses that aren't dropped, in terms of the saved rows.
pub spec fn live_losses(db: State, skipper_id: Text) -> [LiveLoss] {
  opaque
  db.loss_rows(skipper_id).filter_map(row => {
    steps = db.steps_of(skipper_id, row.0.1)
    if cases.status_after(steps) is :dropped { return none }
    LiveLoss { number: row.0.1, loss: state.inside(row.1).loss, fixed: cases.fixed_after(steps) }
  })
}

pub spec fn other_losses(db: State, id: LossId) -> [LiveLoss] {
  live_losses(db, id.skipper_id).filter(other => other.number != id.number)
}

pub spec fn can_read_losses(db: State, user: User, skipper_id: Text) -> Bool {
  opaque
  user.role > 0
    or (skipper_id == user.id
      and db.loss_rows(user.id).all(
        row => row.1.owner == user.id
          and db.step_rows(user.id, row.0.1).all(step => step.1.owner == user.id)
      ))
}

fn read_live_losses(user: User, db: State, skipper_id: Str) -> List<LiveLoss> {
  claim succeeds == can_read_losses(db, user, skipper_id)
  claim if fails refusal { refusal == calls.not_found() }
  claim if succeeds { identical(result, live_losses(db, skipper_id)) }

  access.cases_of(db, user, skipper_id).filter_map(((number, case)) => {
    steps = access.steps(db, user, skipper_id, number)
    if cases.status(steps) is :dropped { return none }
    LiveLoss { number, loss: case.loss, fixed: cases.fixed_settlement(steps) }
  })
}

fn questions_in(differences: [Difference], steps: [Step]) -> Map<Int, Question> {
  claim every it in differences { result.has(it.gear) }
  claim every lot, question in result {
    question.gear == lot
      and question.ruling == cases.latest_ruling(steps, lot)
      and question.is_decided
        == (question.ruling is some(ruling) and settles(ruling, question.with_late, question.owned))
      and any it in differences {
        it.gear == lot and it.with_late == question.with_late and it.owned == question.owned
      }
  }

  rulings = cases.rulings(steps)
  Map.of(differences, difference => {
    Difference { gear, name, with_late, owned, .. } = difference
    ruling = rulings.get(gear)
    is_decided = ruling is some(latest) and latest.is_current(with_late, owned)
    decisions = steps.count(step => step.act is :rule(made) and made.gear == gear)
    (gear, Question { gear, name, with_late, owned, ruling, is_decided, decisions })
  })
}

fn shown_step(db: State, step: Step) -> ShownStep {
  author = account.name_of(db, step.author_id)
  ShownStep {
    author,
    made: norway.stamp(step.made_at),
    act: step.act,
    text: step.text,
    due: step.settlement?.due,
  }
}

// Returns the loss's number.
export mutation record(
  staff: Staff,
  edit db: State,
  edit tx: Tx,
  skipper_id: Text,
  boat: Int,
  day: Day,
  time_of_day: time.TimeOfDay?,
  description: Remark,
) -> Int {
  claim if succeeds {
    db.case(skipper_id, result)?.loss is some(saved)
      and (saved.boat, saved.day, saved.time_of_day) == (boat, day, time_of_day)
  }

  claim if succeeds { fleet.is_day_free(old db, skipper_id, boat, day) }

  user = User.of_staff(staff)
  access.check_assessor(tx, skipper_id)
  entries = access.entries(db, user, skipper_id)
  _ = fleet.find_boat(entries, boat)
  prove if db.is_valid() { db.entry(skipper_id, entries.size) is not none }
  loss = Loss { ..fleet.loss_at(db, tx.now, boat, day, time_of_day), last_entry: entries.size }
  if fleet.recorded_as(db, user, skipper_id, loss) is not none {
    fail calls.invalid("A loss on that day has already been recorded for this boat.")
  }

  number = db.losses.count_under(skipper_id) + 1
  applied = deductible.for_a_loss(db.deductibles.all().values(), loss.cutoff)
  case = Case {
    loss,
    description,
    assessor_id: tx.user_id,
    recorded_at: tx.now,
    deductible: applied,
  }

  db.losses.insert((skipper_id, number), Private(skipper_id, case))

  // This keeps the proofs of the rules on a recorded loss short.
  prove db.losses.row((skipper_id, number)) is some(stored)
    and stored.read(private_rows.read_as(skipper_id)) is some(added)
    and added.loss.cutoff <= tx.now
    and added.assessor_id == tx.user_id
    and added.recorded_at == tx.now
    and added.loss == loss
    and added.deductible == applied
  number
}

export mutation remark(user: User, edit db: State, edit tx: Tx, id: LossId, text: Remark) {
  _ = access.case(db, user, id.skipper_id, id.number)
  room.check_another_remark(access.steps(db, user, id.skipper_id, id.number), user.id)
  add_step(edit db, tx, id, :remark, text)
}

pub fn add_step(
  edit db: State,
  tx: Tx,
  id: LossId,
  act: Act,
  text: Note,
  settled: Settlement? = none,
) {
  position = db.steps.count_under((id.skipper_id, id.number)) + 1
  step = Step {
    author_id: tx.user_id,
    made_at: tx.now,
    act,
    text,
    settlement: settled.map(it => Frozen.of(it)),
  }

  db.steps.insert((id.skipper_id, id.number, position), Private(id.skipper_id, step))

  // This keeps the proofs of the rules on a step short.
  prove db.steps.row((id.skipper_id, id.number, position)) is some(stored)
    and stored.read(private_rows.read_as(id.skipper_id)) is some(added)
    and added.author_id == tx.user_id
    and added.made_at == tx.now
    and added.text == text
    and added.act == act
    and identical(added.settlement?.value, settled)
}

pub spec fn last_step(db: State, id: LossId) -> Step? {
  position = db.steps.count_in(:under((id.skipper_id, id.number)))
  (try db.steps.row((id.skipper_id, id.number, position))).read(private_rows.read_as(id.skipper_id))
}
