// All that a loss comes to, which its screen and its row in the list both show. This runs for every
// row in the list, so words and other costly work are left to shown_loss.stet.
import ../share/valuing { Tally }
import ./books { Books }
import ./cases { Case, Ruling, Status, Step }
import ./rebuild { Line }
import ./register { Lot }
import ./report { Comparison, Difference, is_all_owned }
import ./settlement { LiveLoss, Settlement }
import ./shortfalls { Shortfall }

pub data Figures {
  compared: Comparison,
  questions: Map<Int, Question>,  // There's one for each difference, by its gear.
  standing: Standing,
  settlement: Settlement?,  // This is none if it's dropped, or was closed before there were any.
  balance: Balance,

  // A loss that's closed with a settlement can have two marks. The first is "Write-offs changed",
  // which replies have always called `is_outdated`. Any shortfall gives it "Would settle more".
  write_offs_changed: Bool,
  shortfalls: List<Shortfall>,
}

// Whether to accept the late entries on one lot, or to give a count of up to `owned`. If they've
// changed since its `ruling`, that still stands, but the question is undecided again.
pub data Question {
  gear: Int,
  name: Text,
  with_late: Line?,
  owned: Tally,
  ruling: Ruling?,
  is_decided: Bool,
  decisions: Int,  // on this lot, as in Standing
}

// How far a loss has got. `decisions` counts all but remarks, so payments too. It tells an old
// screen from a new one when the rest has been changed and changed back, as by closing and
// reopening.
pub data Standing { status: Status, agreed_total: Int, undecided: Int, decisions: Int }

// Only a loss that's closed with a settlement has anything `due` or `left`. What's left is below 0
// if the skipper has to pay some back.
pub data Balance { due: Int?, paid: Int, left: Int? }

pub fn Figures.of(books: Books, number: Int, case: Case, steps: [Step]) -> Figures {
  spec declared = result.compared.declared
  spec rest = books.losses.filter(other => other.number != number)
  claim result.compared.is_of(books.ledger.entries, case.loss)
  claim every lot, question in result.questions {
    question.gear == lot and is_all_owned(question.owned, lot, books.ledger.entries, case.loss)
  }

  claim result.standing.is_of(steps, declared, result.compared.differences)
  claim is_the_settlement(result.settlement, books.ledger.lots, case, declared, steps, rest)
  claim are_the_marks(
    result.write_offs_changed, result.shortfalls, books.ledger.lots, case, declared, steps, rest,
  )
  claim result.balance.is_of(steps)

  replacing = cases.replacements(steps)
  compared = Comparison.of(books.ledger, case.loss, always: replacing.map(ruling => ruling.gear))
  questions = questions_in(compared.differences, steps)
  standing = Standing {
    status: cases.status(steps),
    agreed_total: cases.agreed_total(compared.declared, replacing),
    undecided: questions.count((_, question) => not question.is_decided),
    decisions: steps.count(step => step.act is not :remark),
  }

  prove (standing.undecided == 0) == (every _, question in questions { question.is_decided })
  prove every it in compared.differences {
    questions.get(it.gear) is some(question)
      and question.with_late == it.with_late
      and question.owned == it.owned
  }

  (lots, others) = (books.ledger.lots, books.losses.filter(other => other.number != number))
  var settled: Settlement? = none, write_offs_changed = false, short = List<Shortfall>()
  if standing.status is :open {
    settled = Settlement.of(lots, case, compared.declared, steps, others)
  } else if cases.fixed_settlement(steps) is some(fixed) {
    write_offs_changed = fixed.have_write_offs_changed(lots, case.loss)
    short = shortfalls.find(fixed, Settlement.of(lots, case, compared.declared, steps, others))
    settled = fixed
  }

  Figures {
    compared,
    questions,
    standing,
    settlement: settled,
    balance: balance_after(steps),
    write_offs_changed,
    shortfalls: short,
  }
}

fn questions_in(differences: [Difference], steps: [Step]) -> Map<Int, Question> {
  claim every it in differences { result.has(it.gear) }
  claim every lot, question in result {
    question.gear == lot
      and question.ruling == cases.latest_ruling(steps, lot)
      and question.is_decided
        == (question.ruling is some(ruling)
          and still_fits(ruling, question.with_late, question.owned))
      and any it in differences {
        it.gear == lot and it.with_late == question.with_late and it.owned == question.owned
      }
  }

  rulings = cases.rulings(steps)
  Map.of(differences, difference => {
    Difference { gear, name, with_late, owned, .. } = difference
    ruling = rulings.get(gear)
    is_decided = ruling is some(latest) and latest.is_current(with_late, owned)
    decisions = steps.count(step => step.act is :rule(made) and made.gear == gear)
    (gear, Question { gear, name, with_late, owned, ruling, is_decided, decisions })
  })
}

fn balance_after(steps: [Step]) -> Balance {
  claim result.is_of(steps)

  (due, paid) = (cases.due(steps), cases.paid(steps))
  Balance { due, paid, left: due.map(it => it - paid) }
}

// ## What the claims mean

pub spec fn Standing.is_of(
  self,
  steps: [Step],
  declared: [Line],
  differences: [Difference],
) -> Bool {
  @status == cases.status_after(steps)
    and @decisions == steps.count(step => step.act is not :remark)
    and @agreed_total
      == declared.sum(line => line.value)
        + cases.replacements(steps).sum(ruling => cases.gain(declared, ruling))
    and (@undecided == 0) == differences.all(
      it => cases.latest_ruling(steps, it.gear) is some(ruling)
        and still_fits(ruling, it.with_late, it.owned)
    )
}

// The rule in NOTES.md for when a lot is undecided again. It's kept apart from the code.
spec fn still_fits(ruling: Ruling, with_late: Line?, owned: Tally) -> Bool {
  match ruling.counted {
    none => ruling.line == with_late
    some(agreed) => not ((with_late?.count else 0) != (ruling.line?.count else 0)
      or (agreed.count * owned.price * owned.percent + 50) / 100 != agreed.value
      or owned.count < agreed.count)
  }
}

// While a loss is open, it has the settlement that the register and the other losses give.
// Otherwise it has the one that was fixed, if any.
pub spec fn is_the_settlement(
  settled: Settlement?,
  lots: Map<Int, Lot>,
  case: Case,
  declared: [Line],
  steps: [Step],
  others: [LiveLoss],
) -> Bool {
  if cases.status_after(steps) is :open {
    settled is some(current) and current.is_of(lots, case, declared, steps, others)
  } else {
    settled == cases.fixed_after(steps)
  }
}

pub spec fn are_the_marks(
  write_offs_changed: Bool,
  short: [Shortfall],
  lots: Map<Int, Lot>,
  case: Case,
  declared: [Line],
  steps: [Step],
  others: [LiveLoss],
) -> Bool {
  if cases.status_after(steps) is :closed and cases.fixed_after(steps) is some(fixed) {
    write_offs_changed == not fixed.has_the_write_offs(lots, case.loss)
      and any reopened: Settlement {
        reopened.is_of(lots, case, declared, steps, others)
          and shortfalls.are_all(short, fixed, reopened)
      }
  } else {
    not write_offs_changed and short.is_empty()
  }
}

pub spec fn Balance.is_of(self, steps: [Step]) -> Bool {
  @due == cases.due_after(steps)
    and @paid == cases.paid_after(steps)
    and (if @due is some(due) {
      @left is some(left) and left == due - @paid
    } else {
      @left is none
    })
}
