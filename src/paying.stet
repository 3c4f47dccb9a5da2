// What an admin records as paid on a loss, or as paid back.
import calls { Seen }
import server/backend { Staff, Tx, User }
import ../share/gear { Amount, Day, Reason, Reference }
import ../share/words
import ./access
import ./cases { LossId, Payment }
import ./figures { Standing }
import ./norway
import ./shown_loss { ShownLoss }
import ./state { State }
import ./stepping

export mutation pay(
  staff: Staff,
  edit db: State,
  edit tx: Tx,
  id: LossId,
  seen: Seen<Standing>,
  amount: Amount,
  day: Day,
  reference: Reference,
) {
  // What's saved is what was sent, by an admin who had been shown every payment and decision.
  claim if succeeds {
    seen.value == ShownLoss.read(User.of_staff(staff), old db, id).standing
      and stepping.last_step(db, id) is some(saved)
      and saved.act == :pay(Payment { amount, day })
      and saved.text == reference
  }

  loss = loss_as_seen(staff, db, tx, id, seen)
  if loss.standing.status is not :closed {
    fail calls.invalid("Only a closed loss takes a payment.")
  }

  left = loss.balance.left
    else fail calls.invalid("This loss has no settlement. Reopen it and close it again first.")
  if left <= 0 { fail calls.invalid("Nothing is left to pay.") }
  if amount > left {
    fail calls.invalid("Only {words.kroner(left)} is left to pay.", field: "amount")
  }

  check_day(day, loss, tx.now)
  stepping.add_step(edit db, tx, id, :pay(Payment { amount, day }), reference)
}

// Takes money back, or undoes a payment that was recorded by mistake.
export mutation repay(
  staff: Staff,
  edit db: State,
  edit tx: Tx,
  id: LossId,
  seen: Seen<Standing>,
  amount: Amount,
  day: Day,
  reason: Reason,
) {
  // What's saved is what was sent, by an admin who had been shown every payment and decision.
  claim if succeeds {
    seen.value == ShownLoss.read(User.of_staff(staff), old db, id).standing
      and stepping.last_step(db, id) is some(saved)
      and saved.act == :repay(Payment { amount, day })
      and saved.text == reason
  }

  loss = loss_as_seen(staff, db, tx, id, seen)
  if loss.standing.status is :dropped { fail calls.invalid("This loss has been dropped.") }
  if amount > loss.balance.paid {
    fail calls.invalid("Only {words.kroner(loss.balance.paid)} has been paid.", field: "amount")
  }

  check_day(day, loss, tx.now)
  stepping.add_step(edit db, tx, id, :repay(Payment { amount, day }), reason)
}

fn loss_as_seen(staff: Staff, db: State, tx: Tx, id: LossId, seen: Seen<Standing>) -> ShownLoss {
  if not access.may_pay(tx.user_id, tx.role, id.skipper_id) {
    fail calls.forbidden("Only an admin records payments, and never on their own loss.")
  }

  loss = ShownLoss.read(User.of_staff(staff), db, id)
  seen.check_unchanged(loss.standing)
  loss
}

fn check_day(day: Day, loss: ShownLoss, now: Moment) {
  if day < loss.report.day or day > norway.day_of(now) {
    fail calls.invalid("Pick a day from {words.day(loss.report.day)} to today.", field: "day")
  }
}
