// What an assessor decides about a loss. None of it changes the declared total.
import calls { Seen }
import server/backend { Staff, Tx, User }
import ../share/gear { Note, Reason }
import ../share/lost_lot { LostLot }
import ../share/words
import ./access
import ./books
import ./cases { Act, Ceiling, LossId, Ruling, Status }
import ./figures { Question, Standing }
import ./fleet
import ./rebuild
import ./register { Register }
import ./report
import ./settlement { Settlement }
import ./shown_loss { Closing, ShownLoss }
import ./state { State }
import ./stepping

export mutation rule(
  staff: Staff,
  edit db: State,
  edit tx: Tx,
  id: LossId,
  seen: Seen<Question>,
  is_accepted: Bool,
  note: Note,
) {
  // What's saved is the answer that was given, to the very line that the assessor was shown.
  claim if succeeds {
    last_act(db, id) is some(:rule(saved))
      and (saved.gear, saved.line, saved.is_accepted)
        == (seen.value.gear, seen.value.with_late, is_accepted)
      and saved.counted is none
  }

  loss = loss_to_decide(staff, db, tx, id)
  question = question_as_seen(loss, seen)
  ruling = Ruling {
    gear: question.gear,
    name: question.name,
    line: question.with_late,
    is_accepted,
  }

  decide(edit db, tx, id, loss.standing, :rule(ruling), note)
}

// The assessor's own count of a lot, for when neither what was declared nor the late entries give
// what was aboard at the loss.
export mutation give_count(
  staff: Staff,
  edit db: State,
  edit tx: Tx,
  id: LossId,
  seen: Seen<Question>,
  count: Int,
  reason: Reason,
) {
  // What's saved is the count that was given, at the price and the reduction that were shown.
  claim if succeeds {
    last_act(db, id) is some(:rule(saved))
      and (saved.gear, saved.line) == (seen.value.gear, seen.value.with_late)
      and saved.counted == seen.value.owned.with_count(count)
  }

  // It's never more than the skipper had that day. That, the price and the reduction are the true
  // ones, going by all entries.
  claim if succeeds {
    entries = access.entries(old db, User.of_staff(staff), id.skipper_id)
    0 <= count <= seen.value.owned.count
      and (old db).case(id.skipper_id, id.number) is some(case)
      and report.is_all_owned(seen.value.owned, seen.value.gear, entries, case.loss)
  }

  loss = loss_to_decide(staff, db, tx, id)
  question = question_as_seen(loss, seen)
  if count < 0 or count > question.owned.count {
    fail calls.invalid(
      "Enter a count from 0 to {words.number(question.owned.count)}, which is what the skipper had that day.",
      field: "count",
    )
  }

  ruling = Ruling {
    gear: question.gear,
    name: question.name,
    line: question.with_late,
    is_accepted: false,
    counted: question.owned.with_count(count),
  }

  decide(edit db, tx, id, loss.standing, :rule(ruling), reason)
}

// For when fewer were lost than the skipper has written off.
export mutation set_ceiling(
  staff: Staff,
  edit db: State,
  edit tx: Tx,
  id: LossId,
  seen: Seen<LostLot>,
  count: Int,
  reason: Reason,
) {
  // What's saved is the ceiling that was given, within the line as it stands and was shown.
  claim if succeeds {
    last_act(db, id) is some(:limit(saved))
      and (saved.gear, saved.count) == (seen.value.gear, count)
      and ShownLoss.read(User.of_staff(staff), old db, id).settlement?.lines.get(saved.gear)
        == seen.value
      and 0 <= count <= seen.value.written_off
  }

  loss = loss_to_decide(staff, db, tx, id)
  ceiling = Act.limit(Ceiling { gear: seen.value.gear, name: seen.value.name, count })
  check_turn(loss.standing.status, ceiling)
  line = loss.settlement?.lines.get(seen.value.gear)
    else fail calls.invalid("None of that gear is written off as lost from this boat that day.")
  seen.check_unchanged(line)
  if count < 0 or count > line.written_off {
    fail calls.invalid(
      "Enter a ceiling from 0 to {words.number(line.written_off)}, which is the number written off.",
      field: "count",
    )
  }

  decide(edit db, tx, id, loss.standing, ceiling, reason)
}

export mutation close(staff: Staff, edit db: State, edit tx: Tx, id: LossId, seen: Seen<Closing>) {
  // A loss is closed only once all is decided, and at the agreed total that the assessor was shown.
  claim if succeeds {
    seen.value.standing == ShownLoss.read(User.of_staff(staff), old db, id).standing
      and seen.value.standing.undecided == 0
      and last_act(db, id) == :close(seen.value.standing.agreed_total)
  }

  // It fixes the settlement as it stands, whose amount due and fingerprint are those that were
  // shown.
  claim if succeeds {
    shown = ShownLoss.read(User.of_staff(staff), old db, id)
    seen.value == shown.closing
      and shown.settlement is some(settled)
      and identical(stepping.last_step(db, id)?.settlement?.value, some(settled))
      and settled.due == seen.value.due
  }

  // No gear is settled twice, or if it wasn't agreed aboard.
  claim if succeeds {
    entries = access.entries(old db, User.of_staff(staff), id.skipper_id)
    steps = (old db).steps_of(id.skipper_id, id.number)
    (old db).case(id.skipper_id, id.number) is some(case)
      and stepping.last_step(db, id)?.settlement is some(fixed)
      and every gear, line in fixed.lines {
        Register.of(entries).lots.get(gear) is some(lot)
          and line.settled.count
            <= settlement.as_agreed(gear, rebuild.declared(entries, case.loss), steps).count
          and settlement.settles_nothing_twice(line, lot, case.loss, books.other_losses(old db, id))
      }
  }

  loss = loss_to_decide(staff, db, tx, id)
  seen.check_unchanged(loss.closing)
  standing = loss.standing
  if standing.status is :open and standing.undecided > 0 {
    fail calls.invalid(
      "Decide on the late entries first, so that the skipper has an answer to each."
    )
  }

  spec steps = db.steps_of(id.skipper_id, id.number)
  prove if standing.status is :open and loss.settlement is some(settled) {
    every gear, line in settled.lines {
      line.settled.count <= settlement.as_agreed(gear, loss.report.declared, steps).count
    }
  }

  decide(edit db, tx, id, standing, :close(standing.agreed_total), "", settled: loss.settlement)
  prove identical(stepping.last_step(db, id)?.settlement?.value, loss.settlement)
}

export mutation drop(
  staff: Staff,
  edit db: State,
  edit tx: Tx,
  id: LossId,
  seen: Seen<Standing>,
  reason: Reason,
) {
  claim if succeeds {
    seen.value == ShownLoss.read(User.of_staff(staff), old db, id).standing
  }

  loss = loss_to_decide(staff, db, tx, id)
  seen.check_unchanged(loss.standing)
  if loss.balance.paid != 0 {
    fail calls.invalid(
      "{words.kroner(loss.balance.paid)} has been paid on this loss. An admin has to record that it's paid back first."
    )
  }

  decide(edit db, tx, id, loss.standing, :drop, reason)
}

export mutation reopen(
  staff: Staff,
  edit db: State,
  edit tx: Tx,
  id: LossId,
  seen: Seen<Standing>,
  reason: Reason,
) {
  claim if succeeds {
    seen.value == ShownLoss.read(User.of_staff(staff), old db, id).standing
  }

  claim if succeeds and (old db).status_of(id.skipper_id, id.number) is :dropped {
    (old db).case(id.skipper_id, id.number) is some(case)
      and fleet.is_day_free(old db, id.skipper_id, case.loss.boat, case.loss.day)
  }

  standing = loss_to_decide(staff, db, tx, id).standing
  seen.check_unchanged(standing)
  user = User.of_staff(staff)
  loss = access.case(db, user, id.skipper_id, id.number).loss
  if fleet.recorded_as(db, user, id.skipper_id, loss) is some(number) and number != id.number {
    fail calls.invalid("This day's loss has since been recorded again. Drop that one first.")
  }

  decide(edit db, tx, id, standing, :reopen, reason)
}

fn loss_to_decide(staff: Staff, db: State, tx: Tx, id: LossId) -> ShownLoss {
  access.check_assessor(tx, id.skipper_id)
  ShownLoss.read(User.of_staff(staff), db, id)
}

fn question_as_seen(loss: ShownLoss, seen: Seen<Question>) -> Question {
  question = loss.questions.get(seen.value.gear)
    else fail calls.invalid("The late entries no longer change anything about that gear.")
  seen.check_unchanged(question)
  copy question
}

fn decide(
  edit db: State,
  tx: Tx,
  id: LossId,
  standing: Standing,
  act: Act,
  note: Note,
  settled: Settlement? = none,
) {
  proved require standing.status == db.status_of(id.skipper_id, id.number)

  check_turn(standing.status, act)
  stepping.add_step(edit db, tx, id, act, note, settled: settled)
}

fn check_turn(status: Status, act: Act) {
  if not status.allows(act) {
    fail calls.invalid(match status {
      :open => "This loss is already open."
      else => "This loss has been {status.name}. Reopen it first."
    })
  }
}

spec fn last_act(db: State, id: LossId) -> Act? { stepping.last_step(db, id)?.act }
