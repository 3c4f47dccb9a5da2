// Listing, reading and recording losses, and talking them over. settling.stet and paying.stet have
// what staff then do with one.
//
// To show a loss, its skipper's `Books` are read, and its `Figures` are worked out from them. Those
// become a `ShownLoss` for its screen, or a `ListedLoss` for the list.
import calls { CallError }
import time
import server/backend { Staff, Tx, User }
import server/private_rows { Private }
import ../share/gear { Day, Remark }
import ./access
import ./books { Books }
import ./cases { Case, LossId }
import ./deductible
import ./fleet
import ./listed_loss { ListedLoss, is_its_row, matches_its_screen }
import ./rebuild { Loss }
import ./room
import ./shown_loss { ShownLoss }
import ./state { State }
import ./stepping

export query list(user: User, db: State) -> List<ListedLoss> {
  spec ids =
    access.readable_losses(db, user).map(row => LossId { skipper_id: row.0.0, number: row.0.1 })
  claim succeeds == ids.all(id => access.can_read_loss(db, user, id))
  claim if fails { fails CallError(refusal) and refusal == calls.not_found() }
  claim if succeeds { result.size == ids.size }
  claim if succeeds {
    every i, id in ids { is_its_row(result[i], db, id) }
  }

  claim if succeeds {
    every i, id in ids { matches_its_screen(result[i], user, db, id) }
  }

  // A skipper's losses are next to each other, so their books are read once.
  var rows = List<ListedLoss>(), kept: Books? = none
  for i, (skipper_id, number, _) in access.cases(db, user) {
    invariant if kept is some(earlier) {
      earlier.are_as_saved(db, earlier.skipper_id)
        and access.can_read_books(db, user, earlier.skipper_id)
    }

    invariant rows.size == i
    invariant every at in 0..i {
      access.can_read_loss(db, user, ids[at])
        and is_its_row(rows[at], db, ids[at])
        and matches_its_screen(rows[at], user, db, ids[at])
    }

    id = LossId { skipper_id, number }
    if kept?.skipper_id != skipper_id { kept = Books.read(user, db, skipper_id) }
    books = kept else panic("they've been read")
    rows.push(ListedLoss.read(user, db, books, id))
  }

  rows
}

export query one(user: User, db: State, id: LossId) -> ShownLoss {
  claim if succeeds { result.has_the_right_totals(db, user, id) }
  claim if succeeds { result.has_the_right_settlement(db, user, id) }

  ShownLoss.read(user, db, id)
}

// Returns the loss's number.
export mutation record(
  staff: Staff,
  edit db: State,
  edit tx: Tx,
  skipper_id: Text,
  boat: Int,
  day: Day,
  time_of_day: time.TimeOfDay?,
  description: Remark,
) -> Int {
  claim if succeeds {
    db.case(skipper_id, result)?.loss is some(saved)
      and (saved.boat, saved.day, saved.time_of_day) == (boat, day, time_of_day)
  }

  claim if succeeds { fleet.is_day_free(old db, skipper_id, boat, day) }

  user = User.of_staff(staff)
  access.check_assessor(tx, skipper_id)
  entries = access.entries(db, user, skipper_id)
  _ = fleet.find_boat(entries, boat)
  prove if db.is_valid() { db.entry(skipper_id, entries.size) is not none }
  loss = Loss { ..fleet.loss_at(db, tx.now, boat, day, time_of_day), last_entry: entries.size }
  if fleet.recorded_as(db, user, skipper_id, loss) is not none {
    fail calls.invalid("A loss on that day has already been recorded for this boat.")
  }

  number = db.losses.count_under(skipper_id) + 1
  applied = deductible.for_a_loss(db.deductibles.all().values(), loss.cutoff)
  case = Case {
    loss,
    description,
    assessor_id: tx.user_id,
    recorded_at: tx.now,
    deductible: applied,
  }

  db.losses.insert((skipper_id, number), Private(skipper_id, case))

  // This keeps the proofs of the rules on a recorded loss short.
  prove db.losses.row((skipper_id, number)) is some(stored)
    and stored.read(private_rows.read_as(skipper_id)) is some(added)
    and added.loss.cutoff <= tx.now
    and added.assessor_id == tx.user_id
    and added.recorded_at == tx.now
    and added.loss == loss
    and added.deductible == applied
  number
}

export mutation remark(user: User, edit db: State, edit tx: Tx, id: LossId, text: Remark) {
  _ = access.case(db, user, id.skipper_id, id.number)
  room.check_another_remark(access.steps(db, user, id.skipper_id, id.number), user.id)
  stepping.add_step(edit db, tx, id, :remark, text)
}
