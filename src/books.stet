// What all of one skipper's losses are worked out from. It takes far longer to read than a loss
// does, so the list of losses reads it once for each skipper.
import calls
import server/backend { User }
import ./access
import ./cases { LossId }
import ./register { Ledger }
import ./settlement { LiveLoss }
import ./state { State }

pub data Books { skipper_id: Text, ledger: Ledger, losses: List<LiveLoss> }

pub fn Books.read(user: User, db: State, skipper_id: Str) -> Books {
  claim succeeds == access.can_read_books(db, user, skipper_id)
  claim if fails refusal { refusal == calls.not_found() }
  claim if succeeds { result.are_as_saved(db, skipper_id) }
  claim if succeeds { access.entries(db, user, skipper_id) returns _ }

  ledger = Ledger.of(access.entries(db, user, skipper_id))
  Books { skipper_id, ledger, losses: read_live_losses(user, db, skipper_id) }
}

fn read_live_losses(user: User, db: State, skipper_id: Str) -> List<LiveLoss> {
  claim succeeds == access.can_read_their_losses(db, user, skipper_id)
  claim if fails refusal { refusal == calls.not_found() }
  claim if succeeds { identical(result, live_losses(db, skipper_id)) }

  access.cases_of(db, user, skipper_id).filter_map(((number, case)) => {
    steps = access.steps(db, user, skipper_id, number)
    if cases.status(steps) is :dropped { return none }
    LiveLoss { number, loss: case.loss, fixed: cases.fixed_settlement(steps) }
  })
}

// ## What the claims mean

pub spec fn Books.are_as_saved(self, db: State, skipper_id: Text) -> Bool {
  @skipper_id == skipper_id
    and identical(@ledger.entries, db.entry_rows(skipper_id).map(row => state.inside(row.1)))
    and identical(@losses, live_losses(db, skipper_id))
}

// A skipper's losses that aren't dropped, in terms of the saved rows.
pub spec fn live_losses(db: State, skipper_id: Text) -> [LiveLoss] {
  opaque
  db.loss_rows(skipper_id).filter_map(row => {
    steps = db.steps_of(skipper_id, row.0.1)
    if cases.status_after(steps) is :dropped { return none }
    LiveLoss { number: row.0.1, loss: state.inside(row.1).loss, fixed: cases.fixed_after(steps) }
  })
}

pub spec fn other_losses(db: State, id: LossId) -> [LiveLoss] {
  live_losses(db, id.skipper_id).filter(other => other.number != id.number)
}
