// Adding a step to a loss. Every remark, decision and payment is saved here.
import server/backend { Tx }
import server/private_rows { Private }
import ../share/gear { Note }
import ./cases { Act, LossId, Step }
import ./settlement { Settlement }
import ./state { State }

pub fn add_step(
  edit db: State,
  tx: Tx,
  id: LossId,
  act: Act,
  text: Note,
  settled: Settlement? = none,
) {
  position = db.steps.count_under((id.skipper_id, id.number)) + 1
  step = Step {
    author_id: tx.user_id,
    made_at: tx.now,
    act,
    text,
    settlement: settled.map(it => Frozen.of(it)),
  }

  db.steps.insert((id.skipper_id, id.number, position), Private(id.skipper_id, step))

  // This keeps the proofs of the rules on a step short.
  prove db.steps.row((id.skipper_id, id.number, position)) is some(stored)
    and stored.read(private_rows.read_as(id.skipper_id)) is some(added)
    and added.author_id == tx.user_id
    and added.made_at == tx.now
    and added.text == text
    and added.act == act
    and identical(added.settlement?.value, settled)
}

pub spec fn last_step(db: State, id: LossId) -> Step? {
  position = db.steps.count_in(:under((id.skipper_id, id.number)))
  (try db.steps.row((id.skipper_id, id.number, position))).read(private_rows.read_as(id.skipper_id))
}
