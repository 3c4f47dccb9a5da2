// A recorded loss, and the steps that are taken to settle it. Like a register, a case is only ever
// added to.
import ../share/gear { Note }
import ./rebuild { Loss }

pub data Case { loss: Loss, description: Text, assessor_id: Text, recorded_at: Moment }

pub type Act = remark

pub data Step { author_id: Text, made_at: Moment, act: Act, text: Note }
