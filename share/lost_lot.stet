// A line of a settlement. A closing saves its lines, so their fields can't change.
import fields
import time
import ./valuing { Tally }
import ./words

// A lot that's written off as lost from the boat that day, and how much of it is settled.
pub data LostLot {
  key gear: Int,
  name: Text,
  written_off: Int,
  aboard: Int,  // its count in the agreed total

  // What these two mean depends on the line's age, so use `held_back_by` and `words_for`.
  lost_in_all: Int?,
  holders: List<Holder>,

  unheld: Int,  // what other losses leave of those written off
  ceiling: LatestCeiling?,
  settled: Tally,
}

pub LostLot is fields.Fields

// Another loss, and how many of one lot it holds back: those that it holds beyond what's now
// written off from its own boat on its own day.
pub data Holder { key number: Int, day: time.Date, count: Int }

// The latest ceiling on a lot. Its `position` among the steps tells it from an earlier one that
// said the same.
pub data LatestCeiling { count: Int, reason: Text, position: Int }

// ## Lines that an earlier release closed
//
// That release shared out all of a lot that was lost, anywhere and on any day, and saved that
// number in `lost_in_all`. Its `holders` are all the losses that held any, each with all that it
// held, even if that cost the line nothing. Today's lines have no `lost_in_all`.

// The losses that keep this line below the number written off.
pub fn LostLot.held_back_by(self) -> List<Holder> {
  if @unheld < @written_off { @holders } else { [] }
}

// Says what one of those holds, as in "8 back".
pub fn LostLot.words_for(self, holder: Holder) -> Text {
  all = @lost_in_all else return "{words.number(holder.count)} back"
  "{words.number(holder.count)} of the {words.number(all)} written off as lost in all"
}
