// Finds the lots of which a closed loss would settle more, if it were reopened.
import ./settlement { Holder }

// `released` has the losses that hold less back than at the closing, each with what it still does.
pub data Shortfall {
  key gear: Int,
  name: Text,
  settled: Int,
  would_settle: Int,
  is_more_written_off: Bool,
  released: List<Holder>,
}
