// Finds gear that may belong to a loss, but is written off for a day just before it or after. The
// form suggests today, so that's easily done the next morning. This is only for a warning.
import time
import ../share/gear { Move }
import ./rebuild { Loss }
import ./register { Lot }

const most_days_apart = 7

// A lot's name is given once, however many write-offs it has.
pub data NearbyLot { key gear: Int, name: Text, write_offs: List<Move> }

// `recorded` has the skipper's losses that aren't dropped.
pub fn find(lots: Map<Int, Lot>, loss: Loss, recorded: [Loss]) -> List<NearbyLot> {
  same_boat = recorded.filter(other => other.boat == loss.boat)
  days_with_a_loss = Set.of(same_boat.map(other => other.day) + [loss.day])
  lots
    .map((gear, lot) => NearbyLot {
      gear,
      name: lot.gear.name,
      write_offs: lot.moves.filter(
        move => is_near(move, loss) and not days_with_a_loss.has(move.day)
      ),
    })
    .filter(lot => not lot.write_offs.is_empty())
}

fn is_near(move: Move, loss: Loss) -> Bool {
  move.to is :lost
    and move.from == :aboard(loss.boat)
    and time.days_between(loss.day, move.day).abs() <= most_days_apart
}
