// What a skipper has today, and where it is.
import server/backend { User }
import ../share/gear { Boat }
import ./access
import ./state { State }

pub data Inventory { boats: List<Boat> }

export query mine(user: User, db: State) -> Inventory {
  boats = access.entries(db, user, user.id).map(entry => match entry.fact {
    :boat(boat) => copy boat
  })

  Inventory { boats }
}
