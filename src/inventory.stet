// What a skipper has today, and where it is.
import server/backend { User }
import ../share/gear { Boat }
import ./access
import ./register { Register }
import ./state { State }

pub data Inventory { boats: List<Boat> }

export query mine(user: User, db: State) -> Inventory {
  Inventory { boats: Register.of(access.entries(db, user, user.id)).boats.values() }
}
