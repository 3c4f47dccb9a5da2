// What a skipper has today, and where it is.
import fields
import time
import server/backend { Now, User }
import ../share/gear { Kind, Place }
import ../share/valuing { Rates }
import ./access
import ./norway
import ./reduction
import ./register { Lot, Register }
import ./state { State }

// A boat or the boathouse.
pub data Store { place: Place, name: Text, mark: Text }

// The part of a lot that's in one place.
pub data Holding { place: Place, place_name: Text, count: Int, value: Int }

// `count` and `value` leave out what has been written off.
pub data Item {
  key number: Int,
  name: Text,
  kind: Kind,
  serial: Text,
  bought_on: time.Date,
  price: Int,
  count: Int,
  value: Int,
  holdings: List<Holding>,
}

pub Item is fields.Fields

pub data Inventory { skipper_id: Text, today: time.Date, stores: List<Store>, items: List<Item> }

export query mine(user: User, db: State, now: Now) -> Inventory {
  register = Register.of(access.entries(db, user, user.id))
  (today, stores) = (norway.day_of(now), stores_in(register))
  rates = reduction.applying_at(db.rate_changes.all().values(), now)
  items = register.lots.map((number, lot) => item(number, lot, stores, rates, today))
  Inventory { skipper_id: user.id, today, stores, items }
}

fn stores_in(register: Register) -> List<Store> {
  var stores = register.boats.map((number, boat) => Store {
    place: :aboard(number),
    name: boat.name,
    mark: boat.mark,
  })

  stores.push(Store { place: :boathouse, name: "Boathouse", mark: "" })
  stores
}

fn item(number: Int, lot: Lot, stores: [Store], rates: Rates, today: time.Date) -> Item {
  var holdings = List<Holding>()
  for store in stores {
    count = lot.count_at(store.place, today)
    if count <= 0 { continue }
    value = rates.value(lot.gear, count, today).value
    holdings.push(Holding { place: store.place, place_name: store.name, count, value })
  }

  Item {
    number,
    name: lot.gear.name,
    kind: lot.gear.kind,
    serial: lot.gear.serial,
    bought_on: lot.gear.bought_on,
    price: lot.gear.price,
    count: holdings.sum(holding => holding.count),
    value: holdings.sum(holding => holding.value),
    holdings,
  }
}
