// A register's entries, as its skipper and the assessors read them.
import server/backend { User }
import ./access
import ./account
import ./register { Entry, Fact, Register }
import ./state { State }
import ./wording { Wording }

// `correctable` has what each entry says, by its number, if the reader may correct it.
pub data Logbook { skipper: Text, lines: List<Wording>, correctable: Map<Int, Fact> }

export query mine(user: User, db: State) -> Logbook {
  entries = access.entries(db, user, user.id)
  Logbook {
    skipper: account.name_of(db, user.id),
    lines: wording.describe(entries),
    correctable: correctable(entries),
  }
}

export query of_skipper(user: User, db: State, skipper_id: Text) -> Logbook {
  lines = wording.describe(access.entries(db, user, skipper_id))
  Logbook { skipper: account.name_of(db, skipper_id), lines, correctable: Map() }
}

fn correctable(entries: [Entry]) -> Map<Int, Fact> {
  lots = Register.of(entries).lots
  var facts = Map<Int, Fact>()
  for _, entry in register.latest_entries(entries) {
    if entry.fact is :withdrawn { continue }
    if entry.fact is :move(move) and not lots.has(move.gear) { continue }
    facts[entry.number] = entry.fact
  }

  facts
}
