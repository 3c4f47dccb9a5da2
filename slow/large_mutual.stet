// Writes a data folder for many_losses.py. It has 200 skippers, each with one boat, 20 losses, and
// 100 lots that have all been moved 100 times over ten years.
//
// The server stamps what it's sent, so it can't be given ten years of history. This store has the
// same tables and no rules. HISTORY says whether most entries were made `before` the losses or
// `after`, and STATUS whether those are `open` or `closed`.
//
// Stet warns that this program's saved types aren't recorded. Leave them so. With a record, its
// tables get versions of their own, and the server won't open what it writes.
import time
import server/private_rows { Private }
import server/rules
import server/saved_state
import server/store
import ../share/gear { Boat, Day, Gear, Move, Place }
import ../share/valuing
import ../src/cases { Act, Case, Ruling, Step }
import ../src/checks
import ../src/norway
import ../src/rebuild { Loss }
import ../src/register { Entry, Fact, Register }
import ../src/report { Report }
import ../src/settlement { Settlement }
import ../src/state { UserName }

const skippers = 200
const losses_each = 20
const lots = 100
const moves_each = 100

type Mutual {
  names: store.Table<Text, UserName> = store.Table(),
  entries: store.Table<(Text, Int), Private<Entry>> = store.Table(),
  losses: store.Table<(Text, Int), Private<Case>> = store.Table(),
  steps: store.Table<(Text, Int, Int), Private<Step>> = store.Table(),
}

Mutual is store.Tables

Mutual is saved_state.Stored {
  keeps_members = true
  keeps_jobs = true

  fn rules(_before: Mutual, _after: Mutual, edit _tx: saved_state.Tx) {}
}

const database = saved_state.Database<Mutual>.new()

// The lots are listed on day 0, and each move is 36 days after the last.
fn day_of(move: Int) -> Day {
  first = time.Date { year: 2016, month: 1, day: 1 }
  Day.of(first.plus_days(move * 36) else panic("it's in range")) else panic("it's after 1900")
}

// Each move from `first_loss` on writes off one of every lot, until there's one for each loss. The
// rest take some ashore and back.
fn history(first_loss: Int) -> List<Entry> {
  aboard = Place.aboard(1)
  listed = Gear {
    name: "Crab pots",
    kind: :pots,
    serial: "",
    count: 60,
    price: 500,
    bought_on: day_of(0),
    place: aboard,
    since: day_of(0),
  }

  var facts: List<Fact> = [:boat(Boat { name: "Havørn", mark: "N-45-V" })]
  facts.append(List.filled(lots, Fact.gear(listed)))
  for move in 1..=moves_each {
    (from, to) = if first_loss <= move < first_loss + losses_each {
      (aboard, Place.lost)
    } else if move % 2 == 1 {
      (aboard, Place.boathouse)
    } else {
      (Place.boathouse, aboard)
    }

    for lot in 0..lots {
      facts.push(:move(Move { gear: lot + 2, count: 1, from, to, day: day_of(move) }))
    }
  }

  List.filled_by(facts.size, i => {
    made_at = norway.moment_at(facts[i].day() else day_of(0), none) + 20h
    Entry { number: i + 1, subject: i + 1, made_at, fact: facts[i], note: "" }
  })
}

fn step(case: Case, act: Act) -> Step {
  Step { author_id: case.assessor_id, made_at: case.recorded_at, act, text: "" }
}

// Accepts whatever has to be decided, and closes the loss.
fn closing(entries: [Entry], case: Case) -> List<Step> {
  report = Report.of(entries, case.loss)
  var steps = report.differences.map(it => {
    step(case, :rule(Ruling {
      gear: it.gear,
      name: it.name,
      line: it.with_late,
      is_accepted: true,
    }))
  })

  settled = Settlement.of(Register.of(entries).lots, case, report.declared, steps, [])
  steps.push(Step { ..step(case, :close(report.total_with_late)), settlement: Frozen.of(settled) })
  steps
}

fn losses_in(entries: [Entry], first_loss: Int, is_closed: Bool) -> List<(Case, List<Step>)> {
  List.filled_by(losses_each, i => {
    day = day_of(first_loss + i)
    cutoff = norway.moment_at(day, none)
    rates = valuing.starting_rates
    loss = Loss { boat: 1, day, time_of_day: none, cutoff, rates, last_entry: entries.size }
    case = Case { loss, description: "Storm", assessor_id: "skipper-0", recorded_at: cutoff + 24h }
    (copy case, if is_closed { closing(entries, case) } else { List<Step>() })
  })
}

fn main() {
  first_loss = if Env.get("HISTORY") == "before" { moves_each - losses_each + 1 } else { 1 }
  is_closed = Env.get("STATUS") == "closed"
  entries = history(first_loss)
  checks.check(entries)
  files = losses_in(entries, first_loss, is_closed)
  with saved_state.Store = database.open(state.store_options) {
    for skipper in 1..=skippers {
      id: Text = "skipper-{skipper}"
      database.change(rules.no_caller(), (db, _) => {
        db.names.insert(id, "Skipper {skipper}")
        for entry in entries { db.entries.insert((id, entry.number), Private(id, entry)) }
        for i, (case, steps) in files {
          db.losses.insert((id, i + 1), Private(id, case))
          for at, taken in steps { db.steps.insert((id, i + 1, at + 1), Private(id, taken)) }
        }
      })
    }

    database.close()
  }
}
