// The list makes a row for every loss, so a row mustn't copy its skipper's register. These tests
// count bytes and not seconds, so they give the same answer on any machine.
import sim
import ./cases { Act }
import ./checks
import ./rebuild { Loss }
import ./register { Entry, Fact, Ledger }
import ./settlement { Settlement }
import ./samples { boat, correct, crab_pots, enter, havorn, havorn_and_pots, loss_on, moved, pots }

// How much memory a loss's row asks for, if every entry has this note. No row shows a note, so
// only a copy of an entry makes that matter.
fn bytes_for_a_row(entries: [Entry], note: Str, loss: Loss, steps: [Step] = []) -> Int {
  ledger = Ledger.of(entries.map(entry => Entry { ..entry, note }))
  books = Books { skipper_id: "kari", ledger, losses: [] }
  case = Case { loss, description: "Storm", assessor_id: "astrid", recorded_at: loss.cutoff }
  id = LossId { skipper_id: "kari", number: 1 }
  sim.bytes_allocated(() => {
    _ = ListedLoss.of(books, id, "kari", case, steps) else panic("the boat is listed")
  })
}

test "a row doesn't copy the entries that were made before its loss" {
  var entries = havorn_and_pots()
  for _ in 0..500 {
    enter(edit entries, moved(crab_pots, 60, :boathouse, havorn, "2027-02-01"))
    enter(edit entries, moved(crab_pots, 60, havorn, :boathouse, "2027-02-01"))
  }

  loss = loss_on("2027-03-10")
  expect bytes_for_a_row(entries, "x".repeat(1_000), loss) == bytes_for_a_row(entries, "", loss)
}

type Date = Int where 1 <= it <= 9

fn february(date: Date) -> Text { "2027-02-0{date}" }

type Change = add_boat | list_gear | load | unload | write_off | repeat(u8) | withdraw(u8)

// One change is made on each day, unless the register refuses it.
fn register_after(changes: [Change; 9]) -> List<Entry> {
  var entries = havorn_and_pots()
  enter(
    edit entries,
    moved(crab_pots, 30, :boathouse, havorn, "2027-01-05"),
    "2027-01-05T09:00:00Z",
  )
  for i, change in changes {
    (day, new) = (february(i + 1), entries.size + 1)
    (subject, fact): (Int, Fact) = match change {
      :add_boat => (new, :boat(boat("Terna {i}")))
      :list_gear => (new, :gear(pots(havorn)))
      :load => (new, moved(crab_pots, 5, :boathouse, havorn, day))
      :unload => (new, moved(crab_pots, 5, havorn, :boathouse, day))
      :write_off => (new, moved(crab_pots, 5, havorn, :lost, day))
      :repeat(at) => (entries[at % entries.size].subject, copy entries[at % entries.size].fact)
      :withdraw(at) => (entries[at % entries.size].subject, :withdrawn)
    }

    correct(edit entries, subject, fact, at: "{day}T12:00:00Z")
    checks.check(entries) catch _ { _ = entries.pop() }
  }

  entries
}

test "no row copies an entry, whatever the register and the loss" (
  changes: [Change; 9],
  date: Date,
) {
  (entries, loss) = (register_after(changes), loss_on(february(date)))
  empty = Frozen.of(Settlement { lines: Map(), total: 0, deductible: 0, due: 0 })
  act = each(Act.remark, :close(0), :drop)
  settlement = if act is :close(_) { some(empty) } else { none }
  steps = [Step { author_id: "astrid", made_at: loss.cutoff, act, text: "", settlement }]
  expect bytes_for_a_row(entries, "x".repeat(1_000), loss, steps)
    == bytes_for_a_row(entries, "", loss, steps)
}
