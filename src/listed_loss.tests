// The list makes a row for every loss, so a row mustn't copy its skipper's register. These tests
// count bytes and not seconds, so they give the same answer on any machine.
import sim
import ./rebuild { Loss }
import ./register { Entry, Ledger }
import ./samples { crab_pots, enter, havorn, havorn_and_pots, loss_on, moved }

// How much memory a loss's row asks for, if every entry has this note. No row shows a note, so
// only a copy of an entry makes that matter.
fn bytes_for_a_row(entries: [Entry], note: Str, loss: Loss) -> Int {
  ledger = Ledger.of(entries.map(entry => Entry { ..entry, note }))
  books = Books { skipper_id: "kari", ledger, losses: [] }
  case = Case { loss, description: "Storm", assessor_id: "astrid", recorded_at: loss.cutoff }
  id = LossId { skipper_id: "kari", number: 1 }
  sim.bytes_allocated(() => {
    _ = ListedLoss.of(books, id, "kari", case, []) else panic("the boat is listed")
  })
}

test "a row doesn't copy the entries that were made before its loss" {
  var entries = havorn_and_pots()
  for _ in 0..500 {
    enter(edit entries, moved(crab_pots, 60, :boathouse, havorn, "2027-02-01"))
    enter(edit entries, moved(crab_pots, 60, havorn, :boathouse, "2027-02-01"))
  }

  loss = loss_on("2027-03-10")
  expect bytes_for_a_row(entries, "x".repeat(1_000), loss) == bytes_for_a_row(entries, "", loss)
}
