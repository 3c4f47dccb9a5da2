// The large mutual's skippers are all alike, so the gate checks one. many_losses.py lists them all.
import ../src/books { Books }
import ../src/cases
import ../src/figures { Figures }
import ../src/rebuild
import ../src/register { Ledger }
import ../src/settlement { LiveLoss }

test "a skipper's first and last losses have the right figures" {
  (first_loss, number, day, declared, due) = each(
    (81, 1, "2023-12-26", 900_000, 15_000),
    (81, 20, "2025-11-09", 410_000, 10_000),
    (1, 1, "2016-02-06", 3_000_000, 50_000),
    (1, 20, "2017-12-21", 1_845_000, 45_000),
  )
  is_closed = each(false, true)
  entries = history(first_loss)
  files = losses_in(entries, first_loss, is_closed)
  losses = List.filled_by(files.size, i => {
    LiveLoss { number: i + 1, loss: files[i].0.loss, fixed: cases.fixed_settlement(files[i].1) }
  })

  (case, steps) = files[number - 1]
  books = Books { skipper_id: "skipper-1", ledger: Ledger.of(entries), losses }
  figures = Figures.of(books, number, case, steps)
  expect "{case.loss.day}" == day and rebuild.total(figures.compared.declared) == declared
  expect figures.balance.due == (if is_closed { some(due) } else { none })
}
