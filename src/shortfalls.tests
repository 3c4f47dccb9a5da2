// The mark on a closed loss that would settle more if it were reopened.
import test_tabs { css }
import server/scenarios { becomes_true, move_clock }
import ../share/gear { Gear }
import ./entering
import ./karis_loss { Storm, payment, that_evening }
import ./losses { Balance }
import ./main { play }
import ./samples { crab_pots, havorn, pots }
import ./scenes { answer, shown }

with scenarios, test_tabs

const mark = "Would settle more"

// The first loss is closed with 20 settled. That write-off is now for 12 March, and the
// second loss is closed with none settled.
fn held_back() -> (Storm, Storm) {
  first = that_evening()
  lost = first.write_off(20)
  first.close()
  move_clock(48h)
  first.correct_write_off(lost, 20, on: "2027-03-12")
  second = first.record("2027-03-12")
  answer(second.astrid, second.id, crab_pots, false)
  second.close()
  (first, second)
}

fn reasons(storm: Storm) -> List<Text> { shown(storm.tab(storm.kari), ".shortfalls li") }

test "a loss that was held back is marked once the other lets go, until it's closed again" {
  play(() => {
    (first, second) = held_back()
    first.reopen()
    (screen, list) = (second.tab(second.kari), second.admin.open_tab("/losses"))
    expect not screen.is_visible(mark) and not list.is_visible(mark)
    if each(true, false) { first.drop() } else { first.close() }
    for tab in [screen, list] {
      expect becomes_true(15s, () => tab.is_visible(mark))
      expect shown(tab, ".badges")[0] == "Closed Would settle more"
    }

    expect second.figures() == ([(0, 0)], 0)
    expect reasons(second)
      == ["Crab pots: 20, and not 0. The loss of 10 Mar 2027 no longer holds any back."]
    second.reopen()
    second.close()
    expect second.figures() == ([(20, 8_000)], 6_000)
    for tab in [screen, list] { expect becomes_true(15s, () => not tab.is_visible(mark)) }
  })
}

test "it's marked when the other holds less back, and no longer once that's undone" {
  play(() => {
    (first, second) = held_back()
    lost = first.write_off(15)
    expect reasons(second)
      == ["Crab pots: 15, and not 0. The loss of 10 Mar 2027 now holds only 5 back."]
    first.withdraw(lost)
    expect not second.tab(second.kari).is_visible(mark)
  })
}

test "it's marked when more is written off, and still takes payments" {
  play(() => {
    storm = that_evening()
    storm.write_off(20)
    nets = storm.kari.send(Server.entering.list_gear(Gear { ..pots(havorn), name: "Nets" }))
    answer(storm.astrid, storm.id, nets, true)
    storm.close()
    storm.write_off(5)
    storm.write_off(3, lot: nets)
    expect reasons(storm) == [
      "Crab pots: 25, and not 20. More is written off now.",
      "Nets: 3, and not 0. More is written off now.",
    ]
    storm.admin.send(payment(storm, 6_000))
    expect storm.loss().balance == Balance { due: 6_000, paid: 6_000, left: 0 }
  })
}

test "it isn't marked if a ceiling would keep it where it is" {
  play(() => {
    (first, second) = held_back()
    second.reopen()
    second.set_ceiling(0)
    second.close()
    first.reopen()
    first.drop()
    expect shown(second.tab(second.kari), ".badges") == ["Closed"]
    expect second.tab(second.kari).count(css(".shortfalls")) == 0
  })
}
