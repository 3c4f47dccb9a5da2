// What other losses hold back, and the mark on a closed loss that would settle more if it were
// reopened.
import test_tabs { css }
import server/scenarios { becomes_true, move_clock }
import ../share/gear { Count, Gear }
import ./entering
import ./figures { Balance }
import ./karis_loss { Storm, before_the_storm, payment, that_evening, until_that_evening }
import ./main { play }
import ./samples { crab_pots, havorn, pots }
import ./scenes { answer, shown }

with scenarios, test_tabs

const mark = "Would settle more"

// The first loss is closed with 20 settled. That write-off is now for 12 March, and the
// second loss is closed with none settled.
fn held_back() -> (Storm, Storm) {
  first = that_evening()
  lost = first.write_off(20)
  first.close()
  move_clock(48h)
  first.correct_write_off(lost, 20, on: "2027-03-12")
  second = first.record("2027-03-12")
  answer(second.astrid, second.id, crab_pots, false)
  second.close()
  (first, second)
}

fn reasons(storm: Storm) -> List<Text> { shown(storm.tab(storm.kari), ".shortfalls li") }

test "a loss that was held back is marked once the other lets go, until it's closed again" {
  play(() => {
    (first, second) = held_back()
    first.reopen()
    (screen, list) = (second.tab(second.kari), second.admin.open_tab("/losses"))
    expect not screen.is_visible(mark) and not list.is_visible(mark)
    if each(true, false) { first.drop() } else { first.close() }
    for tab in [screen, list] {
      expect becomes_true(15s, () => tab.is_visible(mark))
      expect shown(tab, ".badges")[0] == "Closed Would settle more"
    }

    expect second.figures() == ([(0, 0)], 0)
    expect reasons(second)
      == ["Crab pots: 20, and not 0. The loss of 10 Mar 2027 no longer holds any back."]
    second.reopen()
    second.close()
    expect second.figures() == ([(20, 8_000)], 6_000)
    for tab in [screen, list] { expect becomes_true(15s, () => not tab.is_visible(mark)) }
  })
}

test "it's marked when the other holds less back, and no longer once that's undone" {
  play(() => {
    (first, second) = held_back()
    lost = first.write_off(15)
    expect reasons(second)
      == ["Crab pots: 15, and not 0. The loss of 10 Mar 2027 now holds only 5 back."]
    first.withdraw(lost)
    expect not second.tab(second.kari).is_visible(mark)
  })
}

test "it's marked when more is written off, and still takes payments" {
  play(() => {
    storm = that_evening()
    storm.write_off(20)
    nets = storm.kari.send(Server.entering.list_gear(Gear { ..pots(havorn), name: "Nets" }))
    answer(storm.astrid, storm.id, nets, true)
    storm.close()
    storm.write_off(5)
    storm.write_off(3, lot: nets)
    expect reasons(storm) == [
      "Crab pots: 25, and not 20. More is written off now.",
      "Nets: 3, and not 0. More is written off now.",
    ]
    storm.admin.send(payment(storm, 6_000))
    expect storm.loss().balance == Balance { due: 6_000, paid: 6_000, left: 0 }
  })
}

test "it isn't marked if a ceiling would keep it where it is" {
  play(() => {
    (first, second) = held_back()
    second.reopen()
    second.set_ceiling(0)
    second.close()
    first.reopen()
    first.drop()
    expect shown(second.tab(second.kari), ".badges") == ["Closed"]
    expect second.tab(second.kari).count(css(".shortfalls")) == 0
  })
}

// ## Several losses that hold back

// The losses of 10, 12 and 13 March were closed with 20, 10 and 5 settled. Kari has since corrected
// the first two write-offs to 12 and 7, and written off 25 on 14 March. Returns that day's loss.
fn fourth_loss() -> Storm {
  storm = before_the_storm()
  move_clock(until_that_evening)
  for (count, on, until_the_next) in [
    (Count(20), "2027-03-10", 48h),
    (Count(10), "2027-03-12", 24h),
    (Count(5), "2027-03-13", 24h),
  ] {
    storm.write_off(count, on: on)
    storm.record(on).close()
    move_clock(until_the_next)
  }

  for (count, on) in [(Count(12), "2027-03-10"), (Count(7), "2027-03-12")] {
    storm.correct_write_off(storm.write_off_on(on), count, on: on)
  }

  storm.write_off(25, on: "2027-03-14")
  fourth = storm.record("2027-03-14")
  answer(fourth.astrid, fourth.id, crab_pots, false)
  fourth
}

test "a line names each loss that holds some back, and no other" {
  play(() => {
    fourth = fourth_loss()
    expect fourth.loss().report.declared_total == 10_000
    expect fourth.figures() == ([(14, 5_600)], 3_600)
    expect shown(fourth.tab(fourth.kari), ".why")
      == ["The loss of 10 Mar 2027 holds 8 back.", "The loss of 12 Mar 2027 holds 3 back."]
  })
}

test "the reason names only the loss that has let go, and the line still names both" {
  play(() => {
    fourth = fourth_loss()
    fourth.close()
    fourth.correct_write_off(fourth.write_off_on("2027-03-10"), 20)
    expect fourth.loss().balance.due == 3_600
    tab = fourth.tab(fourth.kari)
    expect shown(tab, ".badges") == ["Closed Would settle more"]
    expect reasons(fourth)
      == ["Crab pots: 22, and not 14. The loss of 10 Mar 2027 no longer holds any back."]
    expect shown(tab, ".why")
      == ["The loss of 10 Mar 2027 then held 8 back.", "The loss of 12 Mar 2027 then held 3 back."]
  })
}
