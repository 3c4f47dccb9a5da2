// The warning that a loss may be timed after its own write-off.
import test_tabs { BrowserTab, css }
import server/scenarios { move_clock }
import ../share/gear { Gear, Place }
import ./entering
import ./karis_loss { Storm, before_the_storm, until_that_evening }
import ./main { play }
import ./samples { boat, crab_pots, havorn, load, pots }
import ./scenes { shown }

with scenarios, test_tabs

const warning = "The time of the loss may be too late. Gear was written off as lost from this boat that day in an entry made before it, on 10 Mar 2027 at 20:05."

// On 10 March Kari corrects the price at 20:00, and it's now 20:05.
fn with_a_raised_price() -> Storm {
  storm = before_the_storm()
  move_clock(until_that_evening)
  storm.kari.send(
    Server.entering.correct_gear(crab_pots, Gear { ..pots(), price: 5_000 }, "Receipt")
  )
  move_clock(5m)
  storm
}

fn rebuilt(storm: Storm, clock: Str) -> BrowserTab {
  address: Text = "/boats/{storm.id.skipper_id}/1?day=2027-03-10"
  storm.astrid.open_tab(if clock.is_empty() { address } else { "{address}&clock={clock}" })
}

test "a loss that's timed after its write-off has a warning, which changes nothing" {
  play(() => {
    storm = with_a_raised_price()
    lost = storm.write_off(20)
    move_clock(3h + 25m)
    storm.record(clock: "23:00")
    expect storm.loss().report.declared_total == 240_000
    expect storm.figures() == ([(20, 80_000)], 78_000)
    if each(true, false) { storm.close() }
    if each(true, false) { storm.withdraw(lost) }

    own_day = storm.kari.open_tab("/boats/{storm.id.skipper_id}/1?day=2027-03-10&clock=23:00")
    for tab in [rebuilt(storm, "23:00"), own_day, storm.tab(storm.kari), storm.tab(storm.astrid)] {
      expect shown(tab, ".too-late") == [warning]
    }
  })
}

test "the warning is printed, and a dropped loss doesn't have it" {
  play(() => {
    storm = with_a_raised_price()
    storm.write_off(20)
    move_clock(3h)
    storm.record(clock: "23:00")
    for tab in [rebuilt(storm, "23:00"), storm.tab(storm.kari)] {
      tab.set_printing(true)
      expect tab.is_visible(warning)
    }

    storm.drop()
    expect storm.tab(storm.kari).count(css(".too-late")) == 0
  })
}

test "there's no warning unless the write-off was made before the loss" {
  play(() => {
    storm = with_a_raised_price()
    storm.write_off(20)
    move_clock(3h)
    (clock, warnings) = each(("20:06", 1), ("20:05", 0), ("12:00", 0), ("", 0))
    storm.record(clock: clock)
    for tab in [rebuilt(storm, clock), storm.tab(storm.kari)] {
      expect tab.count(css(".totals")) == 1 and tab.count(css(".too-late")) == warnings
    }
  })
}

test "there's no warning for gear that's scrapped, or lost from another boat or on another day" {
  play(() => {
    storm = with_a_raised_price()
    terna = Place.aboard(storm.kari.send(Server.entering.add_boat(boat("Terna"))))
    storm.kari.send(Server.entering.move_gear(load(crab_pots, 20, havorn, terna, "2027-03-02")))
    storm.kari.send(
      Server.entering.move_gear(
        each(
          load(crab_pots, 20, havorn, :scrapped, "2027-03-10"),
          load(crab_pots, 20, terna, :lost, "2027-03-10"),
          load(crab_pots, 20, havorn, :lost, "2027-03-09"),
        )
      )
    )
    move_clock(3h)
    tab = rebuilt(storm, "23:00")
    expect tab.count(css(".totals")) == 1 and tab.count(css(".too-late")) == 0
  })
}

test "the warning has the earliest stamp, even of an entry that was corrected before the loss" {
  play(() => {
    storm = with_a_raised_price()
    lost = storm.write_off(20)
    move_clock(10m)
    storm.correct_write_off(lost, 20, on: "2027-03-09")
    storm.write_off(5)
    move_clock(3h)
    expect shown(rebuilt(storm, "23:00"), ".too-late") == [warning]
  })
}
