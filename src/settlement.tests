import calls
import tasks
import test_tabs { css }
import server/scenarios { becomes_true, move_clock }
import ../share/gear { Count, Gear, Move, Place }
import ./cases { LossId }
import ./entering
import ./karis_loss { Storm, before_the_storm, payment, that_evening, until_that_evening }
import ./main { play }
import ./people
import ./samples { crab_pots, day, havorn, load, pots }
import ./scenes {
  answer, closing_seen_by, fit_out, invited, line_seen_by, seen_by, set_deductible, shown,
}
import ./settling

with scenarios

test "what was written off is settled, less the deductible of that day" {
  play(() => {
    fitted_out = before_the_storm()
    move_clock(until_that_evening)
    (lost, value, due) = each((Count(20), 8_000, 6_000), (Count(4), 1_600, 0))
    fitted_out.write_off(lost)
    move_clock(24h)
    set_deductible(fitted_out.admin, 5_000)
    move_clock(24h)
    storm = fitted_out.record()
    expect storm.loss().standing.agreed_total == 24_000
    expect storm.figures() == ([(Int(lost), value)], due)
    expect storm.record("2027-03-12").loss().settlement?.deductible == 5_000
  })
}

test "a recorded loss keeps its deductible, even if the server's clock is set back" {
  play(() => {
    storm = that_evening()
    storm.write_off(20)
    move_clock(-48h)
    set_deductible(storm.admin, 5_000)
    expect storm.figures() == ([(20, 8_000)], 6_000)
  })
}

test "with no lines, the screen says to write the gear off first" with test_tabs {
  play(() => {
    storm = that_evening()
    move_clock(24h)
    for (count, from, to, on) in [
      (Count(5), havorn, Place.lost, "2027-03-09"),
      (Count(5), havorn, Place.lost, "2027-03-11"),
      (Count(5), havorn, Place.scrapped, "2027-03-10"),
      (Count(5), havorn, Place.boathouse, "2027-03-10"),
      (Count(5), Place.boathouse, Place.lost, "2027-03-10"),
    ] {
      storm.kari.send(Server.entering.move_gear(load(crab_pots, count, from, to, on)))
    }

    tab = storm.tab(storm.kari)
    expect tab.has_text(css(".settlement"), "Lost gear must be written off first")
    expect shown(tab, ".settlement dd") == ["0 kr", "2 000 kr", "0 kr"]
    answer(storm.astrid, storm.id, crab_pots, false)
    storm.close()
    expect storm.figures() == ([], 0)
  })
}

test "no more is settled than was agreed aboard, and at the agreed price" with test_tabs {
  play(() => {
    storm = that_evening(aboard: 40)
    storm.kari.send(
      Server.entering.move_gear(load(crab_pots, 20, :boathouse, havorn, "2027-03-09"))
    )
    storm.write_off(50)
    storm.kari.send(
      Server.entering.correct_gear(crab_pots, Gear { ..pots(), price: 600 }, "Receipt")
    )
    answer(storm.astrid, storm.id, crab_pots, false)
    expect storm.figures() == ([(40, 16_000)], 14_000)
    answer(storm.astrid, storm.id, crab_pots, true)
    expect storm.figures() == ([(50, 24_000)], 22_000)
    expect storm.tab(storm.kari).count(css(".why")) == 0
    storm.give_count(45)

    tab = storm.tab(storm.kari)
    expect shown(tab, ".settlement td")
      == ["Crab pots The agreed total has 45 aboard.", "50", "45", "45 × 600 kr × 80% = 21 600 kr"]
    expect shown(tab, ".settlement dd") == ["21 600 kr", "2 000 kr", "19 600 kr"]
  })
}

test "nets that are listed late settle 0 until they're accepted or counted" {
  play(() => {
    storm = that_evening()
    nets = Gear { ..pots(havorn), name: "Nets", kind: :nets, count: 10, price: 1_000 }
    lot = storm.kari.send(Server.entering.list_gear(nets))
    storm.write_off(8, lot: lot)
    expect storm.figures() == ([(0, 0)], 0)
    answer(storm.astrid, storm.id, lot, false)
    expect storm.figures() == ([(0, 0)], 0)
    answer(storm.astrid, storm.id, lot, true)
    expect storm.figures() == ([(8, 4_800)], 2_800)
    storm.give_count(5, lot: lot)
    expect storm.figures() == ([(5, 3_000)], 1_000)
    storm.kari.send(Server.entering.withdraw(lot, "They were borrowed"))
    expect storm.figures() == ([], 0)
  })
}

test "each line is rounded once, and the deductible is taken once" {
  play(() => {
    fitted_out = before_the_storm()
    buoys = fitted_out.kari.send(Server.entering.list_gear(Gear {
      ..pots(havorn),
      name: "Radio buoys",
      kind: :electronics,
      count: 20,
      price: 333,
      bought_on: day("2026-03-01"),
    }))

    move_clock(until_that_evening)
    fitted_out.write_off(20)
    fitted_out.write_off(10, lot: buoys)
    storm = fitted_out.record()
    expect storm.figures() == ([(20, 8_000), (10, 2_831)], 8_831)
    expect storm.loss().settlement?.total == 10_831
  })
}

// ## Closing

test "Close is stopped once if a write-off has changed, whether or not the page has heard"
    with test_tabs {
  play(() => {
    storm = that_evening()
    lost = storm.write_off(25)
    office = storm.tab(storm.astrid)
    (stale, fresh) = ("Close with 8\u{a0}000\u{a0}kr due", "Close with 7\u{a0}600\u{a0}kr due")
    if each(true, false) {
      storm.correct_write_off(lost, 24)
      expect becomes_true(15s, () => office.is_visible(fresh))
      office.click(fresh)
    } else {
      office.set_network(:offline)
      storm.correct_write_off(lost, 24)
      office.click(stale)
      office.set_network(:ok)
    }

    expect becomes_true(30s, () => office.has_text(css("body"), "changed"))
    expect storm.loss().standing.status is :open
    office.click(fresh)
    expect shown(office, ".deed") == ["Closed the loss at 24 000 kr, with 7 600 kr due"]
    expect shown(office, ".settlement dt") == ["Settled", "Deductible", "Due"]
  })
}

test "Close is stopped if the lines have changed, though the amount due hasn't" {
  play(() => {
    storm = that_evening()
    storm.write_off(3)
    stale = Server.settling.close(storm.id, closing_seen_by(storm.astrid, storm.id))
    storm.write_off(1)
    expect storm.figures() == ([(4, 1_600)], 0)
    expect storm.astrid.send(stale) fails e and e.code == "changed_elsewhere"
  })
}

test "a closed loss keeps its figures, and is marked if a number written off changes" {
  play(() => {
    storm = that_evening()
    lost = storm.write_off(20)
    nets = storm.kari.send(Server.entering.list_gear(Gear { ..pots(havorn), kind: :nets }))
    answer(storm.astrid, storm.id, nets, true)
    storm.close()
    move_clock(24h)
    move = Move { gear: crab_pots, count: 20, from: havorn, to: :lost, day: day("2027-03-10") }
    (call, is_marked) = each(
      (Server.entering.correct_move(lost, Move { ..move, count: 10 }, "Found ten"), true),
      (Server.entering.correct_move(lost, Move { ..move, to: :scrapped }, "Worn"), true),
      (Server.entering.withdraw(lost, "Found them"), true),
      (Server.entering.withdraw(crab_pots, "Never mine"), true),
      (Server.entering.move_gear(load(crab_pots, 1, havorn, :lost, "2027-03-10")), true),
      (Server.entering.move_gear(load(nets, 1, havorn, :lost, "2027-03-10")), true),
      (Server.entering.move_gear(load(crab_pots, 1, havorn, :lost, "2027-03-11")), false),
      (Server.entering.correct_gear(crab_pots, Gear { ..pots(), price: 600 }, "Receipt"), false),
      (Server.entering.withdraw(nets, "Never mine"), false),
    )
    storm.kari.send(call)
    expect storm.figures() == ([(20, 8_000)], 6_000) and storm.loss().is_outdated == is_marked
  })
}

test "the mark is on the loss's screen and in the list, until it's closed again" with test_tabs {
  play(() => {
    storm = that_evening()
    lost = storm.write_off(20)
    storm.close()
    storm.correct_write_off(lost, 10)
    (screen, list) = (storm.tab(storm.kari), storm.astrid.open_tab("/losses"))
    expect screen.has_text(css(".settlement"), "has changed since the loss was closed")
    expect shown(screen, ".settlement dd") == ["8 000 kr", "2 000 kr", "6 000 kr"]
    for tab in [screen, list] {
      expect shown(tab, "main .badge")[..2] == ["Closed", "Write-offs changed"]
    }

    storm.reopen()
    storm.close()
    for tab in [screen, list] {
      expect becomes_true(15s, () => not tab.is_visible("Write-offs changed"))
    }

    expect storm.figures() == ([(10, 4_000)], 2_000)
  })
}

// ## Ceilings

test "a ceiling is within what's written off, has a reason, and stands until the next"
    with test_tabs {
  play(() => {
    storm = that_evening()
    storm.write_off(20)
    office = storm.tab(storm.astrid)
    office.click("Set a ceiling: Crab pots")
    for (count, reason, refusal) in [
      ("21", "Seen", "Enter a ceiling from 0 to 20"),
      ("-1", "Seen", "Enter a ceiling from 0 to 20"),
      ("12", " ", "Say why"),
    ] {
      office.type("The most to settle", count)
      office.type("Why", reason)
      office.click("Set the ceiling")
      expect office.has_text(css(".field-error"), refusal)
    }

    office.type("Why", "Eight drifted ashore")
    office.click("Set the ceiling")
    wheelhouse = storm.tab(storm.kari)
    expect shown(wheelhouse, ".why") == ["The assessor's ceiling is 12: Eight drifted ashore"]
    expect shown(wheelhouse, ".deed") == ["Set a ceiling of 12 on Crab pots"]
    expect not wheelhouse.is_visible("Set a ceiling: Crab pots")
    expect storm.figures() == ([(12, 4_800)], 2_800)

    five_more = storm.write_off(5)
    expect storm.figures() == ([(12, 4_800)], 2_800)
    storm.set_ceiling(25)
    expect storm.figures() == ([(25, 10_000)], 8_000)
    stale = Server.settling.close(storm.id, closing_seen_by(storm.astrid, storm.id))
    storm.correct_write_off(five_more, 4)
    expect storm.astrid.send(stale) fails e and e.code == "changed_elsewhere"
    storm.close()
    expect storm.figures() == ([(24, 9_600)], 7_600)
    expect storm.loss().standing.agreed_total == 24_000
  })
}

test "a ceiling is a decision, for an open loss that isn't the assessor's own" {
  play(() => {
    storm = that_evening()
    storm.write_off(20)
    stale = Server.settling.drop(storm.id, seen_by(storm.astrid, storm.id), "Why")
    storm.set_ceiling(0)
    expect storm.figures() == ([(0, 0)], 0)
    expect storm.astrid.send(stale) fails e and e.code == "changed_elsewhere"

    call = Server.settling.set_ceiling(storm.id, line_seen_by(storm.kari, storm.id), 20, "All")
    storm.admin.send(Server.people.set_role(storm.id.skipper_id, each(:skipper, :admin)))
    expect storm.kari.send(call) fails e and e.kind is :forbidden
    if each(true, false) { storm.close() } else { storm.drop() }
    expect storm.astrid.send(call) fails e and e.message.contains("Reopen it first.")
  })
}

test "a ceiling isn't set from a screen that has missed another, or a changed write-off" {
  play(() => {
    storm = that_evening()
    storm.write_off(20)
    storm.set_ceiling(12)
    stale = Server.settling.set_ceiling(storm.id, line_seen_by(storm.astrid, storm.id), 20, "All")
    if each(true, false) {
      for count in [5, 12] { storm.set_ceiling(count) }
    } else {
      storm.write_off(5)
    }

    expect storm.astrid.send(stale) fails e and e.code == "changed_elsewhere"
    storm.kari.send(Server.entering.withdraw(crab_pots, "Never mine"))
    expect storm.astrid.send(stale) fails e and e.message.contains("None of that gear")
  })
}

// ## Two losses

// The loss of 10 March is closed with 20 settled. It's now the evening of 12 March.
fn two_days_after_closing() -> Storm {
  storm = that_evening()
  storm.write_off(20)
  storm.close()
  move_clock(48h)
  storm
}

test "a write-off that's moved to another day is held by the first loss until that lets go"
    with test_tabs {
  play(() => {
    first = two_days_after_closing()
    settled = first.write_off_on("2027-03-10")
    if each(true, false) {
      first.correct_write_off(settled, 20, on: "2027-03-12")
    } else {
      first.withdraw(settled)
      first.write_off(20, on: "2027-03-12")
    }

    second = first.record("2027-03-12")
    expect shown(second.tab(second.kari), ".settlement td")
      == ["Crab pots The loss of 10 Mar 2027 holds 20 back.", "20", "0", "0 kr"]
    first.reopen()
    expect second.figures() == ([(0, 0)], 0)
    if each(true, false) { first.close() } else { first.drop() }
    expect second.figures() == ([(20, 8_000)], 6_000)
  })
}

// The same, but she had also written off 20 on 2 March, with no loss.
fn with_an_unclaimed_write_off() -> Storm {
  fitted_out = before_the_storm()
  move_clock(24h)
  fitted_out.write_off(20, on: "2027-03-02")
  move_clock(until_that_evening - 24h)
  storm = fitted_out.record()
  storm.write_off(20)
  storm.close()
  move_clock(48h)
  storm
}

test "a write-off that was paid isn't paid again on another day, though another was never claimed"
    with test_tabs {
  play(() => {
    first = with_an_unclaimed_write_off()
    first.admin.send(payment(first, 6_000))
    settled = first.write_off_on("2027-03-10")
    if each(true, false) {
      first.correct_write_off(settled, 20, on: "2027-03-12")
    } else {
      first.withdraw(settled)
      first.write_off(20, on: "2027-03-12")
    }

    second = first.record("2027-03-12")
    answer(second.astrid, second.id, crab_pots, false)
    expect second.figures() == ([(0, 0)], 0)
    expect shown(second.tab(second.kari), ".why") == ["The loss of 10 Mar 2027 holds 20 back."]
    first.reopen()
    first.close()
    expect second.figures() == ([(20, 8_000)], 6_000)
  })
}

test "a loss holds back only what it holds beyond its own write-offs" with test_tabs {
  play(() => {
    first = with_an_unclaimed_write_off()
    first.write_off(12, on: "2027-03-12")
    second = first.record("2027-03-12")
    expect second.figures() == ([(12, 4_800)], 2_800)
    expect second.tab(second.kari).count(css(".why")) == 0
    if each(true, false) {
      first.correct_write_off(first.write_off_on("2027-03-10"), 15)
      expect second.figures() == ([(7, 2_800)], 800)
      expect shown(second.tab(second.kari), ".why") == ["The loss of 10 Mar 2027 holds 5 back."]
    } else {
      first.correct_write_off(first.write_off_on("2027-03-10"), 25)
      expect second.figures() == ([(12, 4_800)], 2_800)
      expect second.tab(second.kari).count(css(".why")) == 0
    }
  })
}

test "a second loss settles its own write-offs" {
  play(() => {
    first = two_days_after_closing()
    first.write_off(15, on: "2027-03-12")
    expect first.record("2027-03-12").figures() == ([(15, 6_000)], 4_000)
    expect first.figures() == ([(20, 8_000)], 6_000) and not first.loss().is_outdated
  })
}

test "a loss that's dropped and then reopened holds nothing, and its own hold never limits it" {
  play(() => {
    first = two_days_after_closing()
    first.reopen()
    expect first.figures() == ([(20, 8_000)], 6_000)
    first.drop()
    expect first.loss().settlement is none
    first.reopen()
    first.correct_write_off(first.write_off_on("2027-03-10"), 20, on: "2027-03-12")
    expect first.record("2027-03-12").figures() == ([(20, 8_000)], 6_000)
  })
}

test "another skipper's loss holds none of Kari's gear" {
  play(() => {
    first = two_days_after_closing()
    (ola, skipper_id) = invited("ola")
    fit_out(ola)
    other = Storm { ..first, kari: ola, id: LossId { skipper_id, number: 1 } }
    _ = other.record("2027-03-09")
    other.write_off(20)
    second = other.record()
    answer(second.astrid, second.id, crab_pots, true)
    expect second.figures() == ([(20, 8_000)], 6_000)
  })
}

test "two closings that race with a write-off's new day never settle the same pots twice" {
  play(() => {
    first = that_evening()
    move_clock(48h)
    second = Storm { ..first.record("2027-03-12"), astrid: invited("bjorn", :assessor).0 }

    // Each assessor's screen is from when the write-off was on the day of that loss.
    lost = first.write_off(20)
    answer(second.astrid, second.id, crab_pots, false)
    closes_first = Server.settling.close(first.id, closing_seen_by(first.astrid, first.id))
    moved_on = first.correct_write_off(lost, 20, on: "2027-03-12")
    closes_second = Server.settling.close(second.id, closing_seen_by(second.astrid, second.id))
    move = Move { gear: crab_pots, count: 20, from: havorn, to: :lost, day: day("2027-03-10") }
    moved_back = first.correct_write_off(moved_on, 20)
    racers = [
      (copy first.astrid, closes_first),
      (
        copy first.kari,
        Server.entering.correct_move(moved_back, Move { ..move, day: day("2027-03-12") }, "No"),
      ),
      (copy second.astrid, closes_second),
    ]
    simulate(only: [], () => {
      is_saved = tasks.map_index(3, i => racers[i].0.post_call(racers[i].1).status() == 200)
      expect is_saved[1] and not (is_saved[0] and is_saved[2])
      expect first.figures().1 + second.figures().1 == 6_000
    })
  })
}
