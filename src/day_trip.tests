// Gear that went on or off the boat on the day of a loss, and the assessor's own count of it. In
// each scene 40 of Kari's pots were declared aboard, which is 16 000 kr.
import calls
import tasks
import test_tabs { css }
import server/scenarios { becomes_true, move_clock }
import ../share/gear { Count, Gear, Place }
import ../share/valuing { Rates, starting_rates }
import ./entering
import ./karis_loss { Storm, that_evening }
import ./main { play }
import ./people
import ./register { Fact }
import ./report { Report }
import ./samples {
  boat, correct, crab_pots, enter, first_loading, havorn, havorn_and_pots, load, loss_on, moved,
  pots,
}
import ./scenes { answer, question, set_reduction, shown }
import ./settling

with scenarios

// She loaded 20 more that morning, and lost 10. Returns the entries: loaded, lost and landed.
fn enter_the_day(storm: Storm, landed: Count = 50) -> ignorable (Int, Int, Int) {
  (storm.move(20, :boathouse, havorn), storm.write_off(10), storm.move(landed, havorn, :boathouse))
}

fn limit(storm: Storm) -> Int { question(storm.kari, storm.id, crab_pots).value.owned.count }

// The agreed total, and how many lots are undecided.
fn outcome(storm: Storm) -> (Int, Int) {
  loss = storm.loss()
  expect loss.report.declared_total == 16_000
  (loss.standing.agreed_total, loss.standing.undecided)
}

test "the assessor agrees on the 60 pots that were aboard, though 50 were landed" with test_tabs {
  play(() => {
    storm = that_evening(aboard: 40, deductible: 0)
    enter_the_day(storm)
    (office, wheelhouse) = (storm.tab(storm.astrid), storm.tab(storm.kari))
    expect shown(office, ".amount") == ["16 000 kr", "4 000 kr", "16 000 kr"]
    office.click("Give a count: Crab pots")
    office.type("How many were aboard", "60")
    office.type("Why", "The harbour saw them loaded")
    office.click("Agree on this count")
    office.click("Close with 4\u{a0}000\u{a0}kr due")

    expect becomes_true(15s, () => wheelhouse.is_visible("Closed"))
    expect shown(wheelhouse, ".amount") == ["16 000 kr", "4 000 kr", "24 000 kr"]
    expect shown(wheelhouse, ".deed") == [
      "Gave a count for Crab pots: 60 × 500 kr × 80% = 24 000 kr",
      "Closed the loss at 24 000 kr, with 4 000 kr due",
    ]
    expect shown(wheelhouse, ".said") == ["The harbour saw them loaded"]
    expect shown(wheelhouse, ".verdict > *")
      == ["Counted by the assessor", "60 × 500 kr × 80% = 24 000 kr"]
  })
}

test "a day trip has to be decided, even if it comes out as declared" {
  play(() => {
    storm = that_evening(aboard: 40)
    enter_the_day(storm, landed: 20)
    report = storm.loss().report
    expect report.declared_total == 16_000 and report.total_with_late == 16_000
    expect storm.close() fails e and e.message.contains("Decide on the late entries first")
    answer(storm.astrid, storm.id, crab_pots, false)
    expect outcome(storm) == (16_000, 0)
    storm.give_count(60)
    expect outcome(storm) == (24_000, 0)
    answer(storm.astrid, storm.id, crab_pots, each(true, false))
    expect outcome(storm) == (16_000, 0)
  })
}

test "a report says that gear moved that day, and that its count is for the day's end"
    with test_tabs {
  play(() => {
    storm = that_evening(aboard: 40)
    (loaded, lost, landed) = enter_the_day(storm, landed: 20)
    look_back: Text = "/boats/{storm.id.skipper_id}/1?day=2027-03-10&clock=12:00"
    for tab in [storm.tab(storm.kari), storm.kari.open_tab(look_back)] {
      expect shown(tab, ".day-trip")
        == ["This gear moved that day. Moves have no time, so the count is for the day's end."]
      expect shown(tab, ".difference .entry-number") == ["{loaded}", "{lost}", "{landed}"]
    }
  })
}

test "gear that was only lost that day leaves nothing to decide" {
  play(() => {
    storm = that_evening(aboard: 40)
    storm.move(10, havorn, :lost)
    storm.close()
    expect storm.loss().standing.agreed_total == 16_000
  })
}

test "only a late move that still stands, on that boat and day, is asked about" {
  (landing, new_move) = (first_loading + 1, first_loading + 2)
  (subject, fact, is_asked) = each(
    (landing, moved(crab_pots, 20, havorn, :boathouse, "2027-03-11"), false),
    (landing, moved(crab_pots, 15, havorn, :boathouse, "2027-03-10"), true),
    (landing, moved(crab_pots, 20, havorn, :lost, "2027-03-10"), false),
    (landing, Fact.withdrawn, false),
    (crab_pots, Fact.gear(Gear { ..pots(), price: 600 }), false),
    (new_move, moved(crab_pots, 5, :boathouse, :sold, "2027-03-10"), false),
    (new_move, moved(crab_pots, 5, :boathouse, havorn, "2027-03-09"), false),
    (new_move, moved(crab_pots, 5, :boathouse, havorn, "2027-03-10"), true),
  )

  // The landing was entered that morning, and so was declared.
  var entries = havorn_and_pots()
  enter(edit entries, moved(crab_pots, 40, :boathouse, havorn, "2027-03-01"))
  enter(
    edit entries,
    moved(crab_pots, 20, havorn, :boathouse, "2027-03-10"),
    at: "2027-03-10T06:00:00Z",
  )
  correct(edit entries, subject, fact, at: "2027-03-11T19:00:00Z")
  loss = loss_on("2027-03-10", clock: "12:00")
  expect Report.of(entries, loss).differences.any(it => it.moved_that_day) == is_asked

  // Withdrawn gear takes its moves with it.
  correct(edit entries, crab_pots, :withdrawn, at: "2027-03-11T20:00:00Z")
  expect not Report.of(entries, loss).differences.any(it => it.moved_that_day)
}

// ## The assessor's own count

test "a count runs from 0 to what the skipper had, and needs a reason" {
  play(() => {
    storm = that_evening(aboard: 40)
    enter_the_day(storm)
    for count in [61, -1, Int.max_value()] {
      expect storm.give_count(count) fails e and e.message.contains("from 0 to 60")
    }

    call = Server.settling.give_count(
      storm.id,
      question(storm.astrid, storm.id, crab_pots),
      60,
      "Because",
    )
    for (reason, status, expected) in [(" ", 400, (16_000, 1)), ("Seen", 200, (24_000, 0))] {
      body = call.body.replace("Because", reason)
      expect storm.astrid.post("/_calls/settling/give_count", body).status() == status
      expect outcome(storm) == expected
    }

    storm.give_count(0)
    expect outcome(storm) == (0, 0)
  })
}

test "a skipper can't give a count, even if she's an assessor" {
  play(() => {
    storm = that_evening(aboard: 40)
    enter_the_day(storm)
    storm.admin.send(Server.people.set_role(storm.id.skipper_id, each(:skipper, :assessor, :admin)))
    call =
      Server.settling.give_count(storm.id, question(storm.kari, storm.id, crab_pots), 60, "I know")
    expect storm.kari.send(call) fails e and e.kind is :forbidden
  })
}

test "gear that was written off earlier lowers the limit, even after a count" {
  play(() => {
    storm = that_evening(aboard: 40, owned: 70)
    storm.move(5, :boathouse, :sold, on: "2027-03-02")
    enter_the_day(storm)
    expect storm.give_count(66) fails e and e.message.contains("from 0 to 65")
    storm.give_count(65)
    expect outcome(storm) == (26_000, 0)
    storm.move(5, :boathouse, :sold, on: "2027-03-03")
    expect outcome(storm) == (26_000, 1) and limit(storm) == 60
  })
}

test "a count is undecided again only if the count aboard, its worth or its limit goes against it" {
  play(() => {
    storm = that_evening(aboard: 40, owned: 70)
    enter_the_day(storm)
    storm.give_count(60)
    listed = Gear { ..pots(), count: 70 }
    (call, undecided) = each(
      (Server.entering.move_gear(load(crab_pots, 1, :boathouse, havorn, "2027-03-10")), 1),
      (Server.entering.correct_gear(crab_pots, Gear { ..listed, price: 501 }, "Receipt"), 1),
      (Server.entering.correct_gear(crab_pots, Gear { ..listed, kind: :nets }, "Nets"), 1),
      (Server.entering.withdraw(crab_pots, "Never mine"), 1),
      (
        Server.entering.correct_gear(crab_pots, Gear { ..listed, name: "Lobster pots" }, "Renamed"),
        0,
      ),
      (Server.entering.correct_gear(crab_pots, Gear { ..listed, count: 60 }, "Recounted"), 0),
      (Server.entering.move_gear(load(crab_pots, 50, :boathouse, :sold, "2027-03-10")), 0),
    )
    storm.kari.send(call)
    expect outcome(storm) == (24_000, undecided)
  })
}

test "a count stands, and can be changed, once the late moves are withdrawn" {
  play(() => {
    storm = that_evening(aboard: 40)
    (loaded, lost, landed) = enter_the_day(storm, landed: 20)
    storm.give_count(60)
    for entry in [lost, landed, loaded] { storm.withdraw(entry) }
    expect outcome(storm) == (24_000, 0)
    answer(storm.astrid, storm.id, crab_pots, false)
    expect outcome(storm) == (16_000, 0)
  })
}

test "the limit is 0 for a lot that's withdrawn, or listed from a later day" {
  play(() => {
    storm = that_evening(aboard: 40)
    move_clock(24h)
    storm.kari.send(Server.entering.withdraw(first_loading, "Never loaded"))
    storm.kari.send(
      each(
        Server.entering.withdraw(crab_pots, "Never mine"),
        Server.entering.correct_gear(crab_pots, pots(since: "2027-03-11"), "They came later"),
      )
    )
    expect storm.give_count(1) fails e and e.message.contains("from 0 to 0")
    storm.give_count(0)
    expect outcome(storm) == (0, 0)
  })
}

test "a count is valued at the corrected price, by the loss's own reduction, and only as shown" {
  play(() => {
    storm = that_evening(aboard: 40)
    storm.move(40, havorn, :boathouse)
    stale =
      Server.settling.give_count(storm.id, question(storm.astrid, storm.id, crab_pots), 60, "Seen")
    dearer = Gear { ..pots(), price: 601 }
    storm.kari.send(Server.entering.correct_gear(crab_pots, dearer, "Receipt"))
    generous = Rates { ..starting_rates, pots: 0 }
    set_reduction(storm.admin, generous)
    expect storm.astrid.send(stale) fails e and e.code == "changed_elsewhere"
    storm.give_count(7)
    expect outcome(storm) == (3_366, 0)  // 80% of 4 207 kr is 3 365.60 kr.
  })
}

test "a count that races with a backdated sale is never decided above the limit" {
  play(() => {
    storm = that_evening(aboard: 40, owned: 70)
    enter_the_day(storm)
    racers = [
      (
        copy storm.astrid,
        Server.settling.give_count(
          storm.id,
          question(storm.astrid, storm.id, crab_pots),
          70,
          "Seen",
        ),
      ),
      (
        copy storm.kari,
        Server.entering.move_gear(load(crab_pots, 5, :boathouse, :sold, "2027-03-02")),
      ),
    ]
    simulate(only: [], () => {
      is_saved = tasks.map_index(2, i => racers[i].0.post_call(racers[i].1).status() == 200)
      expect is_saved[1] and outcome(storm) == (if is_saved[0] { 28_000 } else { 16_000 }, 1)
    })
  })
}

test "the page shows the limit, refuses what's outside it, and follows it down" with test_tabs {
  play(() => {
    storm = that_evening(aboard: 40, owned: 70)
    storm.move(5, :boathouse, :sold, on: "2027-03-02")
    enter_the_day(storm)
    expect storm.tab(storm.kari).count(css(".answer button")) == 0
    tab = storm.tab(storm.astrid)
    expect tab.has_text(css(".limit"), "The skipper had 65 that day")
    tab.click("Give a count: Crab pots")
    expect tab.has_text(css("dialog"), "From 0 to 65.")
    for (count, reason, refusal) in [
      ("66", "Seen", "Enter a count from 0 to 65"),
      ("-1", "Seen", "Enter a count from 0 to 65"),
      ("65", " ", "Say why"),
    ] {
      tab.type("How many were aboard", count)
      tab.type("Why", reason)
      tab.click("Agree on this count")
      expect tab.has_text(css(".field-error"), refusal)
    }

    tab.type("Why", "Seen")
    tab.click("Agree on this count")
    for label in ["Keep as declared", "Accept", "Give a count"] {
      expect not tab.is_disabled("{label}: Crab pots")
    }

    storm.move(5, :boathouse, :sold, on: "2027-03-03")
    expect becomes_true(15s, () => tab.is_visible("Changed since it was decided"))
    expect shown(tab, ".verdict small")[0].ends_with("stands: 65 × 500 kr × 80% = 26 000 kr")
    expect shown(tab, ".agreed .amount") == ["26 000 kr"]
    expect tab.has_text(css(".limit"), "The skipper had 60 that day")
  })
}

test "a count that's being typed is stopped once if the price changes" with test_tabs {
  play(() => {
    storm = that_evening(aboard: 40)
    storm.move(40, havorn, :boathouse)
    tab = storm.tab(storm.astrid)
    tab.click("Give a count: Crab pots")
    tab.type("How many were aboard", "40")
    tab.type("Why", "Landed after the storm")
    dearer = Gear { ..pots(), price: 600 }
    storm.kari.send(Server.entering.correct_gear(crab_pots, dearer, "Receipt"))
    expect becomes_true(15s, () => shown(tab, "dialog p")[0].contains("80% of 600 kr"))
    tab.click("Agree on this count")
    expect outcome(storm) == (16_000, 1) and tab.has_text(css("body"), "has changed since")
    tab.click("Agree on this count")
    expect outcome(storm) == (19_200, 0)
  })
}

// ## Generated days

// Each is of five pots. Terna is her other boat.
table Errand   | from: Place | to: Place {
  take_aboard  | :boathouse  | :aboard(1)
  put_ashore   | :aboard(1)  | :boathouse
  lend         | :aboard(1)  | :aboard(3)
  borrow       | :aboard(3)  | :aboard(1)
  lose         | :aboard(1)  | :lost
  sell         | :aboard(1)  | :sold
  load_terna   | :boathouse  | :aboard(3)
  scrap_ashore | :boathouse  | :scrapped
}

// This knows the order in which things happened, as the skipper does and the register doesn't.
test "whenever in the day the loss came, the true count is declared or can be agreed" (
  errands: List<Errand>,
) {
  var entries = havorn_and_pots(), counts = Map<Place, Int>()
  enter(edit entries, :boat(boat("Terna")))
  enter(edit entries, moved(crab_pots, 40, :boathouse, havorn, "2027-03-01"))
  counts[havorn] = 40
  counts[:boathouse] = 20

  // What was lost that day was aboard that day.
  var true_counts: List<Int> = [40]
  for errand in errands {
    if (counts.get(errand.from) else 0) < 5 { continue }
    counts.get_or_insert(errand.from, 0) -= 5
    counts.get_or_insert(errand.to, 0) += 5
    true_counts.push((counts.get(havorn) else 0) + (counts.get(:lost) else 0))
    enter(
      edit entries,
      moved(crab_pots, 5, errand.from, errand.to, "2027-03-10"),
      at: "2027-03-10T19:00:00Z",
    )
  }

  report = Report.of(entries, loss_on("2027-03-10", clock: "12:00"))
  expect report.declared_total == 16_000
  expect report.differences.is_empty() == true_counts.all(count => count == 40)
  for it in report.differences {
    expect it.owned.count == 60 and true_counts.all(count => count <= it.owned.count)
  }
}
