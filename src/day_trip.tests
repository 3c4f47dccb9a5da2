// Gear that went on or off the boat on the day of a loss, and the assessor's own count of it.
import calls
import tasks
import test_tabs { css }
import time
import server/scenarios { TestClient, becomes_true, move_clock }
import ../share/gear { Count, Gear, Place }
import ../share/valuing { Rates, starting_rates }
import ./entering
import ./losses { LossId }
import ./main { play }
import ./people
import ./register { Fact }
import ./report { Report }
import ./samples { boat, correct, day, enter, havorn, havorn_and_pots, load, loss_on, moved, pots }
import ./scenes { answer, closing_seen_by, invited, question, set_reduction, shown, signed_in }
import ./settling

with scenarios

// Kari, her assessor and her loss.
data Trip { kari: TestClient, astrid: TestClient, id: LossId }

// Forty of Kari's pots (gear 2) were declared aboard, at 400 kr each. The loss was at noon on
// 10 March, and it's now that evening.
fn after_the_loss(owned: Count = 60) -> Trip {
  ((kari, skipper_id), (astrid, _)) = (invited("kari"), invited("astrid", :assessor))
  _ = kari.send(Server.entering.add_boat(boat("Havørn")))
  _ = kari.send(Server.entering.list_gear(Gear { ..pots(since: "2027-02-01"), count: owned }))
  kari.send(Server.entering.move_gear(load(2, 40, :boathouse, havorn, "2027-03-01")))
  move_clock(24h * 9 + 10h)
  noon = time.TimeOfDay.parse("12:00")
  number = astrid.send(Server.losses.record(skipper_id, 1, day("2027-03-10"), noon, "Storm"))
  Trip { kari, astrid, id: LossId { skipper_id, number } }
}

fn Trip.move(self, count: Count, from: Place, to: Place, on: Str = "2027-03-10") {
  @kari.send(Server.entering.move_gear(load(2, count, from, to, on)))
}

// She loaded 20 more that morning, and lost 10.
fn Trip.enter_the_day(self, landed: Count = 50) {
  @move(20, :boathouse, havorn)
  @move(10, havorn, :lost)
  @move(landed, havorn, :boathouse)
}

fn Trip.give_count(self, count: Int) {
  @astrid.send(Server.settling.give_count(@id, question(@astrid, @id, 2), count, "I asked her"))
}

fn Trip.limit(self) -> Int { question(@kari, @id, 2).value.owned.count }

// The agreed total, and how many lots are undecided.
fn Trip.outcome(self) -> (Int, Int) {
  loss = @kari.send(Server.losses.one(@id))
  expect loss.report.declared_total == 16_000
  (loss.standing.agreed_total, loss.standing.undecided)
}

fn Trip.address(self) -> Text { "/losses/{@id.skipper_id}/{@id.number}" }

test "the assessor agrees on the 60 pots that were aboard, though 50 were landed" with test_tabs {
  play(() => {
    trip = after_the_loss()
    trip.enter_the_day()
    (office, wheelhouse) =
      (trip.astrid.open_tab(trip.address()), trip.kari.open_tab(trip.address()))
    expect shown(office, ".amount") == ["16 000 kr", "4 000 kr", "16 000 kr"]
    office.click("Give a count: Crab pots")
    office.type("How many were aboard", "60")
    office.type("Why", "The harbour saw them loaded")
    office.click("Agree on this count")
    office.click("Close with 4\u{a0}000\u{a0}kr due")

    expect becomes_true(15s, () => wheelhouse.is_visible("Closed"))
    expect shown(wheelhouse, ".amount") == ["16 000 kr", "4 000 kr", "24 000 kr"]
    expect shown(wheelhouse, ".deed") == [
      "Gave a count for Crab pots: 60 × 500 kr × 80% = 24 000 kr",
      "Closed the loss at 24 000 kr, with 4 000 kr due",
    ]
    expect shown(wheelhouse, ".said") == ["The harbour saw them loaded"]
    expect shown(wheelhouse, ".verdict > *")
      == ["Counted by the assessor", "60 × 500 kr × 80% = 24 000 kr"]
  })
}

test "a day trip has to be decided, even if it comes out as declared" {
  play(() => {
    trip = after_the_loss()
    trip.enter_the_day(landed: 20)
    report = trip.kari.send(Server.losses.one(trip.id)).report
    expect report.declared_total == 16_000 and report.total_with_late == 16_000
    expect trip.astrid.send(
      Server.settling.close(trip.id, closing_seen_by(trip.astrid, trip.id))
    ) fails e and e.message.contains("Decide on the late entries first")
    answer(trip.astrid, trip.id, 2, false)
    expect trip.outcome() == (16_000, 0)
    trip.give_count(60)
    expect trip.outcome() == (24_000, 0)
    answer(trip.astrid, trip.id, 2, each(true, false))
    expect trip.outcome() == (16_000, 0)
  })
}

test "a report says that gear moved that day, and that its count is for the day's end"
    with test_tabs {
  play(() => {
    trip = after_the_loss()
    trip.enter_the_day(landed: 20)
    look_back: Text = "/boats/{trip.id.skipper_id}/1?day=2027-03-10&clock=12:00"
    for address in [trip.address(), look_back] {
      tab = trip.kari.open_tab(address)
      expect shown(tab, ".day-trip")
        == ["This gear moved that day. Moves have no time, so the count is for the day's end."]
      expect shown(tab, ".difference .entry-number") == ["4", "5", "6"]
    }
  })
}

test "gear that was only lost that day leaves nothing to decide" {
  play(() => {
    trip = after_the_loss()
    trip.move(10, havorn, :lost)
    trip.astrid.send(Server.settling.close(trip.id, closing_seen_by(trip.astrid, trip.id)))
    expect trip.kari.send(Server.losses.one(trip.id)).standing.agreed_total == 16_000
  })
}

test "only a late move that still stands, on that boat and day, is asked about" {
  (subject, fact, is_asked) = each(
    (4, moved(2, 20, havorn, :boathouse, "2027-03-11"), false),
    (4, moved(2, 15, havorn, :boathouse, "2027-03-10"), true),
    (4, moved(2, 20, havorn, :lost, "2027-03-10"), false),
    (4, Fact.withdrawn, false),
    (2, Fact.gear(Gear { ..pots(), price: 600 }), false),
    (5, moved(2, 5, :boathouse, :sold, "2027-03-10"), false),
    (5, moved(2, 5, :boathouse, havorn, "2027-03-09"), false),
    (5, moved(2, 5, :boathouse, havorn, "2027-03-10"), true),
  )

  // The landing (4) was entered that morning, and so was declared.
  var entries = havorn_and_pots()
  enter(edit entries, moved(2, 40, :boathouse, havorn, "2027-03-01"))
  enter(edit entries, moved(2, 20, havorn, :boathouse, "2027-03-10"), at: "2027-03-10T06:00:00Z")
  correct(edit entries, subject, fact, at: "2027-03-11T19:00:00Z")
  loss = loss_on("2027-03-10", clock: "12:00")
  expect Report.of(entries, loss).differences.any(it => it.moved_that_day) == is_asked

  // Withdrawn gear takes its moves with it.
  correct(edit entries, 2, :withdrawn, at: "2027-03-11T20:00:00Z")
  expect not Report.of(entries, loss).differences.any(it => it.moved_that_day)
}

// ## The assessor's own count

test "a count runs from 0 to what the skipper had, and needs a reason" {
  play(() => {
    trip = after_the_loss()
    trip.enter_the_day()
    for count in [61, -1, Int.max_value()] {
      expect trip.give_count(count) fails e and e.message.contains("from 0 to 60")
    }

    call = Server.settling.give_count(trip.id, question(trip.astrid, trip.id, 2), 60, "Because")
    for (reason, status, outcome) in [(" ", 400, (16_000, 1)), ("Seen", 200, (24_000, 0))] {
      body = call.body.replace("Because", reason)
      expect trip.astrid.post("/_calls/settling/give_count", body).status() == status
      expect trip.outcome() == outcome
    }

    trip.give_count(0)
    expect trip.outcome() == (0, 0)
  })
}

test "a skipper can't give a count, even if she's an assessor" {
  play(() => {
    trip = after_the_loss()
    trip.enter_the_day()
    signed_in("admin")
      .send(Server.people.set_role(trip.id.skipper_id, each(:skipper, :assessor, :admin)))
    call = Server.settling.give_count(trip.id, question(trip.kari, trip.id, 2), 60, "I know")
    expect trip.kari.send(call) fails e and e.kind is :forbidden
  })
}

test "gear that was written off earlier lowers the limit, even after a count" {
  play(() => {
    trip = after_the_loss(owned: 70)
    trip.move(5, :boathouse, :sold, on: "2027-03-02")
    trip.enter_the_day()
    expect trip.give_count(66) fails e and e.message.contains("from 0 to 65")
    trip.give_count(65)
    expect trip.outcome() == (26_000, 0)
    trip.move(5, :boathouse, :sold, on: "2027-03-03")
    expect trip.outcome() == (26_000, 1) and trip.limit() == 60
  })
}

test "a count is undecided again only if the count aboard, its worth or its limit goes against it" {
  play(() => {
    trip = after_the_loss(owned: 70)
    trip.enter_the_day()
    trip.give_count(60)
    listed = Gear { ..pots(since: "2027-02-01"), count: 70 }
    (call, undecided) = each(
      (Server.entering.move_gear(load(2, 1, :boathouse, havorn, "2027-03-10")), 1),
      (Server.entering.correct_gear(2, Gear { ..listed, price: 501 }, "Receipt"), 1),
      (Server.entering.correct_gear(2, Gear { ..listed, kind: :nets }, "Nets"), 1),
      (Server.entering.withdraw(2, "Never mine"), 1),
      (Server.entering.correct_gear(2, Gear { ..listed, name: "Lobster pots" }, "Renamed"), 0),
      (Server.entering.correct_gear(2, Gear { ..listed, count: 60 }, "Recounted"), 0),
      (Server.entering.move_gear(load(2, 50, :boathouse, :sold, "2027-03-10")), 0),
    )
    trip.kari.send(call)
    expect trip.outcome() == (24_000, undecided)
  })
}

test "a count stands, and can be changed, once the late moves are withdrawn" {
  play(() => {
    trip = after_the_loss()
    trip.enter_the_day(landed: 20)
    trip.give_count(60)
    for entry in [5, 6, 4] {
      trip.kari.send(Server.entering.withdraw(entry, "Wrong boat"))
    }

    expect trip.outcome() == (24_000, 0)
    answer(trip.astrid, trip.id, 2, false)
    expect trip.outcome() == (16_000, 0)
  })
}

test "the limit is 0 for a lot that's withdrawn, or listed from a later day" {
  play(() => {
    trip = after_the_loss()
    move_clock(24h)
    trip.kari.send(Server.entering.withdraw(3, "Never loaded"))
    trip.kari.send(
      each(
        Server.entering.withdraw(2, "Never mine"),
        Server.entering.correct_gear(2, pots(since: "2027-03-11"), "They came later"),
      )
    )
    expect trip.give_count(1) fails e and e.message.contains("from 0 to 0")
    trip.give_count(0)
    expect trip.outcome() == (0, 0)
  })
}

test "a count is valued at the corrected price, by the loss's own reduction, and only as shown" {
  play(() => {
    trip = after_the_loss()
    trip.move(40, havorn, :boathouse)
    stale = Server.settling.give_count(trip.id, question(trip.astrid, trip.id, 2), 60, "Seen")
    dearer = Gear { ..pots(since: "2027-02-01"), price: 601 }
    trip.kari.send(Server.entering.correct_gear(2, dearer, "Receipt"))
    generous = Rates { ..starting_rates, pots: 0 }
    set_reduction(signed_in("admin"), generous)
    expect trip.astrid.send(stale) fails e and e.code == "changed_elsewhere"
    trip.give_count(7)
    expect trip.outcome() == (3_366, 0)  // 80% of 4 207 kr is 3 365.60 kr.
  })
}

test "a count that races with a backdated sale is never decided above the limit" {
  play(() => {
    trip = after_the_loss(owned: 70)
    trip.enter_the_day()
    racers = [
      (
        copy trip.astrid,
        Server.settling.give_count(trip.id, question(trip.astrid, trip.id, 2), 70, "Seen"),
      ),
      (copy trip.kari, Server.entering.move_gear(load(2, 5, :boathouse, :sold, "2027-03-02"))),
    ]
    simulate(only: [], () => {
      is_saved = tasks.map_index(2, i => racers[i].0.post_call(racers[i].1).status() == 200)
      expect is_saved[1] and trip.outcome() == (if is_saved[0] { 28_000 } else { 16_000 }, 1)
    })
  })
}

test "the page shows the limit, refuses what's outside it, and follows it down" with test_tabs {
  play(() => {
    trip = after_the_loss(owned: 70)
    trip.move(5, :boathouse, :sold, on: "2027-03-02")
    trip.enter_the_day()
    expect trip.kari.open_tab(trip.address()).count(css(".answer button")) == 0
    tab = trip.astrid.open_tab(trip.address())
    expect tab.has_text(css(".limit"), "The skipper had 65 that day")
    tab.click("Give a count: Crab pots")
    expect tab.has_text(css("dialog"), "From 0 to 65.")
    for (count, reason, refusal) in [
      ("66", "Seen", "Enter a count from 0 to 65"),
      ("-1", "Seen", "Enter a count from 0 to 65"),
      ("65", " ", "Say why"),
    ] {
      tab.type("How many were aboard", count)
      tab.type("Why", reason)
      tab.click("Agree on this count")
      expect tab.has_text(css(".field-error"), refusal)
    }

    tab.type("Why", "Seen")
    tab.click("Agree on this count")
    for label in ["Keep as declared", "Accept", "Give a count"] {
      expect not tab.is_disabled("{label}: Crab pots")
    }

    trip.move(5, :boathouse, :sold, on: "2027-03-03")
    expect becomes_true(15s, () => tab.is_visible("Changed since it was decided"))
    expect shown(tab, ".verdict small")[0].ends_with("stands: 65 × 500 kr × 80% = 26 000 kr")
    expect shown(tab, ".agreed .amount") == ["26 000 kr"]
    expect tab.has_text(css(".limit"), "The skipper had 60 that day")
  })
}

test "a count that's being typed is stopped once if the price changes" with test_tabs {
  play(() => {
    trip = after_the_loss()
    trip.move(40, havorn, :boathouse)
    tab = trip.astrid.open_tab(trip.address())
    tab.click("Give a count: Crab pots")
    tab.type("How many were aboard", "40")
    tab.type("Why", "Landed after the storm")
    dearer = Gear { ..pots(since: "2027-02-01"), price: 600 }
    trip.kari.send(Server.entering.correct_gear(2, dearer, "Receipt"))
    expect becomes_true(15s, () => shown(tab, "dialog p")[0].contains("80% of 600 kr"))
    tab.click("Agree on this count")
    expect trip.outcome() == (16_000, 1) and tab.has_text(css("body"), "has changed since")
    tab.click("Agree on this count")
    expect trip.outcome() == (19_200, 0)
  })
}

// ## Generated days

// Each is of five pots. Terna is her other boat.
table Errand   | from: Place | to: Place {
  take_aboard  | :boathouse  | :aboard(1)
  put_ashore   | :aboard(1)  | :boathouse
  lend         | :aboard(1)  | :aboard(3)
  borrow       | :aboard(3)  | :aboard(1)
  lose         | :aboard(1)  | :lost
  sell         | :aboard(1)  | :sold
  load_terna   | :boathouse  | :aboard(3)
  scrap_ashore | :boathouse  | :scrapped
}

// This knows the order in which things happened, as the skipper does and the register doesn't.
test "whenever in the day the loss came, the true count is declared or can be agreed" (
  errands: List<Errand>,
) {
  var entries = havorn_and_pots(), counts = Map<Place, Int>()
  enter(edit entries, :boat(boat("Terna")))
  enter(edit entries, moved(2, 40, :boathouse, havorn, "2027-03-01"))
  counts[havorn] = 40
  counts[:boathouse] = 20

  // What was lost that day was aboard that day.
  var true_counts: List<Int> = [40]
  for errand in errands {
    if (counts.get(errand.from) else 0) < 5 { continue }
    counts.get_or_insert(errand.from, 0) -= 5
    counts.get_or_insert(errand.to, 0) += 5
    true_counts.push((counts.get(havorn) else 0) + (counts.get(:lost) else 0))
    enter(
      edit entries,
      moved(2, 5, errand.from, errand.to, "2027-03-10"),
      at: "2027-03-10T19:00:00Z",
    )
  }

  report = Report.of(entries, loss_on("2027-03-10", clock: "12:00"))
  expect report.declared_total == 16_000
  expect report.differences.is_empty() == true_counts.all(count => count == 40)
  for it in report.differences {
    expect it.owned.count == 60 and true_counts.all(count => count <= it.owned.count)
  }
}
