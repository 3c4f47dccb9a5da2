import calls { ExportCall }
import tasks
import test_tabs { css }
import time
import server/scenarios { TestClient, becomes_true, wait }
import ./entering
import ./karis_loss { Storm, catch_up_on_paperwork, late_loading, late_plotter, morning_after }
import ./losses
import ./main { play }
import ./people
import ./samples { crab_pots, havorn, havorn_number, load }
import ./scenes { answer, closing_seen_by, invited, question, seen_by, shown, signed_in }

with scenarios

// Kari declared 16 000 kr. Her late entries add 8 000 kr to the pots, and a plotter at 7 000 kr.
// There's no deductible.
fn with_late_paperwork() -> Storm {
  storm = morning_after(aboard: 40, deductible: 0)
  catch_up_on_paperwork(storm.kari)
  storm.record(clock: "")
}

fn standing(reader: TestClient, id: LossId) -> Standing {
  reader.send(Server.losses.one(id)).standing
}

test "what has been accepted stands until an assessor decides again" {
  play(() => {
    Storm { kari, astrid, id, .. } = with_late_paperwork()
    expect standing(kari, id)
      == Standing { status: :open, agreed_total: 16_000, undecided: 2, decisions: 0 }
    answer(astrid, id, crab_pots, true)
    answer(astrid, id, late_plotter, false)
    expect standing(kari, id)
      == Standing { status: :open, agreed_total: 24_000, undecided: 0, decisions: 2 }

    // Her entries on the pots now agree with what was declared again.
    kari.send(Server.entering.withdraw(late_loading, "Wrong week"))
    expect standing(kari, id)
      == Standing { status: :open, agreed_total: 24_000, undecided: 1, decisions: 2 }
    answer(astrid, id, crab_pots, each(true, false))
    expect standing(kari, id)
      == Standing { status: :open, agreed_total: 16_000, undecided: 0, decisions: 3 }
    expect kari.send(Server.losses.one(id)).report.declared_total == 16_000
  })
}

test "accepting that gear wasn't aboard lowers the agreed total" {
  play(() => {
    storm = morning_after(aboard: 40)
    Storm { kari, astrid, id, .. } = storm
    kari.send(Server.entering.move_gear(load(crab_pots, 40, havorn, :boathouse, "2027-03-09")))
    storm.record(clock: "")
    answer(astrid, id, crab_pots, true)
    expect standing(kari, id).agreed_total == 0
  })
}

test "an assessor can't accept more than they saw" {
  play(() => {
    Storm { kari, astrid, id, .. } = with_late_paperwork()
    (pots, plotter) = (question(astrid, id, crab_pots), question(astrid, id, late_plotter))
    kari.send(
      Server.entering.correct_gear(
        crab_pots,
        gear.Gear { ..samples.pots(), price: 5_000 },
        "A zero",
      )
    )
    kari.send(Server.entering.withdraw(late_plotter, "It was ashore"))
    expect astrid.send(Server.settling.rule(id, pots, true, "")) fails e
      and e.code == "changed_elsewhere"
    expect astrid.send(Server.settling.rule(id, plotter, true, "")) fails e and e.kind is :invalid
    expect standing(astrid, id).agreed_total == 16_000
  })
}

test "of two assessors who decide at once, the second is stopped" {
  play(() => {
    Storm { astrid, id, .. } = with_late_paperwork()
    (seen, assessors) = (question(astrid, id, crab_pots), [astrid, invited("bjorn", :assessor).0])
    simulate(only: [], () => {
      replies =
        tasks.map_index(2, i => assessors[i].post_call(Server.settling.rule(id, seen, i == 0, "")))
      expect replies.count(reply => reply.status() == 200) == 1
    })
  })
}

test "a closing that races with a late entry or a decision has the total that then stays" {
  play(() => {
    Storm { kari, astrid, id, .. } = with_late_paperwork()
    for lot in [crab_pots, late_plotter] { answer(astrid, id, lot, true) }
    racers = [
      (copy astrid, Server.settling.close(id, closing_seen_by(astrid, id))),
      (
        invited("bjorn", :assessor).0,
        Server.settling.rule(id, question(astrid, id, crab_pots), false, ""),
      ),
      (copy kari, Server.entering.withdraw(late_plotter, "It was ashore")),
    ]
    simulate(only: [], () => {
      [is_closed, is_declined, is_withdrawn] = tasks.map_index(
        3,
        i => racers[i].0.post_call(racers[i].1).status() == 200,
      ) else panic("three raced")
      expect is_withdrawn and is_closed != is_declined
      expect standing(kari, id) == Standing {
        status: if is_closed { :closed } else { :open },
        agreed_total: if is_closed { 31_000 } else { 23_000 },
        undecided: 1,
        decisions: 3,
      }
    })
  })
}

test "a loss is closed once all is decided, and its agreed total then stays until it's reopened" {
  play(() => {
    Storm { kari, astrid, id, .. } = with_late_paperwork()
    early = Server.settling.close(id, closing_seen_by(astrid, id))
    expect astrid.send(early) fails e and e.message.contains("Decide on the late entries first")
    for lot in [crab_pots, late_plotter] { answer(astrid, id, lot, true) }
    expect astrid.send(early) fails e and e.code == "changed_elsewhere"
    astrid.send(Server.settling.close(id, closing_seen_by(astrid, id)))

    kari.send(Server.entering.withdraw(late_plotter, "It was ashore"))
    expect standing(kari, id)
      == Standing { status: :closed, agreed_total: 31_000, undecided: 1, decisions: 3 }
    expect answer(astrid, id, late_plotter, true) fails e
      and e.message.contains("closed. Reopen it first.")
    expect astrid.send(Server.settling.drop(id, seen_by(astrid, id), "No")) fails e
      and e.kind is :invalid
    astrid.send(Server.settling.reopen(id, seen_by(astrid, id), "The plotter was ashore"))
    expect astrid.send(Server.settling.reopen(id, seen_by(astrid, id), "Again")) fails e
      and e.kind is :invalid
    answer(astrid, id, late_plotter, true)
    expect standing(kari, id)
      == Standing { status: :open, agreed_total: 24_000, undecided: 0, decisions: 5 }
  })
}

test "a dropped loss takes only remarks until it's reopened" {
  play(() => {
    Storm { kari, astrid, id, .. } = with_late_paperwork()
    answer(astrid, id, crab_pots, true)
    astrid.send(Server.settling.drop(id, seen_by(astrid, id), "Wrong boat"))
    for call in [
      Server.settling.rule(id, question(astrid, id, crab_pots), false, ""),
      Server.settling.rule(id, question(astrid, id, late_plotter), true, ""),
      Server.settling.give_count(id, question(astrid, id, crab_pots), 50, "Counted"),
      Server.settling.close(id, closing_seen_by(astrid, id)),
      Server.settling.drop(id, seen_by(astrid, id), "Again"),
    ] {
      expect astrid.send(call) fails e and e.message.contains("dropped. Reopen it first.")
    }

    kari.send(Server.losses.remark(id, "It was the right boat."))
    expect standing(kari, id)
      == Standing { status: :dropped, agreed_total: 24_000, undecided: 1, decisions: 2 }
    astrid.send(Server.settling.reopen(id, seen_by(astrid, id), "So it was"))
    answer(astrid, id, late_plotter, true)
    expect standing(kari, id)
      == Standing { status: :open, agreed_total: 31_000, undecided: 0, decisions: 4 }
  })
}

test "a skipper can't decide their own loss, even as an admin" {
  play(() => {
    Storm { kari, id, .. } = with_late_paperwork()
    signed_in("admin").send(Server.people.set_role(id.skipper_id, each(:skipper, :admin)))
    expect not kari.send(Server.losses.one(id)).may_decide
    expect answer(kari, id, crab_pots, true) fails e and e.kind is :forbidden
    for call in [
      Server.settling.close(id, closing_seen_by(kari, id)),
      Server.settling.drop(id, seen_by(kari, id), "Never mind"),
      Server.settling.reopen(id, seen_by(kari, id), "Once more"),
    ] {
      expect kari.send(call) fails e and e.kind is :forbidden
    }
  })
}

test "a boat has one loss a day, unless that has been dropped" {
  play(() => {
    Storm { astrid, id, .. } = with_late_paperwork()
    at_noon = Server.losses.record(
      id.skipper_id,
      havorn_number,
      samples.day("2027-03-10"),
      time.TimeOfDay.parse("12:00"),
      "Storm",
    )
    expect astrid.send(at_noon) fails e and e.message.contains("already been recorded")
    astrid.send(Server.settling.drop(id, seen_by(astrid, id), "We know the time now"))
    expect astrid.send(at_noon) == 2
    expect astrid.send(Server.settling.reopen(id, seen_by(astrid, id), "Both")) fails e
      and e.message.contains("recorded again")
  })
}

type Decision = accept | decline | count | close | drop | reopen

fn Decision.is_on_pots(self) -> Bool { self is :accept | :decline | :count }

// The call that an assessor's page would make, while it shows this.
fn Decision.call(self, id: LossId, loss: ShownLoss) -> ExportCall<()> {
  pots = Seen.of(loss.questions.get(crab_pots) else panic("the pots were late"))
  match self {
    :accept | :decline => Server.settling.rule(id, pots, self is :accept, "")
    :count => Server.settling.give_count(id, pots, 50, "Why")
    :close => Server.settling.close(id, Seen.of(loss.closing))
    :drop => Server.settling.drop(id, Seen.of(loss.standing), "Why")
    :reopen => Server.settling.reopen(id, Seen.of(loss.standing), "Why")
  }
}

// An answer on one lot only has to have seen the last answer on that lot.
test "nothing is decided from a screen that has missed a decision" (picks: [u8; 12]) {
  set_time_limit(2m)
  play(() => {
    Storm { astrid, id, .. } = with_late_paperwork()
    for lot in [crab_pots, late_plotter] { answer(astrid, id, lot, true) }
    var old_screens = List<ShownLoss>(), before_last_answer = 0
    for pick in picks {
      (decision, loss) =
        (Decision.all[Int(pick) % Decision.all.size], astrid.send(Server.losses.one(id)))
      if astrid.post_call(decision.call(id, loss)).status() != 200 { continue }
      old_screens.push(loss)
      if decision.is_on_pots() { before_last_answer = old_screens.size }
      for i, screen in old_screens {
        for stale in Decision.all {
          if stale.is_on_pots() and i >= before_last_answer { continue }
          expect astrid.send(stale.call(id, screen)) fails e and e.kind is :invalid
        }
      }
    }
  })
}

// ## Through the page

test "an assessor accepts one lot, declines another and closes, as the skipper watches"
    with test_tabs {
  play(() => {
    Storm { kari, astrid, id, .. } = with_late_paperwork()
    (office, wheelhouse) = (astrid.open_tab("/losses"), kari.open_tab("/losses/{id.skipper_id}/1"))
    expect office.is_visible("Open, 2 to discuss")
    office.click("Havørn")
    office.click("Close with 4\u{a0}000\u{a0}kr due")
    expect office.has_text(css("body"), "Decide on the late entries first")
    office.type("Reason for Crab pots", "The harbour saw them loaded")
    office.press_in("Reason for Crab pots", "enter")
    expect shown(office, ".verdict") == ["Not decided yet", "Not decided yet"]
    office.click("Accept: Crab pots")
    office.click("Keep as declared: Plotter")
    office.click("Close with 4\u{a0}000\u{a0}kr due")
    expect office.count(css(".answer button")) == 0

    expect becomes_true(15s, () => wheelhouse.is_visible("Closed"))
    expect shown(wheelhouse, ".amount") == ["16 000 kr", "31 000 kr", "24 000 kr"]
    expect shown(wheelhouse, ".verdict") == ["Accepted", "Kept as declared"]
    expect shown(wheelhouse, ".said") == ["The harbour saw them loaded"]
    expect shown(wheelhouse, ".deed") == [
      "Accepted the late entries on Crab pots: 60 × 500 kr × 80% = 24 000 kr",
      "Kept Plotter as declared",
      "Closed the loss at 24 000 kr, with 4 000 kr due",
    ]
    expect not wheelhouse.is_visible("Reopen")
    wheelhouse.click("Losses")
    expect shown(wheelhouse, "tbody td")[3..]
      == ["Closed", "16 000 kr", "24 000 kr", "4 000 kr", "0 kr", "4 000 kr"]
  })
}

test "Accept is stopped once if the skipper has just changed the entries" with test_tabs {
  play(() => {
    Storm { kari, astrid, id, .. } = with_late_paperwork()
    answer(astrid, id, crab_pots, true)
    tab = astrid.open_tab("/losses/{id.skipper_id}/1")
    kari.send(
      Server.entering.correct_gear(crab_pots, gear.Gear { ..samples.pots(), price: 600 }, "Receipt")
    )
    expect becomes_true(15s, () => tab.is_visible("Changed since it was decided"))
    expect shown(tab, ".verdict small")[0].ends_with("60 × 500 kr × 80% = 24 000 kr")
    tab.click("Accept: Crab pots")
    expect shown(tab, ".agreed .amount") == ["24 000 kr"]
      and tab.has_text(css("body"), "has changed since")
    tab.click("Accept: Crab pots")
    expect shown(tab, ".agreed .amount") == ["28 800 kr"]
  })
}

test "a loss that was recorded by mistake is dropped, and can be reopened" with test_tabs {
  play(() => {
    Storm { astrid, id, .. } = with_late_paperwork()
    tab = astrid.open_tab("/losses/{id.skipper_id}/1")
    for (verb, status, totals) in [("Drop", "Dropped", 2), ("Reopen", "Open, 2 to discuss", 3)] {
      tab.click(verb)
      tab.type("Why", "My mistake")
      tab.click("{verb} the loss")
      expect tab.is_visible(status) and tab.count(css(".amount")) == totals
    }
  })
}

test "a dialog that was left open can't undo what another assessor has since done" with test_tabs {
  play(() => {
    Storm { astrid, id, .. } = with_late_paperwork()
    for lot in [crab_pots, late_plotter] { answer(astrid, id, lot, true) }
    (tab, other_tab) = (
      astrid.open_tab("/losses/{id.skipper_id}/1"),
      invited("bjorn", :assessor).0.open_tab("/losses/{id.skipper_id}/1"),
    )
    tab.click("Close with 4\u{a0}000\u{a0}kr due")
    tab.click("Reopen")
    tab.type("Why", "One more receipt")

    other_tab.reload()
    for verb in ["Reopen", "Drop"] {
      other_tab.click(verb)
      other_tab.type("Why", "It was another boat")
      other_tab.click("{verb} the loss")
    }

    expect becomes_true(15s, () => tab.has_text(css(".discussion"), "Dropped the loss"))
    tab.click("Reopen the loss")
    expect standing(astrid, id).status is :dropped
      and tab.has_text(css("body"), "has changed since")

    // She has now been told, so her second press counts.
    tab.click("Reopen the loss")
    expect standing(astrid, id).status is :open
  })
}

test "a closing that's delayed doesn't undo a reopening" with test_tabs {
  play(() => {
    Storm { astrid, id, .. } = with_late_paperwork()
    for lot in [crab_pots, late_plotter] { answer(astrid, id, lot, true) }
    (tab, other_tab) = (
      astrid.open_tab("/losses/{id.skipper_id}/1"),
      invited("bjorn", :assessor).0.open_tab("/losses/{id.skipper_id}/1"),
    )
    tab.set_network(:offline)
    tab.click("Close with 4\u{a0}000\u{a0}kr due")

    for button in ["Close with 4\u{a0}000\u{a0}kr due", "Reopen"] { other_tab.click(button) }
    other_tab.type("Why", "The receipt is forged")
    other_tab.click("Reopen the loss")
    tab.set_network(:ok)
    wait(30s)
    expect standing(astrid, id).status is :open and tab.has_text(css("body"), "changed")
  })
}
