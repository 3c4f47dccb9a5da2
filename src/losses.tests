import calls
import tasks
import test_tabs { css }
import server/scenarios { becomes_true, kill, move_clock, start }
import ../share/valuing { Rates, starting_rates }
import ./entering
import ./karis_loss { Storm, morning_after }
import ./main { play }
import ./samples { crab_pots, day, havorn, havorn_number, load }
import ./scenes { fit_out, invited, new_skipper, record_loss, set_reduction, shown }

with scenarios

test "a recorded loss keeps its total, even if the server's clock is set back" {
  play(() => {
    storm = morning_after(aboard: 40)
    Storm { kari, astrid, id, .. } = storm
    storm.record(clock: "")
    kill()
    move_clock(-48h)
    start([])
    kari.send(Server.entering.move_gear(load(crab_pots, 20, :boathouse, havorn, "2027-03-09")))
    report = astrid.send(Server.losses.one(id)).report
    expect report.declared_total == 16_000 and report.total_with_late == 24_000
  })
}

test "a loss keeps the reduction of its day, though another was set before it was recorded" {
  play(() => {
    storm = morning_after(aboard: 40)
    Storm { astrid, admin, .. } = storm
    steeper = Rates { ..starting_rates, pots: 25 }
    set_reduction(admin, steeper)
    move_clock(48h)
    (earlier, later) = (storm.record(clock: ""), storm.record("2027-03-12", clock: ""))
    set_reduction(admin, Rates { ..starting_rates, pots: 0 })

    expect earlier.loss().report.rates == starting_rates and later.loss().report.rates == steeper
    expect astrid.send(Server.losses.list()).map(loss => loss.declared_total) == [16_000, 10_000]
  })
}

test "two assessors who record the same loss at once make one case" {
  play(() => {
    Storm { kari, astrid, id, .. } = morning_after(aboard: 40)
    assessors = [astrid, invited("bjorn", :assessor).0]
    recording = Server.losses.record(id.skipper_id, havorn_number, day("2027-03-10"), none, "Storm")
    simulate(only: [], () => {
      replies = tasks.map_index(2, i => assessors[i].post_call(recording))
      expect replies.count(reply => reply.contains("has already been recorded")) == 1
      expect kari.send(Server.losses.list()).size == 1
    })
  })
}

test "two boats can have a loss in the same storm" {
  play(() => {
    Storm { astrid, id, .. } = morning_after(aboard: 40)
    (ola, ola_id) = invited("ola")
    fit_out(ola, "Nordlys")
    for skipper_id in [id.skipper_id, ola_id] {
      expect record_loss(astrid, skipper_id, "2027-03-10").number == 1
    }

    expect astrid.send(Server.losses.list()).size == 2
    expect ola.send(Server.losses.list()).map(loss => copy loss.boat) == ["Nordlys"]
  })
}

test "only an assessor records a loss, and never on their own boat or in the future" {
  play(() => {
    Storm { kari, id, .. } = morning_after(aboard: 40)
    (bjorn, bjorn_id) = invited("bjorn", :assessor)
    fit_out(bjorn)
    expect record_loss(kari, id.skipper_id, "2027-03-10") fails e and e.kind is :forbidden
    expect record_loss(bjorn, bjorn_id, "2027-03-10") fails e
      and e.message.contains("your own boat")
    expect record_loss(bjorn, id.skipper_id, "2027-03-12") fails e and e.kind is :invalid
    expect bjorn.send(
      Server.losses.record(id.skipper_id, crab_pots, day("2027-03-10"), none, "No boat")
    ) fails e and e.kind is :not_found
  })
}

test "a loss is between its skipper and the assessors" {
  play(() => {
    storm = morning_after(aboard: 40)
    Storm { kari, astrid, id, .. } = storm
    storm.record(clock: "")
    ola = new_skipper("ola")
    astrid.send(Server.losses.remark(id, "When did you load them?"))
    kari.send(Server.losses.remark(id, "On Tuesday."))
    expect ola.send(Server.losses.remark(id, "Not so!")) fails e and e.kind is :not_found
    expect ola.send(Server.losses.one(id)) fails e and e.kind is :not_found
    expect ola.send(Server.losses.list()).is_empty()
    expect kari.send(Server.losses.one(id)).steps.map(step => copy step.author)
      == ["astrid", "kari"]
  })
}

test "an assessor records a loss, and talks it over with the skipper" with test_tabs {
  play(() => {
    Storm { kari, astrid, id, .. } = morning_after(aboard: 40)
    address: Text = "/boats/{id.skipper_id}/1?day=2027-03-10&clock=14:30"
    (office, wheelhouse) = (astrid.open_tab(address), kari.open_tab(address))
    expect not wheelhouse.is_visible("Record as a loss")
    wheelhouse.click("Losses")
    expect wheelhouse.is_visible("No losses are recorded")

    office.click("Record as a loss")
    office.type("What happened", "Took a sea off Røst")
    office.click("Record the loss")
    expect office.has_text(css(".declared"), "before 14:30 on 10 Mar 2027")
    office.type("Add a remark", "Is anything missing?")
    office.click("Send")

    expect becomes_true(15s, () => wheelhouse.is_visible("Havørn"))
    expect shown(wheelhouse, "tbody td")[1..]
      == ["10 Mar 2027", "kari", "Open", "16 000 kr", "–", "–", "0 kr", "–"]
    wheelhouse.click("Havørn")
    wheelhouse.type("Add a remark", "Twenty more pots.")
    wheelhouse.click("Send")
    expect becomes_true(
      15s,
      () => shown(office, ".said") == ["Is anything missing?", "Twenty more pots."],
    )
    expect shown(office, ".discussion b") == ["astrid", "kari"]

    office.visit(address)
    office.click("Go to the recorded loss")
    expect office.address() == "/losses/{id.skipper_id}/1"
  })
}
