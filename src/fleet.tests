import calls
import test_tabs { css }
import server/scenarios { TestClient, anonymous, becomes_true, checkpoint, kill, move_clock, start }
import ../share/gear { Gear, Move }
import ../share/valuing { Rates, starting_rates }
import ./entering
import ./karis_loss { Storm, morning_after }
import ./main { play }
import ./people
import ./reset
import ./samples { boat, day, load, pots }
import ./scenes { fit_out, id_of, mailed_code, new_skipper, set_reduction, shown, signed_in }

with scenarios

fn report_of(reader: TestClient, skipper_id: Str, on: Str = "2027-03-10") -> Report {
  reader.send(Server.fleet.boat_day(skipper_id, 1, day(on), none)).report else panic("it has a day")
}

test "nothing that anyone enters afterward changes what was declared" {
  play(() => {
    Storm { kari, astrid, admin, id } = morning_after(aboard: 40)
    before = report_of(astrid, id.skipper_id)
    expect before.declared_total == 16_000 and before.late.is_empty()

    kari.send(Server.entering.move_gear(load(2, 20, :boathouse, :aboard(1), "2027-03-09")))
    kari.send(Server.entering.correct_gear(2, Gear { ..pots(), price: 900 }, "Found the receipt"))
    kari.send(Server.entering.correct_boat(1, boat("Terna"), "Renamed"))
    generous = Rates { ..starting_rates, pots: 0 }
    set_reduction(admin, generous)
    kill()
    start([])
    after = report_of(astrid, id.skipper_id)
    expect after.declared == before.declared and after.declared_boat == boat("Havørn")
    expect after.total_with_late == 43_200 and after.late.map(line => line.number) == [4, 5, 6]
    expect report_of(kari, id.skipper_id) == after

    // By the next day, all of that has been declared.
    move_clock(24h)
    expect report_of(astrid, id.skipper_id, on: "2027-03-12").declared_total == 54_000
  })
}

test "a boat that's withdrawn with all its gear can still be picked" {
  play(() => {
    Storm { kari, astrid, id, .. } = morning_after(aboard: 40)
    kari.send(Server.entering.correct_boat(1, boat("Terna"), "Renamed"))
    for entry in [2, 4] { kari.send(Server.entering.withdraw(entry, "Never mine")) }
    [listed] = astrid.send(Server.fleet.boats()) else panic("there's one boat")
    expect listed.is_withdrawn and listed.name == "Terna" and listed.former_names == "Havørn"
    report = report_of(astrid, id.skipper_id)
    expect report.declared_total == 16_000 and report.total_with_late == 0
    expect report.differences.map(it => it.entries.map(line => line.number)) == [[5]]
  })
}

test "a correction that moves a loading to after the loss is shown with its gear" {
  play(() => {
    Storm { kari, astrid, id, .. } = morning_after(aboard: 40)
    later = Move { gear: 2, count: 40, from: :boathouse, to: :aboard(1), day: day("2027-03-11") }
    kari.send(Server.entering.correct_move(3, later, "Wrong day"))
    [difference] = report_of(astrid, id.skipper_id).differences else panic("only the pots differ")
    expect difference.with_late is none and difference.entries.map(line => line.number) == [4]
  })
}

test "a write-off is listed as it now stands, and not once it or its gear is withdrawn" {
  play(() => {
    Storm { kari, astrid, id, .. } = morning_after(aboard: 40)
    _ = kari.send(Server.entering.list_gear(pots(:aboard(1))))
    for lot in [2, 2, 4] {
      kari.send(Server.entering.move_gear(load(lot, 5, :aboard(1), :lost, "2027-03-10")))
    }

    expect report_of(astrid, id.skipper_id).lost.map(line => line.number) == [5, 6, 7]

    more = Move { gear: 2, count: 9, from: :aboard(1), to: :lost, day: day("2027-03-10") }
    kari.send(Server.entering.correct_move(5, more, "Counted again"))
    for entry in [6, 4] { kari.send(Server.entering.withdraw(entry, "A mistake")) }
    expect report_of(astrid, id.skipper_id).lost.map(line => line.number) == [8]
  })
}

test "a boat that's only renamed isn't listed as withdrawn" {
  play(() => {
    Storm { kari, astrid, .. } = morning_after(aboard: 40)
    kari.send(Server.entering.correct_boat(1, boat("Terna"), "Renamed"))
    kari.send(Server.entering.correct_boat(4, boat("Skarven"), "Renamed again"))
    [listed] = astrid.send(Server.fleet.boats()) else panic("there's one boat")
    expect not listed.is_withdrawn and listed.former_names == "Havørn, Terna"
  })
}

test "a day or a time that hasn't come can't be picked" {
  play(() => {
    Storm { astrid, id, .. } = morning_after(aboard: 40)
    (date, clock) = each(("2027-03-12", ""), ("2027-03-11", "10:30"), ("9999-12-31", "23:59"))
    picking = Server.fleet.boat_day(id.skipper_id, 1, day(date), time.TimeOfDay.parse(clock))
    expect astrid.send(picking) fails e and e.message.contains("still in the future")
  })
}

test "a skipper can't list the fleet, or rebuild someone else's boat" {
  play(() => {
    Storm { astrid, id, .. } = morning_after(aboard: 40)
    ola = new_skipper("ola")
    expect ola.send(Server.fleet.boats()) fails e and e.kind is :forbidden
    expect report_of(ola, id.skipper_id) fails e and e.kind is :not_found
    expect astrid.send(Server.fleet.boat_day(id.skipper_id, 2, none, none)) fails e
      and e.kind is :not_found
  })
}

test "the fleet tells apart two skippers with the same name and boat" with test_tabs {
  play(() => {
    admin = signed_in("admin")
    for name in ["ole", "stranger"] {
      since = checkpoint()
      admin.send(Server.people.invite("Ole Hansen", "{name}@example.com", :skipper))
      anonymous().send(Server.reset.set_password(mailed_code(name, since), "a-password"))
      fit_out(signed_in(name))
    }

    admin.send(Server.people.set_disabled(id_of(admin, "stranger"), true))
    tab = admin.open_tab("/fleet")
    expect shown(tab, "tbody td:nth-child(3)")
      == ["Ole Hansen ole@example.com", "Ole Hansen Disabled stranger@example.com"]
    tab.type(css("input[type=search]"), "ole@")
    expect becomes_true(5s, () => shown(tab, "tbody small") == ["ole@example.com"])
  })
}

// One skipper could otherwise keep the assessors from picking any boat.
test "a boat that has had 200,000 names is listed in time" {
  var entries = List<Entry>()
  for i in 0..200_000 {
    samples.correct(edit entries, 1, :boat(boat("{i}".pad_start(80, 'x'))))
  }

  [listed] = boats_of(Member { id: "kari", name: "", role: 0 }, "Kari", entries)
    else panic("there's one boat")
  expect listed.former_names.split(',').list().size == 199_999
}
