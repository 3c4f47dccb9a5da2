import calls
import test_tabs { css }
import server/scenarios { TestClient, anonymous, becomes_true, checkpoint, kill, move_clock, start }
import ../share/gear { Gear, Move }
import ../share/valuing { Rates, starting_rates }
import ./entering
import ./karis_loss { Storm, morning_after }
import ./main { play }
import ./people
import ./reset
import ./samples { boat, crab_pots, day, first_loading, havorn, havorn_number, load, pots }
import ./scenes {
  fit_out, id_of, last_entry, mailed_code, new_skipper, set_reduction, shown, signed_in,
}

with scenarios

fn report_of(reader: TestClient, skipper_id: Str, on: Str = "2027-03-10") -> Report {
  reader.send(Server.fleet.boat_day(skipper_id, havorn_number, day(on), none)).report
    else panic("it has a day")
}

test "nothing that anyone enters afterward changes what was declared" {
  play(() => {
    Storm { kari, astrid, admin, id } = morning_after(aboard: 40)
    before = report_of(astrid, id.skipper_id)
    expect before.declared_total == 16_000 and before.late.is_empty()

    kari.send(Server.entering.move_gear(load(crab_pots, 20, :boathouse, havorn, "2027-03-09")))
    kari.send(
      Server.entering.correct_gear(crab_pots, Gear { ..pots(), price: 900 }, "Found the receipt")
    )
    kari.send(Server.entering.correct_boat(havorn_number, boat("Terna"), "Renamed"))
    generous = Rates { ..starting_rates, pots: 0 }
    set_reduction(admin, generous)
    kill()
    start([])
    after = report_of(astrid, id.skipper_id)
    expect after.declared == before.declared and after.declared_boat == boat("Havørn")
    expect after.total_with_late == 43_200 and after.late.map(line => line.number) == [4, 5, 6]
    expect report_of(kari, id.skipper_id) == after

    // By the next day, all of that has been declared.
    move_clock(24h)
    expect report_of(astrid, id.skipper_id, on: "2027-03-12").declared_total == 54_000
  })
}

test "a boat that's withdrawn with all its gear can still be picked" {
  play(() => {
    Storm { kari, astrid, id, .. } = morning_after(aboard: 40)
    kari.send(Server.entering.correct_boat(havorn_number, boat("Terna"), "Renamed"))
    renaming = last_entry(kari)
    for entry in [crab_pots, renaming] { kari.send(Server.entering.withdraw(entry, "Never mine")) }
    [listed] = astrid.send(Server.fleet.boats()) else panic("there's one boat")
    expect listed.is_withdrawn and listed.name == "Terna" and listed.former_names == "Havørn"
    report = report_of(astrid, id.skipper_id)
    expect report.declared_total == 16_000 and report.total_with_late == 0
    expect report.differences.map(it => it.entries.map(line => line.number)) == [[renaming + 1]]
  })
}

test "a correction that moves a loading to after the loss is shown with its gear" {
  play(() => {
    Storm { kari, astrid, id, .. } = morning_after(aboard: 40)
    later = Move {
      gear: crab_pots,
      count: 40,
      from: :boathouse,
      to: havorn,
      day: day("2027-03-11"),
    }

    kari.send(Server.entering.correct_move(first_loading, later, "Wrong day"))
    [difference] = report_of(astrid, id.skipper_id).differences else panic("only the pots differ")
    expect difference.with_late is none
      and difference.entries.map(line => line.number) == [last_entry(kari)]
  })
}

test "a write-off is listed as it now stands, and not once it or its gear is withdrawn" {
  play(() => {
    storm = morning_after(aboard: 40)
    Storm { kari, astrid, id, .. } = storm
    spare = kari.send(Server.entering.list_gear(pots(havorn)))
    (first, second, third) =
      (storm.write_off(5), storm.write_off(5), storm.write_off(5, lot: spare))
    expect report_of(astrid, id.skipper_id).lost.map(line => line.number) == [first, second, third]

    corrected = storm.correct_write_off(first, 9)
    for entry in [second, spare] { storm.withdraw(entry) }
    expect report_of(astrid, id.skipper_id).lost.map(line => line.number) == [corrected]
  })
}

test "a boat that's only renamed isn't listed as withdrawn" {
  play(() => {
    Storm { kari, astrid, .. } = morning_after(aboard: 40)
    kari.send(Server.entering.correct_boat(havorn_number, boat("Terna"), "Renamed"))
    kari.send(Server.entering.correct_boat(last_entry(kari), boat("Skarven"), "Renamed again"))
    [listed] = astrid.send(Server.fleet.boats()) else panic("there's one boat")
    expect not listed.is_withdrawn and listed.former_names == "Havørn, Terna"
  })
}

test "a day or a time that hasn't come can't be picked" {
  play(() => {
    Storm { astrid, id, .. } = morning_after(aboard: 40)
    (date, clock) = each(("2027-03-12", ""), ("2027-03-11", "10:30"), ("9999-12-31", "23:59"))
    picking =
      Server.fleet.boat_day(id.skipper_id, havorn_number, day(date), time.TimeOfDay.parse(clock))
    expect astrid.send(picking) fails e and e.message.contains("still in the future")
  })
}

test "a skipper can't list the fleet, or rebuild someone else's boat" {
  play(() => {
    Storm { astrid, id, .. } = morning_after(aboard: 40)
    ola = new_skipper("ola")
    expect ola.send(Server.fleet.boats()) fails e and e.kind is :forbidden
    expect report_of(ola, id.skipper_id) fails e and e.kind is :not_found
    expect astrid.send(Server.fleet.boat_day(id.skipper_id, crab_pots, none, none)) fails e
      and e.kind is :not_found
  })
}

test "the fleet tells apart two skippers with the same name and boat" with test_tabs {
  play(() => {
    admin = signed_in("admin")
    for name in ["ole", "stranger"] {
      since = checkpoint()
      admin.send(Server.people.invite("Ole Hansen", "{name}@example.com", :skipper))
      anonymous().send(Server.reset.set_password(mailed_code(name, since), "a-password"))
      fit_out(signed_in(name))
    }

    admin.send(Server.people.set_disabled(id_of(admin, "stranger"), true))
    tab = admin.open_tab("/fleet")
    expect shown(tab, "tbody td:nth-child(3)")
      == ["Ole Hansen ole@example.com", "Ole Hansen Disabled stranger@example.com"]
    tab.type(css("input[type=search]"), "ole@")
    expect becomes_true(5s, () => shown(tab, "tbody small") == ["ole@example.com"])
  })
}

// One skipper could otherwise keep the assessors from picking any boat.
test "a boat that has had 200,000 names is listed in time" {
  var entries = List<Entry>()
  for i in 0..200_000 {
    samples.correct(edit entries, havorn_number, :boat(boat("{i}".pad_start(80, 'x'))))
  }

  [listed] = boats_of(Member { id: "kari", name: "", role: 0 }, "Kari", entries)
    else panic("there's one boat")
  expect listed.former_names.split(',').list().size == 199_999
}
