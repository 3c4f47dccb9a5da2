import tasks
import test_tabs { css }
import server/scenarios { move_clock, wait }
import ../share/valuing { Percent }
import ./karis_loss { Storm, morning_after }
import ./main { play }
import ./samples { day, loss_on }
import ./scenes { invited, new_skipper, set_pots, set_reduction, shown, signed_in }
import ./schedule { unusable_days }

with scenarios

test "an admin sets the reduction, and a skipper sees what's left each year" with test_tabs {
  play(() => {
    (skipper, office) =
      (new_skipper("kari").open_tab("/reduction"), signed_in("admin").open_tab("/reduction"))
    expect skipper.has_text(css("main"), "These are starting figures.")
    office.type("Nets, % a year", "101")
    office.click("Save")
    expect office.is_visible("Enter a whole percentage from 0 to 100.")
    office.type("Nets, % a year", "12")
    office.type("Never below, %", "25")
    office.click("Save")

    skipper.reload()
    expect skipper.texts(css(".curve.nets .left")).join(" ") == "100 88 76 64 52 40 28 25 25 25 25"
    expect skipper.texts(css(".curve .end"))
      == ["12% a year", "10% a year", "15% a year", "10% a year"]
    second_year = skipper.attribute(css(".curve.nets li:nth-child(3) .bar"), "style")
    expect second_year?.contains("height: 76px") == true
    expect skipper.has_text(css(".settings"), "Set 1 Mar 2027 at 10:00 by Admin")
    expect not skipper.has_text(css("main"), "starting figures") and not skipper.is_visible("Save")
  })
}

test "only an admin sets the reduction, and not over a change that they haven't seen" {
  play(() => {
    setting = Server.reduction.set(
      Seen.of(0),
      Edit.of(starting_rates, Rates { ..starting_rates, pots: 1 }),
      each(none, some(day("2027-04-01"))),
    )
    for other in [new_skipper("kari"), invited("astrid", :assessor).0] {
      expect other.send(setting) fails e and e.kind is :forbidden
    }

    admin = signed_in("admin")
    set_pots(admin, 2)
    expect admin.send(setting) fails e and e.code == "changed_elsewhere"
    expect admin.send(Server.reduction.history()).rates.pots == 2
  })
}

test "saving the starting figures makes them the mutual's own, once" {
  play(() => {
    admin = signed_in("admin")
    for _ in 0..2 {
      set_reduction(admin, starting_rates)
      expect admin.send(Server.reduction.history()).settings.map(it => it.rates) == [starting_rates]
    }
  })
}

test "saving both forms as they start makes a setting of the reduction, and none of the deductible"
    with test_tabs {
  play(() => {
    office = signed_in("admin").open_tab("/reduction")
    office.click("Save")
    expect office.count(css(".settings li")) == 1
    expect not office.has_text(css("main"), "starting figures")

    office.click("Deductible")
    office.click("Save")
    expect office.is_visible("The deductible is set.")
    expect shown(office, ".settings li") == ["0 kr From the start"]
  })
}

test "an admin who is typing one figure is told that another admin has changed another"
    with test_tabs {
  play(() => {
    (admin, (berit, _)) = (signed_in("admin"), invited("berit", :admin))
    office = admin.open_tab("/reduction")
    office.type("Pots, % a year", "15")
    steeper_nets = Rates { ..starting_rates, nets: 25 }
    set_reduction(berit, steeper_nets)

    // The words depend on whether the page has heard of the change by then.
    (pause, beside_nets, refusal) = each(
      (0s, "This changed to “25” while you were editing.", "That didn't go through"),
      (5s, "This changed while you were editing.", "That wasn't saved"),
    )
    wait(pause)
    office.click("Save")
    form = shown(office, "form")[0]
    expect form.starts_with("Nets, % a year {beside_nets} Pots") and form.contains(refusal)
    expect admin.send(Server.reduction.history()).settings.map(it => (it.rates, copy it.author))
      == [(steeper_nets, Text("berit"))]
  })
}

test "a new reduction applies to today's gear, and an earlier day keeps the old one"
    with test_tabs {
  play(() => {
    Storm { kari, admin, id, .. } = morning_after(aboard: 40)
    set_pots(admin, 25)
    tab = kari.open_tab("/")
    expect shown(tab, ".store .amount") == ["10 000 kr", "5 000 kr"]
    tab.visit("/boats/{id.skipper_id}/1?day=2027-03-10")
    expect shown(tab, ".declared .amount") == ["16 000 kr"]
    expect tab.has_text(css(".manifest"), "Nets 20%, pots 10%, electronics 15%")
  })
}

test "a reduction with a day is shown as still to come, and starts by itself" with test_tabs {
  play(() => {
    (skipper, office) =
      (new_skipper("kari").open_tab("/reduction"), signed_in("admin").open_tab("/reduction"))
    office.type("Pots, % a year", "15")
    office.type("Applies from", "2027-03-02")
    office.click("Save")
    expect office.value("Pots, % a year") == "10" and office.value("Applies from") == ""
    wait(5s)
    expect shown(skipper, ".curve.pots .end") == ["10% a year"]
    expect shown(skipper, ".alert")
      == ["These are starting figures. The mutual's own are still to come."]
    expect shown(skipper, ".settings small")
      == ["From 2 Mar 2027 at 00:00. Set 1 Mar 2027 at 10:00 by Admin"]
    expect shown(skipper, ".settings .badge") == ["Still to come"]

    move_clock(14h)
    wait(5s)
    expect shown(skipper, ".curve.pots .end") == ["15% a year"]
    expect skipper.count(css(".alert, .settings .badge")) == 0
    expect office.value("Pots, % a year") == "15"
  })
}

test "a change is called off by saving the form as it starts, with the same day" with test_tabs {
  play(() => {
    admin = signed_in("admin")
    set_pots(admin, 12)
    office = admin.open_tab("/reduction")
    office.type("Pots, % a year", "15")
    for _ in 0..2 {
      office.type("Applies from", "2027-04-01")
      office.click("Save")
    }

    expect admin.send(Server.reduction.history()).settings.map(it => Int(it.rates.pots))
      == [12, 15, 12]
    expect shown(office, ".settings .badge") == ["Still to come", "Replaced"]
  })
}

test "a day that can't be used is refused beside its field, and nothing is saved" with test_tabs {
  play(() => {
    admin = signed_in("admin")
    office = admin.open_tab("/reduction")
    office.type("Pots, % a year", "15")
    for (typed, refusal) in unusable_days {
      office.type("Applies from", typed)
      office.click("Save")
      expect shown(office, "label:has([name=applies_from]) + .field-error") == [refusal]
    }

    expect admin.send(Server.reduction.history()).settings.is_empty()
    office.type("Applies from", "2029-03-01")
    office.click("Save")
    expect admin.send(Server.reduction.history()).settings.map(it => Int(it.rates.pots)) == [15]
  })
}

test "the starting figures can be made the mutual's own while a change is to come" {
  play(() => {
    admin = signed_in("admin")
    set_pots(admin, 15, from: "2027-04-01")
    for _ in 0..2 { set_pots(admin, 10) }
    seen = admin.send(Server.reduction.history())
    expect not seen.are_starting_rates
      and seen.settings.map(it => it.timing.mark) == [none, some(:to_come)]
  })
}

test "of two admins who set the reduction for a day at once, the second is stopped" {
  play(() => {
    admins = [signed_in("admin"), invited("berit", :admin).0]
    settings = [Percent(15), Percent(20)].map(
      pots => Server.reduction.set(
        Seen.of(0),
        Edit.of(starting_rates, Rates { ..starting_rates, pots }),
        day("2027-04-01"),
      )
    )
    simulate(only: [], () => {
      replies = tasks.map_index(2, i => admins[i].post_call(settings[i]))
      expect replies.count(reply => reply.contains("changed_elsewhere")) == 1
      expect admins[0].send(Server.reduction.history()).settings.size == 1
    })
  })
}

test "an admin who is typing when another plans a change is stopped once" with test_tabs {
  play(() => {
    (admin, (berit, _)) = (signed_in("admin"), invited("berit", :admin))
    office = admin.open_tab("/reduction")
    office.type("Pots, % a year", "15")
    office.type("Applies from", "2027-04-01")
    set_pots(berit, 20, from: "2027-04-01")
    wait(5s)
    office.click("Save")
    expect admin.send(Server.reduction.history()).settings.size == 1

    // A setting with a day may repeat the last, so one that's sent again mustn't be saved twice.
    office.set_network(:lost_reply(1))
    office.click("Save")
    wait(1m)
    expect admin.send(Server.reduction.history()).settings.map(it => Int(it.rates.pots)) == [15, 20]
  })
}

test "a loss has the reduction that was set last before it" {
  changes = [1, 2, 3].map(n => RateChange {
    rates: Rates { ..starting_rates, pots: n },
    made_at: Moment.epoch() + 1h * n,
    author_id: "admin",
  })

  expect [0, 1, 2, 3, 4].map(n => Int(for_a_loss(changes, Moment.epoch() + 1h * n).pots))
    == [10, 10, 1, 2, 3]
}

test "a loss at the very start of a setting's day uses it, but not one that's saved just then" {
  (april, rates) = (loss_on("2027-04-01"), starting_rates)
  planned = RateChange {
    rates: Rates { ..rates, pots: 15 },
    made_at: april.cutoff - 24h,
    author_id: "admin",
    applies_from: april.day,
  }

  at_midnight = RateChange {
    rates: Rates { ..rates, pots: 20 },
    made_at: april.cutoff,
    author_id: "admin",
  }

  expect [-1ms, 0ms, 1ms].map(by => Int(for_a_loss([planned, at_midnight], april.cutoff + by).pots))
    == [10, 15, 20]
}
