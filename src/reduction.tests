// What only the reduction does. setting.tests has what the deductible does too.
import tasks
import test_tabs { css }
import server/scenarios { wait }
import ./karis_loss { Storm, morning_after }
import ./main { play }
import ./scenes { invited, new_skipper, set_pots, set_reduction, shown, signed_in }

with scenarios

test "an admin sets the reduction, and a skipper sees what's left each year" with test_tabs {
  play(() => {
    (skipper, office) =
      (new_skipper("kari").open_tab("/reduction"), signed_in("admin").open_tab("/reduction"))
    expect skipper.has_text(css("main"), "These are starting figures.")
    office.type("Nets, % a year", "101")
    office.click("Save")
    expect office.is_visible("Enter a whole percentage from 0 to 100.")
    office.type("Nets, % a year", "12")
    office.type("Never below, %", "25")
    office.click("Save")

    skipper.reload()
    expect skipper.texts(css(".curve.nets .left")).join(" ") == "100 88 76 64 52 40 28 25 25 25 25"
    expect skipper.texts(css(".curve .end"))
      == ["12% a year", "10% a year", "15% a year", "10% a year"]
    second_year = skipper.attribute(css(".curve.nets li:nth-child(3) .bar"), "style")
    expect second_year?.contains("height: 76px") == true
    expect skipper.has_text(css(".settings"), "Set 1 Mar 2027 at 10:00 by Admin")
    expect not skipper.has_text(css("main"), "starting figures") and not skipper.is_visible("Save")
  })
}

test "saving the starting figures makes them the mutual's own, once" {
  play(() => {
    admin = signed_in("admin")
    for _ in 0..2 {
      set_reduction(admin, starting_rates)
      expect admin.send(Server.reduction.history()).settings.map(it => it.rates) == [starting_rates]
    }
  })
}

test "saving both forms as they start makes a setting of the reduction, and none of the deductible"
    with test_tabs {
  play(() => {
    office = signed_in("admin").open_tab("/reduction")
    office.click("Save")
    expect office.count(css(".settings li")) == 1
    expect not office.has_text(css("main"), "starting figures")

    office.click("Deductible")
    office.click("Save")
    expect office.is_visible("The deductible is set.")
    expect shown(office, ".settings li") == ["0 kr From the start"]
  })
}

test "an admin who is typing one figure is told that another admin has changed another"
    with test_tabs {
  play(() => {
    (admin, (berit, _)) = (signed_in("admin"), invited("berit", :admin))
    office = admin.open_tab("/reduction")
    office.type("Pots, % a year", "15")
    steeper_nets = Rates { ..starting_rates, nets: 25 }
    set_reduction(berit, steeper_nets)

    // The words depend on whether the page has heard of the change by then.
    (pause, beside_nets, refusal) = each(
      (0s, "This changed to “25” while you were editing.", "That didn't go through"),
      (5s, "This changed while you were editing.", "That wasn't saved"),
    )
    wait(pause)
    office.click("Save")
    form = shown(office, "form")[0]
    expect form.starts_with("Nets, % a year {beside_nets} Pots") and form.contains(refusal)
    expect admin.send(Server.reduction.history()).settings.map(it => (it.rates, copy it.author))
      == [(steeper_nets, Text("berit"))]
  })
}

test "a new reduction applies to today's gear, and an earlier day keeps the old one"
    with test_tabs {
  play(() => {
    Storm { kari, admin, id, .. } = morning_after(aboard: 40)
    set_pots(admin, 25)
    tab = kari.open_tab("/")
    expect shown(tab, ".store .amount") == ["10 000 kr", "5 000 kr"]
    tab.visit("/boats/{id.skipper_id}/1?day=2027-03-10")
    expect shown(tab, ".declared .amount") == ["16 000 kr"]
    expect tab.has_text(css(".manifest"), "Nets 20%, pots 10%, electronics 15%")
  })
}

test "the starting figures can be made the mutual's own while a change is to come" {
  play(() => {
    admin = signed_in("admin")
    set_pots(admin, 15, from: "2027-04-01")
    for _ in 0..2 { set_pots(admin, 10) }
    seen = admin.send(Server.reduction.history())
    expect not seen.are_starting_rates
      and seen.settings.map(it => it.timing.mark) == [none, some(:to_come)]
  })
}

test "a loss has the reduction that was set last before it" {
  changes = [1, 2, 3].map(n => RateChange {
    rates: Rates { ..starting_rates, pots: n },
    made_at: Moment.epoch() + 1h * n,
    author_id: "admin",
  })

  expect [0, 1, 2, 3, 4].map(n => Int(for_a_loss(changes, Moment.epoch() + 1h * n).pots))
    == [10, 10, 1, 2, 3]
}
