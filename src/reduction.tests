import test_tabs { css }
import server/scenarios
import ./account { joined, signed_in }
import ./fleet { after_the_storm }
import ./inventory { shown }
import ./main { play }
import ./people { invited }

with scenarios

test "an admin sets the reduction, and a skipper sees what's left each year" with test_tabs {
  play(() => {
    (skipper, office) =
      (joined("kari").open_tab("/reduction"), signed_in("admin").open_tab("/reduction"))
    expect skipper.has_text(css("main"), "These are starting figures.")
    office.type("Nets, % a year", "101")
    office.click("Save")
    expect office.is_visible("Enter a whole percentage from 0 to 100.")
    office.type("Nets, % a year", "12")
    office.type("Never below, %", "25")
    office.click("Save")

    skipper.reload()
    expect skipper.texts(css(".curve.nets .left")).join(" ") == "100 88 76 64 52 40 28 25 25 25 25"
    expect skipper.texts(css(".curve .end"))
      == ["12% a year", "10% a year", "15% a year", "10% a year"]
    second_year = skipper.attribute(css(".curve.nets li:nth-child(3) .bar"), "style")
    expect second_year?.contains("height: 76px") == true
    expect skipper.has_text(css(".settings"), "Set 1 Mar 2027 at 10:00 by Admin")
    expect not skipper.has_text(css("main"), "starting figures") and not skipper.is_visible("Save")
  })
}

test "only an admin sets the reduction, and not over a change that they haven't seen" {
  play(() => {
    setting = Server.reduction.set(Edit.of(starting_rates, Rates { ..starting_rates, pots: 1 }))
    for other in [joined("kari"), invited("astrid", :assessor).0] {
      expect other.send(setting) fails e and e.kind is :forbidden
    }

    admin = signed_in("admin")
    _ = admin.send(Server.reduction.set(Edit.of(starting_rates, Rates {
      ..starting_rates,
      pots: 2,
    })))

    expect admin.send(setting) fails e and e.code == "changed_elsewhere"
    expect admin.send(Server.reduction.history()).rates.pots == 2
  })
}

test "saving the starting figures makes them the mutual's own, once" {
  play(() => {
    admin = signed_in("admin")
    for _ in 0..2 {
      _ = admin.send(Server.reduction.set(Edit.of(starting_rates, starting_rates)))
      expect admin.send(Server.reduction.history()).settings.map(it => it.rates) == [starting_rates]
    }
  })
}

test "a new reduction applies to today's gear, and an earlier day keeps the old one"
    with test_tabs {
  play(() => {
    (kari, kari_id, _) = after_the_storm()
    steeper = Edit.of(starting_rates, Rates { ..starting_rates, pots: 25 })
    _ = signed_in("admin").send(Server.reduction.set(steeper))
    tab = kari.open_tab("/")
    expect shown(tab, ".store .amount") == ["10 000 kr", "5 000 kr"]
    tab.visit("/boats/{kari_id}/1?day=2027-03-03")
    expect shown(tab, ".declared .amount") == ["16 000 kr"]
    expect tab.has_text(css(".manifest"), "Nets 20%, pots 10%, electronics 15%")
  })
}
