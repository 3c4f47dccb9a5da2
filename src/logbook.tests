import test_tabs { css }
import server/scenarios { move_clock, wait }
import ./account { joined }
import ./entering { fit_out, load }
import ./inventory { shown }
import ./main { play }
import ./people { invited }

with scenarios

test "the logbook gives the day of each move, and when it was entered by Norway's clock"
    with test_tabs {
  play(() => {
    kari = joined("kari")
    expect kari.open_tab("/logbook").is_visible("There are no entries yet.")
    fit_out(kari)
    move_clock(14h + 30m)
    kari.send(Server.entering.move_gear(load(2, 3, :aboard(1), :lost, "2027-02-14")))

    tab = kari.open_tab("/")
    tab.click("Crab pots")
    expect shown(tab, ".entry strong") == [
      "Lost 3 × Crab pots from Havørn",
      "Moved 40 × Crab pots from the boathouse to Havørn",
      "Listed 60 × Crab pots in the boathouse",
    ]
    expect shown(tab, "tbody td:nth-child(2)") == ["14 Feb 2027", "1 Feb 2027", "5 Jan 2027"]
    expect shown(tab, ".stamp")[..2] == ["2 Mar 2027 at 00:30", "1 Mar 2027 at 10:00"]
    tab.click("Show every entry")
    expect tab.count(css(".entry")) == 4
  })
}

test "an assessor reads a skipper's logbook, and another skipper can't" with test_tabs {
  play(() => {
    (kari, kari_id) = invited("kari")
    fit_out(kari)
    expect invited("astrid", :assessor).0.open_tab("/fleet/{kari_id}").count(css(".entry")) == 3
    expect joined("ola").send(Server.logbook.of_skipper(each(kari_id, "nobody"))) fails e
      and e.kind is :not_found
  })
}
