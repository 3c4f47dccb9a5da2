import test_tabs { css }
import server/scenarios { move_clock, wait }
import ./entering
import ./main { play }
import ./people
import ./samples { crab_pots, first_loading, havorn, havorn_number, load }
import ./scenes { fit_out, invited, last_entry, new_skipper, shown, signed_in }

with scenarios

test "the logbook gives the day of each move, and when it was entered by Norway's clock"
    with test_tabs {
  play(() => {
    kari = new_skipper("kari")
    expect kari.open_tab("/logbook").is_visible("There are no entries yet.")
    fit_out(kari)
    move_clock(14h + 30m)
    kari.send(Server.entering.move_gear(load(crab_pots, 3, havorn, :lost, "2027-02-14")))

    tab = kari.open_tab("/")
    tab.click("Crab pots")
    expect shown(tab, ".entry strong") == [
      "Lost 3 × Crab pots from Havørn",
      "Moved 40 × Crab pots from the boathouse to Havørn",
      "Listed 60 × Crab pots in the boathouse",
    ]
    expect shown(tab, "tbody td:nth-child(2)") == ["14 Feb 2027", "1 Feb 2027", "5 Jan 2027"]
    expect shown(tab, ".stamp")[..2] == ["2 Mar 2027 at 00:30", "1 Mar 2027 at 10:00"]
    tab.click("Show every entry")
    expect tab.count(css(".entry")) == 4
  })
}

test "an assessor reads a skipper's logbook, and another skipper can't" with test_tabs {
  play(() => {
    (kari, kari_id) = invited("kari")
    fit_out(kari)
    tab = invited("astrid", :assessor).0.open_tab("/logbook/{kari_id}")
    expect tab.count(css(".entry")) == 3 and not tab.is_visible("Correct entry {first_loading}")
    expect new_skipper("ola").send(Server.logbook.of_skipper(each(kari_id, "nobody"))) fails e
      and e.kind is :not_found
  })
}

test "a skipper corrects a boat, some gear and a move, and the old entries stay" with test_tabs {
  play(() => {
    kari = new_skipper("kari")
    fit_out(kari)
    tab = kari.open_tab("/logbook")
    corrections = [
      (havorn_number, "Registration mark", "N-54-V"),
      (crab_pots, "Price each, kr", "650"),
      (first_loading, "How many", "30"),
    ]
    for (number, field, text) in corrections {
      tab.click("Correct entry {number}")
      tab.type("Why", "A slip")
      tab.click("Add the correction")
      expect tab.is_visible("That's what the entry says already.")
      tab.type(field, text)
      tab.click("Add the correction")
      expect not tab.is_visible("Correct entry {number}")
    }

    expect shown(tab, ".entry:not(.corrected) small")
      == ["How many: 40 → 30", "Price each: 500 kr → 650 kr", "Mark: N-45-V → N-54-V"]
    expect tab.count(css(".entry.corrected")) == 3
    tab.click("My gear")
    expect shown(tab, ".store .amount") == ["15 600 kr", "15 600 kr"]
  })
}

test "withdrawn gear leaves the register with its moves, and stays in the logbook" with test_tabs {
  play(() => {
    kari = new_skipper("kari")
    fit_out(kari)
    tab = kari.open_tab("/logbook")
    tab.click("Correct entry {crab_pots}")
    tab.click("Withdraw it")
    tab.type("Why", "They're my brother's")
    tab.click("Withdraw the entry")
    expect tab.count(css(".entry")) == 4 and shown(tab, "q") == ["They're my brother's"]
    expect shown(tab, "tbody button") == ["Correct"]
      and tab.is_visible("Correct entry {havorn_number}")
    expect kari.send(
      Server.entering.withdraw(each(crab_pots, first_loading, last_entry(kari)), "Again")
    ) fails e and e.kind is :invalid
    tab.click("My gear")
    expect tab.is_visible("Now list your gear")
  })
}

test "a form that was left open can't undo a correction from another device" with test_tabs {
  play(() => {
    kari = new_skipper("kari")
    fit_out(kari)
    tab = kari.open_tab("/logbook")
    tab.click("Correct entry {first_loading}")
    tab.type("How many", "35")
    tab.type("Why", "Miscounted")
    kari.send(Server.entering.withdraw(first_loading, "We never sailed"))
    wait(10s)
    tab.click("Add the correction")
    expect tab.is_visible("Entry 4 has already corrected this one. Look at that first.")
  })
}

test "an assessor who is made a skipper again reads no more" {
  play(() => {
    ((_, kari_id), (astrid, astrid_id)) = (invited("kari"), invited("astrid", :assessor))
    _ = astrid.send(Server.logbook.of_skipper(kari_id))
    signed_in("admin").send(Server.people.set_role(astrid_id, :skipper))
    expect astrid.send(Server.logbook.of_skipper(kari_id)) fails e and e.kind is :not_found
  })
}
