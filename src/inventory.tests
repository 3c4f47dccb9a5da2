import test_tabs { css }
import server/scenarios { wait }
import ../share/gear { Gear }
import ./entering
import ./main { play }
import ./samples { crab_pots, havorn, load, pots }
import ./scenes { fit_out, new_skipper, shown }

with scenarios

test "a new skipper adds a boat and lists gear aboard it" with test_tabs {
  play(() => {
    tab = new_skipper("kari").open_tab("/")
    expect tab.is_visible("Start with your boat")
    tab.click("Add a boat")
    tab.type("Boat's name", "Havørn")
    tab.type("Registration mark", "N-45-V")
    tab.click("Add boat")

    tab.click("List gear")
    tab.type("What it is", "Plotter")
    tab.type(css("select[name=kind]"), "electronics")
    tab.type("Price each, kr", "0")
    tab.type("Bought on", "2027-03-02")
    tab.type("Where it is", "boat-1")
    tab.click("Add to my gear")
    expect tab.is_visible("Enter whole kroner, from 1 to 100 million.")
    tab.type("Price each, kr", "48000")
    tab.click("Add to my gear")
    expect tab.is_visible("It can't have been there before it was bought.")
    tab.type("Bought on", "2025-03-01")
    tab.click("Add to my gear")

    // Two years at 15% leave 70%.
    expect shown(tab, "tbody td")
      == ["Plotter", "Electronics", "Havørn 1", "1 Mar 2025", "48 000 kr", "33 600 kr"]
    expect shown(tab, ".store .amount") == ["33 600 kr", "0 kr"]
  })
}

test "each place is worth what's in it, and gear that's written off is worth nothing"
    with test_tabs {
  play(() => {
    kari = new_skipper("kari")
    fit_out(kari)
    kari.send(Server.entering.move_gear(load(crab_pots, 10, havorn, :lost, "2027-03-01")))
    nets = Gear { ..pots(havorn), name: "Cod nets", kind: :nets, count: 5, price: 2_000 }
    _ = kari.send(Server.entering.list_gear(nets))
    sold = kari.send(Server.entering.list_gear(Gear { ..nets, name: "Saithe nets" }))
    kari.send(Server.entering.move_gear(load(sold, 5, havorn, :sold, "2027-02-01")))

    // A pot is worth 400 kr after two years, and a net 1 200 kr.
    tab = kari.open_tab("/")
    expect shown(tab, "hgroup p") == ["Worth 26 000 kr today, 1 Mar 2027"]
    expect shown(tab, ".store .amount") == ["18 000 kr", "8 000 kr"]
    expect shown(tab, ".legend li") == ["Nets 6 000 kr", "Pots 12 000 kr", "Pots 8 000 kr"]
    expect shown(tab, ".holdings .badge") == ["Havørn 5", "Havørn 30", "Boathouse 20"]
    expect tab.attribute(css(".kind-bar .nets"), "style")?.contains("flex-grow: 6000") == true
    expect shown(tab, "tbody td:last-child") == ["6 000 kr", "20 000 kr"]
  })
}

test "a skipper loads two lots at once, and then writes some off" with test_tabs {
  play(() => {
    kari = new_skipper("kari")
    fit_out(kari)
    _ = kari.send(Server.entering.list_gear(Gear {
      ..pots(),
      name: "Cod nets",
      kind: :nets,
      count: 5,
    }))

    tab = kari.open_tab("/")
    tab.click("Move gear from Boathouse")
    tab.click("Record the move")
    expect tab.is_visible("Say how many of something were moved.")
    tab.type("How many Crab pots", "7")
    tab.click("All Cod nets")
    tab.click("Record the move")
    expect shown(tab, ".holdings .badge") == ["Havørn 5", "Havørn 47", "Boathouse 13"]

    tab.click("Move gear from Havørn")
    tab.type("To", "lost")
    tab.type("How many Crab pots", "45")
    tab.type("Day it happened", "2027-02-20")
    tab.click("Record the move")
    expect tab.has_text(css("dialog"), "on 20 Feb 2027, Havørn would be 5 short of Crab pots")
    tab.type("Day it happened", "2027-03-01")
    tab.click("Record the move")
    expect shown(tab, ".holdings .badge") == ["Havørn 5", "Havørn 2", "Boathouse 13"]
  })
}

test "a move is made once, whatever the network does" with test_tabs {
  play(() => {
    kari = new_skipper("kari")
    fit_out(kari)
    tab = kari.open_tab("/")
    tab.click("Move gear from Boathouse")
    tab.type("How many Crab pots", "5")
    tab.set_network(each(:lost_request(1), :lost_reply(1), :repeat(5s)))
    tab.click("Record the move")
    wait(45s)
    expect shown(tab, ".holdings .badge") == ["Havørn 45", "Boathouse 15"]
  })
}
