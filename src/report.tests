import test_tabs { css }
import server/scenarios { move_clock }
import ./entering
import ./karis_loss { Storm, catch_up_on_paperwork, morning_after }
import ./main { play }
import ./samples {
  boat, crab_pots, enter, havorn, havorn_and_pots, havorn_number, load, loss_on, pots,
}
import ./scenes { shown }

with scenarios

test "the assessor picks a boat and a day, and sees the late entries apart" with test_tabs {
  play(() => {
    Storm { kari, astrid, .. } = morning_after(aboard: 40)
    catch_up_on_paperwork(kari)
    kari.send(Server.entering.move_gear(load(crab_pots, 50, havorn, :boathouse, "2027-03-11")))
    tab = astrid.open_tab("/")
    expect shown(tab, "tbody td") == ["Havørn", "N-45-V", "kari kari@example.com", "11 Mar 2027"]
    tab.click("Havørn")
    tab.type("Day of the loss", "2027-03-12")
    tab.click("Rebuild that day")
    expect tab.has_text(css("form"), "That's still in the future.")
    tab.type("Day of the loss", "2027-03-10")
    tab.click("Rebuild that day")

    expect shown(tab, ".amount") == ["16 000 kr", "31 000 kr"]
    expect shown(tab, ".with-late .muted") == ["+15 000 kr, if all of them are right."]
    expect shown(tab, ".manifest td")
      == ["Crab pots", "40", "500 kr", "10 May 2024", "2 years", "80%", "16 000 kr"]
    expect shown(tab, ".sum b") == ["16 000 kr"] and shown(tab, ".legend li") == ["Pots 16 000 kr"]
    expect shown(tab, ".written-off strong") == ["Lost 10 × Crab pots from Havørn"]
    expect shown(tab, ".difference .change") == ["+8 000 kr", "+7 000 kr"]
    expect shown(tab, ".difference dd") == [
      "40 × 500 kr × 80% = 16 000 kr",
      "60 × 500 kr × 80% = 24 000 kr",
      "None aboard",
      "1 × 10 000 kr × 70% = 7 000 kr",
    ]
    expect shown(tab, ".difference .entry-number") == ["4", "6", "5"]
    expect shown(tab, ".difference .dates small")[0] == "1 day after the loss"
    expect shown(tab, ".difference .entry small")[0] == "Happened 9 Mar 2027"
    tab.click("Everything entered since (4)")
    expect shown(tab, ".all-late .entry-number") == ["4", "5", "6", "7"]
  })
}

test "the time of the loss lets in what a skipper entered that morning" with test_tabs {
  play(() => {
    Storm { kari, .. } = morning_after(aboard: 40)
    kari.send(Server.entering.move_gear(load(crab_pots, 15, havorn, :boathouse, "2027-03-11")))
    move_clock(5h)
    tab = kari.open_tab("/")
    tab.click("Look back at Havørn")
    tab.type("Day of the loss", "2027-03-11")
    tab.click("Rebuild that day")
    expect shown(tab, ".amount") == ["16 000 kr", "10 000 kr"]
    expect shown(tab, ".change") == ["−6 000 kr"]
    expect tab.has_text(css(".late"), "since no time was given")

    tab.type("Time, if known", "14:30")
    tab.click("Rebuild that day")
    tab.reload()
    expect shown(tab, ".amount") == ["10 000 kr", "10 000 kr"]
    expect tab.is_visible("Nothing has been entered since.")
  })
}

test "a report says if the boat was renamed since, or hadn't been entered" with test_tabs {
  play(() => {
    Storm { kari, astrid, id, .. } = morning_after(aboard: 40)
    kari.send(Server.entering.correct_boat(havorn_number, boat("Terna"), "Renamed"))
    tab = astrid.open_tab("/boats/{id.skipper_id}/1?day=2027-03-10")
    expect tab.has_text(css(".manifest"), "At the time, this boat was entered as Havørn")
    tab.visit("/boats/{id.skipper_id}/1?day=2027-02-14")
    expect tab.is_visible("The boat itself was entered after the loss.")
    expect shown(tab, ".amount") == ["0 kr", "16 000 kr"]
  })
}

test "a report on a large register lists every line" with test_tabs {
  play(() => {
    Storm { kari, astrid, id, .. } = morning_after(aboard: 40)
    for _ in 0..70 { _ = kari.send(Server.entering.list_gear(pots(havorn))) }
    move_clock(24h)
    tab = astrid.open_tab("/boats/{id.skipper_id}/1?day=2027-03-12")
    expect tab.count(css(".manifest .gear-name")) == 71 and shown(tab, ".sum b") == ["1 696 000 kr"]
  })
}

// Comparing each lot with every other would take minutes, and hold up the list of losses.
test "a report on 200,000 lots is made in time" {
  var entries = havorn_and_pots()
  for at in ["2027-01-05T09:00:00Z", "2027-03-01T09:00:00Z"] {
    for _ in 0..100_000 { enter(edit entries, :gear(pots(havorn)), at) }
  }

  report = Report.of(entries, loss_on("2027-02-14"))
  expect report.declared.size == 100_000 and report.differences.size == 100_000
  expect report.differences.all(it => it.entries.map(line => line.number) == [it.gear])
}
