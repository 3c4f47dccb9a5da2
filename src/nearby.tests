// Write-offs on the days around a loss, which it names but doesn't settle.
import test_tabs { css }
import server/scenarios { move_clock }
import ../share/gear { Gear, Place }
import ./entering
import ./karis_loss { Storm, before_the_storm, that_evening, until_that_evening }
import ./losses
import ./main { play }
import ./samples { boat, crab_pots, day, havorn, load, pots }
import ./scenes { shown }

with scenarios, test_tabs

fn named(storm: Storm) -> List<Text> { shown(storm.tab(storm.kari), ".nearby li") }

// Kari wrote off 10 pots that evening, and 10 more in the morning, for 11 March.
fn next_morning() -> Storm {
  storm = that_evening()
  storm.write_off(10)
  move_clock(12h)
  storm.write_off(10, on: "2027-03-11")
  storm
}

test "the next morning's write-off is named, before and after closing, and changes nothing" {
  play(() => {
    storm = next_morning()
    if each(false, true) { storm.close() }
    expect storm.figures() == ([(10, 4_000)], 2_000)
    for reader in [storm.kari, storm.astrid] {
      tab = storm.tab(reader)
      expect shown(tab, ".settlement .nearby li") == ["10 × Crab pots, on 11 Mar 2027"]
      expect tab.has_text(css(".nearby"), "isn't settled here")
      expect tab.has_text(css(".nearby"), "the skipper can correct its day")
    }
  })
}

test "once its day is corrected, it's settled and no longer named" {
  play(() => {
    storm = next_morning()
    storm.correct_write_off(storm.write_off_on("2027-03-11"), 10)
    expect storm.figures() == ([(20, 8_000)], 6_000)
    expect storm.tab(storm.kari).count(css(".nearby")) == 0
  })
}

test "the nearby write-offs of each lot are named" {
  play(() => {
    storm = before_the_storm()
    ten_nets = Gear { ..pots(havorn), name: "Cod nets", kind: :nets, count: 10 }
    nets = storm.kari.send(Server.entering.list_gear(ten_nets))
    move_clock(until_that_evening)
    storm.write_off(20)
    storm.record()
    move_clock(24h)
    storm.write_off(4, on: "2027-03-11")
    storm.write_off(3, lot: nets, on: "2027-03-11")
    expect storm.figures() == ([(20, 8_000)], 6_000)
    expect named(storm) == ["4 × Crab pots, on 11 Mar 2027", "3 × Cod nets, on 11 Mar 2027"]
  })
}

test "a nearby write-off is printed" {
  play(() => {
    storm = next_morning()
    tab = storm.tab(storm.kari)
    tab.set_printing(true)
    expect tab.is_visible("10 × Crab pots, on 11 Mar 2027")
  })
}

test "each write-off within seven days is named, even if nothing is settled" {
  play(() => {
    storm = that_evening()
    move_clock(24h * 8)
    for date in [18, 17, 2, 3, 17] { storm.write_off(date, on: "2027-03-{date.zero_pad(2)}") }
    expect named(storm) == [
      "17 × Crab pots, on 17 Mar 2027",
      "3 × Crab pots, on 3 Mar 2027",
      "17 × Crab pots, on 17 Mar 2027",
    ]
  })
}

test "only gear that still stands as lost from that boat is named" {
  play(() => {
    storm = that_evening()
    move_clock(24h)
    terna = Place.aboard(storm.kari.send(Server.entering.add_boat(boat("Terna"))))
    lost = storm.write_off(5, on: "2027-03-11")
    for (from, to) in [
      (havorn, Place.sold),
      (havorn, Place.boathouse),
      (Place.boathouse, Place.lost),
      (havorn, terna),
      (terna, Place.lost),
    ] {
      storm.kari.send(Server.entering.move_gear(load(crab_pots, 5, from, to, "2027-03-11")))
    }

    expect named(storm) == ["5 × Crab pots, on 11 Mar 2027"]
    storm.withdraw(each(lost, crab_pots))
    expect named(storm).is_empty()
  })
}

test "a day with a loss of its own on that boat isn't named, until that's dropped" {
  play(() => {
    first = next_morning()
    terna = first.kari.send(Server.entering.add_boat(boat("Terna")))
    skipper_id = first.id.skipper_id
    _ = first.astrid.send(Server.losses.record(skipper_id, terna, day("2027-03-11"), none, "Gale"))
    expect named(first) == ["10 × Crab pots, on 11 Mar 2027"]

    move_clock(12h)
    second = first.record("2027-03-11")
    expect named(first).is_empty() and named(second).is_empty()
    second.close()
    expect named(first).is_empty()
    second.reopen()
    second.drop()
    expect named(first) == ["10 × Crab pots, on 11 Mar 2027"]
  })
}

// ## Generated histories

type Deed = lose | lose_from_terna | scrap | withdraw | record | record_for_terna | drop

// No gear that's lost from the boat within a week of a loss goes unseen. Either a loss on its own
// day has it, or it's named. Nothing else is.
test "whatever is written off or recorded, a loss names just what no loss has" (
  picks: [(u8, u8); 20],
) {
  set_time_limit(2m)
  play(() => {
    storm = that_evening()
    Storm { kari, astrid, id, .. } = storm
    terna = kari.send(Server.entering.add_boat(boat("Terna")))
    spare = kari.send(Server.entering.list_gear(pots(:aboard(terna))))
    move_clock(24h * 10)

    // Havørn's write-offs have their entries and dates, and its other losses their dates.
    var lost = List<(Int, Int)>(), recorded = Map<Int, Storm>(), ternas = Set<Int>()
    for (a, b) in picks {
      (deed, date) = (Deed.all[Int(a) % Deed.all.size], [11, 2, 3, 9, 10, 17, 18][Int(b) % 7])
      on: Text = "2027-03-{date.zero_pad(2)}"
      match deed {
        :lose => lost.push((storm.write_off(1, on: on), date))
        :lose_from_terna =>
          kari.send(Server.entering.move_gear(load(spare, 1, :aboard(terna), :lost, on)))
        :scrap => kari.send(Server.entering.move_gear(load(crab_pots, 1, havorn, :scrapped, on)))
        :withdraw => kari.send(Server.entering.withdraw((lost.pop() else continue).0, "Found"))
        :record => if date != 10 and not recorded.has(date) { recorded[date] = storm.record(on) }
        :record_for_terna => if not ternas.has(date) {
          _ = astrid.send(Server.losses.record(id.skipper_id, terna, day(on), none, "Gale"))
          ternas.add(date)
        }
        :drop => (recorded.swap_remove(date) else continue).drop()
      }

      unseen = lost.filter(it => 3 <= it.1 <= 17 and it.1 != 10 and not recorded.has(it.1))
      found =
        storm.loss().nearby.flat_map(lot => lot.write_offs.map(it => (lot.gear, Int(it.day.day))))
      expect found == unseen.map(it => (crab_pots, it.1))
    }
  })
}
