// Numbers can be typed as the app prints them.
import test_tabs { BrowserTab, css }
import server/scenarios { TestClient, move_clock }
import ../share/gear { Count, Price }
import ../share/words
import ./entering
import ./inventory
import ./losses
import ./main { play }
import ./samples { boat, crab_pots, load }
import ./scenes { fit_out, invited, last_entry, new_skipper, record_loss }

with scenarios, test_tabs

// Sends the form that lists gear, or the one that corrects the pots, with this price.
fn enter_price(tab: BrowserTab, price: Str, is_correction: Bool) {
  if is_correction {
    tab.visit("/logbook")
    tab.click("Correct entry {crab_pots}")
    tab.type("Why", "Found the receipt")
  } else {
    tab.click("List gear")
    tab.type("What it is", "Plotter")
    tab.type("Bought on", "2025-03-01")
  }

  tab.type("Price each, kr", price)
  tab.click(if is_correction { "Add the correction" } else { "Add to my gear" })
}

fn saved_prices(skipper: TestClient) -> List<Int> {
  skipper.send(Server.inventory.mine()).items.map(item => item.price)
}

test "a price may have either sort of space between its thousands" {
  play(() => {
    kari = new_skipper("kari")
    fit_out(kari)
    (typed, price) = each(
      ("1500", 1_500),
      ("1 500", 1_500),
      ("1\u{a0}500", 1_500),
      ("100 000 000", 100_000_000),
      ("100\u{a0}000\u{a0}000", 100_000_000),
    )
    is_correction = each(false, true)
    enter_price(kari.open_tab("/gear"), typed, is_correction)
    expect saved_prices(kari).last() == price
  })
}

test "a price that's too high, or has a space elsewhere, is refused by its field" {
  play(() => {
    kari = new_skipper("kari")
    fit_out(kari)
    tab = kari.open_tab("/gear")
    enter_price(tab, each("15 00", "100 000 001"), each(false, true))
    expect tab.attribute("Price each, kr", "aria-invalid") == "true"
    expect tab.count(css(".fields .field-error")) == 1 and saved_prices(kari) == [500]
  })
}

test "every price and count is taken as the app prints it" (count: Count, price: Price) {
  set_time_limit(2m)
  play(() => {
    (kari, kari_id) = invited("kari")
    _ = kari.send(Server.entering.add_boat(boat("Havørn")))
    tab = kari.open_tab("/gear")
    tab.click("List gear")
    tab.type("What it is", "Floats")
    tab.type("How many", words.number(count))
    tab.type("Price each, kr", words.number(price))
    tab.type("Bought on", "2025-03-01")
    tab.click("Add to my gear")
    expect kari.send(Server.inventory.mine()).items.map(it => (it.count, it.price))
      == [(Int(count), Int(price))]

    floats = last_entry(kari)
    move_clock(72h)
    kari.send(Server.entering.move_gear(load(floats, 1, :boathouse, :sold, "2027-03-03")))
    tab.visit("/logbook")
    tab.click("Correct entry {last_entry(kari)}")
    tab.type("To", "boat-1")
    tab.type("How many", words.number(count))
    tab.type("Why", "The wrong line")
    tab.click("Add the correction")

    astrid = invited("astrid", :assessor).0
    id = record_loss(astrid, kari_id, "2027-03-03")
    office = astrid.open_tab("/losses/{kari_id}/1")
    office.click("Give a count: Floats")
    office.type("How many were aboard", words.number(count))
    office.type("Why", "I asked her")
    office.click("Agree on this count")
    ruling = astrid.send(Server.losses.one(id)).questions.get(floats)?.ruling
    expect ruling?.line?.count == count and ruling?.counted?.count == count
  })
}
