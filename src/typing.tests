// Numbers can be typed as the app prints them.
import test_tabs { BrowserTab, css }
import server/scenarios { TestClient }
import ./account { joined }
import ./entering { fit_out }
import ./main { play }
import ./inventory

with scenarios, test_tabs

// Sends the form that lists gear, or the one that corrects the pots, with this price.
fn enter_price(tab: BrowserTab, price: Str, is_correction: Bool) {
  if is_correction {
    tab.visit("/logbook")
    tab.click("Correct entry 2")
    tab.type("Why", "Found the receipt")
  } else {
    tab.click("List gear")
    tab.type("What it is", "Plotter")
    tab.type("Bought on", "2025-03-01")
  }

  tab.type("Price each, kr", price)
  tab.click(if is_correction { "Add the correction" } else { "Add to my gear" })
}

fn saved_prices(skipper: TestClient) -> List<Int> {
  skipper.send(Server.inventory.mine()).items.map(item => item.price)
}

test "a price may have either sort of space between its thousands" {
  play(() => {
    kari = joined("kari")
    fit_out(kari)
    (typed, price) = each(
      ("1500", 1_500),
      ("1 500", 1_500),
      ("1\u{a0}500", 1_500),
      ("100 000 000", 100_000_000),
      ("100\u{a0}000\u{a0}000", 100_000_000),
    )
    is_correction = each(false, true)
    enter_price(kari.open_tab("/gear"), typed, is_correction)
    expect saved_prices(kari).last() == price
  })
}

test "a price that's too high, or has a space elsewhere, is refused by its field" {
  play(() => {
    kari = joined("kari")
    fit_out(kari)
    tab = kari.open_tab("/gear")
    enter_price(tab, each("15 00", "100 000 001"), each(false, true))
    expect tab.attribute("Price each, kr", "aria-invalid") == "true"
    expect tab.count(css(".fields .field-error")) == 1 and saved_prices(kari) == [500]
  })
}
