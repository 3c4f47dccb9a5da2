// The example in README.md, step by step. If this has to change, so does that.
import test_tabs { css, open_tab }
import server/scenarios { checkpoint, wait }
import ./main { play }
import ./scenes { mailed_code, shown, sign_in_by_form }

test "a newcomer gets from a first start to a loss with its amount due" with scenarios, test_tabs {
  play(() => {
    office = open_tab("/")
    sign_in_by_form(office, "admin", "a-password")
    office.click("Deductible")
    office.type("Deductible, kr", "2000")
    office.click("Save")

    since = checkpoint()
    office.click("People")
    office.type("Their name", "Kari")
    office.type("Their email", "kari@example.com")
    office.click("Invite")
    kari = open_tab("/reset#{mailed_code("kari", since)}", browser: "private")
    kari.type("Password", "only-for-kari")
    kari.click("Set password")
    kari.click("Sign in with it")
    sign_in_by_form(kari, "kari", "only-for-kari")

    kari.click("Add a boat")
    kari.type("Boat's name", "Havørn")
    kari.click("Add boat")
    kari.click("List gear")
    kari.type("What it is", "Crab pots")
    kari.type(css("select[name=kind]"), "pots")
    kari.type("How many", "60")
    kari.type("Price each, kr", "2000")
    kari.type("Bought on", "2015-01-01")
    kari.type("Where it is", "boat-1")
    kari.click("Add to my gear")

    wait(1m)
    kari.click("Move gear from Havørn")
    kari.type("To", "lost")
    kari.type("How many Crab pots", "20")
    kari.click("Record the move")
    kari.click("Logbook")
    expect shown(kari, ".stamp")[0] == "1 Mar 2027 at 10:01"

    office.click("Fleet")
    office.click("Havørn")
    office.type("Day of the loss", "2027-03-01")
    office.type("Time, if known", "10:01")
    office.click("Rebuild that day")
    expect shown(office, ".declared .amount") == ["24 000 kr"]

    office.click("Record as a loss")
    office.type("What happened", "A storm")
    office.click("Record the loss")
    expect shown(office, ".settlement dd") == ["8 000 kr", "2 000 kr", "6 000 kr"]
    office.click("Close with 6\u{a0}000\u{a0}kr due")
    expect shown(office, ".badges") == ["Closed"] and office.count(css(".alert")) == 0
  })
}
