// A loss that was closed before there were settlements. test/closed_earlier is a data folder that
// the release before them wrote, so never make it again. Kari is made up. She had 60 pots declared
// aboard on 9 January 2027, and wrote off 20.
import test_tabs { css }
import server/scenarios { TestClient, anonymous, checkpoint }
import ./figures { Balance }
import ./karis_loss { Storm, payment }
import ./losses
import ./main { play_on }
import ./reset
import ./scenes { mailed_code, set_deductible, shown, signed_in }

with scenarios, test_tabs

const state_0: [u8] = embed "../test/closed_earlier/state.0"
const state_1: [u8] = embed "../test/closed_earlier/state.1"
const state_end: [u8] = embed "../test/closed_earlier/state.end"
const state_repeats: [u8] = embed "../test/closed_earlier/state.repeats"

const saved_files: [(Str, [u8])] = [
  ("data/state.0", state_0),
  ("data/state.1", state_1),
  ("data/state.end", state_end),
  ("data/state.repeats", state_repeats),
]

// No password that a real server saved matches in a scene.
fn with_a_new_password(name: Str) -> TestClient {
  since = checkpoint()
  anonymous().send(Server.reset.send_link("{name}@example.com"))
  anonymous().send(Server.reset.set_password(mailed_code(name, since), "a-password"))
  signed_in(name)
}

test "a loss that was closed earlier has no settlement, until it's reopened and closed again" {
  play_on(saved_files, () => {
    (kari, admin) = (with_a_new_password("kari"), with_a_new_password("admin"))
    storm = Storm { kari, astrid: admin, admin, id: kari.send(Server.losses.list())[0].id }
    tab = storm.tab(admin)
    expect shown(tab, ".amount") == ["24 000 kr", "24 000 kr", "24 000 kr"]
    expect tab.has_text(css(".settlement"), "This loss has no settlement")
    expect shown(tab, ".deed") == ["Closed the loss at 24 000 kr"]
    for marked in [tab, admin.open_tab("/losses")] { expect shown(marked, ".badges") == ["Closed"] }
    expect not tab.is_visible("Record a payment") and not storm.loss().is_outdated
    expect admin.send(payment(storm, 1, on: "2027-03-01")) fails e
      and e.message.contains("no settlement")

    set_deductible(admin, 2_000)
    storm.reopen()
    storm.close()
    admin.send(payment(storm, 3_000, on: "2027-01-09"))
    expect storm.loss().balance == Balance { due: 8_000, paid: 3_000, left: 5_000 }
  })
}
