import server/scenarios
import ../share/gear { Place }
import ./checks
import ./karis_loss { Storm, morning_after }
import ./losses
import ./main { play }
import ./samples { crab_pots, enter, havorn, havorn_and_pots, moved }
import ./scenes { seen_by }
import ./settling

// Havørn takes the pots out and brings them back, until the register has this many entries.
fn sailing(size: Int, note: Str) -> List<Entry> {
  var entries = havorn_and_pots(), from = Place.boathouse, to = havorn
  while entries.size < size {
    enter(edit entries, moved(crab_pots, 60, from, to, "2027-02-01"))
    entries[entries.size - 1].note = note
    (from, to) = (to, from)
  }

  entries
}

test "a register holds 50,000 entries, each with a short note" {
  note = "Set on the outer bank, in a fresh breeze"
  checks.check(sailing(50_000, note))
  expect checks.check(sailing(50_001, note)) fails e and e.message.contains("no room")
}

test "a register holds 5 MB of text" {
  note = "x".repeat(1_000)
  checks.check(sailing(4_700, note))
  expect checks.check(sailing(4_800, note)) fails e and e.message.contains("no room")
}

test "a skipper who has made 500 remarks leaves the assessor theirs" with scenarios {
  play(() => {
    storm = morning_after(aboard: 40)
    Storm { kari, astrid, id, .. } = storm
    storm.record(clock: "")
    remarking = Server.losses.remark(id, "And another thing")
    for _ in 0..500 { kari.send(remarking) }
    expect kari.send(remarking) fails e and e.message.contains("500 remarks")
    astrid.send(remarking)
    astrid.send(Server.settling.drop(id, seen_by(astrid, id), "Enough"))
  })
}
