// Losses that were closed when the limit went by all of a lot's write-offs. test/paid_twice is a
// data folder that such a release wrote in a scene, so never make it again.
//
// Kari and Ola each wrote off 20 pots on 10 March, had that loss closed, and moved the write-off to
// 12 March. She had also written off 20 on 2 March, and so was paid for both losses. His second was
// closed with 0 kr due.
import test_tabs
import server/scenarios { move_clock }
import ./cases { LossId }
import ./figures { Balance }
import ./karis_loss { Storm }
import ./main { play_on }
import ./samples { crab_pots }
import ./scenes { id_of, shown, signed_in }

with scenarios, test_tabs

const state_0: [u8] = embed "../test/paid_twice/state.0"
const state_1: [u8] = embed "../test/paid_twice/state.1"
const state_repeats: [u8] = embed "../test/paid_twice/state.repeats"

const saved_files: [(Str, [u8])] = [
  ("data/state.0", state_0),
  ("data/state.1", state_1),
  ("data/state.repeats", state_repeats),
]

// The skipper's two losses, on the next day.
fn losses_of(name: Str) -> (Storm, Storm) {
  move_clock(24h * 12)
  admin = signed_in("admin")
  id = LossId { skipper_id: id_of(admin, name), number: 1 }
  first = Storm { kari: signed_in(name), astrid: signed_in("astrid"), admin, id }
  (copy first, Storm { ..first, id: LossId { ..id, number: 2 } })
}

test "two losses that were paid for one write-off keep their figures, and the first is marked" {
  play_on(saved_files, () => {
    (first, second) = losses_of("kari")
    for storm in [first, second] {
      expect storm.figures() == ([(20, 8_000)], 6_000)
      expect storm.loss().balance == Balance { due: 6_000, paid: 6_000, left: 0 }
    }

    expect shown(first.tab(first.kari), "header .badge") == ["Closed", "Write-offs changed"]
    expect shown(second.tab(first.kari), "header .badge") == ["Closed"]
    expect shown(first.admin.open_tab("/losses"), ".badges")
      == ["Closed", "Closed", "Closed Write-offs changed", "Closed Write-offs changed"]
  })
}

test "an old line doesn't name a loss that held some of its lot, but cost it nothing" {
  play_on(saved_files, () => {
    (_, second) = losses_of("kari")
    line = second.loss().settlement?.lines.get(crab_pots) else panic("the pots were lost")
    expect line.holders.map(it => it.count) == [20] and line.held_back_by().is_empty()
    expect shown(second.tab(second.kari), ".why").is_empty()
  })
}

test "a loss that was held back under the old limit is marked once the other lets go" {
  play_on(saved_files, () => {
    (first, second) = losses_of("ola")
    first.reopen()
    first.drop()
    expect shown(second.tab(second.kari), ".shortfalls li")
      == ["Crab pots: 20, and not 0. The loss of 10 Mar 2027 no longer holds any back."]
  })
}

test "a line that was held back under the old limit still says why" {
  play_on(saved_files, () => {
    (_, second) = losses_of("ola")
    expect shown(second.tab(second.kari), ".why")
      == ["The loss of 10 Mar 2027 then held 20 of the 20 written off as lost in all."]
    second.reopen()
    second.close()
    expect shown(second.tab(second.kari), ".why") == ["The loss of 10 Mar 2027 then held 20 back."]
  })
}
