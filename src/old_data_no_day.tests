// A reduction that was set before settings had a day. test/set_earlier is a data folder that the
// release before them wrote, so never make it again. It ran `before_the_storm` in a scene, and then
// set pots to 15% at 14:00 on 5 March.
import test_tabs
import server/scenarios { move_clock }
import ./cases { LossId }
import ./karis_loss { Storm }
import ./main { play_on }
import ./scenes { id_of, shown, signed_in }

with scenarios, test_tabs

const state_0: [u8] = embed "../test/set_earlier/state.0"
const state_1: [u8] = embed "../test/set_earlier/state.1"
const state_repeats: [u8] = embed "../test/set_earlier/state.repeats"

const saved_files: [(Str, [u8])] = [
  ("data/state.0", state_0),
  ("data/state.1", state_1),
  ("data/state.repeats", state_repeats),
]

test "a setting that was saved earlier starts at its stamp" {
  play_on(saved_files, () => {
    move_clock(24h * 5)
    (kari, astrid, admin) = (signed_in("kari"), signed_in("astrid"), signed_in("admin"))
    storm = Storm {
      kari,
      astrid,
      admin,
      id: LossId { skipper_id: id_of(admin, "kari"), number: 1 },
    }

    expect shown(kari.open_tab("/reduction"), ".settings small")
      == ["From 5 Mar 2027 at 14:00. Set 5 Mar 2027 at 14:00 by Admin"]
    (clock, total) = each(("15:00", 21_000), ("13:00", 24_000), ("", 24_000))
    expect storm.declared("2027-03-05", clock: clock) == total
    expect storm.loss().settlement?.deductible == 2_000
  })
}
