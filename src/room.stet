// How much one person can add. Nothing is ever removed, and a loss is read whole, with its
// register. So one that outgrew a request's memory could never be shown again, and nor could the
// list of losses. After raising a limit, run test/full_register.py and the scripts in slow/.
import calls
import ../share/words
import ./cases { Step }
import ./register { Entry }
import ./wording

const max_entries = 50_000
const max_megabytes = 5
const max_remarks = 500

pub fn check_register(entries: [Entry]) {
  if entries.size > max_entries or size_in_words(entries) > max_megabytes * 1_000_000 {
    fail calls.invalid(
      "There's no room for that. A register can hold {words.number(max_entries)} entries, and {max_megabytes} MB of text."
    )
  }
}

// A move is saved as numbers, but is shown with the names of its gear and its boats.
fn size_in_words(entries: [Entry]) -> Int {
  wording.describe(entries).sum(line => line.title.size + line.details.size + line.note.size)
}

// Each person has their own allowance, so that a skipper can't use up the assessors'.
pub fn check_another_remark(steps: [Step], author_id: Str) {
  if steps.count(step => step.act is :remark and step.author_id == author_id) >= max_remarks {
    fail calls.invalid("You've made {max_remarks} remarks on this loss, which is the most.")
  }
}
