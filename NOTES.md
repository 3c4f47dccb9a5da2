# Notes

## Open questions
1. **Should a day trip that's entered after a decision undo it?** Say that a lot has been decided, and the skipper then enters 20 loaded and 20 landed on the day of the loss. Its count aboard hasn't changed, so it stays decided, though its card now says that it moved. Asking again would catch that, but an assessor's count would then be undecided for a fourth reason, beyond the three below.

## Rules that must always hold
### Who may see and do what
- A **skipper** sees only their own boats, gear, entries and losses. They can't tell what anyone else has.
- Only a skipper writes in their own register. Nobody does it for them, not even an admin.
- An **assessor** reads every register, rebuilds any boat's day, and records and decides losses. They may keep a register too, but nobody records or decides a loss on their own boat.
- An **admin** does all that an assessor does, and alone sets the yearly reduction and gives out roles.
- A visitor who isn't signed in sees nothing.
- Nobody makes an account for themselves. Staff invite people, and the server's settings add the first admin.

### The register
- No entry is ever changed or removed. A mistake is corrected or withdrawn by another entry, which says why.
- Every entry is stamped by the server with when it was made. Nobody chooses their stamp.
- An entry may tell of an earlier day, but never of a later one.
- No gear is in two places at once, and nobody moves more than was there. Moves have no time, so that's checked at each day's end.

### After a loss
- The total declared before a loss never changes because of anything entered afterward, whether that's a backdated entry, a correction, a withdrawal or a new yearly reduction.
- A loss is valued by the reduction that applied when it happened, however much later it's recorded. So the starting figures are never edited.
- Every entry made after the loss is shown, apart from what was declared.
- Gear is never valued above what was paid for it, and never gains value with age.
- A recorded loss, and what has been said and decided about it, is never changed or removed.
- A late entry adds to the agreed total, or takes from it, only when an assessor accepts it, or gives a count of their own.
- An assessor can't give a count above what the skipper had of that lot that day.
- No decision changes a declared total, and no release changes a saved loss's declared or agreed total.

## Other rules that a user would notice
- The sign-in screen says to ask the mutual for an invitation. Accounts from when anyone could join still work.
- The fleet shows each skipper's email address, and marks those who are disabled.
- The app is in English, with kroner. Days and times are Norwegian. A time that the clocks repeat or skip is taken at its earliest.
- An entry made on the day of a loss is late, unless the assessor gives the time of the loss and the entry was made before that.
- Stamps follow the server's clock, even when it's wrong. While it's behind, an entry that's made after a loss can be stamped before it, and then counts as declared, unless that loss has already been recorded.
- The yearly reduction is a percentage of the purchase price for each full year of age, one for each kind of gear, down to a floor. Until an admin sets it, it's 20% for nets, 10% for pots, 15% for electronics and 10% for other gear, with a floor of 20%.
- Gear is listed in lots that were bought together, and part of a lot can be moved. Each skipper has one boathouse and any number of boats, with different names.
- A price may be typed with an ordinary or a no-break space between its thousands, and so may a count when gear is listed, an entry is corrected or an assessor gives one.
- Prices are whole kroner. A line is rounded once, with half a krone going up. Gear bought on 29 February ages on 1 March in other years.
- Gear is aboard on a day if it's there when the day ends, or was written off as lost from that boat that day. Gear that's set in the sea stays with the boat that set it. Gear that was lost, sold or scrapped comes back only by a correction.
- A register can hold 50,000 entries and 5 MB of text, and then takes no more, not even a correction, so the skipper needs a new account. A move has an entry for each lot. One person can make 500 remarks on a loss.
- A late entry has to fit every day since. If it leaves a later move short, that move has to be corrected first.
- Only the latest entry on something can be corrected. A withdrawal is final, and withdrawn gear takes its moves with it. A boat can be withdrawn only when no standing entry puts gear on it, and assessors can still pick it.
- A skipper can rebuild the days of their own boats, and sees the same report as the assessor.
- A day or a time that hasn't come can't be rebuilt.
- A boat has one recorded loss a day. One with the wrong day or time is dropped, and recorded again.
- A lot has to be decided if the late entries change its line. It also has to be, even if it comes out as declared, when a move that was entered or corrected late, and still stands, puts some of it on that boat that day, or takes some off other than as lost. The report then says that it moved that day, and that the count is for the day's end.
- For each such lot, an assessor keeps what was declared, accepts the late entries, or gives a count with a reason. If the skipper then changes the line of a lot that was kept or accepted, it's undecided again, but the decision stands until an assessor makes another.
- A count runs from 0 to what the skipper had of the lot that day, and the screen shows that limit. Going by all entries, it's the lot's count, less what was written off on earlier days. It's 0 if the lot is withdrawn, or listed from a later day.
- A count is valued as all entries describe the lot, by the loss's own reduction, and replaces the lot's declared line in the agreed total. The skipper sees the count, its value and the reason.
- A count stands, but is undecided again, if later entries change the lot's count aboard, change what the agreed count is worth, or put the limit below it. A new name alone doesn't do that.
- While the agreed total counts both a lot that was withdrawn late and another of the same kind that was first listed late, the loss's screen names them and says that they may be the same gear. The loss can still be closed. A lot's kind is the one that the agreed total counts it as, and a dropped loss shows neither that total nor the warning.
- Nobody closes, drops or reopens a loss without having been shown every decision on it, or answers on a lot without having been shown its answers. They're told that it has changed, and can press again.
- A dropped loss takes only remarks until it's reopened.
- A loss can be closed once every lot that has to be decided is. Its agreed total is then fixed until it's reopened, even if it shows a lot as undecided, but remarks can still be added.
- The agreed total is the value of what was aboard, and not of what was lost or is to be paid.
