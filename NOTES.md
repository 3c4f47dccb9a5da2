# Notes

## Open questions
None.

## Rules that must always hold
### Who may see and do what
- A **skipper** sees only their own boats, gear, entries, losses and payments. They can't tell what anyone else has.
- Only a skipper writes in their own register. Nobody does it for them, not even an admin.
- An **assessor** reads every register, rebuilds any boat's day, and records and decides losses. They may keep a register too, but nobody records or decides a loss on their own boat.
- An **admin** does all that an assessor does, and alone sets the yearly reduction and the deductible, and gives out roles.
- Only an admin records a payment or a repayment, and never on their own loss.
- A visitor who isn't signed in sees nothing.
- Nobody makes an account for themselves. Staff invite people, and the server's settings add the first admin.

### The register
- No entry is ever changed or removed. A mistake is corrected or withdrawn by another entry, which says why.
- Every entry is stamped by the server with when it was made. Nobody chooses their stamp.
- An entry may tell of an earlier day, but never of a later one.
- No gear is in two places at once, and nobody moves more than was there. Moves have no time, so that's checked at each day's end.

### The reduction and the deductible
- No setting is used before it starts, and none starts before it's saved. So none can be given today or an earlier day.
- Only an admin saves a setting, and none is ever changed or removed.

### After a loss
- The total declared before a loss never changes because of anything entered afterward, whether that's a backdated entry, a correction, a withdrawal or a new yearly reduction.
- A loss is valued by the reduction that applied when it happened, however much later it's recorded. So the starting figures are never edited.
- Every entry made after the loss is shown, apart from what was declared.
- Gear is never valued above what was paid for it, and never gains value with age.
- A recorded loss, and what has been said and decided about it, is never changed or removed.
- A late entry adds to the agreed total, or takes from it, only when an assessor accepts it, or gives a count of their own.
- An assessor can't give a count above what the skipper had of that lot that day.
- No decision changes a declared total, and no release changes a saved loss's declared or agreed total.

### Settling and paying
- No gear is settled twice. While a loss holds more of a lot than is written off there, no other settles the difference.
- A loss never settles more than was agreed aboard.
- A loss uses the deductible that applied when it happened.
- Closing fixes the settlement that the assessor was shown, and the amount due then stays fixed until the loss is reopened.
- No payment takes what's paid above what's due, and no repayment takes it below 0. What's paid is payments less repayments.
- No payment or repayment is ever changed or removed, and a loss can't be dropped while anything is paid.
- No settlement, ceiling, deductible or payment changes a declared or agreed total.

## Other rules that a user would notice
- The sign-in screen says to ask the mutual for an invitation. Accounts from when anyone could join still work.
- The fleet shows each skipper's email address, and marks those who are disabled.
- The app is in English, with kroner. Days and times are Norwegian. A time that the clocks repeat or skip is taken at its earliest.
- An entry made on the day of a loss is late, unless the assessor gives the time of the loss and the entry was made before that.
- A rebuilt day, and a loss that's open or closed, warn that the time may be too late if an entry that was made before the loss writes gear off as lost from that boat that day, even if it has since been corrected or withdrawn. The warning gives the earliest such stamp. Skipper and staff both see it, it's printed, and it changes no figure and stops no closing.
- Stamps follow the server's clock, even when it's wrong. While it's behind, an entry that's made after a loss can be stamped before it, and then counts as declared, unless that loss has already been recorded.
- The yearly reduction is a percentage of the purchase price for each full year of age, one for each kind of gear, down to a floor. Until an admin sets it, it's 20% for nets, 10% for pots, 15% for electronics and 10% for other gear, with a floor of 20%.
- A setting of the reduction or the deductible may have a day, "Applies from". It then starts at the beginning of that day, and a loss on that day uses it, with or without a time. With no day it starts when it's saved, so a loss on that day uses it only if the loss has a time, and it was saved before that.
- The day runs from tomorrow to the same date in two years, which from 29 February is 28 February. Any other is refused, with the reason beside the field.
- Of the settings that have started, the one that started last applies, and of two that start together, the one that was saved last. That goes for a loss, a day that's looked up, and what gear is worth today. So a setting with no day doesn't call off one that's still to come.
- Of two settings with no day, the one that was saved later counts as having started later, even if the server's clock was set back between them. The other is then marked as replaced.
- A setting with a day is saved even if it repeats today's figures, which is how a change is called off. One with no day isn't, unless it makes the starting reduction the mutual's own.
- Each screen shows the figures that apply now, and its form starts with those, also after a save. An admin who hasn't been shown those figures, or a setting with a day, is told that it has changed, and can press again.
- Everyone who is signed in sees both histories, with the last saved first, and each setting's start, author and stamp. A setting is marked as replaced if a later one has the same start, and otherwise as still to come until it starts.
- Gear is listed in lots that were bought together, and part of a lot can be moved. Each skipper has one boathouse and any number of boats, with different names.
- A price, a deductible, a payment or a ceiling may be typed with an ordinary or a no-break space between its thousands, and so may a count when gear is listed, an entry is corrected or an assessor gives one.
- Prices are whole kroner. A line is rounded once, with half a krone going up. Gear bought on 29 February ages on 1 March in other years.
- Gear is aboard on a day if it's there when the day ends, or was written off as lost from that boat that day. Gear that's set in the sea stays with the boat that set it. Gear that was lost, sold or scrapped comes back only by a correction.
- A register can hold 50,000 entries and 5 MB of text, and then takes no more, not even a correction, so the skipper needs a new account. A move has an entry for each lot. One person can make 500 remarks on a loss.
- A late entry has to fit every day since. If it leaves a later move short, that move has to be corrected first.
- Only the latest entry on something can be corrected. A withdrawal is final, and withdrawn gear takes its moves with it. A boat can be withdrawn only when no standing entry puts gear on it, and assessors can still pick it.
- A skipper can rebuild the days of their own boats, and sees the same report as the assessor.
- A day or a time that hasn't come can't be rebuilt.
- A boat has one recorded loss a day. One with the wrong day or time is dropped, and recorded again.
- A lot has to be decided if the late entries change its line. It also has to be, even if it comes out as declared, when a move that was entered or corrected late, and still stands, puts some of it on that boat that day, or takes some off other than as lost. The report then says that it moved that day, and that the count is for the day's end.
- For each such lot, an assessor keeps what was declared, accepts the late entries, or gives a count with a reason. If the skipper then changes the line of a lot that was kept or accepted, it's undecided again, but the decision stands until an assessor makes another.
- A day trip that's entered after a lot was decided, and leaves its count aboard the same, doesn't undo the decision.
- A count runs from 0 to what the skipper had of the lot that day, and the screen shows that limit. Going by all entries, it's the lot's count, less what was written off on earlier days. It's 0 if the lot is withdrawn, or listed from a later day.
- A count is valued as all entries describe the lot, by the loss's own reduction, and replaces the lot's declared line in the agreed total. The skipper sees the count, its value and the reason.
- A count stands, but is undecided again, if later entries change the lot's count aboard, change what the agreed count is worth, or put the limit below it. A new name alone doesn't do that.
- While the agreed total counts both a lot that was withdrawn late and another of the same kind that was first listed late, the loss's screen names them and says that they may be the same gear. The loss can still be closed. A lot's kind is the one that the agreed total counts it as, and a dropped loss shows neither that total nor the warning.
- Nobody closes, drops or reopens a loss without having been shown every decision, payment and repayment on it, and nor do they record a payment or a repayment. Nobody answers on a lot without having been shown its answers, or sets a ceiling without having been shown that line as it stands. They're told that it has changed, and can press again.
- A dropped loss takes only remarks until it's reopened, and shows no settlement.
- A loss can be closed once every lot that has to be decided is. Its agreed total is then fixed until it's reopened, even if it shows a lot as undecided, but remarks, payments and repayments can still be added.
- The agreed total is the value of what was aboard. The settlement has a line for each lot that's written off as lost from that boat that day, going by all entries. With no lines, the screen says that lost gear must be written off first, and the loss can be closed with 0 kr due.
- A line settles the least of: the number written off there that day, less what other losses hold back, but at least 0; the lot's count in the agreed total; and the assessor's latest ceiling. It's valued at the lot's price and percentage in the agreed total, and names each limit that's below the number written off.
- Another loss holds back what it holds of the lot beyond what's now written off from its own boat on its own day. The line names each such loss, and all that it holds back, even if that's more than the line has. A line that was closed under the earlier limit keeps its figures and its words.
- A settlement, open or closed, names each standing write-off as lost from that boat in the seven days before or after, unless that day has a loss of its own for the boat that isn't dropped. It gives the gear, count and day, and says that it isn't settled here and that the skipper can correct its day. That goes by the register as it is now. Skipper and staff both see it, it's printed, and it changes no figure and stops no closing.
- A ceiling runs from 0 to the number written off there that day, and needs a reason, which the skipper sees. It's a decision, so the loss has to be open. No line needs one, and it never becomes undecided. It can be replaced, but not removed.
- The amount due is the lines' sum less the deductible, but at least 0.
- The deductible is whole kroner from 0 to 100 million, and starts at 0.
- A loss holds the counts that it was closed with until it's closed again or dropped, even while it's reopened. It lets go of them then, even if money is still to be paid back. One that's dropped and then reopened holds nothing.
- A closed loss is marked, on its screen and in the list, while any lot's number written off there that day isn't what it was at the closing. It keeps its figures, and still takes payments.
- A closed loss is also marked, in both places, while it would settle more of some lot if it were reopened. Its screen gives both counts and says why: more is written off now, or a named loss holds less back. It can have both marks, keeps its figures, and still takes payments.
- A loss that was closed before there were settlements says that it has none. It holds nothing, isn't marked, names no nearby write-offs and takes no payment, until it's reopened and closed again.
- A payment or a repayment has whole kroner from 1, a day from the loss's day to today, a reference or a reason, its author and a stamp. A payment needs a closed loss, and may be part or all of what's left. A repayment doesn't need one.
- A loss that's closed below what's paid shows the difference as to be paid back.
- The list of losses has the figures and marks of each loss's own screen. It opens within 10 seconds for 200 skippers who each have 20 losses, and 100 lots that have been moved 100 times.
- The list shows what's paid, and for a closed loss what's due and left. It can be filtered to the closed losses where either side owes money. Nobody owes money on a reopened loss until it's closed again.
