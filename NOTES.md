# Notes

README.md explains the words that these use.

## Open questions
None.

## Rules that must always hold
### Who may see and do what
- A visitor who isn't signed in sees nothing. Nobody makes an account for themselves: staff invite people, and the server's settings add the first admin.
- A **skipper** sees only their own boats, gear, entries, losses and payments, and can't tell what anyone else has. Only they write in their register, and not even an admin does it for them.
- An **assessor** reads every register, rebuilds any boat's day, and records and decides losses.
- An **admin** does all that an assessor does. They alone set the yearly reduction and the deductible, give out roles, and record payments and repayments.
- Staff may keep a register too, but nobody records, decides or pays a loss on their own boat.

### What's saved
- No entry, setting, recorded loss, remark, decision, payment or repayment is ever changed or removed. A mistaken entry is corrected or withdrawn by another, which says why.
- Every entry is stamped by the server with when it was made. It may tell of an earlier day, but never of a later one.
- No gear is in two places at once, and nobody moves more than was there, going by each day's end.
- No setting is used before it starts, and none starts before it's saved.

### After a loss
- The declared total never changes because of anything entered or decided afterward. Every entry made after the loss is shown, apart from what was declared.
- A loss uses the reduction and the deductible that applied when it happened, however much later it's recorded. So the starting figures are never edited.
- Gear is never valued above what was paid for it, and never gains value with age.
- The agreed total differs from the declared total only where an assessor accepts late entries or gives a count. No count is above what the skipper had of that lot that day.
- No release changes a saved loss's declared or agreed total.

### Settling and paying
- No gear is settled twice. While a loss holds more of a lot than is written off there, no other settles the difference.
- A loss never settles more than was agreed aboard.
- Closing fixes the settlement that the assessor was shown, and its figures and words then stay until the loss is reopened.
- What's paid is payments less repayments. No payment takes it above what's due, no repayment takes it below 0, and a loss can't be dropped while anything is paid.

## Other rules that a user would notice
### People, days and numbers
- The sign-in screen says to ask the mutual for an invitation. A sign-in lasts 30 days. Assessors can invite and disable skippers, and admins can demote or disable each other. The fleet marks the skippers who are disabled.
- The app is in English, with kroner. Days and times are Norwegian. A time that the clocks repeat or skip is taken at its earliest.
- A price, a deductible, a payment or a ceiling may be typed with an ordinary or a no-break space between its thousands, and so may a count when gear is listed, an entry is corrected or an assessor gives one.

### The register
- Each skipper has one boathouse and any number of boats, with different names. Part of a lot can be moved, and a move has an entry for each lot.
- Gear is aboard on a day if it's there when the day ends, or was written off as lost from that boat that day. Gear that's set in the sea stays with the boat that set it. Gear that's written off comes back only by a correction.
- A late entry has to fit every day since. Only the latest entry on something can be corrected.
- A withdrawal is final, and withdrawn gear takes its moves with it. A boat can be withdrawn only when no entry in force puts gear on it, and assessors can still pick it.
- A register can hold 50,000 entries and 5 MB of text, and then takes no more, not even a correction, so the skipper needs a new account. One person can make 500 remarks on a loss.

### The reduction and the deductible
- The yearly reduction is a percentage of the purchase price for each full year of age, one for each kind of gear, down to a floor. It starts at 20% for nets, 10% for pots, 15% for electronics and 10% for other gear, with a floor of 20%.
- Prices are whole kroner. A line is rounded once, with half a krone going up. Gear bought on 29 February ages on 1 March in other years.
- The deductible is whole kroner from 0 to 100 million, and starts at 0.
- A setting of either may have a day, "Applies from", which runs from tomorrow to the same date in two years (from 29 February, to 28 February). Any other is refused, with the reason beside the field.
- A setting starts at the beginning of its day, or with no day, when it's saved. So a loss on that day always uses the first sort, and uses the second only if the loss has a later time.
- Of the settings that have started, the one that started last applies, or in a tie the one that was saved last. That goes for a loss, a day that's looked up, and what gear is worth today. Two with no day go by the order of saving, even if the clock was set back.
- A setting with a day is saved even if it repeats today's figures, which is how a change is called off. One with no day isn't, unless it makes the starting reduction the mutual's own.
- Everyone who is signed in sees the figures that apply now, and both histories. Those have the last saved first, with each setting's start, author and stamp. A setting is marked as replaced if a later one has the same start, or overtook it when the clock was set back, and otherwise as still to come until it starts.
- Each form starts with the figures that apply now, also after a save.

### Recording and deciding a loss
- A skipper can rebuild the days of their own boats, and sees the same report as the assessor. A day or a time that hasn't come can't be rebuilt.
- A loss with no time counts as being at the start of its day. An entry that's added after the loss was recorded is late, whatever its stamp.
- A boat has one recorded loss a day. One with the wrong day or time is dropped, and recorded again. A dropped loss takes only remarks until it's reopened, and shows no agreed total, settlement or warning.
- A lot has to be decided if the late entries change its line. It also has to be if a late move, as it now stands, puts some of it on that boat that day, or takes some off other than as lost. The report then says that it moved that day, and that the count is for the day's end.
- For each such lot, an assessor keeps what was declared, accepts the late entries, or gives a count with a reason.
- A count runs from 0 to what the skipper had that day, and the screen shows that limit. Going by all entries, it's the lot's count less what was written off on earlier days, or 0 if the lot is withdrawn or listed from a later day. The count is valued as all entries describe the lot, by the loss's own reduction, and the skipper sees it with its value and the reason.
- A decision stands until an assessor makes another, but its lot can become undecided again. One that was kept or accepted does if its line changes. One that was counted does if its count aboard changes, the agreed count's worth changes, or the limit falls below it. Nothing else has that effect.
- A loss can be closed once every lot that has to be decided is. Its agreed total is then fixed until it's reopened, even if it shows a lot as undecided. It still takes remarks, payments and repayments.
- Nobody acts from a screen that's out of date. They're told that it has changed, and can press again.
  - To close, drop, reopen, pay or repay, they must have been shown every decision, payment and repayment on the loss.
  - To answer on a lot, they must have been shown its answers, and to set a ceiling, its line as it stands.
  - To save a setting, they must have been shown the figures that apply now, and every setting with a day.

### The settlement and payments
- A settlement goes by all entries. With no lines, the screen says that lost gear must be written off first, and the loss can be closed with 0 kr due. The amount due is never below 0.
- A line settles the least of three counts: the number written off less what other losses hold back, but at least 0; the lot's count in the agreed total; and the latest ceiling. It's valued at the lot's price and percentage in the agreed total, and names each of the three that's below the number written off.
- A loss holds the counts that it was closed with until it's closed again or dropped, even while it's reopened. One that's dropped and then reopened holds nothing.
- A loss holds back what it holds of a lot beyond what's now written off from its own boat on its own day. Another's line names each such loss, and all that it holds back, even if that's more than the line has.
- A ceiling runs from 0 to the number written off, and needs a reason, which the skipper sees. It's a decision, so the loss has to be open. No line needs one, and it never becomes undecided. It can be replaced, but not removed.
- A loss that was closed before there were settlements says that it has none. It has no marks or nearby warning, and takes no payment, until it's reopened and closed again.
- A payment or a repayment has whole kroner from 1, a day from the loss's day to today, a reference or a reason, its author and a stamp. A payment needs a closed loss, and may be part or all of what's left. A repayment doesn't need one.
- A loss that's closed below what's paid shows the difference as to be paid back. Nobody owes money on a reopened loss until it's closed again.
- The list of losses has the figures and marks of each loss's own screen: what's paid, and for a closed loss what's due and left. It can be filtered to the closed losses where either side owes money. It opens within 10 seconds for 200 skippers who each have 20 losses, and 100 lots that have been moved 100 times.

### Warnings and marks
- Skipper and staff both see the warnings, on a loss that's open or closed. They're printed, and stop no closing.
- The **time warning** comes if a declared entry writes gear off as lost from that boat that day, even if it has since been corrected or withdrawn. It gives the earliest such stamp. A rebuilt day has it too.
- The **double-count warning** names the lots while the agreed total counts both one that was withdrawn late and another of the same kind that was first listed late. A lot's kind is the one that the agreed total counts it as.
- The **nearby warning** goes by the register as it is now. It gives the gear, count and day of each write-off as lost from that boat in the seven days before or after, unless that day has a loss of its own for the boat that isn't dropped. It says that the gear isn't settled here, and that the skipper can correct its day.
- A closed loss can have either mark or both, and still keeps its figures and takes payments.
  - It's marked **Write-offs changed** while any lot's number written off there that day isn't what it was at the closing.
  - It's marked **Would settle more** while it would settle more of some lot if it were reopened. Its screen gives both counts and says why: more is written off now, or a named loss holds less back.
