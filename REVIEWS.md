# Reviews

## 9 January 2027, a second review, of commit d402f45
I looked where the review below didn't, and found no new bug. Its bug is still there: Losses took 11 s with 50 of its skippers. Of the owner's questions, the first two matter most, since each can change what's paid with no warning.

### What I tried
- **In Chromium:** numbers such as 1.000, 500,00 and 2,5, a move of 100 lots, a loss with 10,000 late entries, links between losses with a remark half typed, odd addresses of a boat's day, and double clicks under People. Also Back after signing out, a second skipper on the same browser, and staff who are demoted or disabled with a loss open.
- **Printing to A4:** losses of 30, 300 and 1,100 lines, and one in dark mode. A table that's cut at 1,000 lines says so.
- **Accounts and mail:** odd addresses, inviting twice, a mail relay that's down through a hard kill, an ADMIN_EMAIL that a member has, and a People list of 1,301. Also requests from another site, and two skippers with one idempotency key.
- **The saved data:** cut short, with a bit flipped, with a file missing, reached by a link, replaced while in use, and opened by a second server. After a hard kill, a copy that's cut short starts without its later entries, and only the log says so. With the other damage it won't start, and a replaced folder makes a save fail.
- **Two million entries:** the server starts in 2 s, and Fleet takes 0.5 s. A skipper's saves aren't held up while an admin has a slow Losses open.
- **The scripts in slow/:** both pass, and no call took a second. Run side by side, each took over 50 minutes.
- **Not tried:** Docker and out/backup, since this copy of Stet lacks the tool that writes them.

### For the owner to decide
Each of these follows the rules as they're written, and I saw each happen. Unless it says otherwise, Kari has 60 pots declared aboard that are worth 400 kr each, the deductible is 2 000 kr, and the loss is at 12:00 on 10 March.

1. **A loss can be timed after its own write-off, which makes late entries declared.** At 20:00 Kari corrects the price from 500 kr to 5 000 kr, and at 20:05 she writes off 20 as lost. Recorded at 12:00, the loss has 24 000 kr declared, and the price has to be decided. Recorded at 23:00, it has 240 000 kr declared and 78 000 kr due, with nothing to decide. The write-off's stamp is shown, but nothing points out that it's before the loss. Should there be a warning?
2. **A write-off that's entered the next morning is left out.** The form suggests today. Kari writes off 10 pots that evening, and 10 more in the morning without changing the day. The loss closes with 2 000 kr due, and not 6 000 kr. The other 10 show only inside "Everything entered since", which is folded. Should a settlement name write-offs from that boat on nearby days that no loss has settled?
3. **Gear that an assessor has refused can be settled on another day.** He sets a ceiling of 0 on her 20 pots, as never lost, and closes. She corrects the write-off's day to 12 March, and a loss on that day has 6 000 kr due. The first loss is marked, but the second's settlement mentions neither it nor the ceiling.
4. **A closed loss isn't marked when another lets go of its gear.** Her write-off is moved to 12 March, and that day's loss is closed with 0 kr due, since the first holds the pots. The first is then dropped. The second stays a plain "Closed" with 0 kr due, though reopening it gives 6 000 kr.
5. **Nothing can be settled for a skipper who can't sign in.** Only she can write gear off. If she has died, or has lost both her password and her mailbox, a loss with 24 000 kr declared has 0 kr due. Nobody can change an account's address, or its name once it's in use.
6. **An assessor can't take a late count without a late price.** With 40 declared, she enters 20 more, corrects the price to 5 000 kr, and writes off all 60. Keeping the lot gives 14 000 kr due, and his own count of 60 gives 238 000 kr. No answer gives 60 at the declared price, which would be 22 000 kr.
7. **Two skippers of one name look alike where they're paid.** With two called Ole Hansen, each with a Havørn, only the fleet and People show their addresses. The list of losses, the loss and the payment form don't. An assessor can also invite such an account and close its loss, and no screen says who invited it.

### Smaller things
- A time that's typed without pressing "Rebuild that day" is left out of "Record as a loss", whose dialog names only the day. The loss is saved with no time, and has to be dropped and recorded again.
- A line that's kept as declared has the late name with the declared price. Pots that were corrected to floats at 20 kr are settled as "Floats, 20 × 500 kr".
- The form that withdraws a listing doesn't say that this is final, or that its moves and write-offs go with it.
- If a loading and its write-off both name the wrong boat, neither can be corrected. Each refusal says to correct the other entry first, and not that one has to be withdrawn.
- A printed loss leaves out "Everything entered since", unless that was opened first.

## 9 January 2027, of commit 6fa62a0
I found one bug, which needs a large mutual, and no figure that differs from the rules in NOTES.md. Of the owner's questions, the first matters most, since it pays the same write-off twice.

### What I tried
- **The built server, in Chromium:** half-typed and impossible days, double clicks, reloads and Back in the middle of a form, odd names and counts, the highest price, a phone's screen and the print layout.
- **The built server, by its calls:** eight callers at once on a write-off, a recording, a closing, a payment and a setting, then a hard kill and a restart. Also a visitor, another skipper, an assessor who invites or deletes other people's accounts, full registers, and fleets of up to 200 boats.
- **Scenes:** a form that's open as a planned setting starts, a reply that's lost through a restart, the ticket's eight cases, and the gaps below.
- **Not tried:** the scripts in slow/, and printing more than 1,000 lines.

### Bug
**1. With enough history, staff can't open the list of losses.**
- **Input:** 200 skippers, each with one boat and 100 lots, all of which are moved 100 times over ten years. That's 10,101 entries each, a fifth of a register's limit. Each has 20 recorded losses, which are open. An admin opens Losses.
- **Right answer:** the list, within a few seconds. It has only 4,000 rows, and README.md gives no limit on boats or losses. It's also the only place that shows where money is owed.
- **What it did:** the call got 504 after 30 s, and the screen said "The server can't be reached. Please try again." With 50 such skippers it took 9 s, with 100 it took 17 s, and with 150 it took 23 s. With a tenth of the entries, 2,000 losses took 2 s.

### For the owner to decide
Each of these follows the rules as they're written, and I saw each happen. Unless it says otherwise, Kari has 60 pots aboard that are worth 400 kr each, and the deductible is 2 000 kr.

1. **One write-off can be paid twice, if the lot has another that was never claimed.** Kari writes off 20 pots on 2 March, and no loss is recorded. She writes off 20 more on 10 March, and is paid 6 000 kr. She then corrects that entry's day to 12 March. A loss on 12 March settles the same 20, and pays another 6 000 kr. The first loss is marked, but the second's settlement doesn't mention it. NOTES.md says "No gear is settled twice", but its formula counts the pots of 2 March as still free. Should it? At least, should the second loss name the first?
2. **A price that's corrected after closing doesn't mark the loss.** It's closed with 6 000 kr due, and Kari corrects the price from 500 kr to 50 kr. The list shows a plain "Closed" with 6 000 kr left, and the payment is accepted. The loss's screen shows the late entry, but has no warning beside the payment. Should it be marked, as it is when a write-off changes?
3. **A setting with a day undoes changes that nobody meant it to.** The form gives no warning of either case.
   - The admin sets pots to 15% from 1 April, and then changes only nets, from 1 May. Pots go back to 10% on 1 May, so a loss on 5 May has 24 000 kr declared, and not 21 000 kr.
   - A change for 1 April is called off by saving 10% for that day. On 10 March pots are set to 20% with no day. On 1 April they go back to 10%, so a loss on 2 April has 24 000 kr declared, and not 18 000 kr.
4. **Gear that's listed again is settled again.** After she's paid for 20 pots, Kari lists 20 as a new lot, and writes them off the next day. Another 6 000 kr is due, with nothing to decide, no mark and no warning.
5. **The warning misses gear that comes back as another kind.** After a loss she withdraws the pots, and lists them as other gear. With the first lot kept and the second accepted, the agreed total is 48 000 kr.
6. **A second loss can be paid before the first is paid back,** which the owner has accepted. I had 12 000 kr paid out for 20 pots, with 6 000 kr shown as to be paid back.
7. **A forgotten trip can't be entered late, once all the gear has moved again.** All 60 pots went aboard on 1 March. A trip out on 1 February and back on 3 February is refused, whichever half is entered first. She has to correct or withdraw the move of 1 March, which was right.
8. **A clock that's set back changes a day that's only been looked up.** With 40 pots declared, 10 March had 16 000 kr. After a move of 20 more was entered under a clock that was three days behind, it had 24 000 kr.
9. **A day trip can outlast its gear.** After a backdated sale of 50 pots, the logbook still has 60 going out and back. The assessor's count is rightly limited to 10.
10. **A loss that was paid by hand shows as unpaid** once it's reopened and closed again, and **a full register takes no write-off,** so its skipper can't claim on it.

### Smaller things
- The payment form suggests the browser's day, and not Norway's. Where it's already tomorrow, that day is refused.
- A reload or Back loses the amount that was typed as the deductible. Changing tabs in a correction loses the price that was typed.

### The proofs
I planted two slips in a copy, and every claim was still proved. One saved a decision on whatever line the page sent. The other let a loss close with an accepted line whose late entries had since been withdrawn. The tests fail on that copy, and README.md now says that both rules are only tested.
