# Gear Aboard That Day

A fishing mutual's gear register. Skippers list their nets, pots and electronics, and record moving them between boat and boathouse. After a loss, an assessor picks the boat and the day. The app rebuilds what had been declared aboard, values it by age, and shows later entries apart. The assessor can then record the loss, talk the late entries over with the skipper, and for each lot of gear accept them, decline them or give a count of their own. What's written off as lost is then settled, less a deductible, and an admin records what's paid.

    ADMIN_EMAIL=you@example.com ADMIN_PASSWORD=… stet run --watch    # http://127.0.0.1:8081
    stet prove --thorough && stet test --thorough --scripts

It needs Node 22.15 or later, and the test scripts need Python 3. It also starts with no settings, but then has no admin. People join only by invitation, with a link that's mailed to them, and `stet run` prints the mail. A loss keeps the yearly reduction and the deductible that applied when it happened, so the admin should set those on the first day. After that, a setting can be given the day from which it applies, from tomorrow to two years ahead. The admin invites assessors and skippers under People. Assessors can invite and disable skippers, and admins can demote or disable each other.

An entry made today is never declared for a loss at the start of today. So to try it out, enter some gear, wait a minute, and rebuild today with the time filled in.

[NOTES.md](NOTES.md) has the rules, and what's still open.

## Limits
- **Moves have no time, so counts are checked at each day's end.** A trip out and back on one day can stay in the logbook with more gear than there was, as after a backdated sale. A report's counts are for the day's end too, so if gear moved that day, the assessor has to ask the skipper, and can then give a count.
- **The warning can miss gear that's listed again.** It only pairs a lot that was withdrawn late with one of the same kind that was first listed late. It says nothing if the gear comes back as another kind or as more of an old lot, or if the first lot is reduced, moved ashore or left as it is. It can also name lots that aren't the same.
- **Gear that's listed again as a new lot isn't recognized.** A loss holds counts of a lot. If the skipper lists the same gear again and writes it off, and an assessor agrees that it was aboard, it's settled again.
- **A loss holds a count, and not an entry.** If a paid write-off is moved to another day, and another of that lot takes its place, nothing is held back.
- **Gear that an assessor has refused can be settled on another day.** A loss doesn't hold what its ceiling left out. If the skipper changes that write-off's day, another loss can settle it, and says nothing of the ceiling.
- **A second loss can be paid before the first is paid back.** A loss that's closed again with fewer of a lot lets go of the rest at once, even if money is still to be paid back on it. Another loss can then be settled and paid for that gear.
- **The app knows nothing of what was settled or paid by hand.** A loss that was closed before there were settlements holds no gear. Once it's reopened and closed again, all that's due shows as left to pay, until an admin records the earlier payments.
- **A settlement names write-offs only from the seven days before and after.** One that's further off, or from the boathouse or another boat, is left out with no warning.
- **A loss that's timed too late counts the entries in between as declared.** There's a warning only if one of them writes gear off as lost from that boat that day, and the loss can still be closed.
- **A price that's corrected after closing doesn't mark the loss,** which is still paid at the agreed price.
- **An assessor can't take a late count without a late price.** Accepting a lot or giving a count uses its latest price, and keeping it uses the declared count.
- **Only a skipper can write gear off.** So nothing can be settled for one who can't sign in, or whose register is full. Nobody can change an account's address.
- **A forgotten trip can't be entered late, once all the gear has moved again.** The skipper first has to correct or withdraw the later move, even though it was right.
- **Two skippers of one name look alike where they're paid.** Only the fleet and People show their addresses. An assessor can also invite an account and close its loss, and no screen says who invited it.
- **A clock that's set back can change a day's declared total,** until its loss is recorded.
- **A setting with a day can undo other changes, with no warning.** A reduction has all five figures, and the form starts with those that apply now, so one for a later day has to repeat any change that's to come before it. A setting that calls a change off still starts on its day, and replaces any that was saved in between with no day.
- **A table prints 1,000 lines at a time,** so a longer settlement takes more than one printing.

## What's proved
A *lot* is gear that was bought together. An entry is *declared* if it was stamped before the loss, and was there when the loss was recorded. Any other is *late*. A loss with no time counts as being at the start of its day.

**The declared total never changes,** whoever reads it, and however much is entered later.
- Once a loss is recorded, it always has the same declared gear and total, even if the server's clock is set back.
- So does a day that's only looked up, as long as every later entry and reduction is stamped at or after the loss. The stamps are only as good as the server's clock, so keep it right.

**Who can change what.** This holds for every change that the server can make, even one that's added later.
- No entry is ever changed or removed, and nor is a recorded loss, anything said or decided about it, or a payment or a repayment.
- Only a skipper writes in their register. Each entry is stamped by the server's clock, and takes the next number.
- Only an admin sets the yearly reduction or the deductible. Each setting has their name and a stamp, takes the next number, and is never changed or removed. If it has a day, that day hadn't begun when it was saved.
- Only an assessor or an admin records or decides a loss, and never on their own boat. Only they and its skipper can remark on it. Each of those has its author's name and a stamp.
- A recorded loss keeps the moment that it happened, the reduction and the deductible that applied then, and how far the register had got.
- Until it's reopened, a dropped loss takes only remarks, and a closed one only remarks, payments and repayments. None of those changes a closed loss's settlement or its amount due.
- Only an admin records a payment or a repayment, and never on their own loss. Each has its author's name, a stamp, a reference or a reason, and a day from the loss's to today.
- A payment needs a loss that's closed with a settlement, and never takes what's paid above what's due. A repayment is never more than has been paid, and a loss can't be dropped until all of that is paid back.

**The figures** for a boat's day, a loss and the list of losses.
- They're worked out from the skipper's whole register. Every entry is either declared or in the late list, and never both.
- Each lot that was aboard has one line. Its count is for the day's end, and comes from its listing and its moves, each as last corrected. Gear that was lost from the boat that day counts, and gear that was sold or scrapped doesn't.
- A line is worth what was paid, less its kind's reduction for each full year of age, down to the floor, to the nearest krone. It's never worth more than was paid or less than nothing, and never gains value with age.
- No loss uses a reduction or a deductible that was saved after it, or whose day hadn't begun.
- Of the other settings, it uses the one that started last, or in a tie the one that was saved last. If there's none, it uses the starting reduction and a deductible of 0. If the clock was set back, two settings with no day still go by the order of saving.
- The assessor is asked about every lot whose line the late entries change. They're also asked about a lot that a late move, as it now stands, takes on or off the boat that day other than as lost. That lot is marked as having moved.
- The agreed total is the declared total, changed by just the lots whose latest decision was to accept the late entries or to give a count.
- A loss has nothing undecided exactly when each lot that's asked about has a decision that still fits. Accepting or keeping a lot fits until its line changes. An assessor's count fits until the count aboard changes, its worth changes, or the skipper turns out to have had fewer.
- An open loss's settlement has a line for just the lots that are written off as lost from that boat that day. Each settles the least of: that number less what other losses hold back, the count that's agreed aboard, and the assessor's ceiling. Another loss holds back what it holds beyond what's now written off from its own boat on its own day, and the line names each that does, with how many.
- Each of those lines is valued at the price and percentage in the agreed total, and rounded once. The amount due is their sum less the loss's deductible, but at least 0.
- A closed loss has the settlement that its last closing saved. It has one mark exactly when some lot's number written off there that day has changed since, and another exactly when it would settle more of some lot if it were open.
- A report has the warning about its time exactly when a declared entry writes gear off as lost from that boat that day, even one that's since corrected. It gives the earliest such stamp.
- The list has a row for each loss that its reader may see, with the figures and marks of that loss's own screen.
- What's paid is payments less repayments, and what's left is the closed loss's amount due less that.

**Deciding, closing and paying.** This holds for today's actions, but not for one that's added later.
- A decision to accept or keep a lot is saved as it was given, with the line that the assessor was shown. That this line is the one in the register is only tested.
- An assessor's count is saved as it was given, and is from 0 to what the skipper had of that lot that day, going by all entries. It's valued at the lot's last price, by the loss's own reduction, to the nearest krone.
- A loss is closed only once every lot that's asked about is decided, and at the agreed total that was shown. If a lot was accepted or counted and its late entries are then withdrawn, it's still asked about, but that's only tested.
- Closing saves the settlement as it then stands, with the amount due that the assessor was shown.
- No line settles more than was agreed aboard. If it settles any, then together with any of the skipper's other losses, it has no more of that lot than is written off from their own boats on their own days. That goes by a lot's counts at the closing, so the same gear can still be paid for twice, in the ways under Limits.
- A ceiling is saved as it was given, on the line that was shown, and is from 0 to the number written off.
- A payment or a repayment is saved as it was sent.
- A loss is closed, dropped, reopened, paid or repaid only by someone who was shown its present status, agreed total, and number of decisions and payments.
- A loss is recorded, or a dropped one reopened, only if every other for that boat and day has been dropped.
- A setting with a day is saved with that day whenever it's accepted, even if it repeats today's figures.
- A request to join always fails.

**Privacy.**
- A saved entry, loss, remark or payment can be opened only for its skipper, an assessor or an admin.
- Nothing that a skipper can look up depends on anyone else's entries, losses, remarks or payments, and nor does any refusal to show it. That covers the queries in src/privacy.stet, and says nothing of how long they take.

**Where the proofs stop.**
- They cover the server, and not the screens. "Shown" means what the page tells the server that it showed.
- They trust Stet's store and sign-in, and say nothing of a call that panics, or runs out of memory or time.
- They take Norway's days and times from src/norway.stet, which is only tested.
- They're about one release. A declared total is worked out afresh each time, so a release that changed how gear is counted or valued would change past totals too.

## What's checked as it runs
- A register is checked on every change to it. It's proved that the check passes only if no entry is dated ahead, and no place is short of gear at the end of any day. Its other refusals, such as for its size, and that it passes a fair register, are only tested.
- A register's numbers have no gaps, and a loss's last entry is one of them. The proofs about totals rest on that, so a new release also checks the rows that are already saved.
- Only staff set someone else's name, or give a new account the name without which it has no register.

## What's only tested
- That a fair mutation is accepted, and that an entry or a setting says what was sent. Generated histories of a loss, and of two that share a lot, are compared with plain models.
- That a skipper's gear and the two screens have the figures that apply now. Those come from the proved rule, and are compared with a calendar on generated histories.
- A history's starts and marks, and that the forms refuse a day that's over two years ahead.
- Turning a Norwegian day and time into a moment, on every day of twenty years.
- That no other lot has to be decided, and that a count or a ceiling needs a reason.
- That closing is stopped if the lines have changed but the amount due hasn't. That goes by a SHA-256 fingerprint of the settlement.
- Why a line says that its counts differ, why a closed loss would settle more, the list's filter, and what's printed.
- Which write-offs of nearby days a settlement names, against a plain model on generated histories.
- The list's speed. The gate compares it with the fleet's, and slow/many_losses.py times 4,000 losses on two million entries, which take about 3 seconds.
- The warning about gear that may be counted twice, against a plain model on generated histories.
- That a refused request to join sends no mail, the fleet's addresses and marks, and numbers that are typed with spaces.
- That the first release's data still opens with the same totals, and that someone who joined by themselves can still sign in. Also that a loss which was closed before there were settlements keeps its totals, and can be settled, that two which were paid for one write-off keep their figures, and that a reduction from before settings had a day starts at its stamp.
- The words for each entry, which entries are shown beside a difference, the list of gear that was lost, and a skipper's own list of gear.
- That a skipper learns nothing of another's register from a mutation, that a visitor sees nothing, and who may list the fleet or change an account.
- That an answer on a lot is refused from a screen that has missed another answer, or a change to its line.
- That the fullest register, with the most remarks, can still be read. The scripts in slow/ have the cases that are too slow for the gate.
- Every screen, with several people at once, lost replies, stale forms and crashes.

## Finding your way
| | |
|-|-|
| src/register.stet, checks.stet, room.stet | What a list of entries comes to, which lists are refused, and how much they can hold |
| src/rebuild.stet, share/valuing.stet | What was aboard, what was declared, and what it's worth |
| src/reduction.stet, deductible.stet, schedule.stet | The settings, when each starts, and which applies |
| src/report.stet, cases.stet, settling.stet, doubles.stet | What has to be decided, the answers and the agreed total, and the warning |
| src/settlement.stet, paying.stet | What was lost, what's due, and what's paid |
| src/nearby.stet, shortfalls.stet | The write-offs of nearby days, and what a closed loss would settle more of |
| src/losses.stet | A loss's screen and its row in the list, which share their figures |
| src/state.stet, access.stet | What's saved and its rules, and who may see it |
| src/promises.stet, privacy.stet, state_facts.stet | The proofs about totals and privacy, and the words that claims use for saved rows |
| src/routes.stet | Lists the files that have queries and mutations |
| site/src/app.stet | Lists the screens |

The page uses Stet's look, data table, dialogs, tabs, toasts, avatar and icons. It leaves the combobox, since the fleet's table has a search and shows more of each boat, and a skipper has only a few places to choose from. People is the starter's list. A loss's payments and the deductible's history are short lists in the order they were made, like the reduction's, and not tables, and so are the lists in a warning.

## Putting it online
Stet's pages are experimental. Keep the server's clock right, since it stamps the entries.

For a hosting service, run `stet release --verify --target x86_64-linux-gnu` and then `stet deploy docker`, which adds a Dockerfile and out/backup. Ship everything in out/, and give it these settings. `stet doc DEPLOY BACKUPS` has the rest.
- HOST=0.0.0.0 serves other machines, and PORT is 8080 by default. HOSTS lists the names that people call it by, separated by commas, such as gear.example.com or a router's nas.lan or nas.fritz.box. The server refuses any other, apart from an address or a local name such as localhost.
- STET_BEHIND_PROXY=https says that a proxy in front of it handles TLS. With no proxy, as on a local network, set it to `none`. Passwords and cookies then travel unencrypted.
- DATA is the folder that it saves in, which has to be on a disk that lasts. After the first start, set DATA_THERE=1, so that it won't start empty if that disk is missing. Back it up with `out/backup --from FOLDER --to NEW_FOLDER`, and never with cp.
- ADMIN_EMAIL and ADMIN_PASSWORD add an admin. Use an address that's yours, since its mail can reset the password. If no admin can sign in, a new address adds another.
- SMTP is the mail relay's HOST:PORT, and SMTP_LOGIN is user:password@HOST if it needs a login. MAIL_FROM is the sender's address, and SITE_URL is where a mail's links lead. Nobody can be invited without them.
