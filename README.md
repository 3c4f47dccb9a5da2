# Gear Aboard That Day

This is the gear register of a fishing mutual, whose skippers insure one another. Skippers list their nets, pots and electronics, and record moving them between boat and boathouse. After a loss, the mutual's assessor picks the boat and the day. The app rebuilds what was aboard, values it by age, and works out what the mutual owes.

It uses a few words of its own.
- A **lot** is gear that was bought together, such as 60 crab pots.
- An **entry** is one thing that a skipper has recorded, such as a lot or a move. The server stamps it with when it was made. It's never changed, so a mistake takes another entry.
- A **write-off** is an entry which says that some of a lot was lost, sold or scrapped.
- An entry is **declared** if it was made before the loss, and otherwise it's **late**. The **declared total** is the value of what the declared entries had aboard. Nothing that's entered afterward changes it.
- The **agreed total** is the declared total, changed by any late entries that the assessor accepts, or by a count of their own.
- A **settlement** has a line for each lot that's written off as lost from that boat that day. A line pays for no more than was agreed aboard, or than a **ceiling** that the assessor may set. The **amount due** is the lines' sum, less the mutual's deductible.
- Closing a loss fixes its settlement, and an admin then records what's paid. The loss **holds** the gear that it settled, so that another loss doesn't pay for that too.

A loss can show three warnings, none of which changes a figure. The **time warning** says that the loss is timed after its own write-off. The **double-count warning** says that two lots may be the same gear. The **nearby warning** names gear that's written off a few days before or after. A closed loss can also get two **marks**, which say that its write-offs have changed, or that it would now settle more.

[NOTES.md](NOTES.md) has the exact rules, and [AGENTS.md](AGENTS.md) says where things are in the code.

## Try it
You need Stet, and Node 22.15 or later. This command starts the server with an admin, and saves its data in the folder data/.

    ADMIN_EMAIL=admin@example.com ADMIN_PASSWORD=only-for-trying stet run

1. Open http://127.0.0.1:8080, and sign in with that address and password.
2. Under **Deductible**, enter 2000 and press **Save**.
3. Under **People**, invite Kari, at kari@example.com, as a skipper. The server prints her invitation in place of mailing it. Open its link in a private window, choose the password `only-for-kari`, and sign in as her.
4. As Kari, press **Add a boat**, and add Havørn. Then press **List gear**, and list 60 Crab pots, of the kind Pots. They cost 2000 kr each, were bought on 1 January 2015, and are aboard Havørn. At that age each is worth 20% of its price, or 400 kr.
5. Wait a full minute, so that those entries come before the loss. Then press **Move gear** on Havørn, choose **Lost** under **To**, enter 20 pots, and press **Record the move**. Under **Logbook**, note the day and the time at which this write-off was entered.
6. As the admin, pick Havørn under **Fleet**. Enter that day and time, and press **Rebuild that day**. The declared total is **24 000 kr**, for the 60 pots.
7. Press **Record as a loss**, say what happened, and press **Record the loss**. The settlement has 8 000 kr for the 20 pots, so the amount due is **6 000 kr**. Press **Close with 6 000 kr due** to fix it.

In a real mutual, the admin should set the yearly reduction and the deductible on the first day, since a loss keeps those that applied when it happened.

## What's proved, and what's only tested
This command runs the proofs and the tests, which take about half an hour and also need Python 3. The scripts in slow/ have the largest cases, and each says how to run it.

    stet prove --thorough && stet test --thorough --scripts

**These things are proved** of the server, for every input.
- A recorded loss's declared total never changes, whatever is entered later. Nor does that of a day that's only looked up, as long as the server's clock isn't set back.
- No entry, loss, decision, payment or setting is ever changed or removed, and each is stamped by the server.
- Only a skipper writes in their own register. Only assessors and admins record or decide a loss, and never their own. Only an admin records a payment, or sets the reduction or the deductible.
- Gear is counted from the register, and valued by its age. A loss uses the reduction and the deductible that applied when it happened, and its agreed total differs from the declared one only by the assessor's decisions.
- An open loss's settlement has the lines, values and amount due that NOTES.md gives. The list of losses has the same figures as each loss's own screen.
- A loss is closed only when no lot that the assessor is asked about is undecided, and with the amount due that they were shown. That stays until it's reopened, and no payment takes what's paid above it.
- No line settles more than was agreed aboard. If it settles any of a lot, then with any of the skipper's other losses, it has no more than is written off from their own boats on their own days. That goes by the counts at the closing, so the same gear can still be paid for twice, in the ways under Limits.
- The server gives the time warning and the two marks exactly when NOTES.md says. Where a page shows them is only tested.
- What a skipper can look up, by the queries in src/privacy.stet, doesn't depend on anyone else's entries or losses. A request to join always fails.

The proofs don't cover the screens, so "shown" means what the page says that it showed. They trust Stet's store and sign-in, and say nothing of a call that panics or runs out of time. They're also about one release. A declared total is worked out afresh each time, so a release that counted or valued gear differently would change past totals.

**A register is checked on every change.** One is refused if an entry is dated ahead, or a place is short of gear at the end of any day. It's proved that the check lets neither through. The server also checks that entries are numbered with no gaps, which the proofs about totals rest on.

**Everything else is only tested.** That includes these things.
- A fair request is accepted, and an entry or a setting says what was sent.
- An answer on a lot is to the line that the register really has. A lot that was accepted or counted is still asked about if its late entries are withdrawn.
- Norwegian days and times are turned into the right moments. The proofs take those as given.
- The double-count warning and the nearby warning name the right gear, and a line or a mark gives the right reasons.
- A visitor sees nothing, a skipper learns nothing of others by saving something, and only staff manage accounts.
- The screens show the right things, also with several people at once, lost replies and crashes.
- Data from earlier releases still opens with the same figures, and the fullest register can still be read.

## Limits
- **Moves have no time, so counts are checked at each day's end.** A trip out and back on one day can stay in the logbook with more gear than there was, as after a backdated sale. A report's counts are for the day's end too, so if gear moved that day, the assessor has to ask the skipper, and can then give a count.
- **The double-count warning can miss gear that's listed again.** It only pairs a lot that was withdrawn late with one of the same kind that was first listed late. It says nothing if the gear comes back as another kind or as more of an old lot, or if the first lot is reduced, moved ashore or left as it is. It can also name lots that aren't the same.
- **Gear that's listed again as a new lot isn't recognized.** A loss holds counts of a lot. If the skipper lists the same gear again and writes it off, and an assessor agrees that it was aboard, it's settled again.
- **A loss holds a count, and not an entry.** If a paid write-off is moved to another day, and another of that lot takes its place, nothing is held back.
- **Gear that an assessor has refused can be settled on another day.** A loss doesn't hold what its ceiling left out. If the skipper changes that write-off's day, another loss can settle it, and says nothing of the ceiling.
- **A second loss can be paid before the first is paid back.** A loss that's closed again with fewer of a lot lets go of the rest at once, even if money is still to be paid back on it. Another loss can then be settled and paid for that gear.
- **The app knows nothing of what was settled or paid by hand.** A loss that was closed before there were settlements holds no gear. Once it's reopened and closed again, all that's due shows as left to pay, until an admin records the earlier payments.
- **A settlement names write-offs only from the seven days before and after.** One that's further off, or from the boathouse or another boat, is left out of the nearby warning.
- **A loss that's timed too late counts the entries in between as declared.** The time warning comes only if one of them writes gear off as lost from that boat that day, and the loss can still be closed.
- **A price that's corrected after closing doesn't mark the loss,** which is still paid at the agreed price.
- **An assessor can't take a late count without a late price.** Accepting a lot or giving a count uses its latest price, and keeping it uses the declared count.
- **Only a skipper can write gear off.** So nothing can be settled for one who can't sign in, or whose register is full. Nobody can change an account's address.
- **A forgotten trip can't be entered late, once all the gear has moved again.** The skipper first has to correct or withdraw the later move, even though it was right.
- **Two skippers of one name look alike where they're paid.** Only the fleet and People show their addresses. An assessor can also invite an account and close its loss, and no screen says who invited it.
- **A clock that's set back can change a day's declared total,** until its loss is recorded.
- **A setting with a day can undo other changes, and the form doesn't say so.** A reduction has all five figures, and the form starts with those that apply now, so one for a later day has to repeat any change that's to come before it. A setting that calls a change off still starts on its day, and replaces any that was saved in between with no day.
- **A table prints 1,000 lines at a time,** so a longer settlement takes more than one printing.

## Putting it online
Stet's pages are experimental. Keep the server's clock right, since it stamps the entries.

For a hosting service, run `stet release --verify --target x86_64-linux-gnu` and then `stet deploy docker`, which adds a Dockerfile and out/backup. Ship everything in out/, and give it these settings. `stet doc DEPLOY BACKUPS` has the rest.
- HOST=0.0.0.0 serves other machines, and PORT is 8080 by default. HOSTS lists the names that people call it by, separated by commas, such as gear.example.com or a router's nas.lan or nas.fritz.box. The server refuses any other, apart from an address or a local name such as localhost.
- STET_BEHIND_PROXY=https says that a proxy in front of it handles TLS. With no proxy, as on a local network, set it to `none`. Passwords and cookies then travel unencrypted.
- DATA is the folder that it saves in, which has to be on a disk that lasts. After the first start, set DATA_THERE=1, so that it won't start empty if that disk is missing. Back it up with `out/backup --from FOLDER --to NEW_FOLDER`, and never with cp.
- ADMIN_EMAIL and ADMIN_PASSWORD add an admin. Use an address that's yours, since its mail can reset the password. If no admin can sign in, a new address adds another.
- SMTP is the mail relay's HOST:PORT, and SMTP_LOGIN is user:password@HOST if it needs a login. MAIL_FROM is the sender's address, and SITE_URL is where a mail's links lead. Nobody can be invited without them.

## The page's parts
The page uses Stet's look, data table, dialogs, tabs, toasts, avatar and icons. It leaves the combobox, since the fleet's table has a search and shows more of each boat, and a skipper has only a few places to choose from. People, payments, settings and the gear in a warning are short lists in a fixed order, so they aren't tables.
