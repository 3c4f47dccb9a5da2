# Gear Aboard That Day

A fishing mutual's gear register. Skippers list their nets, pots and electronics, and record moving them between boat and boathouse. After a loss, an assessor picks the boat and the day. The app rebuilds what had been declared aboard, values it by age, and shows later entries apart. The assessor can then record the loss, talk the late entries over with the skipper, and accept or decline them for each lot of gear.

    ADMIN_EMAIL=you@example.com ADMIN_PASSWORD=… stet run --watch    # http://127.0.0.1:8081
    stet prove --thorough && stet test --thorough --scripts

It needs Node 22.15 or later, and one test script needs Python 3. It also starts with no settings, but then has no admin. Anyone can join as a skipper, with a code that's mailed to them, and `stet run` prints the mail. The admin sets the yearly reduction, and names assessors under People. Assessors can invite and disable skippers, and admins can demote or disable each other.

An entry made today is never declared for a loss at the start of today. So to try it out, enter some gear, wait a minute, and rebuild today with the time filled in.

[NOTES.md](NOTES.md) has the rules, and the questions that the brief left open.

## What's proved
For every change that the server can make:
- No entry is ever changed or removed, and nor is a recorded loss or anything said or decided about it.
- Only a skipper writes in their register, and each entry is stamped by the server's clock.
- Only an admin sets the yearly reduction, and each setting is stamped and kept.
- Only an assessor or an admin records or decides a loss, and never in their own register. Each remark and decision has its author's name and a stamp.

About the figures:
- Entries stamped at or after a loss don't change the declared gear or its total, whatever they say. Nor does a reduction that's set after it change which one applies.
- Every entry that's counted as declared was stamped before the loss, and none that was made in time is left out.
- A line is never worth more than was paid for it or less than nothing, and never gains value with age. It's the price less the yearly reduction, down to the floor, to the nearest krone.

About privacy:
- A saved entry, loss or remark can be opened only for its skipper, an assessor or an admin.

## What's only tested
- That the reports hand the whole register to the proved functions, and turn a Norwegian day and time into the right moment.
- Where gear was on a day, which is compared with a plain count on generated histories. Counting its years of age, and picking its kind's rate.
- That a register adds up, with no gear in two places or dated ahead. That's checked on every change.
- The list of late entries, the agreed total, and that a closed loss takes no more decisions.
- That a skipper can't learn of another's register from any reply.
- Every screen, with several people at once, lost replies, stale forms, crashes and a register of 11,000 entries.

The stamps are only as good as the server's clock. If that's set back to before a loss, new entries would count as declared when its day is rebuilt. A loss that has been recorded is safe from that too, which is tested.

## Finding your way
| | |
|-|-|
| src/register.stet, checks.stet | What a list of entries comes to, and which lists are refused |
| src/rebuild.stet, share/valuing.stet | What was aboard, what was declared, and what it's worth |
| src/state.stet, access.stet | What's saved and its rules, and who may see it |
| src/routes.stet | Lists the files that have queries and mutations |
| site/src/app.stet | Lists the screens |

The page uses Stet's look, data table, dialogs, tabs, toasts, avatar and icons. It leaves the combobox, since the fleet's table has a search and shows more of each boat, and a skipper has only a few places to choose from. People is the starter's list.

## Putting it online
Stet's pages are experimental. Keep the server's clock right, since it stamps the entries.

For a hosting service, run `stet release --verify --target x86_64-linux-gnu` and then `stet deploy docker`, which adds a Dockerfile and out/backup. Ship everything in out/, and give it these settings. `stet doc DEPLOY BACKUPS` has the rest.
- HOST=0.0.0.0 serves other machines, and PORT is 8080 by default. HOSTS lists the names that people call it by, separated by commas, such as gear.example.com or a router's nas.lan or nas.fritz.box. The server refuses any other, apart from an address or a local name such as localhost.
- STET_BEHIND_PROXY=https says that a proxy in front of it handles TLS. With no proxy, as on a local network, set it to `none`. Passwords and cookies then travel unencrypted.
- DATA is the folder that it saves in, which has to be on a disk that lasts. After the first start, set DATA_THERE=1, so that it won't start empty if that disk is missing. Back it up with `out/backup --from FOLDER --to NEW_FOLDER`, and never with cp.
- ADMIN_EMAIL and ADMIN_PASSWORD add an admin. Use an address that's yours, since its mail can reset the password. If no admin can sign in, a new address adds another.
- SMTP is the mail relay's HOST:PORT, and SMTP_LOGIN is user:password@HOST if it needs a login. MAIL_FROM is the sender's address, and SITE_URL is where a mail's links lead.
