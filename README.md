# Borrowed Class Periods

A timetable for an Indian secondary school, in which teachers lend each other periods for as long as the lender can still finish the syllabus before the exams.

- **The principal** invites the teachers, and enters the bells, each class's subjects and weekly periods, the lost days and the exam date.
- **A teacher** says how many periods they still need with each class, and sees when they'll finish. If that's too late, the class's week shows which periods a colleague can spare, and what a loan would do to both finishing dates. The colleague accepts or declines.
- **Everyone** sees which subjects are behind, and any class's week with its loans and lost periods.

## Starting it
It's written in Stet, and needs Node 22.15 or later.

    ADMIN_EMAIL=you@example.com ADMIN_PASSWORD=a-long-password stet run

Open http://127.0.0.1:8080 and sign in with those, as the principal. The first screen lists what to set up. Until a mail relay is set, invitations and other mail are printed by the server. Nobody can join without an invitation, and any principal can demote or disable another.

## What's proved, and what's tested
NOTES.md has the rules. `stet prove` checks the proofs, and `stet test --scripts` runs the tests.

**Proved of every change,** including any that's added later:
- A request is accepted only by the teacher whom the weekly timetable gives that period to.
- A request is never accepted for a period that was already lent. The store's unique index also refuses two acceptances in one change.
- A teacher asks only for their own subject with that class, and never from themselves. A loan's period and teachers never change, only its lender declines it, and only its borrower withdraws it or gives it back.
- Only the principal changes the exam date, the bells, the lost days, the classes, the subjects and the weekly timetable.

**Checked on every change,** which isn't saved if the check fails. It's proved that passing means:
- Whoever has lent a period that's still to come is projected to finish before the exam, and no period that they've lent counts toward that. Finding a subject's other periods, and counting down those that were held, are only tested.
- No teacher has two classes in any period that's still to come. Looking up who teaches a given period is only tested.

It's also proved that the one function that can read a note gives it only to the loan's two teachers.

**Checked on every change, with no proof:** only its teacher changes a subject's count, and a loan is fixed once its period has begun.

**Only tested:** the figures and finishing dates, and that every possible loan is allowed, both against a slow model of random terms; which loans get cancelled; who can see requests and email addresses; mail; and all of the page. test/large_school.py runs 40 classes with 200 loans outstanding, where a change takes up to a fifth of a second.

## Finding your way
- src/state.stet has the saved data and its rules, and src/guarantees.stet what those come to. src/access.stet says who may see and do what.
- src/schedule.stet, projection.stet and lending.stet work out who has a period, when a subject finishes, and whether a loan is possible. Most other files in src/ export what the page calls.
- site/ is the page, and share/ is what both sides use.

The page uses Stet's data table, dialogs, toasts, tabs, menus and comboboxes. The week's grid is a plain table, and not extra/data_table, since its days and periods are fixed axes with nothing to sort, filter or page.

## Putting it online
Stet's pages are experimental, and `stet doc KNOWN.pages` lists their known bugs.

For a hosting service, run `stet release --verify --target x86_64-linux-gnu` and then `stet deploy docker`, which adds a Dockerfile and out/backup. Ship everything in out/, and give it these settings. `stet doc DEPLOY BACKUPS` has the rest.
- HOST=0.0.0.0 serves other machines, and PORT is 8080 by default. HOSTS lists the names that people call it by, separated by commas, such as notes.example.com or a router's nas.lan or nas.fritz.box. The server refuses any other, apart from an address or a local name such as localhost.
- STET_BEHIND_PROXY=https says that a proxy in front of it handles TLS. With no proxy, as on a local network, set it to `none`. Passwords and cookies then travel unencrypted.
- DATA is the folder that it saves in, which has to be on a disk that lasts. After the first start, set DATA_THERE=1, so that it won't start empty if that disk is missing. Back it up with `out/backup --from FOLDER --to NEW_FOLDER`, and never with cp.
- ADMIN_EMAIL and ADMIN_PASSWORD add a principal. Use an address that's yours, since its mail can reset the password. If no principal can sign in, a new address adds another.
- SMTP is the mail relay's HOST:PORT, and SMTP_LOGIN is user:password@HOST if it needs a login. MAIL_FROM is the sender's address, and SITE_URL is where a mail's links lead.
