# Borrowed Class Periods

A timetable for an Indian secondary school, in which teachers lend each other periods for as long as the lender can still finish the syllabus before the exams.

- **The principal** invites the teachers, and enters the bells, each class's subjects and weekly periods, the lost days and the exam date.
- **The principal can add a make-up day** on the Calendar: a Saturday on which the whole school, or some classes, follow another weekday's timetable. Its periods count, and can be lent, like any others. One that would give a teacher two classes at once is refused.
- **A teacher** says how many periods they still need with each class, and sees when they'll finish. If that's too late, the class's week shows which periods a colleague can spare, and what a loan would do to both finishing dates. The colleague accepts or declines.
- **A teacher who is behind can plan a whole catch-up.** The app proposes enough periods, spread over the days and the colleagues, and one step asks for those that are ticked. Each lending subject's periods form a *bundle*, which takes one card, one mail and one answer.
- **Everyone** sees which subjects are behind, and any class's week with its loans and lost periods.

**From the day on which the exams begin, setting the next date starts a new term.** That clears every count, so no subject can lend until its teacher gives a new one, and the page warns of it first. Changing the date before that day keeps the counts. The app can't tell a postponement from a new term, so put exams back before their first day.

**No history of timetables is kept.** Past lost days can't be removed if that would give a teacher another class in a period that they borrowed. The loan says where they were, but their other classes are judged by the present timetable and its present teachers. So after a later change to the other class, a removal can be refused or allowed wrongly.

## Starting it
It's written in Stet, and needs Node 22.15 or later.

    ADMIN_EMAIL=you@example.com ADMIN_PASSWORD=a-long-password stet run

Open http://127.0.0.1:8080 and sign in with those, as the principal. The first screen lists what to set up. Until a mail relay is set, invitations and other mail are printed by the server. Nobody can join without an invitation, and any principal can demote or disable another.

## What's proved, and what's tested
NOTES.md has the rules. `stet prove` checks the proofs, and `stet test --scripts` runs the tests.

**Proved of every change,** including any that's added later:
- Only a period's own teacher can lend it. On a make-up day, that's whoever has it on the weekday that the class follows.
- A request is never accepted for a period that was already lent. The store's unique index also refuses two acceptances in one change.
- A teacher asks only for their own subject, and only from a colleague who teaches that class.
- No request is made or accepted while either of its teachers is disabled.
- A change that accepts or declines one of a bundle's periods leaves none of them waiting. Each of those periods is a loan of its own, so every other rule here covers it.
- A loan's period and teachers never change. Only its lender declines it, only its borrower withdraws it or gives it back, and once it has ended it stays ended.
- Once a period has begun, no request or loan for it is made or changed. No change reopens it, not even a change of bells.
- Only the principal changes the exam date, the bells, the lost days, the make-up days, the classes, the subjects and the weekly timetable.
- Once a make-up day's date has come, it can't be added, changed or removed, except to take off a class that has been removed.
- Only a subject's teacher gives its count. The principal can't alter the number that they gave, except by removing the subject or starting a new term. Within a term, changing the timetable or the exam date doesn't alter which lessons have been counted as taught.
- From the day on which the exams begin, nobody gives a count, and the change that sets the next date leaves none.

**Checked on every change,** which isn't saved if the check fails. It's proved that passing means:
- Whoever has lent a period that's still to come is projected to finish before the exam. Between giving their count and the exam, they have at least that many lessons that aren't lost.
- Nothing is lent on the strength of last term's count. From the first day of the exams, no coming period is on loan, and the next term starts with none.
- No teacher has two classes in any period that's still to come, whether by the timetable, a make-up day or a loan.

Two more rules are checked on every change:
- A loan is cancelled only for a reason that still holds after the change's other cancellations. It's also proved that the code which cancels loans keeps to that.
- By the present timetable, removing lost days gives nobody two classes in a period that has begun. It's also proved that the code which removes them never gives a teacher another class in a period that they borrowed and held, whatever has become of its subject or the weekly period. For a make-up day's other periods, the check is only tested.

**Proved of the figures,** for any saved timetable, make-up days, lost days and loans:
- A subject's lessons are just its own periods that it hasn't lent and those that it has borrowed, less any that are lost. On its class's make-up day, its own periods are that weekday's and not Saturday's. None is missed or counted twice.
- Its count goes down by one for each lesson that has begun since the count was given, up to the exam. A lost lesson isn't taken off, even if the closure was entered later. Removing a past closure takes its lessons off, unless the class's timetable or the exam date has been changed since those days.
- It has just the lessons that are still to come before the exam. If those are enough, it finishes on the day of the last one that it needs. If not, its finishing date is never before the exam.
- A period begins when its bell rings and no sooner, by the bells that are saved at the time. It stays begun as time passes.
- The lending rules allow a request if the period is free to lend, the lender has one to spare and the borrower is free then. It can still be refused as a repeat, or because a teacher is disabled.

**Proved of a plan:** it has no period twice, and none from a disabled teacher. Each is free to lend, and the borrower is free then. The plan by itself asks no subject for more than it can spare. How many periods it has, which ones, and how it allows for requests that are already waiting, are only tested.

**Proved of privacy:** a saved note can be read only for the loan's two teachers. Looking up a teacher's own loans finds nobody else's, and looking up the school's finds only accepted ones. A request, alone or in a plan, is saved only for the teacher whose id the page sent.

**What the proofs leave out:**
- Once a lent period has begun, nothing keeps its lender on time. A later holiday, or the loss of a period that they had borrowed, can still put them behind.
- They don't show that what's saved is what a person entered, or that a reply or the page shows the right answer. REVIEWS.md has one such bug: with no connection, the Timetable can show one class's week under another's name.
- They trust Stet's store and the server's clock. Setting that clock back can reopen a period, and with it an old clash on a make-up day.
- Counts that an earlier release carried into a new term can't be told from fresh ones. They stay until their teachers replace them, or the next term starts.

**Only tested:**
- Which loans are cancelled and in what order, that each call is allowed just when it should be, and the date on which a subject that's behind would finish. src/random_term.tests compares these with a slow model, through random terms with every kind of change to loans, counts, periods, lost days and make-up days, and with teachers being disabled.
- That a plan has just the periods that its rules choose, that it can be sent and then accepted in either order with the dates that it showed, and that a plan or an answer is saved whole or refused just when it should be. The random terms compare those with the model too, with other changes in between.
- That a teacher's week shows just the class that they borrowed, in a period that has begun. The random terms check every teacher's weeks after each step.
- That a loan is Agreed, Held or Lost, and in the school's list, just when it should be. The random terms check that after each step too.
- That a form sends the classes or the teacher that it shows. src/class_picker.tests tries random typing and picking in Chromium.
- That every link in the navigation opens its screen, from every screen.
- That the weeks show and mark a make-up day's periods, which dates and weekdays are refused for one, and the Calendar's tally. The weeks find whose period it is by the same proved function as the counts, the plans and the loans.
- That no group of a class's cancelled loans, such as a swap, could have been kept. The proof only asks that of each loan by itself.
- That no reply gives away a request, a note, an email address or the rest of a lender's plan. Each is tested by playing a scene twice with a different secret.
- That cancelling a thousand requests at once takes little work.
- Teachers who act at once, India's time zone, the warnings before a change, mail, and all of the page. That includes that each table fits a window 1280 pixels wide, with the longest names allowed, and that plans, bundles and make-up days fit a phone.

test/large_school.py runs 40 classes with a year until the exam, and fails if planning, sending or accepting 50 periods takes two seconds. Each takes under a quarter of a second there, and so does adding or removing a make-up day when every Saturday has one. slow/every_class_catches_up.sh has every class catch up, which leaves about 2,800 loans outstanding. A change then takes up to 0.4 seconds, and one that cancels them all takes about four. A change that has to spare a few hundred swaps is far slower, and can be refused (see REVIEWS.md).

## Finding your way
- src/state.stet has the saved data and its rules, and src/guarantees.stet what those come to, in the terms that src/meaning.stet defines. src/access.stet says who may see and do what.
- src/schedule.stet, projection.stet and lending.stet work out who has a period, when a subject finishes, and whether a loan is possible. src/planning.stet chooses a catch-up's periods, and src/make_up_clashes.stet keeps a teacher's classes apart on make-up days. Most other files in src/ export what the page calls.
- site/ is the page, and share/ is what both sides use.

The page uses Stet's data table, dialogs, toasts, tabs, menus and comboboxes. The week's grid is a plain table, and not extra/data_table, since its days and periods are fixed axes with nothing to sort, filter or page. The periods of a plan or a bundle are plain checkboxes, and not a data table or a MultiSelect, since each is one date in a fixed order, and all have to stay in sight whether or not they're ticked.

## Putting it online
Data from before make-up days opens as it is. An earlier release won't open it afterward, so back it up before you upgrade.

Stet's pages are experimental, and `stet doc KNOWN.pages` lists their known bugs.

For a hosting service, run `stet release --verify --target x86_64-linux-gnu` and then `stet deploy docker`, which adds a Dockerfile and out/backup. Ship everything in out/, and give it these settings. `stet doc DEPLOY BACKUPS` has the rest.
- HOST=0.0.0.0 serves other machines, and PORT is 8080 by default. HOSTS lists the names that people call it by, separated by commas, such as notes.example.com or a router's nas.lan or nas.fritz.box. The server refuses any other, apart from an address or a local name such as localhost.
- STET_BEHIND_PROXY=https says that a proxy in front of it handles TLS. With no proxy, as on a local network, set it to `none`. Passwords and cookies then travel unencrypted.
- DATA is the folder that it saves in, which has to be on a disk that lasts. After the first start, set DATA_THERE=1, so that it won't start empty if that disk is missing. Back it up with `out/backup --from FOLDER --to NEW_FOLDER`, and never with cp.
- ADMIN_EMAIL and ADMIN_PASSWORD add a principal. Use an address that's yours, since its mail can reset the password. If no principal can sign in, a new address adds another.
- SMTP is the mail relay's HOST:PORT, and SMTP_LOGIN is user:password@HOST if it needs a login. MAIL_FROM is the sender's address, and SITE_URL is where a mail's links lead.
