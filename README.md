# Borrowed Class Periods

This is a timetable for an Indian secondary school, where festivals and sports days cost some subjects more lessons than others. It shows which subjects won't finish the syllabus before the exams, and lets their teachers borrow periods from colleagues who can spare them.

- **The principal** invites the teachers, and enters the bells, each class's subjects and weekly periods, the lost days and the exam date. They can also add a *make-up day*, which is a Saturday that follows another weekday's timetable.
- **A teacher** gives a *count* of the periods that they still need with each class, and sees when they'll finish. They can ask for one of a colleague's periods, and the colleague accepts or declines.
- **A teacher who is behind** can have the app plan a whole catch-up, and ask for it in one step. Each lending subject's periods form a *bundle*, which its teacher answers all at once.
- **Everyone** sees which subjects are behind, and any class's week with its loans and lost periods.

## From an empty school to a loan
The app is written in Stet, and needs Node 22.15 or later. Start it from this folder, and it saves its data in data/.

    ADMIN_EMAIL=you@example.com ADMIN_PASSWORD=a-long-password stet run

The dates below are what you'd see on the afternoon of Monday 1 March 2027, in India. On another day you'll get other dates, and the same figures. If it's a Tuesday there, use Wednesday's periods instead.

1. Open http://127.0.0.1:8080, and sign in with that address and password. You are the principal.
2. Under **People**, press **Invite someone**, and send an invitation to Ravi Nair at ravi@example.com. The server prints his mail in your terminal, since it has no mail relay yet.
3. Open that mail's link in a private window. Choose a password there, and sign in as Ravi.
4. In your own window, go to **Set up**. Save an exam date that's four weeks from today, which is 29 March. Add the class 9A, and open it.
5. Press **Add a subject**, and add Maths, taught by Principal. Press Tuesday's period 1 to place it. Then add History, taught by Ravi Nair, and press Tuesday's period 2.
6. On **Home**, press **Update count**, and save 5. Maths has only four periods before the exam, so it says "1 period short", and finishes on Tue 30 Mar.
7. In Ravi's window, save a count of 3 in the same way. History says "1 to spare".
8. In your own window, press **Borrow**. Press History's period, going to the next week if this week's is over, and then press **Send request**.
9. The request appears on Ravi's Home. Press **Accept**, and it says "You've lent the period to Principal."

Your own Home now says "Ravi Nair has agreed to lend 9A on Tue 2 Mar, period 2." Both subjects say "None to spare", and finish on Tue 23 Mar.

## What's proved, and what's only tested
NOTES.md has the rules in full. `stet prove` checks the proofs, and `stet test --scripts` runs the tests.

**These are proved of every change,** including any that's added later:
- A teacher asks only for their own subject, and only from a colleague who teaches that class. Only a period's own teacher can lend it, and not if it's already lent. Nothing is asked or accepted while either teacher is disabled.
- A loan's period and teachers never change. Only its lender declines it, and only its borrower withdraws it or gives it back. Once it has ended or its period has begun, it stays as it is, and no change reopens a period.
- An answer to a bundle leaves none of its periods waiting.
- Only the principal sets up the school. Once a make-up day's date has come, it's fixed, except that a removed class is taken off it.
- Only a subject's teacher gives its count, and nobody gives one during the exams. A new term begins with none. Within a term, a new timetable or exam date doesn't alter what has been counted as taught.

**These are checked on every change,** which isn't saved if the check fails. It's proved that the checks are enough for the first two, and that the code keeps to the third.
- Whoever has lent a period that's still to come has enough lessons to finish before the exam, by a count that was given for those exams.
- No teacher has two classes in a period that's still to come.
- A loan is cancelled only for a reason that still holds afterward, and removing lost days gives no teacher another class in a period that they borrowed and held.

**These are proved of the figures, the plans and the notes:**
- A subject's lessons are just its own unlent periods and those that it has borrowed, less any that are lost. Its count goes down by one as each begins, which is when its bell rings. If it has enough before the exam, it finishes with the last one that it needs, and otherwise never before the exam.
- The lending rules allow a request if the period is free to lend, the lender has one to spare and the borrower is free. It can still be refused as a repeat, or because a teacher is disabled.
- A plan has no period twice, and only those that are free to borrow from a teacher who isn't disabled. By itself, it asks no subject for more than it can spare.
- A request is saved only for the teacher whose id the page sent, and its note can be read only for the loan's two teachers.

**The rest is only tested.** The proofs trust Stet's store and the server's clock, and say nothing of what a form sends or a screen shows.
- Random terms compare the app with a slow model after every step. They cover which calls are allowed, which loans are cancelled, which periods a plan chooses, late finishing dates, teachers' weeks and the lists of loans.
- Other tests cover every screen, the example above, the mail, the warnings, people who act at once, swaps that have to be spared, and clashes on make-up days that are over. Some play a scene twice with different secrets, to see that no reply gives away a request, a note or an email address.
- test/large_school.py runs 40 classes with a year until the exam, and fails if planning, sending or accepting 50 periods takes two seconds. slow/every_class_catches_up.sh takes about three minutes, and leaves some 2,800 loans outstanding. A change then takes up to about 0.65 seconds, and one that cancels them all takes five or six.

## Known limits
| Limit | What a school can do |
|-|-|
| From the first day of the exams, setting the next date starts a new term and clears every count. The app can't tell that from a postponement. | Put exams back before their first day, which keeps the counts. |
| Once the next date is set, the days of the exams count as lessons. | Enter them as lost days. |
| Counts that an earlier release carried into a new term look like fresh ones. | Have teachers count again after upgrading. |
| Once a lent period has begun, a later holiday or the loss of a borrowed period can still put its lender behind. | Keep a period or two spare, or borrow in turn. |
| No history of timetables is kept, so after a later edit, removing past lost days can be refused or allowed wrongly. | Correct lost days before editing the timetable or handing a subject over. |
| Removed lost days don't count as taught if the class's timetable or the exam date has changed since, though the page says that they will. | Have the teachers correct their counts. |
| A class's earlier week names each subject's present teacher. | See who borrowed a period under Loans, in Whole school. |
| A slip in the bells can't be undone that day, since a period that has begun stays begun. | Change the bells after the day's last one has rung. |
| Setting the server's clock back by over a minute reopens periods. That can cancel a loan that was held, or bring back a clash on a make-up day. | Keep the server's clock right. |
| A disabled teacher's subjects go on counting down, and keep what they borrowed. | Hand the subjects over, and have the new teacher count again. |
| A disabled principal's invitations still work. | Look under People, and withdraw or disable anyone who shouldn't be there. |
| A closure that has to spare hundreds of swaps is slow, and can be refused. | Enter it a class at a time. |
| Dates have no year, so a finish in next year can look early. | Go by the badge, which says how many periods are short. |
| With no connection, the Timetable can show one class's week under another's name. | Don't rely on it until the connection is back. |

## Finding your way
- src/state.stet has the saved data and its rules. src/guarantees.stet proves what those come to, in the terms that src/meaning.stet defines. src/access.stet says who may see and do what.
- src/schedule.stet works out who has a period, and src/projection.stet works out when a subject finishes.
- src/asking.stet makes requests, src/lending.stet says whether they're possible, and src/cancellations.stet ends the loans that no longer are. src/planning.stet chooses a catch-up's periods, and src/clashes.stet keeps a teacher's classes apart.
- Most other files in src/ export what the page calls. The page is in site/, and share/ has what both sides use.
- Each file's tests are beside it, and src/testing/ has the school and the steps that they share.

The page uses Stet's data table, dialogs, toasts, tabs, menus and comboboxes. The week's grid is a plain table, and not extra/data_table, since its days and periods are fixed axes with nothing to sort, filter or page. The periods of a plan or a bundle are plain checkboxes, and not a data table or a MultiSelect, since each is one date in a fixed order, and all have to stay in sight whether or not they're ticked.

## Putting it online
Data from before make-up days opens as it is. An earlier release won't open it afterward, so back it up before you upgrade.

Stet's pages are still experimental.

For a hosting service, run `stet release --verify --target x86_64-linux-gnu` and then `stet deploy docker`, which adds a Dockerfile and out/backup. Ship everything in out/, and give it these settings. `stet doc DEPLOY BACKUPS` has the rest.
- HOST=0.0.0.0 serves other machines, and PORT is 8080 by default. HOSTS lists the names that people call it by, separated by commas, such as notes.example.com or a router's nas.lan or nas.fritz.box. The server refuses any other, apart from an address or a local name such as localhost.
- STET_BEHIND_PROXY=https says that a proxy in front of it handles TLS. With no proxy, as on a local network, set it to `none`. Passwords and cookies then travel unencrypted.
- DATA is the folder that it saves in, which has to be on a disk that lasts. After the first start, set DATA_THERE=1, so that it won't start empty if that disk is missing. Back it up with `out/backup --from FOLDER --to NEW_FOLDER`, and never with cp.
- ADMIN_EMAIL and ADMIN_PASSWORD add a principal. Use an address that's yours, since its mail can reset the password. If no principal can sign in, a new address adds another.
- SMTP is the mail relay's HOST:PORT, and SMTP_LOGIN is user:password@HOST if it needs a login. MAIL_FROM is the sender's address, and SITE_URL is where a mail's links lead.
