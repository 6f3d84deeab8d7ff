# Reviews

These say what was seen at the time. Since then, the first review's bugs 1 and 2 and the second's bugs 1 and 2 have been fixed, and a loan whose day is lost reads Lost. The owner has decided that everything else stays as it is.

## 9 January 2027, at a3f1e6e
Unless it says otherwise, each case starts in the small school of TICKET.md's cases, on Mon 1 Mar 2027 at 2:30 pm. Subjects are 9A's.

### Bugs, worst first
**1. A class that's typed, but not picked from the list, makes the day the whole school's.** Seen in Chromium.
- *Input:* On the Calendar, the principal presses Tue 9 Mar, types the occasion, types `9B` in "Only these classes", and presses Add.
- *Right answer:* Only 9B loses the day, or the form asks for the class to be picked. The field shows `9B`, even after it loses the focus, and "The whole school" is nowhere on the form.
- *What it did:* With no warning, the whole school lost the day. 9A's Maths went from 5 short to 6, and History from 4 to spare to 3. Typing `9A, 9B` and pressing Enter also saves it for the whole school.
- *Make-up days do the same.* Sat 13, Tuesday's timetable, `9A`, Tab and Add saved a whole-school day. With 6 counted, 9B Science then had 3 to spare, where the ticket's case 2 has 2. Once that Saturday comes, the mistake can't be removed.

**2. A request and its private note can go to someone other than the teacher whom the form names.**
- *Input:* Meera opens Borrow for Maths, presses Fri 5 Mar, period 3, and writes a note under "Ask Ravi Nair". Meanwhile the principal takes History over. A minute later she presses Send request.
- *Right answer:* Nothing is sent, and she's told that the subject has changed hands, as she would be with a plan. By rule 9 of NOTES.md, what she writes to Ravi is seen only by those two, and that leaves out the principal.
- *What it did:* The form still said "Ask Ravi Nair", and then the page said "You've asked Ravi Nair." Ravi got nothing. The principal's Loans screen showed the request, with her note to Ravi.

**3. Lost days can't be saved in a large school where many teachers have swapped periods.** Seen on the built server.
- *Input:* Take the 40 classes and timetable of test/large_school.py, with the exam in 120 days. In each class, subject 0 has 2 to spare and subject 5 has none. Subject 0 lends a period to subject 4, and then swaps with subject 5 five times, lending first. That's 440 loans, all over two weeks ahead. The whole school then loses periods 1 to 5 of next week's Friday and Saturday, which costs each subject 0 two periods.
- *Right answer:* It's saved promptly, the 40 loans to subject 4 are cancelled, and the swaps stand, as NOTES.md says. README.md gives four seconds for cancelling 2,800 loans.
- *What it did:* The warning took 13 seconds. The save ran for 10 more, and was refused with "this needs more CPU time than a request's limit of 10000 ms: nothing was saved". A teacher who saved a count meanwhile waited 9 seconds.
- *Other sizes:* With two swaps a class, the warning and the save each take 2.7 seconds, and with four, about 9. With ten, the warning itself fails after 30 seconds. Entering the days one class at a time works.

### For the owner to decide
I saw each of these. All but the last follow from what NOTES.md or README.md says, but could hurt someone.
- **A lender can still end up late because of a loan.** Ravi counts 12, borrows Science's Wed 24, and on the strength of it lends Fri 5. On Mon 8, Anjali raises her count to 3 and so gets Wed 24 back. History now finishes on Tue 30, after the exam, which it wouldn't have done with no loans. SPEC.md says "never". Should a borrowed period count as spare before it's held?
- **A make-up day for some classes is refused if it gives any teacher two at once.** That's the open question in NOTES.md. The ticket's usual case is the senior classes alone, so it will be met wherever they share teachers with juniors who have Saturday lessons. The refusal names one clash at a time.
- **Removing a past lost day doesn't always do what the page says.** Lose Tue 2. On Wed 3, give Science any free period, and then remove the lost day. The page says "Those that have begun will count as taught", but Maths still needs 12 and History 8. Without the timetable edit, they need 11 and 7.
- **A change that takes two steps can cancel loans for good at the first.** To add 9B to 9A's make-up day, the principal has to remove the day, which cancels its loans. Clearing one of a lender's weekly periods in order to move it can do the same. Both give the warning.
- **A warning can understate.** With "This would cancel 1 loan" on the screen, Ravi accepted another for the same lost days. Go ahead cancelled both.
- **A slip in the bells can't be undone that day.** At 7:30 am on Tue 2, the principal saves bells from 1:30 am, and puts the old ones straight back. The day's periods stay begun. They've come off the counts, and a waiting request for one can't be accepted. There's no warning.
- **Exams that are put off on their first morning clear every count.** There's a warning, but no way to keep them.
- **A disabled teacher keeps what they borrowed.** After Meera is disabled, the class's week still gives her Ravi's period. She can't give it back and he can't simply take it back, until Maths is handed over.
- **Two teachers with one name can't be told apart** when the principal chooses a subject's teacher. The list shows "Ravi Nair" twice.
- **Nothing limits mail.** Asking and withdrawing 30 times mailed Ravi 30 times.
- **Setting the server's clock back reopens periods.** A loan went from Held to Agreed.
- **Dates have no year.** With 54 counted, Science shows "Finishes Wed 8 Mar", which is in 2028 but reads as before the exam on 29 Mar. Its badge does say 50 short.

### What else was tried, and held
- I read the server, the page's code and the claims.
- The built server took 4,800 random steps, four at a time, with 24 kills and restarts. They covered counts, requests, plans, answers, giving back, hand-overs, the timetable, lost days and make-up days. After each four, a separate model checked the periods available, the on-time finishing dates, the class and teacher weeks, and the spec's three rules. It found no difference, and no call got a 500. The clock wasn't moved in those runs.
- A teacher couldn't add a make-up day, a visitor couldn't list them, and the principal couldn't accept for a lender.
- On the page: lost replies to a plan and to its answer, a reload in mid-form, tabs left open for five days, saving the same count again, odd addresses, markup and Hindi in a name, inviting someone twice, and the Calendar on a phone.
- A mail relay that refused one teacher and deferred another didn't hold up the rest. I didn't wait for the deferred mail's retry.

## 9 January 2027, a second review, at a1b1e74
It looked where the review above didn't. The code hasn't changed since, so that one's bugs are still open. Cases start in the same small school, and subjects are 9A's unless they say otherwise.

### Bugs, worst first
**1. The Home link doesn't work.** Seen in Chromium on the built server, 1280 and 390 pixels wide, and in a scene.
- *Input:* Anyone signs in, opens another screen, and presses Home in the navigation.
- *Right answer:* Home opens. It's the only screen on which a teacher gives a count, reads their notices or starts to borrow. Loans itself says "go to Home and choose Borrow".
- *What it did:* The screen stayed as it was, with no message, and the page threw "this link has data that doesn't fit in its address, such as an empty part of its path". It did that from all nine screens that I tried. The Tab key skips the link, and in a scene `tab.click("Home")` panics. Pressing the "Borrowed Periods" logo does open Home.

**2. After a hand-over or a timetable edit, lost days are removed when they mustn't be, or can't be when they should.** Seen in scenes.
- *Input:* Meera counts 4 for 9B Maths. 9B is on a trip from Tue 2 to Fri 12, so she borrows History's Tue 2, period 2, when she'd have had 9B. On Wed 3 the principal hands 9A Maths to a new teacher, and then removes the trip.
- *Right answer:* It's refused, as it is without the hand-over. NOTES.md says "Lost days can't be removed if a teacher borrowed another class in a period that they freed, and that period has begun", and SPEC.md gives no teacher two classes at once.
- *What it did:* The trip was removed, and 9B Maths went from needing 4 to 3. That lesson is counted for a period in which Meera's own week shows her with 9A. Clearing 9A's Tuesday period 2, in place of the hand-over, does the same, and then both of her classes have that period counted as taught.
- *The other way round:* 9B's Thu 4 is entered as lost by mistake. Meera, who has no 9B that day, borrows History's Thu 4, period 2. On Fri 5 the principal gives 9B's Thursday period 2 to Maths, and removes the lost day. It should go, as it does without the edit, since it freed her from nothing. It was refused with "Meera Iyer had 9A on Thu 4 Mar, period 2, so can't have had 9B too. First add the days that really were lost."

**3. With no connection, the Timetable shows one class's week under another's name.** Seen in Chromium, and in a scene.
- *Input:* Ravi has 9A's Timetable open, loses his connection, and presses 9B.
- *Right answer:* No lessons are shown as 9B's until its week has come, or the heading stays "Class 9A".
- *What it did:* 9B was selected and the heading said "Class 9B", over 9A's lessons, which weren't dimmed. So it gave 9B History with Ravi, who doesn't teach it. A few seconds later a toast said "This page couldn't be brought up to date", which reads as if 9B's week were only old. It stayed so until the connection came back.

### For the owner to decide
I saw each of these. None breaks a written rule, but each could mislead or hurt someone.
- **A disabled teacher's subject goes on being taught, by the figures.** Ravi is disabled on Mon 1. On Sat 20 the principal's Progress shows History as Finished, under his name, with no sign that he has left.
- **A disabled principal's invitations still work.** A deputy invites another address as a principal, and is then disabled. The link still set a password, and that account disabled the first principal. Disabling the invited account does end its link.
- **The exams become ordinary lessons once the next date is set,** which teachers are told to wait for. At 7:30 am on Mon 29 the principal sets 20 September, and Meera counts 20. By the afternoon she needs 19, and her week no longer says Exams. Nothing tells the principal to enter the exams as lost days.
- **Counts that an earlier release carried into a new term can lend everything,** as README.md warns. I began a term on b0a7ce9 and upgraded. History was Finished, and lent a period with 74 still to spare.
- **A loan stays Held if its day is entered as lost afterward.** Meera borrows Fri 5, and on Mon 8 that day is entered as lost. Her count gets the lesson back, but her Loans says Held, the school's list keeps it, and she gets no notice.
- **After a hand-over, a class's earlier week credits a borrowed period to the new teacher.** Meera had Fri 5, and Maths went to Kiran on Mon 8. 9A's week then gives Fri 5 to Kiran, though the loan was Meera's.

### What else was tried, and held
- Upgrading data from the release before make-up days, with a part-answered bundle and notes. Everyone's figures, weeks, loans and notices were the same, and the old release then refused the new data.
- Restarting with ADMIN_EMAIL set to a teacher's, an invited person's, a disabled principal's and a new address. A second server on the same data didn't start. SITE_URL worked with a path or a last slash.
- A full disk, a failing disk and a power cut, at an acceptance. Mail that waited through a three-hour outage of the relay and a restart was sent afterward.
- Expired and replaced invitations, inviting a member's address in other capitals, signing out and going back, and another teacher signing in over an unsent note.
- On the page: the other links, a double press, lost replies and no connection when adding lost days, a count that's typed as its period begins, quick presses in the week editor on a slow line, and the school's loans after their classes are removed. 72 runs of up to 60 random steps in Chromium found no other panic, in a copy with the Home link replaced.
- The school of slow/every_class_catches_up.sh, with 2,832 loans. Closures of a day to four months each saved in under half a second, and their mail held nobody up. A hundred counts that were sent at once were all saved, the last after 27 seconds. A plan of 632 periods stayed quick on the page.
- I didn't try out/backup, or a proxy in front of the server.
