# Reviews

## 9 January 2027, at a3f1e6e
Unless it says otherwise, each case starts in the small school of TICKET.md's cases, on Mon 1 Mar 2027 at 2:30 pm. Subjects are 9A's.

### Bugs, worst first
**1. A class that's typed, but not picked from the list, makes the day the whole school's.** Seen in Chromium.
- *Input:* On the Calendar, the principal presses Tue 9 Mar, types the occasion, types `9B` in "Only these classes", and presses Add.
- *Right answer:* Only 9B loses the day, or the form asks for the class to be picked. The field shows `9B`, even after it loses the focus, and "The whole school" is nowhere on the form.
- *What it did:* With no warning, the whole school lost the day. 9A's Maths went from 5 short to 6, and History from 4 to spare to 3. Typing `9A, 9B` and pressing Enter also saves it for the whole school.
- *Make-up days do the same.* Sat 13, Tuesday's timetable, `9A`, Tab and Add saved a whole-school day. With 6 counted, 9B Science then had 3 to spare, where the ticket's case 2 has 2. Once that Saturday comes, the mistake can't be removed.

**2. A request and its private note can go to someone other than the teacher whom the form names.**
- *Input:* Meera opens Borrow for Maths, presses Fri 5 Mar, period 3, and writes a note under "Ask Ravi Nair". Meanwhile the principal takes History over. A minute later she presses Send request.
- *Right answer:* Nothing is sent, and she's told that the subject has changed hands, as she would be with a plan. By rule 9 of NOTES.md, what she writes to Ravi is seen only by those two, and that leaves out the principal.
- *What it did:* The form still said "Ask Ravi Nair", and then the page said "You've asked Ravi Nair." Ravi got nothing. The principal's Loans screen showed the request, with her note to Ravi.

**3. Lost days can't be saved in a large school where many teachers have swapped periods.** Seen on the built server.
- *Input:* Take the 40 classes and timetable of test/large_school.py, with the exam in 120 days. In each class, subject 0 has 2 to spare and subject 5 has none. Subject 0 lends a period to subject 4, and then swaps with subject 5 five times, lending first. That's 440 loans, all over two weeks ahead. The whole school then loses periods 1 to 5 of next week's Friday and Saturday, which costs each subject 0 two periods.
- *Right answer:* It's saved promptly, the 40 loans to subject 4 are cancelled, and the swaps stand, as NOTES.md says. README.md gives four seconds for cancelling 2,800 loans.
- *What it did:* The warning took 13 seconds. The save ran for 10 more, and was refused with "this needs more CPU time than a request's limit of 10000 ms: nothing was saved". A teacher who saved a count meanwhile waited 9 seconds.
- *Other sizes:* With two swaps a class, the warning and the save each take 2.7 seconds, and with four, about 9. With ten, the warning itself fails after 30 seconds. Entering the days one class at a time works.

### For the owner to decide
I saw each of these. All but the last follow from what NOTES.md or README.md says, but could hurt someone.
- **A lender can still end up late because of a loan.** Ravi counts 12, borrows Science's Wed 24, and on the strength of it lends Fri 5. On Mon 8, Anjali raises her count to 3 and so gets Wed 24 back. History now finishes on Tue 30, after the exam, which it wouldn't have done with no loans. SPEC.md says "never". Should a borrowed period count as spare before it's held?
- **A make-up day for some classes is refused if it gives any teacher two at once.** That's the open question in NOTES.md. The ticket's usual case is the senior classes alone, so it will be met wherever they share teachers with juniors who have Saturday lessons. The refusal names one clash at a time.
- **Removing a past lost day doesn't always do what the page says.** Lose Tue 2. On Wed 3, give Science any free period, and then remove the lost day. The page says "Those that have begun will count as taught", but Maths still needs 12 and History 8. Without the timetable edit, they need 11 and 7.
- **A change that takes two steps can cancel loans for good at the first.** To add 9B to 9A's make-up day, the principal has to remove the day, which cancels its loans. Clearing one of a lender's weekly periods in order to move it can do the same. Both give the warning.
- **A warning can understate.** With "This would cancel 1 loan" on the screen, Ravi accepted another for the same lost days. Go ahead cancelled both.
- **A slip in the bells can't be undone that day.** At 7:30 am on Tue 2, the principal saves bells from 1:30 am, and puts the old ones straight back. The day's periods stay begun. They've come off the counts, and a waiting request for one can't be accepted. There's no warning.
- **Exams that are put off on their first morning clear every count.** There's a warning, but no way to keep them.
- **A disabled teacher keeps what they borrowed.** After Meera is disabled, the class's week still gives her Ravi's period. She can't give it back and he can't simply take it back, until Maths is handed over.
- **Two teachers with one name can't be told apart** when the principal chooses a subject's teacher. The list shows "Ravi Nair" twice.
- **Nothing limits mail.** Asking and withdrawing 30 times mailed Ravi 30 times.
- **Setting the server's clock back reopens periods.** A loan went from Held to Agreed.
- **Dates have no year.** With 54 counted, Science shows "Finishes Wed 8 Mar", which is in 2028 but reads as before the exam on 29 Mar. Its badge does say 50 short.

### What else was tried, and held
- I read the server, the page's code and the claims.
- The built server took 4,800 random steps, four at a time, with 24 kills and restarts. They covered counts, requests, plans, answers, giving back, hand-overs, the timetable, lost days and make-up days. After each four, a separate model checked the periods available, the on-time finishing dates, the class and teacher weeks, and the spec's three rules. It found no difference, and no call got a 500. The clock wasn't moved in those runs.
- A teacher couldn't add a make-up day, a visitor couldn't list them, and the principal couldn't accept for a lender.
- On the page: lost replies to a plan and to its answer, a reload in mid-form, tabs left open for five days, saving the same count again, odd addresses, markup and Hindi in a name, inviting someone twice, and the Calendar on a phone.
- A mail relay that refused one teacher and deferred another didn't hold up the rest. I didn't wait for the deferred mail's retry.
