# Notes

## Open questions about the spec
None.

## Rules that must always hold
1. A loan never pushes the lender's finishing date past the exam, counting all the loans already accepted. That lasts until its period begins.
2. Only a period's own teacher can lend it. Not even the principal can lend it for them, and a borrowed period can't be lent on.
3. A period is lent to only one borrower.
4. No teacher has two classes in the same period, whether by the weekly timetable, by a make-up day or by a loan. A lost period frees its teacher.
   - A make-up day, a change to the weekly timetable, a hand-over or the removal of lost days is refused if it would give them two in a make-up day's period that's still to come, even after the exam. Lending that period doesn't free them, since a loan can be cancelled. The principal chooses which class loses it.
   - Once a period has begun, it holds up only the removal of lost days. That's refused if, by the present timetable, it would give a teacher two classes on a make-up day, or another class in a period that they borrowed and held. The principal first adds the days that really were lost.
5. A teacher borrows only for their own subject, and only from a colleague who teaches the same class.
6. Only the principal changes the exam date, the bells, the lost days, the make-up days, the classes, their subjects and the weekly timetable.
7. Only a subject's teacher says how many periods it still needs, and after that it goes down only by the subject's own lessons. The one exception is that a new term clears every count.
8. Once a period has begun, nobody can ask for it, lend it or give it back, and its loan isn't cancelled. Changing the bells doesn't reopen it. Unless it was lost, whoever borrowed it had that class then, whatever has since happened to the subject, the weekly period or the class.
9. Who may see what:
   - A visitor sees only the sign-in form. Nobody joins without the principal's invitation.
   - Every teacher sees the timetables, the calendar, each subject's progress, and who has been lent a period.
   - A request that was never accepted, and what two teachers write to each other, are seen only by those two. That leaves out the principal, and a bundle's lender sees nothing of what anyone else was asked.
   - Only the principal sees email addresses.
10. A loan is cancelled only if it can't stand, and one that has ended never comes back.
11. No period is lent on the strength of a count that was given for exams that have already begun.
12. No request is made to a disabled teacher, or accepted for one.
13. If nothing else changes, a catch-up plan can be sent, and accepted in full by its lenders in any order.
14. Sending a plan and answering a bundle each happen whole or not at all, even when people act at once.
15. Periods that are lent together keep every rule that a single loan keeps, counting one another.
16. No make-up day is added or removed once its date has come. The one exception is that a removed class is taken off it.
17. The weeks, the counts, the plans and the loans all agree on whose period it is.
18. Every link in the navigation opens its screen.
19. What's saved is for just the classes, or the teacher, that the form showed. Otherwise the form says why nothing was saved, and keeps what was entered.
    - Lost days and make-up days aren't saved while "Only these classes" has text that hasn't been picked. An empty field, or one with only spaces, means the whole school.
    - A request isn't sent if its subject has changed hands. The form names the new teacher only once the borrower chooses to ask them instead.

## Other rules that a user would notice

### The school and its calendar
- Dates and times are India's, wherever the server or the browser is.
- Teachers choose their own names, and two may have the same one.
- The principal may teach too, and then lends and borrows as anyone does. Any principal can demote or disable another.
- The week runs from Monday to Saturday, with up to ten periods a day.
- New bells apply at once to the periods that haven't begun. Once the day's last bell has rung, they apply from the next day, and so does a period that's added then.
- The whole school shares one exam date, which has to be after today and within a year. There are no lessons on that day, so a subject has to finish by the day before. Once it has come, counts stop going down, and none can be given and nothing can be lent until the principal sets the next.
- Lost days and make-up days may be for the whole school or some classes, and go with the last of their classes.
- Lost days may be for all day or some periods. They go by date, so losing a Tuesday doesn't touch a Saturday that follows Tuesday, and losing that Saturday does.
- On a make-up day, its classes have the periods of a weekday from Monday to Friday in place of Saturday's, as the weekly timetable then stands. Its date has to be within a year, with no make-up day yet, even for other classes. It may be after the exam, and stays for the next term.
- A make-up day and its classes are shown in the Calendar, whose months run on to the last one. It's marked in the week of each of those classes and of all their teachers. The tally of days left counts it under the weekday that it follows only if it's for the whole school, which naming every class isn't.
- A week that's over says that it's drawn from the present weekly timetable. In a period that has begun, a teacher's week shows the class that they borrowed and no other, not even one that they lent or that was lost. If the timetable gives them two classes in a make-up day's period that has begun, it shows the one that followed the weekday.

### Counts
- A subject can't lend until it has a count, and can't have a count until there's an exam date. It can borrow whether or not it's behind.
- A count goes down by one as each of the subject's periods begins, and its teacher can correct it. It stays with a subject that's handed over.
- A subject that's behind is shown the date on which it would finish if the timetable ran on past the exam, up to a year.
- A closure that's entered afterward puts its periods back on the counts, apart from those before a teacher last gave their count. Removing it takes them off again, within the limit that README.md gives.

### Requests and loans
- A request or a bundle holds nothing, and there's no limit on how many are made. Several teachers may ask for one period, and the rest are cancelled when one is accepted. One that the lender can no longer spare stays open, but can't be accepted.
- A teacher's own subject card says how many of its requests are waiting, counting each period of a bundle.
- A lender may count a period that they've borrowed toward what they can spare.
- A borrower can give a period back, unless the lender has since taken another class then. A lender can't take one back, except by needing it.
- If a lender falls behind after accepting, their loans that are still to come go back to them, the last accepted first, until they're on time or none is left. Of two that were accepted together or in the same millisecond, the later period counts as the last.
- One cancellation can lead to others. A loan is spared, the first accepted first, if it could be accepted afresh once those are settled, whether or not a teacher is disabled. So is a swap, or a longer ring of loans in one class, if it leaves all of its teachers on time. Loans in different classes that could only be spared together all go.
- A request or a loan is also cancelled if its period is lost, falls after the exam or goes to another subject, if either subject is removed or handed over, or if the borrower gets another class at that time.
- The page warns whoever is about to cancel a loan by changing a count, giving a period back or changing the school's set-up. The warning doesn't cover a loan that's accepted while it's on the screen. It also warns before a new term clears the counts.
- Disabling a teacher cancels nothing, and a waiting request stays open for the colleague to decline or withdraw. Their periods aren't offered, and a colleague who wants one, or has a request waiting, is told that their account is disabled.
- While a begun loan's period is lost, its two teachers see it as Lost, with the occasion, and the school's list leaves it out. Nobody is told. It's Held and listed again once the lost day goes, whether that's removed by itself or with its class.
- Teachers are mailed about requests, answers, cancellations and periods that are given back. Notes are never put in mail. Whatever one change does to a bundle is told in one mail and one notice, which stays until it's dismissed or the day of its last period is over.
- The lists of loans go back a year, and keep the requests that were withdrawn.

### Catching up
- A plan proposes as many periods as its subject is short, less its waiting requests. Those count only up to what each lending subject can spare, and not at all if its teacher is disabled.
- It chooses among the periods that the teacher could ask for now, from tomorrow on. It skips any that was declined to them, for whichever subject, and any time for which they have a request waiting, in any class.
- It chooses one period at a time: on a day with the fewest extra periods for the subject (borrowed, waiting or chosen), then from the subject with the most left, then the earliest. A subject has left its spare periods, less this teacher's waiting requests to it and those already chosen, and with none left it isn't chosen. The plan says how many periods remain uncovered, or why it has nothing to propose.
- Looking at a plan saves nothing. One that's open keeps its periods until the teacher sends it or asks for a fresh one. Its dates and margins count the ticked periods, and not the requests that are already waiting.
- A plan isn't sent if a ticked period couldn't be asked for by itself, if its subject has gone to another teacher, or if a subject can't spare all those ticked of it. The teacher is told which and why, and gets a fresh plan, all ticked, with their note kept.
- A bundle is one card, with the borrower's note. Its answer lends the ticked periods, each as an ordinary loan, and declines the rest with the lender's note. Until then the borrower can withdraw it or any period of it. A period that begins, is cancelled or is withdrawn drops out, and the rest stay waiting.
