# Notes

## Open questions about the spec
None.

## Rules that must always hold
1. A loan never pushes the lender's finishing date past the exam, counting all the loans already accepted. That lasts until its period begins.
2. Only a period's own teacher can lend it. Not even the principal can lend it for them, and a borrowed period can't be lent on.
3. A period is lent to only one borrower.
4. No teacher has two classes in the same period, whether by the weekly timetable, by a make-up day or by a loan.
5. A teacher borrows only for their own subject, and only from a colleague who teaches the same class.
6. Only the principal changes the exam date, the bells, the lost days, the make-up days, the classes, their subjects and the weekly timetable.
7. Only a subject's teacher says how many periods it still needs, and after that it goes down only by the subject's own lessons. The one exception is that a new term clears every count.
8. Once a period has begun, nobody can ask for it, lend it or give it back, and its loan isn't cancelled. Changing the bells doesn't reopen it.
9. Who may see what:
   - A visitor sees only the sign-in form. Nobody joins without the principal's invitation.
   - Every teacher sees the timetables, the calendar, each subject's progress, and who has been lent a period.
   - A request that was never accepted, and what two teachers write to each other, are seen only by those two. That leaves out the principal.
   - Only the principal sees email addresses.
10. A loan is cancelled only if it can't stand, and one that has ended never comes back.
11. No period is lent on the strength of a count that was given for exams that have already begun.
12. No request is made to a disabled teacher, or accepted for one.
13. If nothing else changes, a catch-up plan can be sent, and accepted in full by its lenders in any order.
14. Sending a plan and answering a bundle each happen whole or not at all, even when people act at once.
15. Periods that are lent together keep every rule that a single loan keeps, counting one another.
16. No make-up day is added or removed once its date has come. The one exception is that a removed class is taken off it.
17. The weeks, the counts, the plans and the loans all agree on whose period it is.
18. Every link in the navigation opens its screen.
19. What's saved is for just the classes, or the teacher, that the form showed.
20. By the present timetable, removing lost days never gives a teacher another class in a period that they borrowed and held.

## Other rules that a user would notice
- Dates and times are India's, wherever the server or the browser is.
- The server's clock is believed. If it's set back by over a minute, periods reopen, and a loan that was held can be cancelled.
- Teachers choose their own names, and two may have the same one.
- The week runs from Monday to Saturday, with up to ten periods a day.
- New bells apply at once to the periods that haven't begun. Once the day's last bell has rung, they apply from the next day, and so does a period that's added then.
- The principal may teach too, and then lends and borrows as anyone does.
- Lost days may be for the whole school or some classes, and for all day or some periods. A teacher whose class has lost a period is free to borrow another class then.
- Lost days and make-up days aren't saved while "Only these classes" has text that hasn't been picked, even if other classes have been. The form says so, and keeps what was entered. An empty field, or one with only spaces, means the whole school.
- Whoever borrowed a period that has begun had that class then, unless the period was lost. That's so whatever has since happened to the subject, the weekly period or the class, and whoever took the subject over didn't have it. So lost days can't be removed if that would give the borrower another class then. The principal first adds the days that really were lost.
- A make-up day is a Saturday that follows a weekday from Monday to Friday, for the whole school or some classes. They have that weekday's periods in place of Saturday's, as the weekly timetable then stands, and those are ordinary periods. Every other class keeps its own Saturday.
- Its date has to be after today and within a year, with no make-up day yet, even for other classes. It may be after the exam, and stays for the next term. It can be removed until the day before, and goes with the last of its classes.
- Lost days go by date. Losing a Tuesday doesn't touch a Saturday that follows Tuesday, and losing that Saturday does.
- A make-up day, a change to the weekly timetable, a hand-over or the removal of lost days is refused if it would give a teacher two classes in a period of a make-up day that's still to come, even after the exam. A lost period frees its teacher. A lent one doesn't, since a loan can be cancelled. No lesson gives way by itself: the principal chooses which class loses the period.
- Lost days can't be removed if that would give a teacher two classes in a period of a make-up day that has begun. Nothing else is held up by such a period. If a later timetable would give them two in it, their week shows the class that followed the weekday.
- Everyone sees a make-up day and its classes in the Calendar, whose months run on to the last one. It's marked in the week of each of those classes and of all their teachers. The tally of days left counts it under the weekday that it follows only if it's for the whole school, which naming every class isn't.
- The whole school shares one exam date. There are no lessons on that day, so a subject has to finish by the day before.
- The exam date has to be after today and within a year. Once it has come, counts stop going down, and none can be given and nothing can be lent until the principal sets the next.
- A subject can't lend until it has a count, and can't have a count until there's an exam date. It can borrow whether or not it's behind.
- A count goes down by one as each of the subject's periods begins, so that a finishing date doesn't slip just because nobody opened the app. Its teacher corrects it whenever a class goes faster or slower.
- A subject that's behind is shown the date on which it would finish if the timetable ran on past the exam, up to a year.
- A closure that's entered afterward puts its periods back on the counts, apart from those before a teacher last gave their count. Removing it takes them off again, unless they were already lost when the class's timetable or the exam date next changed.
- A request holds nothing. Several teachers may ask for one period, and the rest are cancelled when one is accepted. One that the lender can no longer spare stays open, but can't be accepted.
- A request isn't sent if its subject's teacher is no longer the one whom the form named. The borrower is told that it has changed hands, and their note is kept. The form names the new teacher only once they choose to ask them instead. A change of name makes no difference.
- There's no limit on requests. Each request or bundle mails its lender and is kept, even if it's withdrawn.
- A teacher's own subject card says how many of its requests are waiting, counting each period of a bundle. Nobody else sees that number.
- A catch-up plan proposes as many periods as its subject is short, less its waiting requests. Those count only up to what each lending subject can spare, and not at all if its teacher is disabled.
- A plan chooses among the periods that the teacher could ask for now, from tomorrow on. It skips any that was declined to them, for whichever subject, and any time for which they have a request waiting, in any class.
- A lending subject has "left" its spare periods, less this teacher's waiting requests to it and those already chosen. With none left it isn't chosen. Other teachers' requests make no difference.
- A plan chooses one period at a time: on a day with the fewest extra periods for the subject (borrowed, waiting or chosen), then from the subject with the most left, then the earliest. It says how many remain uncovered, or why it has nothing to propose. Looking saves nothing.
- A plan that's open keeps its periods until the teacher sends it or asks for a fresh one. Its dates and margins count the ticked periods, and not the requests that are already waiting.
- A plan isn't sent if a ticked period couldn't be asked for by itself, if its subject has gone to another teacher, or if a subject can't spare all those ticked of it. The teacher is told which and why, and gets a fresh plan, all ticked, with their note kept.
- Each lending subject's periods form one bundle, which is one card and one thing to answer. Its lender sees the note, and nothing of what anyone else was asked. Like a request, it holds nothing.
- A bundle is answered in one step, which lends the ticked periods and declines the rest. If those can't all be lent, nothing changes. The lender's note goes with the declined ones.
- Until it's answered, the borrower can withdraw a bundle or any period of it. A period that begins, is cancelled or is withdrawn drops out, and the rest stay waiting. Each that's accepted is an ordinary loan from then on.
- A lender may count on a period that they've borrowed. If it's cancelled or given back after their own loan has been held, they can finish after the exam.
- If a lender falls behind after accepting, as when a holiday is announced, their loans that are still to come go back to them, the last accepted first, until they're on time or none is left. One cancellation can lead to others. A loan is spared, the first accepted first, if it could be accepted afresh once those are settled, whether or not a teacher is disabled. So is a swap, or a longer ring of loans in one class, if it leaves all of its teachers on time. Loans in different classes that could only be spared together all go.
- A request or a loan is also cancelled if its period is lost, falls after the exam or goes to another subject, if either subject is removed or handed over, or if the borrower gets another class at that time. A loan isn't cancelled merely because its day follows another timetable. A cancelled loan doesn't come back, so the page warns whoever is about to cancel one by changing a count, giving a period back or changing the school's set-up. The warning doesn't cover a loan that's accepted while it's on the screen.
- Of two loans that were accepted together or in the same millisecond, the one for the later period counts as the last.
- A borrower can give a period back, unless the lender has since taken another class then. A lender can't take one back, except by needing it.
- Teachers are mailed about requests, answers, cancellations and periods that are given back. Notes are never put in mail.
- Whatever one change does to a bundle's periods is told in one mail and one notice to each teacher who hears of it. That notice stays until it's dismissed, or the day of its last period is over.
- Disabling a teacher cancels nothing. Their subjects and accepted loans stay until the principal hands the subjects over, and a waiting request stays open for the colleague to decline or withdraw. Their periods aren't offered, and a colleague who wants one, or has a request waiting, is told that their account is disabled.
- A subject keeps its count when it's handed over.
- No history of timetables is kept. A week that's over, a teacher's or a class's, says that it's drawn from the present weekly timetable. That doesn't alter what has been counted as taught.
- In a period that has begun, a teacher's week shows the class that they borrowed and no other, not even one that they lent or that was lost then. That's so even if the period has since been cleared, or its subject removed or handed over.
- While a begun loan's period is lost, its two teachers see it as Lost, with the occasion, and the school's list leaves it out. It isn't cancelled, and nobody is told. It's Held and listed again once the lost day goes, whether that's removed by itself or with its class.
- The lists of loans go back a year.
