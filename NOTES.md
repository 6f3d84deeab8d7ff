# Notes

## Open questions about the spec
- **Is finishing on the exam day in time?** We say no. There are no lessons on that day, so a subject has to finish by the day before.
- **Does a count go down by itself?** We say yes, by one as each of the subject's periods begins, so that a finishing date doesn't slip just because nobody opened the app. Its teacher corrects it whenever a class goes faster or slower.
- **What if the lender falls behind after accepting,** as when a holiday is announced? "A loan never pushes the lender past the exam" is read as lasting, so loans that are still to come go back to the lender, the last accepted first, until they're on time or none is left.
- **Is there one exam date?** The spec says "the exam date", so the whole school shares one.

## Rules that must always hold
1. A loan never pushes the lender's finishing date past the exam, counting all the loans already accepted.
2. Only a period's own teacher can lend it. Not even the principal can lend it for them, and a borrowed period can't be lent on.
3. A period is lent to only one borrower.
4. No teacher has two classes in the same period, whether by the weekly timetable or by a loan.
5. A teacher borrows only for their own subject, and only from a colleague who teaches the same class.
6. Only the principal changes the exam date, the bells, the lost days, the classes, their subjects and the weekly timetable.
7. Only a subject's teacher says how many periods it still needs.
8. Once a period has begun, nobody can ask for it, lend it or give it back.
9. Who may see what:
   - A visitor sees only the sign-in form. Nobody joins without the principal's invitation.
   - Every teacher sees the timetables, the calendar, each subject's progress, and who has been lent a period.
   - A request that was never accepted, and what two teachers write to each other, are seen only by those two. That leaves out the principal.
   - Only the principal sees email addresses.

## Other rules that a user would notice
- Dates and times are India's, wherever the server or the browser is.
- The week runs from Monday to Saturday, with up to ten periods a day.
- The principal may teach too, and then lends and borrows as anyone does.
