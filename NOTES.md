# Notes

## Open questions
1. **When does the warning period start?** The service sends no mail. It lists the families to
   warn, and the period starts on the day that an officer records having told the family. So a
   family that nobody has told stays covered, however much it owes.
2. **Is every end of coverage a lapse?** Only an end for arrears is taken as one. Someone who
   outgrows an age limit, or whom an amendment leaves out, is listed ahead of time, but their
   coverage ends on its date whether or not they were told.
3. **Can earned waiting time be lost?** Here it never is: not in a lapse, and not in a gap between
   two households, however long.
4. **Which calendar?** Dates and monthly dues are Gregorian. The Ethiopian calendar isn't offered.

## What must always hold
1. A payment settles our oldest dues first, and none of our money goes missing.
2. Paying late never covers a day that has already come. Only an officer's recorded exception can.
3. Once I have served my waiting period, no move, marriage, takeover or amendment makes me wait
   again.
4. Our coverage never lapses until we have been warned and the whole warning period has run.
5. I am in one household at a time, and a membership has one holder at a time.
6. Only officers see or change the records, and every change is in the minutes, which nobody can
   alter.
