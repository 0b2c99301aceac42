# Reviews

## 2027-01-09, at 90acf27
I found one small bug, and no lost data, panic or way in for a stranger. There are six questions for
the owner, and the first three matter more than the bug.

Unless a case says otherwise, dates are in 2027, dues are 20.00 on the 1st, with 10 days of grace and 14
of warning, and the holder's benefit is 3000.00 less arrears. The Bekeles and the Dawits have dues from
2026-12-01, and have paid nothing. I saw each case in the program as it's committed: the last in the
built server, and the others in scenario tests, since they need days to pass.

### Bug: an explanation says that arrears were cleared by a payment that was moved away
- **Input:** On March 1, warn the Dawits. On March 20, while they're lapsed, post the Bekeles' 80.00 to
  them. On March 25, move it to the Bekeles. Read Dawit's explanation for March 18.
- **Right answer:** It doesn't say that the arrears were cleared. The ticket says that the payment
  "settles nothing on any day", and the Dawits never paid. If the lapse still ends on March 20, as
  README.md says, the explanation should give the true cause, since officers read it to the family.
- **What it did:** It said "The arrears were cleared on 2027-03-20, which ends the lapse after
  2027-03-20", and none of its `reasons` mentions the move. Their statement for March 20 has 80.00 in
  arrears and no charge settled, and their standing is `needs_warning` with 80.00 to pay.

### For the owner to decide
Each follows from something that README.md or NOTES.md says, and each could hurt a family or the fund.

1. **Should undoing a mistaken move put things back?** It doesn't, so one payment can meet two
   families' warnings. On March 1 both are warned to pay 60.00, and on March 2 the Bekeles pay. The
   Dawits lapse, and Dawit dies on March 20, so his benefit gets `not_covered`. On March 25 an officer
   moves the Bekeles' payment to the Dawits by mistake, and straight back. Now neither family has ever
   lapsed, and 2920.00 can be paid for Dawit, though his family paid nothing. No request restores the
   lapse. A backdated payment would first get `would_cover_the_past`, but a move always has a reason,
   so nothing stops the officer. This widens the first open question in NOTES.md.
2. **Should a payment count toward a warning that already allowed for it?** It does, which is hard to
   square with "it counts once at most". The Dawits pay 40.00 on February 20, are warned on March 1 to
   pay the other 20.00, and don't. Dawit dies on March 20, lapsed. On March 25 their 40.00 is moved away
   and back. With no new money, the lapse is gone, and a payout of 2960.00 gets 201.
3. **Should a family lapse with a day's notice, after being told that it's paid up?** It can. The
   Dawits are warned on March 1, and the Bekeles' 60.00 is posted to them on March 2. On March 12 their
   standing says "Coverage can't lapse before 2027-03-27". They're warned for 20.00 and pay it, and it
   says "The dues are paid up". The 60.00 is moved on March 15, and on March 16 they're lapsed. The
   move's minute doesn't say that the first warning stands again. This is the second open question in
   NOTES.md.
4. **Should a payment that's reversed and entered again count twice toward a warning?** It does, on the
   days between. The Dawits are warned on March 1 to pay 60.00. On March 5 they pay 30.00, which is
   typed as 35.00. On March 6 it's reversed, and entered as 30.00 on March 5. That meets the warning,
   and they're covered on March 16.
5. **Should erasing a death undo a departure?** It does. Dawit's wife leaves on February 10. Someone
   else's death is then entered for her, as February 5. A correction erases it, and sends her stays as
   they then read. She's back in the household with no last day, and is `covered` on March 1.
6. **Should a move flag a payout that it has made wrong?** It doesn't. With dues from 2026-10-01, the
   Bekeles' 60.00 is posted to the Dawits on 2026-12-20. Both holders die on December 30 and are paid,
   and the Bekeles close on December 31. After the move, the Bekeles have paid their arrears twice, by
   the payment and by a deduction, with no later charges for the 60.00 to go to. The Dawits had nothing
   deducted, though they owed 60.00. Both payouts have `records_changed` false.

### What else I tried, and found right
- **The built server:** strangers and a removed officer; 16 moves and reversals of one payment at once;
  one idempotency key at once and after a kill; a second server on the same folder and a journal cut
  short, which both refuse to start; Amharic names, odd amounts, ids, cursors and blank reasons;
  February 29, dues on the 31st, and paging through deaths before 1970. With 3,000 households, the
  slowest list took under a second.
- **About 300 random histories** of 160 steps, in a copy whose date I could shift, with a restart on
  each new day. They mixed payments, moves, reversals, warnings, fines, amendments, payouts,
  corrections and changes of household. The money always added up, no past day fell into a lapse or
  left one without an exception, and no request got a 500.
- **A clock that's set back** by hours between a warning and its payment.
- **A family that lapses every month,** in that copy. Reads stay under 10 ms, but moving one of their
  payments away takes 0.1 s after 10 years and 0.9 s after 20, and gets 422 `over_cpu` after 30. No real
  family has that history, so I don't count it as a bug.

## 2027-01-09, at 8ade508
This second review has the same code, and looked where the first didn't: households, bylaws, officers,
upgrades and a date that goes back. I found two bugs. Both need the date to go back a day, as README.md
says a new time zone can make it, so they're rare. There are five more questions for the owner.

The bylaws are as above, and Bekele holds a membership from 2026-01-01. I saw each case in the program as
it's committed: those in March in scenario tests, and the others in the built server.

### Bug 1: a family that has paid ahead lapses, and its death is refused
- **Input:** Bekele's dues run from 2026-12-01. On March 1 at 09:00 UTC, record his payment of 120.00.
  Restart with `TIME_ZONE=Pacific/Honolulu`, where it's February 28. `/alerts` now says that 60.00 is in
  arrears and the family has to be warned, so warn them. On March 20, enter his death.
- **Right answer:** He's covered, and the benefit is 3000.00. The family had paid twice the sum that it
  was told, two weeks before its last day. Rules 7 and 8 in NOTES.md rule out both the lapse and the
  explanation, though README.md counts only the payments that are recorded after a warning.
- **What it did:** His benefit got 409 `not_covered`. The standing said "Coverage lapsed on 2027-03-15,
  after a warning. It takes 0.00 to clear the arrears", while the statement had nothing owed and 40.00
  paid ahead. The explanation said "That wasn't paid in time" and "The arrears haven't been cleared".

### Bug 2: the only bylaws can be withdrawn from under a membership, and then the server panics for good
- **Input:** Start a new society in UTC, at 08:00 on January 9. Adopt bylaws that take effect that day,
  open a membership and record a payment. Restart with `TIME_ZONE=Pacific/Honolulu`, where it's
  January 8. To enter the bylaws again with that date, send `DELETE /bylaws/2027-01-09`.
- **Right answer:** It's refused, as it is before the restart, or else new bylaws can be entered. An
  officer who sets the zone late on the first evening shouldn't lose what they've entered.
- **What it did:** It answered 204. Then `/alerts`, the statement, the standing, the household's coverage
  and the explanation all got 500, with the panic "bylaws come before any membership". So did
  `POST /bylaws`, for January 8, January 9 and 2028. Going back to UTC didn't help, nor did closing the
  membership, and a new one gets `no_bylaws`. I found no request that makes the records usable again.

### For the owner to decide
These go on from the six above. Each follows from README.md or NOTES.md.

7. **Should a correction undo what another officer has just recorded?** It does, with no warning, and
   it's the only way to change a phone number. One officer reads the record of Almaz, Bekele's daughter,
   who's 25. Another records her marriage to Dawit, and she's covered as his spouse. The first sends her
   new phone number with the stays that they read, and gets 200. She's back in her father's household,
   and isn't covered. The minute gives the reason "new phone" and her old record, and doesn't say that
   her household changed.
8. **Should a lapsed holder be able to start afresh on the day of a death?** He can, with no reason.
   Bekele has been lapsed since March 16 and owes 80.00, and `reinstatement_days` is 30. On March 20 an
   officer opens a new membership for him, and then enters his death. The payout is 3000.00 with nothing
   deducted, and the opening's minute doesn't mention the lapse. Paying the 80.00 wouldn't have covered
   that day.
9. **Should waiving a mistaken fine meet a warning?** It does, and NOTES.md gives no other way to undo
   one. On March 1 the Bekeles are warned to pay 60.00. On March 5 they're fined 60.00 by mistake, and
   that's waived. They pay nothing, never lapse, and get 2920.00 for a death on March 20. Without the
   mistake it gets `not_covered`.
10. **Should an exception for one person follow them when they move?** It doesn't, and nothing says so
    at the move. Hana joins on January 1, and officers waive her waiting period for the year. On
    January 9 she opens her own membership. She was covered, and now waits until April 1. She isn't in
    `/alerts`.
11. **Should a mistaken closing be undone?** It can't be, though many families share a name. A family
    that has paid 220.00 ahead is closed by mistake, and gets a new membership that day. Moving their
    payment of January 2 to it gets `too_soon`, so the money stays on the closed account.

### What else I tried, and found right
- **Upgrades:** random records that were saved by the releases before benefits and before moved
  payments, with about 20 lapsed families each. About 970 answers from each were unchanged in this one.
  Once it has written to them, the older releases refuse to start, and say what they'd lose.
- **60 random histories** of moves, marriages, takeovers, deaths, closings and corrections, mostly
  backdated, with age limits, newborns and amendments. Each day's status and the alerts' dates agreed
  with a separate calculation from the saved stays, and no request got a 500.
- **Officers:** two chairs who remove each other at once, a restart with a removed chair's name, an
  invitation that's retried or used twice, and Amharic names and passwords.
- **Input:** misspelt and repeated fields, one idempotency key for different requests, control
  characters in names and reasons, reversed ranges, and paging through the minutes. A query parameter
  with the wrong name is ignored, so `?date=` gets today's answer, which does give its date.
- **The data folder:** copied while in use, reached through a link, and replaced while in use, when a
  write gets 503.
- **Size:** with 6,000 households of six and 27 years of dues, `/alerts` takes 0.1 s, or 2.2 s when it
  looks ten years ahead. A takeover and a closing of a household of 500 take 0.3 s together.
