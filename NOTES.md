# Notes

## Open questions
1. Should the standing also say when a moved payment ended a lapse? It doesn't, since the owner asked
   that only the explanation's wording change. Asked about that lapse's last days, it gives the arrears
   and still adds "A lapse has been paid off".
2. Should a payment that's backdated or moved in, and then moved away on the same day, leave a warning
   met? It does if its date is earlier, since it counts from its date, as it would if it were reversed.
   So a mistaken move that's undone at once can let the wrong family off a warning.

## What must always hold
1. A payment settles our oldest dues first, and none of our money goes missing.
2. A payment or a deduction never takes a day that has come out of a lapse, unless a recorded
   exception names that day.
3. Once I have served my waiting period, no move, marriage, takeover or amendment makes me wait
   again.
4. Our coverage never lapses until we have been warned and the whole warning period has run.
5. I am in one household at a time, and a membership has one holder at a time.
6. Only officers see or change the records, and every change is in the minutes, which nobody can
   alter.
7. If we pay the sum that we were told, by the day that we were told, that warning never ends our
   coverage.
8. An explanation never says that we failed to pay a sum that we paid in time, or that we cleared
   arrears with a payment that has been moved away.
9. I am never moved out of a lapsed household for a past day, unless I had died or an officer has
   recorded why.
10. A correction never erases a death that it doesn't mention.
11. A death never has two payouts that stand, and is paid only if the records then show that it was
    covered.
12. What we're paid and what's deducted add up to the benefit, and the deduction is credited to us
    exactly once while the payout stands.
13. A payout never changes, except to be reversed once.
14. From the day that a payment is moved, it counts once at most, for one family, however often it's
    moved.
15. Moving a payment never changes its amount or its date.
16. Once the day on which we met a warning is over, no moved payment makes that warning end our
    coverage.
17. Moving a payment never makes it count toward a warning that had already allowed for it.
18. A date that goes back never makes us lapse with our dues paid, or leaves the society without
    bylaws.

## Other rules
- A server keeps one society. Every officer may see and record everything, and families don't sign in.
- Removing a chair withdraws all open invitations. An officer who forgets their password is removed
  and invited again.
- Invitations and removals are in the minutes. Joining, a new password and a chair who's added at
  startup aren't.
- A marriage's reason and lapsed days are in the minute of the newcomer's move, which is listed under
  them and both households.
- The minute of a reversal, a withdrawn warning or an exception's ending names the membership. Those
  that an earlier version saved may not.
- Once there's a membership, an amendment can't take effect until a warning period from today has
  passed, and it can be withdrawn until it does. Enter past years' bylaws first.
- Records that have a membership and no bylaws take one version of any date, and then work again.
- A month's dues are those of the bylaws in force as it begins. Someone who joins after the due day
  pays from the next month. A due day past the month's end is its last day.
- Dues before `dues_from` are taken as settled. They go on during a lapse, and until the closing.
- Fines and dues are settled together, oldest first. A waiver settles them as a payment does, and
  money paid ahead settles later charges.
- A fine falls due on the day that the missed turn is recorded. An outcome is final, so a mistaken
  fine is waived.
- A backdated payment's exceptions stay if it's reversed or moved, and the days that it took out of a
  lapse stay out.
- A reversed payment or waiver counts until the day of its reversal. If it was recorded before a
  warning, even earlier that day, its reversal doesn't change what's left to pay on that warning. The
  money is in arrears again, and needs a new warning once that one is met.
- One that was recorded after a warning stops counting toward it when it's reversed. That doesn't
  revive a warning that was met on an earlier day.
- If a reversal revives a warning on the day that the next was given, both stand. The standing and
  the alerts show the one that runs out first, or of two that run out together, the larger sum left.
- A warning is met on the date of the credit that completes it, or on its own day if that's later,
  even if the credit was entered or moved in afterward. That day is over once anything has been
  recorded on a later one, even if the date then goes back.
- A warning's sum stays as it was told, even if it allowed for a payment that's since been moved away.
- A payment that an earlier version moved back still counts toward a warning that had allowed for it,
  until it's moved again.
- The service sends no mail. It lists the families to warn, and the warning period starts on the day
  that an officer records having told the family. A family that nobody has told stays covered.
- A lapse is the membership's. Whoever moves or marries into a lapsed household is lapsed from the
  day that they arrive, with no warning of their own.
- Only an end of coverage for arrears is a lapse. Age limits and amendments need no warning: whoever
  they leave out is listed ahead of time, but loses coverage on the date, told or not.
- A warning asks for the arrears of its day, and keeps the terms that it was given under. Part
  payment doesn't extend it. It can be withdrawn until it runs out.
- A closing doesn't withdraw a warning. If that runs out afterward, the standing lists a lapse that
  affects nobody. A payment that's backdated to change that lapse still needs a reason.
- A credit that's dated after today holds up a new warning even if it was reversed or moved away.
- Warnings can't be backdated, so lapses from before these records can't be entered.
- An exception that's ended early runs on for a warning period, and its past days can't be taken back.
- Waiting days are earned in any member household, as any relative, and during a lapse. An amendment
  can shorten the wait of someone who has joined, but not lengthen it.
- Earned waiting time is never lost, in a lapse or in a gap between households, however long.
- Births, deaths, moves, marriages, takeovers and closings can be backdated, which changes past
  coverage to fit the facts. They can't be dated ahead. A person's are entered in order, and anything
  else takes a correction. But a death, a departure or a closing may cut short their last stay, even
  if it had already ended.
- Someone is in their household on the day that they die, but not on the day that they leave.
- A membership outlives its holder. Its debts and warnings stay with it through a takeover, and don't
  follow anyone who moves out. Other relatives keep their relation unless the takeover restates it.
- A household's relations are what officers record, even two spouses. Only a marriage is refused if
  the holder has a spouse on its day.
- Whoever marries in is the holder's spouse, a child's or sibling's in-law, or else `other`.
- An age limit ends coverage on the birthday, which for February 29 is March 1 in other years.
- A deduction counts as a payment wherever these notes speak of one, but is never moved, and is
  reversed only with its payout.
- A reversed deduction counts until its reversal. If the death is paid again with the first date, both
  deductions count on the days between.
- A backdated payout ignores credits that are dated after it. Arrears that were paid or deducted since
  its day are deducted again, and the family has that money as paid ahead.
- Moving a payment changes no payout. If the right family's arrears were deducted, the payment goes to
  their later charges.
- A payout's summary and reasons are the explanation's from just before it, so they don't allow for
  its own deduction.
- A payout stands even if the death is erased. Reading the person's benefit still gives it, and
  another payout gets `no_death`.
- Each line of the unpaid list has the sums for that payout alone, made today. Two deaths in one
  household may both show the same arrears, which only the first payout takes.
- An answer about a future day supposes that nothing more is paid or recorded.
- Alerts look 30 days past the warning period, and leave out a family that's only in its grace, or
  that has paid off a lapse and is waiting for coverage to resume.
- Dates and monthly dues are Gregorian.
- Dates run from 1850 to 2200, a period in the bylaws to 3,660 days, and an amount to 100,000,000.
