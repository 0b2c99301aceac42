# Notes

## What must always hold
1. A payment settles our oldest dues first, and none of our money goes missing.
2. A payment or a deduction never takes a day that has come out of a lapse, unless a recorded
   exception names that day.
3. Once I have served my waiting period, no move, marriage, takeover or amendment makes me wait
   again.
4. Our coverage never lapses until we have been warned and the whole warning period has run.
5. If we pay the sum that we were told, by the day that we were told, that warning never ends our
   coverage. Once the day on which we met it is over, no moved payment changes that.
6. Moving a payment never changes its amount or its date, or makes it count toward a warning that had
   already allowed for it. From the day that it's moved, it counts once at most, for one family,
   however often it's moved.
7. An explanation never says that we failed to pay a sum that we paid in time, or that we cleared
   arrears with a payment that has been moved away.
8. I am in one household at a time, and a membership has one holder at a time.
9. I am never moved out of a lapsed household for a past day, unless I had died or an officer has
   recorded why.
10. A correction never erases a death that it doesn't mention.
11. A death is paid only if the records then show that it was covered, and never has two payouts that
    stand. A payout never changes, except to be reversed once.
12. What we're paid and what's deducted add up to the benefit, and the deduction is credited to us
    exactly once while the payout stands.
13. Only officers see or change the records, and every change is in the minutes, which nobody can
    alter.
14. A date that goes back never makes us lapse with our dues paid, or leaves the society without
    bylaws.

## Other rules

### Officers and minutes
- A server keeps one society. Every officer may see and record everything, and families don't sign in.
- Removing a chair withdraws all open invitations. An officer who forgets their password is removed
  and invited again.
- Invitations and removals are in the minutes. Joining, a new password and a chair who's added at
  startup aren't.
- A marriage's reason and lapsed days are in the minute of the newcomer's move, which is listed under
  them and both households.
- The minute of a reversal, a withdrawn warning or an exception's ending names the membership.

### Bylaws and waiting
- Once there's a membership, an amendment can't take effect until a warning period from today has
  passed, so enter past years' bylaws first. Records that have a membership and no bylaws take one
  version of any date, and then work again.
- Age limits and amendments need no warning: whoever they leave out is listed ahead of time, but loses
  coverage on the date, told or not. An age limit ends coverage on the birthday, which for February 29
  is March 1 in other years.
- Waiting days are earned in any member household, as any relative, and during a lapse. They're never
  lost, however long a lapse or a gap between households is. An amendment can shorten the wait of
  someone who has joined, but not lengthen it.

### Households
- Births, deaths, moves, marriages, takeovers and closings can be backdated, which changes past
  coverage to fit the facts. They can't be dated ahead. A person's are entered in order, and anything
  else takes a correction. But a death, a departure or a closing may cut short their last stay, even
  if it had already ended.
- Someone is in their household on the day that they die, but not on the day that they leave.
- A membership outlives its holder. Its debts, warnings and lapses stay with it through a takeover, and
  don't follow anyone who moves out. So a lapsed holder can open a new membership, with no reason, and
  be covered that day with nothing to deduct, even if his death is then entered for it.
- Whoever moves or marries into a lapsed household is lapsed from the day that they arrive, with no
  warning of their own.
- A household's relations are what officers record, even two spouses. Only a marriage is refused if
  the holder has a spouse on its day. Whoever marries in is the holder's spouse, a child's or sibling's
  in-law, or else `other`. In a takeover, other relatives keep their relation unless it's restated.
- A closing can't be undone. The family can open a new membership, but a payment that's dated before
  that opening can't be moved to it, so money that was paid ahead stays on the closed account.
- A correction replaces all of a person's stays with those that it sends, even if it's only meant to
  change a phone number. So it undoes a move or a marriage that another officer has entered since the
  record was read, and its minute doesn't say that the household changed.
- If a mistaken death cut short a stay that had ended with a departure, erasing the death undoes the
  departure too, unless the correction sends the stay's true last day.

### Dues and credits
- A month's dues are those of the bylaws in force as it begins. Someone who joins after the due day
  pays from the next month. A due day past the month's end is its last day.
- Dues before `dues_from` are taken as settled. They go on during a lapse, and until the closing.
- Fines and dues are settled together, oldest first. A waiver settles them as a payment does, and
  money paid ahead settles later charges.
- A fine falls due on the day that the missed turn is recorded. An outcome is final, so a mistaken
  fine is waived, and that waiver counts toward a warning as any other does.
- A reversed credit counts until the day of its reversal. If it's entered again with its first date,
  or a death is paid again with its first date, both credits count on the days between, and together
  they can meet a warning.

### Warnings and lapses
- The service sends no mail. It lists the families to warn, and the warning period starts on the day
  that an officer records having told the family. A family that nobody has told stays covered, and
  lapses from before these records can't be entered.
- A warning asks for the arrears of its day, and keeps that sum and the terms that it was given under.
  Part payment doesn't extend it. If a credit that was recorded before it, even earlier that day, is
  reversed or moved away, that money is in arrears again, and needs a new warning once this one is met.
- A warning is met on the date of the credit that completes it, or on its own day if that's later,
  even if the credit was entered or moved in afterward. A credit that's reversed stops counting toward
  it, but that revives it only until the day on which it was met is over. So a mistaken payment or move
  with an earlier date can let a family off its warning, even if it's undone at once.
- If a warning is revived on the day that the next was given, both stand. The standing and the alerts
  show the one that runs out first, or of two that run out together, the larger sum left.
- A warning can be withdrawn until it runs out, and a closing doesn't withdraw it. If it runs out after
  the closing, the standing lists a lapse that affects nobody, and a payment that's backdated to change
  that lapse still needs a reason.
- The days that a backdated or moved payment took out of a lapse stay out, and their exceptions stay,
  even if it's then reversed or moved back. No request restores the lapse, and since a move always has
  a reason, nothing stops a mistaken one.
- The standing for the last days of a lapse says "A lapse has been paid off" even if the payment that
  ended it has since been moved away, and gives the arrears beside that.
- Alerts look 30 days past the warning period, and leave out a family that's only in its grace, or
  that has paid off a lapse and is waiting for coverage to resume.

### Exceptions
- An exception that's ended early runs on for a warning period, and its past days can't be taken back.
- An exception is one membership's, even if it names a person. It stops applying when they move out,
  and nothing says so at the move.

### Benefits
- A backdated payout ignores credits that are dated after it. Arrears that were paid or deducted since
  its day are deducted again, and the family has that money as paid ahead.
- A moved payment neither changes a payout nor sets its `records_changed`. If the right family's
  arrears were deducted, the payment goes to their later charges, and a closed membership has none.
- A payout's summary and reasons are the explanation's from just before it, so they don't allow for
  its own deduction.
- A payout stands even if the death is erased. Reading the person's benefit still gives it, and
  another payout gets `no_death`.
- Each line of the unpaid list has the sums for that payout alone, made today. Two deaths in one
  household may both show the same arrears, which only the first payout takes.

### Dates and limits
- An answer about a future day supposes that nothing more is paid or recorded.
- If the date goes back, a day is still over once anything has been recorded on a later one, and a
  credit that's dated after today holds up a new warning even if it was reversed or moved away.
- Dates and monthly dues are Gregorian. Dates run from 1850 to 2200, a period in the bylaws to 3,660
  days, and an amount to 100,000,000.
- A query parameter with the wrong name is ignored, so `?date=` in place of `?on=` gets today's answer.
