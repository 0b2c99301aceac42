# Mutual Aid Membership

An HTTP service for an iddir, a parish burial society. Officers enter the bylaws, dues, turns of
service, marriages and moves. The service works out which relatives each membership covered on any
day, lists the families that are heading for a lapse, and explains each answer with dates. It
also works out and records funeral benefits.

## Running it
Build it with `stet build`, and start it with the first chair's name and password:

    CHAIR_NAME=abebe CHAIR_PASSWORD='a long password' TIME_ZONE=Africa/Addis_Ababa tmp/main

It listens on `HOST` and `PORT` (127.0.0.1:8080), and keeps its records in the folder `DATA` (data).
`TIME_ZONE` (UTC) decides when a day begins. To hand on the chair, start it with a new name and
password, and have the new chair remove the old one. The name can't be an officer's or an earlier
chair's.

In another shell, enroll a member and ask about him:

    api() { p=$1; shift; curl -s "127.0.0.1:8080$p" -H "Authorization: Bearer $TOKEN" "$@"; echo; }
    field() { python3 -c "import json, sys; print(json.load(sys.stdin)['$1'])"; }
    TOKEN=$(curl -s 127.0.0.1:8080/login --json '{"name": "abebe", "password": "a long password"}' | field token)

    api /bylaws --json '{"effective_on": "2020-01-01", "monthly_dues": 20, "waiting_days": 90,
      "grace_days": 10, "warning_days": 14,
      "covers": [{"relation": "spouse"}, {"relation": "child", "under_age": 25}]}'
    BEKELE=$(api /people --json '{"name": "Bekele", "born_on": "1960-05-01"}' | field id)
    FAMILY=$(api /memberships --json '{"name": "the Bekele household", "holder_id": "'$BEKELE'",
      "on": "2026-01-01"}' | field id)
    api /memberships/$FAMILY/payments --json '{"amount": 100}'
    api /alerts
    api /memberships/$FAMILY/warnings --json '{"how": "told Bekele after the liturgy"}'
    api /people/$BEKELE/explanation

## How coverage works
Someone is covered on a day if they're in a member household, the bylaws cover their relation and
age, they have served the waiting period, and the membership hasn't lapsed. An exception can waive
any of the last three.

A charge that's unpaid after its grace is in arrears, and the family appears in `/alerts`. An officer
tells them, and records the warning. It's met when the payments and waivers that are recorded after it
add up to its `asked_for` by the end of `pay_by`, and it never takes more. If it runs out unmet,
coverage lapses, and comes back the day after all the arrears are paid.

A new time zone can set the date back. While a family has a credit or a warning that's dated after
today, a new warning gets 409 `too_soon`, unless it gets `closed`, `no_arrears` or `already_warned`.
Once there's a membership, withdrawing a version of the bylaws gets 409 `in_force` if it's the only one,
if its day has come, or if anything was minuted on or after that day.

A payment counts from its date. If that would take days through today out of a lapse, it needs a
`reason`, or it gets 409 `would_cover_the_past`. With one, each run of those days is recorded as an
exception for the household.

A move, marriage, opening or departure needs a `reason` in the same way if it takes someone out of a
household for a day before today on which that membership was lapsed, wherever they go and whatever
exceptions there are. Its minute gives those days. A reason is minuted whether it was needed or not,
and can't be blank.

A correction keeps `died_on` and `phone` if they're left out, and `null` erases them. If it changes a
death, and the last stay is sent still ending on the old day, that stay ends on the new day, or goes on
if the death is erased. If that would break another rule, the correction is refused.

| Bylaw | Meaning |
|-|-|
| `effective_on` | When this version starts. An amendment is a whole new version |
| `covers` | The relations covered besides the holder, each with an optional `under_age`: `spouse`, `child`, `child_in_law`, `grandchild`, `parent`, `parent_in_law`, `grandparent`, `sibling`, `sibling_in_law`, `other` |
| `waiting_days` | Days to spend in member households before coverage starts |
| `newborns_wait` | If false, a child who is enrolled from birth doesn't wait (true) |
| `monthly_dues`, `due_day` | The dues, and their day of the month (1) |
| `missed_turn_fine` | The fine for a missed turn of service (0) |
| `grace_days`, `warning_days` | Days allowed after a due date, and after a warning |
| `reinstatement_days` | Further days without coverage after a lapse is paid off (0) |
| `benefits` | What's paid for a death, each a `relation` and an `amount` above 0. The relation may be `holder`, or one that isn't covered (none) |
| `deducts_arrears` | If true, arrears are taken out of a benefit (false) |

## Moving a payment
A payment that went on the wrong account is moved to the family that paid it, even if either
membership is closed. They gain a new credit with its amount, date and note, and `moved_from`. That
counts as a payment that's recorded now, so it goes toward a warning that they have. But if it was on
their account when they were warned, it never counts toward that warning's sum, however it comes back,
though it settles their charges. If its date takes days out of a lapse, they're recorded as exceptions
with the move's `reason`.

The wrong family's statement still lists the old credit, with `moved_to`, but it settles nothing on any
day. If it helped to meet a warning on a day before the move, that warning gets a reprieve: it stays
cleared on the day that it was, the minute says so, and the money that they owe takes a new warning. One
that was met only on the day of the move stands again. A lapse that it paid off goes on, unless that
would put a day through today into a lapse, and then its warning gets a reprieve too. The explanation
then says that the lapse was ended by a payment that has since been moved away.

These refusals get 409, in this order:

| Error | Meaning |
|-|-|
| `not_a_payment` | It's a waiver or a deduction |
| `moved`, `reversed` | That has already happened to it. Reversing a credit that was moved gets `moved` too |
| `same_membership` | It's already theirs |
| `too_soon` | It's dated before their membership opened, or after today, as when a new time zone sets the date back |

## How benefits work
A payout goes by the household, relation, coverage and bylaws of the day of death, even if the
membership has since lapsed, closed or changed hands. These refusals get 409, in this order:

| Error | Meaning |
|-|-|
| `no_death` | None is recorded |
| `already_paid` | The person has a payout that stands, meaning that it hasn't been reversed |
| `not_covered` | To pay anyway, record an exception first |
| `no_benefit` | The bylaws set none for the relation, so it takes both `amount` and `reason` |
| `benefit_is_set` | They do set one, and `amount` was sent |
| `too_soon` | `on` is before the death. A day after today gets 400, ahead of all these |

If those bylaws deduct arrears, `deducted` is the charges that were late by the day of death, less the
unreversed credits that are dated by the payout's day. It's never below 0 or above the `benefit`, and
the family is `paid` the rest. A deduction is a credit on the statement, with the payout's id and day.
It counts as a payment, so it needs the `reason` if its date takes days out of a lapse. Reversing the
payout reverses it, and reversing it alone gets 409 `is_deduction`.

A payout has its `id`, `person_id`, `membership_id`, `died_on`, `relation`, `status`, the explanation's
`summary` and `reasons`, the three sums, `paid_to`, `on`, `reason`, `officer` and `reversed_on`.
Corrections never alter it. Its `records_changed` is true while the records give another day of death
or none, another household or relation on that day, or no coverage on it.

## Routes
Bodies are JSON, dates look like 2027-03-01, and amounts have up to two decimal places. A `?` marks
an optional field, and an `on` that's left out is today. A list with `items` takes `limit`, and
`from` set to the last page's `next`. Send an `Idempotency-Key` header to make a retry safe.

| Route | Takes, or gives |
|-|-|
| **Answers** | |
| `GET /memberships/:id/coverage?on=` | Each relative in the household, and whether they were covered |
| `GET /people/:id/coverage?through=` | Their periods, covered or not, in every household |
| `GET /people/:id/explanation?on=` | Why, in dated sentences. For someone who has died, `on` defaults to that day |
| `GET /alerts?stage=&within_days=` | Who needs a warning, is warned or lapsed, will lose coverage, or has no holder |
| `GET /memberships/:id/standing?on=` | Its stage (`paid_up`, `in_grace`, `needs_warning`, `warned`, `lapsed` or `closed`), warnings and lapses |
| `GET /memberships/:id/statement?on=` | Its charges, how much of each is settled, and its credits |
| `GET /minutes?about=` | Who recorded what, for everyone or for one person or membership |
| **Bylaws and households** | |
| `GET`, `POST /bylaws`, `DELETE /bylaws/:effective_on` | See above |
| `GET /people?name=`, `GET /people/:id`, `POST /people` | `name`, `born_on`, `phone?` |
| `PUT /people/:id` | A correction: those, and `died_on?`, `stays`, `reason` |
| `GET /memberships`, `GET /memberships/:id`, `POST /memberships` | `name`, `holder_id`, `on?`, `dues_from?`, `reason?` |
| `POST /people/:id/moves` | `membership_id`, `relation`, `on?`, `reason?`. Also for a birth or a first enrollment |
| `POST /people/:id/departure` | `on?`, `reason?` |
| `POST /people/:id/death` | `on?` |
| `POST /marriages` | `member_id`, `newcomer_id`, `on?`, `reason?` |
| `POST /memberships/:id/takeover` | `successor_id`, `on?`, `relations?` (each a `person_id` and a `relation`) |
| `POST /memberships/:id/closing` | `reason`, `on?` |
| **Under `/memberships/:id`** | |
| `POST /payments` | `amount`, `on?`, `note?`, `reason?` |
| `POST /waivers` | `amount`, `reason` |
| `POST /credits/:id/reversal` | `reason` |
| `POST /credits/:id/transfer` | `membership_id` of the family that paid, `reason` |
| `GET`, `POST /turns` | `on`, `duty` |
| `POST /turns/:id/outcome` | `outcome`: `served`, `excused` or `missed` |
| `POST /warnings` | `how` the family was told |
| `POST /warnings/:id/withdrawal` | `reason` |
| `GET`, `POST /exceptions` | `first_day`, `last_day`, `waives` (any of `eligibility`, `waiting`, `lapse`), `reason`, `person_id?` |
| `POST /exceptions/:id/ending` | `reason` |
| **Benefits** | |
| `POST /people/:id/benefit` | `paid_to`, `on?`, `amount?`, `reason?` |
| `GET /people/:id/benefit` | The payout that stands, or else the three sums or the refusal for one made today |
| `POST /benefits/:id/reversal` | `reason` |
| `GET /benefits?first_day=&last_day=` | Payouts by their day, even reversed ones. `total_paid` and `total_deducted` add up all those in the range that stand |
| `GET /benefits/unpaid` | Covered deaths with a benefit in the bylaws and no payout that stands, oldest first. Each has `person_id`, `name`, `membership_id`, `household`, `died_on`, `relation` and the three sums |
| **Officers** | |
| `POST /login`, `POST /logout` | `name`, `password` |
| `GET`, `POST /officers`, `DELETE /officers/:id` | A chair invites a `name`, and hands over the `code` in the reply |
| `POST /join` | `code`, `password` |
| `POST /password` | `old_password`, `new_password` |

## What's proved, and what isn't
The proofs take the store's word for reading and saving rows, and are about calls that finish.

Below, a deduction counts as a payment, and a day "has come" if it's today or earlier.

A payment that was moved away counts as 0, even for the days before it was moved. So a warning can
take more than the family was last told was left, or stand again if it was met only that day. Reversing
a payment can do that too.

The rules on lapses are about a membership's days. Backdating a move or an opening, or making a
correction, changes which membership someone was in, and so can change whether they were covered. That
it takes a reason to leave lapsed days is checked on every change, and isn't proved.

### Proved of the calculations
These hold for any charges, payments, warnings and stays:
- No money goes to a charge while an older one is unpaid, and what's settled adds up to what was paid
  or what's due, whichever is less. Each of a membership's stored payments and waivers is counted
  once, and nobody else's is.
- A lapsed day always follows a stored warning whose whole period passed with the sum that it asked
  unpaid.
- Until a warning runs out, what's left to pay on it is the sum that it asked, less the payments and
  waivers recorded after it that still count. That leaves out a payment that's marked as one that it had
  allowed for. If they reach that sum at the end of any day of its period, it causes no lapse, and no
  explanation says that it wasn't paid in time. The order in which they were recorded is checked on
  every change.
- An explanation says that arrears were cleared on a day only if the credits that still count for that
  day cover all that was late.
- No warning that stands ends coverage sooner than an open membership's standing says. The sum that the
  standing asks for is enough to meet each warning that would end it on that day. It's only tested that
  it asks for no more.
- When a family that needs a warning is told that coverage can't lapse before a day, no new warning
  could end it sooner, even under an amendment that has been adopted.
- A payment never puts a day that has come into a lapse, and never takes its own day, or an earlier
  one, out of one. The days that are found for a backdated payment's exceptions are exactly those that
  it takes out, through today.
- Moving a payment away never puts a day that has come into a lapse, apart from days after the
  membership closed. Nor does a warning that was met on an earlier day ever end coverage because of it.
  A warning gets a reprieve only if it would otherwise lapse such a day, or lose the day on which it was
  met. Saving those reprieves is checked on every change. It's only tested that no others are saved.
- Someone who has served the waiting period never waits again because they move to another household,
  or because an amendment is adopted or withdrawn. It's only tested that they keep their earned days
  when they leave. A correction, or a backdated departure or closing, can take days away, since it says
  that they weren't there.
- Moving to another household never changes a stay that has ended, so backdating that can't undo a
  departure or a closing. A departure or a death never adds a day to a stay.
- A correction that's accepted keeps a death and a phone number that it leaves out. A last stay that's
  sent ending on the recorded day of death ends on the corrected one, or goes on if there's none, even
  past a departure. The other stays are as they were sent. Telling `null` from a field that's left out
  is only tested.
- Nobody is in two households on one day, and a household's list has just those who were in it.
- Someone is covered exactly when each condition is met or waived.
- Every day of a stay that's asked about is in exactly one of its periods, which has that day's
  status, and no other day is in any. Joining the periods of a person's stays is only tested.
- What's paid and what's deducted add up to the benefit, and the deduction is as "How benefits work"
  says. If one benefit covered the arrears with money to spare, the next payout deducts nothing,
  provided that it's dated no earlier, its death was no later, and no credit has been reversed or moved
  away since.

### Proved of every route
These are also checked on every change, and a route that's added later has to keep them:
- No payment is saved that would take a day out of a lapse, up to and including today, unless the same
  change records an exception for the whole household on just that run of days. No waiver does so at
  all. It's only tested that the exception has the officer's reason.
- A payment or a waiver is never dated ahead, edited or removed. It can be reversed or moved once, but
  not both, and a reversal is dated the day that it's recorded.
- A payment that's moved leaves one membership in the same change that gives one other membership one
  new credit, with the same amount, date and note. So it settles just one family's charges, however
  often it's moved. A waiver or a deduction is never moved. This doesn't limit its effect on coverage:
  a reprieve can keep the first family's warning met while it meets the second's.
- A payment that's moved in is marked with the warnings that are found to have allowed for it, and no
  other credit is marked. Finding those warnings, by following its moves, is only tested.
- A warning has the date and the bylaws' terms of the day that it's recorded, and asks for the
  arrears on that day's statement. None of the family's credits or warnings is then dated later. It's
  never edited, and is withdrawn only before it runs out.
- A fine falls due on the day that it's recorded, and a turn's outcome is final.
- A version of the bylaws is never edited. Once there are bylaws and a membership, an amendment waits
  out a warning period, and is withdrawn only if it starts after today and after every minute's date.
  Finding the latest of those is only tested. The last version is never withdrawn from under a
  membership.
- A membership is never removed or reopened, and keeps the dates of its opening and its first dues.
- An exception that's ended early runs on for a warning period.
- A person never has two payouts that stand. A payout is never edited or removed. It can be reversed
  once, and that's dated the day that it's recorded.
- A payout is saved only if the records then show a covered death. It has that day, household,
  relation and status, and is dated from the death through today.
- Its benefit is the one in the bylaws of the day of death, or if they set none, it has a reason. It
  deducts what "How benefits work" says. Fetching that day's bylaws and the membership's charges is
  only tested.
- A deduction above 0 is saved with its payout, as one credit of that sum and day to that membership,
  and is reversed just when the payout is. No other credit is a deduction.
- A minute is dated the day that it's recorded, and is never altered.

These rules say nothing of records that an earlier version saved. It's only tested that a fair request
is accepted, and that what's saved is what was sent.

It's also proved that only `/login`, `/join` and `/healthz` are open without signing in.

### Checked on every change, but not proved
- Whatever mix of payments, reversals, moved payments, fines, warnings and closings a change has, each
  day that has come stays lapsed or not as it was. That leaves out the days from a closing on, and
  those that come out of a lapse in a change with a payment and exceptions for them.
- A warning that was met on an earlier day stays met when a payment is moved away.
- A reprieve is saved only as a payment is moved from that membership, has the day on which the
  warning had been cleared, and is never removed.
- Nobody is taken out of a household for a day before today on which it was lapsed, unless they had
  died by then or the household's minutes gain a reason.
- Payments and warnings have ids in the order that they were recorded.
- A membership has one holder at a time, and has a household only while it's open.
- Every change to the records is an officer's, and is in the minutes of each person and membership
  that it concerns. A minute that's listed under any of them names at least one.

### Only tested
The rest is tested, partly with crashes and officers acting at once. That includes the parish's date,
the dues schedule, a statement's `owed`, `arrears` and `paid_ahead`, gathering the stored bylaws, fines
and exceptions, relations and ages, turning marriages and takeovers into moves, the alerts, the
explanations' wording, the order of refusals for a payout or a moved payment, `records_changed`, and
both lists of benefits with their totals.

The server is also compared with a model that lives through one day at a time (src/model/). That
has amendments, payments that are reversed, moved or backdated, with a reason or without, withdrawn
warnings, fines, moves, marriages, deaths, takeovers, closings, and payouts and their reversals. It
has no age limits, newborns, corrections or backdated changes to a household, and officers grant only
one-day exceptions for a lapse. Those have example tests. It does say whether a backdated move needs a
reason, and for which days. Its date only goes forward, so another test draws dates that go back, and
expects no lapse to begin with the dues paid.
