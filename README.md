# Mutual Aid Membership

This is an HTTP service for an iddir, a parish burial society. Its main job is to answer the question
that comes up when someone dies: were they covered on that day, and why?

The society's officers enter its bylaws, its households, and what each family has paid. From those
records the service works out who was covered on any day, and explains each answer in dated sentences
that can be read to the family. It also lists the families that are about to lose their coverage, and
works out and records funeral benefits.

## Trying it
Build the server, and start it with a name and a password for the first chair:

    stet build
    CHAIR_NAME=abebe CHAIR_PASSWORD='a long password' tmp/main

In another shell, sign in. You'll need `curl` and `python3`.

    api() { p=$1; shift; curl -s "127.0.0.1:8080$p" -H "Authorization: Bearer $TOKEN" "$@"; echo; }
    field() { python3 -c "import json, sys; print(json.load(sys.stdin)['$1'])"; }
    TOKEN=$(curl -s 127.0.0.1:8080/login --json '{"name": "abebe", "password": "a long password"}' | field token)

Enter the bylaws. Then enroll Bekele from January 2026 with five months' dues paid, and record that he
married Tsehay in March:

    api /bylaws --json '{"effective_on": "2020-01-01", "monthly_dues": 20, "waiting_days": 90,
      "grace_days": 10, "warning_days": 14,
      "covers": [{"relation": "spouse"}, {"relation": "child", "under_age": 25}]}'
    BEKELE=$(api /people --json '{"name": "Bekele", "born_on": "1960-05-01"}' | field id)
    TSEHAY=$(api /people --json '{"name": "Tsehay", "born_on": "1964-02-01"}' | field id)
    FAMILY=$(api /memberships --json '{"name": "the Bekele household", "holder_id": "'$BEKELE'",
      "on": "2026-01-01"}' | field id)
    api /memberships/$FAMILY/payments --json '{"amount": 100, "on": "2026-01-01"}'
    api /marriages --json '{"member_id": "'$BEKELE'", "newcomer_id": "'$TSEHAY'", "on": "2026-03-01"}'

Now ask who was covered on April 15:

    api "/memberships/$FAMILY/coverage?on=2026-04-15"

Bekele was, and Tsehay wasn't yet. Here the answer is spread over lines, and its ids are left out:

    {"on":"2026-04-15","relatives":[
      {"person_id":"…","name":"Bekele","relation":"holder","is_covered":true,"status":"covered"},
      {"person_id":"…","name":"Tsehay","relation":"spouse","is_covered":false,"status":"waiting"}]}

Ask why she wasn't:

    api "/people/$TSEHAY/explanation?on=2026-04-15" |
      python3 -c "import json, sys; e = json.load(sys.stdin); print(e['summary'], *e['reasons'], sep='\n')"

That prints:

    Tsehay was not covered on 2026-04-15, because of the waiting period.
    Tsehay is recorded in the Bekele household as spouse from 2026-03-01.
    The bylaws of 2020-01-01 cover any spouse.
    By that day, 45 of the 90 waiting days had been served. The first day after the wait is 2026-05-30.
    The membership hadn't lapsed. Its standing at the end of that day: The dues are paid up.

The family has paid nothing since, so `api /alerts` lists it as needing a warning.

## How coverage works
A *membership* belongs to one household. One person is its *holder*, and everyone else in it is
recorded by their relation to the holder. A *stay* is a run of days that one person spends in one
household as one kind of relative, so a move, a marriage or a takeover ends one stay and begins another.

Someone is covered on a day if all of these are true:
1. They're in a member household.
2. The bylaws cover their relation and their age.
3. They have served the waiting period.
4. The membership hasn't lapsed.

Officers can record an *exception*, which waives any of the last three for some days. Whatever an
officer records also goes in the *minutes*, with their name and the date.

### Dues, warnings and lapses
A family is *charged* its monthly dues, and a fine if it misses a turn of service. Its *credits* settle
those charges, oldest first. A credit is a payment, a waiver, or a deduction from a funeral benefit.

A charge that's unpaid after its days of grace is in *arrears*, and the family then appears in
`/alerts`. An officer tells them, and records the *warning*. They meet it when the credits that are
recorded after it add up to its `asked_for` by the end of its `pay_by`, and it never takes more. If it
runs out unmet, their coverage *lapses*. It comes back the day after all the arrears are paid.

### Entering something late
A payment counts from its date, even if it's entered later. If that would take days through today out
of a lapse, it needs a `reason`, or it gets 409 `would_cover_the_past`. With a reason, each run of those
days is recorded as an exception for the household.

A move, marriage, opening or departure needs a `reason` in the same way if it takes someone out of a
household for a day before today on which that membership was lapsed. That's so wherever they go, and
whatever exceptions there are. Its minute gives those days. A reason is minuted whether it was needed or
not, and can't be blank.

### Correcting a person's record
A correction sends the whole record again, with its stays. It keeps `died_on` and `phone` if they're
left out, and `null` erases them. If it changes a death, and the last stay is sent still ending on the
old day, that stay ends on the new day, or goes on if the death is erased. If that would break another
rule, the correction is refused.

### Moving a payment
A payment that went on the wrong account is moved to the family that paid it, even if either
membership is closed. They gain a new credit with its amount, date and note, and `moved_from`. That
counts as a payment that's recorded now, so it goes toward a warning that they have. But if it was on
their account when they were warned, that warning has already *allowed for* it. It then settles their
charges but never counts toward that warning, however it comes back. If its date takes days out of a
lapse, they're recorded as exceptions with the move's `reason`.

The wrong family's statement still lists the old credit, with `moved_to`, but it settles nothing on any
day. If it helped to meet a warning on a day before the move, that warning gets a *reprieve*: it stays
cleared on the day that it was, the minute says so, and the money that they owe takes a new warning. One
that was met only on the day of the move stands again. A lapse that it paid off goes on, unless that
would put a day through today into a lapse, and then its warning gets a reprieve too. The explanation
then says that the lapse was ended by a payment that has since been moved away.

These refusals get 409, in this order:

| Error | Meaning |
|-|-|
| `not_a_payment` | It's a waiver or a deduction |
| `moved`, `reversed` | That has already happened to it. Reversing a credit that was moved gets `moved` too |
| `same_membership` | It's already theirs |
| `too_soon` | It's dated before their membership opened, or after today, as when a new time zone sets the date back |

## How benefits work
When someone dies, an officer records a *payout* of their funeral benefit. It goes by the household,
relation, coverage and bylaws of the day of death, even if the membership has since lapsed, closed or
changed hands. These refusals get 409, in this order:

| Error | Meaning |
|-|-|
| `no_death` | None is recorded |
| `already_paid` | The person has a payout that stands, meaning that it hasn't been reversed |
| `not_covered` | To pay anyway, record an exception first |
| `no_benefit` | The bylaws set none for the relation, so it takes both `amount` and `reason` |
| `benefit_is_set` | They do set one, and `amount` was sent |
| `too_soon` | `on` is before the death. A day after today gets 400, ahead of all these |

If those bylaws deduct arrears, `deducted` is the charges that were late by the day of death, less the
unreversed credits that are dated by the payout's day. It's never below 0 or above the `benefit`, and
the family is `paid` the rest. A deduction is a credit on the statement, with the payout's id and day.
It counts as a payment, so it needs the `reason` if its date takes days out of a lapse. Reversing the
payout reverses it, and reversing it alone gets 409 `is_deduction`.

A payout has its `id`, `person_id`, `membership_id`, `died_on`, `relation`, `status`, the explanation's
`summary` and `reasons`, the three sums, `paid_to`, `on`, `reason`, `officer` and `reversed_on`.
Corrections never alter it. Its `records_changed` is true while the records give another day of death
or none, another household or relation on that day, or no coverage on it.

## The bylaws
A value in parentheses is the one that's used if the field is left out.

| Bylaw | Meaning |
|-|-|
| `effective_on` | When this version starts. An amendment is a whole new version |
| `covers` | The relations covered besides the holder, each with an optional `under_age`: `spouse`, `child`, `child_in_law`, `grandchild`, `parent`, `parent_in_law`, `grandparent`, `sibling`, `sibling_in_law`, `other` |
| `waiting_days` | Days to spend in member households before coverage starts |
| `newborns_wait` | If false, a child who is enrolled from birth doesn't wait (true) |
| `monthly_dues`, `due_day` | The dues, and their day of the month (1) |
| `missed_turn_fine` | The fine for a missed turn of service (0) |
| `grace_days`, `warning_days` | Days allowed after a due date, and after a warning |
| `reinstatement_days` | Further days without coverage after a lapse is paid off (0) |
| `benefits` | What's paid for a death, each a `relation` and an `amount` above 0. The relation may be `holder`, or one that isn't covered (none) |
| `deducts_arrears` | If true, arrears are taken out of a benefit (false) |

Once there's a membership, withdrawing a version of the bylaws gets 409 `in_force` if it's the only one,
if its day has come, or if anything was minuted on or after that day.

## Routes
Bodies are JSON, dates look like 2027-03-01, and amounts have up to two decimal places. A `?` marks
an optional field, and an `on` that's left out is today. A list with `items` takes `limit`, and
`from` set to the last page's `next`. Send an `Idempotency-Key` header to make a retry safe.

| Route | Takes, or gives |
|-|-|
| **Answers** | |
| `GET /memberships/:id/coverage?on=` | Each relative in the household, and whether they were covered |
| `GET /people/:id/coverage?through=` | Their periods, covered or not, in every household |
| `GET /people/:id/explanation?on=` | Why, in dated sentences. For someone who has died, `on` defaults to that day |
| `GET /alerts?stage=&within_days=` | Who needs a warning, is warned or lapsed, will lose coverage, or has no holder |
| `GET /memberships/:id/standing?on=` | Its stage (`paid_up`, `in_grace`, `needs_warning`, `warned`, `lapsed` or `closed`), warnings and lapses |
| `GET /memberships/:id/statement?on=` | Its charges, how much of each is settled, and its credits |
| `GET /minutes?about=` | Who recorded what, for everyone or for one person or membership |
| **Bylaws and households** | |
| `GET`, `POST /bylaws`, `DELETE /bylaws/:effective_on` | See above |
| `GET /people?name=`, `GET /people/:id`, `POST /people` | `name`, `born_on`, `phone?` |
| `PUT /people/:id` | A correction: those, and `died_on?`, `stays`, `reason` |
| `GET /memberships`, `GET /memberships/:id`, `POST /memberships` | `name`, `holder_id`, `on?`, `dues_from?`, `reason?` |
| `POST /people/:id/moves` | `membership_id`, `relation`, `on?`, `reason?`. Also for a birth or a first enrollment |
| `POST /people/:id/departure` | `on?`, `reason?` |
| `POST /people/:id/death` | `on?` |
| `POST /marriages` | `member_id`, `newcomer_id`, `on?`, `reason?` |
| `POST /memberships/:id/takeover` | `successor_id`, `on?`, `relations?` (each a `person_id` and a `relation`) |
| `POST /memberships/:id/closing` | `reason`, `on?` |
| **Under `/memberships/:id`** | |
| `POST /payments` | `amount`, `on?`, `note?`, `reason?` |
| `POST /waivers` | `amount`, `reason` |
| `POST /credits/:id/reversal` | `reason` |
| `POST /credits/:id/transfer` | `membership_id` of the family that paid, `reason` |
| `GET`, `POST /turns` | `on`, `duty` |
| `POST /turns/:id/outcome` | `outcome`: `served`, `excused` or `missed` |
| `POST /warnings` | `how` the family was told |
| `POST /warnings/:id/withdrawal` | `reason` |
| `GET`, `POST /exceptions` | `first_day`, `last_day`, `waives` (any of `eligibility`, `waiting`, `lapse`), `reason`, `person_id?` |
| `POST /exceptions/:id/ending` | `reason` |
| **Benefits** | |
| `POST /people/:id/benefit` | `paid_to`, `on?`, `amount?`, `reason?` |
| `GET /people/:id/benefit` | The payout that stands, or else the three sums or the refusal for one made today |
| `POST /benefits/:id/reversal` | `reason` |
| `GET /benefits?first_day=&last_day=` | Payouts by their day, even reversed ones. `total_paid` and `total_deducted` add up all those in the range that stand |
| `GET /benefits/unpaid` | Covered deaths with a benefit in the bylaws and no payout that stands, oldest first. Each has `person_id`, `name`, `membership_id`, `household`, `died_on`, `relation` and the three sums |
| **Officers** | |
| `POST /login`, `POST /logout` | `name`, `password` |
| `GET`, `POST /officers`, `DELETE /officers/:id` | A chair invites a `name`, and hands over the `code` in the reply |
| `POST /join` | `code`, `password` |
| `POST /password` | `old_password`, `new_password` |

## Running it for a parish
The server listens on `HOST` and `PORT`, which are 127.0.0.1 and 8080 unless you set them. It keeps its
records in the folder that `DATA` names, or else in `data`. To hand on the chair, start it with a new
`CHAIR_NAME` and `CHAIR_PASSWORD`, and have the new chair remove the old one. The name can't be an
officer's or an earlier chair's.

`TIME_ZONE` decides when a day begins. It's UTC unless you give a name such as `Africa/Addis_Ababa`, and
changing it can set the date back. While a family has a credit or a warning that's dated after today, a
new warning gets 409 `too_soon`, unless it gets `closed`, `no_arrears` or `already_warned`.

## What's proved, and what's only tested
A rule is **proved** if the compiler has shown that no input can break it. A rule is **checked** if the
server tests it on every change, and saves nothing when it fails. The rest is only **tested**.

These are the rules that must always hold, numbered as in [NOTES.md](NOTES.md). A deduction counts as a
payment here, and a day "has come" if it's today or earlier.

1. **Payments settle the oldest dues first.** That's proved. So is that no money is held back while a
   charge is unpaid, and that each of a family's credits is counted once, and nobody else's is.
2. **Paying late doesn't cover the past.** It's proved that a payment takes a day that has come out of a
   lapse only together with an exception for just those days, and that a waiver never does. It's checked
   that no other change puts such a day into a lapse or takes it out, apart from the days from a closing
   on. That the exception has the officer's reason is only tested.
3. **Nobody waits twice.** That's proved of a move and of an amendment. It's only tested that marriages
   and takeovers are recorded as moves, and that someone who leaves keeps their days. A correction, or a
   backdated departure or closing, can take days away, since it says that they weren't there.
4. **Coverage lapses only after a full warning.** It's proved that every lapsed day follows a saved
   warning whose whole period passed unpaid. It's also proved that a warning has the date, the terms and
   the arrears of the day that it's recorded, and is never edited.
5. **Paying as told is enough.** That's proved, given that credits and warnings are kept in the order
   that they were recorded, which is checked. It's proved that a moved payment can't undo a warning that
   was met on an earlier day, once its reprieve is saved. Saving that is checked, and it's only tested
   that no needless reprieve is saved. If a payment toward a warning is reversed or moved away before
   the day on which it's met is over, the family can have more to pay than it was last told was left.
6. **A moved payment counts once.** It's proved that it leaves one family and reaches one other, with its
   amount and date, and doesn't count toward the warnings that are found to have allowed for it. Finding
   those is only tested. The money counts once, but a reprieve can keep the first family's warning met
   while it meets the second's.
7. **An explanation doesn't misstate what was paid.** It's proved that it never calls a warning unpaid
   that was paid in time, and says that arrears were cleared only if the credits that still count did
   clear them. The rest of its wording is only tested.
8. **A person is in one household at a time.** That's proved. It's checked that a membership has one
   holder at a time, and has a household only while it's open.
9. **Leaving lapsed days behind takes a reason.** That's checked. The proofs on lapses are about a
   membership's days, and a backdated move or a correction changes which membership someone was in.
10. **A correction keeps a death that it doesn't mention.** That's proved, and so is that it keeps the
    phone in the same way, and saves the stays as "Correcting a person's record" says. Telling `null` from
    a field that's left out is only tested.
11. **A death is paid once, and only if it was covered.** That's proved, and so is that a payout never
    changes except to be reversed once.
12. **A benefit adds up.** It's proved that the sums are as "How benefits work" says, and that the
    deduction is credited once while the payout stands. Fetching the bylaws and the charges for that is
    only tested.
13. **Only officers get in, and everything is minuted.** It's proved that only `/login`, `/join` and
    `/healthz` are open without signing in, and that a minute is never altered or misdated. It's checked
    that every change is an officer's, and is in the minutes of each person and membership concerned.
14. **A date that goes back neither lapses a paid-up family nor loses the bylaws.** It's proved that no
    warning is saved while the family has a credit or a warning dated later, and that a society with a
    membership never loses its last bylaws. That no lapse begins with the dues paid is only tested.

These are proved as well:
- Someone is covered exactly when each of the four conditions is met or waived. A household's list has
  just those who were in it, and the periods of a stay give each day's status. Joining the periods of a
  person's stays is only tested.
- No warning that stands ends coverage sooner than an open membership's standing says, and the sum
  that it gives is enough to get past that day. It's only tested that it asks for no more. If a family
  needs a warning, no new one could end its coverage sooner than it's told.
- With its reprieves, moving a payment away puts no day that has come into a lapse, apart from the days
  from a closing on.
- A move never changes a stay that has ended, and a departure or a death never adds a day to one.
- A credit is never dated ahead, edited or removed, and a fine or a reversal is dated the day that it's
  recorded. A membership is never removed, redated or reopened, and a turn's outcome is final.
- A version of the bylaws is never edited. Once there are bylaws and a membership, an amendment waits
  out a warning period, and is withdrawn only if it starts after today and after every minute's date.
  Finding the latest of those is only tested.
- An exception that's ended early runs on for a warning period.

**The proofs have limits.** They take the store's word for reading and saving rows, and are about calls
that finish. They don't say that a fair request is accepted, or that what's saved is what was sent, so
that's only tested. The rules on what's saved say nothing of records from an earlier version. For
instance, a payment that one moved back still counts toward a warning that had allowed for it, until
it's moved again.

**Everything else is only tested,** partly with crashes and with officers acting at once. That includes
the parish's date, the dues schedule, a statement's totals, gathering the stored bylaws, fines and
exceptions, relations and ages, the alerts, the order of refusals, `records_changed`, and both lists of
benefits.

The server is also compared with a plain model that lives through one day at a time. The model has no
age limits, newborns, corrections or backdated changes to a household, its only exceptions are for a
lapse, and its date only goes forward. Those cases have tests of their own.

## Finding your way in the code
| Where | What's there |
|-|-|
| src/rules/ | The calculations, on plain values, with their claims and proofs |
| src/state.stet, src/state/ | The stored tables, and the rules on every change, with a file for each subject |
| src/routes/ | The HTTP handlers |
| src/scenes/ | Tests of the real server, with a file for each subject. They start from parish.tests |
| src/model/ | The model, and the tests that compare the server with it |
| test/run.stet | A run of the built server with a large parish |

`stet prove` checks the proofs, and `stet test --scripts` runs the tests.
