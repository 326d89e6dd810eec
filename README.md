# Experience mod worksheets

An HTTP service that computes employers' experience mods from three years of payroll and claims.
Raters enter the figures, carriers' scripts revise claim values, and the service shows each
employer's worksheet as JSON or CSV, and says when it changes.

                         counted primary + W × counted excess + (1 − W) × expected excess + B
    mod before maximum = --------------------------------------------------------------------
                                                expected losses + B

That's rounded once, to two places. The mod is the lower of it and any `max_mod` of the employer's
band.

A payroll row's expected losses are payroll / 100 × its expected loss rate, and its discount ratio is
the share of them that's primary. A claim is primary up to the split point, and excess above it. The
employer's rating plan has the split point, and bands that give the weighting (W) and ballast (B)
values by expected losses. To find what a claim counts for:
1. Take the lower of its reported value and the plan's `loss_limit`, if it has one.
2. Split that at the split point.
3. If the claim is `medical_only`, multiply both parts by the plan's `medical_only_share`, if it has
   one.

Each claim is limited by itself. There is no joint limit for several claims from one accident.
NOTES.md has the smaller rules.

## Running it

    stet build
    ADMIN_NAME=admin ADMIN_PASSWORD='a long password' tmp/main

It listens on 127.0.0.1:8080 (`HOST`, `PORT`) and saves to data/ (`DATA`). In another shell:

```sh
URL=http://127.0.0.1:8080
field() { python3 -c "import json, sys; print(json.load(sys.stdin)['$1'])"; }
TOKEN=$(curl -s $URL/login --json '{"name": "admin", "password": "a long password"}' | field token)
api() { route=$1; shift; curl -s "$URL$route" -H "Authorization: Bearer $TOKEN" "$@"; }

PLAN=$(api /plans --json '{"name": "2027", "split_point": 15000, "bands": [
  {"expected_losses_from": 0, "weighting": 0.05, "ballast": 20000},
  {"expected_losses_from": 50000, "weighting": 0.10, "ballast": 25000}]}' | field id)
CARRIER=$(api /carriers --json '{"name": "Mutual"}' | field id)
ACME=/employers/$(api /employers --json '{"name": "Acme", "plan_id": "'$PLAN'", "first_year": 2023}' | field id)
api $ACME/payroll/2024/8810 -X PUT --json '{"payroll": 7500000, "expected_loss_rate": 1, "discount_ratio": 0.4}'
api $ACME/claims --json '{"carrier_id": "'$CARRIER'", "number": "WC-1", "year": 2024, "reported_value": 65000}'
api $ACME/worksheet | field mod    # 0.86

# The carrier's script revises the claim.
KEY=$(api /carriers/$CARRIER/keys --json '{"label": "nightly", "password": "a long password"}' | field key)
curl -s $URL/revisions -H "Authorization: Bearer $KEY" \
  --json '{"number": "WC-1", "reported_value": 265000, "valued_on": "2026-11-30"}'
api $ACME/worksheet.csv            # The last row has the mod, 1.06.

# The plan limits what one claim counts for.
api /plans/$PLAN -X PATCH --json '{"loss_limit": 200000, "medical_only_share": 0.3}'
api $ACME/worksheet | field mod    # 0.99
```

| Who | Route | Body, or what it does |
|-|-|-|
| Anyone | `POST /login`, `GET /healthz` | `name`, `password` |
| Rater | `POST /logout`, `POST /password` | `password`, `new_password` |
| Rater | `GET`, `POST /plans`; `GET`, `PATCH /plans/:id` | `name`, `split_point`, `bands` (each with an optional `max_mod`), optional `loss_limit` and `medical_only_share` |
| Rater | `GET`, `POST /employers`; `GET`, `PATCH /employers/:id` | `name`, `plan_id`, `first_year` |
| Rater | `GET /employers/:id/payroll`; `PUT`, `DELETE …/payroll/:year/:class_code` | `payroll`, `expected_loss_rate`, `discount_ratio` |
| Rater | `GET`, `POST /employers/:id/claims`; `PATCH`, `DELETE …/claims/:claim_id` | `carrier_id`, `number`, `year`, `reported_value`, optional `valued_on` and `medical_only`, and in a change `version` |
| Rater | `GET /employers/:id/worksheet`, `…/worksheet.csv` | The worksheet |
| Rater | `GET /employers/:id/worksheet/changes` | Server-sent events: read the worksheet again at each `changed` |
| Rater | `GET /carriers` | Lists them |
| Admin | `POST /carriers`; `PATCH /carriers/:id` | `name` |
| Admin | `GET`, `POST /carriers/:id/keys`; `DELETE …/keys/:key_id` | `label`, the admin's `password` |
| Admin | `GET`, `POST /raters`; `DELETE /raters/:id` | `name`, `password` |
| Carrier's key | `POST /revisions` | `number`, `reported_value`, optional `valued_on` and `medical_only` |

An admin is a rater too. Send figures as numbers or strings. A worksheet's are always strings, so
that no reader rounds them. Lists other than keys come in pages: pass `?limit=`, and a page's `next`
as `?from=`. A script that retries should send an `Idempotency-Key` header. Two reads of a worksheet
that overlap may finish in either order, so keep the one with the higher `version`, comparing
`employer` and then `plan`.

A revision that leaves `medical_only` out keeps the claim's mark, so a script must send false to
clear it.

These guard against a wrong mod:
- A revision whose `valued_on` (YYYY-MM-DD) is before its claim's gets 409 `outdated`. One with no
  date is always accepted, so a script should send the date.
- So does one with the claim's own date, once a rater or an undated revision has changed the claim's
  value or medical-only mark and kept that date. A real correction with that date looks like a
  repeat, so it's refused too. Send it with a later date or with none, or have a rater enter it.
- Raters see a `version` on each claim. A change that sends it back gets 409 `claim_changed` if the
  claim has changed since, so read it again. A change without one isn't checked, so a page that
  sends back every field should send that too.
- A new payroll row gets 409 `class_taken` if that year has one whose code differs only in leading
  zeros, as 42 does from 0042. Such a pair that's already saved still counts twice, so delete one.
- A claim or a new payroll row can't be given a year after next year. Other wrong years aren't
  caught: a claim that's entered in 2014 for 2024 drops out of the mod, and shows only in the
  worksheet's `claims_outside_period`.
- A worksheet's `years_without_payroll` names the years of its period that have no payroll. The mod
  is still given, so check those before you rely on it.
- A carrier can't be added under another's name, or renamed to it, ignoring the case of ASCII letters
  and spaces at either end. Any other spelling, such as "Mutual Inc." or "Mutual" with a tab after it,
  counts as another carrier, and a claim that's entered under both counts twice.

To correct a carrier's name, an admin sends `PATCH /carriers/:id`. The carrier keeps its `id`, its
keys and its claims, so its scripts need no change, and its employers' worksheets refresh with the new
name. A rename never merges two carriers. Other writes wait for it, about 0.3 s if the carrier has
claims with 50,000 employers.

`/healthz` gets 503 once a change has been refused because it can't be saved, as when the disk is full
or the data folder has been moved. It says "ok" again within a minute of saving working, with no
restart. It learns of trouble only from a refused change, so a service that nobody writes to says "ok".

An earlier release won't start on data that has a field that it doesn't know, such as a loss limit or
a claim's date, so keep a backup if you may need to go back.

Restoring a backup brings back the keys that were revoked and the raters who were removed since it was
made, with their sessions. Revoke and remove them again before you let anyone in.

## Replacing an admin

An admin can remove only one whose `role` is lower. `ADMIN_ROLE` sets the role of a new admin, from 1
to 100, and is 1 if unset. Go up one at a time, since nobody can remove an admin whose role is 100.

1. Restart with a name that no rater has and no admin has had, and a role above the old admin's:

       ADMIN_NAME=chief ADMIN_PASSWORD='another long password' ADMIN_ROLE=2 tmp/main

2. Log in as the new admin, and find the old one's `id` in `GET /raters`.
3. Send `DELETE /raters/:id`. That ends their sessions, and starting with their `ADMIN_NAME` again
   doesn't bring them back.
4. The carriers' keys that they made, and the raters that they added, still work. If they may have
   kept a key, give that carrier a new one, and revoke the old by `DELETE /carriers/:id/keys/:key_id`.
5. A removed admin may know the passwords of the raters that they added. Have those raters change
   them by `POST /password`, or remove them and add them again.

## What's checked

**Proved of every worksheet that's computed,** for its figures as they're shown (src/audit.stet):
- It has one line for each of the employer's payroll rows and claims in its three years, with the
  saved figures, dates and medical-only marks, and no other lines. It says how many are outside the
  period. It shows the plan's loss limit and share, if they're set.
- It names exactly the years of its period that have no row with payroll above 0, in order.
- A claim's primary and excess parts are never negative and add up to its reported value. The
  primary part never exceeds the split point of the employer's plan, and there's no excess until it
  reaches it.
- A claim's counted parts are exactly what the three steps at the top give. They're never negative,
  never exceed its primary and excess parts, and together never exceed the loss limit.
- A payroll line's expected losses and their parts are exact, and each total is the exact sum of the
  lines that are shown.
- The band is the plan's for those expected losses. The mod before the maximum is the formula above,
  rounded once to two places with halves up. The mod is the lower of that and the band's maximum, so
  it never exceeds the maximum. Both are missing only if no losses are expected.
- Its JSON reads back as the same worksheet.

The arithmetic is proved not to overflow, up to an employer's limits. That a request does get its
worksheet, in time and in memory, is only tested, and so are the JSON's field names and the CSV.

**Proved of the formula** (src/rating.stet):
- A higher claim never lowers the mod, unless it's also newly marked medical-only.
- Setting a limit, a share or a maximum where there was none never raises the mod.
- With none of them set, every claim counts in full, and the mod is the formula's.
- An employer with no claims never gets more than 1.00.

**Proved about stale worksheets** (src/freshness.stet, src/worksheet_routes.stet):
- Any change that alters a worksheet gives it a new `version`. That holds for every route, including
  ones that are added later.
- A request for the JSON or the CSV looks in the cache under the employer's current `version`. If
  nothing is there, it computes the worksheet from the data that has that version.

So nobody who asks after a revision is saved gets a worksheet from before it, as long as the cache
returns what was put in it, and a read sees every saved change. Those two are up to the library, and
only tested here. That the CSV is made from the worksheet that was found is only tested too.

Restoring a backup takes versions back, and they're then used again for other figures. That goes for
claims' versions too, so reload any open worksheets and claims after a restore.

**Proved about carriers' revisions** (src/revisions.stet, src/proofs/revisions.stet):
- A revision is accepted if the carrier has a claim with that number, and the revision's date, if it
  has one, is neither before the claim's nor after tomorrow, nor the date of a corrected claim. That
  claim then has the new value, and any new date or medical-only mark.
- A claim is corrected once a rater or an undated revision changes its value or mark and keeps its
  date. No revision with that date then changes it.
- Nothing else changes in any plan, employer, payroll row, carrier or claim, apart from that
  claim's `version` and its employer's, and whether the claim is corrected.
- Any other revision is refused, and changes nothing.
- No revision clears a claim's date or moves it back.
- The reply or refusal tells a carrier nothing about any data but its own claims. How long it takes
  isn't covered.

**Proved about a rater's change to a claim** (src/claims.stet):
- One that gives a `version` is saved only if the claim has that version.
- One that's refused changes nothing.

That a good change is accepted, and that one which leaves the value and the mark alone doesn't make
a claim corrected, are only tested.

**Proved about renames** (src/carriers.stet, src/proofs/carriers.stet):
- A carrier is refused a new name if another carrier has it. Otherwise it then has that name.
- A rename that's refused, or that sends the name as it is, changes nothing.
- A rename changes no mod, and nothing in any plan, employer, payroll row, claim or other carrier,
  apart from employers' `version`s.

The proofs about revisions, raters' changes and renames cover the change itself, and not the request
around it. Reading the request, finding the carrier from its key, each refusal's status and message,
and the replies to raters and admins are only tested. So is that a rename leaves the carrier's keys
working, and other employers' worksheets in the cache. The server can also refuse a good request
that's over its limits, such as a rename that takes more than 5 s of CPU, or rewrites more than 64
MiB of employers.

**Proved for every route** (src/state.stet):
- An employer's plan and a claim's carrier exist.
- No claim is given a date after tomorrow.
- No claim or new payroll row is given a year after next year.
- A new claim's `version` is 1, and any change to a claim raises it by one.
- A corrected claim stays so until its date changes, and no longer.
- No payroll row is added beside another of the same employer, year and class.
- No plan is saved with a loss limit below its split point.
- No carrier is added under another's name, or renamed to it.

Which names count as the same, here and in a rename, is only tested. So are which codes are one class,
and which year is next year. Every proof about saved data assumes that the library's store works as
it says.

**Checked at run time:** the range of each figure as it comes in. Every change is also checked for a
claim number that its carrier already has, and for too many payroll rows or claims.

**Only tested,** besides what's named above: that a rater's edit saves what was sent, who may use
each route, removing an admin, live events, `/healthz`, that an acknowledged revision survives a
crash, and changes that overlap with readers, other edits, crashes and disk faults.

src/model.tests compares the JSON, the CSV and the events with a plain model after generated edits.
test/largest.py runs the largest employer through the built server, and compares its worksheet with
one worked out in fractions. test/upgrade.py starts the server on data that earlier releases saved,
and expects the same mods. test/health.py moves the data folder away and back.
