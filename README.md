# Experience mod worksheets

This is an HTTP service for an insurance rating office. It works out each employer's experience
modification, or *mod*, from three years of payroll and claims.

A mod compares an employer's losses with those that are expected of its size and kind of work, and
its premium is multiplied by it. A mod of 1.00 is as expected, 0.86 takes 14% off the premium, and
1.06 adds 6%. A *worksheet* shows the mod and every figure behind it, as JSON or CSV.

*Raters* enter the plans, employers, payroll and claims, and they all share them. *Carriers* are the
insurers, whose scripts send a *revision* when a claim's value changes. An *admin* is a rater who
also adds raters, carriers and carriers' keys.

## Your first worksheet

Build the service and start it. It adds the admin on its first start.

    stet build
    ADMIN_NAME=admin ADMIN_PASSWORD='a long password' tmp/main

Then run this in another shell. It needs Python 3, and curl 7.82 or later.

```sh
URL=http://127.0.0.1:8080
field() { python3 -c "import json, sys; print(json.load(sys.stdin)['$1'])"; }
TOKEN=$(curl -s $URL/login --json '{"name": "admin", "password": "a long password"}' | field token)
api() { route=$1; shift; curl -s "$URL$route" -H "Authorization: Bearer $TOKEN" "$@"; }

# Add a rating plan, a carrier and an employer.
PLAN=$(api /plans --json '{"name": "2027", "split_point": 15000, "bands": [
  {"expected_losses_from": 0, "weighting": 0.05, "ballast": 20000},
  {"expected_losses_from": 50000, "weighting": 0.10, "ballast": 25000}]}' | field id)
CARRIER=$(api /carriers --json '{"name": "Mutual"}' | field id)
ACME=/employers/$(api /employers --json '{"name": "Acme", "plan_id": "'$PLAN'", "first_year": 2023}' | field id)

# Enter three years of payroll and one claim, and read the worksheet.
for YEAR in 2023 2024 2025; do
  api $ACME/payroll/$YEAR/8810 -X PUT -o /dev/null \
    --json '{"payroll": 2500000, "expected_loss_rate": 1, "discount_ratio": 0.4}'
done
api $ACME/claims -o /dev/null \
  --json '{"carrier_id": "'$CARRIER'", "number": "WC-1", "year": 2024, "reported_value": 65000}'
api $ACME/worksheet | field mod    # 0.86

# The carrier's script revises the claim.
KEY=$(api /carriers/$CARRIER/keys --json '{"label": "nightly", "password": "a long password"}' | field key)
curl -s $URL/revisions -H "Authorization: Bearer $KEY" -o /dev/null \
  --json '{"number": "WC-1", "reported_value": 265000, "valued_on": "2026-11-30"}'
api $ACME/worksheet | field mod    # 1.06

# Limit what one claim counts for, and download the whole worksheet.
api /plans/$PLAN -X PATCH -o /dev/null --json '{"loss_limit": 200000, "medical_only_share": 0.3}'
api $ACME/worksheet | field mod    # 0.99
api $ACME/worksheet.csv
```

## How a mod is worked out

An employer's period is the three policy years that begin with its `first_year`. Each payroll row in
it has expected losses of payroll / 100 × its expected loss rate. Its discount ratio is the share of
them that's *primary*, and the rest is *excess*.

A claim is primary up to the plan's *split point*, and excess above it. Primary losses count in full
and excess ones only in part, so many small claims raise a mod more than one large claim does. To
find what a claim counts for:
1. Take the lower of its reported value and the plan's `loss_limit`, if it has one.
2. Split that at the split point.
3. If the claim is `medical_only`, multiply both parts by the plan's `medical_only_share`, if it has
   one.

Each claim is limited by itself. There is no joint limit for several claims from one accident.

The plan also has *bands*, which give a weighting (W) and a ballast (B) for the employer's expected
losses. Those keep a small employer's mod from swinging on one claim.

                         counted primary + W × counted excess + (1 − W) × expected excess + B
    mod before maximum = --------------------------------------------------------------------
                                                expected losses + B

That's rounded once, to two places. The mod is the lower of it and any `max_mod` of the employer's
band. Acme's first mod above is (15,000 + 0.1 × 50,000 + 0.9 × 45,000 + 25,000) / (75,000 + 25,000),
which is 0.855 and rounds to 0.86.

## Daily use

| Who | Route | Body, or what it does |
|-|-|-|
| Anyone | `POST /login`, `GET /healthz` | `name`, `password` |
| Rater | `POST /logout`, `POST /password` | `password`, `new_password` |
| Rater | `GET`, `POST /plans`; `GET`, `PATCH /plans/:id` | `name`, `split_point`, `bands` (each with an optional `max_mod`), optional `loss_limit` and `medical_only_share` |
| Rater | `GET`, `POST /employers`; `GET`, `PATCH /employers/:id` | `name`, `plan_id`, `first_year` |
| Rater | `GET /employers/:id/payroll`; `PUT`, `DELETE …/payroll/:year/:class_code` | `payroll`, `expected_loss_rate`, `discount_ratio` |
| Rater | `GET`, `POST /employers/:id/claims`; `PATCH`, `DELETE …/claims/:claim_id` | `carrier_id`, `number`, `year`, `reported_value`, optional `valued_on` and `medical_only`, and in a change `version` |
| Rater | `GET /employers/:id/worksheet`, `…/worksheet.csv` | The worksheet |
| Rater | `GET /employers/:id/worksheet/changes` | Server-sent events: read the worksheet again at each `changed` |
| Rater | `GET /carriers` | Lists them |
| Admin | `POST /carriers`; `PATCH /carriers/:id` | `name` |
| Admin | `GET`, `POST /carriers/:id/keys`; `DELETE …/keys/:key_id` | `label`, the admin's `password` |
| Admin | `GET`, `POST /raters`; `DELETE /raters/:id` | `name`, `password` |
| Carrier's key | `POST /revisions` | `number`, `reported_value`, optional `valued_on` and `medical_only` |

Send figures as numbers or strings. A worksheet's are always strings, so that no reader rounds them.
A `PATCH` keeps the fields that it leaves out. Lists other than keys come in pages: pass `?limit=`,
and a page's `next` as `?from=`. A script that retries should send an `Idempotency-Key` header.
NOTES.md has the range of each figure, and the smaller rules.

### Entering payroll and claims
- A new payroll row gets 409 `class_taken` if that year has one whose code differs only in leading
  zeros, as 42 does from 0042. Such a pair that's already saved still counts twice, so delete one.
- A claim or a new payroll row can't be given a year after next year. Other wrong years aren't
  caught: a claim that's entered in 2014 for 2024 drops out of the mod, and shows only in the
  worksheet's `claims_outside_period`.
- Raters see a `version` on each claim. A change that sends it back gets 409 `claim_changed` if the
  claim has changed since, so read it again. A change without one isn't checked, so a page that
  sends back every field should send that too. A claim's earlier values aren't kept.

### Reading a worksheet
- Its `years_without_payroll` names the years of its period that have no payroll. The mod is still
  given, so check those before you rely on it.
- Two reads that overlap may finish in either order. Keep the one with the higher `version`,
  comparing `employer` and then `plan`.

### Sending revisions
- A revision whose `valued_on` (YYYY-MM-DD) is before its claim's gets 409 `outdated`. One with no
  date is always accepted, so a script should send the date.
- A claim is *corrected* once a rater or an undated revision changes its value or medical-only mark
  and keeps its date. Until that date changes, a revision with that date gets the same 409. A real
  correction with that date looks like a repeat, so it's refused too. Send it with a later date or
  with none, or have a rater enter it.
- A revision that leaves `medical_only` out keeps the claim's mark, so a script must send false to
  clear it.

### Adding and renaming carriers
- A carrier can't be added under another's name, or renamed to it, ignoring the case of ASCII letters
  and spaces at either end. Any other spelling, such as "Mutual Inc." or "Mutual" with a tab after it,
  counts as another carrier, and a claim that's entered under both counts twice.
- A renamed carrier keeps its `id`, its keys and its claims, so its scripts need no change. Its
  employers' worksheets refresh with the new name. A rename never merges two carriers.
- Other writes wait for a rename, about 0.3 s if the carrier has claims with 50,000 employers. One
  that takes more than 5 s of CPU, or rewrites more than 64 MiB of employers, is refused.

## Running the service

It listens on 127.0.0.1:8080 and saves to data/. Set `HOST`, `PORT` and `DATA` to change those.

### Health
`/healthz` gets 503 once a change has been refused because it can't be saved, as when the disk is full
or the data folder has been moved. It says "ok" again within a minute of saving working, with no
restart. It learns of trouble only from a refused change, so a service that nobody writes to says "ok".

### Backups
An earlier release won't start on data that has a field that it doesn't know, such as a loss limit or
a claim's date, so keep a backup if you may need to go back.

Restoring a backup brings back the keys that were revoked and the raters who were removed since it was
made, with their sessions. Revoke and remove them again before you let anyone in.

It also takes worksheets' and claims' versions back, and they're then used again for other figures. So
reload any open worksheets and claims after a restore.

### Replacing an admin
An admin can remove another admin only if that one's `role` is lower. `ADMIN_ROLE` sets the role of a
new admin, from 1 to 100, and is 1 if unset. Go up one at a time, since nobody can remove an admin
whose role is 100.

1. Restart with a name that no rater has and no admin has had, and a role above the old admin's:

       ADMIN_NAME=chief ADMIN_PASSWORD='another long password' ADMIN_ROLE=2 tmp/main

2. Log in as the new admin, and find the old one's `id` in `GET /raters`.
3. Send `DELETE /raters/:id`. That ends their sessions, and starting with their `ADMIN_NAME` again
   doesn't bring them back.
4. The carriers' keys that they made, and the raters that they added, still work. If they may have
   kept a key, give that carrier a new one, and revoke the old by `DELETE /carriers/:id/keys/:key_id`.
5. A removed admin may know the passwords of the raters that they added. Have those raters change
   them by `POST /password`, or remove them and add them again.

## What's proved

`stet prove` checks these. Each one about saved data assumes that the library's store works as it
says. They cover a change itself and not the request around it, so the server can still refuse a good
request that's over its limits.

- **A worksheet that's computed is right** (src/audit.stet). It has one line for each of the
  employer's payroll rows and claims in the period and no others, counts those outside it, and names
  the years without payroll. Each claim's parts are never negative and add up to its value, and the
  primary part never exceeds the split point. Every figure follows the steps above exactly, and only
  the mod is rounded. Nothing overflows within an employer's limits.
- **The formula is fair** (src/rating.stet). A higher claim never lowers the mod, unless it's also
  newly marked medical-only. Setting a limit, a share or a maximum where there was none never raises
  it. An employer with no claims never gets more than 1.00.
- **A change gives each worksheet that it alters a new `version`,** and a request looks in the cache
  only under the current one (src/freshness.stet, src/worksheet_routes.stet).
- **A revision sets the claim that it names,** and changes no other figure (src/revisions.stet). It's
  accepted just when the carrier has that claim, and any date is neither outdated nor after tomorrow.
  It never moves a date back, and one with a corrected claim's date never changes that claim. Its
  reply tells the carrier nothing about anyone else's data.
- **A rater's change that gives a `version` is saved only if the claim has it** (src/claims.stet).
- **A rename changes no mod, claim or other figure** (src/carriers.stet). A new name is refused just
  when another carrier has it.
- **A refusal changes nothing,** if it's of a revision, a rename, or adding or changing a claim.
- **Every route keeps these rules,** including routes that are added later (src/state/rules.stet). An
  employer's plan and a claim's carrier exist, and no loss limit is saved below its split point. No
  carrier is given another's name, and no class is added twice for a year. No claim is given a date
  after tomorrow, and no claim or new payroll row a year after next year. A claim's `version` counts
  its changes, and a corrected claim stays so until its date changes.

The range of each figure is checked as it comes in. Every change is also checked for a claim number
that its carrier already has, and for too many payroll rows or claims.

## What's only tested

`stet test --scripts` checks these.

- **Requests and replies.** That covers reading a request, who may use each route, finding a carrier
  from its key, refusals' statuses and messages, replies to raters and admins, the JSON's field names
  and the CSV.
- **Raters' edits.** A good edit is accepted and saves what was sent, and one that leaves a claim's
  value and mark alone doesn't make it corrected.
- **What counts as the same.** That covers which names are one carrier's, which codes are one class,
  and which year is next year.
- **The last step against a stale worksheet.** The cache returns what was put in it, a read sees every
  saved change, and the CSV is made from the worksheet that was found.
- **The running service.** That covers live events, `/healthz`, removing an admin, and that a rename
  keeps the carrier's keys and other employers' cached worksheets. It also covers requests that
  overlap, crashes, disk faults, data that earlier releases saved, and that the largest employer does
  get its worksheet.

Nothing checks whether the time that a reply takes tells a carrier anything.

src/model.tests compares the server with a plain model after generated edits. The scripts in test/ run
the built server, and one of them runs the example above.
