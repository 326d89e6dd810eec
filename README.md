# Experience mod worksheets

An HTTP service that computes employers' experience mods from three years of payroll and claims.
Raters enter the figures, carriers' scripts revise claim values, and the service shows each
employer's worksheet as JSON or CSV, and says when it changes.

          actual primary + W × actual excess + (1 − W) × expected excess + B
    mod = ------------------------------------------------------------------
                              expected losses + B

A payroll row's expected losses are payroll / 100 × its expected loss rate, and its discount ratio is
the share of them that's primary. A claim is primary up to the split point, and excess above it. The
employer's rating plan has the split point, and bands that give the weighting (W) and ballast (B)
values by expected losses. NOTES.md has the open questions and the smaller rules.

## Running it

    stet build
    ADMIN_NAME=admin ADMIN_PASSWORD='a long password' tmp/main

It listens on 127.0.0.1:8080 (`HOST`, `PORT`) and saves to data/ (`DATA`). In another shell:

```sh
URL=http://127.0.0.1:8080
field() { python3 -c "import json, sys; print(json.load(sys.stdin)['$1'])"; }
TOKEN=$(curl -s $URL/login --json '{"name": "admin", "password": "a long password"}' | field token)
api() { route=$1; shift; curl -s "$URL$route" -H "Authorization: Bearer $TOKEN" "$@"; }

PLAN=$(api /plans --json '{"name": "2027", "split_point": 15000, "bands": [
  {"expected_losses_from": 0, "weighting": 0.05, "ballast": 20000},
  {"expected_losses_from": 50000, "weighting": 0.10, "ballast": 25000}]}' | field id)
CARRIER=$(api /carriers --json '{"name": "Mutual"}' | field id)
ACME=/employers/$(api /employers --json '{"name": "Acme", "plan_id": "'$PLAN'", "first_year": 2023}' | field id)
api $ACME/payroll/2024/8810 -X PUT --json '{"payroll": 7500000, "expected_loss_rate": 1, "discount_ratio": 0.4}'
api $ACME/claims --json '{"carrier_id": "'$CARRIER'", "number": "WC-1", "year": 2024, "reported_value": 65000}'
api $ACME/worksheet | field mod    # 0.86

# The carrier's script revises the claim.
KEY=$(api /carriers/$CARRIER/keys --json '{"label": "nightly", "password": "a long password"}' | field key)
curl -s $URL/revisions -H "Authorization: Bearer $KEY" --json '{"number": "WC-1", "reported_value": 265000}'
api $ACME/worksheet.csv            # The last row has the mod, 1.06.
```

| Who | Route | Body, or what it does |
|-|-|-|
| Anyone | `POST /login`, `GET /healthz` | `name`, `password` |
| Rater | `POST /logout`, `POST /password` | `password`, `new_password` |
| Rater | `GET`, `POST /plans`; `GET`, `PATCH /plans/:id` | `name`, `split_point`, `bands` |
| Rater | `GET`, `POST /employers`; `GET`, `PATCH /employers/:id` | `name`, `plan_id`, `first_year` |
| Rater | `GET /employers/:id/payroll`; `PUT`, `DELETE …/payroll/:year/:class_code` | `payroll`, `expected_loss_rate`, `discount_ratio` |
| Rater | `GET`, `POST /employers/:id/claims`; `PATCH`, `DELETE …/claims/:claim_id` | `carrier_id`, `number`, `year`, `reported_value` |
| Rater | `GET /employers/:id/worksheet`, `…/worksheet.csv` | The worksheet |
| Rater | `GET /employers/:id/worksheet/changes` | Server-sent events: read the worksheet again at each `changed` |
| Rater | `GET /carriers` | Lists them |
| Admin | `POST /carriers` | `name` |
| Admin | `GET`, `POST /carriers/:id/keys`; `DELETE …/keys/:key_id` | `label`, the admin's `password` |
| Admin | `GET`, `POST /raters`; `DELETE /raters/:id` | `name`, `password` |
| Carrier's key | `POST /revisions` | `number`, `reported_value` |

The admin is a rater too. Send figures as numbers or strings. A worksheet's are always strings, so
that no reader rounds them. Lists other than keys come in pages: pass `?limit=`, and a page's `next`
as `?from=`. A script that retries should send an `Idempotency-Key` header.

## What's checked

**Proved:**
- A claim's primary and excess parts are never negative and add up to its reported value. The
  primary part never exceeds the split point, and there's no excess until it reaches it.
- For any payroll rows and claims, up to an employer's limits, the totals are their exact sums, the
  band is the one for the expected losses, and the mod is the formula above, rounded once with halves
  up. None of that can overflow. Picking the employer's rows for the three years, and writing the
  figures out as JSON and CSV, are only tested.
- A higher claim never lowers the mod, and an employer with no claims never gets more than 1.00.
- No route can change a claim, a payroll row, an employer or a plan without raising a revision
  number of that employer or plan. That a worksheet is looked up by those numbers, and so is never
  stale, is only tested.
- A revision adds and removes no claim. It can change only the given carrier's claim with that
  number, and only its value. Telling the carrier from its key, and that the new value is saved, are
  only tested.

The last two assume that the library's store works as it says.

**Checked at run time:** the range of each figure as it comes in, and on every change, that a
claim's number is unique, that its carrier and its employer's plan exist, and the limits on rows.

**Tested:** who may use each route, live events, the CSV, and revisions that overlap with readers,
crashes and disk faults. test/largest.py runs the largest employer through the built server, and
compares its worksheet with one worked out in fractions.
