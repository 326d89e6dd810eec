# Notes

## Open questions
None.

## What must always hold

### Worksheets
1. A claim's primary and excess parts are never negative, and add up exactly to its reported value.
   The primary part never exceeds the split point.
2. A claim's counted parts are never negative, never exceed its primary and excess parts, and
   together never exceed the loss limit, which is never below the split point.
3. A worksheet has a line for each of the employer's payroll rows and claims in its three years, and
   no others. It names exactly the years that have no payroll.
4. Its totals are the exact sums of its lines. Only the mod is rounded, once, to two places, with
   halves rounded up. No mod exceeds its band's maximum.
5. A higher claim whose `medical_only` is unchanged never lowers a mod. Setting a loss limit, a
   medical-only share or a maximum where there was none never raises one.
6. Once a change to anything behind a worksheet is saved, even a carrier's name, nobody who then asks
   is shown a worksheet that was computed before it.

### Changes
7. A refused request changes nothing.
8. A carrier can revise the values, dates and medical-only marks of its own claims, and can see or
   change nothing else.
9. An old report never undoes a newer figure. A carrier never moves a claim's date back, and while a
   claim keeps its date, resending its report never undoes an undated revision or a rater's correction.
10. A change that gives a `version` never overwrites one that its sender hasn't seen, even when
    requests arrive together.
11. A rename never gives a carrier a name that another has, even when requests arrive together. It
    changes no claim, no key and no mod.
12. Data that an earlier release saved opens, and gives the same mods.

## Other rules

### Figures and requests
- Amounts run from 0 to 999,999,999,999.99, and rates and ratios have up to four places. An expected
  loss rate is at most 1,000, and a ratio at most 1. A figure that's out of range or has more places
  gets 400 naming it, and is never rounded.
- A plan's, an employer's or a carrier's name has 1 to 200 characters, isn't blank or null, and is
  kept as typed.
- A request's body can be 64 KiB, or 128 KiB for a plan. A list's `limit` is from 1 to 200.
- A rater or a carrier's key can use 100,000 idempotency keys in a day. More get 429.

### Plans
- A plan has 1 to 500 bands, which start at 0 and rise. Each applies from exactly its
  `expected_losses_from`.
- `loss_limit` is an amount, `medical_only_share` is a ratio, and `max_mod` is from 1.00 to 999.99
  with up to two places. One that's unset is shown as null.
- In a change, null clears the limit or the share. Bands are replaced whole, so one that's sent
  without a `max_mod` has none.
- Leaving the limit below the split point gets 400 naming `loss_limit`, even if only the split point
  was sent.
- Changing a plan changes the worksheet of every employer on it. For a new year's values, add a plan.

### Employers, years and payroll
- An employer can have 5,000 payroll rows and 50,000 claims, counting every year. One more gets 409.
- Giving a claim or a new payroll row a year before 1900, or after next year in UTC, gets 400 naming
  `year`. One that's already saved with a later year can keep it, and can be changed, revised or
  deleted.
- A class code is 1 to 10 letters or digits, and is kept in capitals. It has one row for each year,
  and entering it again replaces that row.
- The message of `class_taken` has the saved code. If older data has two rows of one class, each is
  replaced or deleted by its own code.
- Entering payroll under a bad year or class code gets 400, with the field and its rule. Deleting under
  one gets 404. A path that can't be read at all, as with an empty part, `..` or a control character,
  is refused without naming a field.

### Claims and revisions
- A carrier's claim number names one claim across all employers, whatever its case. It's 1 to 64
  ASCII characters, with no spaces.
- `medical_only` starts false. Null means false from a rater, and keeps the mark in a revision. Any
  value but true, false or null gets 400 naming it.
- A `valued_on` that's sent must be a real date, and no later than tomorrow in UTC, or it gets 400
  naming that field. One that a rater's change leaves as it is isn't checked again, even if the clock
  has been set back. A date never affects the mod.
- A rater may move a claim's date back, or clear it with null. A revision with no date, or null,
  leaves it alone.
- The message of `outdated` has the claim's date. A corrected claim refuses a revision with its date
  even if that has the claim's present figures. Otherwise, on one date, the last to arrive wins.
- A claim's `version` starts at 1, and rises by one with each request that alters any of its fields,
  which renaming its carrier doesn't. Only raters' claim routes show it. A claim that was saved before
  there were versions has version 1, and isn't corrected.
- A change whose `version` isn't the claim's is refused even if it would alter nothing. Null is the
  same as leaving it out. Like any number it may be in quotes, and anything but a whole number gets 400
  naming it. Adding or deleting a claim takes no `version`.

### Carriers
- A name that another carrier has gets 409 `name_taken`. One that no carrier has now is free.
- A rename that leaves `name` out, or sends it exactly as it is, gets 200 and changes nothing, even
  if older data has another carrier with that name.
- A rename raises the `employer` of the worksheet's `version` for each employer that has a claim with
  that carrier, in any year, and for no other.
- A key works until an admin revokes it, even if the admin who made it changes their password.

### Worksheets and their events
- A worksheet lists payroll by year and class code, and claims by year and then as they were entered.
  It keeps and shows fractions of a cent.
- Payroll and claims outside the period are kept, and the worksheet says how many there are.
- `years_without_payroll` lists, rising, the years that have no row with payroll above 0, whatever its
  rate.
- If no losses are expected, `mod` and `mod_before_maximum` are null, and `max_mod` is still the
  band's.
- Claims and the worksheet's claim lines show `medical_only`, and `valued_on` or null.
- A new figure, date or mark refreshes the worksheet, even if the mod stays the same. Saving one as it
  already is sends no event, and keeps the worksheet.
- A worksheet is also computed again after a restart, or if the cache has pushed it out, which changes
  only its `computed_at`.
- A rater can have 100 event streams open. One who is removed or signs out may get events, which
  have no figures, for 30 seconds more.

### The CSV
- Every row has ten columns. A claim's has its carrier, then its date or an empty cell, and ends with
  "Medical only" ("yes" or "no"), "Counted primary" and "Counted excess".
- "Loss limit" and "Medical-only share" follow "Split point". Just above the mod come "Mod before
  maximum", "Maximum mod" and "Years without payroll" (as "2026, 2027"). Each of those five has its
  figure, or "none", in the mod's column.
- A name or code that a spreadsheet would run or alter, such as class 0042 or claim MAR12, has a `'`
  before it. Only English months are known. Figures are written in full, though a spreadsheet keeps
  only 15 digits of each.

### Running the service
- `/healthz` gets 503 within a second of a change being refused because it can't be saved. That
  includes a login, and a change for which memory is too full. From 30 seconds after the last refusal,
  the service tries a small save of its own every 30 seconds, and says "ok" once one succeeds.
  Worksheets can be read throughout.
- A change that fails for another reason, as when the service is busy, brings on one such trial at
  once, and `/healthz` gets 503 only if that fails. A 4xx never affects it.
- `ADMIN_ROLE` changes no existing account. Any value but a whole number from 1 to 100, even an empty
  one, stops the service at startup, naming the setting.
