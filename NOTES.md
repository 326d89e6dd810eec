# Notes

## Open questions
None.

## What must always hold
1. A claim's primary and excess parts are never negative, and add up exactly to its reported value.
2. A claim's primary part never exceeds the split point.
3. A worksheet has a line for each of the employer's payroll rows and claims in its three years, and
   no others. Its totals are the exact sums of those lines. Only the mod is rounded, once, to two
   places, with halves rounded up.
4. Once a revision to a claim is saved, nobody who then asks is shown a worksheet that was computed
   before it. The same goes for every other figure behind the worksheet, and for a carrier's name.
5. A higher claim whose `medical_only` is unchanged never lowers an employer's mod.
6. A carrier can revise the values, dates and medical-only marks of its own claims, and can see or
   change nothing else.
7. A carrier never moves a claim's date back, and a revision dated before it changes nothing.
8. A worksheet names exactly the years of its period that have no payroll.
9. Data that an earlier release saved opens, and gives the same mods.
10. A claim's counted parts are never negative, never exceed its primary and excess parts, and
    together never exceed the loss limit.
11. No mod exceeds its band's maximum.
12. Setting a loss limit, a medical-only share or a maximum where there was none never raises a mod.
    With none set, every claim counts in full and the mod is the formula's.
13. A plan's loss limit is never below its split point.
14. A rename never gives a carrier a name that another has, even when two requests arrive together.
15. A rename changes no claim, no key and no mod, and one that's refused changes nothing.
16. While a claim keeps its date, resending its report never undoes a later undated revision or
    rater's correction.
17. A change that gives a `version` never overwrites one that its sender hasn't seen, even when
    requests arrive together.
18. A refused request changes nothing.

## Other rules
- There's one rating office, whose raters all share the employers.
- The formula in README.md is the whole of it. Fractions of a cent are kept and shown.
- A plan may have a `loss_limit`, which is an amount, and a `medical_only_share`, which is a ratio.
  Each band may have a `max_mod`, from 1.00 to 999.99 with up to two places. Plans and worksheets
  show one that's unset as null. One that's out of range gets 400 naming it.
- In a change to a plan, null clears the limit or the share, and leaving one out keeps it. Bands are
  replaced whole, so one that's sent without a `max_mod` has none.
- Adding or changing a plan so that its limit is below its split point gets 400 naming `loss_limit`,
  even if only the split point was sent.
- Claims and the worksheet's claim lines show `medical_only`, which starts false. From a rater, null
  means false, and a change that leaves it out keeps it. In a carrier's revision, null or leaving it
  out keeps it. Any value but true, false or null gets 400 naming it.
- A new limit, share, maximum or mark refreshes the worksheet, even if the mod stays the same.
- If no losses are expected, `mod_before_maximum` is null too, and `max_mod` is still the band's.
- Every row of the CSV has ten columns. A claim's end with "Medical only" ("yes" or "no"), "Counted
  primary" and "Counted excess". "Loss limit" and "Medical-only share" follow "Split point", and "Mod
  before maximum" and "Maximum mod" come just above "Years without payroll". Each of those four has
  its figure, or "none", in the mod's column.
- An employer's experience period is the three policy years from its `first_year`. Payroll and claims
  of other years are kept but not counted, and the worksheet says how many there are.
- Giving a claim or a new payroll row a year before 1900, or after next year in UTC, gets 400 naming
  `year`. One that's already saved with a later year can keep it, and can be changed, revised or
  deleted.
- Entering payroll under a bad year or class code gets 400, with the field and its rule. Deleting under
  one gets 404. A path that can't be read at all, as with an empty part, `..` or a control character,
  is refused without naming a field.
- A worksheet lists payroll by year and class code, and claims by year and then as they were entered.
- `years_without_payroll` lists, rising, the years of the period that have no row with payroll above
  0, whatever its rate. The mod is still given. The CSV has them directly above the mod, as
  "2026, 2027" or "none".
- An employer with no expected losses has a worksheet, but its mod is null.
- A band applies from exactly its `expected_losses_from`. A plan has 1 to 500, which start at 0 and
  rise.
- Changing a plan changes the worksheet of every employer on it. For a new year's values, add a plan.
- Amounts run from 0 to 999,999,999,999.99, and rates and ratios have up to four places. An expected
  loss rate is at most 1,000, and a ratio at most 1. A figure with more places is refused, and never
  rounded.
- An employer can have 5,000 payroll rows and 50,000 claims, counting every year. One more gets 409.
- A class code is 1 to 10 letters or digits, and is kept in capitals. It has one row for each year,
  and entering it again replaces that row.
- A new row gets 409 `class_taken`, with the saved code in the message, if that employer and year have
  a row whose code differs only in leading zeros. Rows that were saved like that before this rule all
  count, and each is replaced or deleted by its own code.
- A carrier's claim number names one claim across all employers, whatever its case. It's 1 to 64
  ASCII characters, with no spaces.
- A carrier can't add a claim.
- A claim may have a `valued_on` date, written YYYY-MM-DD. A date that's sent must be real, and no
  later than tomorrow in UTC, or the request gets 400 naming that field. One that a rater's change
  leaves as it is isn't checked again, even if the clock has been set back.
- A revision dated before its claim's date gets 409 `outdated`, with the claim's date in the message.
  One with no date, or null, is always accepted, and leaves the claim's date alone.
- Once a rater or an undated revision has changed a dated claim's value or mark, and left its date as
  it was, a revision with that date gets the same 409, even if it has the claim's present figures.
  That lasts until the date changes or is cleared. Claims that an earlier release saved start clear
  of it. Otherwise, on one date, the last to arrive wins.
- A rater is never refused for an earlier date. Null clears it, and a change that leaves it out
  keeps it.
- Claims and the worksheet's claim lines show `valued_on`, or null. The CSV has it after the carrier,
  or an empty cell. A new date alone refreshes the worksheet, but never affects the mod.
- A claim's earlier values aren't kept.
- A claim's `version` starts at 1, also if an earlier release saved it, and rises by one with each
  request that alters any of its fields. Renaming its carrier doesn't. Worksheets, the CSV and
  replies to carriers don't show it.
- A change whose `version` isn't the claim's gets 409 `claim_changed`, even if it would alter nothing.
  Null is the same as leaving it out. Like any number it may be in quotes, and anything but a whole
  number gets 400 naming it. Adding or deleting a claim takes no `version`.
- Adding or renaming a carrier gets 409 `name_taken` if another has that name, ignoring the case of
  ASCII letters and any spaces at either end. A name has 1 to 200 characters, isn't blank, and is
  kept as typed. Carriers that were saved under one name before this rule keep working.
- A rename that leaves `name` out, or sends it exactly as it is, gets 200 and changes nothing, even
  if another carrier has that name. A null name gets 400.
- A carrier's earlier names aren't kept, and one that no carrier has is free for any other.
- A rename refreshes the worksheet of each employer that has a claim with that carrier, in any year,
  and raises the `employer` of its `version`. Other worksheets are kept.
- A rater or a carrier's key can use 100,000 idempotency keys in a day. More get 429.
- A request's body can be 64 KiB, or 128 KiB for a plan.
- Saving a figure as it already is sends no event, and keeps the worksheet. A worksheet is also
  computed again after a restart, or if the cache has pushed it out, which changes only its
  `computed_at`.
- A rater can have 100 event streams open. One who is removed or signs out may get events, which
  have no figures, for 30 seconds more.
- Within a second of a change being refused because it can't be saved, `/healthz` gets 503. That
  includes a login, and a change for which memory is too full. From 30 seconds after the last refusal,
  the service tries a small save of its own every 30 seconds, and says "ok" once one succeeds.
  Worksheets can be read throughout.
- A change that fails for another reason, as when the service is busy, brings on one such trial at
  once, and `/healthz` gets 503 only if that fails. A 4xx never affects it.
- Plans and employers can't be deleted.
- `ADMIN_ROLE` is a whole number from 1 to 100, and 1 if unset. It's the `role` of the admin whom a
  new `ADMIN_NAME` adds, and changes no existing account. Any other value, even an empty one, stops
  the service at startup, naming the setting.
- An admin can remove one whose role is lower, and no other admin. That ends their sessions.
- A carrier's key works until an admin revokes it, even if the admin who made it changes their
  password or is removed.
- In the CSV, a name or code that a spreadsheet would run or alter, such as class 0042 or claim
  MAR12, has a `'` before it. Only English months are known. Figures are written in full, though a
  spreadsheet keeps only 15 digits of each.
