# Notes

## Open questions
- **Which formula?** SPEC.md names the parts but gives no formula. This uses the usual split plan's:
  `(actual primary + W × actual excess + (1 − W) × expected excess + B) / (expected losses + B)`.
  It has no cap on a claim or on the mod, and no reduction for medical-only claims.
- **What about fractions of a cent?** Payroll times a rate is seldom a whole number of cents, and
  SPEC.md allows only one rounding. So the fraction is kept and shown. A bureau that rounds each
  line to the cent or the dollar can get a mod that's 0.01 away from this one.
- **Who sees what?** SPEC.md doesn't say. This serves one rating office, whose raters all share the
  employers. A carrier can only revise its own claims.
- **Should a missing year of payroll hold back the mod?** It counts as nothing, while that year's
  claims still count, and nothing warns of it. One such year took a mod from 1.11 to 1.29. The
  worksheet could flag the year, or give no mod.
- **Can a class code have two rows in one year,** as for two states or a change of rate? There's one,
  and entering it again replaces it without a warning. Two would need a state or a date on each.
- **Should a revision carry a date?** The last to arrive wins, and earlier values aren't kept. So a
  late report undoes a newer one or a rater's correction, and no past worksheet can be shown again.
- **Should carriers' names be unique?** They aren't, and a carrier can't be renamed or deleted. If
  one is entered twice, the same claim can be entered under each, and counts twice.
- **How is an admin removed?** One can't be. Starting with a new `ADMIN_NAME` adds another, but the
  first keeps all access. That would need a setting for a higher role.
- **Does rule 4 cover a request that's already under way?** Here it doesn't. It gets the worksheet
  as of when it arrived, which for the largest employer can be half a second after a revision, and
  an event follows. Starting again instead could keep a rater waiting through a carrier's whole batch.
- **May a worksheet be computed again when nothing has changed?** The cache has a 32nd of the
  memory, and can't forget an outdated worksheet, so those fill it and push out the least recently
  read. In 24 GB, 100 revisions to an employer of 50,000 claims, each read back, pushed out another
  employer's. Only its `computed_at` changes. To keep one for each employer takes a cache of our own.

## What must always hold
1. A claim's primary and excess parts are never negative, and add up exactly to its reported value.
2. A claim's primary part never exceeds the split point.
3. A worksheet has a line for each of the employer's payroll rows and claims in its three years, and
   no others. Its totals are the exact sums of those lines. Only the mod is rounded, once, to two
   places, with halves rounded up.
4. Once a revision to a claim is saved, nobody who then asks is shown a worksheet that was computed
   before it. The same goes for every other figure behind the worksheet.
5. A higher claim never lowers an employer's mod.
6. A carrier can revise the values of its own claims, and can see or change nothing else.

## Other rules
- An employer's experience period is the three policy years from its `first_year`. Payroll and claims
  of other years are kept but not counted, and the worksheet says how many there are.
- A worksheet lists payroll by year and class code, and claims by year and then as they were entered.
- An employer with no expected losses has a worksheet, but its mod is null.
- A band applies from exactly its `expected_losses_from`. A plan has 1 to 500, which start at 0 and
  rise.
- Changing a plan changes the worksheet of every employer on it. For a new year's values, add a plan.
- Amounts run from 0 to 999,999,999,999.99, and rates and ratios have up to four places. An expected
  loss rate is at most 1,000, and a ratio at most 1. A figure with more places is refused, and never
  rounded.
- An employer can have 5,000 payroll rows and 50,000 claims, counting every year. One more gets 409.
- A class code is 1 to 10 letters or digits, and is kept in capitals.
- A carrier's claim number names one claim across all employers, whatever its case. It's 1 to 64
  ASCII characters, with no spaces.
- A carrier can't add a claim.
- A rater or a carrier's key can use 100,000 idempotency keys in a day. More get 429.
- A request's body can be 64 KiB, or 128 KiB for a plan.
- Saving a figure as it already is sends no event, and keeps the worksheet. A worksheet is also
  computed again after a restart, which changes only its `computed_at`.
- A rater can have 100 event streams open. One who is removed or signs out may get events, which
  have no figures, for 30 seconds more.
- Plans and employers can't be deleted.
- A carrier's key works until the admin revokes it, even if the admin's password changes.
- In the CSV, a name or code that a spreadsheet would run or alter, such as class 0042 or claim
  MAR12, has a `'` before it. Only English months are known. Figures are written in full, though a
  spreadsheet keeps only 15 digits of each.
