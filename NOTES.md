# Notes

## Open questions
- **Which formula?** SPEC.md names the parts but gives no formula. This uses the usual split plan's:
  `(actual primary + W × actual excess + (1 − W) × expected excess + B) / (expected losses + B)`.
  It has no cap on a claim or on the mod, and no reduction for medical-only claims.
- **What about fractions of a cent?** Payroll times a rate is seldom a whole number of cents, and
  SPEC.md allows only one rounding. So the fraction is kept and shown. A bureau that rounds each
  line to the cent or the dollar can get a mod that's 0.01 away from this one.
- **Who sees what?** SPEC.md doesn't say. This serves one rating office, whose raters all share the
  employers. A carrier can only revise its own claims.

## What must always hold
1. A claim's primary and excess parts are never negative, and add up exactly to its reported value.
2. A claim's primary part never exceeds the split point.
3. A worksheet has a line for each of the employer's payroll rows and claims in its three years, and
   no others. Its totals are the exact sums of those lines. Only the mod is rounded, once, to two
   places, with halves rounded up.
4. Once a revision to a claim is saved, nobody is shown a worksheet that was computed before it.
   The same goes for every other figure behind the worksheet.
5. A higher claim never lowers an employer's mod.
6. A carrier can revise the values of its own claims, and can see or change nothing else.

## Other rules
- An employer's experience period is the three policy years from its `first_year`. Payroll and claims
  of other years are kept but not counted, and the worksheet says how many there are. A year with no
  payroll counts as nothing.
- A worksheet lists payroll by year and class code, and claims by year and then as they were entered.
- An employer with no expected losses has a worksheet, but its mod is null.
- A band applies from exactly its `expected_losses_from`. A plan has 1 to 500, which start at 0 and
  rise.
- Changing a plan changes the worksheet of every employer on it. For a new year's values, add a plan.
- Amounts run from 0 to 999,999,999,999.99, and rates and ratios have up to four places. An expected
  loss rate is at most 1,000, and a ratio at most 1. A figure with more places is refused, and never
  rounded.
- An employer can have 5,000 payroll rows and 50,000 claims, counting every year. One more gets 409.
- There's one payroll row for each year and class code, and entering it again replaces it. A class
  code is 1 to 10 letters or digits, and is kept in capitals.
- A carrier's claim number names one claim across all employers, whatever its case. It's 1 to 64
  ASCII characters, with no spaces.
- The last revision to arrive wins, and earlier values aren't kept. A carrier can't add a claim.
- Saving a figure as it already is sends no event, and keeps the worksheet. A worksheet is also
  computed again after a restart, or if the cache had no room for it, which changes only its
  `computed_at`.
- Plans, employers and carriers can't be deleted, and a carrier can't be renamed.
- A carrier's key works until the admin revokes it.
- In the CSV, a name or code that a spreadsheet would run or alter, such as class 0042 or claim
  MAR12, has a `'` before it. Only English months are known.
