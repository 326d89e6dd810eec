# Notes

## Open questions
- **Which formula?** SPEC.md names the parts but gives no formula. This uses the usual split plan's:
  `(actual primary + W × actual excess + (1 − W) × expected excess + B) / (expected losses + B)`.
  It has no cap on a claim or on the mod, and no reduction for medical-only claims.
- **What about fractions of a cent?** Payroll times a rate is seldom a whole number of cents, and
  SPEC.md allows only one rounding. So the fraction is kept and shown. A bureau that rounds each
  line to the cent or the dollar can get a mod that's 0.01 away from this one.
- **Who sees what?** SPEC.md doesn't say. This serves one rating office, whose raters all share the
  employers. A carrier can only revise its own claims.

## What must always hold
1. A claim's primary and excess parts are never negative, and add up exactly to its reported value.
2. A claim's primary part never exceeds the split point.
3. A worksheet's totals are the exact sums of its lines. Only the mod is rounded, once, to two
   places, with halves rounded up.
4. Once a revision to a claim is saved, nobody is shown a worksheet that was computed before it.
   The same goes for every other figure behind the worksheet.
5. A higher claim never lowers an employer's mod.
6. A carrier can revise the values of its own claims, and can see or change nothing else.
