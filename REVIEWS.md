# Reviews

## 2027-01-07, at e42131f: no bug found

### What was tried
All of it was on the built server.
- **Mods:** 600 random plans and employers, with limits, shares, maximums and rows outside the
  period, against the formula in fractions. All agreed.
- **Input:** exponents, quoted figures, extra places, the ends of each range, bad dates, repeated and
  unknown fields, paging, and some 40 odd names through the CSV and its file name. No spreadsheet was
  at hand, so the CSV was only read as text.
- **Callers:** a stranger, a false token, a carrier's key and a plain rater on 24 routes, a removed
  rater's stream, and replacing an admin.
- **Repeats and races:** idempotency keys, also after a restart. 16 renames to one name at once.
  Eight scripts that revised and read back, through five kills: nothing acknowledged was lost, and no
  worksheet was stale.
- **Size:** 5,000 payroll rows and 50,000 claims, with 20 readers at once, took about a second at
  most. A rename over 50,000 employers took 0.7 s, and all 100 open streams heard of it.
- **Data:** a second server on the same folder doesn't start. Nor does one whose data was cut short
  after a clean stop. If the journal is cut short after a kill, it logs that, and starts without the
  changes that were cut off.

### For the owner to decide
None of these breaks a written rule, but each was seen and could hurt a user. The figures are for
README.md's Acme, whose mod is 0.86 with WC-1 at 65,000, and 1.06 at 265,000.

1. **A repeated revision can undo a newer value.** With WC-1 at 65,000 as of 2026-10-31, set it to
   265,000 by an undated revision, or by a rater's change that leaves the date alone. The script then
   sends its 2026-10-31 report again: 200, and the mod goes from 1.06 back to 0.86. Earlier values
   aren't kept, so nothing shows that it happened. Should a change without a date move the claim's?
2. **Carriers whose names look the same let a claim count twice.** "Summit" with a no-break space or
   a zero-width space after it, as from a paste, is accepted beside "Summit". So is "SOCIÉTÉ" beside
   "Société". WC-1 under both carriers gives 1.06 for 0.86. Should such names count as the same?
3. **Class 42 and class 0042 are two rows.** The same payroll under both counts twice, which took a
   mod from 0.75 to 0.70. Should leading zeros matter?
4. **A mod is given when years have no payroll.** Acme has payroll in one year, and gets 0.86. With
   the same payroll in all three it gets 0.67. Only `years_without_payroll` warns of it.
5. **Restoring a backup uses versions again.** `version.employer` 4 had a mod of 1.06 before a
   restore, and 0.66 after it and another revision. The server's answers are right, but a page that
   stays open and keeps the higher `version`, as README.md advises, would keep the old worksheet.
6. **An idempotency key doesn't carry over to a carrier's new API key.** An undated revision that's
   retried with the new API key is applied again, over any later one.
7. **A date of tomorrow shuts out today's revisions,** which get 409 `outdated` until a rater moves
   the date back.
8. **A removed admin can still get in** as a rater whom they added, if that rater kept the password
   that the admin chose. README.md's steps replace the carriers' keys, but not those passwords.
9. **A very large carrier can't be renamed.** With 80,000 employers whose names are 200 four-byte
   characters, it gets 413 and nothing changes. Ordinary names would take many times as many.
