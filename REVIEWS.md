# Reviews

Points 1, 3, 10, 15 and 16 have since been settled, and NOTES.md has their rules. README.md warns of
8, 11 and 14.

## 2027-01-07, at e42131f: no bug found

### What was tried
All of it was on the built server.
- **Mods:** 600 random plans and employers, with limits, shares, maximums and rows outside the
  period, against the formula in fractions. All agreed.
- **Input:** exponents, quoted figures, extra places, the ends of each range, bad dates, repeated and
  unknown fields, paging, and some 40 odd names through the CSV and its file name. No spreadsheet was
  at hand, so the CSV was only read as text.
- **Callers:** a stranger, a false token, a carrier's key and a plain rater on 24 routes, a removed
  rater's stream, and replacing an admin.
- **Repeats and races:** idempotency keys, also after a restart. 16 renames to one name at once.
  Eight scripts that revised and read back, through five kills: nothing acknowledged was lost, and no
  worksheet was stale.
- **Size:** 5,000 payroll rows and 50,000 claims, with 20 readers at once, took about a second at
  most. A rename over 50,000 employers took 0.7 s, and all 100 open streams heard of it.
- **Data:** a second server on the same folder doesn't start. Nor does one whose data was cut short
  after a clean stop. If the journal is cut short after a kill, it logs that, and starts without the
  changes that were cut off.

### For the owner to decide
None of these breaks a written rule, but each was seen and could hurt a user. The figures are for
README.md's Acme, whose mod is 0.86 with WC-1 at 65,000, and 1.06 at 265,000.

1. **A repeated revision can undo a newer value.** With WC-1 at 65,000 as of 2026-10-31, set it to
   265,000 by an undated revision, or by a rater's change that leaves the date alone. The script then
   sends its 2026-10-31 report again: 200, and the mod goes from 1.06 back to 0.86. Earlier values
   aren't kept, so nothing shows that it happened. Should a change without a date move the claim's?
2. **Carriers whose names look the same let a claim count twice.** "Summit" with a no-break space or
   a zero-width space after it, as from a paste, is accepted beside "Summit". So is "SOCIÉTÉ" beside
   "Société". WC-1 under both carriers gives 1.06 for 0.86. Should such names count as the same?
3. **Class 42 and class 0042 are two rows.** The same payroll under both counts twice, which took a
   mod from 0.75 to 0.70. Should leading zeros matter?
4. **A mod is given when years have no payroll.** Acme has payroll in one year, and gets 0.86. With
   the same payroll in all three it gets 0.67. Only `years_without_payroll` warns of it.
5. **Restoring a backup uses versions again.** `version.employer` 4 had a mod of 1.06 before a
   restore, and 0.66 after it and another revision. The server's answers are right, but a page that
   stays open and keeps the higher `version`, as README.md advises, would keep the old worksheet.
6. **An idempotency key doesn't carry over to a carrier's new API key.** An undated revision that's
   retried with the new API key is applied again, over any later one.
7. **A date of tomorrow shuts out today's revisions,** which get 409 `outdated` until a rater moves
   the date back.
8. **A removed admin can still get in** as a rater whom they added, if that rater kept the password
   that the admin chose. README.md's steps replace the carriers' keys, but not those passwords.
9. **A very large carrier can't be renamed.** With 80,000 employers whose names are 200 four-byte
   characters, it gets 413 and nothing changes. Ordinary names would take many times as many.

## 2027-01-07, at d72dcda: no bug found

### What was tried
All of it was on the built server, in places that the review above didn't go.
- **Requests:** other encodings and content types, odd `PATCH` bodies, an idempotency key used again
  on another route or after a refusal, one employer's or carrier's ids under another's path, cursors
  from another list, and paging through 50,000 claims while deleting some.
- **Accounts:** changing a password, guessing one, too many sessions or keys, and an `ADMIN_NAME` that
  a rater has.
- **Open worksheets:** events after an employer moves to another plan, a claim to another carrier, and
  after a restart. 100 pages on an employer with 5,000 claims, and 60 on one with 50,000, read again at
  each event while a script revised without a pause. Every one ended on the last value.
- **The cache:** a reader who hangs up while others wait for the same worksheet, a worksheet of 72 MB,
  and 12 readers of 50,000 claims with memory limits down to 256 MB. At that limit some reads got 503
  or 507, but none was stale.
- **Data:** a disk that refuses writes and then recovers, a folder reached through a link, 12 copies
  taken during revisions, SIGTERM while busy, and 60 kills while starting on old data. Nothing that was
  acknowledged was lost. For a folder that's replaced while in use, see 16.
- **Going back:** d3381dc refuses data with a limit, a maximum or a mark, and leaves it whole. b76dd21
  gives the same mod after a rename.
- **Not tried:** setting the clock back, and opening the CSV in a spreadsheet.

### For the owner to decide
The nine above are still open. These too were each seen, and break no written rule. The figures are
again for README.md's Acme.

10. **A rater's old copy of a claim undoes a revision.** A page reads WC-1 at 65,000, and the carrier
    revises it to 265,000 as of 2026-11-30. The page then sends every field back, to correct the year:
    200, the date is cleared, and the mod goes from 1.06 to 0.86. `If-Match` is ignored. Should an edit
    be able to say which version it saw?
11. **A medical-only mark outlasts a revision that leaves it out.** With a share of 0.3, WC-1 is
    reported at 1,000 with the mark, and later at 265,000 without it. The mod is 0.78, and not 1.06, so
    a script that sends the mark only when it's true never clears it. Do carriers know to send false?
12. **Entering a class again replaces its payroll without a word.** A second 8810 row for 2024, of
    500,000 at a rate of 1.2, as for another state or policy, gets the same 200 as a first. The
    7,500,000 is gone, and the mod goes from 0.86 to 1.57. Can a class have two rates in one year?
13. **Sending bands without `max_mod` removes the maximum,** which took a mod from 1.00 to 1.06. A
    client that predates maximums would do that with any change to the bands.
14. **Restoring a copy of the data lets people back in.** A key that was revoked after the copy was
    made revises claims again, and a removed rater's old token works. README.md says only to reload
    open worksheets.
15. **A mistyped year drops a claim.** WC-1 in 2042 is accepted, and so are its revisions, but the mod
    stays 0.66. Only `claims_outside_period` shows it, and old claims count there too. Should a year
    in the future be refused?
16. **`/healthz` says "ok" while nothing can be saved.** When the disk refuses writes, those and logins
    get 507. When the data folder is moved, removed or overwritten, writes get 503. One in the first
    few milliseconds after a move can still get 200, and is then only in the folder that was moved.
17. **Some claim numbers may be altered by a spreadsheet.** `2024-01-01T10:00` and `#N/A` have no `'`
    before them in the CSV. What a spreadsheet makes of them wasn't seen.
18. **One busy employer pushes the others out of the cache.** After 150 revisions and reads of one with
    50,000 claims, two unchanged employers' worksheets were computed again. NOTES.md allows that, and
    no figure changed, but SPEC.md says that each is kept until something behind it changes.
