// How late the policy year of a claim or a payroll row may be.
import time

// A later year can only be a slip, which would leave the row out of its worksheet.
pub fn latest(now: Moment) -> Int { time.date(now).year + 1 }
