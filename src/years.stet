// The policy years that a claim or a payroll row may be given.
import error
import time
import ./state { Year }

// A later year can only be a slip, which would leave the row out of its worksheet.
pub fn latest(now: Moment) -> Int { time.date(now).year + 1 }

// Refuses a year that no row can have.
pub fn parse(sent: Int?, now: Moment) -> Year {
  year = sent else fail refusal(now)
  Year.of(year) else fail refusal(now)
}

// Call this only for a year that's new to its row, since one that's saved may be kept.
pub fn check_new(year: Year, now: Moment) {
  if year > latest(now) { fail refusal(now) }
}

fn refusal(now: Moment) -> error.Error {
  rule = error.bad_request("must be a year from 1900 to {latest(now)}, which is next year in UTC")
  error.with_field(rule, "year")
}
