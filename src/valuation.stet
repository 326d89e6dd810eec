// How late the date on which a claim was valued may be.
import error
import time { Date }

// A date that's far ahead would shut out every dated revision until then. Tomorrow is allowed,
// since it's already today east of UTC.
pub fn is_too_far_ahead(valued_on: Date?, now: Moment) -> Bool {
  valued_on is some(date) and time.days_between(time.date(now), date) > 1
}

pub fn check_date(valued_on: Date?, now: Moment) {
  if is_too_far_ahead(valued_on, now) {
    fail error.with_field(error.bad_request("can't be later than tomorrow in UTC"), "valued_on")
  }
}
