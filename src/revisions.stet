// The route by which a carrier's script reports a claim's revised value. It's the only one that
// takes an API key, and it takes nothing else.
part proofs/revisions

import error
import json { Json }
import time { Date }
import server/api_keys
import server/http { Request, Response, SignedIn }
import server/verbs { Verbs }
import ./claim_edits { claim_after, ClaimFields, fields_of, Source }
import ./claims { ClaimChange }
import ./figures { Money }
import ./state { Claim, ClaimNumber, database, Employer, State }
import ./valuation

pub fn add_routes(edit router: http.Router<Text>) {
  router.with(http.Options { caller_kinds: ["team_key"] }, group => {
    group.write("POST /revisions", report)
  })
}

pub data Revision is Json {
  number: ClaimNumber,
  reported_value: Money,
  valued_on: Date?,
  medical_only: Bool?,
}

fn report(script: SignedIn<Text>, request: Request, revision: Revision) -> Response {
  database.write(request, script, (state, tx) => {
    carrier_id = api_keys.team_of(tx.members, script) else fail error.forbidden()
    revise(edit state, carrier_id, revision, tx.now)
  })
}

// Keep the whole change and all that makes the reply in here, since this is what the claims and
// `reply_hides_the_rest` cover.
fn revise(edit state: State, carrier_id: Str, revision: Revision, now: Moment) -> Response {
  // No claim is added or removed. Only this carrier's claim with this number changes, and only in
  // its value, its date, its medical-only mark, its version and whether it counts as corrected.
  claim every key: (Text, Text) {
    match (old state).claims.row(key) {
      none => state.claims.row(key) is none
      some(was) => state.claims.row(key) == was
        or (is_named(was, carrier_id, revision) and state.claims.row(key) == revised(was, revision))
    }
  }

  // It's accepted whenever there's such a claim and the date is good, and that claim then has the
  // new value, and any new date or mark.
  claim every key: (Text, Text) {
    if (old state).claims.row(key) is some(was)
        and is_named(was, carrier_id, revision)
        and has_good_date(revision, was, now) {
      succeeds and state.claims.row(key) == revised(was, revision)
    }
  }

  // It's refused otherwise.
  claim if succeeds {
    any key: (Text, Text) {
      (old state).claims.row(key) is some(was)
        and is_named(was, carrier_id, revision)
        and has_good_date(revision, was, now)
    }
  }

  // No claim's date is ever cleared or moved back, and a revision from before it leaves the claim
  // as it was.
  claim every key: (Text, Text) {
    if (old state).claims.row(key) is some(was) and was.valued_on is some(had) {
      state.claims.row(key)?.valued_on is some(has)
        and had <= has
        and if revision.valued_on is some(sent) and sent < had { state.claims.row(key) == was }
    }
  }

  // The reply only repeats what was sent.
  claim if succeeds { identical(result, http.json_of(200, revision)) }

  // Nothing else changes, but for the version of that claim's employer.
  claim if fails { identical(state, old state) }
  claim identical(state.plans, old state.plans)
    and identical(state.payroll, old state.payroll)
    and identical(state.carriers, old state.carriers)
  claim every id: Text {
    match ((old state).employers.row(id), state.employers.row(id)) {
      (some(was), some(after)) => after == Employer { ..was, version: after.version }
      (was, after) => was == after
    }
  }

  claim every id: Text {
    state.employers.row(id) == (old state).employers.row(id) or any claim_id: Text {
      state.claims.row((id, claim_id)) != (old state).claims.row((id, claim_id))
    }
  }

  valuation.check_date(revision.valued_on, now)
  number = (Text(carrier_id), revision.number.upper_ascii())
  ((employer_id, id), row) = state.claims.find(it => it.number, number)
    else fail error.not_found("you have no claim with that number")
  if revision.valued_on is some(sent) { check_not_outdated(sent, row) }

  fields = ClaimFields {
    ..fields_of(row),
    reported_value: revision.reported_value,
    valued_on: revision.valued_on else row.valued_on,
    medical_only: revision.medical_only else row.medical_only,
  }

  source: Source = if revision.valued_on is none { :undated_revision } else { :dated_revision }
  claim_edits.save(edit state, employer_id, id, claim_after(row, fields, source))
  http.json_of(200, revision)
}

// A plain message can't hold a Date. It's only digits and hyphens, so it's safe in the log.
fn check_not_outdated(sent: Date, row: Claim) {
  latest = row.valued_on else return
  if sent < latest {
    message = error.any_text("this claim was already valued on {latest}")
    fail error.conflict(message, code: "outdated")
  }

  if sent == latest and row.is_corrected {
    message = error.any_text("this claim has been corrected since it was valued on {latest}")
    fail error.conflict(message, code: "outdated")
  }
}

spec fn is_named(row: Claim, carrier_id: Str, revision: Revision) -> Bool {
  row.carrier_id == carrier_id and row.number.upper_ascii() == revision.number.upper_ascii()
}

// It has no date, or one that's neither after tomorrow nor before the claim's. If the claim was
// corrected, it isn't the claim's own either.
spec fn has_good_date(revision: Revision, row: Claim, now: Moment) -> Bool {
  sent = revision.valued_on else return true
  sent.day_number() <= time.date(now).day_number() + 1
    and (row.valued_on else sent) <= sent
    and not (row.is_corrected and row.valued_on == sent)
}

spec fn revised(row: Claim, revision: Revision) -> Claim {
  valued = Claim { ..row, reported_value: revision.reported_value }
  marked = match revision.medical_only {
    none => valued
    some(medical_only) => Claim { ..valued, medical_only }
  }

  dated = match revision.valued_on {
    none => Claim { ..marked, is_corrected: row.is_corrected or marked != row }
    some(date) => Claim { ..marked, valued_on: date, is_corrected: false }
  }

  if dated == row { row } else { Claim { ..dated, version: row.version + 1 } }
}

// If a carrier has the same claims in two States, it gets the same reply or refusal from each,
// however else they differ. Nothing calls this, as it's only here to be proved.
pub fn reply_hides_the_rest(
  edit one: State,
  edit other: State,
  carrier_id: Str,
  revision: Revision,
  now: Moment,
) -> ProofOnly<Bool> fails nothing {
  proved require every key: (Text, Text) {
    one.claims.row(key) == other.claims.row(key)
      or not (is_theirs(one.claims.row(key), carrier_id)
        or is_theirs(other.claims.row(key), carrier_id))
  }

  claim result

  first = outcome_of(edit one, carrier_id, revision, now)
  second = outcome_of(edit other, carrier_id, revision, now)
  proof_only(identical(first, second))
}

spec fn is_theirs(row: Claim?, carrier_id: Str) -> Bool {
  row is some(found) and found.carrier_id == carrier_id
}

type Outcome = replied(Response) | refused(error.Error)

fn outcome_of(edit state: State, carrier_id: Str, revision: Revision, now: Moment) -> Outcome {
  :replied(revise(edit state, carrier_id, revision, now) catch refusal { return :refused(refusal) })
}
