// The route by which a carrier's script reports a claim's revised value. It's the only one that
// takes an API key, and it takes nothing else.
import error
import json { Json }
import server/api_keys
import server/http { Request, Response, SignedIn }
import server/verbs { Verbs }
import ./figures { Money }
import ./state { Claim, ClaimNumber, database, Employer, State }

pub fn add_routes(edit router: http.Router<Text>) {
  router.with(http.Options { caller_kinds: ["team_key"] }, group => {
    group.write("POST /revisions", report)
  })
}

pub data Revision is Json { number: ClaimNumber, reported_value: Money }

fn report(script: SignedIn<Text>, request: Request, revision: Revision) -> Response {
  database.write(request, script, (state, tx) => {
    carrier_id = api_keys.team_of(tx.members, script) else fail error.forbidden()
    revise(edit state, carrier_id, revision)
  })
}

// Keep the whole change and all that makes the reply in here, since this is what the claims and
// `reply_hides_the_rest` cover.
fn revise(edit state: State, carrier_id: Str, revision: Revision) -> Response {
  // No claim is added or removed. Only this carrier's claim with this number changes, and only in
  // its value.
  claim every key: (Text, Text) {
    match (old state).claims.row(key) {
      none => state.claims.row(key) is none
      some(was) => state.claims.row(key) == was
        or (is_named(was, carrier_id, revision)
          and state.claims.row(key) == Claim { ..was, reported_value: revision.reported_value })
    }
  }

  // It's accepted whenever there's such a claim, and that claim then has the new value.
  claim every key: (Text, Text) {
    if (old state).claims.row(key) is some(was) and is_named(was, carrier_id, revision) {
      succeeds and state.claims.row(key)?.reported_value == revision.reported_value
    }
  }

  // It's refused otherwise.
  claim if succeeds {
    any key: (Text, Text) {
      (old state).claims.row(key) is some(was) and is_named(was, carrier_id, revision)
    }
  }

  // The reply only repeats what was sent.
  claim if succeeds { identical(result, http.json_of(200, revision)) }

  // Nothing else changes, but for the revision number of that claim's employer.
  claim if fails { identical(state, old state) }
  claim identical(state.plans, old state.plans)
    and identical(state.payroll, old state.payroll)
    and identical(state.carriers, old state.carriers)
  claim every id: Text {
    match ((old state).employers.row(id), state.employers.row(id)) {
      (some(was), some(now)) => now == Employer { ..was, revision: now.revision }
      (was, now) => was == now
    }
  }

  claim every id: Text {
    state.employers.row(id) == (old state).employers.row(id) or any claim_id: Text {
      state.claims.row((id, claim_id)) != (old state).claims.row((id, claim_id))
    }
  }

  number = (Text(carrier_id), revision.number.upper_ascii())
  ((employer_id, id), row) = state.claims.find(it => it.number, number)
    else fail error.not_found("you have no claim with that number")
  state.save_claim(employer_id, id, Claim { ..row, reported_value: revision.reported_value })
  http.json_of(200, revision)
}

spec fn is_named(row: Claim, carrier_id: Str, revision: Revision) -> Bool {
  row.carrier_id == carrier_id and row.number.upper_ascii() == revision.number.upper_ascii()
}

// If a carrier has the same claims in two States, it gets the same reply or refusal from each,
// however else they differ. Nothing calls this, as it's only here to be proved.
pub fn reply_hides_the_rest(
  edit one: State,
  edit other: State,
  carrier_id: Str,
  revision: Revision,
) -> ProofOnly<Bool> fails nothing {
  proved require every key: (Text, Text) {
    one.claims.row(key) == other.claims.row(key)
      or not (is_theirs(one.claims.row(key), carrier_id)
        or is_theirs(other.claims.row(key), carrier_id))
  }

  claim result

  first = outcome_of(edit one, carrier_id, revision)
  second = outcome_of(edit other, carrier_id, revision)
  proof_only(identical(first, second))
}

spec fn is_theirs(row: Claim?, carrier_id: Str) -> Bool {
  row is some(found) and found.carrier_id == carrier_id
}

type Outcome = replied(Response) | refused(error.Error)

fn outcome_of(edit state: State, carrier_id: Str, revision: Revision) -> Outcome {
  :replied(revise(edit state, carrier_id, revision) catch refusal { return :refused(refusal) })
}
