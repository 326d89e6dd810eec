// The routes by which raters enter and correct an employer's claims.
import error
import format
import json { Json }
import time { Date }
import server/http { Created, Reply, Request, Response, SignedIn }
import server/verbs { Verbs }
import ./claim_edits { claim_after, ClaimFields, fields_of }
import ./figures { Money }
import ./paging { Page, Wanted }
import ./state { Claim, database, State }
import ./valuation
import ./years

pub fn add_routes(edit router: http.Router<Text>) {
  router.read("GET /employers/:id/claims", list)
  router.write("POST /employers/:id/claims", create)
  router.write("PATCH /employers/:id/claims/:claim_id", change)
  router.write("DELETE /employers/:id/claims/:claim_id", remove)
}

// `version` is the one that the sender read, if they gave it.
pub data ClaimChange is Json { fields: format.Flat<ClaimFields>, version: Int? }

// It has the fields itself, since a page of claims takes a tenth longer to write through a Flat.
data ClaimReply {
  id: Text,
  carrier_id: Text,
  number: Text,
  year: Int,
  reported_value: Money,
  valued_on: Date?,
  medical_only: Bool,
  version: Int,
}

ClaimReply is Json { writes_null = true }

fn reply(id: Str, row: Claim) -> ClaimReply {
  Claim { carrier_id, number, year, reported_value, valued_on, medical_only, version, .. } = row
  ClaimReply { id, carrier_id, number, year, reported_value, valued_on, medical_only, version }
}

// Adds or changes a claim for a rater, and returns it as it's saved. Keep the whole change in here,
// since this is what the claims cover.
pub fn enter(
  edit state: State,
  employer_id: Str,
  id: Str,
  sent: ClaimChange,
  now: Moment,
) -> Claim {
  claim if succeeds and sent.version is some(seen) {
    (old state).claims.row((employer_id, id))?.version == seen
  }

  claim if fails { identical(state, old state) }

  saved = state.claims.get((employer_id, id))
  if sent.version is some(seen) and saved?.version != seen {
    fail error.conflict("this claim has changed, so read it again", code: "claim_changed")
  }

  fields = sent.fields.value
  year = years.parse(fields.year, now)
  _ = error.found(state.employers.get(employer_id))
  _ = error.check_field("carrier_id", state.carriers.get(fields.carrier_id), "isn't a carrier")

  // A year or a date that's kept isn't checked again, since the clock may have been set back.
  if year != saved?.year { years.check_new(year, now) }
  if fields.valued_on != saved?.valued_on { valuation.check_date(fields.valued_on, now) }

  row = claim_after(saved, fields, :rater)
  if state.claims.has_conflict((employer_id, id), row) {
    fail error.conflict("this carrier already has a claim with that number", code: "number_taken")
  }

  claim_edits.save(edit state, employer_id, id, row)
  row
}

fn unversioned(fields: ClaimFields) -> ClaimChange {
  ClaimChange { fields: format.Flat(fields), version: none }
}

fn list(_: SignedIn<Text>, request: Request, id: Str, wanted: Wanted) -> Page<ClaimReply> {
  database.read(request, state => {
    _ = error.found(state.employers.get(id))
    rows = state.claims.all().under(id)
    paging.reply(rows.page(wanted.from, wanted.limit, ((_, claim_id), row) => reply(claim_id, row)))
  })
}

fn create(caller: SignedIn<Text>, request: Request, id: Str, fields: ClaimFields) -> Response {
  database.write(request, caller, (state, tx) => {
    claim_id = tx.new_id()
    Created(reply(claim_id, enter(edit state, id, claim_id, unversioned(fields), tx.now))).respond()
  })
}

// Only the fields that are sent change, so correcting a claim's year doesn't undo a revision that
// the rater hasn't seen. A page that sends them all should send the `version` too.
fn change(
  caller: SignedIn<Text>,
  request: Request,
  id: Str,
  claim_id: Str,
  patch: http.Patch<ClaimChange>,
) -> Response {
  database.write(request, caller, (state, tx) => {
    saved = error.found(state.claims.get((id, claim_id)))
    sent = patch.applied_to(unversioned(fields_of(saved)))
    http.json_of(200, reply(claim_id, enter(edit state, id, claim_id, sent, tx.now)))
  })
}

fn remove(caller: SignedIn<Text>, request: Request, id: Str, claim_id: Str) -> Response {
  database.write(request, caller, (state, _) => {
    _ = error.found(state.claims.get((id, claim_id)))
    state.claims.remove((id, claim_id))
    state.mark_changed(id)
    http.empty(204)
  })
}
