// The routes by which raters enter and correct an employer's claims.
import error
import format
import json { Json }
import time { Date }
import server/http { Created, Reply, Request, Response, SignedIn }
import server/verbs { Verbs }
import ./figures { Money }
import ./paging { Page, Wanted }
import ./state { Claim, ClaimNumber, database, State }
import ./valuation
import ./years

pub fn add_routes(edit router: http.Router<Text>) {
  router.read("GET /employers/:id/claims", list)
  router.write("POST /employers/:id/claims", create)
  router.write("PATCH /employers/:id/claims/:claim_id", change)
  router.write("DELETE /employers/:id/claims/:claim_id", remove)
}

pub data ClaimFields is Json {
  carrier_id: Text,
  number: ClaimNumber,
  year: Int,  // `save` checks it, since the latest that's allowed depends on the date.
  reported_value: Money,
  valued_on: Date?,
  medical_only: Bool?,  // Null means false.
}

// `version` is the one that the sender read, if they gave it.
data ClaimChange is Json { fields: format.Flat<ClaimFields>, version: Int? }

pub data ClaimReply {
  id: Text,
  carrier_id: Text,
  number: Text,
  year: Int,
  reported_value: Money,
  valued_on: Date?,
  medical_only: Bool,
  version: Int,
}

ClaimReply is Json { writes_null = true }

fn reply(id: Str, row: Claim) -> ClaimReply {
  Claim { carrier_id, number, year, reported_value, valued_on, medical_only, version, .. } = row
  ClaimReply { id, carrier_id, number, year, reported_value, valued_on, medical_only, version }
}

pub fn save(
  edit state: State,
  employer_id: Str,
  id: Str,
  fields: ClaimFields,
  now: Moment,
) -> ClaimReply {
  ClaimFields { carrier_id, number, year, reported_value, valued_on, medical_only } = fields
  row = Claim {
    carrier_id,
    number,
    year: years.parse(year, now),
    reported_value,
    valued_on,
    medical_only: medical_only else false,
  }

  _ = error.found(state.employers.get(employer_id))
  _ = error.check_field("carrier_id", state.carriers.get(carrier_id), "isn't a carrier")

  saved = state.claims.get((employer_id, id))
  if row.year != saved?.year { years.check_new(row.year, now) }

  // A date that's kept isn't checked again, since the clock may have been set back.
  if valued_on != saved?.valued_on { valuation.check_date(valued_on, now) }

  if state.claims.has_conflict((employer_id, id), row) {
    fail error.conflict("this carrier already has a claim with that number", code: "number_taken")
  }

  state.save_claim(employer_id, id, saved?.corrected_to(row) else row)
  reply(id, state.claims.get((employer_id, id)) else panic("it was just saved"))
}

// Keep the whole change in here, since this is what the claims cover.
fn apply_change(
  edit state: State,
  employer_id: Str,
  id: Str,
  sent: ClaimChange,
  now: Moment,
) -> ClaimReply {
  claim if succeeds and sent.version is some(seen) {
    (old state).claims.row((employer_id, id))?.version == seen
  }

  claim if fails { identical(state, old state) }

  if sent.version is some(seen) and state.claims.get((employer_id, id))?.version != seen {
    fail error.conflict("this claim has changed, so read it again", code: "claim_changed")
  }

  save(edit state, employer_id, id, sent.fields.value, now)
}

fn list(_: SignedIn<Text>, request: Request, id: Str, wanted: Wanted) -> Page<ClaimReply> {
  database.read(request, state => {
    _ = error.found(state.employers.get(id))
    rows = state.claims.all().under(id)
    paging.reply(rows.page(wanted.from, wanted.limit, ((_, claim_id), row) => reply(claim_id, row)))
  })
}

fn create(caller: SignedIn<Text>, request: Request, id: Str, fields: ClaimFields) -> Response {
  database.write(request, caller, (state, tx) => {
    Created(save(edit state, id, tx.new_id(), fields, tx.now)).respond()
  })
}

// Only the fields that are sent change, so correcting a claim's year doesn't undo a revision that
// the rater hasn't seen. A page that sends them all should send the `version` too.
fn change(
  caller: SignedIn<Text>,
  request: Request,
  id: Str,
  claim_id: Str,
  patch: http.Patch<ClaimChange>,
) -> Response {
  database.write(request, caller, (state, tx) => {
    Claim { carrier_id, number, year, reported_value, valued_on, medical_only, .. } =
      error.found(state.claims.get((id, claim_id)))
    fields = ClaimFields { carrier_id, number, year, reported_value, valued_on, medical_only }
    sent = patch.applied_to(ClaimChange { fields: format.Flat(fields), version: none })
    http.json_of(200, apply_change(edit state, id, claim_id, sent, tx.now))
  })
}

fn remove(caller: SignedIn<Text>, request: Request, id: Str, claim_id: Str) -> Response {
  database.write(request, caller, (state, _) => {
    _ = error.found(state.claims.get((id, claim_id)))
    state.claims.remove((id, claim_id))
    state.mark_changed(id)
    http.empty(204)
  })
}
