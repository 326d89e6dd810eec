// What a change does to a claim's version, and to whether it's corrected. Raters' changes
// (claims.stet) and carriers' revisions (revisions.stet) are both saved through here.
import json { Json }
import time { Date }
import ./figures { Money }
import ./losses { Loss }
import ./state { Claim, ClaimNumber, State, Year }

// The part of a claim that its callers choose.
pub data ClaimFields is Json {
  carrier_id: Text,
  number: ClaimNumber,
  year: Int,  // It isn't a Year, since the refusal names the latest, which depends on the date.
  reported_value: Money,
  valued_on: Date?,
  medical_only: Bool?,  // Null means false.
}

pub fn fields_of(row: Claim) -> ClaimFields {
  Claim { carrier_id, number, year, reported_value, valued_on, medical_only, .. } = row
  ClaimFields { carrier_id, number, year, reported_value, valued_on, medical_only }
}

fn ClaimFields.loss(self) -> Loss {
  Loss { reported_value: @reported_value, medical_only: @medical_only else false }
}

pub type Source = rater | undated_revision | dated_revision

// What `saved` becomes when it's given these fields, or a new claim if it's none. The caller has
// checked the year.
pub fn claim_after(saved: Claim?, fields: ClaimFields, source: Source) -> Claim {
  Claim {
    carrier_id: fields.carrier_id,
    number: fields.number,
    year: Year(fields.year),
    reported_value: fields.reported_value,
    valued_on: fields.valued_on,
    medical_only: fields.loss().medical_only,
    is_corrected: is_corrected_after(saved, fields, source),
    version: version_after(saved, fields),
  }
}

// A version starts at 1, and rises by one with each change that alters a field.
fn version_after(saved: Claim?, fields: ClaimFields) -> Int {
  was = saved else return 1
  is_same = fields_of(was) == ClaimFields { ..fields, medical_only: fields.loss().medical_only }
  if is_same { was.version } else { was.version + 1 }
}

// A claim is corrected once a rater or an undated revision alters its value or its mark, and stays
// so until its date changes.
fn is_corrected_after(saved: Claim?, fields: ClaimFields, source: Source) -> Bool {
  was = saved else return false
  if fields.valued_on != was.valued_on { return false }
  was.is_corrected or (source is not :dated_revision and fields.loss() != was.loss())
}

// Saves what `claim_after` returned. If that's the claim as it was, its employer's worksheet is
// kept.
pub fn save(edit state: State, employer_id: Str, id: Str, row: Claim) {
  if state.claims.get((employer_id, id)) == row { return }
  state.claims.put((employer_id, id), row)
  state.mark_changed(employer_id)
}
