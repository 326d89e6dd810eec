// A report that's sent again never undoes a correction.
part of revisions

pub type Correction = by_rater(ClaimChange) | undated(carrier_id: Text, revision: Revision)

// Once either kind of correction has changed a dated claim's value or mark, and kept its date, no
// revision with that date changes the claim. Nothing calls this, as it's only here to be proved.
pub fn report_keeps_a_correction(
  edit state: State,
  key: (Text, Text),
  correction: Correction,
  carrier_id: Str,
  resent: Revision,
  then: Moment,
  now: Moment,
) -> ProofOnly<Bool> {
  proved require not (correction is :undated(_, revision) and revision.valued_on is not none)
  claim if succeeds { result }

  reported = state.claims.get(key) else return proof_only(true)
  match correction {
    :by_rater(sent) => _ = claims.enter(edit state, key.0, key.1, sent, then)
    :undated(sender, revision) => _ = revise(edit state, sender, revision, then)
  }

  corrected = state.claims.get(key) else return proof_only(false)
  is_correction = corrected.valued_on == reported.valued_on
    and (corrected.reported_value != reported.reported_value
      or corrected.medical_only != reported.medical_only)
  is_resent = resent.valued_on is not none and resent.valued_on == reported.valued_on
  _ = outcome_of(edit state, carrier_id, resent, now)
  proof_only(if is_correction and is_resent { state.claims.row(key) == corrected })
}
