// Lemmas that compare two ratings: line by line, then by their totals, and then by their mods.
part of rating

spec fn is_at_most(low: Losses, high: Losses) -> Bool {
  low.primary.units <= high.primary.units and low.excess.units <= high.excess.units
}

proof fn higher_loss_counts_for_more(low: Loss, high: Loss, terms: Terms) {
  require low.reported_value <= high.reported_value and (low.medical_only or not high.medical_only)
  claim is_at_most(counted_losses(low, terms), counted_losses(high, terms))
}

proof fn new_setting_counts_for_less(loss: Loss, terms: Terms, new_terms: Terms) {
  require only_adds_settings(terms, new_terms)
  claim is_at_most(counted_losses(loss, new_terms), counted_losses(loss, terms))
}

proof fn same_band_is_chosen(bands: Bands, new_bands: Bands, expected: Figure<12>) {
  require only_adds_maximums(bands, new_bands)
  claim only_adds_maximum(band_for(bands, expected), band_for(new_bands, expected))
}

proof fn lower_totals_lower_mod(low: Rating, high: Rating) {
  require follows_formula(low) and follows_formula(high) and has_its_mod(low) and has_its_mod(high)
  require low.expected == high.expected and is_at_most(low.counted, high.counted)
  require only_adds_maximum(high.band, low.band)
  claim (low.mod?.units else 0) <= (high.mod?.units else 0)

  prove low.weighted_actual_excess.units <= high.weighted_actual_excess.units
  prove low.adjusted_actual.units <= high.adjusted_actual.units
  prove (low.mod_before_maximum?.units else 0) <= (high.mod_before_maximum?.units else 0)
}

proof fn plain_lines_count_in_full(claims: [Loss], split_point: Money) {
  spec terms = Terms { split_point }
  claim claims.sum(loss => counted_losses(loss, terms).primary.units)
    == claims.sum(loss => split(loss.reported_value, split_point).primary.units) * units_per_cent
  claim claims.sum(loss => counted_losses(loss, terms).primary.units)
      + claims.sum(loss => counted_losses(loss, terms).excess.units)
    == claims.sum(loss => loss.reported_value.units) * units_per_cent

  if claims.size > 0 {
    plain_lines_count_in_full(claims[..claims.size - 1], split_point)
  }
}
