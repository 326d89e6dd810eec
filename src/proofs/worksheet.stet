// Lemmas that take a worksheet's lines to the totals that `rating.rate` works out from their rows.
part of worksheet

proof fn payroll_columns_add_up(lines: [PayrollLine], exposures: [Exposure]) {
  require lines.size == exposures.size
  require every i in 0..lines.size { has_expected_losses_of(lines[i], exposures[i]) }
  claim lines.sum(line => value_of(line.expected_losses))
    == exposures.sum(row => expected_losses(row).total.units) * 10_000
  claim lines.sum(line => value_of(line.expected_primary))
    == exposures.sum(row => expected_losses(row).primary.units) * 10_000
  claim lines.sum(line => value_of(line.expected_excess))
    == lines.sum(line => value_of(line.expected_losses))
      - lines.sum(line => value_of(line.expected_primary))

  if lines.size > 0 {
    payroll_columns_add_up(lines[..lines.size - 1], exposures[..lines.size - 1])
  }
}

spec fn has_expected_losses_of(line: PayrollLine, exposure: Exposure) -> Bool {
  value_of(line.expected_losses) == expected_losses(exposure).total.units * 10_000
    and value_of(line.expected_primary) == expected_losses(exposure).primary.units * 10_000
    and value_of(line.expected_excess)
      == value_of(line.expected_losses) - value_of(line.expected_primary)
}

const cent = 100_000_000_000_000  // value_of("0.01")

proof fn claim_columns_add_up(lines: [ClaimLine], reported: [Loss], terms: Terms) {
  require lines.size == reported.size
  require every i in 0..lines.size { has_parts_of(lines[i], reported[i], terms) }
  claim lines.sum(line => value_of(line.reported_value))
    == reported.sum(loss => loss.reported_value.units) * cent
  claim lines.sum(line => value_of(line.primary))
    == reported.sum(loss => split(loss.reported_value, terms.split_point).primary.units) * cent
  claim lines.sum(line => value_of(line.excess))
    == lines.sum(line => value_of(line.reported_value)) - lines.sum(line => value_of(line.primary))
  claim lines.sum(line => value_of(line.counted_primary))
    == reported.sum(loss => counted_losses(loss, terms).primary.units) * 10_000
  claim lines.sum(line => value_of(line.counted_excess))
    == reported.sum(loss => counted_losses(loss, terms).excess.units) * 10_000

  if lines.size > 0 {
    claim_columns_add_up(lines[..lines.size - 1], reported[..lines.size - 1], terms)
  }
}

spec fn has_parts_of(line: ClaimLine, loss: Loss, terms: Terms) -> Bool {
  value_of(line.reported_value) == loss.reported_value.units * cent
    and value_of(line.primary) == split(loss.reported_value, terms.split_point).primary.units * cent
    and value_of(line.excess) == value_of(line.reported_value) - value_of(line.primary)
    and value_of(line.counted_primary) == counted_losses(loss, terms).primary.units * 10_000
    and value_of(line.counted_excess) == counted_losses(loss, terms).excess.units * 10_000
}

// `audit.is_counted_as` and `audit.counts_for_no_more`, by the plan's values and not their text.
spec fn is_counted_under(line: ClaimLine, terms: Terms) -> Bool {
  opaque
  reported = value_of(line.reported_value)
  limited = if terms.loss_limit is some(limit) {
    min(reported, limit.units * cent)
  } else {
    reported
  }

  primary = min(limited, terms.split_point.units * cent)
  share = if line.medical_only and terms.medical_only_share is some(set) {
    set.units
  } else {
    10_000
  }

  value_of(line.counted_primary) * 10_000 == primary * share
    and value_of(line.counted_excess) * 10_000 == (limited - primary) * share
    and is_number(line.counted_primary)
    and is_number(line.counted_excess)
    and 0 <= value_of(line.counted_primary) <= value_of(line.primary)
    and 0 <= value_of(line.counted_excess) <= value_of(line.excess)
    and value_of(line.counted_primary) + value_of(line.counted_excess) <= limited
}

proof fn counted_line_passes_audit(line: ClaimLine, terms: Terms, sheet: Worksheet) {
  require is_counted_under(line, terms)
  require shows(sheet.split_point, terms.split_point.units, 2)
  require audit.shows_setting(sheet.loss_limit, terms.loss_limit?.units, 2)
  require audit.shows_setting(sheet.medical_only_share, terms.medical_only_share?.units, 4)
  claim audit.is_counted_as(line, sheet) and audit.counts_for_no_more(line, sheet.loss_limit)
}
