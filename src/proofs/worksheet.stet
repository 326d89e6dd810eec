// Lemmas that take a worksheet's lines to the totals that `rating.rate` works out from their rows.
part of worksheet

proof fn payroll_columns_add_up(lines: [PayrollLine], exposures: [Exposure]) {
  require lines.size == exposures.size
  require every i in 0..lines.size { has_expected_losses_of(lines[i], exposures[i]) }
  claim lines.sum(line => value_of(line.expected_losses))
    == exposures.sum(row => expected_losses(row).total.units) * 10_000
  claim lines.sum(line => value_of(line.expected_primary))
    == exposures.sum(row => expected_losses(row).primary.units) * 10_000
  claim lines.sum(line => value_of(line.expected_excess))
    == lines.sum(line => value_of(line.expected_losses))
      - lines.sum(line => value_of(line.expected_primary))

  if lines.size > 0 {
    payroll_columns_add_up(lines[..lines.size - 1], exposures[..lines.size - 1])
  }
}

spec fn has_expected_losses_of(line: PayrollLine, exposure: Exposure) -> Bool {
  value_of(line.expected_losses) == expected_losses(exposure).total.units * 10_000
    and value_of(line.expected_primary) == expected_losses(exposure).primary.units * 10_000
    and value_of(line.expected_excess)
      == value_of(line.expected_losses) - value_of(line.expected_primary)
}

const cent = 100_000_000_000_000  // value_of("0.01")

proof fn claim_columns_add_up(lines: [ClaimLine], values: [Money], terms: Terms) {
  require lines.size == values.size
  require every i in 0..lines.size { has_parts_of(lines[i], values[i], terms) }
  claim lines.sum(line => value_of(line.reported_value)) == values.sum(value => value.units) * cent
  claim lines.sum(line => value_of(line.primary))
    == values.sum(value => split(value, terms.split_point).primary.units) * cent
  claim lines.sum(line => value_of(line.excess))
    == lines.sum(line => value_of(line.reported_value)) - lines.sum(line => value_of(line.primary))
  claim lines.sum(line => value_of(line.counted_primary))
    == values.sum(value => counted_losses(value, terms).primary.units) * 10_000
  claim lines.sum(line => value_of(line.counted_excess))
    == values.sum(value => counted_losses(value, terms).excess.units) * 10_000

  if lines.size > 0 {
    claim_columns_add_up(lines[..lines.size - 1], values[..lines.size - 1], terms)
  }
}

spec fn has_parts_of(line: ClaimLine, value: Money, terms: Terms) -> Bool {
  value_of(line.reported_value) == value.units * cent
    and value_of(line.primary) == split(value, terms.split_point).primary.units * cent
    and value_of(line.excess) == value_of(line.reported_value) - value_of(line.primary)
    and value_of(line.counted_primary) == counted_losses(value, terms).primary.units * 10_000
    and value_of(line.counted_excess) == counted_losses(value, terms).excess.units * 10_000
}
