// A rating plan's bands: the weighting, the ballast and any maximum mod for each size of employer.
import json { Json }
import ./figures { exactly, Figure, MaxMod, Money, Ratio }

// A band runs from its `expected_losses_from` up to the next band's, and the last one has no end.
pub data Band {
  expected_losses_from: Money,
  weighting: Ratio,
  ballast: Money,
  max_mod: MaxMod? = none,
}

pub Band is Json { writes_null = true }

pub fn Band.maximum(self) -> Figure<2>? { @max_mod.map(most => Figure<2> { units: most.units }) }

// These leave no gaps, so an employer of any size is in exactly one.
pub type Bands = List<Band>
  where 1 <= it.size <= 500 and it[0].expected_losses_from == 0 and is_rising(it),
    "must be 1 to 500 bands, whose expected_losses_from start at 0 and rise"

fn is_rising(bands: [Band]) -> Bool {
  every i in 1..bands.size {
    bands[i - 1].expected_losses_from < bands[i].expected_losses_from
  }
}

// Returns the band for an employer with these expected losses. A fraction of a cent short of a
// band isn't in it.
pub fn band_for(bands: Bands, expected: Figure<12>) -> Band {
  claim never panics
  claim bands.has(result) and is_reached(result, expected)
  claim every band in bands {
    if is_reached(band, expected) { band.expected_losses_from <= result.expected_losses_from }
  }

  bands.last_where(band => exactly(band.expected_losses_from).units <= expected.units)
    else panic("the first band starts at 0")
}

spec fn is_reached(band: Band, expected: Figure<12>) -> Bool {
  band.expected_losses_from.units * 10_000_000_000 <= expected.units
}
