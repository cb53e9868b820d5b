// The true patterns of a round drum, for tests to judge the program by. The drum has the usual
// skin, 400 mm across, with one weight in its middle. This uses no grid, and none of the program's
// code.
import math { pi, tau }

// In millimeters.
pub type PasteWidth = Int where 1 <= it <= 399

// The greatest motion in each band, at this pitch and with so many still diameters. It follows the
// wave equation outward in the logarithm of the radius.
fn round_bands(hertz: F64, diameters: Int, grams: F64, width_mm: F64) -> List<F64> {
  edge = width_mm / 2000.0
  rings = [(edge / 100.0, edge, 0.26 + grams / 1000.0 / (pi * edge * edge)), (edge, 0.2, 0.26)]
  var bands: List<F64> = [1.0], motion = 1.0, slope = F64(diameters)
  for (inner, outer, density) in rings {
    step = (outer / inner).ln() / 500.0
    for i in 0..500 {
      radius = inner * ((F64(i) + 0.5) * step).exp()
      bend = F64(diameters).powi(2) - (tau * hertz * radius).powi(2) * density / 3000.0
      halfway = motion + slope * step / 2.0
      slope += bend * halfway * step
      next = halfway + slope * step / 2.0
      if next * motion < 0.0 { bands.push(0.0) }
      motion = next
      bands[bands.size - 1] = max(bands[bands.size - 1], motion.abs())
    }
  }

  bands
}

// How many patterns with just so many still diameters are below this pitch. The motion changes sign
// once for each (Sturm).
pub fn count_with_diameters_below(hertz: F64, diameters: Int, grams: F64, width_mm: F64) -> Int {
  round_bands(hertz, diameters, grams, width_mm).size - 1
}

// How many patterns of every kind are below this pitch. One with still diameters comes as a pair.
pub fn count_all_below(hertz: F64, grams: F64, width_mm: F64) -> Int {
  var count = count_with_diameters_below(hertz, 0, grams, width_mm)
  for diameters in 1..8 {
    count += 2 * count_with_diameters_below(hertz, diameters, grams, width_mm)
  }

  count
}

// A band with very nearly 1% of the greatest motion may count either way.
pub data TruePattern { hertz: F64, fewest_regions: Int, most_regions: Int }

// The patterns below a pitch, from the lowest upward.
pub fn true_patterns(highest_hertz: F64, grams: F64, width_mm: F64) -> List<TruePattern> {
  var found = List<TruePattern>(), diameters = 0
  loop {
    count = count_with_diameters_below(highest_hertz, diameters, grams, width_mm)
    if count == 0 { return found.sorted_by(pattern => pattern.hertz) }
    for rank in 0..count {
      var low = 0.0, high = highest_hertz
      for _ in 0..52 {
        middle = (low + high) / 2.0
        is_above = count_with_diameters_below(middle, diameters, grams, width_mm) > rank
        if is_above { high = middle } else { low = middle }
      }

      bands = round_bands(low, diameters, grams, width_mm)
      (peak, sectors) = (bands.max() else panic("there's a band"), max(2 * diameters, 1))
      found.grow_by(min(sectors, 2), TruePattern {
        hertz: low,
        fewest_regions: sectors * bands.count(band => band >= 0.0105 * peak),
        most_regions: sectors * bands.count(band => band >= 0.0095 * peak),
      })
    }

    diameters += 1
  }
}
