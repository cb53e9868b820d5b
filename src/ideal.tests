import ./fixtures { drum_of, solve }
import ./study { patterns_to_solve }

fn bare_patterns(highest_hertz: F64) -> List<Ideal> {
  drum = drum_of("circle 2000; drive 0 0")
  patterns_below(highest_hertz, drum, Grid(drum.outline, 1000))
}

test "a bare skin's patterns follow the zeros of the Bessel functions" {
  known = [(0, 1, 2.40483), (0, 2, 5.52008), (1, 2, 3.83171), (2, 4, 5.13562), (3, 6, 6.38016)]
  hertz_per_zero = (3000.0 / 0.26).sqrt() / (2.0 * pi)
  found = bare_patterns(6.5 * hertz_per_zero)
  expect found.size == known.size
  for i, (diameters, regions, zero) in known {
    expect found[i].diameters == diameters and found[i].regions() == regions
    expect (found[i].hertz / hertz_per_zero / zero).is_near(1.0, 0.001)
  }
}

test "a band with under 1% of the greatest motion has no regions" {
  (faint, bands) = each((-0.0101, 3), (-0.0099, 2))
  heights: List<F64> = [0.5, 1.0, faint, 0.2]
  expect Ideal { hertz: 1.0, diameters: 3, heights, hoop_width: 1.0 }.regions() == 6 * bands
}

// On this grid, patterns 7 to 10 come out as mixes of one still diameter and three. The last that
// are solved for may still be mixed with some that aren't, but they aren't listed.
test "the shapes that the sand and the sound go by are unmixed too" {
  found = solve("circle 254; weight 0 0 0.9 53; drive 60 20", patterns_to_solve(12), 2000)
  for pattern in found.patterns[..12] {
    drawn = pattern.ideal?.drawn_like(found.grid, pattern.shape) else panic("it has a true pattern")
    for node, motion in pattern.shape { expect motion.is_near(drawn[node], 0.01) }
  }
}

test "a drum that isn't the same all the way around has no such patterns" {
  lines = each("ellipse 400 399", "circle 400; weight 0 0 2; weight 0 0.001 2")
  expect solve("{lines}; drive 0 0", 3, 200).patterns.all(pattern => pattern.ideal is none)
}
