import ./fixtures { Listed, drum_of, pitches, solve }
import ./study { Study, patterns_to_solve }
import ./theory { PasteWidth, true_patterns }

fn bare_patterns(highest_hertz: F64) -> List<Ideal> {
  drum = drum_of("circle 2000; drive 0 0")
  patterns_below(highest_hertz, drum, Grid(drum.outline, 1000))
}

test "a bare skin's patterns follow the zeros of the Bessel functions" {
  known = [(0, 1, 2.40483), (0, 2, 5.52008), (1, 2, 3.83171), (2, 4, 5.13562), (3, 6, 6.38016)]
  hertz_per_zero = (3000.0 / 0.26).sqrt() / (2.0 * pi)
  found = bare_patterns(6.5 * hertz_per_zero)
  expect found.size == known.size
  for i, (diameters, regions, zero) in known {
    expect found[i].diameters == diameters and found[i].regions() == regions
    expect (found[i].hertz / hertz_per_zero / zero).is_near(1.0, 0.001)
  }
}

test "a band with under 1% of the greatest motion has no regions" {
  (faint, bands) = each((-0.0101, 3), (-0.0099, 2))
  heights: List<F64> = [0.5, 1.0, faint, 0.2]
  expect Ideal { hertz: 1.0, diameters: 3, heights, hoop_width: 1.0 }.regions() == 6 * bands
}

// On this grid, patterns 7 to 10 come out as mixes of one still diameter and three. The last that
// are solved for may still be mixed with some that aren't, but they aren't listed.
test "the shapes that the sand and the sound go by are unmixed too" {
  found = solve("circle 254; weight 0 0 0.9 53; drive 60 20", patterns_to_solve(12), 2000)
  for pattern in found.patterns[..12] {
    drawn = pattern.ideal?.drawn_like(found.grid, pattern.shape) else panic("it has a true pattern")
    for node, motion in pattern.shape { expect motion.is_near(drawn[node], 0.01) }
  }
}

test "a drum that isn't the same all the way around has no such patterns" {
  lines = each("ellipse 400 399", "circle 400; weight 0 0 2; weight 0 0.001 2")
  expect solve("{lines}; drive 0 0", 3, 200).patterns.all(pattern => pattern.ideal is none)
}

// Each pattern with no warning has to have the regions of a true one near its pitch, all to itself.
fn expect_true_regions(grams: F64, width_mm: F64, drive: Str, listed: Int, points: Int) {
  drum = drum_of("circle 400; weight 0 0 {grams} {width_mm}; drive {drive}")
  sure = Study(drum, listed, points, pitches("1x")).entries.filter(entry => not entry.is_rough())
  highest = sure.last() else return
  var unclaimed = true_patterns(1.03 * highest.hertz, grams, width_mm)
  for entry in sure {
    found = unclaimed.find_where(pattern => {
      (entry.hertz / pattern.hertz).is_near(1.0, 0.03)
        and pattern.fewest_regions <= entry.regions <= pattern.most_regions
    })

    expect found is not none
    if found is some(index) { _ = unclaimed.remove(index) }
  }
}

test "whatever the paste, drive and grid, a round drum has the regions of theory" (
  tenths: u8,
  width: PasteWidth,
  drive: (i8, i8),
  listed: Listed,
  more_points: u8,
) {
  points = 40 * listed + 150 + 2 * Int(more_points)
  expect_true_regions(F64(tenths) / 10.0 + 0.001, F64(width), "{drive.0} {drive.1}", listed, points)
}

// As the paste grows, patterns pass one another, and some bands fade below 1%.
test "a round drum has the regions of theory, as more paste takes one pattern past another" {
  (grams, width) = each((17.0, 214.0), (0.9, 84.0), (30.0, 120.0))
  expect_true_regions(grams * (1.0 + 0.06 * F64(each(0..6))), width, "110 40", 20, 2500)
}
