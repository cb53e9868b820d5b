import math { tau }
import ./fixtures { Spoke, drum_of, solve, star_lines }
import ./report
import ./study { Study }
import ./theory { count_all_below }

// The speed of a wave on the usual skin, in meters per second.
const speed = (3000.0 / 0.26).sqrt()

// `wavenumbers` are in radians per meter.
fn expect_pitches(found: Spectrum, wavenumbers: [F64], tolerance: F64) {
  expect found.patterns.size == wavenumbers.size
  for i, wavenumber in wavenumbers {
    expect (found.patterns[i].hertz / (speed * wavenumber / tau)).is_near(1.0, tolerance)
  }
}

test "a round drum's pitches follow the zeros of the Bessel functions" {
  zeros = [2.40483, 3.83171, 3.83171, 5.13562, 5.13562, 5.52008, 6.38016, 6.38016]
  expect_pitches(solve("circle 2000; drive 300 100", 8, 1500), zeros, 0.004)
}

test "a rectangle's pitches are the textbook's, whether or not it lines up with the grid" {
  corners =
    each("rectangle 1000 500", "corner 0 0; corner 800 600; corner 500 1000; corner -300 400")
  exact = [5.0, 8.0, 13.0, 17.0, 20.0, 20.0].map(squared => tau / 2.0 * squared.sqrt())
  expect_pitches(solve("{corners}; drive 100 200", 6, 1500), exact, 0.004)
}

// Gordon, Webb and Wolpert's pair, with the eigenvalues that Driscoll published in 1997.
test "the two drums that can't be told apart by ear have their known pitches" {
  corners = each(
    [(0, 0), (0, 1), (2, 3), (2, 2), (3, 2), (2, 1), (1, 1), (1, 0)],
    [(1, 0), (0, 1), (0, 2), (2, 2), (2, 3), (3, 2), (2, 1), (1, 1)],
  )
  lines = corners.map(((x, y)) => "corner {2000 * x} {2000 * y}").join("; ")
  exact = [2.53794, 3.65551, 5.17556, 6.53756].map(squared => squared.sqrt())
  expect_pitches(solve("{lines}; drive 3000 3000", 4, 2500), exact, 0.01)
}

// A heavy patch bounces on a skin whose stiffness is 2 pi T / (ln(R / r) + 1/4).
test "a heavy weight in the middle bounces like a mass on a spring" {
  found = solve("circle 400; skin 1; weight 0 0 500 80; drive 0 0", 1, 2000)
  expected = (tau * 3000.0 / (5.0.ln() + 0.25) / 0.5).sqrt() / tau
  expect (found.patterns[0].hertz / expected).is_near(1.0, 0.01)
}

// This is examples/tabla.drum. The pitches come from integrating the wave equation along a radius,
// with no grid, for each number of still diameters.
test "a drum with two layers of paste, and its own skin and tension, has the pitches of theory" {
  paste = each("weight 0 0 2.6 70; weight 0 0 1.6 50", "weight 0 0 1.6 50; weight 0 0 2.6 70")
  found = solve("circle 140; skin 250; tension 3300; {paste}; drive 40 15", 6, 2000)
  for i, hertz in [301.66, 571.78, 571.78, 865.22, 865.37, 865.37] {
    expect (found.patterns[i].hertz / hertz).is_near(1.0, 0.004)
  }
}

test "whatever the weight, a pitch that's listed with no warning is within 3% of the true one" {
  (grams, width) = (each(0.1, 0.5, 2.0, 10.0, 100.0), each(0.1, 3.0, 12.0, 25.0, 50.0, 120.0))
  study = Study(drum_of("circle 400; drive 90 0; weight 0 0 {grams} {width}"), 6, 800, [])
  first_rough = report.text(study).cut_text("Patterns from ").1?.cut(' ').0.to_int() else 7
  for entry in study.entries[..first_rough - 1] {
    expect count_all_below(entry.hertz * 0.97, grams, width) < entry.number
    expect count_all_below(entry.hertz * 1.03, grams, width) >= entry.number
  }

  // A thin layer of paste needs no warning.
  if grams / width.powi(2) < 0.0005 { expect first_rough == 7 }
}

// For each node of the usual skin that swings at this pitch, the pull of its springs less what its
// mass needs, as a full matrix. That times a natural pattern is zero.
fn imbalance(found: Spectrum, hertz: F64) -> List<List<F64>> {
  radians_per_cell = tau * hertz / speed * F64(found.grid.spacing) / 1e6
  List.filled_by(found.masses.size, i => {
    var row = List.filled(found.masses.size, 0.0)
    row[i] = -found.masses[i] * radians_per_cell.powi(2)
    for arm in found.grid.nodes[i].arms {
      match arm {
        :node(next) => (row[i], row[next]) = (row[i] + 1.0, -1.0)
        :rim(fraction) => row[i] += 1.0 / fraction
      }
    }

    row
  })
}

// Counts without the solver: elimination meets a negative pivot for each pitch below (Sylvester).
fn pitches_below(found: Spectrum, hertz: F64) -> Int {
  var rows = imbalance(found, hertz), count = 0
  for pivot in 0..rows.size {
    count += Int(rows[pivot][pivot] < 0.0)
    for i in pivot + 1..rows.size {
      factor = rows[i][pivot] / rows[pivot][pivot]
      if factor == 0.0 { continue }
      for j in pivot..rows.size { rows[i][j] -= factor * rows[pivot][j] }
    }
  }

  count
}

fn expect_the_lowest_patterns(found: Spectrum) {
  for i, pattern in found.patterns {
    expect pitches_below(found, pattern.hertz * 0.9999) <= i
    expect pitches_below(found, pattern.hertz * 1.0001) > i
    expect imbalance(found, pattern.hertz).all(row => math.dot(row, pattern.shape).abs() < 1e-5)
    expect pattern.shape.map(motion => motion.abs()).max() == 1.0
    momentum = List.filled_by(found.masses.size, node => found.masses[node] * pattern.shape[node])
    expect (pattern.moving_mass / math.dot(momentum, pattern.shape)).is_near(1.0, 1e-9)
  }
}

test "an odd drum's patterns are its lowest, with none skipped" (spokes: [Spoke; 6], grams: u8) {
  weights = "weight 20 -10 {Int(grams) + 1}; weight -15 20 3 10"
  expect_the_lowest_patterns(solve("{star_lines(spokes)}; {weights}; drive 20 10", 4, 130))
}

test "no pattern is skipped where several share a pitch" {
  cross = "corner 1 1; corner 1 5; corner -1 5; corner -1 1; corner -5 1; corner -5 -1; "
    + "corner -1 -1; corner -1 -5; corner 1 -5; corner 1 -1; corner 5 -1; corner 5 1"
  outline = each("circle 10", "rectangle 10 10", cross[..])
  expect_the_lowest_patterns(solve("{outline}; drive 0.7 0.3", 6, 220))
}

test "a weight never raises a pitch" (x: i8, y: i8, grams: u8) {
  bare = solve("circle 400; drive 0 0", 4, 120)
  loaded = solve("circle 400; drive 0 0; weight {x} {y} {Int(grams) + 1}", 4, 120)
  for i in 0..4 {
    expect loaded.patterns[i].hertz <= bare.patterns[i].hertz * (1.0 + 1e-9)
  }

  expect loaded.patterns[0].hertz < bare.patterns[0].hertz
}

test "of two patterns at one pitch, the first faces the driving spot" {
  patterns = solve("circle 400; drive 70 {each(0, 30, -110)}", 3, 400).patterns
  expect patterns[1].at_drive.abs() > 0.5 and patterns[2].at_drive.abs() < 1e-9
}

test "a round drum has the same pitches when it's driven in the middle" {
  [centered, beside] = ["0 0", "60 0"].map(
    at => solve("circle 400; weight 0 0 19.5 214; drive {at}", 15, 1000).patterns
  )[..] else panic("there are two drives")
  expect centered.map(pattern => pattern.hertz) == beside.map(pattern => pattern.hertz)
}

test "the check refuses patterns that are out of order, repeated, or repeated upside down" {
  found = solve("ellipse 300 200; drive 0 0", 2, 100)
  (low, high) = (found.patterns[0], found.patterns[1])
  flipped = Pattern { ..low, shape: low.shape.map(motion => -motion) }
  expect Spectrum.checked(found.grid, [low, high], found.masses) is not none
  expect Spectrum.checked(found.grid, each([high, low], [low, low], [low, flipped]), found.masses)
    is none
}

test "the check refuses a repeat that's not next to its first, or that's only a trace" {
  found = solve("ellipse 300 200; drive 0 0", 3, 100)
  [low, middle, high] = found.patterns[..] else panic("three were asked for")
  part = each(1.0, 0.001)
  shape = List.filled_by(low.shape.size, i => (1.0 - part) * high.shape[i] + part * low.shape[i])
  expect Spectrum.checked(found.grid, [low, middle, Pattern { ..high, shape }], found.masses)
    is none
}

test "a drum that the grid can't resolve is refused" {
  expect solve("rectangle 1000 1; drive 0 0", 1, 100) fails :too_narrow
  expect solve("circle 400; drive 0 0", 10, 100) fails :too_coarse(250)
  expect solve("circle 40; skin 0.001; weight 0 0 1000000; drive 0 0", 1, 100) fails :too_heavy
}

test "a drum that's far too heavy is refused at once, even on the usual grid" {
  expect solve("circle 40; skin 0.001; weight 0 0 1000000; drive 0 0", 22, 10_000) fails :too_heavy
}

// The limit here is about 1,900 g. A small weight makes no tent, so it takes the solver to tell.
test "a drum is refused only if its lowest pitch would be spoiled" {
  expect solve("rectangle 100 100; skin 0.001; weight 0 0 1800 0.01; drive 0 0", 1, 100) succeeds
  expect solve(
    "rectangle 100 100; skin 0.001; weight 0 0 2000 0.01; drive 0 0",
    1,
    100,
  ) fails :too_heavy
}
