import math { tau }
import ./fixtures { solve }

// The speed of a wave on the usual skin, in meters per second.
const speed = (3000.0 / 0.26).sqrt()

// `wavenumbers` are in radians per meter.
fn expect_pitches(found: Spectrum, wavenumbers: [F64], tolerance: F64) {
  expect found.patterns.size == wavenumbers.size
  for i, wavenumber in wavenumbers {
    expect (found.patterns[i].hertz / (speed * wavenumber / tau)).is_near(1.0, tolerance)
  }
}

test "a round drum's pitches follow the zeros of the Bessel functions" {
  zeros = [2.40483, 3.83171, 3.83171, 5.13562, 5.13562, 5.52008, 6.38016, 6.38016]
  expect_pitches(solve("circle 2000; drive 300 100", 8, 1500), zeros, 0.004)
}

test "a rectangle's pitches are the textbook's, whether or not it lines up with the grid" {
  corners =
    each("rectangle 1000 500", "corner 0 0; corner 800 600; corner 500 1000; corner -300 400")
  exact = [5.0, 8.0, 13.0, 17.0, 20.0, 20.0].map(squared => tau / 2.0 * squared.sqrt())
  expect_pitches(solve("{corners}; drive 100 200", 6, 1500), exact, 0.004)
}

// Gordon, Webb and Wolpert's pair, with the eigenvalues that Driscoll published in 1997.
test "the two drums that can't be told apart by ear have their known pitches" {
  corners = each(
    [(0, 0), (0, 1), (2, 3), (2, 2), (3, 2), (2, 1), (1, 1), (1, 0)],
    [(1, 0), (0, 1), (0, 2), (2, 2), (2, 3), (3, 2), (2, 1), (1, 1)],
  )
  lines = corners.map(((x, y)) => "corner {2000 * x} {2000 * y}").join("; ")
  exact = [2.53794, 3.65551, 5.17556, 6.53756].map(squared => squared.sqrt())
  expect_pitches(solve("{lines}; drive 3000 3000", 4, 2500), exact, 0.01)
}

// A heavy patch bounces on a skin whose stiffness is 2 pi T / (ln(R / r) + 1/4).
test "a heavy weight in the middle bounces like a mass on a spring" {
  found = solve("circle 400; skin 1; weight 0 0 500 80; drive 0 0", 1, 2000)
  expected = (tau * 3000.0 / (5.0.ln() + 0.25) / 0.5).sqrt() / tau
  expect (found.patterns[0].hertz / expected).is_near(1.0, 0.01)
}

test "a weight never raises a pitch" (x: i8, y: i8, grams: u8) {
  bare = solve("circle 400; drive 0 0", 4, 120)
  loaded = solve("circle 400; drive 0 0; weight {x} {y} {Int(grams) + 1}", 4, 120)
  for i in 0..4 {
    expect loaded.patterns[i].hertz <= bare.patterns[i].hertz * (1.0 + 1e-9)
  }

  expect loaded.patterns[0].hertz < bare.patterns[0].hertz
}

test "of two patterns at one pitch, the first faces the driving spot" {
  patterns = solve("circle 400; drive 70 {each(0, 30, -110)}", 3, 400).patterns
  expect patterns[1].at_drive.abs() > 0.5 and patterns[2].at_drive.abs() < 1e-9
}

test "the check refuses patterns that are out of order, repeated, or repeated upside down" {
  found = solve("ellipse 300 200; drive 0 0", 2, 100)
  (low, high) = (found.patterns[0], found.patterns[1])
  flipped = Pattern { ..low, shape: low.shape.map(motion => -motion) }
  expect Spectrum.checked(found.grid, [low, high], found.masses) is not none
  expect Spectrum.checked(found.grid, each([high, low], [low, low], [low, flipped]), found.masses)
    is none
}

test "a drum that the grid can't resolve is refused" {
  expect solve("rectangle 1000 1; drive 0 0", 1, 100) fails :too_narrow
  expect solve("circle 400; drive 0 0", 10, 100) fails :too_coarse(250)
  expect solve("circle 40; skin 0.001; weight 0 0 1000000; drive 0 0", 1, 100) fails :too_heavy
}

test "a drum that's far too heavy is refused at once, even on the usual grid" {
  expect solve("circle 40; skin 0.001; weight 0 0 1000000; drive 0 0", 22, 10_000) fails :too_heavy
}

// The limit here is about 1,900 g. A small weight makes no tent, so it takes the solver to tell.
// decides.
test "a drum is refused only if its lowest pitch would be spoiled" {
  expect solve("rectangle 100 100; skin 0.001; weight 0 0 1800 0.01; drive 0 0", 1, 100) succeeds
  expect solve(
    "rectangle 100 100; skin 0.001; weight 0 0 2000 0.01; drive 0 0",
    1,
    100,
  ) fails :too_heavy
}
