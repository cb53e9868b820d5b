import math { pi }
import ./fixtures { drum_of, mm, round_pitches_below }

fn pitches(words: Str) -> List<Pitch> {
  words.words().map(word => Pitch.read(word) else panic("it's a pitch"))
}

// The share of the grains that lie where the textbook's pattern of a 400 by 270 mm rectangle, with
// so many half waves across and up, has under 15% of its greatest motion.
fn share_on_still_lines(grains: [Point], across: Int, up: Int) -> F64 {
  on_lines = grains.count(at => {
    (x, y) = (F64(at.x) / 400e3 + 0.5, F64(at.y) / 270e3 + 0.5)
    ((F64(across) * pi * x).sin() * (F64(up) * pi * y).sin()).abs() < 0.15
  })

  F64(on_lines) / F64(grains.size)
}

test "each plate's sand lies on the still lines of its own pitch, and not on another's" {
  study = Study(drum_of("rectangle 400 270; drive 120 50"), 4, 600, [])
  half_waves = [(1, 1), (2, 1), (1, 2), (3, 1)]
  plates = study.pour(400, 1)
  expect plates.size == 4
  for i, plate in plates {
    for j, (across, up) in half_waves {
      // Every pattern is still along the rim, and that's all that the lowest has.
      if i == 0 and j > 0 { continue }
      expect (share_on_still_lines(plate.grains, across, up) > 0.85) == (i == j)
    }
  }
}

test "a pitch's sand is the same whatever other pitches are asked for" {
  drum = drum_of("rectangle 400 270; drive 120 50")
  together = Study(drum, 3, 300, pitches("1.5x 300 300")).pour(30, 5)
  alone = Study(drum, 3, 300, pitches("300")).pour(30, 5)
  expect together[1..].map(plate => plate.grains) == [alone[0].grains, alone[0].grains]
  expect together[0].grains != alone[0].grains
}

// So slight an oval parts the two seesaws by about 0.12% for each millimeter.
test "pitches within 0.1% are marked as the same, and get one picture between them" {
  (height, is_same) = each((399.4, true), (398.9, false))
  study = Study(drum_of("ellipse 400 {height}; drive 70 70"), 3, 1000, [])
  expect study.entries.map(listed => listed.twin_of) == [none, none, if is_same { 2 } else { none }]
  expect study.blends.map(blend => blend.hertz)
    == study.entries[..if is_same { 2 } else { 3 }].map(listed => listed.hertz)
}

test "with no pitch asked for, a pattern that's still at the driving spot gets no picture" {
  study = Study(drum_of("rectangle 400 270; drive 0 50"), 4, 400, [])
  expect study.entries.map(listed => listed.is_driven) == [true, false, true, true]
  expect study.blends.map(blend => blend.hertz) == [0, 2, 3].map(i => study.entries[i].hertz)
}

test "each entry has its own pattern's ratio and regions" {
  study = Study(drum_of("rectangle 400 270; drive 120 50"), 6, 800, [])
  for i, (across, up) in [(1, 1), (2, 1), (1, 2), (3, 1), (2, 2), (3, 2)] {
    ratio = (F64(across) / 400.0).hypot(F64(up) / 270.0) / (1.0 / 400.0).hypot(1.0 / 270.0)
    expect study.entries[i].ratio.is_near(ratio, 0.01) and study.entries[i].regions == across * up
  }
}

test "a pitch may be as much above the last listed one as the table's rounding could make it" {
  drum = drum_of("rectangle 400 270; drive 120 50")
  expect Study(drum, 1, 200, pitches("1.0005x")) succeeds
  expect Study(drum, 1, 200, pitches("1x 1.002x")) fails PitchTooHigh { .. }
}

test "half as many patterns again as are listed, and four more, are blended" {
  (listed, solved) = each((1, 5), (4, 10))
  study = Study(drum_of("rectangle 400 270; drive 163 112"), listed, 400, [])
  expect study.entries.size == listed and study.blends[0].ingredients.size == solved
}

// The 7th pattern, the last to be solved for, shares its pitch with the 8th.
test "a round drum moves the same on both sides of the line through its driving spot" {
  study = Study(drum_of("circle 356; drive 90 0"), 2, 500, pitches("1.3x"))
  (blend, grid) = (study.blends[0], study.spectrum.grid)
  expect blend.swing(grid, mm(0, 110)).is_near(blend.swing(grid, mm(0, -110)), 1e-4)
}

test "a blend has the mirror line of its drum and drive, however many patterns are listed" {
  (shape, is_diagonal) = (each("circle 400", "rectangle 400 400"), each(true, false))
  drum = drum_of("{shape}; drive 90 {if is_diagonal { 90 } else { 0 }}")
  study = Study(drum, each(1..=6), 380, pitches("0.5x"))
  (blend, grid) = (study.blends[0], study.spectrum.grid)
  for at in grid.nodes.map(node => node.at) {
    mirrored = if is_diagonal { Point { x: at.y, y: at.x } } else { Point { x: at.x, y: -at.y } }
    expect blend.swing(grid, at).is_near(blend.swing(grid, mirrored), 1e-4)
  }
}

// The grid gives the third pattern of rings almost the pitch of a pair with four still diameters.
test "a pattern with still diameters keeps its own shape, even at the pitch of one of rings" {
  study = Study(drum_of("circle 356; weight 0 0 15.3 190; drive 0 0"), 13, 10_000, [])
  expect study.entries[10..].map(listed => (listed.regions, listed.is_driven))
    == [(8, false), (8, false), (3, true)]
  expect study.blends[2].ingredients.map(part => part.index + 1) == [1, 6, 13]
}

test "a bare round drum that's driven in the middle moves only in rings" {
  study = Study(drum_of("circle 356; drive 0 0"), 12, 1000, [])
  expect study.entries.filter(entry => entry.is_driven).map(entry => entry.number) == [1, 6]
}

// Judges a round drum that's driven in the middle by theory, which uses no grid.
fn expect_just_rings_to_move(grams: F64, width_mm: F64, listed: Int, points: Int) {
  drum = drum_of("circle 400; weight 0 0 {grams} {width_mm}; drive 0 0")
  study = Study(drum, listed, points, pitches("1x"))
  var moving = 0
  for entry in study.entries.filter(entry => not entry.is_rough) {
    moving += Int(entry.is_driven)
    expect round_pitches_below(entry.hertz * 0.97, 0, grams, width_mm) <= moving
    expect round_pitches_below(entry.hertz * 1.03, 0, grams, width_mm) >= moving
    if entry.is_driven { expect entry.regions == moving }
  }

  // The blend is the same all the way around, so no other pattern is in it, listed or not.
  grid = study.spectrum.grid
  blend = Blend(study.spectrum, study.entries[listed - 1].hertz)
  for ring in grid.nodes.map(node => node.at).group_by(at => at.x * at.x + at.y * at.y).values() {
    expect ring.all(at => blend.swing(grid, at).is_near(blend.swing(grid, ring[0]), 0.01))
  }
}

type PasteWidth = Int where 1 <= it <= 399
type Listed = Int where 1 <= it <= 15

test "whatever the paste, grid and count, just the rings of a centered drum move" (
  half_grams: u8,
  width: PasteWidth,
  listed: Listed,
  more_points: u8,
) {
  points = 40 * listed + 150 + 2 * Int(more_points)
  expect_just_rings_to_move(F64(half_grams) / 2.0 + 0.001, F64(width), listed, points)
}

// Here the third pattern of rings passes a pair with four still diameters, so the grid mixes them
// in every proportion. With 5 listed, the solved patterns end among the three.
test "just the rings of a centered drum move, as more paste takes one past another pattern" {
  expect_just_rings_to_move(17.0 + 0.25 * F64(each(0..=20)), 214.0, each(5, 14), 1000)
}

// How widely the skin swings at each of these places, at the study's first pitch.
fn swings(study: Study, places: [Point]) -> List<F64> {
  places.map(at => study.blends[0].swing(study.spectrum.grid, at))
}

// The crossings are those of a round skin's exact motion.
test "between natural pitches, the still lines cross the x axis where theory has them" {
  (pitch, crossings) = each(("2.45x", [-44, 35, 56, 111][..]), ("2.8x", [-56, 12, 98][..]))
  study = Study(drum_of("circle 356; drive 90 0"), 12, 10_000, pitches(pitch))
  along = swings(study, List.filled_by(351, i => mm(i - 175, 0)))
  dips = List
    .filled_by(349, i => i + 1)
    .filter(i => along[i] < min(along[i - 1], along[i + 1]) and along[i] < 0.04)
  expect dips.size == crossings.size
  for i, x in crossings { expect (dips[i] - 175 - x).abs() <= 2 }
}

test "below the lowest pitch, the sand makes no bands" {
  study = Study(drum_of("circle 356; drive 165 0"), 12, 10_000, pitches("0.5x"))
  along = swings(study, List.filled_by(340, i => mm(i - 177, 0)))
  expect along.is_sorted()

  // So the sand thins out toward the drive.
  grains = study.pour(9000, 1)[0].grains.filter(at => at.y.abs() < 50_000)
  counts = [-130, -85, -40, 5, 50].map(x => grains.count(at => (at.x - 1000 * x).abs() < 20_000))
  expect counts.reversed().is_sorted()
}
