import math { pi }
import ./fixtures { aims_of, drum_of, pitches }
import ./theory { count_all_below, count_with_diameters_below, true_patterns }

// The motion that `pour` gives the sand.
pub fn sway_of(study: Study, hertz: F64) -> Sway { Sway(study.spectrum, study.stand_ins(), hertz) }

// The share of the grains that lie where the textbook's pattern of a 400 by 270 mm rectangle, with
// so many half waves across and up, has under 15% of its greatest motion.
fn share_on_still_lines(grains: [Point], across: Int, up: Int) -> F64 {
  on_lines = grains.count(at => {
    (x, y) = (F64(at.x) / 400e3 + 0.5, F64(at.y) / 270e3 + 0.5)
    ((F64(across) * pi * x).sin() * (F64(up) * pi * y).sin()).abs() < 0.15
  })

  F64(on_lines) / F64(grains.size)
}

test "each plate's sand lies on the still lines of its own pitch, and not on another's" {
  study = Study(drum_of("rectangle 400 270; drive 120 50"), 4, 600, [])
  half_waves = [(1, 1), (2, 1), (1, 2), (3, 1)]
  plates = study.pour(400, 1)
  expect plates.size == 4
  for i, plate in plates {
    for j, (across, up) in half_waves {
      // Every pattern is still along the rim, and that's all that the lowest has.
      if i == 0 and j > 0 { continue }
      expect (share_on_still_lines(plate.grains, across, up) > 0.85) == (i == j)
    }
  }
}

test "a pitch's sand is the same whatever other pitches are asked for" {
  drum = drum_of("rectangle 400 270; drive 120 50")
  together = Study(drum, 3, 300, pitches("1.5x 300 300")).pour(30, 5)
  alone = Study(drum, 3, 300, pitches("300")).pour(30, 5)
  expect together[1..].map(plate => plate.grains) == [alone[0].grains, alone[0].grains]
  expect together[0].grains != alone[0].grains
}

// So slight an oval parts the two seesaws by about 0.12% for each millimeter.
test "pitches within 0.1% are marked as the same, and get one picture between them" {
  (height, is_same) = each((399.4, true), (398.9, false))
  study = Study(drum_of("ellipse 400 {height}; drive 70 70"), 3, 1000, [])
  expect study.entries.map(listed => listed.twin_of) == [none, none, if is_same { 2 } else { none }]
  expect study.blends.map(blend => blend.hertz)
    == study.entries[..if is_same { 2 } else { 3 }].map(listed => listed.hertz)
}

test "with no pitch asked for, a pattern that's still at the driving spot gets no picture" {
  study = Study(drum_of("rectangle 400 270; drive 0 50"), 4, 400, [])
  expect study.entries.map(listed => listed.is_driven) == [true, false, true, true]
  expect study.blends.map(blend => blend.hertz) == [0, 2, 3].map(i => study.entries[i].hertz)
}

test "each entry has its own pattern's ratio and regions" {
  study = Study(drum_of("rectangle 400 270; drive 120 50"), 6, 800, [])
  for i, (across, up) in [(1, 1), (2, 1), (1, 2), (3, 1), (2, 2), (3, 2)] {
    ratio = (F64(across) / 400.0).hypot(F64(up) / 270.0) / (1.0 / 400.0).hypot(1.0 / 270.0)
    expect study.entries[i].ratio.is_near(ratio, 0.01) and study.entries[i].regions == across * up
  }
}

test "a pitch may be as much above the last listed one as the table's rounding could make it" {
  drum = drum_of("rectangle 400 270; drive 120 50")
  expect Study(drum, 1, 200, pitches("1.0005x")) succeeds
  expect Study(drum, 1, 200, pitches("1x 1.002x")) fails PitchTooHigh { .. }
}

test "half as many patterns again as are listed, and four more, are blended" {
  (listed, solved) = each((1, 5), (4, 10))
  study = Study(drum_of("rectangle 400 270; drive 163 112"), listed, 400, [])
  expect study.entries.size == listed and study.blends[0].ingredients.size == solved
}

// The grid gives the third pattern of rings almost the pitch of a pair with four still diameters.
test "a pattern with still diameters keeps its own shape, even at the pitch of one of rings" {
  study = Study(drum_of("circle 356; weight 0 0 15.3 190; drive 0 0"), 13, 10_000, [])
  expect study.entries[10..].map(listed => (listed.regions, listed.is_driven))
    == [(8, false), (8, false), (3, true)]
  expect study.blends[2].ingredients.map(part => part.index + 1) == [1, 6, 13]
}

test "a bare round drum that's driven in the middle moves only in rings" {
  study = Study(drum_of("circle 356; drive 0 0"), 12, 1000, [])
  expect study.entries.filter(entry => entry.is_driven).map(entry => entry.number) == [1, 6]
}

// Judges a round drum that's driven in the middle by theory, which uses no grid.
fn expect_just_rings_to_move(grams: F64, width_mm: F64, listed: Int, points: Int) {
  drum = drum_of("circle 400; weight 0 0 {grams} {width_mm}; drive 0 0")
  study = Study(drum, listed, points, pitches("1x"))
  var moving = 0
  for entry in study.entries.filter(entry => not entry.is_rough) {
    moving += Int(entry.is_driven)
    expect count_with_diameters_below(entry.hertz * 0.97, 0, grams, width_mm) <= moving
    expect count_with_diameters_below(entry.hertz * 1.03, 0, grams, width_mm) >= moving
    if entry.is_driven { expect entry.regions == moving }
  }

  // The blend is the same all the way around, so no other pattern is in it, listed or not.
  grid = study.spectrum.grid
  sway = sway_of(study, study.entries[listed - 1].hertz)
  for ring in grid.nodes.map(node => node.at).group_by(at => at.x * at.x + at.y * at.y).values() {
    expect ring.all(at => sway.swing(grid, at).is_near(sway.swing(grid, ring[0]), 0.01))
  }
}

type PasteWidth = Int where 1 <= it <= 399
type Listed = Int where 1 <= it <= 15

test "whatever the paste, grid and count, just the rings of a centered drum move" (
  half_grams: u8,
  width: PasteWidth,
  listed: Listed,
  more_points: u8,
) {
  points = 40 * listed + 150 + 2 * Int(more_points)
  expect_just_rings_to_move(F64(half_grams) / 2.0 + 0.001, F64(width), listed, points)
}

// So coarse a grid spreads the higher patterns' motion unevenly, by over 1%.
test "just the rings of a centered drum move, above the solved patterns too" {
  expect_just_rings_to_move(0.001, 1.0, 8, 470)
}

// Here the third pattern of rings passes a pair with four still diameters, so the grid mixes them
// in every proportion. With 5 listed, the solved patterns end among the three.
test "just the rings of a centered drum move, as more paste takes one past another pattern" {
  expect_just_rings_to_move(17.0 + 0.25 * F64(each(0..=20)), 214.0, each(5, 14), 1000)
}

// Aims each of the six lowest patterns of a round drum at its own pitch in the table, times
// `ratio`.
fn aimed_study(grams: F64, width_mm: F64, points: Int, ratio: F64) -> Study {
  drum = drum_of("circle 400; weight 0 0 {grams} {width_mm}; drive 90 0")
  aims = Study(drum, 6, points, []).entries.map(entry => "{entry.number}={entry.hertz * ratio}")
  Study(drum, 6, points, [], aims_of(aims.join(" ")))
}

test "an aim is unsure just if its waves are under 18 steps long, whatever its miss" (
  tenths: u8,
  width: PasteWidth,
  is_near: Bool,
) {
  grams = F64(tenths) / 10.0 + 0.001
  study = aimed_study(grams, F64(width), 800, if is_near { 1.0 } else { 1.1 })
  step = F64(study.spectrum.grid.spacing) / 1e6
  radius = max(F64(width) / 2000.0, step / 5.0)
  speed = (3000.0 / (0.26 + grams / 1000.0 / (pi * radius * radius))).sqrt()
  for i, entry in study.entries {
    sure: aim.Verdict = if is_near { :met } else { :missed }
    expect study.outcomes[i].verdict
      == if speed / entry.hertz < 18.0 * step { :unsure } else { sure }
  }
}

test "where an aim can be met, the table is within 10 cents of the real drum" (
  tenths: u8,
  width: PasteWidth,
  more_points: u8,
) {
  (grams, margin) = (F64(tenths) / 10.0 + 0.001, (10.0 / 1200.0).exp2())
  study = aimed_study(grams, F64(width), 400 + 4 * Int(more_points), 1.0)
  for i, entry in study.entries {
    if study.outcomes[i].verdict is not :met { continue }
    expect count_all_below(entry.hertz / margin, grams, F64(width)) < entry.number
    expect count_all_below(entry.hertz * margin, grams, F64(width)) >= entry.number
  }
}

// Each pattern with no warning has to have the regions of a true one near its pitch, all to itself.
fn expect_true_regions(grams: F64, width_mm: F64, drive: Str, listed: Int, points: Int) {
  drum = drum_of("circle 400; weight 0 0 {grams} {width_mm}; drive {drive}")
  sure = Study(drum, listed, points, pitches("1x")).entries.filter(entry => not entry.is_rough)
  highest = sure.last() else return
  var unclaimed = true_patterns(1.03 * highest.hertz, grams, width_mm)
  for entry in sure {
    found = unclaimed.find_where(pattern => {
      (entry.hertz / pattern.hertz).is_near(1.0, 0.03)
        and pattern.fewest_regions <= entry.regions <= pattern.most_regions
    })

    expect found is not none
    if found is some(index) { _ = unclaimed.remove(index) }
  }
}

test "whatever the paste, drive and grid, a round drum has the regions of theory" (
  tenths: u8,
  width: PasteWidth,
  drive: (i8, i8),
  listed: Listed,
  more_points: u8,
) {
  points = 40 * listed + 150 + 2 * Int(more_points)
  expect_true_regions(F64(tenths) / 10.0 + 0.001, F64(width), "{drive.0} {drive.1}", listed, points)
}

// As the paste grows, patterns pass one another, and some bands fade below 1%.
test "a round drum has the regions of theory, as more paste takes one pattern past another" {
  (grams, width) = each((17.0, 214.0), (0.9, 84.0), (30.0, 120.0))
  expect_true_regions(grams * (1.0 + 0.06 * F64(each(0..6))), width, "110 40", 20, 2500)
}
