import math { pi }
import ./fixtures { drum_of, pitches }

// The motion that `pour` gives the sand.
pub fn sway_of(study: Study, hertz: F64) -> Sway { Sway(study.spectrum, study.stand_ins(), hertz) }

// The share of the grains that lie where the textbook's pattern of a 400 by 270 mm rectangle, with
// so many half waves across and up, has under 15% of its greatest motion.
fn share_on_still_lines(grains: [Point], across: Int, up: Int) -> F64 {
  on_lines = grains.count(at => {
    (x, y) = (F64(at.x) / 400e3 + 0.5, F64(at.y) / 270e3 + 0.5)
    ((F64(across) * pi * x).sin() * (F64(up) * pi * y).sin()).abs() < 0.15
  })

  F64(on_lines) / F64(grains.size)
}

test "each plate's sand lies on the still lines of its own pitch, and not on another's" {
  study = Study(drum_of("rectangle 400 270; drive 120 50"), 4, 600, [])
  half_waves = [(1, 1), (2, 1), (1, 2), (3, 1)]
  plates = study.pour(400, 1)
  expect plates.size == 4
  for i, plate in plates {
    for j, (across, up) in half_waves {
      // Every pattern is still along the rim, and that's all that the lowest has.
      if i == 0 and j > 0 { continue }
      expect (share_on_still_lines(plate.grains, across, up) > 0.85) == (i == j)
    }
  }
}

test "a pitch's sand is the same whatever other pitches are asked for" {
  drum = drum_of("rectangle 400 270; drive 120 50")
  together = Study(drum, 3, 300, pitches("1.5x 300 300")).pour(30, 5)
  alone = Study(drum, 3, 300, pitches("300")).pour(30, 5)
  expect together[1..].map(plate => plate.grains) == [alone[0].grains, alone[0].grains]
  expect together[0].grains != alone[0].grains
}

// So slight an oval parts the two seesaws by about 0.12% for each millimeter.
test "pitches within 0.1% are marked as the same, and get one picture between them" {
  (height, is_same) = each((399.4, true), (398.9, false))
  study = Study(drum_of("ellipse 400 {height}; drive 70 70"), 3, 1000, [])
  expect study.entries.map(listed => listed.twin_of) == [none, none, if is_same { 2 } else { none }]
  expect study.blends.map(blend => blend.hertz)
    == study.entries[..if is_same { 2 } else { 3 }].map(listed => listed.hertz)
}

test "with no pitch asked for, a pattern that's still at the driving spot gets no picture" {
  study = Study(drum_of("rectangle 400 270; drive 0 50"), 4, 400, [])
  expect study.entries.map(listed => listed.is_driven) == [true, false, true, true]
  expect study.blends.map(blend => blend.hertz) == [0, 2, 3].map(i => study.entries[i].hertz)
}

test "each entry has its own pattern's ratio and regions" {
  study = Study(drum_of("rectangle 400 270; drive 120 50"), 6, 800, [])
  for i, (across, up) in [(1, 1), (2, 1), (1, 2), (3, 1), (2, 2), (3, 2)] {
    ratio = (F64(across) / 400.0).hypot(F64(up) / 270.0) / (1.0 / 400.0).hypot(1.0 / 270.0)
    expect study.entries[i].ratio.is_near(ratio, 0.01) and study.entries[i].regions == across * up
  }
}

test "a pitch may be as much above the last listed one as the table's rounding could make it" {
  drum = drum_of("rectangle 400 270; drive 120 50")
  expect Study(drum, 1, 200, pitches("1.0005x")) succeeds
  expect Study(drum, 1, 200, pitches("1x 1.002x")) fails PitchTooHigh { .. }
}

test "half as many patterns again as are listed, and four more, are blended" {
  (listed, solved) = each((1, 5), (4, 10))
  study = Study(drum_of("rectangle 400 270; drive 163 112"), listed, 400, [])
  expect study.entries.size == listed and study.blends[0].ingredients.size == solved
}
