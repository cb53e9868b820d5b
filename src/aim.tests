import math { pi }
import ./fixtures { aims_of, drum_of }
import ./study { Study }
import ./theory { PasteWidth, count_all_below }

expect Aim.read(each("", "1", "1=", "=A3", "0=A3", "-1=A3", "1.0=A3", "1=a3", "1=0", "1=2=3"))
  is none

test "a miss is in cents, and positive if the drum is sharp" {
  (word, cents) =
    each(("1=A3", 0), ("1=G#3", 100), ("2=880Hz", -1200), ("2=1.5x", 498), ("3=3x", 0))
  expect aims_of(word)[0].rounded_miss([220.0, 440.0, 660.0]) == cents
}

test "the wildest aims have a miss too" {
  aim = aims_of("2={each("5e-324", "1.7e308")}{each("", "x")}")[0]
  expect 1e6 < aim.miss([220.0, 440.0]).abs() < 1.4e6
}

test "an aim is met if its rounded miss is 5 or less, unless its waves are too short" {
  (miss, cents, verdict) = each((0.0, 0, Verdict.met), (5.49, 5, :met), (5.51, 6, :missed))
  (sign, (steps, is_short)) = (each(1, -1), each((18.0, false), (17.99, true), (5.0, true)))
  outcome = aims_of("1=A4")[0].outcome([440.0 * (F64(sign) * miss / 1200.0).exp2()], steps)
  expect outcome.cents == sign * cents
  expect outcome.verdict == if is_short { :unsure } else { verdict }
}

// Aims each of the six lowest patterns of a round drum at its own pitch in the table, times
// `ratio`.
fn aimed_study(grams: F64, width_mm: F64, points: Int, ratio: F64) -> Study {
  drum = drum_of("circle 400; weight 0 0 {grams} {width_mm}; drive 90 0")
  aims = Study(drum, 6, points, []).entries.map(entry => "{entry.number}={entry.hertz * ratio}")
  Study(drum, 6, points, [], aims_of(aims.join(" ")))
}

test "an aim is unsure just if its waves are under 18 steps long, whatever its miss" (
  tenths: u8,
  width: PasteWidth,
  is_near: Bool,
) {
  grams = F64(tenths) / 10.0 + 0.001
  study = aimed_study(grams, F64(width), 800, if is_near { 1.0 } else { 1.1 })
  step = F64(study.spectrum.grid.spacing) / 1e6
  radius = max(F64(width) / 2000.0, step / 5.0)
  speed = (3000.0 / (0.26 + grams / 1000.0 / (pi * radius * radius))).sqrt()
  for i, entry in study.entries {
    sure: Verdict = if is_near { :met } else { :missed }
    expect study.outcomes[i].verdict
      == if speed / entry.hertz < 18.0 * step { :unsure } else { sure }
  }
}

test "where an aim can be met, the table is within 10 cents of the real drum" (
  tenths: u8,
  width: PasteWidth,
  more_points: u8,
) {
  (grams, margin) = (F64(tenths) / 10.0 + 0.001, (10.0 / 1200.0).exp2())
  study = aimed_study(grams, F64(width), 400 + 4 * Int(more_points), 1.0)
  for i, entry in study.entries {
    if study.outcomes[i].verdict is not :met { continue }
    expect count_all_below(entry.hertz / margin, grams, F64(width)) < entry.number
    expect count_all_below(entry.hertz * margin, grams, F64(width)) >= entry.number
  }
}
