import math { pi, tau }
import ./fixtures { Spoke, aims_of, drum_of, mm, star_lines }
import ./theory { count_all_below, count_with_diameters_below, true_patterns }

fn pitches(words: Str) -> List<Pitch> {
  words.words().map(word => Pitch.read(word) else panic("it's a pitch"))
}

// The motion that `pour` gives the sand.
fn Study.sway(self, hertz: F64) -> Sway { Sway(@spectrum, @stand_ins(), hertz) }

// The share of the grains that lie where the textbook's pattern of a 400 by 270 mm rectangle, with
// so many half waves across and up, has under 15% of its greatest motion.
fn share_on_still_lines(grains: [Point], across: Int, up: Int) -> F64 {
  on_lines = grains.count(at => {
    (x, y) = (F64(at.x) / 400e3 + 0.5, F64(at.y) / 270e3 + 0.5)
    ((F64(across) * pi * x).sin() * (F64(up) * pi * y).sin()).abs() < 0.15
  })

  F64(on_lines) / F64(grains.size)
}

test "each plate's sand lies on the still lines of its own pitch, and not on another's" {
  study = Study(drum_of("rectangle 400 270; drive 120 50"), 4, 600, [])
  half_waves = [(1, 1), (2, 1), (1, 2), (3, 1)]
  plates = study.pour(400, 1)
  expect plates.size == 4
  for i, plate in plates {
    for j, (across, up) in half_waves {
      // Every pattern is still along the rim, and that's all that the lowest has.
      if i == 0 and j > 0 { continue }
      expect (share_on_still_lines(plate.grains, across, up) > 0.85) == (i == j)
    }
  }
}

test "a pitch's sand is the same whatever other pitches are asked for" {
  drum = drum_of("rectangle 400 270; drive 120 50")
  together = Study(drum, 3, 300, pitches("1.5x 300 300")).pour(30, 5)
  alone = Study(drum, 3, 300, pitches("300")).pour(30, 5)
  expect together[1..].map(plate => plate.grains) == [alone[0].grains, alone[0].grains]
  expect together[0].grains != alone[0].grains
}

// So slight an oval parts the two seesaws by about 0.12% for each millimeter.
test "pitches within 0.1% are marked as the same, and get one picture between them" {
  (height, is_same) = each((399.4, true), (398.9, false))
  study = Study(drum_of("ellipse 400 {height}; drive 70 70"), 3, 1000, [])
  expect study.entries.map(listed => listed.twin_of) == [none, none, if is_same { 2 } else { none }]
  expect study.blends.map(blend => blend.hertz)
    == study.entries[..if is_same { 2 } else { 3 }].map(listed => listed.hertz)
}

test "with no pitch asked for, a pattern that's still at the driving spot gets no picture" {
  study = Study(drum_of("rectangle 400 270; drive 0 50"), 4, 400, [])
  expect study.entries.map(listed => listed.is_driven) == [true, false, true, true]
  expect study.blends.map(blend => blend.hertz) == [0, 2, 3].map(i => study.entries[i].hertz)
}

test "each entry has its own pattern's ratio and regions" {
  study = Study(drum_of("rectangle 400 270; drive 120 50"), 6, 800, [])
  for i, (across, up) in [(1, 1), (2, 1), (1, 2), (3, 1), (2, 2), (3, 2)] {
    ratio = (F64(across) / 400.0).hypot(F64(up) / 270.0) / (1.0 / 400.0).hypot(1.0 / 270.0)
    expect study.entries[i].ratio.is_near(ratio, 0.01) and study.entries[i].regions == across * up
  }
}

test "a pitch may be as much above the last listed one as the table's rounding could make it" {
  drum = drum_of("rectangle 400 270; drive 120 50")
  expect Study(drum, 1, 200, pitches("1.0005x")) succeeds
  expect Study(drum, 1, 200, pitches("1x 1.002x")) fails PitchTooHigh { .. }
}

test "half as many patterns again as are listed, and four more, are blended" {
  (listed, solved) = each((1, 5), (4, 10))
  study = Study(drum_of("rectangle 400 270; drive 163 112"), listed, 400, [])
  expect study.entries.size == listed and study.blends[0].ingredients.size == solved
}

// The 7th pattern, the last to be solved for, shares its pitch with the 8th.
test "a round drum moves the same on both sides of the line through its driving spot" {
  study = Study(drum_of("circle 356; drive 90 0"), 2, 500, pitches("1.3x"))
  (sway, grid) = (study.sway(study.blends[0].hertz), study.spectrum.grid)
  expect sway.swing(grid, mm(0, 110)).is_near(sway.swing(grid, mm(0, -110)), 1e-4)
}

test "a blend has the mirror line of its drum and drive, however many patterns are listed" {
  (shape, is_diagonal) = (each("circle 400", "rectangle 400 400"), each(true, false))
  drum = drum_of("{shape}; drive 90 {if is_diagonal { 90 } else { 0 }}")
  study = Study(drum, each(1..=6), 380, pitches("0.5x"))
  (sway, grid) = (study.sway(study.blends[0].hertz), study.spectrum.grid)
  for at in grid.nodes.map(node => node.at) {
    mirrored = if is_diagonal { Point { x: at.y, y: at.x } } else { Point { x: at.x, y: -at.y } }
    expect sway.swing(grid, at).is_near(sway.swing(grid, mirrored), 1e-4)
  }
}

// The grid gives the third pattern of rings almost the pitch of a pair with four still diameters.
test "a pattern with still diameters keeps its own shape, even at the pitch of one of rings" {
  study = Study(drum_of("circle 356; weight 0 0 15.3 190; drive 0 0"), 13, 10_000, [])
  expect study.entries[10..].map(listed => (listed.regions, listed.is_driven))
    == [(8, false), (8, false), (3, true)]
  expect study.blends[2].ingredients.map(part => part.index + 1) == [1, 6, 13]
}

test "a bare round drum that's driven in the middle moves only in rings" {
  study = Study(drum_of("circle 356; drive 0 0"), 12, 1000, [])
  expect study.entries.filter(entry => entry.is_driven).map(entry => entry.number) == [1, 6]
}

// Judges a round drum that's driven in the middle by theory, which uses no grid.
fn expect_just_rings_to_move(grams: F64, width_mm: F64, listed: Int, points: Int) {
  drum = drum_of("circle 400; weight 0 0 {grams} {width_mm}; drive 0 0")
  study = Study(drum, listed, points, pitches("1x"))
  var moving = 0
  for entry in study.entries.filter(entry => not entry.is_rough) {
    moving += Int(entry.is_driven)
    expect count_with_diameters_below(entry.hertz * 0.97, 0, grams, width_mm) <= moving
    expect count_with_diameters_below(entry.hertz * 1.03, 0, grams, width_mm) >= moving
    if entry.is_driven { expect entry.regions == moving }
  }

  // The blend is the same all the way around, so no other pattern is in it, listed or not.
  grid = study.spectrum.grid
  sway = study.sway(study.entries[listed - 1].hertz)
  for ring in grid.nodes.map(node => node.at).group_by(at => at.x * at.x + at.y * at.y).values() {
    expect ring.all(at => sway.swing(grid, at).is_near(sway.swing(grid, ring[0]), 0.01))
  }
}

type PasteWidth = Int where 1 <= it <= 399
type Listed = Int where 1 <= it <= 15

test "whatever the paste, grid and count, just the rings of a centered drum move" (
  half_grams: u8,
  width: PasteWidth,
  listed: Listed,
  more_points: u8,
) {
  points = 40 * listed + 150 + 2 * Int(more_points)
  expect_just_rings_to_move(F64(half_grams) / 2.0 + 0.001, F64(width), listed, points)
}

// So coarse a grid spreads the higher patterns' motion unevenly, by over 1%.
test "just the rings of a centered drum move, above the solved patterns too" {
  expect_just_rings_to_move(0.001, 1.0, 8, 470)
}

// Here the third pattern of rings passes a pair with four still diameters, so the grid mixes them
// in every proportion. With 5 listed, the solved patterns end among the three.
test "just the rings of a centered drum move, as more paste takes one past another pattern" {
  expect_just_rings_to_move(17.0 + 0.25 * F64(each(0..=20)), 214.0, each(5, 14), 1000)
}

// How widely the skin swings at each of these places, at the study's first pitch.
fn swings(study: Study, places: [Point]) -> List<F64> {
  sway = study.sway(study.blends[0].hertz)
  places.map(at => sway.swing(study.spectrum.grid, at))
}

// The crossings are those of a round skin's exact motion.
test "between natural pitches, the still lines cross the x axis where theory has them" {
  (pitch, crossings) = each(("2.45x", [-44, 35, 56, 111][..]), ("2.8x", [-56, 12, 98][..]))
  study = Study(drum_of("circle 356; drive 90 0"), 12, 10_000, pitches(pitch))
  along = swings(study, List.filled_by(351, i => mm(i - 175, 0)))
  dips = List
    .filled_by(349, i => i + 1)
    .filter(i => along[i] < min(along[i - 1], along[i + 1]) and along[i] < 0.04)
  expect dips.size == crossings.size
  for i, x in crossings { expect (dips[i] - 175 - x).abs() <= 2 }
}

test "below the lowest pitch, the sand makes no bands" {
  study = Study(drum_of("circle 356; drive 165 0"), 12, 10_000, pitches("0.5x"))
  along = swings(study, List.filled_by(340, i => mm(i - 177, 0)))
  expect along.is_sorted()

  // So the sand thins out toward the drive.
  grains = study.pour(9000, 1)[0].grains.filter(at => at.y.abs() < 50_000)
  counts = [-130, -85, -40, 5, 50].map(x => grains.count(at => (at.x - 1000 * x).abs() < 20_000))
  expect counts.reversed().is_sorted()
}

// An amount of motion, with the part that's in step with the drive and the part that's out of step.
data Complex { x: F64, y: F64 = 0.0 }

fn Complex.over(self, other: Complex) -> Complex {
  size = other.x * other.x + other.y * other.y
  Complex { x: (@x * other.x + @y * other.y) / size, y: (@y * other.x - @x * other.y) / size }
}

fn Complex.less(self, a: Complex, b: Complex) -> Complex {
  Complex { x: @x - a.x * b.x + a.y * b.y, y: @y - a.x * b.y - a.y * b.x }
}

// What a node's springs have to pull with, for each unit of its mass and its motion.
fn inertia(study: Study, hertz: F64) -> F64 {
  (tau * hertz * F64(study.spectrum.grid.spacing) / study.drum.wave_speed()).powi(2)
}

// Balances the springs, losses, mass and drive at every node, by elimination. It uses no patterns.
fn whole_motion(study: Study, hertz: F64) -> List<Complex> {
  grid = study.spectrum.grid
  (size, masses) = (grid.nodes.size, membrane.masses(study.drum, grid))
  var rows = List.filled_by(size, i => {
    var springs = List.filled(size, 0.0)
    for arm in grid.nodes[i].arms {
      match arm {
        :node(next) => (springs[i], springs[next]) = (springs[i] + 1.0, -1.0)
        :rim(fraction) => springs[i] += 1.0 / fraction
      }
    }

    var row = springs.map(spring => Complex { x: spring, y: 0.004 * spring })
    row[i].x -= masses[i] * inertia(study, hertz)
    force = grid.sample(List.filled_by(size, node => F64(Int(node == i))), study.drum.drive)
    row + [Complex { x: force }]
  })

  for pivot in 0..size {
    for i in pivot + 1..size {
      if rows[i][pivot] == (Complex { x: 0.0 }) { continue }
      factor = rows[i][pivot].over(rows[pivot][pivot])
      for j in pivot..=size { rows[i][j] = rows[i][j].less(factor, rows[pivot][j]) }
    }
  }

  var motion = rows.map(row => row[size])
  for i in reverse 0..size {
    for j in i + 1..size { motion[i] = motion[i].less(rows[i][j], motion[j]) }
    motion[i] = motion[i].over(rows[i][i])
  }

  motion
}

fn scaled_to_widest(swings: [F64]) -> List<F64> {
  widest = swings.max() else panic("there are nodes")
  swings.map(swing => swing / widest)
}

// The pitch is a fraction of the highest that's listed.
fn expect_the_whole_motion(lines: Str, listed: Int, points: Int, fraction: F64) {
  drum = drum_of(lines)
  hertz = fraction * Study(drum, listed, points, []).entries[listed - 1].hertz
  study = Study(drum, listed, points, pitches("{hertz}"))

  // A solved pattern that's motionless at the driving spot stays out.
  var exact = whole_motion(study, hertz)
  for pattern in study.spectrum.patterns.filter(pattern => pattern.at_drive.abs() < 0.01) {
    springs = inertia(study, pattern.hertz)
    part = Complex { x: pattern.at_drive / pattern.moving_mass }.over(Complex {
      x: springs - inertia(study, hertz),
      y: 0.004 * springs,
    })

    for node, edit motion in exact {
      motion = motion.less(part, Complex { x: pattern.shape[node] })
    }
  }

  drawn = scaled_to_widest(swings(study, study.spectrum.grid.nodes.map(node => node.at)))
  for node, swing in scaled_to_widest(exact.map(motion => motion.x.hypot(motion.y))) {
    expect drawn[node].is_near(swing, 0.002)
  }
}

type FewListed = Int where 1 <= it <= 4

test "whatever the drum, drive and pitch, the sand goes by the skin's whole motion" (
  spokes: [Spoke; 7],
  drive: (i8, i8),
  grams: u8,
  listed: FewListed,
  lower: u8,
) {
  places =
    "weight -15 20 {F64(grams) / 8.0 + 0.01}; drive {F64(drive.0) / 4.0} {F64(drive.1) / 4.0}"
  expect_the_whole_motion("{star_lines(spokes)}; {places}", listed, 300, 1.0 - F64(lower) / 256.0)
}

// The strip's pitches crowd together. No solved pattern reaches into the square's narrow tab.
test "the sand goes by the whole motion of a long strip, under a huge weight, and in a tab" {
  tab = "corner 0 0; corner 300 0; corner 300 130; corner 480 130; corner 480 170; corner 300 170"
  lines = each(
    "rectangle 4000 60; drive 700 9",
    "ellipse 400 300; weight 50 20 9000 150; drive -150 30",
    "{tab}; corner 300 300; corner 0 300; drive 440 150",
  )
  expect_the_whole_motion(lines, 2, 350, each(0.3, 0.99, 1.0))
}

// The still line is near x = 35. Beside the peak, the skin on both sides of it would look still.
test "a sharp peak at the driving spot doesn't blur the still lines, or hold any sand" {
  grains =
    Study(drum_of("circle 356; drive 165 0"), 6, 3000, pitches("1.3x")).pour(2000, 1)[0].grains
  near_axis = grains.filter(at => at.y.abs() < 40_000)
  on_line = near_axis.count(at => (at.x - 35_000).abs() < 25_000)
  expect on_line > 10 * near_axis.count(at => (at.x + 70_000).abs() < 25_000)
  expect not grains.any(at => (at.x - 160_000).abs() < 10_000 and at.y.abs() < 10_000)
}

// Aims each of the six lowest patterns of a round drum at its own pitch in the table, times
// `ratio`.
fn aimed_study(grams: F64, width_mm: F64, points: Int, ratio: F64) -> Study {
  drum = drum_of("circle 400; weight 0 0 {grams} {width_mm}; drive 90 0")
  aims = Study(drum, 6, points, []).entries.map(entry => "{entry.number}={entry.hertz * ratio}")
  Study(drum, 6, points, [], aims_of(aims.join(" ")))
}

test "an aim is unsure just if its waves are under 18 steps long, whatever its miss" (
  tenths: u8,
  width: PasteWidth,
  is_near: Bool,
) {
  grams = F64(tenths) / 10.0 + 0.001
  study = aimed_study(grams, F64(width), 800, if is_near { 1.0 } else { 1.1 })
  step = F64(study.spectrum.grid.spacing) / 1e6
  radius = max(F64(width) / 2000.0, step / 5.0)
  speed = (3000.0 / (0.26 + grams / 1000.0 / (pi * radius * radius))).sqrt()
  for i, entry in study.entries {
    sure: aim.Verdict = if is_near { :met } else { :missed }
    expect study.outcomes[i].verdict
      == if speed / entry.hertz < 18.0 * step { :unsure } else { sure }
  }
}

test "where an aim can be met, the table is within 10 cents of the real drum" (
  tenths: u8,
  width: PasteWidth,
  more_points: u8,
) {
  (grams, margin) = (F64(tenths) / 10.0 + 0.001, (10.0 / 1200.0).exp2())
  study = aimed_study(grams, F64(width), 400 + 4 * Int(more_points), 1.0)
  for i, entry in study.entries {
    if study.outcomes[i].verdict is not :met { continue }
    expect count_all_below(entry.hertz / margin, grams, F64(width)) < entry.number
    expect count_all_below(entry.hertz * margin, grams, F64(width)) >= entry.number
  }
}

// Each pattern with no warning has to have the regions of a true one near its pitch, all to itself.
fn expect_true_regions(grams: F64, width_mm: F64, drive: Str, listed: Int, points: Int) {
  drum = drum_of("circle 400; weight 0 0 {grams} {width_mm}; drive {drive}")
  sure = Study(drum, listed, points, pitches("1x")).entries.filter(entry => not entry.is_rough)
  highest = sure.last() else return
  var unclaimed = true_patterns(1.03 * highest.hertz, grams, width_mm)
  for entry in sure {
    found = unclaimed.find_where(pattern => {
      (entry.hertz / pattern.hertz).is_near(1.0, 0.03)
        and pattern.fewest_regions <= entry.regions <= pattern.most_regions
    })

    expect found is not none
    if found is some(index) { _ = unclaimed.remove(index) }
  }
}

test "whatever the paste, drive and grid, a round drum has the regions of theory" (
  tenths: u8,
  width: PasteWidth,
  drive: (i8, i8),
  listed: Listed,
  more_points: u8,
) {
  points = 40 * listed + 150 + 2 * Int(more_points)
  expect_true_regions(F64(tenths) / 10.0 + 0.001, F64(width), "{drive.0} {drive.1}", listed, points)
}

// As the paste grows, patterns pass one another, and some bands fade below 1%.
test "a round drum has the regions of theory, as more paste takes one pattern past another" {
  (grams, width) = each((17.0, 214.0), (0.9, 84.0), (30.0, 120.0))
  expect_true_regions(grams * (1.0 + 0.06 * F64(each(0..6))), width, "110 40", 20, 2500)
}
