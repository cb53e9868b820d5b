// The motion that the sand goes by, with the stand-ins for the higher patterns in it. It's judged
// by symmetry, by theory, and by the slow model that comes first here.
import math { tau }
import ./fixtures { Spoke, drum_of, mm, pitches, star_lines }
import ./membrane
import ./outline { Point }
import ./rings
import ./study { Study, sway_of }

// An amount of motion, with the part that's in step with the drive and the part that's out of step.
data Complex { x: F64, y: F64 = 0.0 }

fn Complex.over(self, other: Complex) -> Complex {
  size = other.x * other.x + other.y * other.y
  Complex { x: (@x * other.x + @y * other.y) / size, y: (@y * other.x - @x * other.y) / size }
}

fn Complex.less(self, a: Complex, b: Complex) -> Complex {
  Complex { x: @x - a.x * b.x + a.y * b.y, y: @y - a.x * b.y - a.y * b.x }
}

// What a node's springs have to pull with, for each unit of its mass and its motion.
fn inertia(study: Study, hertz: F64) -> F64 {
  (tau * hertz * F64(study.spectrum.grid.spacing) / study.drum.wave_speed()).powi(2)
}

// Balances the springs, losses, mass and drive at every node, by elimination. It uses no patterns.
fn whole_motion(study: Study, hertz: F64) -> List<Complex> {
  grid = study.spectrum.grid
  (size, masses) = (grid.nodes.size, membrane.masses(study.drum, grid))
  var rows = List.filled_by(size, i => {
    var springs = List.filled(size, 0.0)
    for arm in grid.nodes[i].arms {
      match arm {
        :node(next) => (springs[i], springs[next]) = (springs[i] + 1.0, -1.0)
        :rim(fraction) => springs[i] += 1.0 / fraction
      }
    }

    var row = springs.map(spring => Complex { x: spring, y: 0.004 * spring })
    row[i].x -= masses[i] * inertia(study, hertz)
    force = grid.sample(List.filled_by(size, node => F64(Int(node == i))), study.drum.drive)
    row + [Complex { x: force }]
  })

  for pivot in 0..size {
    for i in pivot + 1..size {
      if rows[i][pivot] == (Complex { x: 0.0 }) { continue }
      factor = rows[i][pivot].over(rows[pivot][pivot])
      for j in pivot..=size { rows[i][j] = rows[i][j].less(factor, rows[pivot][j]) }
    }
  }

  var motion = rows.map(row => row[size])
  for i in reverse 0..size {
    for j in i + 1..size { motion[i] = motion[i].less(rows[i][j], motion[j]) }
    motion[i] = motion[i].over(rows[i][i])
  }

  motion
}

// How widely the skin swings at each of these places, at the study's first pitch.
fn swings(study: Study, places: [Point]) -> List<F64> {
  sway = sway_of(study, study.blends[0].hertz)
  places.map(at => sway.swing(study.spectrum.grid, at))
}

fn scaled_to_widest(swings: [F64]) -> List<F64> {
  widest = swings.max() else panic("there are nodes")
  swings.map(swing => swing / widest)
}

// The pitch is a fraction of the highest that's listed.
fn expect_the_whole_motion(lines: Str, listed: Int, points: Int, fraction: F64) {
  drum = drum_of(lines)
  hertz = fraction * Study(drum, listed, points, []).entries[listed - 1].hertz
  study = Study(drum, listed, points, pitches("{hertz}"))

  // A solved pattern that's motionless at the driving spot stays out.
  var exact = whole_motion(study, hertz)
  for pattern in study.spectrum.patterns.filter(pattern => pattern.at_drive.abs() < 0.01) {
    springs = inertia(study, pattern.hertz)
    part = Complex { x: pattern.at_drive / pattern.moving_mass }.over(Complex {
      x: springs - inertia(study, hertz),
      y: 0.004 * springs,
    })

    for node, edit motion in exact {
      motion = motion.less(part, Complex { x: pattern.shape[node] })
    }
  }

  drawn = scaled_to_widest(swings(study, study.spectrum.grid.nodes.map(node => node.at)))
  for node, swing in scaled_to_widest(exact.map(motion => motion.x.hypot(motion.y))) {
    expect drawn[node].is_near(swing, 0.002)
  }
}

type FewListed = Int where 1 <= it <= 4

test "whatever the drum, drive and pitch, the sand goes by the skin's whole motion" (
  spokes: [Spoke; 7],
  drive: (i8, i8),
  grams: u8,
  listed: FewListed,
  lower: u8,
) {
  places =
    "weight -15 20 {F64(grams) / 8.0 + 0.01}; drive {F64(drive.0) / 4.0} {F64(drive.1) / 4.0}"
  expect_the_whole_motion("{star_lines(spokes)}; {places}", listed, 300, 1.0 - F64(lower) / 256.0)
}

// The strip's pitches crowd together. No solved pattern reaches into the square's narrow tab.
test "the sand goes by the whole motion of a long strip, under a huge weight, and in a tab" {
  tab = "corner 0 0; corner 300 0; corner 300 130; corner 480 130; corner 480 170; corner 300 170"
  lines = each(
    "rectangle 4000 60; drive 700 9",
    "ellipse 400 300; weight 50 20 9000 150; drive -150 30",
    "{tab}; corner 300 300; corner 0 300; drive 440 150",
  )
  expect_the_whole_motion(lines, 2, 350, each(0.3, 0.99, 1.0))
}

// The still line is near x = 35. Beside the peak, the skin on both sides of it would look still.
test "a sharp peak at the driving spot doesn't blur the still lines, or hold any sand" {
  grains =
    Study(drum_of("circle 356; drive 165 0"), 6, 3000, pitches("1.3x")).pour(2000, 1)[0].grains
  near_axis = grains.filter(at => at.y.abs() < 40_000)
  on_line = near_axis.count(at => (at.x - 35_000).abs() < 25_000)
  expect on_line > 10 * near_axis.count(at => (at.x + 70_000).abs() < 25_000)
  expect not grains.any(at => (at.x - 160_000).abs() < 10_000 and at.y.abs() < 10_000)
}

// Here a solved shape has nearly half of a ring in it. That shape is motionless at the center, so
// if `rings.separate` left the ring's part in it, neither the blend nor the stand-ins would have
// it.
test "a centered drum's sand gets all of a ring that lies just above the solved patterns" {
  study = Study(drum_of("circle 400; weight 0 0 21 214; drive 0 0"), 5, 400, pitches("2.2x"))
  grid = study.spectrum.grid

  // Whatever isn't round in the model's motion is the grid's error.
  (whole, masses) = (whole_motion(study, study.blends[0].hertz), membrane.masses(study.drum, grid))
  in_step = rings.round_part(whole.map(motion => motion.x), grid, masses)
  behind = rings.round_part(whole.map(motion => motion.y), grid, masses)
  exact = List.filled_by(whole.size, node => in_step[node].hypot(behind[node]))
  drawn = scaled_to_widest(swings(study, grid.nodes.map(node => node.at)))
  for node, swing in scaled_to_widest(exact) { expect drawn[node].is_near(swing, 0.002) }
}

// The 7th pattern, the last to be solved for, shares its pitch with the 8th.
test "a round drum moves the same on both sides of the line through its driving spot" {
  study = Study(drum_of("circle 356; drive 90 0"), 2, 500, pitches("1.3x"))
  (sway, grid) = (sway_of(study, study.blends[0].hertz), study.spectrum.grid)
  expect sway.swing(grid, mm(0, 110)).is_near(sway.swing(grid, mm(0, -110)), 1e-4)
}

test "a blend has the mirror line of its drum and drive, however many patterns are listed" {
  (shape, is_diagonal) = (each("circle 400", "rectangle 400 400"), each(true, false))
  drum = drum_of("{shape}; drive 90 {if is_diagonal { 90 } else { 0 }}")
  study = Study(drum, each(1..=6), 380, pitches("0.5x"))
  (sway, grid) = (sway_of(study, study.blends[0].hertz), study.spectrum.grid)
  for at in grid.nodes.map(node => node.at) {
    mirrored = if is_diagonal { Point { x: at.y, y: at.x } } else { Point { x: at.x, y: -at.y } }
    expect sway.swing(grid, at).is_near(sway.swing(grid, mirrored), 1e-4)
  }
}

// The crossings are those of a round skin's exact motion.
test "between natural pitches, the still lines cross the x axis where theory has them" {
  (pitch, crossings) = each(("2.45x", [-44, 35, 56, 111][..]), ("2.8x", [-56, 12, 98][..]))
  study = Study(drum_of("circle 356; drive 90 0"), 12, 10_000, pitches(pitch))
  along = swings(study, List.filled_by(351, i => mm(i - 175, 0)))
  dips = List
    .filled_by(349, i => i + 1)
    .filter(i => along[i] < min(along[i - 1], along[i + 1]) and along[i] < 0.04)
  expect dips.size == crossings.size
  for i, x in crossings { expect (dips[i] - 175 - x).abs() <= 2 }
}

test "below the lowest pitch, the sand makes no bands" {
  study = Study(drum_of("circle 356; drive 165 0"), 12, 10_000, pitches("0.5x"))
  along = swings(study, List.filled_by(340, i => mm(i - 177, 0)))
  expect along.is_sorted()

  // So the sand thins out toward the drive.
  grains = study.pour(9000, 1)[0].grains.filter(at => at.y.abs() < 50_000)
  counts = [-130, -85, -40, 5, 50].map(x => grains.count(at => (at.x - 1000 * x).abs() < 20_000))
  expect counts.reversed().is_sorted()
}
