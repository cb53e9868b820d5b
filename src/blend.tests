import math { pi }
import ./fixtures { drum_of, mm, solve }

test "a round drum that's driven in the middle makes only rings, even at a seesaw's pitch" {
  found = solve("circle 400; drive 0 0", 8, 1500)
  blend = Blend(found, found.patterns[each(1, 3)].hertz)
  expect blend.ingredients.map(ingredient => ingredient.index) == [0, 5]
  sway = Sway(found, [], blend.hertz)
  swings = [mm(100, 0), mm(0, -100), mm(-60, 80)].map(at => sway.swing(found.grid, at))
  expect swings.all(swing => swing.is_near(swings[0], 0.01))
}

test "a pattern that barely moves at the driving spot adds nothing, even at its own pitch" {
  with_it = solve("rectangle 400 270; drive 0.4 0", 2, 300)
  without_it = solve("rectangle 400 270; drive 0.4 0", 1, 300)
  expect 0.001 < with_it.patterns[1].at_drive.abs() < 0.01
  hertz = with_it.patterns[1].hertz
  (actual, expected) = (Sway(with_it, [], hertz), Sway(without_it, [], hertz))
  for node in with_it.grid.nodes {
    expect actual.swing(with_it.grid, node.at)
      .is_near(expected.swing(without_it.grid, node.at), 1e-6)
  }
}

test "at a natural pitch, the blend is nearly all that pattern, if the drive moves it well" {
  found = solve("rectangle 400 270; drive 120 50", 6, 300)
  index = each(0..6)
  strongest = Blend(found, found.patterns[index].hertz).shares(found)[0]
  expect strongest.number == index + 1 and strongest.fraction > 0.98
}

// The fourth pattern has a still line at x = 66.7.
test "a drive beside a pattern's still line lets its neighbors in" {
  found = solve("rectangle 400 270; drive 70 50", 6, 300)
  strongest = Blend(found, found.patterns[3].hertz).shares(found)[0]
  expect strongest.number == 4 and strongest.fraction < 0.9
}

// The textbook's sum for a rectangle of 400 by 270 mm, with the same six patterns and no damping.
fn textbook_swing(hertz: F64, at: Point) -> F64 {
  [(1.0, 1.0), (2.0, 1.0), (1.0, 2.0), (3.0, 1.0), (2.0, 2.0), (3.0, 2.0)]
    .sum(((m, n)) => {
      natural_squared = 3000.0 / 0.26 / 4.0 * ((m / 0.4).powi(2) + (n / 0.27).powi(2))
      textbook_shape(m, n, mm(70, 50)) * textbook_shape(m, n, at)
        / (natural_squared - hertz * hertz)
    })
    .abs()
}

fn textbook_shape(m: F64, n: F64, at: Point) -> F64 {
  (m * pi * (F64(at.x) / 400e3 + 0.5)).sin() * (n * pi * (F64(at.y) / 270e3 + 0.5)).sin()
}

test "between natural pitches, the blend is the textbook's" {
  found = solve("rectangle 400 270; drive 70 50", 6, 2000)
  hertz = each(100.0, 290.0, 380.0)
  sway = Sway(found, [], hertz)
  exact = found.grid.nodes.map(node => textbook_swing(hertz, node.at))
  widest = exact.max() else panic("there are nodes")
  for i, node in found.grid.nodes {
    expect sway.swing(found.grid, node.at).is_near(exact[i] / widest, 0.02)
  }
}

test "a drive at the very rim moves nothing" {
  shape = each("rectangle 400 400; drive 199.99 199.99", "circle 400; drive 119.9 159.9")
  found = solve(shape, 7, each(300, 400))
  sway = Sway(found, found.stand_ins(drum_of(shape), 200.0), 200.0)
  expect Blend(found, 200.0).shares(found).is_empty() and sway.swing(found.grid, mm(0, 0)) == 0.0
}

// A slit all but cuts this drum in two. Of the three lowest patterns, two belong to the right half,
// where the weight is, and the drive is on the left, in a grid cell that the slit runs through.
test "a pattern that moves only across a slit from the driving spot is left out" {
  slit = [
    "corner 0 0; corner 171 0; corner 171 198; corner 171.2 198; corner 171.2 0",
    "corner 300 0; corner 300 200; corner 0 200; weight 176 100 4 4; drive 168 100",
  ]
  found = solve(slit.join("; "), 3, 1000)
  ingredients = Blend(found, found.patterns[0].hertz).ingredients
  expect ingredients.size == 1
  expect found.patterns[ingredients[0].index].hertz.is_near(413.0, 1.0)
}

// With a loss factor of 0.004, a pattern has half its energy when it's 0.2% off its pitch.
test "a resonance is as wide as the skin's losses make it" {
  found = solve("rectangle 400 270; drive 70 50", 1, 100)
  [peak, beside] = [1.0, each(0.998, 1.002)]
      .map(ratio => Blend(found, ratio * found.patterns[0].hertz).ingredients[0])
      .map(part => part.in_step.powi(2) + part.behind.powi(2))[..]
    else panic("there are two pitches")
  expect (beside / peak).is_near(0.5, 0.002)
}

// A hop's length is in proportion to the swing, so the sand depends on this scale.
test "the solved patterns' widest swing is 1, at a natural pitch or between two" {
  found = solve("circle 400; weight 60 30 5; drive -70 50", 5, 300)
  sway = Sway(found, [], each(1.0, 1.3, 1.5) * found.patterns[0].hertz)
  widest = found.grid.nodes.map(node => sway.swing(found.grid, node.at)).max()
  expect widest is some(swing) and swing.is_near(1.0, 1e-9)
}

// The two seesaws are 0.3% apart, so between them both count, and their timing decides the shape.
test "between two close pitches, the blend is the sum of damped oscillators" {
  found = solve("rectangle 400 398; drive {each("-90 60", "90 60", "-90 -60")}", 3, 300)
  hertz = (found.patterns[1].hertz + found.patterns[2].hertz) / 2.0
  exact = List.filled_by(found.grid.nodes.size, node => {
    var x = 0.0, y = 0.0
    for pattern in found.patterns {
      (springs, losses) = (pattern.hertz.powi(2) - hertz.powi(2), 0.004 * pattern.hertz.powi(2))
      size = pattern.at_drive * pattern.shape[node] / pattern.moving_mass / springs.hypot(losses)
      lag = losses.atan2(springs)
      (x, y) = (x + size * lag.cos(), y + size * lag.sin())
    }

    x.hypot(y)
  })

  (sway, widest) = (Sway(found, [], hertz), exact.max() else panic("there are nodes"))
  for i, node in found.grid.nodes {
    expect sway.swing(found.grid, node.at).is_near(exact[i] / widest, 1e-9)
  }
}
