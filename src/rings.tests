import math { pi }
import ./fixtures { Listed, drum_of, pitches }
import ./study { Study, sway_of }
import ./theory { PasteWidth, count_with_diameters_below }

fn round_grid() -> Grid { Grid(drum_of("circle 400; drive 0 0").outline, 1500) }

// A smooth shape with so many still diameters, on a skin whose nodes each have a mass of 1.
fn shape_with(diameters: Int, grid: Grid) -> List<F64> {
  var shape = grid.nodes.map(node => {
    (x, y) = (F64(node.at.x) / 200e3, F64(node.at.y) / 200e3)
    (pi / 2.0 * x.hypot(y)).cos() * x.hypot(y).powi(diameters) * (F64(diameters) * y.atan2(x)).cos()
  })

  normalize(edit shape, List.filled(shape.size, 1.0))
  shape
}

// Each row has the parts of a ring, and of shapes with four and eight still diameters, in one mix.
fn mixes(rows: [[F64; 3]], grid: Grid) -> List<List<F64>> {
  pure = [0, 4, 8].map(diameters => shape_with(diameters, grid))
  rows.map(row => List.filled_by(grid.nodes.size, node => {
    row[0] * pure[0][node] + row[1] * pure[1][node] + row[2] * pure[2][node]
  }))
}

test "a ring is found whole, even if no mix has half of it" {
  grid = round_grid()
  (ring, masses) = (shape_with(0, grid), List.filled(grid.nodes.size, 1.0))
  var shapes = mixes([[3.0, -6.0, 2.0], [4.0, 1.0, -3.0], [16.0, 17.0, 27.0]], grid)
  expect separate(edit shapes, grid, masses) == [1]
  for i, shape in shapes {
    expect overlap(shape, ring, masses).abs().is_near(if i == 1 { 1.0 } else { 0.0 }, 0.01)
    expect shapes[..i].all(earlier => overlap(earlier, shape, masses).abs() < 1e-9)
  }
}

test "the last shape is a ring only if it has most of one" {
  grid = round_grid()
  (part, expected) = each((0.9, 0), (1.1, 1))
  var shapes = mixes([[part, 1.0, 0.0]], grid)
  expect separate(edit shapes, grid, List.filled(grid.nodes.size, 1.0)).size == expected
}

test "a shape that isn't a ring keeps no trace of one" {
  grid = round_grid()
  masses = List.filled(grid.nodes.size, 1.0)
  var shapes = mixes([[0.5, 1.0, 0.0]], grid)
  expect separate(edit shapes, grid, masses).is_empty()
  expect overlap(shapes[0], shape_with(0, grid), masses).abs() < 0.01
}

test "a cone is its own round part, whatever the masses" (grams: [u8; 7]) {
  grid = Grid(drum_of("circle 400; drive 0 0").outline, 150)
  cone = grid.nodes.map(node => 1.0 - F64(node.at.x).hypot(F64(node.at.y)) / 200e3)
  masses = List.filled_by(cone.size, node => 1.0 + F64(grams[node % 7]))
  for node, motion in round_part(cone, grid, masses) { expect motion.is_near(cone[node], 1e-9) }
}

// The grid gives the third pattern of rings almost the pitch of a pair with four still diameters.
test "a pattern with still diameters keeps its own shape, even at the pitch of one of rings" {
  study = Study(drum_of("circle 356; weight 0 0 15.3 190; drive 0 0"), 13, 10_000, [])
  expect study.entries[10..].map(listed => (listed.regions, listed.is_driven))
    == [(8, false), (8, false), (3, true)]
  expect study.blends[2].ingredients.map(part => part.index + 1) == [1, 6, 13]
}

test "a bare round drum that's driven in the middle moves only in rings" {
  study = Study(drum_of("circle 356; drive 0 0"), 12, 1000, [])
  expect study.entries.filter(entry => entry.is_driven).map(entry => entry.number) == [1, 6]
}

// Judges a round drum that's driven in the middle by theory, which uses no grid.
fn expect_just_rings_to_move(grams: F64, width_mm: F64, listed: Int, points: Int) {
  drum = drum_of("circle 400; weight 0 0 {grams} {width_mm}; drive 0 0")
  study = Study(drum, listed, points, pitches("1x"))
  var moving = 0
  for entry in study.entries.filter(entry => not entry.is_rough()) {
    moving += Int(entry.is_driven)
    expect count_with_diameters_below(entry.hertz * 0.97, 0, grams, width_mm) <= moving
    expect count_with_diameters_below(entry.hertz * 1.03, 0, grams, width_mm) >= moving
    if entry.is_driven { expect entry.regions == moving }
  }

  // The blend is the same all the way around, so no other pattern is in it, listed or not.
  grid = study.spectrum.grid
  sway = sway_of(study, study.entries[listed - 1].hertz)
  for ring in grid.nodes.map(node => node.at).group_by(at => at.x * at.x + at.y * at.y).values() {
    expect ring.all(at => sway.swing(grid, at).is_near(sway.swing(grid, ring[0]), 0.01))
  }
}

test "whatever the paste, grid and count, just the rings of a centered drum move" (
  half_grams: u8,
  width: PasteWidth,
  listed: Listed,
  more_points: u8,
) {
  points = 40 * listed + 150 + 2 * Int(more_points)
  expect_just_rings_to_move(F64(half_grams) / 2.0 + 0.001, F64(width), listed, points)
}

// So coarse a grid spreads the higher patterns' motion unevenly, by over 1%.
test "just the rings of a centered drum move, above the solved patterns too" {
  expect_just_rings_to_move(0.001, 1.0, 8, 470)
}

// Here the third pattern of rings passes a pair with four still diameters, so the grid mixes them
// in every proportion. With 5 listed, the solved patterns end among the three.
test "just the rings of a centered drum move, as more paste takes one past another pattern" {
  expect_just_rings_to_move(17.0 + 0.25 * F64(each(0..=20)), 214.0, each(5, 14), 1000)
}
