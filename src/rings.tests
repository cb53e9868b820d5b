import math { pi }
import ./fixtures { drum_of }

fn round_grid() -> Grid { Grid(drum_of("circle 400; drive 0 0").outline, 1500) }

// A smooth shape with so many still diameters, on a skin whose nodes each have a mass of 1.
fn shape_with(diameters: Int, grid: Grid) -> List<F64> {
  var shape = grid.nodes.map(node => {
    (x, y) = (F64(node.at.x) / 200e3, F64(node.at.y) / 200e3)
    (pi / 2.0 * x.hypot(y)).cos() * x.hypot(y).powi(diameters) * (F64(diameters) * y.atan2(x)).cos()
  })

  normalize(edit shape, List.filled(shape.size, 1.0))
  shape
}

// Each row has the parts of a ring, and of shapes with four and eight still diameters, in one mix.
fn mixes(rows: [[F64; 3]], grid: Grid) -> List<List<F64>> {
  pure = [0, 4, 8].map(diameters => shape_with(diameters, grid))
  rows.map(row => List.filled_by(grid.nodes.size, node => {
    row[0] * pure[0][node] + row[1] * pure[1][node] + row[2] * pure[2][node]
  }))
}

test "a ring is found whole, even if no mix has half of it" {
  grid = round_grid()
  (ring, masses) = (shape_with(0, grid), List.filled(grid.nodes.size, 1.0))
  var shapes = mixes([[3.0, -6.0, 2.0], [4.0, 1.0, -3.0], [16.0, 17.0, 27.0]], grid)
  expect separate(edit shapes, grid, masses) == [1]
  for i, shape in shapes {
    expect overlap(shape, ring, masses).abs().is_near(if i == 1 { 1.0 } else { 0.0 }, 0.01)
    expect shapes[..i].all(earlier => overlap(earlier, shape, masses).abs() < 1e-9)
  }
}

test "the last shape is a ring only if it has most of one" {
  grid = round_grid()
  (part, expected) = each((0.9, 0), (1.1, 1))
  var shapes = mixes([[part, 1.0, 0.0]], grid)
  expect separate(edit shapes, grid, List.filled(grid.nodes.size, 1.0)).size == expected
}

test "a cone is its own round part, whatever the masses" (grams: [u8; 7]) {
  grid = Grid(drum_of("circle 400; drive 0 0").outline, 150)
  cone = grid.nodes.map(node => 1.0 - F64(node.at.x).hypot(F64(node.at.y)) / 200e3)
  masses = List.filled_by(cone.size, node => 1.0 + F64(grams[node % 7]))
  for node, motion in round_part(cone, grid, masses) { expect motion.is_near(cone[node], 1e-9) }
}
