import ./drum { parse }
import ./fixtures { Spoke, star }

test "a weight of any width adds its own mass, centered where it's stuck" {
  drum = parse("rectangle 200 200\nskin 500\ndrive 0 0\nweight 13 -27 4 {each(0.01, 9.0, 120.0)}")
  grid = Grid(drum.outline, 400)
  var grams = 0.0, x_moment = 0.0, y_moment = 0.0
  for i, mass in masses(drum, grid) {
    added = (mass - 1.0) * 0.05  // A cell of 10 mm by 10 mm weighs 0.05 g.
    grams += added
    x_moment += added * F64(grid.nodes[i].at.x) / 1000.0
    y_moment += added * F64(grid.nodes[i].at.y) / 1000.0
  }

  expect grams.is_near(4.0, 1e-9)
  expect x_moment.is_near(4.0 * 13.0, 1e-9) and y_moment.is_near(4.0 * -27.0, 1e-9)
}

test "every weight adds its mass, even where they overlap" (weights: List<(i8, i8, u8)>) {
  lines = weights.map(((x, y, grams)) => "weight {x} {y} {Int(grams) + 1}\n")
  drum = parse("rectangle 400 400\nskin 500\ndrive 0 0\n{lines.join("")}")
  grid = Grid(drum.outline, 100)
  var grams = 0.0, x_moment = 0.0, y_moment = 0.0
  for i, mass in masses(drum, grid) {
    added = (mass - 1.0) * 0.8  // A cell of 40 mm by 40 mm weighs 0.8 g.
    grams += added
    x_moment += added * F64(grid.nodes[i].at.x) / 1000.0
    y_moment += added * F64(grid.nodes[i].at.y) / 1000.0
  }

  expect grams.is_near(F64(weights.sum(((_, _, part)) => Int(part) + 1)), 1e-6)
  expect x_moment.is_near(F64(weights.sum(((x, _, part)) => x * (Int(part) + 1))), 1e-4)
  expect y_moment.is_near(F64(weights.sum(((_, y, part)) => y * (Int(part) + 1))), 1e-4)
}

test "no eigenvalue is too high for the solver, however near a node is to the rim" (
  spokes: [Spoke; 5],
) {
  grid = Grid(star(spokes), 80)
  rows = matrix(grid, grid.nodes.map(node => bare_mass(node)))

  // Flipping every other node of the lowest shape gives the highest, and that's what this finds.
  upside_down = rows.map(row => Row { ..row, diagonal: 8.001 - row.diagonal })
  expect 8.001 - solver.lowest(upside_down, 1)[0].value <= 8.0 + 1e-9
}

test "weights that lie apart resolve just the pitches that the worst of them does alone" (
  weights: [(u8, u8); 3],
) {
  bare = "rectangle 900 300\ndrive 0 0\n"
  grid = Grid(parse(bare).outline, 100)
  lines = List.filled_by(3, i => {
    (grams, width) = weights[i]
    "weight {300 * (i - 1)} 0 {Int(grams) + 1} {Int(width) + 1}\n"
  })

  alone = lines.map(line => wave_steps(parse("{bare}{line}"), grid, 200.0))
  expect wave_steps(parse("{bare}{lines.join("")}"), grid, 200.0) == alone.min()
}
