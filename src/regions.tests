import ./fixtures { solve }

fn counts(lines: Str, patterns: Int, points: Int) -> List<Int> {
  found = solve(lines, patterns, points)
  found.patterns.map(pattern => count(found.grid, pattern.shape))
}

test "a round drum's regions are cut by diameters and rings, wherever it's driven" {
  expect counts("circle 400; drive {each("0 0", "70 40")}", 15, 1200)
    == [1, 2, 2, 4, 4, 2, 6, 6, 4, 4, 8, 8, 8, 8, 3]
}

test "a rectangle's regions make a checkerboard" {
  expect counts("rectangle 400 270; drive 10 10", 8, 800) == [1, 2, 2, 3, 4, 6, 4, 3]
}

test "two halves that are parted by a slit are counted apart" {
  corners = [(0, 0), (52, 0), (52, 60), (53, 60), (53, 0), (100, 0), (100, 100), (0, 100)]
  grid = Grid(fixtures.polygon(corners), 100)
  expect count(grid, grid.nodes.map(node => if node.at.y < 50_000 { 1.0 } else { 0.009 })) == 2
}

test "a faint bridge doesn't join two regions, but a dip does" {
  grid = Grid(fixtures.polygon([(0, 0), (100, 0), (100, 100), (0, 100)]), 100)
  (bridge, expected) = each((0.05, 2), (0.09, 2), (0.11, 1), (0.3, 1))
  expect count(grid, grid.nodes.map(node => if node.at.x == 50_000 { bridge } else { 1.0 }))
    == expected
}
