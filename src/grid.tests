import ./fixtures { Spoke, mm, polygon, star, winds_around }

test "a square's grid leaves out the points on its rim" {
  grid = Grid(polygon([(0, 0), (40, 0), (40, 40), (0, 40)]), 16)
  expect grid.spacing == 10_000 and grid.nodes.size == 9
  expect grid.nodes[0] == Node {
    at: mm(10, 10),
    arms: [:node(1), :node(3), :rim(1.0), :rim(1.0)],
    clearance: 10_000.0,
  }
}

test "a slit that's thinner than the spacing still parts its two sides" {
  slit = polygon([(0, 0), (52, 0), (52, 60), (53, 60), (53, 0), (100, 0), (100, 100), (0, 100)])
  grid = Grid(slit, 100)
  left_of_slit = grid.nodes.filter(node => node.at.x == 50_000)
  expect left_of_slit.size >= 9
  expect left_of_slit.all(node => (node.arms[0] is :rim(_)) == (node.at.y <= 60_000))
}

expect Grid(polygon([(0, 0), (1000, 0), (1000, 1), (0, 1)]), 100) fails TooNarrow {}

test "the nodes are just the points inside, and their links go both ways" (spokes: [Spoke; 7]) {
  outline = star(spokes)
  grid = Grid(outline, 150)
  var inside = List<Point>()
  for row in -40..=40 {
    for column in -40..=40 {
      at = Point { x: grid.origin.x + column * grid.spacing, y: grid.origin.y + row * grid.spacing }
      if winds_around(outline, at) { inside.push(at) }
    }
  }

  expect grid.nodes.map(node => node.at) == inside
  for index, node in grid.nodes {
    for way, arm in node.arms {
      match arm {
        :node(next) => expect grid.nodes[next].arms[(way + 2) % 4] == :node(index)
        :rim(fraction) => expect 0.0 < fraction <= 1.0
      }
    }
  }
}

test "sampling follows a slope between nodes" {
  grid = Grid(polygon([(0, 0), (80, 0), (80, 80), (0, 80)]), 64)
  slope = grid.nodes.map(node => F64(node.at.x + 2 * node.at.y) / 1000.0)
  expect grid.sample(slope, mm(33, 46)).is_near(125.0, 1e-9)
  expect grid.sample(slope, mm(80, 20)) == 0.0
}

test "sampling falls to zero at a rim that runs between nodes" {
  grid = Grid(polygon([(0, 0), (100, 0), (0, 100)]), 70)
  ramp = grid.nodes.map(node => F64(100_000 - node.at.x - node.at.y) / 1000.0)
  (x, inset) = (each(40..60), each(0, 1, 5))
  expect grid.sample(ramp, mm(x, 100 - x - inset)).is_near(F64(inset), 1e-9)
}
