import ./fixtures { Spoke, mm, polygon, star, winds_around }

test "a square's grid leaves out the points on its rim" {
  grid = Grid(polygon([(0, 0), (40, 0), (40, 40), (0, 40)]), 16)
  expect grid.spacing == 10_000 and grid.nodes.size == 9
  expect grid.nodes[0] == Node {
    at: mm(10, 10),
    arms: [:node(1), :node(3), :rim(1.0), :rim(1.0)],
    clearance: 10_000.0,
    is_by_gap: false,
  }
}

test "a slit that's thinner than the spacing still parts its two sides" {
  slit = polygon([(0, 0), (52, 0), (52, 60), (53, 60), (53, 0), (100, 0), (100, 100), (0, 100)])
  grid = Grid(slit, 100)
  left_of_slit = grid.nodes.filter(node => node.at.x == 50_000)
  expect left_of_slit.size >= 9
  expect left_of_slit.all(node => (node.arms[0] is :rim(_)) == (node.at.y <= 60_000))
}

expect Grid(polygon([(0, 0), (1000, 0), (1000, 1), (0, 1)]), 100) fails TooNarrow {}

// The strip's mean width is just under 10 mm. The grid steps are 5 mm, and then 4.9 mm.
test "an outline has to be two grid steps wide" {
  strip = polygon([(0, 0), (1000, 0), (1000, 10), (0, 10)])
  expect Grid(strip, 400) fails TooNarrow {}
  expect Grid(strip, 420) succeeds
}

test "the nodes are just the points inside, and their links go both ways" (spokes: [Spoke; 7]) {
  outline = star(spokes)
  grid = Grid(outline, 150)
  var inside = List<Point>()
  for row in -40..=40 {
    for column in -40..=40 {
      at = Point { x: grid.origin.x + column * grid.spacing, y: grid.origin.y + row * grid.spacing }
      if winds_around(outline, at) { inside.push(at) }
    }
  }

  expect grid.nodes.map(node => node.at) == inside
  for index, node in grid.nodes {
    for way, arm in node.arms {
      match arm {
        :node(next) => expect grid.nodes[next].arms[(way + 2) % 4] == :node(index)
        :rim(fraction) => expect 0.0 < fraction <= 1.0
      }
    }
  }
}

test "sampling follows a slope between nodes" {
  grid = Grid(polygon([(0, 0), (80, 0), (80, 80), (0, 80)]), 64)
  slope = grid.nodes.map(node => F64(node.at.x + 2 * node.at.y) / 1000.0)
  expect grid.sample(slope, mm(33, 46)).is_near(125.0, 1e-9)
  expect grid.sample(slope, mm(80, 20)) == 0.0
}

test "sampling falls to zero at a rim that runs between nodes" {
  grid = Grid(polygon([(0, 0), (100, 0), (0, 100)]), 70)
  ramp = grid.nodes.map(node => F64(100_000 - node.at.x - node.at.y) / 1000.0)
  (x, inset) = (each(40..60), each(0, 1, 5))
  expect grid.sample(ramp, mm(x, 100 - x - inset)).is_near(F64(inset), 1e-9)
}

test "no node has a share in a place on the other side of a slit" {
  slit = polygon([(0, 0), (52, 0), (52, 60), (53, 60), (53, 0), (100, 0), (100, 100), (0, 100)])
  grid = Grid(slit, 100)
  at = mm(each(51, 54, 59), each(20, 33))
  var visited = 0
  grid.each_share(F64(at.x), F64(at.y), (node, _) => {
    expect (grid.nodes[node].at.x < 52_000) == (at.x < 52_000)
    visited += 1
  })

  expect visited == 2
}

// The slit is 1 mm wide, and runs from the rim toward the middle at any slant.
test "the nodes with a share in a place are the corners of its cell that can see it" (slant: i8) {
  x = Int(slant) / 2
  outline =
    polygon([(-80, 0), (0, 0), (x, 70), (x + 1, 70), (1, 0), (80, 0), (80, 100), (-80, 100)])
  grid = Grid(outline, 160)
  for y in 1..75 by 7 {
    for beside in [-6, -1, 2, 7] {
      at = mm(x * y / 70 + beside, y)
      if not winds_around(outline, at) { continue }
      var visited = List<Point>()
      grid.each_share(F64(at.x), F64(at.y), (node, _) => visited.push(grid.nodes[node].at))
      corners = grid.nodes.map(node => node.at).filter(corner => {
        [at.x - corner.x, at.y - corner.y].all(offset => -grid.spacing <= offset < grid.spacing)
      })

      expect Set.of(visited) == Set.of(corners.filter(corner => not outline.parts(corner, at)))
    }
  }
}
