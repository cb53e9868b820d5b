import ./fixtures { Spoke, mm, polygon, star, winds_around }

const notched = [(0, 0), (4, 0), (4, 4), (2, 2), (0, 4)]

test "the rim and a notch are outside" {
  outline = polygon(notched)
  expect outline.contains(mm(1, 2)) and outline.contains(mm(3, 2))
  expect not outline.contains(each(mm(2, 3), mm(2, 2), mm(0, 1), mm(2, 0), mm(-1, 4), mm(-1, 2)))
}

test "an outline is measured the same in either direction" {
  outline = polygon(if each(true, false) { notched.reversed() } else { copy notched[..] })
  expect outline.area() == 12e6
  expect outline.perimeter().is_near(12_000.0 + 4000.0 * 2.0.sqrt(), 1e-6)
  expect (outline.low, outline.high) == (mm(0, 0), mm(4, 4))
}

test "a repeated point is dropped" {
  expect polygon([(0, 0), (4, 0), (4, 0), (0, 4), (0, 0)]).edges.size == 3
}

test "a line that can't be a rim is refused" {
  expect polygon([]) fails :too_few_points
  expect polygon([(0, 0), (1, 1), (1, 1)]) fails :too_few_points
  expect polygon([(0, 0), (1, 0), (2, 0)]) fails :touches_itself(_)
  expect polygon([(0, 0), (4, 4), (4, 0), (0, 4)]) fails :touches_itself(_)
  expect polygon([(0, 0), (4, 0), (4, 4), (2, 0), (0, 4)]) fails :touches_itself(_)
}

// So few places make rays through corners and along edges common.
type Small = Int where 0 <= it <= 5

test "inside means that the rim winds around the point" (corners: [(Small, Small); 5]) {
  outline = polygon(corners.map(((x, y)) => (2 * x, 2 * y))) catch _ { return }
  for x in -1..=11 {
    for y in -1..=11 {
      expect outline.contains(mm(x, y)) == winds_around(outline, mm(x, y))
    }
  }
}

test "the largest outline doesn't overflow" {
  outline = polygon([(-100_000, -100_000), (100_000, -100_000), (100_000, 100_000)])
  expect outline.contains(mm(99_999, -99_999)) and not outline.contains(mm(-100_000, 100_000))
  expect Point.nearest(each(1.1e8, F64.nan()), 0.0) is none
}

test "clearance is measured to the nearest edge or corner" {
  expect polygon(notched).clearance(mm(1, 1)) == 1000.0
  expect polygon(notched).clearance(Point { x: 2000, y: 1500 }) == 500.0
}

test "room ends at the first touch of the rim, even at the tip of a notch" {
  expect Direction.all.map(toward => polygon(notched).room(mm(1, 2), toward))
    == [1000.0, 1000.0, 1000.0, 2000.0]
}

expect polygon(notched).spans(3000) == [(0.0, 1000.0), (3000.0, 4000.0)]

type Nearby = Int where -250_000 <= it <= 250_000

test "looking only in nearby bands misses no edge" (spokes: [Spoke; 30], x: Nearby, y: Nearby) {
  (outline, point) = (star(spokes), Point { x, y })
  expect outline.contains(point) == winds_around(outline, point)
  expect outline.edges.map(edge => edge.squared_distance_to(point).sqrt()).min()
    == outline.clearance(point)
}

test "the rim parts two points if it's anywhere on the line between them" {
  outline = polygon(notched)
  expect outline.parts(mm(1, 2), each(mm(3, 2), mm(1, 4), mm(1, -1), Point { x: 3500, y: 3000 }))
  expect not outline.parts(mm(1, 2), each(mm(1, 2), mm(3, 1), Point { x: 200, y: 3500 }))
}

fn turn(a: Point, b: Point, c: Point) -> Int {
  (b.x - a.x) * (c.y - a.y) - (b.y - a.y) * (c.x - a.x)
}

// Solves for where two edges meet, as a fraction of the way along each. Parallel edges are left
// out.
fn meet_at_an_angle(a: Edge, b: Edge) -> Bool {
  [(a, b), (b, a)].all(((line, edge)) => {
    (start, end) = (turn(line.from, line.to, edge.from), turn(line.from, line.to, edge.to))
    start != end and 0.0 <= F64(start) / F64(start - end) <= 1.0
  })
}

// With no three corners in a row in line, a rim that touches itself does so at an angle somewhere.
test "an outline is refused just if it touches itself" (corners: [(Small, Small); 6]) {
  points = corners.first_items(each(4, 5, 6)).map(((x, y)) => mm(x, y))
  count = points.size
  edges = List.filled_by(count, i => Edge { from: points[i], to: points[(i + 1) % count] })
  var touches = false
  for i, edge in edges {
    if turn(edge.from, edge.to, points[(i + 2) % count]) == 0 { return }
    for step in 2..count - 1 {
      if meet_at_an_angle(edge, edges[(i + step) % count]) { touches = true }
    }
  }

  if touches {
    expect Outline(points) fails :touches_itself(_)
  } else {
    expect Outline(points).edges == edges
  }
}

test "a crossing is found anywhere on a rim of many edges" {
  var points = star(List.filled(700, Spoke(200))).edges.map(edge => edge.from)
  index = each(0, 161, 162, 255, 256, 349, 350, 511, 512, 605, 606, 699)
  points[index] = Point { x: -2 * points[index].x + 500, y: -2 * points[index].y + 500 }
  expect Outline(points) fails :touches_itself(_)
}
