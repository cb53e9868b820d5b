import math { pi }
import ./fixtures { Spoke, mm, star }
import ./outline { Edge, Outline }

test "a rectangle and an ellipse have their areas" {
  expect Outline(rectangle(mm(30, 20))).area() == 2400e6
  expect (Outline(ellipse(mm(30, 20))).area() / (pi * 600e6)).is_near(1.0, 2e-4)
}

test "corners are joined by straight lines" {
  corners: List<Point> = [mm(0, 0), mm(9, 0), mm(0, 9)]
  expect through(corners.map(at => Knot { at, is_smooth: false })) == corners
}

test "a smooth line goes through its knots, and rounds off their polygon" {
  knots = [mm(100, 0), mm(0, 100), mm(-100, 0), mm(0, -100)].map(at => Knot { at, is_smooth: true })
  points = through(knots) else panic("it's in range")
  expect knots.all(knot => points.has(knot.at))
  expect points.all(point => 95_000.0 <= F64(point.x).hypot(F64(point.y)) <= 100_000.0)
}

test "a curve that swings out of range is refused" {
  expect through(rectangle(mm(100_000, 100_000)).map(at => Knot { at, is_smooth: true })) is none
}

// By how many degrees a closed line turns at one of its points.
fn turn_at(points: [Point], at: Point) -> F64 {
  index = points.find(at) else panic("the line goes through its knots")
  (before, after) = (points[(index - 1).floor_mod(points.size)], points[(index + 1) % points.size])
  (ax, ay, bx, by) = (at.x - before.x, at.y - before.y, after.x - at.x, after.y - at.y)
  F64(ax * by - ay * bx).atan2(F64(ax * bx + ay * by)) * 180.0 / pi
}

// A straight side meets these corners 45° off the vertical, and a curved one 28°, since it's aimed
// at the next knot's handle.
test "corners and smooth knots can be mixed, and each stays what it is" {
  (is_bottom_smooth, turn) = each((true, 56.0), (false, 73.0))
  knots: List<Knot> = [
    Knot { at: mm(100, 0), is_smooth: false },
    Knot { at: mm(0, 100), is_smooth: true },
    Knot { at: mm(-100, 0), is_smooth: false },
    Knot { at: mm(0, -100), is_smooth: is_bottom_smooth },
  ]
  points = through(knots) else panic("it's in range")
  expect turn_at(points, mm(each(100, -100), 0)).is_near(turn, 1.0)

  // A curve has 16 sides, and the first from the top goes 8.88 mm across and 1.12 mm down.
  expect turn_at(points, mm(0, 100)).is_near(14.4, 0.1)
}

type Times = Int where 1 <= it <= 3

test "a rim is the same however often each knot is given, and wherever the list starts" (
  spokes: [Spoke; 5],
  kinds: [(Bool, Times); 5],
  start: u8,
) {
  var once = List<Knot>(), repeated = List<Knot>()
  for i, edge in star(spokes).edges {
    (is_smooth, times) = kinds[i]
    once.push(Knot { at: edge.from, is_smooth })
    repeated.grow_by(times, once[i])
  }

  turned = List.filled_by(repeated.size, i => repeated[(i + start) % repeated.size])
  expect edges_through(turned) == edges_through(once)
}

fn edges_through(knots: [Knot]) -> Set<Edge> {
  points = through(knots) else panic("it's in range")
  edges =
    List.filled_by(points.size, i => Edge { from: points[i], to: points[(i + 1) % points.size] })
  Set.of(edges.filter(edge => edge.from != edge.to))
}
