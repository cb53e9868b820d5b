import math { pi }
import ./fixtures { mm }
import ./outline { Outline }

test "a rectangle and an ellipse have their areas" {
  expect Outline(rectangle(mm(30, 20))).area() == 2400e6
  expect (Outline(ellipse(mm(30, 20))).area() / (pi * 600e6)).is_near(1.0, 2e-4)
}

test "corners are joined by straight lines" {
  corners: List<Point> = [mm(0, 0), mm(9, 0), mm(0, 9)]
  expect through(corners.map(at => Knot { at, is_smooth: false })) == corners
}

test "a smooth line goes through its knots, and rounds off their polygon" {
  knots = [mm(100, 0), mm(0, 100), mm(-100, 0), mm(0, -100)].map(at => Knot { at, is_smooth: true })
  points = through(knots) else panic("it's in range")
  expect knots.all(knot => points.has(knot.at))
  expect points.all(point => 95_000.0 <= F64(point.x).hypot(F64(point.y)) <= 100_000.0)
}

test "a curve that swings out of range is refused" {
  expect through(rectangle(mm(100_000, 100_000)).map(at => Knot { at, is_smooth: true })) is none
}
