// Turns the shapes that a builder describes into the points of a polygon.
import math { tau }
import vectors { Vec2, vec2 }
import ./outline { Point }

// A multiple of four keeps a circle as symmetric as the grid. This many miss its area by 0.01%.
const ellipse_sides = 256
const sides_per_curve = 16

// A point that the rim goes through, either smoothly or with a corner.
pub data Knot { at: Point, is_smooth: Bool }

// `reach` is the upper right corner of the box around the shape, which is centered on the origin.
pub fn rectangle(reach: Point) -> List<Point> {
  [(1, 1), (-1, 1), (-1, -1), (1, -1)].map(((x, y)) => Point { x: x * reach.x, y: y * reach.y })
}

pub fn ellipse(reach: Point) -> List<Point> {
  List.filled_by(ellipse_sides, i => {
    angle = tau * F64(i) / F64(ellipse_sides)
    Point.nearest(F64(reach.x) * angle.cos(), F64(reach.y) * angle.sin())
      else panic("an ellipse stays in its box")
  })
}

// Returns a closed line through the knots, or none if a curve swings out of range.
pub fn through(given: [Knot]) -> List<Point>? {
  knots = without_repeats(given)
  var points = List<Point>()
  for i, knot in knots {
    next = knots[(i + 1) % knots.size]
    points.push(knot.at)
    if not knot.is_smooth and not next.is_smooth { continue }

    (start, end) = (position(knots, i), position(knots, i + 1))
    handle = (end - start).length() / 3.0
    controls = [
      start,
      start + heading(knots, i).scale(handle),
      end - heading(knots, i + 1).scale(handle),
      end,
    ]
    for step in 1..sides_per_curve {
      at = bezier(controls, F64(step) / F64(sides_per_curve))
      points.push(try Point.nearest(at.x, at.y))
    }
  }

  points
}

// Knots in a row at one place are one knot, which is a corner if any of them is.
fn without_repeats(given: [Knot]) -> List<Knot> {
  var knots = given.chunks_by(knot => knot.at).map(run => {
    Knot { at: run[0].at, is_smooth: run.all(knot => knot.is_smooth) }
  })

  if knots.size > 1 and knots[knots.size - 1].at == knots[0].at {
    closing = knots.remove(knots.size - 1)
    if not closing.is_smooth { knots[0] = closing }
  }

  knots
}

fn position(knots: [Knot], index: Int) -> Vec2<F64> {
  at = knots[index.floor_mod(knots.size)].at
  vec2(F64(at.x), F64(at.y))
}

// The direction of the rim at a smooth knot, which halves the turn there. A corner has none.
fn heading(knots: [Knot], index: Int) -> Vec2<F64> {
  if not knots[index.floor_mod(knots.size)].is_smooth { return Vec2.zero() }
  arriving = (position(knots, index) - position(knots, index - 1)).normalize_or_zero()
  leaving = (position(knots, index + 1) - position(knots, index)).normalize_or_zero()
  (arriving + leaving).normalize_or_zero()
}

fn bezier(controls: [Vec2<F64>; 4], t: F64) -> Vec2<F64> {
  [a, b, c, d] = controls
  middle = b.mix(c, t)
  a.mix(b, t).mix(middle, t).mix(middle.mix(c.mix(d, t), t), t)
}
