// Sand on a moving skin. A grain is thrown in a random direction, and farther where the skin swings
// more, until it lands where the swing is too weak to lift it.
import math { tau }
import random { Rng }
import ./blend { Sway }
import ./drum { Drum }
import ./grid { Grid }
import ./outline { Outline, Point, encloses }

// The swing that it takes to lift a grain. Grains differ, which gives a line of sand its soft edge.
const min_grip = 0.002
const mean_extra_grip = 0.04

// A grain that hasn't come to rest by then is drawn where it last landed.
const max_hops = 300

// Pours `count` grains evenly over the skin, and returns where they end up.
pub fn settle(drum: Drum, grid: Grid, sway: Sway, count: Size, seed: Int) -> List<Point> {
  // No grain is lost, and every one is inside the outline.
  claim result.size == count
  claim every grain in result { encloses(drum.outline.edges, grain) }

  var rng = random.new(seed), grains = List<Point>()
  reach = longest_hop(drum, sway.hertz)
  for _ in 0..count {
    start = pour(drum.outline, grid, edit rng)
    grains.push(bounce(drum.outline, start, reach, edit rng, at => sway.swing(grid, at)))
  }

  grains
}

// One radian of a wave. A hop of that times the swing is about as long as the way to a still line,
// so a grain settles in a few dozen hops.
fn longest_hop(drum: Drum, hertz: F64) -> F64 {
  min(drum.wave_speed() / (tau * hertz), drum.outline.mean_width() / 2.0)
}

// Aiming beside a node finds the skin in a try or two, however little of its box the outline fills.
fn pour(outline: Outline, grid: Grid, edit rng: Rng) -> Point {
  claim encloses(outline.edges, result)

  loop {
    node = grid.nodes[rng.below(grid.nodes.size)]
    (dx, dy) = (rng.float() - 0.5, rng.float() - 0.5)
    if shifted(node.at, dx, dy, F64(grid.spacing)) is some(at) and outline.contains(at) {
      return at
    }
  }
}

fn bounce(
  outline: Outline,
  start: Point,
  reach: F64,
  edit rng: Rng,
  swing_at: fn(Point) -> F64,
) -> Point {
  claim if encloses(outline.edges, start) { encloses(outline.edges, result) }

  grip = min_grip - mean_extra_grip * (1.0 - rng.float()).ln()
  var at = start
  for _ in 0..max_hops {
    swing = swing_at(at)
    if swing < grip { break }

    // The rim throws back a grain that would land beyond it. With no limit on a hop, it could throw
    // back every one from the peak at the driving spot.
    angle = tau * rng.float()
    landing = shifted(at, angle.cos(), angle.sin(), reach * min(swing, 1.0) * rng.float())
    if landing is some(next) and outline.contains(next) { at = next }
  }

  at
}

fn shifted(from: Point, dx: F64, dy: F64, scale: F64) -> Point? {
  Point.nearest(F64(from.x) + dx * scale, F64(from.y) + dy * scale)
}
