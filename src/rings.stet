// Finds which of a round drum's patterns move at its center. Each either is made of rings alone, or
// has still lines that cross there. A square grid can't tell four or eight such lines from none, so
// it leaves some of a ring in those patterns. This is the second of the two passes that
// pattern.stet explains.
import ./algebra { add_multiple, make_independent, normalize, overlap, remove_overlap }
import ./grid { Grid }
import ./tridiagonal { Tridiagonal }

// A ring may be spread over a few shapes, but one of them has far more of it than this.
const min_ring_share = 0.1

// Takes the solved shapes of a round drum, and returns the positions of the rings. Each ring takes
// the place of the shape that had the most of it, and is removed from all the others.
pub fn separate(edit shapes: [List<F64>], grid: Grid, masses: [F64]) -> List<Int> {
  for edit shape in shapes { normalize(edit shape, masses) }
  rings = find(shapes, grid, masses)
  for (index, ring) in rings { shapes[index] = ring }

  // This takes out the rings above the solved patterns too, so that the sand gets all of those.
  positions = rings.map(((index, _)) => index)
  others = List.filled_by(shapes.size, index => index).filter(index => not positions.has(index))
  for index in others {
    add_multiple(edit shapes[index], -1.0, round_part(shapes[index], grid, masses))
  }

  // What's left of two mixes may overlap too.
  make_independent(edit shapes, positions + others, masses)
  positions
}

// Returns each ring, with the position of the shape that has the most of it.
fn find(shapes: [List<F64>], grid: Grid, masses: [F64]) -> List<(Int, List<F64>)> {
  var rings = List<(Int, List<F64>)>(), parts = shapes.map(shape => round_part(shape, grid, masses))
  while parts.find_max_by(part => overlap(part, part, masses)) is some(index)
      and overlap(parts[index], parts[index], masses) > min_ring_share {
    var ring = copy parts[index]
    normalize(edit ring, masses)
    for edit part in parts { remove_overlap(ring, edit part, masses) }

    // Otherwise it's only a trace of a ring that lies above the solved patterns.
    if shapes.sum(shape => overlap(ring, shape, masses).powi(2)) > 0.5 { rings.push((index, ring)) }
  }

  rings
}

// The nearest shape that depends only on the distance from the center, by least squares. It has a
// height at each whole grid step from there, and is straight in between.
pub fn round_part(shape: [F64], grid: Grid, masses: [F64]) -> List<F64> {
  distances = grid.nodes.map(node => F64(node.at.x).hypot(F64(node.at.y)) / F64(grid.spacing))
  last = distances.max()?.to_int() else panic("a grid has nodes")

  // The last stretch goes on to the rim, since too few nodes may lie beyond it to fix a height.
  places = distances.map(distance => {
    step = distance.to_int_clamped(0, last - 1)
    (step, distance - F64(step))
  })

  // Each height's equation has only itself and its neighbors in it.
  var heights = List.filled(last + 1, 0.0), diagonal = copy heights, beside = copy heights
  for node, (step, outer) in places {
    inner = 1.0 - outer
    heights[step] += masses[node] * inner * shape[node]
    heights[step + 1] += masses[node] * outer * shape[node]
    diagonal[step] += masses[node] * inner * inner
    diagonal[step + 1] += masses[node] * outer * outer
    beside[step + 1] += masses[node] * inner * outer
  }

  Tridiagonal { diagonal, beside }.solve(edit heights)
  places.map(((step, outer)) => (1.0 - outer) * heights[step] + outer * heights[step + 1])
}
