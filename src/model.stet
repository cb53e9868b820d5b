// Quick estimates of one skin's eigenvalues, with any amounts of a few layers of paste. Patterns
// change smoothly with the paste, so they're very nearly mixes of those that were solved for at a
// few other amounts. The model finds the best such mixes (Rayleigh-Ritz), with a matrix that has a
// row for each shape that it knows, and not for each node.
import math
import parallel
import ./algebra { add_multiple, overlap }
import ./grid { Grid }
import ./membrane
import ./solver { Row, multiply }
import ./tridiagonal { Tridiagonal }

// A shape is known if less than this much of it is new. An eigenvalue's error goes as the square.
const min_new_share = 1e-4

// `overlaps` is the lower half of a matrix, with each pair of the model's shapes under these
// masses.
data Layer { masses: List<F64>, overlaps: List<List<F64>> = [] }

pub type Model {
  stiffness: List<Row>,
  shapes: List<List<F64>>,  // Under the stiffness, each has a length of 1, and no two overlap.
  skin: Layer,
  pastes: List<Layer>,
}

// Takes the nodes' masses, and what one unit of each paste adds to them.
pub fn Model.new(grid: Grid, take masses: List<F64>, pastes: [List<F64>]) -> Model {
  Model {
    stiffness: membrane.matrix(grid, List.filled(masses.size, 1.0)),
    shapes: [],
    skin: Layer { masses },
    pastes: pastes.map(added => Layer { masses: added }),
  }
}

pub fn Model.learn(edit self, take shape: List<F64>) {
  whole = @length(shape)

  // A second pass removes what rounding left in the first.
  for _ in 0..2 {
    pull = multiply(@stiffness, shape)
    for known in @shapes { add_multiple(edit shape, -math.dot(known, pull), known) }
  }

  rest = @length(shape)
  if rest < min_new_share * whole { return }
  @shapes.push(shape.map(motion => motion / rest))
  @skin.add_last(@shapes)
  for edit paste in @pastes { paste.add_last(@shapes) }
}

fn Model.length(self, shape: [F64]) -> F64 { math.dot(shape, multiply(@stiffness, shape)).sqrt() }

fn Layer.add_last(edit self, shapes: [List<F64>]) {
  row = parallel.map(shapes, shape => overlap(shape, shapes[shapes.size - 1], @masses))
  @overlaps.push(row)
}

// The lowest eigenvalues, with so many units of each paste. None is below the true one.
pub fn Model.lowest(self, count: Size, units: [F64]) -> List<F64> {
  require count <= @shapes.size, units.size == @pastes.size

  var inertia = copy @skin.overlaps
  for i, paste in @pastes {
    for j, edit row in inertia { add_multiple(edit row, units[i], paste.overlaps[j]) }
  }

  // The stiffness is 1 in every direction, so the most inertia gives the lowest eigenvalue.
  reduced = Tridiagonal(inertia)
  List.filled_by(count, rank => 1.0 / reduced.from_the_top(rank))
}
