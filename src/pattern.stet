// Turns the solver's shapes into the patterns that a builder would see. Only this module treats a
// round drum, which is a circle with every weight at its center, differently from any other.
//
// A square grid mixes a round drum's patterns when their pitches are close. Two passes undo that,
// and neither can do the other's job:
// - `ideal.unmix` tells patterns apart by their still diameters, wherever the drum is driven, which
//   gives them their true regions. It only makes new mixes of the solved shapes, so some of the
//   grid's error stays in each. That can be enough to make a motionless center move.
// - `rings.separate` is for a drive at that center. It makes the rings exactly round, and leaves no
//   ring in any other shape, so that just the rings move. It can't tell those others apart.
import ./algebra { overlap, scaled_to_peak }
import ./drum { Drum }
import ./grid { Grid }
import ./ideal { Ideal }
import ./jacobi { Eigenpair }
import ./membrane
import ./regions { is_moving }
import ./rings

// Eigenvalues as close as this differ only by rounding.
const tie = 1e-7

pub data Pattern {
  hertz: F64,
  shape: List<F64>,      // How far each node moves. The greatest motion, up or down, is 1.
  at_drive: F64,         // How far the driving spot moves, on that scale.
  moving_mass: F64,      // The sum of each node's mass times the square of its motion.
  ideal: Ideal? = none,  // Which of a round drum's true patterns it is.
}

pub fn Pattern.is_driven(self) -> Bool { is_moving(@at_drive) }

pub fn Pattern.region_count(self, grid: Grid) -> Int {
  @ideal?.regions() else regions.count(grid, @shape)
}

// The motion to draw at each node. On a round drum, the grid's error would leave faint bridges
// between the regions that are counted.
pub fn Pattern.drawing(self, grid: Grid) -> List<F64> {
  @ideal?.drawn_like(grid, @shape) else @shape
}

// Each pair's vector is a shape, just as the grid has it. The patterns keep the pairs' pitches.
pub fn from_solved(
  take pairs: List<Eigenpair>,
  drum: Drum,
  grid: Grid,
  masses: [F64],
) -> List<Pattern> {
  ideals: List<Ideal?> = if drum.is_round_with_any_drive() {
    ideal.unmix(edit pairs, drum, grid, masses)
  } else {
    pairs.map(_ => none)
  }

  face_the_drive(edit pairs, shape => grid.sample(shape, drum.drive))

  var shapes = pairs.map(pair => pair.vector), can_move = List.filled_by(pairs.size, i => i)
  if drum.is_round_with_centered_drive() { can_move = rings.separate(edit shapes, grid, masses) }
  List.filled_by(pairs.size, i => {
    var found = measured(pairs[i].value, shapes[i], drum, grid, masses)
    found.ideal = ideals[i]
    if not can_move.has(i) { found.at_drive = 0.0 }
    found
  })
}

// One of `Spectrum.stand_ins`. Above the solved patterns too, a centered drive moves only rings.
pub fn stand_in(eigenvalue: F64, shape: [F64], drum: Drum, grid: Grid, masses: [F64]) -> Pattern {
  var found = measured(eigenvalue, shape, drum, grid, masses)
  if drum.is_round_with_centered_drive() {
    found.shape = rings.round_part(found.shape, grid, masses)
  }

  found
}

fn measured(eigenvalue: F64, unscaled: [F64], drum: Drum, grid: Grid, masses: [F64]) -> Pattern {
  shape = scaled_to_peak(unscaled)
  Pattern {
    hertz: membrane.hertz(drum, grid, eigenvalue),
    at_drive: grid.sample(shape, drum.drive),
    moving_mass: overlap(shape, shape, masses),
    shape,
  }
}

// Any mix of patterns that share a pitch is a pattern too. This picks the mixes that a builder
// would see: the first has all the motion at the driving spot, and the rest are still there.
fn face_the_drive(edit pairs: [Eigenpair], at_drive: fn([F64]) -> F64) {
  var first = 0
  for i in 1..pairs.size {
    if pairs[i].value > pairs[first].value * (1.0 + tie) {
      first = i
      continue
    }

    angle = at_drive(pairs[i].vector).atan2(at_drive(pairs[first].vector))
    pairs.edit_two(first, i, (edit a, edit b) => {
      jacobi.rotate(edit a.vector, edit b.vector, angle.cos(), -angle.sin())
    })
  }
}
