// A drum's lowest natural vibrations.
import ./algebra { overlap }
import ./drum { Drum }
import ./grid { Grid }
import ./jacobi { Eigenpair }
import ./membrane { damping }
import ./pattern { Pattern }
import ./regions { is_moving }
import ./solver

// With this many grid points for each pattern, the highest pitch comes out about 2% flat.
const nodes_per_pattern = 25

// Pitches as close as this, 2 cents, are as good as equal. The grid's own error is about as large.
pub const same_pitch = 1.001

// Rounding would spoil an eigenvalue below this.
const min_eigenvalue = 1000.0 * solver.rounding_error

pub type Spectrum {
  pub readonly grid: Grid,
  pub readonly patterns: List<Pattern>,
  masses: List<F64>,
}
  // Patterns go from the lowest pitch upward, and none is there twice.
  claim every i in 0..@patterns.size {
    every j in 0..i { @patterns[j].hertz <= @patterns[i].hertz }
  }
  claim every i in 0..@patterns.size {
    every j in 0..i { are_independent(@patterns[j], @patterns[i], @masses) }
  }

pub type SolveError = too_narrow | too_coarse(points_needed: Int) | too_heavy

// Finds the `count` lowest patterns, on a grid of about `points` points. Any more that share the
// last one's pitch come too, since a blend with only some of them would be lopsided.
pub fn Spectrum.solve(drum: Drum, count: Int, points: Int) -> Spectrum {
  require count >= 1, points >= 1

  grid = grid_for(drum, count, points)
  masses = membrane.masses(drum, grid)
  patterns = pattern.from_solved(lowest_pairs(grid, masses, count), drum, grid, masses)
  Spectrum.checked(grid, patterns, masses) else panic("the solver's patterns failed their check")
}

// Lays a grid of about `points` points, which has to be fine enough for `count` patterns.
pub fn grid_for(drum: Drum, count: Int, points: Int) -> Grid {
  require points >= 1

  grid = Grid(drum.outline, points) catch _ { fail SolveError.too_narrow }
  if grid.nodes.size < count * nodes_per_pattern {
    fail SolveError.too_coarse(count * nodes_per_pattern)
  }

  grid
}

// Each pair's vector is a pattern's shape, just as the grid has it.
pub fn lowest_pairs(grid: Grid, masses: [F64], count: Int) -> List<Eigenpair> {
  matrix = membrane.matrix(grid, masses)

  // The heavier a drum, the slower the solver. Guessing at a tent's shape spares it the heaviest.
  tent = List.filled_by(masses.size, node => grid.nodes[node].clearance * masses[node].sqrt())
  if solver.lowest_at_most(matrix, tent) < min_eigenvalue { fail SolveError.too_heavy }

  var pairs = solver.lowest(matrix, count, margin: same_pitch.powi(2))
  if pairs[0].value < min_eigenvalue { fail SolveError.too_heavy }
  for edit pair in pairs {
    for node, edit motion in pair.vector { motion /= masses[node].sqrt() }
  }

  pairs
}

// Stand-ins for all the patterns above the solved ones. None is a pattern of the drum, but together
// they answer its drive as those would, at any pitch up to `highest_hertz`.
pub fn Spectrum.stand_ins(self, drum: Drum, highest_hertz: F64) -> List<Pattern> {
  // A pattern takes a grid step or more to rise from the rim, so this near it they're all
  // motionless.
  if not is_moving(drum.outline.clearance(drum.drive) / F64(@grid.spacing)) { return [] }

  roots = @masses.map(mass => mass.sqrt())
  known = @patterns.map(pattern => {
    scale = 1.0 / pattern.moving_mass.sqrt()
    List.filled_by(roots.size, node => scale * roots[node] * pattern.shape[node])
  })

  var force = List.filled(roots.size, 0.0)
  @grid.each_share(F64(drum.drive.x), F64(drum.drive.y), (node, share) => {
    force[node] = share / roots[node]
  })

  // The nearer the pitch is to theirs, the more it takes. This many leave an error of about 0.1%.
  detuning = 1.0 - (highest_hertz / @patterns[@patterns.size - 1].hertz).powi(2)
  count = (4.0 / max(detuning, damping).sqrt()).ceil().to_int() else panic("it's at most 64")
  solver.stand_ins(membrane.matrix(@grid, @masses), known, force, count).map(pair => {
    shape = List.filled_by(roots.size, node => pair.vector[node] / roots[node])
    pattern.stand_in(pair.value, shape, drum, @grid, @masses)
  })
}

// A pitch as a multiple of the lowest.
pub fn Spectrum.ratio(self, hertz: F64) -> F64 { hertz / @patterns[0].hertz }

// The solver only proposes patterns. This decides whether they may be listed.
fn Spectrum.checked(
  take grid: Grid,
  take patterns: List<Pattern>,
  take masses: List<F64>,
) -> Spectrum? {
  for i in 0..patterns.size {
    for j in 0..i {
      is_in_order = patterns[j].hertz <= patterns[i].hertz
      if not is_in_order or not are_independent(patterns[j], patterns[i], masses) { return none }
    }
  }

  Spectrum { grid, patterns, masses }
}

// Two different natural vibrations have nothing of each other in them. A repeat, even upside down,
// would overlap in full.
fn are_independent(a: Pattern, b: Pattern, masses: [F64]) -> Bool {
  overlap(a.shape, b.shape, masses).abs() < 1e-6 * (a.moving_mass * b.moving_mass).sqrt()
}
