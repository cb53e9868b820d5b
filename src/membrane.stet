// The skin as masses joined by springs: stiffness * shape = eigenvalue * mass * shape, with the
// five-point Laplacian for its stiffness. The unit of mass is the bare skin of one grid cell.
import math { pi, tau }
import ./drum { Drum, Weight }
import ./grid { Grid, Node }
import ./outline { Point, micrometers_per_meter }
import ./solver { Row }

// The loss factor of the skin. Without any, a blend at a natural pitch would be infinite.
pub const damping = 0.004

// A short arm to the rim is a stiff one.
fn stiffness(node: Node) -> F64 {
  node.arms.sum(arm => match arm {
    :node(_) => 1.0
    :rim(fraction) => 1.0 / fraction
  })
}

// A node that almost touches the rim would have a huge eigenvalue of its own, which slows the
// solver. It barely moves, so it's given enough mass to hold every eigenvalue to 8 (Gershgorin).
fn bare_mass(node: Node) -> F64 {
  max(1.0, (stiffness(node) + F64(node.arms.count(arm => arm is :node(_)))) / 8.0)
}

pub fn masses(drum: Drum, grid: Grid) -> List<F64> {
  cell_grams = drum.density * (F64(grid.spacing) / micrometers_per_meter).powi(2)
  var at_nodes = grid.nodes.map(node => bare_mass(node))
  for weight in drum.weights {
    places = places_under(weight, grid)
    mass = weight.grams / cell_grams / F64(places.size)
    for (x, y) in places {
      grid.each_share(x, y, (node, share) => { at_nodes[node] += share * mass })
    }
  }

  at_nodes
}

// Places that cover a weight evenly, more finely than the grid does.
fn places_under(weight: Weight, grid: Grid) -> List<(F64, F64)> {
  cells = (weight.radius() / F64(grid.spacing)).to_int() else panic("a weight fits on the skin")
  steps = 4 * cells + 16
  step = weight.radius() / F64(steps)
  var places = List<(F64, F64)>()
  for i in -steps..=steps {
    for j in -steps..=steps {
      if i * i + j * j > steps * steps { continue }
      places.push((F64(weight.center.x) + F64(i) * step, F64(weight.center.y) + F64(j) * step))
    }
  }

  places
}

// The problem in symmetric form. Its eigenvectors are shapes times the square roots of the masses.
pub fn matrix(grid: Grid, node_masses: [F64]) -> List<Row> {
  List.filled_by(grid.nodes.size, i => {
    var row = Row {
      diagonal: stiffness(grid.nodes[i]) / node_masses[i],
      columns: [0; 4],
      values: [0.0; 4],
    }

    for k, arm in grid.nodes[i].arms {
      :node(next) = arm else continue
      row.columns[k] = u32(next)
      row.values[k] = -1.0 / (node_masses[i] * node_masses[next]).sqrt()
    }

    row
  })
}

pub fn hertz(drum: Drum, grid: Grid, eigenvalue: F64) -> F64 {
  eigenvalue.sqrt() * drum.wave_speed() / (tau * F64(grid.spacing))
}

// A wave this many grid steps long, about eight, comes out 2% flat.
pub const min_wave_steps = tau / 0.75

// Mass at a single node bends the skin as a patch would whose radius is this much of a step.
const node_radius = 0.2

// How many grid steps long the waves of this pitch are, where the skin is heaviest. The nodes'
// masses would hide a weight that's narrower than a cell, so this looks at the weights themselves.
pub fn wave_steps(drum: Drum, grid: Grid, pitch: F64) -> F64 {
  heaviest =
    drum.weights.map(weight => density_at(weight.center, drum, grid)).max() else drum.density
  drum.wave_speed() * (drum.density / heaviest).sqrt() / pitch / F64(grid.spacing)
}

// In grams per square meter, with every weight that covers the point.
fn density_at(point: Point, drum: Drum, grid: Grid) -> F64 {
  drum.density + drum.weights.sum(weight => {
    radius = max(weight.radius(), node_radius * F64(grid.spacing))
    distance = F64(point.x - weight.center.x).hypot(F64(point.y - weight.center.y))
    if distance > radius { return 0.0 }
    weight.grams / (pi * (radius / micrometers_per_meter).powi(2))
  })
}
