// The true patterns of a round drum. Each has some still diameters, and a motion along the radius
// that takes no grid to find. Matching the solved shapes to them gives each its true regions. This
// is the first of the two passes that pattern.stet explains.
import math { pi }
import parallel
import ./algebra { add_multiple, make_independent, normalize, overlap, scaled_to_peak }
import ./drum { Drum }
import ./grid { Grid }
import ./jacobi { Eigenpair }
import ./membrane
import ./outline { Point, micrometers_per_meter }
import ./regions { is_moving }
import ./tridiagonal { Tridiagonal }

// The radius is cut into thin hoops, with about this many to a grid step.
const hoops_per_step = 8.0

// The grid puts a pattern that isn't warned of within 3% of its pitch, and mixes it with those that
// are within about as much again.
const near_pitch = 1.06

pub type Ideal {
  hertz: F64,
  diameters: Int,
  heights: List<F64>,  // The motion of each hoop, from the center out. The greatest is 1.
  hoop_width: F64,     // in micrometers
}

// The still diameters cut each band into twice as many regions. A motionless band has none.
pub fn Ideal.regions(self) -> Int {
  bands = @heights.chunks_by(height => height > 0.0)
  max(2 * @diameters, 1) * bands.count(band => band.any(height => is_moving(height)))
}

// The motion to draw at each node, with the pattern turned to lie as `shape` does.
pub fn Ideal.drawn_like(self, grid: Grid, shape: [F64]) -> List<F64> {
  (x, y) = (math.dot(@at_nodes(grid, 0.0), shape), math.dot(@at_nodes(grid, pi / 2.0), shape))
  motions = @at_nodes(grid, y.atan2(x))

  // Where still lines cross, two regions that move alike can have cells side by side. The weaker
  // cell is left out, so that they don't look like one.
  heights = grid.nodes.map(node => @height_at(node.at))
  List.filled_by(motions.size, i => {
    is_bridge = grid.nodes[i].arms.any(arm => {
      arm is :node(next) and heights[next] * heights[i] < 0.0 and motions[next] / motions[i] >= 1.0
    })

    if is_bridge { 0.0 } else { motions[i] }
  })
}

fn Ideal.at_nodes(self, grid: Grid, phase: F64) -> List<F64> {
  grid.nodes.map(node => {
    angle = F64(node.at.y).atan2(F64(node.at.x))
    @height_at(node.at) * (F64(@diameters) * angle - phase).cos()
  })
}

// A hoop's height is at its middle. The line through the first two, or the last two, goes on.
fn Ideal.height_at(self, at: Point) -> F64 {
  place = F64(at.x).hypot(F64(at.y)) / @hoop_width - 0.5
  inner = place.to_int_clamped(0, @heights.size - 2)
  @heights[inner] + (place - F64(inner)) * (@heights[inner + 1] - @heights[inner])
}

// The patterns up to a pitch. One with still diameters is there once, though it can lie two ways.
fn patterns_below(highest_hertz: F64, drum: Drum, grid: Grid) -> List<Ideal> {
  radius = drum.outline.size().0 / 2.0
  hoops = (hoops_per_step * radius / F64(grid.spacing)).to_int() else panic("a radius is finite")
  hoop_width = radius / F64(hoops)
  masses = List.filled_by(hoops, i => hoop_mass(drum, i, hoop_width, grid))
  var found = List<Ideal>(), diameters = 0
  loop {
    matrix = hoop_matrix(masses, diameters)
    for rank in 0..hoops {
      value = matrix.from_the_top(hoops - 1 - rank)
      hertz = membrane.hertz(drum, grid, value)
      if hertz > highest_hertz {
        if rank == 0 { return found }
        break
      }

      var heights = matrix.vector_for(value)
      for i, edit height in heights { height /= masses[i].sqrt() }
      found.push(Ideal { hertz, diameters, heights: scaled_to_peak(heights), hoop_width })
    }

    diameters += 1
  }
}

// The mass of one radian of a hoop. As on the grid, the unit is the bare skin of one cell.
fn hoop_mass(drum: Drum, hoop: Int, width: F64, grid: Grid) -> F64 {
  (inner, outer) = (F64(hoop) * width, F64(hoop + 1) * width)
  paste_grams = drum.weights.sum(weight => {
    radius = weight.radius()
    weight.grams * (min(outer / radius, 1.0).powi(2) - min(inner / radius, 1.0).powi(2))
  })

  area = pi * (outer.powi(2) - inner.powi(2))
    + paste_grams / drum.density * micrometers_per_meter.powi(2)
  area / (2.0 * pi) / F64(grid.spacing).powi(2)
}

// The problem in symmetric form. The spring across a border is as stiff as that border is long. The
// rim is only half a hoop away, so its spring is twice as stiff.
fn hoop_matrix(masses: [F64], diameters: Int) -> Tridiagonal {
  Tridiagonal {
    diagonal: List.filled_by(masses.size, i => {
      outward = F64(i + 1) * (if i + 1 == masses.size { 2.0 } else { 1.0 })
      (F64(i) + outward + F64(diameters).powi(2) / (F64(i) + 0.5)) / masses[i]
    }),
    beside: List.filled_by(masses.size, i => {
      if i == 0 { 0.0 } else { -F64(i) / (masses[i - 1] * masses[i]).sqrt() }
    }),
  }
}

// One way for a true pattern to lie, and how much of it is in each solved shape near its pitch.
data Mix { ideal: Ideal, amounts: List<F64> }

fn Mix.share(self, index: Int) -> F64 { @amounts[index].powi(2) }

// Takes the solved patterns of a round drum, and returns the true one that each has become. A true
// pattern takes the place, and the pitch, of the free shape that has the most of it. Shapes that
// the grid is much too coarse for have none.
pub fn unmix(edit pairs: [Eigenpair], drum: Drum, grid: Grid, masses: [F64]) -> List<Ideal?> {
  mixes = find_mixes(pairs, drum, grid, masses)
  candidates = List
    .filled_by(mixes.size, mix => List.filled_by(pairs.size, index => (mix, index)))
    .flat_map(row => row.filter(((mix, index)) => mixes[mix].share(index) > 0.0))
    .sorted_by(((mix, index)) => -mixes[mix].share(index))

  var ideals: List<Ideal?> = List.filled(pairs.size, none), placed = Set<Int>()
  var shapes = pairs.map(pair => pair.vector)
  for (mix, index) in candidates {
    if placed.has(mix) or ideals[index] is not none { continue }
    placed.add(mix)
    ideals[index] = mixes[mix].ideal
    shapes[index] = List.filled(masses.size, 0.0)
    for i, amount in mixes[mix].amounts {
      if amount != 0.0 { add_multiple(edit shapes[index], amount, pairs[i].vector) }
    }
  }

  order = List.filled_by(pairs.size, index => index).sorted_by(index => ideals[index] is none)
  make_independent(edit shapes, order, masses)
  for index, shape in take shapes { pairs[index].vector = shape }
  ideals
}

fn find_mixes(pairs: [Eigenpair], drum: Drum, grid: Grid, masses: [F64]) -> List<Mix> {
  pitches = pairs.map(pair => membrane.hertz(drum, grid, pair.value))
  first_warning = membrane.wave_steps(drum, grid, 1.0) / membrane.min_wave_steps
  highest_hertz = near_pitch * min(pitches[pitches.size - 1], first_warning)
  found = parallel.map(patterns_below(highest_hertz, drum, grid), ideal => {
    [0.0, pi / 2.0][..if ideal.diameters == 0 { 1 } else { 2 }].map(phase => {
      var shape = ideal.at_nodes(grid, phase)
      normalize(edit shape, masses)
      amounts = List.filled_by(pairs.size, i => {
        is_near = max(pitches[i] / ideal.hertz, ideal.hertz / pitches[i]) < near_pitch
        if is_near { overlap(shape, pairs[i].vector, masses) } else { 0.0 }
      })

      Mix { ideal, amounts }
    })
  })

  // One that the solved shapes have less than half of lies above them.
  found.flat_map(both => both.filter(mix => math.dot(mix.amounts, mix.amounts) > 0.5))
}
