// The lowest eigenpairs of a large, sparse, symmetric matrix, by Chebyshev-filtered subspace
// iteration. A block of vectors is run through a polynomial of the matrix that favors its low
// eigenvalues, and then the best answers within the block are picked out. Working on a whole block
// is what finds every one of several patterns that share a pitch.
import math
import parallel
import random
import ./algebra { add_multiple, length }
import ./jacobi { Eigenpair }

// A matrix's eigenvalues have to be positive, and below this.
const ceiling = 8.1

// What rounding alone may leave in a residual, and so in an eigenvalue.
pub const rounding_error = 1e-13

const tolerance = 1e-8

// Stand-ins only move sand, and each makes up for some of the error in the last.
const stand_in_tolerance = 1e-4

// A round may favor one direction over another by this much, and still leave ten digits of both.
const max_gain = 1e6
const max_degree = 4096

// Slow progress means that the block ends inside a cluster of eigenvalues, so it's then widened.
const rounds_per_widening = 20

// Symmetry ties only a few eigenvalues, but a long strip has hundreds that are each near the last.
const max_extra_pairs = 5

// One row of a matrix. An entry that isn't needed has the value 0.
pub data Row { diagonal: F64, columns: [u32; 4], values: [F64; 4] }

inline fn Row.times(self, index: Size, vector: [F64]) -> F64 {
  var total = @diagonal * vector[index]
  for k in 0..4 { total += @values[k] * vector[Int(@columns[k])] }
  total
}

// Returns the `count` lowest pairs, from the lowest upward. It goes on for a few more while each
// value is under `margin` times the one before.
pub fn lowest(matrix: [Row], count: Int, margin: F64 = 1.0) -> List<Eigenpair> {
  require 1 <= count <= matrix.size

  var rng = random.new(1), block = List<List<F64>>(), round = 0, degree = 4
  loop {
    // At worst the block grows to span everything, and then its answers are exact.
    if round % rounds_per_widening == 0 {
      wider = min(max(block.size, count) * 5 / 4 + 8, matrix.size)
      while block.size < wider {
        block.push(List.filled_by(matrix.size, _ => rng.float() - 0.5))
      }
    }

    var pairs = best_pairs_within(matrix, block)
    wanted = end_of_cluster(pairs, count, margin)
    if pairs[..wanted].all(pair => has_converged(matrix, pair)) {
      pairs.truncate(wanted)
      return pairs
    }

    cutoff = pairs[pairs.size - 1].value
    degree = next_degree(degree, pairs[0].value, cutoff)
    block = parallel.map(pairs, pair => filtered(matrix, pair.vector, cutoff, degree))
    round += 1
  }
}

// A few pairs that together answer a force as all the pairs above the `known` vectors would.
// They're the best mixes of what's left of the force, bent by the matrix once, twice and so on
// (Lanczos). The known vectors have a length of 1.
pub fn stand_ins(matrix: [Row], known: [List<F64>], force: [F64], count: Int) -> List<Eigenpair> {
  var block = List<List<F64>>(), latest = new_part(force, known, []) else return []
  while block.size < count and new_part(divide(matrix, latest), known, block) is some(next) {
    block.push(next)
    latest = next
  }

  best_pairs_within(matrix, block)
}

// The direction of what the other vectors don't account for, unless that's only rounding.
fn new_part(vector: [F64], known: [List<F64>], block: [List<F64>]) -> List<F64>? {
  var part = copy vector

  // A second pass removes what rounding left in the first.
  for units in [known, block, known, block] {
    for unit in units { add_multiple(edit part, -math.dot(unit, part), unit) }
  }

  left = length(part)
  if left > rounding_error * length(vector) { part.map(value => value / left) } else { none }
}

// The vector that the matrix turns into `product`, by conjugate gradients. Scaling each row by its
// diagonal keeps a heavy weight from slowing them.
fn divide(matrix: [Row], product: [F64]) -> List<F64> {
  scales = matrix.map(row => 1.0 / row.diagonal)
  var vector = List.filled(matrix.size, 0.0), change = copy vector, residual = copy product
  var scaled = List.filled_by(matrix.size, i => scales[i] * residual[i]), heading = copy scaled
  var error = math.dot(residual, scaled)
  good_enough = stand_in_tolerance.powi(2) * error
  while error > good_enough {
    for i, row in matrix { change[i] = row.times(i, heading) }
    step = error / math.dot(heading, change)
    for i in 0..matrix.size {
      vector[i] += step * heading[i]
      residual[i] -= step * change[i]
      scaled[i] = scales[i] * residual[i]
    }

    last_error = replace(edit error, math.dot(residual, scaled))
    kept = error / last_error
    for i in 0..matrix.size { heading[i] = scaled[i] + kept * heading[i] }
  }

  vector
}

fn end_of_cluster(pairs: [Eigenpair], count: Int, margin: F64) -> Int {
  limit = min(count + max_extra_pairs, pairs.size)
  var end = count
  while end < limit and pairs[end].value < margin * pairs[end - 1].value { end += 1 }
  end
}

// The lowest eigenvalue is at most this, whatever the guess at its vector (Rayleigh's quotient).
pub fn lowest_at_most(matrix: [Row], guess: [F64]) -> F64 {
  math.dot(guess, multiply(matrix, guess)) / math.dot(guess, guess)
}

pub fn multiply(matrix: [Row], vector: [F64]) -> List<F64> {
  List.filled_by(matrix.size, i => matrix[i].times(i, vector))
}

fn has_converged(matrix: [Row], pair: Eigenpair) -> Bool {
  var residual = multiply(matrix, pair.vector)
  add_multiple(edit residual, -pair.value, pair.vector)
  length(residual) <= tolerance * pair.value + rounding_error
}

// Early estimates of the lowest eigenvalue are far too high, so the degree at most doubles.
fn next_degree(degree: Int, low: F64, cutoff: F64) -> Int {
  log_gain_per_degree = (1.0 + 2.0 * (cutoff - low) / (ceiling - cutoff)).acosh()
  (max_gain.ln() / log_gain_per_degree).to_int_clamped(1, min(2 * degree, max_degree))
}

// Applies the Chebyshev polynomial that stays within 1 from the cutoff to the ceiling, and grows as
// fast as any can below the cutoff.
fn filtered(matrix: [Row], vector: [F64], cutoff: F64, degree: Int) -> List<F64> {
  (center, radius) = ((ceiling + cutoff) / 2.0, (ceiling - cutoff) / 2.0)
  var previous = List.filled(vector.size, 0.0), current = copy vector
  for step in 0..degree {
    factor = (if step == 0 { 1.0 } else { 2.0 }) / radius
    for i, row in matrix {
      previous[i] = factor * (center * current[i] - row.times(i, current)) - previous[i]
    }

    swap(edit previous, edit current)
  }

  current
}

// The Rayleigh-Ritz step: solves the problem exactly among the combinations of the block's vectors.
fn best_pairs_within(matrix: [Row], take block: List<List<F64>>) -> List<Eigenpair> {
  // The vectors may be nearly parallel, and a second pass removes what rounding left in the first.
  for _ in 0..2 { orthonormalize(edit block) }
  lower_half = parallel.filled_by(block.size, i => {
    product = multiply(matrix, block[i])
    block[..=i].map(vector => math.dot(vector, product))
  })

  projected = List.filled_by(block.size, i => {
    List.filled_by(block.size, j => lower_half[max(i, j)][min(i, j)])
  })

  parallel.map(jacobi.eigenpairs(projected), pair => {
    var vector = List.filled(matrix.size, 0.0)
    for i, share in pair.vector { add_multiple(edit vector, share, block[i]) }
    Eigenpair { value: pair.value, vector }
  })
}

fn orthonormalize(edit block: [List<F64>]) {
  for i in 0..block.size {
    scale = 1.0 / length(block[i])
    if not scale.is_finite() or scale == 0.0 { panic("the solver lost one of its vectors") }
    for edit value in block[i] { value *= scale }
    remove_component(block[i], edit block[i + 1..])
  }
}

fn remove_component(unit: [F64], edit vectors: [List<F64>]) {
  vectors.parallel_each(
    (_, edit vector) => add_multiple(edit vector, -math.dot(unit, vector), unit)
  )
}
