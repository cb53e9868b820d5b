// Symmetric tridiagonal matrices: their eigenvalues, their eigenvectors, and solving equations with
// them. For a few of a matrix's eigenvalues, this is many times quicker than Jacobi's rotations.
import math
import ./algebra { add_multiple }

// A matrix that's zero but for its diagonal and the entries next to it. `beside[i]` links row i to
// the one before.
pub data Tridiagonal { diagonal: List<F64>, beside: List<F64> }

// Takes the lower half of a matrix by rows, and keeps its eigenvalues (Householder's reflections).
pub fn Tridiagonal.new(take rows: List<List<F64>>) -> Tridiagonal {
  var diagonal = List.filled(rows.size, 0.0), beside = copy diagonal
  while rows.pop() is some(row) {
    last = rows.size
    diagonal[last] = row[last]
    length = algebra.length(row[..last])
    if length == 0.0 { continue }

    // This mirror turns the rest of the row onto its last entry.
    beside[last] = -length.copysign(row[last - 1])
    var normal = row[..last].map(entry => entry / length)
    normal[last - 1] -= beside[last] / length
    reflect(edit rows, normal)
  }

  Tridiagonal { diagonal, beside }
}

fn reflect(edit rows: [List<F64>], normal: [F64]) {
  var change = List.filled(rows.size, 0.0)
  for i, row in rows {
    change[i] = math.dot(row, normal[..=i])
    add_multiple(edit change[..i], normal[i], row[..i])
  }

  scale = 2.0 / math.dot(normal, normal)
  for edit entry in change { entry *= scale }
  add_multiple(edit change, -scale / 2.0 * math.dot(normal, change), normal)
  for i, edit row in rows {
    add_multiple(edit row, -normal[i], change[..=i])
    add_multiple(edit row, -change[i], normal[..=i])
  }
}

// The eigenvalue that has `rank` others above it, by halving. It has to be above zero.
pub fn Tridiagonal.from_the_top(self, rank: Size) -> F64 {
  require rank < @diagonal.size

  // No eigenvalue is above the sum of the sizes of all the entries.
  var low = 0.0
  var high = @diagonal.sum(entry => entry.abs()) + 2.0 * @beside.sum(entry => entry.abs())
  loop {
    middle = (low + high) / 2.0
    if not (low < middle < high) { return high }
    if @count_above(middle) > rank { low = middle } else { high = middle }
  }
}

// Elimination meets a positive pivot for each eigenvalue above the value (Sturm).
fn Tridiagonal.count_above(self, value: F64) -> Int {
  var count = 0, pivot = 1.0
  for i, entry in @diagonal {
    pivot = entry - value - @beside[i] * @beside[i] / pivot
    if pivot == 0.0 { pivot = -F64.smallest_normal() }
    count += Int(pivot > 0.0)
  }

  count
}

// The eigenvector for one of its eigenvalues. Each solution for a value that's so near it leaves
// little of any other (inverse iteration).
pub fn Tridiagonal.vector_for(self, value: F64) -> List<F64> {
  shifted = Tridiagonal { ..self, diagonal: @diagonal.map(entry => entry - value * (1.0 - 1e-8)) }
  var vector = List.filled(@diagonal.size, 1.0)
  for _ in 0..3 { shifted.solve(edit vector) }
  vector
}

// Turns the right side into the solution.
pub fn Tridiagonal.solve(self, edit values: [F64]) {
  var pivots = copy @diagonal
  for i in 1..values.size {
    factor = @beside[i] / pivots[i - 1]
    pivots[i] -= factor * @beside[i]
    values[i] -= factor * values[i - 1]
  }

  for i in reverse 0..values.size {
    values[i] /= pivots[i]
    if i > 0 { values[i - 1] -= @beside[i] * values[i] }
  }
}
