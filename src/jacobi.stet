// All the eigenpairs of a small symmetric matrix, by Jacobi's rotations.

// `vector` has a length of 1.
pub data Eigenpair { value: F64, vector: List<F64> }

// Takes the matrix by rows, and returns the pairs from the lowest value upward.
pub fn eigenpairs(take matrix: List<List<F64>>) -> List<Eigenpair> {
  require matrix.all(row => row.size == matrix.size)

  size = matrix.size
  var vectors = List.filled_by(size, i => List.filled_by(size, j => if i == j { 1.0 } else { 0.0 }))
  var is_diagonal = false
  while not is_diagonal {
    is_diagonal = true
    for p in 0..size {
      for q in p + 1..size {
        // Judging an entry by its own two diagonal entries keeps tiny eigenvalues accurate.
        negligible = F64.epsilon() * (matrix[p][p] * matrix[q][q]).abs().sqrt()
        if matrix[p][q].abs() > negligible {
          clear_entry(edit matrix, edit vectors, p, q)
          is_diagonal = false
        }
      }
    }
  }

  List
    .filled_by(size, i => Eigenpair { value: matrix[i][i], vector: vectors[i] })
    .sorted_by(pair => pair.value)
}

// Rotates axes p and q by the angle that makes the matrix's entry for them zero.
fn clear_entry(edit matrix: [List<F64>], edit vectors: [List<F64>], p: Size, q: Size) {
  (at_p, at_q, entry) = (matrix[p][p], matrix[q][q], matrix[p][q])
  cotangent_of_double = (at_q - at_p) / (2.0 * entry)
  tangent =
    1.0.copysign(cotangent_of_double) / (cotangent_of_double.abs() + cotangent_of_double.hypot(1.0))
  cos = 1.0 / tangent.hypot(1.0)
  sin = tangent * cos

  vectors.edit_two(p, q, (edit a, edit b) => rotate(edit a, edit b, cos, sin))
  matrix.edit_two(p, q, (edit a, edit b) => rotate(edit a, edit b, cos, sin))
  (matrix[p][p], matrix[p][q]) = (at_p - tangent * entry, 0.0)
  (matrix[q][p], matrix[q][q]) = (0.0, at_q + tangent * entry)
  for i in 0..matrix.size { (matrix[i][p], matrix[i][q]) = (matrix[p][i], matrix[q][i]) }
}

// Turns two vectors together, in the plane that they span.
pub fn rotate(edit a: [F64], edit b: [F64], cos: F64, sin: F64) {
  require a.size == b.size

  for i in 0..a.size {
    (a[i], b[i]) = (cos * a[i] - sin * b[i], sin * a[i] + cos * b[i])
  }
}
