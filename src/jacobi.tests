import math

expect eigenpairs([[2.0, 1.0], [1.0, 2.0]]).map(pair => pair.value) == [1.0, 3.0]
expect eigenpairs([]).is_empty()

test "the pairs are in order, at right angles, and satisfy the matrix" (entries: [[i8; 5]; 5]) {
  matrix = List.filled_by(5, i => List.filled_by(5, j => F64(entries[min(i, j)][max(i, j)])))
  pairs = eigenpairs(matrix)
  expect pairs.size == 5
  for i, pair in pairs {
    for row in 0..5 {
      expect math.dot(matrix[row], pair.vector).is_near(pair.value * pair.vector[row], 1e-10)
    }

    expect math.dot(pair.vector, pair.vector).is_near(1.0, 1e-12)
    for earlier in pairs[..i] {
      expect earlier.value <= pair.value and math.dot(earlier.vector, pair.vector).abs() < 1e-12
    }
  }
}
