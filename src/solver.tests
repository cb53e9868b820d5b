import math { pi }

// `copies` separate strings of beads, each tied down at both ends.
fn strings(copies: Int, beads: Int) -> List<Row> {
  List.filled_by(copies * beads, i => {
    (has_left, has_right) = (i % beads > 0, i % beads < beads - 1)
    Row {
      diagonal: 2.0,
      columns: [u32(i - Int(has_left)), u32(i + Int(has_right)), 0, 0],
      values: [-F64(Int(has_left)), -F64(Int(has_right)), 0.0, 0.0],
    }
  })
}

fn expect_string_pitches(copies: Int, beads: Int, count: Int) {
  pairs = lowest(strings(copies, beads), count)
  expect pairs.size == count
  for i, pair in pairs {
    exact = 2.0 - 2.0 * (pi * F64(i / copies + 1) / F64(beads + 1)).cos()
    expect pair.value.is_near(exact, 1e-11)
    expect pairs[..i].all(earlier => math.dot(earlier.vector, pair.vector).abs() < 1e-10)
  }
}

test "a long string has its textbook eigenvalues" { expect_string_pitches(1, 400, 8) }

test "an eigenvalue is found as often as it occurs, even beyond the block's width" {
  expect_string_pitches(each(2, 3, 20), 20, 7)
}

test "a tiny matrix is solved whole" { expect_string_pitches(1, each(3, 4, 12), 3) }

test "a tight cluster that's wider than the block is pulled apart" {
  var matrix = strings(30, 10)
  for i, edit row in matrix { row.diagonal += 1e-6 * F64(i / 10) }
  for i, pair in lowest(matrix, 3) {
    expect pair.value.is_near(2.0 - 2.0 * (pi / 11.0).cos() + 1e-6 * F64(i), 1e-10)
  }
}

test "no guess puts the lowest eigenvalue too low" (guess: [i8; 6]) {
  if guess.all(value => value == 0) { return }
  expect lowest_at_most(strings(1, 6), guess.map(value => F64(value)))
    >= 2.0 - 2.0 * (pi / 7.0).cos() - 1e-12
}
