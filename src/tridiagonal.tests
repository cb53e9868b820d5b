import ./jacobi

fn expect_what_jacobi_finds(size: Int, entry: fn(Int, Int) -> F64) {
  whole = List.filled_by(size, i => List.filled_by(size, j => entry(max(i, j), min(i, j))))
  reduced = Tridiagonal(List.filled_by(size, i => copy whole[i][..=i]))
  for rank, pair in jacobi.eigenpairs(whole).reversed() {
    expect (reduced.from_the_top(rank) / pair.value).is_near(1.0, 1e-12)
  }
}

// So heavy a diagonal keeps every eigenvalue above zero.
test "any matrix has the eigenvalues that Jacobi's rotations find" (entries: [[i8; 7]; 7]) {
  expect_what_jacobi_finds(
    each(1, 2, 7),
    (i, j) => F64(entries[i][j]) + if i == j { 1000.0 } else { 0.0 },
  )
}

test "an eigenvalue is found as often as it occurs" {
  off_diagonal = each(0.0, 1.0, 1e-170)
  expect_what_jacobi_finds(6, (i, j) => if i == j { 2.0 } else { off_diagonal })
}
