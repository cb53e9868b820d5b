fn named(fractions: [F64]) -> Text {
  strongest(List.filled_by(fractions.size, i => Share { number: i + 1, fraction: fractions[i] }))
}

expect named([0.4, 0.3, 0.2, 0.1]) == "1 (40%), 2 (30%), 3 (20%)"
expect named([0.98, 0.011, 0.009]) == "1 (98%), 2 (1%)"
