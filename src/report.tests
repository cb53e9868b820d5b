import ./fixtures { drum_of }

fn named(fractions: [F64]) -> Text {
  strongest(List.filled_by(fractions.size, i => Share { number: i + 1, fraction: fractions[i] }))
}

expect named([0.4, 0.3, 0.2, 0.1]) == "1 (40%), 2 (30%), 3 (20%)"
expect named([0.98, 0.011, 0.009]) == "1 (98%), 2 (1%)"

fn warning_for(lines: Str) -> Text { warning(Study(drum_of(lines), 4, 400, []).entries) else "" }

test "weights that are piled up count together, and those that are apart don't" {
  drum = "circle 400; drive 90 0; weight 0 0 8 100"
  expect warning_for("{drum}; weight 120 0 8 100") == ""
  expect warning_for("{drum}; weight 10 0 8 100; weight 0 10 8 100")
    .starts_with("Patterns from 2 up ")
}

// With one row of points, its lowest pitch comes out 10% flat.
expect warning_for("rectangle 900 10; drive 0 0").starts_with("Patterns from 1 up ")
