import ./fixtures { drum_of, true_pitches_below }

fn named(fractions: [F64]) -> Text {
  strongest(List.filled_by(fractions.size, i => Share { number: i + 1, fraction: fractions[i] }))
}

expect named([0.4, 0.3, 0.2, 0.1]) == "1 (40%), 2 (30%), 3 (20%)"
expect named([0.98, 0.011, 0.009]) == "1 (98%), 2 (1%)"

test "whatever the weight, a pitch that's listed with no warning is within 3% of the true one" {
  (grams, width) = (each(0.1, 0.5, 2.0, 10.0, 100.0), each(0.1, 3.0, 12.0, 25.0, 50.0, 120.0))
  study = Study(drum_of("circle 400; drive 90 0; weight 0 0 {grams} {width}"), 6, 800, [])
  first_rough = text(study).cut_text("Patterns from ").1?.cut(' ').0.to_int() else 7
  for entry in study.entries[..first_rough - 1] {
    expect true_pitches_below(entry.hertz * 0.97, grams, width) < entry.number
    expect true_pitches_below(entry.hertz * 1.03, grams, width) >= entry.number
  }

  // A thin layer of paste needs no warning.
  if grams / width.powi(2) < 0.0005 { expect first_rough == 7 }
}

fn warning_for(lines: Str) -> Text { warning(Study(drum_of(lines), 4, 400, []).entries) else "" }

test "weights that are piled up count together, and those that are apart don't" {
  drum = "circle 400; drive 90 0; weight 0 0 8 100"
  expect warning_for("{drum}; weight 120 0 8 100") == ""
  expect warning_for("{drum}; weight 10 0 8 100; weight 0 10 8 100")
    .starts_with("Patterns from 2 up ")
}

// With one row of points, its lowest pitch comes out 10% flat.
expect warning_for("rectangle 900 10; drive 0 0").starts_with("Patterns from 1 up ")
