import ./fixtures { aims_of, drum_of, solve }

// The sum of the squared misses, from the ticket's words.
fn squared_misses(pitches: [F64], aims: [Aim]) -> F64 {
  aims.sum(
    aim => (1200.0 * (pitches[aim.number - 1] / aim.pitch.in_hertz(pitches[0])).log2()).powi(2)
  )
}

fn pitches_of(lines: Str) -> List<F64> {
  solve(lines, 4, 300).patterns.map(pattern => pattern.hertz)
}

// So slack a skin has big steps, where the nearest whole tension isn't always the best.
test "no other tension does better, even if the aims are out of reach" {
  drum = "ellipse 400 280; drive 130 -50; skin 1; tension"
  aims = aims_of(each("1=A0", "1=99.5", "1=C4", "3=A4 1=F3 2=1.5x", "4=C#5 2=B3", "2=B9"))
  best = List
    .filled_by(19, i => i + 2)
    .min_by(tension => squared_misses(pitches_of("{drum} {tension}"), aims))
  expect tune(drum_of("{drum} 1.5..20"), aims, 4, 300).tension.to_int() == best
}

test "the wildest aims take the tension to an end of its range" {
  (aim, tension) = each(("1=5e-324", 1.0), ("1=1.7e308", 1e6))
  expect tune(drum_of("circle 356; drive 0 0; tension 0..1e6"), aims_of(aim), 1, 200).tension
    == tension
}
