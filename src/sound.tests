import codec
import math { pi }
import ./fixtures { solve }

fn tone(hertz: F64, at_drive: F64) -> Pattern {
  Pattern { hertz, at_drive, shape: [], moving_mass: 1.0 }
}

test "a tap rings at its pattern's pitch, and dies away" {
  samples = tap([tone(220.25, 0.5)])
  expect (List.filled_by(sample_rate, i => i)).count(i => samples[i] >= 0 and samples[i + 1] < 0)
    == 220
  expect samples.max() == loudest_sample
  expect samples[0] == 0 and samples.last_items(100).all(sample => sample == 0)
}

test "a pattern that's still at the spot, or too high to record, isn't heard" {
  unheard = each(tone(300.0, 0.009), tone(30_000.0, 1.0))
  expect tap([tone(220.0, 0.5), unheard]) == tap([tone(220.0, 0.5)])
  expect tap([unheard]) fails Silent {}
}

// How strongly a pitch sounds in the tenth of a second from `start`, by a windowed Fourier sum.
fn loudness(samples: [i16], hertz: F64, start: Int = 0) -> F64 {
  var cosines = 0.0, sines = 0.0
  for i, sample in samples[start..start + 4410] {
    windowed = F64(sample) * (pi * F64(i) / 4410.0).sin().powi(2)
    cosines += windowed * (tau * hertz * F64(i) / 44_100.0).cos()
    sines += windowed * (tau * hertz * F64(i) / 44_100.0).sin()
  }

  cosines.hypot(sines)
}

// The same at the moment of the tap, as a multiple of the lowest pattern's. With a loss factor of
// 0.004, a pattern has faded by this much in the middle of that tenth of a second.
fn first_loudness(patterns: [Pattern]) -> List<F64> {
  samples = tap(patterns)
  levels = patterns.map(pattern => {
    loudness(samples, pattern.hertz) / (-0.004 * pi * pattern.hertz * 0.05).exp()
  })

  levels.map(level => level / levels[0])
}

test "a pattern is as loud as the square of its motion at the spot, over the mass that it moves" {
  heavy = Pattern { ..tone(500.0, 1.0), moving_mass: 5.0 }
  levels = first_loudness([tone(200.0, 1.0), tone(300.0, -0.5), tone(400.0, 0.1), heavy])
  for i, expected in [1.0, 0.25, 0.01, 0.2] { expect (levels[i] / expected).is_near(1.0, 0.02) }
}

// A rectangle's patterns all move the same mass.
test "a tap on a rectangle has the textbook's mix of pitches" {
  levels = first_loudness(solve("rectangle 400 270; drive 40 90", 3, 1000).patterns)
  at_spot = [(1.0, 1.0), (2.0, 1.0), (1.0, 2.0)].map(
    ((across, up)) => (across * pi * 0.6).sin() * (up * pi * 225.0 / 270.0).sin()
  )
  for i, motion in at_spot {
    expect (levels[i] / (motion / at_spot[0]).powi(2)).is_near(1.0, 0.02)
  }
}

// On this grid, the 12th pattern is mixed with the 13th, which is of rings.
test "a tap in the middle of a round drum sounds its rings alone" {
  patterns = solve("circle 400; weight 0 0 21 214; drive 0 0", 15, 1000).patterns
  expect tap(patterns) == tap([0, 5, 12].map(i => patterns[i]))
}

test "a higher pitch fades sooner, by a loss factor of 0.004" {
  hertz = each(200.0, 700.0)
  samples = tap([tone(200.0, 1.0), tone(700.0, 1.0)])
  left_after_a_fifth = loudness(samples, hertz, 8820) / loudness(samples, hertz)
  expect left_after_a_fifth.is_near((-0.004 * pi * hertz * 0.2).exp(), 0.002)
}

test "the limit of what can be recorded is 22,050 Hz" {
  expect tap([tone(22_049.0, 1.0)]) succeeds
  expect tap([tone(22_050.0, 1.0)]) fails Silent {}
}

expect codec.hex(encode([1, -2]))
  == "524946462800000057415645666d7420100000000100010044ac000088580100"
    + "020010006461746104000000"
    + "0100feff"
