import codec

fn tone(hertz: F64, at_drive: F64) -> Pattern {
  Pattern { hertz, at_drive, shape: [], moving_mass: 1.0 }
}

test "a tap rings at its pattern's pitch, and dies away" {
  samples = tap([tone(220.25, 0.5)])
  expect (List.filled_by(sample_rate, i => i)).count(i => samples[i] >= 0 and samples[i + 1] < 0)
    == 220
  expect samples.max() == loudest_sample
  expect samples[0] == 0 and samples.last_items(100).all(sample => sample == 0)
}

test "a pattern that's still at the spot, or too high to record, isn't heard" {
  unheard = each(tone(300.0, 0.009), tone(30_000.0, 1.0))
  expect tap([tone(220.0, 0.5), unheard]) == tap([tone(220.0, 0.5)])
  expect tap([unheard]) fails Silent {}
}

expect codec.hex(encode([1, -2]))
  == "524946462800000057415645666d7420100000000100010044ac000088580100"
    + "020010006461746104000000"
    + "0100feff"
