import ./fixtures { aims_of }

expect Aim.read(each("", "1", "1=", "=A3", "0=A3", "-1=A3", "1.0=A3", "1=a3", "1=0", "1=2=3"))
  is none

test "a miss is in cents, and positive if the drum is sharp" {
  (word, cents) =
    each(("1=A3", 0), ("1=G#3", 100), ("2=880Hz", -1200), ("2=1.5x", 498), ("3=3x", 0))
  expect aims_of(word)[0].rounded_miss([220.0, 440.0, 660.0]) == cents
}

test "the wildest aims have a miss too" {
  aim = aims_of("2={each("5e-324", "1.7e308")}{each("", "x")}")[0]
  expect 1e6 < aim.miss([220.0, 440.0]).abs() < 1.4e6
}

test "an aim is met if its rounded miss is 5 or less, unless its waves are too short" {
  (miss, cents, verdict) = each((0.0, 0, Verdict.met), (5.49, 5, :met), (5.51, 6, :missed))
  (sign, (steps, is_short)) = (each(1, -1), each((18.0, false), (17.99, true), (5.0, true)))
  outcome = aims_of("1=A4")[0].outcome([440.0 * (F64(sign) * miss / 1200.0).exp2()], steps)
  expect outcome.cents == sign * cents
  expect outcome.verdict == if is_short { :unsure } else { verdict }
}
