fn sample_of(misses: [F64]) -> Sample { Sample { misses, misfit: length(misses) } }

fn up_to(high: Int) -> Span { Span { low: 1, high } }

expect corners([up_to(5), up_to(1), Span { low: 7, high: 8 }])
  == [[1, 1, 7], [1, 1, 8], [5, 1, 7], [5, 1, 8]]

test "a span with an amount inside is cut inside" (low: u32, width: u8) {
  span = Span { low: Int(low) + 1, high: Int(low) + 3 + width }
  expect span.low < span.part_way(0.5) < span.high
  expect span.part_way(0.0) == span.low and span.part_way(1.0) == span.high
}

test "no mean of the points is shorter than their nearest mix" (
  points: [[i8; 3]; 4],
  shares: [u8; 4],
) {
  floats = points.map(point => point.map(part => F64(part)))
  var mean = List.filled(3, 0.0)
  total = shares.sum(share => F64(share) + 1e-3)
  for i, point in floats {
    add_multiple(edit mean, (F64(shares[i]) + 1e-3) / total, point)
  }

  expect nearest_mix(floats) <= length(mean) + 1e-9
}

expect nearest_mix([[-40.0, 3.0], [9.0, 3.0], [0.0, 8.0]]).is_near(3.0, 1e-9)

type Target = Int where 1 <= it <= 3000

// The second miss is zero about every 300 steps, and the first is slight.
test "the deepest of many dips is found" (target: Target) {
  found = explore([up_to(3000)], amounts => {
    away = F64(amounts[0] - target)
    sample_of([away / 100.0, 50.0 * (away / 100.0).sin()])
  })

  expect found == [target]
}

test "the lowest place in a narrow, slanted valley is found" (target: [Target; 3]) {
  found = explore([up_to(3000), up_to(3000), up_to(3000)], amounts => {
    [x, y, z] = [0, 1, 2].map(i => F64(amounts[i] - target[i]))[..] else panic("there are three")
    sample_of([x + 0.7 * y + 0.4 * z, 0.05 * (y - x), 0.02 * z])
  })

  expect found == target[..]
}

test "of amounts that tie, the least paste is taken" {
  spans = [Span { low: 3, high: 100_000_000 }, up_to(90)]
  expect explore(spans, amounts => only_the_second_matters(amounts)) == [3, 40]
  expect descend(spans, [99_000_000, 7], amounts => only_the_second_matters(amounts)) == [3, 40]
}

// The first paste adds only rounding errors.
fn only_the_second_matters(amounts: [Int]) -> Sample {
  sample_of([F64(amounts[1] - 40), 9.0 + 1e-11 * F64(amounts[0]).sin()])
}

test "a descent ends in its spans, where no step does better" (
  heights: [[u8; 6]; 6],
  x: u8,
  y: u8,
) {
  (spans, start) = ([up_to(6), up_to(6)], [Int(x % 6) + 1, Int(y % 6) + 1])
  found =
    descend(spans, start, amounts => sample_of([F64(heights[amounts[0] - 1][amounts[1] - 1])]))
  (row, column) = (found[0] - 1, found[1] - 1)
  expect heights[row][column] <= heights[start[0] - 1][start[1] - 1]
  for (down, across) in [(-1, 0), (1, 0), (0, -1), (0, 1)] {
    other = heights.get(row + down)?.get(column + across) else continue
    expect if down + across < 0 {
      other > heights[row][column]
    } else {
      other >= heights[row][column]
    }
  }
}

// Like three pitches under three layers of paste that nearly stand in for each other.
fn cents_flat(amounts: [Int]) -> List<F64> {
  [[1.0, 1.5, 2.0], [0.9, 1.3, 1.7], [0.7, 1.03, 1.3]].map(shares => {
    600.0 * (1.0 + math.dot(shares, amounts.map(steps => F64(steps))) / 3000.0).log2()
  })
}

test "a long, bent valley with an almost level floor is followed down before the samples run out" {
  target = each([921, 188, 1164], [2812, 1285, 1076])
  found = explore([up_to(20_000), up_to(20_000), up_to(20_000)], amounts => {
    var misses = cents_flat(amounts)
    add_multiple(edit misses, -1.0, cents_flat(target))
    sample_of(misses)
  })

  expect found == target[..]
}

type Millions = Int where 1 <= it <= 99
type Tenths = Int where 5 <= it <= 20

// The misfit changes 1,000 times as fast across the valley as along it, so steps of one paste at a
// time would take millions of samples to get down.
test "a descent soon gets down a narrow valley, whichever way it slants" (
  start: [Millions; 3],
  target: [Millions; 3],
  slant: [Tenths; 2],
) {
  spans = [up_to(100_000_000), up_to(100_000_000), up_to(100_000_000)]
  found = descend(spans, start.map(part => part * 1_000_000), amounts => {
    [x, y, z] =
      [0, 1, 2].map(i => F64(amounts[i]) / 1e6 - F64(target[i]))[..] else panic("there are three")
    sample_of([1000.0 * x + 100.0 * (F64(slant[0]) * y + F64(slant[1]) * z), y, z])
  })

  // It may end wherever no single step gains. That's within 3 million steps for the last two
  // pastes, and the first makes up for them.
  [x, y, z] =
    [0, 1, 2].map(i => F64(found[i]) / 1e6 - F64(target[i]))[..] else panic("there are three")
  expect y.abs() <= 3.0 and z.abs() <= 3.0
  expect (x + (F64(slant[0]) * y + F64(slant[1]) * z) / 10.0).is_near(0.0, 1e-5)
}
