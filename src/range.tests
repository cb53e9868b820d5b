fn read(measure: Measure, word: Str) -> Range? {
  match measure {
    :tension => Range.read(1, measure, ["tension", word])
    :grams => Range.read(1, measure, ["weight", "0", "0", word])
  }
}

fn choices(measure: Measure, word: Str) -> (Int, Int)? {
  read(measure, word).map(range => (range.low, range.high))
}

expect choices(:tension, "2000..6000") == (2000, 6000)
expect choices(:tension, "-0..1e6") == (1, 1_000_000)
expect choices(:tension, "9.2..10.9") == (10, 10)
expect choices(:grams, "0..5") == (1, 500)
expect choices(:grams, ".07..0.29") == (7, 29)
expect choices(:grams, each("5", "..", "1..", "..5", "0...5", "1..2..3", "1..inf", "a..b")) is none
expect read(:grams, each("0..0", "0..0.009", "5..2", "0.011..0.019")) fails Mistake { .. }
expect read(:grams, each("-0.001..5", "1..1000000.001", "2e6..5", "1..-1")) fails Mistake { .. }

type Thousandths = Int where 0 <= it <= 1_000_000_000

fn decimals(n: Int) -> Text { "{n / 1000}.{(n % 1000).zero_pad(3)}" }

test "the choices are all the steps between the ends, and with them, but never zero" (
  from: Thousandths,
  width: u16,
) {
  (measure, step) = each((Measure.tension, 1000), (Measure.grams, 10))
  to = min(from + width, 1_000_000_000)
  (low, high) = (max(from.ceil_div(step), 1), to / step)
  found = choices(measure, "{decimals(from)}..{decimals(to)}") catch _ { none }
  expect found == if low <= high { (low, high) } else { none }
}

fn expect_to_read_back(measure: Measure, steps: Int) {
  range = (read(measure, "0..1e6") else panic("it's a range")).at(steps)
  expect range.chosen_word().to_float() == F64(range.amount())
}

type Hundredths = Int where 1 <= it <= 100_000_000

test "a choice reads back as the very amount that was chosen" (steps: Hundredths) {
  expect_to_read_back(:grams, steps)
  expect_to_read_back(:tension, steps.ceil_div(100))
}

test "every choice up to 100 g reads back" {
  for steps in 1..=10_000 { expect_to_read_back(:grams, steps) }
}
