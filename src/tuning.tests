import parallel
import ./fixtures { aims_of, drum_of, solve }

// The sum of the squared misses, in cents, worked out without `Aim.miss`.
fn squared_misses(pitches: [F64], aims: [Aim]) -> F64 {
  aims.sum(
    aim => (1200.0 * (pitches[aim.number - 1] / aim.pitch.in_hertz(pitches[0])).log2()).powi(2)
  )
}

fn pitches_of(lines: Str) -> List<F64> {
  solve(lines, 4, 300).patterns.map(pattern => pattern.hertz)
}

// So slack a skin has big steps, where the nearest whole tension isn't always the best.
test "no other tension does better, even if the aims are out of reach" {
  drum = "ellipse 400 280; drive 130 -50; skin 1; tension"
  aims = aims_of(each("1=A0", "1=99.5", "1=C4", "3=A4 1=F3 2=1.5x", "4=C#5 2=B3", "2=B9"))
  best = List
    .filled_by(19, i => i + 2)
    .min_by(tension => squared_misses(pitches_of("{drum} {tension}"), aims))
  expect tune(drum_of("{drum} 1.5..20"), aims, 4, 300).tension.to_int() == best
}

test "the wildest aims take the tension to an end of its range" {
  (aim, tension) = each(("1=5e-324", 1.0), ("1=1.7e308", 1e6))
  expect tune(drum_of("circle 356; drive 0 0; tension 0..1e6"), aims_of(aim), 1, 200).tension
    == tension
}

fn hundredths(steps: Int) -> Text { (F64(steps) / 100.0).to_fixed(2) }

// Tries every choice of up to `most` hundredths of a gram for each weight, with every tension from
// 100 to 160. The file for each choice is written out and solved, with no model and no search.
fn expect_the_best_of_all(bare: Str, places: [(Int, Int, Int)], most: Int, words: Str) {
  (skin, aims) = ("{bare}; drive 0 0", aims_of(words))
  choices = List.filled_by(most.pow(places.size), n => {
    List.filled_by(places.size, i => hundredths(n / most.pow(i) % most + 1))
  })

  sums = parallel.map(choices, grams => {
    pitches = pitches_of("{skin}; tension 100{weight_lines(places, grams)}")
    List.filled_by(61, more => {
      squared_misses(pitches.map(hertz => hertz * (1.0 + F64(more) / 100.0).sqrt()), aims)
    })
  })

  ranges = places.map(_ => "0..{hundredths(most)}")
  tuned = tune(drum_of("{skin}; tension 100..160{weight_lines(places, ranges)}"), aims, 4, 300)
  found =
    choices.find(tuned.weights.map(weight => weight.grams.to_fixed(2))) else panic("it's a choice")
  least = sums.flat_map(row => row).min() else panic("there are choices")
  expect sums[found][(tuned.tension.to_int() else panic("it's whole")) - 100].is_near(least, 1e-6)
}

fn weight_lines(places: [(Int, Int, Int)], grams: [Text]) -> Text {
  List
    .filled_by(places.size, i => "; weight {places[i].0} {places[i].1} {grams[i]} {places[i].2}")
    .join("")
}

// The second ratio falls from 1.59 to 1.49, and then rises to 2.2, so some of these dip twice.
test "one weight gets the best choice of all" {
  aims = "1={each("C3", "E3")} {each("2=1.5x", "2=1.56x", "4=2.15x", "3=E4")}"
  expect_the_best_of_all("circle 356; skin 20", [(90, 0, 60)], 100, aims)
}

test "two weights get the best choice of all" {
  aims = each("1=G4 2=1.6x 3=2x", "2=D5 3=F5 4=A5", "1=300 2=1.3x 4=2.6x 3=700")
  expect_the_best_of_all("ellipse 400 280; skin 2", [(0, 0, 120), (110, 30, 50)], 16, aims)
}

test "three weights get the best choice of all" {
  aims = each("1=G4 2=1.6x 3=2x 4=2.4x", "1=400 2=D5 3=F5 4=A5")
  expect_the_best_of_all(
    "rectangle 400 300; skin 2",
    [(0, 0, 200), (110, 30, 50), (-90, 70, 80)],
    7,
    aims,
  )
}

// The neck between the two halves is too thin for the grid. Patterns 1 and 2 are the larger half's,
// until the smaller has nearly 2 g on it.
test "paste that makes no difference is kept to the least" {
  halves = "corner -300 -150; corner -20 -150; corner -20 20; corner 20 20; corner 20 -60; corner 140 -60; "
    + "corner 140 60; corner 20 60; corner 20 20.1; corner -20 20.1; corner -20 150; corner -300 150"
  drum = drum_of("{halves}; drive -99 0; tension 1000..5000; weight 80 0 0.05..1 60")
  tuned = tune(drum, aims_of("1=C4 2={each("G4", "1.5x")}"), 2, 500)
  expect tuned.weights[0].grams == 0.05
}

test "a range with one choice in it gets that choice" {
  drum =
    drum_of("circle 356; drive 0 0; tension 2000..2000; weight 0 0 0..0.01; weight 0 0 3..3 90")
  tuned = tune(drum, aims_of("1=A3 2=2x 3=A4"), 3, 300)
  expect tuned.ranges().map(range => tuned.chosen_line(range))
    == ["tension 2000", "weight 0 0 0.01", "weight 0 0 3.00 90"]
}

type Percent = Int where 20 <= it <= 100
type Hertz = Int where 100 <= it <= 600

// This is README.md's promise.
test "no other tension does better, nor one step of one weight with the tension chosen again" (
  x: i8,
  width: Percent,
  most: Percent,
  targets: [Hertz; 3],
) {
  (skin, places) = ("ellipse 500 300; drive 0 0", [(0, 0, 2 * width), (Int(x), 40, width)])
  aims = aims_of("1={targets[0]} 2={targets[1]} 3={F64(targets[2]) / 200.0}x")
  ranges = weight_lines(places, ["0..{most}", "1..4"])
  tuned = tune(drum_of("{skin}; tension 2000..4000{ranges}"), aims, 3, 300)
  [first, second] = tuned.paste_ranges().map(range => range.chosen)[..] else panic("there are two")
  chosen = weight_lines(places, [hundredths(first), hundredths(second)])
  sum = squared_misses(pitches_of("{skin}; tension {tuned.tension}{chosen}"), aims)
  for (a, b) in [(0, 0), (1, 0), (-1, 0), (0, 1), (0, -1)] {
    if not (1 <= first + a <= 100 * most and 100 <= second + b <= 400) { continue }
    other = weight_lines(places, [hundredths(first + a), hundredths(second + b)])
    pitches = pitches_of("{skin}; tension 2000{other}")
    for tension in 2000..=4000 {
      scaled = pitches.map(hertz => hertz * (F64(tension) / 2000.0).sqrt())
      expect sum.sqrt() <= squared_misses(scaled, aims).sqrt() + 2e-9
    }
  }
}
