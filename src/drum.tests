import ./fixtures { mm, polygon }

test "a file gives the outline, the weights, the driving spot and the skin" {
  drum = parse("""
    # A triangle.
    corner 0 0
    corner 300 0   # The long side.
    corner 0 200.0

    weight 50 60 2.5
    weight 100 20 1 40
    drive\t70 30
    skin 400
    tension 2000
    """)
  expect drum.outline.edges == polygon([(0, 0), (300, 0), (0, 200)]).edges
  expect drum.weights == [
    Weight { center: mm(50, 60), grams: 2.5, width_mm: 25.0 },
    Weight { center: mm(100, 20), grams: 1.0, width_mm: 40.0 },
  ]
  expect (drum.drive, drum.density, drum.tension) == (mm(70, 30), 400.0, 2000.0)
}

test "a ready-made shape is centered on 0 0" {
  drum = parse("\u{feff}{each("ellipse", "rectangle")} 300 200\r\ndrive 0 0\r\n")
  expect (drum.outline.low, drum.outline.high) == (mm(-150, -100), mm(150, 100))
  expect (drum.density, drum.tension) == (260.0, 3000.0)
}

fn complaint(lines: Str) -> Text {
  _ = parse(lines.replace("; ", "\n")) catch e {
    return if e.line is some(line) { "{line}: {e.message}" } else { e.message }
  }

  "accepted"
}

expect complaint("square 5").starts_with("1: a line starts with one of: circle, ellipse, ")
expect complaint("circle 9; drive 1") == "2: expected drive X Y"
expect complaint("circle nan") == "1: expected circle DIAMETER"
expect complaint("circle -9") == "1: an amount has to be from 0.001 to 1,000,000"
expect complaint("weight 0 0 0") == "1: an amount has to be from 0.001 to 1,000,000"
expect complaint("corner 1e9 0") == "1: the drum has to lie within 100,000 mm of 0 0"
expect complaint("circle 9; circle 8") == "2: a drum has only one outline"
expect complaint("curve 1 1; circle 8") == "2: a drum has only one outline"
expect complaint("drive 0 0; drive 1 1") == "2: a drum has only one driving spot"
expect complaint("") == "the outline needs a shape, or at least three different points"

expect complaint("corner 0 0; corner 4 4; corner 4 0.5; corner 0 4")
  == "the outline touches or crosses itself near 4 0.5"

expect complaint("circle 9").starts_with("the driving spot is missing")
expect complaint("circle 100; drive 50 0") == "the driving spot isn't inside the outline"

expect complaint("circle 100; weight 40 0 1; drive 0 0")
  == "2: this weight, 25 mm wide, isn't all on the skin"

expect complaint("circle 100; weight 400 0 1; drive 0 0")
  == "2: this weight, 25 mm wide, isn't all on the skin"

expect complaint("circle 100; weight 40 0 1 15; drive 0 0") == "accepted"

test "a round drum with a centered drive is a circle with its drive and every weight at 0 0" {
  (lines, expected) = each(
    ("circle 90; drive 0 0", true),
    ("drive 0 0; weight 0 0 1; weight 0 0 2 60; circle 90", true),
    ("circle 90; drive 0.001 0", false),
    ("circle 90; drive 0 -0.001", false),
    ("circle 90; drive 0 0; weight 0 0 1; weight 0 0.001 1", false),
    ("circle 90; drive 9 0; weight 9 0 1", false),
    ("ellipse 90 90.0; drive 0 0", true),
    ("ellipse 90 90; drive 0 0.001", false),
    ("ellipse 90 89; drive 0 0", false),
    ("rectangle 90 90; drive 0 0", false),
  )
  expect fixtures.drum_of(lines).is_round_with_centered_drive() == expected
}

test "any numbers are accepted or refused without a panic" (lines: List<(Keyword, List<F64>)>) {
  words = lines.map(((keyword, numbers)) => "{keyword.name} {numbers.map(n => "{n}").join(" ")}")
  _ = complaint(words.join("\n"))
}

test "a curve is rounded, and a corner isn't" {
  knots = ["100 0", "0 100", "-100 0", "0 -100"]
  keyword = each("curve", "corner")
  drum = parse("drive 0 0\n{knots.map(knot => "{keyword} {knot}").join("\n")}")
  expect drum.outline.contains(mm(65, 65)) == (keyword == "curve")
}

test "a curve may be closed by giving its first point again" {
  lines = "drive 0 0\ncurve 150 0\ncurve 0 150\ncurve -150 0\ncurve 0 -150\n"
  expect parse("{lines}curve 150 0").outline.area() == parse(lines).outline.area()
}

test "a point that's given as both a curve and a corner is a corner" {
  rest = "curve 0 150\ncurve -150 0\ncurve 0 -150\ndrive 0 0"
  (first, second) = each(("curve", "corner"), ("corner", "curve"))
  lines = each("{first} 150 0\n{second} 150 0\n{rest}", "{first} 150 0\n{rest}\n{second} 150 0")
  expect parse(lines).outline.edges == parse("corner 150 0\n{rest}").outline.edges
}

expect complaint("curve 1 1; curve 1 1").ends_with("at least three different points")

expect complaint("circle 9; tension 0..0.9")
  == "2: this range has no whole N/m above 0 in it: widen it, with the low end first"

expect complaint("tension -1..9") == "1: a range's ends have to be from 0 to 1,000,000"

expect complaint("tension {each("1..", "1 .. 9", "1..9 x", "x 1..9")}")
  == "1: expected tension NEWTONS_PER_METER"

expect complaint("tension 1..9; tension 5") == "2: a drum has only one tension"
expect complaint("skin 200..300") == "1: expected skin GRAMS_PER_SQUARE_METER"

test "ranges are listed in the file's order, and tuning changes just their amounts" {
  lines = "circle 356; weight 0 0  0..5; weight 9 9 2 30; tension 1..9 # ..; weight 5 0 1..2 40; drive 1 2"
  tuned = fixtures.drum_of(lines).tuned(range => range.high - 3)
  expect tuned.ranges().map(range => (range.line, tuned.chosen_line(range)))
    == [(2, "weight 0 0 4.97"), (4, "tension 6"), (5, "weight 5 0 1.97 40")]
  expect tuned.weights.map(patch => (patch.center, F64(patch.grams), F64(patch.width_mm)))
    == [(mm(0, 0), 4.97, 25.0), (mm(9, 9), 2.0, 30.0), (mm(5, 0), 1.97, 40.0)]
  expect tuned.tension == 6.0
}

test "a chosen line keeps its other words as they were written" {
  mark = each("", "\u{feff}", "\u{feff}\u{feff}")
  tuned = parse("{mark}weight +0.0\t-1e1  0..5 070# 0..5\r\ncircle 356\ndrive 0 0").tuned(_ => 390)
  expect tuned.chosen_line(tuned.ranges()[0]) == "weight +0.0 -1e1 3.90 070"
}

expect complaint("weight {each("0..5 0 1", "0 0 1 5..9", "0..5 0 0..5", "0 0 0..5 5..9", "0..5")}")
  == "1: expected weight X Y GRAMS [WIDTH]"

expect complaint("weight 0 0 0..0.009")
  == "1: this range has no hundredth of a gram above 0 in it: widen it, with the low end first"

test "three weights may have a range, however many have none" {
  lines = "circle 356; drive 0 0; tension 1..9{"; weight 0 0 1; weight 0 0 1..2".repeat(3)}"
  expect complaint(lines) == "accepted"
  expect complaint("{lines}; weight 0 0 3..3")
    == "10: only three weights may have a range: put a number in place of this one"
}

test "a range may go up to ten times the bare skin's mass, wherever the skin is given" {
  tenths = each(2600..2620)
  (skin, limit) = ("skin {F64(tenths) / 10.0}", (F64(tenths) / 100.0).to_fixed(2))
  drum = "rectangle 100 100; drive 0 0; weight 0 0 99; weight 0 0 0..1; weight 0 0"
  expect complaint("{drum} 0..{limit}{each("", "9")}; {skin}") == "accepted"
  expect complaint("{drum} 0..{F64(tenths + 1) / 100.0}; {skin}")
    == "5: this range allows over ten times the bare skin's mass: end it at {limit} or less"
}

test "a range is replaced by its choice, and the same words in a comment aren't" {
  lines = "# tension 1000..5000\ncircle 356\ndrive 90 0\ntension   "
  tuned = parse("{lines}1000..5000  # the hoop takes 1000..5000\n").tuned(_ => 2722)
  expect tuned.tuned_text() == "{lines}2722  # the hoop takes 1000..5000\n"
}

table Gap | text: Str {
  space   | " "
  wide    | "   "
  tab     | "\t"
  feed    | " \u{c}"
  cr      | "\r"
}

table Ending | text: Str {
  lf         | "\n"
  crlf       | "\r\n"
  blanks     | " \t\r\n\n\r\n"
  comment    | "#0..5 1e3..5e3\n"
  comments   | "  # ½ of 0..5 \r.5..7\r\n# weight 0 0 0..5\n"
}

// Each line's words have a gap before them, and the last line may have no ending.
fn laid_out(lines: [Text], layout: [(Gap, Ending)], is_ended: Bool) -> Text {
  var text = ""
  for i, line in lines {
    (gap, ending) = layout[i]
    for word in line.words() { text.add("{gap.text}{word}") }
    if is_ended or i + 1 < lines.size { text.add(ending.text) }
  }

  text
}

fn lines_with(first: Str, tension: Str, second: Str, third: Str) -> List<Text> {
  [
    "weight 0 0 {first}",
    "ellipse 400 280.0",
    "tension {tension}",
    "weight +9 -9.50 {second} 070",
    "weight 0 5 1.234",
    "drive 40 15",
    "weight 0.5 5 {third} 5",
  ]
}

type Steps = Int where 1 <= it <= 499

test "however a file is laid out, only its ranges change, and it reads back as the tuned drum" (
  layout: [(Gap, Ending); 7],
  is_ended: Bool,
  steps: Steps,
) {
  mark = each("", "\u{feff}", "\u{feff}\u{feff}")
  open = laid_out(lines_with("0..5", "1e3..5e3", ".5..7", "0..5"), layout, is_ended)
  tuned =
    parse("{mark}{open}").tuned(range => if range.line == 1 { steps } else { range.high - steps })
  grams = [Int(steps), 700 - steps, 500 - steps].map(n => "{n / 100}.{(n % 100).zero_pad(2)}")
  chosen = laid_out(lines_with(grams[0], "{5000 - steps}", grams[1], grams[2]), layout, is_ended)
  expect tuned.tuned_text() == "{mark}{chosen}"

  again = parse(tuned.tuned_text())
  expect again.tuned_text() == "{mark}{chosen}" and again.ranges().is_empty()
  expect again.tension == tuned.tension
  expect again.weights == tuned.weights.map(patch => Weight { ..patch, range: none })
}
