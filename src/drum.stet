// A drum, and the file that describes one. README.md has the format.
import ./outline { Outline, Point, encloses, micrometers_per_meter, micrometers_per_mm }
import ./range { Range }
import ./shapes { Knot }

// A mass, a size, a density or a tension. The range keeps every pitch finite and above zero.
pub type Amount = F64 where 0.001 <= it <= 1e6

// A round patch of something limp, such as putty or tuning paste.
pub data Weight { center: Point, grams: Amount, width_mm: Amount, range: Range? = none }

pub fn Weight.radius(self) -> F64 { @width_mm * micrometers_per_mm / 2.0 }

fn Weight.tuned(self, choose: fn(Range) -> Int) -> Weight {
  range = @range.map(open => open.at(choose(open)))
  Weight { ..self, range, grams: range?.amount() else @grams }
}

pub type Drum {
  pub readonly outline: Outline,
  pub readonly drive: Point,
  pub readonly weights: List<Weight>,
  pub readonly density: Amount,  // in grams per square meter
  pub readonly tension: Amount,  // in newtons per meter
  pub readonly tension_range: Range?,
  is_circle: Bool,
  pub readonly source: Text,  // The file's text, with its ranges as they were written.
}
  // The driving spot and the whole of each weight are on the skin.
  claim encloses(@outline.edges, @drive)
  claim every patch in @weights {
    encloses(@outline.edges, patch.center)
      and not (@outline.clearance(patch.center) < patch.radius())
  }

// In micrometers per second, on bare skin.
pub fn Drum.wave_speed(self) -> F64 {
  kilograms_per_square_meter = @density / 1000.0
  (@tension / kilograms_per_square_meter).sqrt() * micrometers_per_meter
}

const center = Point { x: 0, y: 0 }

// A round drum is a circle with every weight at its center.
pub fn Drum.is_round_with_any_drive(self) -> Bool {
  @is_circle and @weights.all(patch => patch.center == center)
}

pub fn Drum.is_round_with_centered_drive(self) -> Bool {
  @is_round_with_any_drive() and @drive == center
}

// In the file's order. The drum has the amount that's chosen from each.
pub fn Drum.ranges(self) -> List<Range> {
  var ranges = @paste_ranges()
  if @tension_range is some(range) { ranges.push(range) }
  ranges.sorted_by(range => range.line)
}

pub fn Drum.paste_ranges(self) -> List<Range> { @weights.filter_map(patch => patch.range) }

// The words of a range's line, with its choice put in.
pub fn Drum.chosen_line(self, range: Range) -> Text {
  words_of(range.fill_in(lines_of(@source)[range.line - 1])).join(" ")
}

// The file's text, with each range replaced by its choice.
pub fn Drum.tuned_text(self) -> Text {
  // Unlike `lines`, this keeps each CR, a byte order mark, and the way that the last line ends.
  with_choices(@source.split('\n').list(), @ranges()).join("\n")
}

fn with_choices(lines: [Str], ranges: [Range]) -> List<Text> {
  // A line with no range stays as it is, and a line with one changes only there.
  claim result.size == lines.size
  claim every i, line in lines {
    if ranges.all(range => range.line != i + 1) {
      result[i] == line
    } else {
      any range in ranges { range.line == i + 1 and range.is_filled_in(result[i], line) }
    }
  }

  List.filled_by(lines.size, i => match ranges.first_where(range => range.line == i + 1) {
    some(range) => range.fill_in(lines[i])
    none => copy lines[i]
  })
}

// `choose` gives a number of steps within each range.
pub fn Drum.tuned(self, choose: fn(Range) -> Int) -> Drum {
  claim result.is_tuned_from(self)

  tension_range = @tension_range.map(range => range.at(choose(range)))
  Drum {
    ..self,
    weights: @weights.map(patch => patch.tuned(choose)),
    tension_range,
    tension: tension_range?.amount() else @tension,
  }
}

// Each amount that had a range is a choice from that range, and all else is as it was given.
pub spec fn Drum.is_tuned_from(self, given: Drum) -> Bool {
  identical(
    (@outline, @drive, @density, @is_circle, @source),
    (given.outline, given.drive, given.density, given.is_circle, given.source),
  )
    and is_chosen_or_kept(@tension, @tension_range, given.tension, given.tension_range)
    and @weights.size == given.weights.size
    and every i, patch in @weights {
      identical(
        (patch.center, patch.width_mm),
        (given.weights[i].center, given.weights[i].width_mm),
      )
        and is_chosen_or_kept(
          patch.grams,
          patch.range,
          given.weights[i].grams,
          given.weights[i].range,
        )
    }
}

spec fn is_chosen_or_kept(amount: F64, range: Range?, given: F64, given_range: Range?) -> Bool {
  match (range, given_range) {
    (none, none) => identical(amount, given)
    (some(chosen), some(open)) => chosen.is_choice_from(open)
      and open.low <= chosen.chosen <= open.high
      and identical(amount, open.measure.amount(chosen.chosen))
    else => false
  }
}

// These suit an ordinary plastic head, and a blob of putty.
const usual_density = 260.0
const usual_tension = 3000.0
const usual_weight_width_mm = 25.0

// Something wrong with a drum file, or with one line of it.
pub data Mistake { line: Int? = none, message: Text }

fn mistake(message: Str) -> Mistake { Mistake { message } }

table Keyword | operands: Str {
  circle      | "DIAMETER"
  ellipse     | "WIDTH HEIGHT"
  rectangle   | "WIDTH HEIGHT"
  corner      | "X Y"
  curve       | "X Y"
  drive       | "X Y"
  weight      | "X Y GRAMS [WIDTH]"
  skin        | "GRAMS_PER_SQUARE_METER"
  tension     | "NEWTONS_PER_METER"
}

// What the lines so far have said. A weight comes with the number of its line.
type Draft {
  shape: List<Point>? = none,
  is_circle: Bool = false,
  knots: List<Knot> = [],
  drive: Point? = none,
  weights: List<(Int, Weight)> = [],
  density: Amount? = none,
  tension: Amount? = none,
  tension_range: Range? = none,
}

pub fn parse(text: Str) -> Drum {
  claim if succeeds { result.source == text }

  var draft = Draft {}
  for index, line in lines_of(text) {
    words = words_of(line)
    if words.is_empty() { continue }
    draft.add(index + 1, words) catch e { fail Mistake { ..e, line: index + 1 } }
  }

  draft.finish(text)
}

fn lines_of(text: Str) -> List<Str> { text.trim_prefix("\u{feff}").lines() }

fn words_of(line: Str) -> List<Str> { line.cut('#').0.words().list() }

fn Draft.add(edit self, line: Int, words: [Str]) {
  keyword = Keyword.from_name(words[0]) else fail mistake(
    "a line starts with one of: {Keyword.all.map(known => known.name).join(", ")}"
  )

  misuse = mistake("expected {keyword.name} {keyword.operands}")
  range = match keyword {
    :tension => Range.read(line, :tension, words)
    :weight => Range.read(line, :grams, words)
    else => none
  }

  numbers = numbers_of(words, range) else fail misuse
  match (keyword, numbers[..]) {
    (:circle, [width]) => {
      set_once(edit @shape, shapes.ellipse(reach(width, width)), "outline")
      @is_circle = true
    }
    (:ellipse, [width, height]) => {
      set_once(edit @shape, shapes.ellipse(reach(width, height)), "outline")
      @is_circle = width == height
    }
    (:rectangle, [width, height]) =>
      set_once(edit @shape, shapes.rectangle(reach(width, height)), "outline")
    (:corner | :curve, [x, y]) =>
      @knots.push(Knot { at: point(x, y), is_smooth: keyword is :curve })
    (:drive, [x, y]) => set_once(edit @drive, point(x, y), "driving spot")
    (:weight, [x, y, grams]) =>
      @weights.push((line, weight(x, y, grams, usual_weight_width_mm, range)))
    (:weight, [x, y, grams, width]) => @weights.push((line, weight(x, y, grams, width, range)))
    (:skin, [density]) => set_once(edit @density, amount(density), "skin")
    (:tension, [tension]) => {
      set_once(edit @tension, amount(tension), "tension")
      @tension_range = range
    }
    else => fail misuse
  }

  if @shape is not none and not @knots.is_empty() { fail mistake("a drum has only one outline") }
}

// The numbers after the keyword. A range stands for its lowest choice, until the drum is tuned.
fn numbers_of(words: [Str], range: Range?) -> List<F64>? {
  var numbers = List<F64>()
  for index in 1..words.size {
    if range is some(open) and index == open.measure.word_index {
      numbers.push(open.amount())
    } else {
      numbers.push(try words[index].to_float())
    }
  }

  numbers
}

fn set_once<T>(edit slot: T?, take value: T, name: Str) {
  if slot is not none { fail mistake("a drum has only one {name}") }
  slot = value
}

fn amount(number: F64) -> Amount {
  Amount.of(number) else fail mistake("an amount has to be from 0.001 to 1,000,000")
}

const out_of_range = "the drum has to lie within 100,000 mm of 0 0"

fn point(x_mm: F64, y_mm: F64) -> Point {
  Point.nearest(x_mm * micrometers_per_mm, y_mm * micrometers_per_mm)
    else fail mistake(out_of_range)
}

fn reach(width: F64, height: F64) -> Point { point(amount(width) / 2.0, amount(height) / 2.0) }

fn weight(x: F64, y: F64, grams: F64, width: F64, range: Range?) -> Weight {
  Weight { center: point(x, y), grams: amount(grams), width_mm: amount(width), range }
}

fn Draft.finish(self, source: Str) -> Drum {
  points = @shape else shapes.through(@knots) else fail mistake(out_of_range)
  outline = Outline(points) catch e {
    fail mistake(match e {
      :too_few_points => "the outline needs a shape, or at least three different points"
      :touches_itself(near) => "the outline touches or crosses itself near {in_mm(near)}"
    })
  }

  drive = @drive else fail mistake("the driving spot is missing: add a line such as drive 10 20")
  if not outline.contains(drive) { fail mistake("the driving spot isn't inside the outline") }
  for (line, patch) in @weights {
    if not outline.contains(patch.center) or outline.clearance(patch.center) < patch.radius() {
      fail Mistake { line, message: "this weight, {patch.width_mm} mm wide, isn't all on the skin" }
    }
  }

  density = @density else usual_density
  check_paste(
    @weights.filter_map(((_, patch)) => patch.range),
    outline.area() * density / micrometers_per_meter.powi(2),
  )
  Drum {
    outline,
    drive,
    weights: @weights.map(((_, patch)) => patch),
    density,
    tension: @tension else usual_tension,
    tension_range: @tension_range,
    is_circle: @is_circle,
    source,
  }
}

fn check_paste(ranges: [Range], skin_grams: F64) {
  if ranges.get(3) is some(fourth) {
    fail Mistake {
      line: fourth.line,
      message: "only three weights may have a range: put a number in place of this one",
    }
  }

  // The margin keeps rounding from refusing exactly ten times.
  max_grams = 10.0 * skin_grams * (1.0 + 1e-12)
  for range in ranges {
    if range.measure.amount(range.high) > max_grams {
      highest = ((100.0 * max_grams).floor() / 100.0).to_fixed(2)
      fail Mistake {
        line: range.line,
        message: "this range allows over ten times the bare skin's mass: end it at {highest} or less",
      }
    }
  }
}

fn in_mm(at: Point) -> Text {
  "{F64(at.x) / micrometers_per_mm} {F64(at.y) / micrometers_per_mm}"
}
