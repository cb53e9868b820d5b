import math { pi }
import ./fixtures { aims_of, drum_of, mm, winds_around }
import ./viewer

const boomerang =
  "corner 0 0; curve 300 40; corner 110 110; curve 40 300; weight 150 50 1; drive 50 90"

fn sheet(grains: Size, title: Str = "drum") -> Text {
  study = Study(drum_of(boomerang), 3, 400, [])
  svg(study, study.pour(grains, 1), title)
}

// The points of each path that has the given attribute.
fn paths(page: Str, attribute: Str) -> List<List<Point>> {
  page.lines().filter(line => line.contains(attribute)).map(line => {
    data = (line.cut_text(" d=\"").1 else panic("a path has data")).cut('"').0
    numbers = data.replace("h0", "")
      .split_in(ascii_set("MLZ "))
      .filter_map(word => viewer.micrometers(word))
    List.filled_by(numbers.size / 2, i => Point { x: numbers[2 * i], y: numbers[2 * i + 1] })
  })
}

test "every grain that's poured is drawn, inside the rim that's drawn" {
  grains = each(0, 1, 200)
  page = sheet(grains)
  rim = Outline(paths(page, "id=\"rim\"")[0])
  expect rim.edges == drum_of(boomerang).outline.edges
  plates = paths(page, "class=\"sand\"")
  expect plates.map(plate => plate.size) == [grains, grains, grains]
  expect plates.all(plate => plate.all(grain => winds_around(rim, grain)))
}

test "each plate shows its own grains as dots, above its own pitch" {
  study = Study(drum_of("rectangle 400 200; drive 110 30"), 3, 800, [])
  plates = study.pour(20, 1)
  figures = viewer.figures(svg(study, plates, "drum"))

  // In theory the pitches are 300.2, 379.8 and 484.1 Hz. So coarse a grid comes out a little flat.
  expect figures[..3].map(figure => figure.captions()) == [
    ["300.0 Hz · 1.000×", "patterns: 1 (100%)"],
    ["379.4 Hz · 1.265×", "patterns: 2 (100%)"],
    ["483.2 Hz · 1.611×", "patterns: 3 (100%)"],
  ]
  for i, plate in plates {
    // The sand is the last thing on the skin. A line of no length shows only if it has round ends.
    sand = figures[i].tags.last_where(tag => tag.name is not "/g" | "text" | "/text")
      else panic("a figure has tags")
    expect sand.strokes() == plate.grains.map(at => (at, 0))
    expect sand.get("stroke-linecap") == "round" and sand.get("stroke") == "#f6e3b4"
    expect 0.7 <= figures[i].pixels(sand.number("stroke-width")) <= 2.0
  }
}

test "every drawing is upright, true to scale, on the page, and clear of the others" {
  study = Study(drum_of(boomerang), each(1, 4, 7), 400, [])
  page = svg(study, study.pour(0, 1), "drum")
  (sheet_tag, figures) = (viewer.tags(page)[0], viewer.figures(page))
  expect figures.size == study.blends.size + study.entries.size

  var corners_so_far = List<(F64, F64)>()
  for figure in figures {
    // On the page, y points down.
    (left, bottom) = figure.on_page(study.drum.outline.low)
    (right, top) = figure.on_page(study.drum.outline.high)
    expect 0.0 < left and left + 100.0 < right < sheet_tag.number("width")
    expect 0.0 < top and top + 100.0 < bottom
    (width, height) = study.drum.outline.size()
    expect ((right - left) / (bottom - top)).is_near(width / height, 1e-9)
    for caption in figure.named("text") {
      expect caption.number("x").is_near((left + right) / 2.0, 1.0)
      expect bottom < caption.number("y") < min(bottom + 60.0, sheet_tag.number("height"))
    }

    // They're in reading order: each is to the right of, or below, all those before it.
    expect corners_so_far.all(((x, y)) => (x < left and y < bottom + 1.0) or y < top)
    corners_so_far.push((right, bottom))
  }
}

test "every drawing marks each weight and the driving spot" {
  drum = drum_of("circle 400; weight 100 20 1 60; weight -30 -90 2 80; drive 50 -70")
  study = Study(drum, 1, 200, [])
  for figure in viewer.figures(svg(study, study.pour(0, 1), "drum")) {
    circles = figure.named("circle")
    expect circles.map(circle => (circle.number("cx"), circle.number("cy")))
      == [(100.0, 20.0), (-30.0, -90.0), (50.0, -70.0)]
    expect circles[..2].map(circle => circle.number("r")) == [30.0, 40.0]
  }
}

// The drive is on the middle line, where the second and fifth patterns are still.
test "each pattern is drawn with the textbook's shape, and dimmed if it's still at the drive" {
  study = Study(drum_of("rectangle 400 270; drive 0 50"), 5, 600, [])
  figures = viewer.figures(svg(study, [], "drum"))
  (index, across, up, opacity) =
    each((0, 1, 1, 0.3), (1, 2, 1, 0.1), (2, 1, 2, 0.3), (3, 3, 1, 0.3), (4, 2, 2, 0.1))
  expect figures[index].captions()[0].starts_with("{index + 1}: ")

  // A pattern is the same upside down, so the lower left corner decides which way is up.
  is_corner_orange = figures[index].paint("#ff9a4d", mm(-170, -100)) > 0.0
  for node in study.spectrum.grid.nodes {
    (x, y) = (F64(node.at.x) / 400e3 + 0.5, F64(node.at.y) / 270e3 + 0.5)
    motion = (F64(across) * pi * x).sin() * (F64(up) * pi * y).sin()
    (orange, blue) =
      (figures[index].paint("#ff9a4d", node.at), figures[index].paint("#4db2ff", node.at))
    layers = (if is_corner_orange { orange - blue } else { blue - orange }) / opacity

    // There's a layer for each fifth of the greatest motion, or part of a fifth.
    expect layers.is_near(5.0 * motion + 0.5.copysign(motion), 0.6)
    expect orange == 0.0 or blue == 0.0
  }
}

test "what's on the skin is cut off at the rim" {
  for figure in viewer.figures(sheet(1)) {
    skin = figure.tags.find_where(tag => tag.get("clip-path") == "url(#skin)") else panic("no clip")
    expect figure.tags[..skin].all(tag => tag.name is "g" | "use")
  }

  expect sheet(0).contains("<clipPath id=\"skin\"><use href=\"#rim\"/></clipPath>")
}

test "the heading describes the drum" {
  (weight, ending) = each(("", "."), ("; weight 0 0 1", ", and the blue patches are weights."))
  drum = drum_of("ellipse 300.5 200; skin 410; tension 2200; drive 0 0{weight}")
  expect viewer.tags(svg(Study(drum, 1, 200, []), [], "oval"))
      .filter(tag => tag.name == "text")[1].text
    == "300.5 × 200 mm, with a skin of 410 g/m² at 2200 N/m. The red ring is the driving spot{ending}"
}

test "a title can't break the markup" {
  page = sheet(0, "<a> & \u{1}")
  expect page.contains("&lt;a&gt; &amp;") and not page.contains("\u{1}")
}

test "frames stay on the page and apart, and the drum fits in each" (
  count: u8,
  width: u8,
  height: u8,
) {
  outline = drum_of("rectangle {Int(width) + 1} {Int(height) + 1}; drive 0 0").outline
  (placed, bottom) = frames(outline, count, each(1, 3, 4, 6), 100)
  for i, frame in placed {
    expect margin <= frame.x and frame.x + frame.width <= page_width - margin
    expect frame.y + frame.height + caption_height <= bottom
    expect placed[..i].all(
      other => other.x + other.width < frame.x or other.y + other.height < frame.y
    )
    expect outline.size().0 / 1000.0 / frame.pixel(outline) < F64(frame.width)
    expect outline.size().1 / 1000.0 / frame.pixel(outline) < F64(frame.height)
  }
}

// In theory the second ratio is the square root of 8/5.
test "each pattern is captioned with its ratio and its regions" {
  study = Study(drum_of("rectangle 400 200; drive 0 0"), 2, 800, [])
  page = svg(study, [], "drum")
  expect page.contains(">1: 1.000×<") and page.contains(">300.0 Hz, 1 region<")
  expect page.contains(">2: 1.265×<") and page.contains(">379.4 Hz, 2 regions<")
}

test "stripes cover the chosen cells, and stop at a gap or the end of a row" {
  grid = Grid(fixtures.polygon([(0, 0), (40, 0), (40, 40), (0, 40)]), 16)
  expect stripes(grid, node => node is 1 | 2 | 3 | 5) == "M35 10h-20M15 20h-10M35 20h-10"
}

type Meters = Int where -99 <= it <= 99

// Chromium starts to leave things out at 2^23 units from 0 0, whatever they're then scaled by.
test "a drum of any size, anywhere, is drawn with numbers that a browser can paint" (
  x: Meters,
  y: Meters,
  size: u8,
) {
  (left, bottom, side) = (1000 * x, 1000 * y, 1000 * min(Int(size) + 1, 100 - max(x, y)))
  corners = "corner {left} {bottom}; corner {left + side} {bottom}; corner {left} {bottom + side}"
  study = Study(drum_of("{corners}; drive {left + 300} {bottom + 300}"), 1, 200, [])
  for tag in viewer.tags(svg(study, study.pour(5, 1), "drum")) {
    numbers = tag.attributes.split_in(ascii_set("MLZh ()\"")).filter_map(word => word.to_float())
    expect numbers.all(number => number.abs() < 8e6)
  }
}

// The top and bottom of a line of text, with room for the largest letters that it may have.
fn rows_of(text: viewer.Tag) -> (F64, F64) {
  size = if text.get("class") == "title" { 28.0 } else { 17.0 }
  (text.number("y") - size, text.number("y") + size / 4.0)
}

// The drums go from bare, with no warning, to so heavy that it starts at the first pattern.
test "the picture warns just when the table does, in its words, and clear of all else" {
  outline = each("circle 400", "rectangle 700 150", "rectangle 150 700")
  weight = each("", "; weight 0 0 0.1 60", "; weight 0 0 9 60", "; weight 0 0 5 5")
  study = Study(drum_of("{outline}; drive 30 20{weight}"), each(1, 4), 500, [])
  (page, tables) = (svg(study, study.pour(1, 1), "drum"), report.text(study))
  texts = viewer.tags(page).filter(tag => tag.name == "text")
  warnings = texts.filter(text => text.text.contains("may be wrong"))
  expect warnings.map(text => text.text[..])
    == tables.lines().filter(line => line.contains("may be wrong"))

  // The first rectangle is the page, and each other is a warning's red band.
  bands = viewer.tags(page).filter(tag => tag.name == "rect")[1..]
  expect bands.size == warnings.size and bands.all(band => band.get("fill") == "#a3281a")
  for i, warning in warnings {
    (top, bottom) = (bands[i].number("y"), bands[i].number("y") + bands[i].number("height"))
    expect top < rows_of(warning).0 and rows_of(warning).1 < bottom
    for other in texts.filter(text => text != warning) {
      expect rows_of(other).1 < top or bottom < rows_of(other).0
    }

    // The hoop reaches 4 pixels beyond the rim.
    for figure in viewer.figures(page) {
      expect bottom < figure.on_page(study.drum.outline.high).1 - 4.0
    }

    // On average, a letter is less than 11 pixels wide.
    expect 0.0 < warning.number("x") < F64(page_width - 11 * warning.text.size)
  }
}

test "the picture has the lines that come before the tables, above the sand and clear of all else" {
  outline = each("circle 400", "rectangle 700 150", "rectangle 150 700")
  drum = drum_of("{outline}; drive 30 20; weight 0 0 {each("0.1 60", "5 5")}")
  aims = aims_of(each("1=A3", "2=1.5x 1=F#3 3=400 4=A4 6=3x 5=C5"))
  study = Study(drum, 6, 500, [], aims)
  page = svg(study, study.pour(1, 1), "drum")
  lines = report.text(study).cut_text("\n\n").0.lines()
  expect lines.size == aims.size

  // They follow the two lines of the heading, and each text is below the one before.
  texts = viewer.tags(page).filter(tag => tag.name == "text")
  expect texts[2..2 + lines.size].map(text => text.text[..]) == lines
  for i in 2..=2 + lines.size { expect rows_of(texts[i - 1]).1 < rows_of(texts[i]).0 }

  bottom = rows_of(texts[1 + lines.size]).1
  for band in viewer.tags(page).filter(tag => tag.name == "rect")[1..] {
    expect bottom < band.number("y")
  }

  for figure in viewer.figures(page) {
    expect bottom < figure.on_page(study.drum.outline.high).1 - 4.0
  }
}

// The separate patches of one color in a pattern's drawing, with both colors counted.
fn patches(figure: viewer.Figure, grid: Grid) -> Int {
  ["#ff9a4d", "#4db2ff"].sum(color => {
    palest = figure.tags.first_where(tag => tag.get("stroke") == color) else panic("it has layers")
    rows = palest.strokes().group_by(((start, _)) => start.y)
    regions.count(grid, grid.nodes.map(node => {
      row = rows.get(node.at.y) else return 0.0
      F64(row.count(((start, length)) => start.x + length <= node.at.x < start.x))
    }))
  })
}

test "a round drum's patterns are drawn and captioned with their true regions" {
  (lines, first, counts) = each(
    ("circle 356; weight 0 0 11.7 200; drive 125 50", 11, [8, 8][..]),
    ("circle 356; weight 0 0 12.6 60; weight 0 0 16.9 40; drive 90 0", 10, [6, 6, 6][..]),
    ("circle 254; weight 0 0 0.9 53; drive 0 0", 7, [4, 4, 6, 6][..]),
  )
  study = Study(drum_of(lines), 12, 10_000, [])
  figures = viewer.figures(svg(study, [], "drum"))[first - 1..][..counts.size]
  drawn = figures.map(figure => patches(figure, study.spectrum.grid))
  expect drawn.sorted() == counts
  for i, figure in figures {
    expect figure.captions()[1].ends_with(", {drawn[i]} regions")
  }
}

// The last few have waves of hardly more than eight steps, so their regions almost touch.
test "every pattern of a round drum that isn't warned of is drawn with the regions that it's listed with" {
  study = Study(drum_of("circle 254; weight 0 0 16.4 121.6; drive -4 -11"), 30, 2000, [])
  for i, figure in viewer.figures(svg(study, [], "drum")) {
    expect not study.entries[i].is_rough()
    expect patches(figure, study.spectrum.grid) == study.entries[i].regions
  }
}
