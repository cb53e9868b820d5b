import ./fixtures { drum_of, winds_around }

const boomerang =
  "corner 0 0; curve 300 40; corner 110 110; curve 40 300; weight 150 50 1; drive 50 90"

fn sheet(grains: Size, title: Str = "drum") -> Text {
  study = Study(drum_of(boomerang), 3, 400, [])
  svg(study, study.pour(grains, 1), title)
}

// The points of each path that has the given attribute.
fn paths(page: Str, attribute: Str) -> List<List<Point>> {
  page.lines().filter(line => line.contains(attribute)).map(line => {
    data = (line.cut_text(" d=\"").1 else panic("a path has data")).cut('"').0
    numbers = data.replace("h0", "").split_in(ascii_set("MLZ ")).filter_map(word => word.to_int())
    List.filled_by(numbers.size / 2, i => Point { x: numbers[2 * i], y: numbers[2 * i + 1] })
  })
}

test "every grain that's poured is drawn, inside the rim that's drawn" {
  grains = each(0, 1, 200)
  page = sheet(grains)
  rim = Outline(paths(page, "id=\"rim\"")[0])
  expect rim.edges == drum_of(boomerang).outline.edges
  plates = paths(page, "class=\"sand\"")
  expect plates.map(plate => plate.size) == [grains, grains, grains]
  expect plates.all(plate => plate.all(grain => winds_around(rim, grain)))
}

test "a title can't break the markup" {
  page = sheet(0, "<a> & \u{1}")
  expect page.contains("&lt;a&gt; &amp;") and not page.contains("\u{1}")
}

test "frames stay on the page and apart, and the drum fits in each" (
  count: u8,
  width: u8,
  height: u8,
) {
  outline = drum_of("rectangle {Int(width) + 1} {Int(height) + 1}; drive 0 0").outline
  (placed, bottom) = frames(outline, count, each(1, 3, 4, 6), 100)
  for i, frame in placed {
    expect margin <= frame.x and frame.x + frame.width <= page_width - margin
    expect frame.y + frame.height + caption_height <= bottom
    expect placed[..i].all(
      other => other.x + other.width < frame.x or other.y + other.height < frame.y
    )
    expect outline.size().0 / frame.pixel(outline) < F64(frame.width)
    expect outline.size().1 / frame.pixel(outline) < F64(frame.height)
  }
}

// In theory the second ratio is the square root of 8/5.
test "each pattern is captioned with its ratio and its regions" {
  study = Study(drum_of("rectangle 400 200; drive 0 0"), 2, 800, [])
  page = svg(study, [], "drum")
  expect page.contains(">1: 1.000×<") and page.contains(" Hz, 1 region<")
  expect page.contains(">2: 1.265×<") and page.contains(" Hz, 2 regions<")
}

test "stripes cover the chosen cells, and stop at a gap or the end of a row" {
  grid = Grid(fixtures.polygon([(0, 0), (40, 0), (40, 40), (0, 40)]), 16)
  expect stripes(grid, node => node is 1 | 2 | 3 | 5)
    == "M35000 10000h-20000M15000 20000h-10000M35000 20000h-10000"
}
