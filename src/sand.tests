import ./fixtures { Spoke, drum_of, star, star_lines, winds_around }
import ./spectrum { Spectrum }

// The sand at the pitch of one of the drum's lowest three patterns.
fn grains_on(lines: Str, index: Int, count: Size, seed: Int = 1) -> List<Point> {
  drum = drum_of(lines)
  found = Spectrum.solve(drum, 3, 400)
  hertz = found.patterns[index].hertz
  settle(drum, found.grid, Sway(found, found.stand_ins(drum, hertz), hertz), count, seed)
}

test "sand gathers along the still line and the rim" {
  grains = grains_on("rectangle 400 270; drive 100 30", 1, 1000)
  on_line = grains.count(at => at.x.abs() < 10_000)
  at_rest = grains.count(at => at.x.abs() < 10_000 or at.x.abs() > 190_000 or at.y.abs() > 125_000)

  // Sand that was only poured would give 50 and 210.
  expect on_line > 200 and at_rest > 850
}

test "sand stays evenly spread on a skin that doesn't move" {
  grains = grains_on("rectangle 400 400; drive 199.99 199.99", 0, 2000)
  (x, y) = (each(-1, 1), each(-1, 1))
  expect 430 < grains.count(at => at.x * x > 0 and at.y * y > 0) < 570
}

test "a seed gives the same sand each time" {
  lines = "rectangle 400 270; drive 100 30"
  expect grains_on(lines, 0, 20, 7) == grains_on(lines, 0, 20, 7)
  expect grains_on(lines, 0, 20, 7) != grains_on(lines, 0, 20, 8)
}

test "every grain is inside a jagged outline" (spokes: [Spoke; 9], seed: Int) {
  outline = star(spokes)
  grains = grains_on("{star_lines(spokes)}; drive 20 10", 2, 50, seed)
  expect grains.size == 50 and grains.all(at => winds_around(outline, at))
}

// The drum and its lowest pattern are the same from either side, so the sand should be too.
test "sand doesn't drift to one side" {
  grains = grains_on("rectangle 400 400; drive 0 0", 0, 3000)
  expect 1400 < grains.count(at => at.x > 0) < 1600
  expect 1400 < grains.count(at => at.y > 0) < 1600
}
