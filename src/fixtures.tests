// Shapes and drums that several modules' tests share.
import math { pi, tau }
import ./aim { Aim }
import ./drum { Drum, parse }
import ./outline { Outline, Point }
import ./spectrum { Spectrum }

pub fn mm(x: Int, y: Int) -> Point { Point { x: x * 1000, y: y * 1000 } }

pub fn polygon(corners: [(Int, Int)]) -> Outline { Outline(corners.map(((x, y)) => mm(x, y))) }

pub type Spoke = Int where 60 <= it <= 200

// A star around the origin, with spokes of the given lengths in millimeters.
pub fn star(spokes: [Spoke]) -> Outline {
  Outline(List.filled_by(spokes.size, i => {
    angle = tau * F64(i) / F64(spokes.size)
    length = 1000.0 * F64(spokes[i])
    Point.nearest(length * angle.cos(), length * angle.sin()) else panic("a spoke is short")
  }))
}

// The lines of a drum file for that star.
pub fn star_lines(spokes: [Spoke]) -> Text {
  corners = star(spokes).edges.map(edge => edge.from)
  corners.map(at => "corner {F64(at.x) / 1e3} {F64(at.y) / 1e3}").join("; ")
}

// Decides "inside" in another way than the program does: by the angle that the rim sweeps.
pub fn winds_around(outline: Outline, point: Point) -> Bool {
  var angle = 0.0
  for edge in outline.edges {
    (ax, ay) = (edge.from.x - point.x, edge.from.y - point.y)
    (bx, by) = (edge.to.x - point.x, edge.to.y - point.y)
    (cross, dot) = (ax * by - ay * bx, ax * bx + ay * by)
    if cross == 0 and dot <= 0 { return false }
    angle += F64(cross).atan2(F64(dot))
  }

  angle.abs() > 1.0
}

// Reads a drum file that has semicolons between its lines.
pub fn drum_of(lines: Str) -> Drum { parse(lines.replace("; ", "\n")) }

pub fn aims_of(words: Str) -> List<Aim> {
  words.words().map(word => Aim.read(word) else panic("it's an aim"))
}

pub fn solve(lines: Str, count: Int, points: Int) -> Spectrum {
  Spectrum.solve(drum_of(lines), count, points)
}

// The greatest motion in each band of the usual skin, 400 mm across with a weight in its middle, at
// this pitch and with so many still diameters. It uses no grid: it follows the wave equation
// outward in the logarithm of the radius.
fn round_bands(hertz: F64, diameters: Int, grams: F64, width_mm: F64) -> List<F64> {
  edge = width_mm / 2000.0
  rings = [(edge / 100.0, edge, 0.26 + grams / 1000.0 / (pi * edge * edge)), (edge, 0.2, 0.26)]
  var bands: List<F64> = [1.0], motion = 1.0, slope = F64(diameters)
  for (inner, outer, density) in rings {
    step = (outer / inner).ln() / 500.0
    for i in 0..500 {
      radius = inner * ((F64(i) + 0.5) * step).exp()
      bend = F64(diameters).powi(2) - (tau * hertz * radius).powi(2) * density / 3000.0
      halfway = motion + slope * step / 2.0
      slope += bend * halfway * step
      next = halfway + slope * step / 2.0
      if next * motion < 0.0 { bands.push(0.0) }
      motion = next
      bands[bands.size - 1] = max(bands[bands.size - 1], motion.abs())
    }
  }

  bands
}

// How many of that skin's pitches are below this one and have so many still diameters. The motion
// changes sign once for each (Sturm).
pub fn round_pitches_below(hertz: F64, diameters: Int, grams: F64, width_mm: F64) -> Int {
  round_bands(hertz, diameters, grams, width_mm).size - 1
}

// The same, with any number of still diameters. A pattern that has some comes as a pair.
pub fn true_pitches_below(hertz: F64, grams: F64, width_mm: F64) -> Int {
  var count = round_pitches_below(hertz, 0, grams, width_mm)
  for diameters in 1..8 {
    count += 2 * round_pitches_below(hertz, diameters, grams, width_mm)
  }

  count
}

// A band with very nearly 1% of the greatest motion may count either way.
pub data TruePattern { hertz: F64, fewest_regions: Int, most_regions: Int }

// That skin's patterns below a pitch, from the lowest upward.
pub fn true_patterns(highest_hertz: F64, grams: F64, width_mm: F64) -> List<TruePattern> {
  var found = List<TruePattern>(), diameters = 0
  loop {
    count = round_pitches_below(highest_hertz, diameters, grams, width_mm)
    if count == 0 { return found.sorted_by(pattern => pattern.hertz) }
    for rank in 0..count {
      var low = 0.0, high = highest_hertz
      for _ in 0..52 {
        middle = (low + high) / 2.0
        is_above = round_pitches_below(middle, diameters, grams, width_mm) > rank
        if is_above { high = middle } else { low = middle }
      }

      bands = round_bands(low, diameters, grams, width_mm)
      (peak, sectors) = (bands.max() else panic("there's a band"), max(2 * diameters, 1))
      found.grow_by(min(sectors, 2), TruePattern {
        hertz: low,
        fewest_regions: sectors * bands.count(band => band >= 0.0105 * peak),
        most_regions: sectors * bands.count(band => band >= 0.0095 * peak),
      })
    }

    diameters += 1
  }
}
