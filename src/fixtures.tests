// Shapes and drums that several modules' tests share.
import math { tau }
import ./aim { Aim }
import ./drum { Drum, parse }
import ./outline { Outline, Point }
import ./pitch { Pitch }
import ./spectrum { Spectrum }

pub fn mm(x: Int, y: Int) -> Point { Point { x: x * 1000, y: y * 1000 } }

pub fn polygon(corners: [(Int, Int)]) -> Outline { Outline(corners.map(((x, y)) => mm(x, y))) }

pub type Spoke = Int where 60 <= it <= 200

// A star around the origin, with spokes of the given lengths in millimeters.
pub fn star(spokes: [Spoke]) -> Outline {
  Outline(List.filled_by(spokes.size, i => {
    angle = tau * F64(i) / F64(spokes.size)
    length = 1000.0 * F64(spokes[i])
    Point.nearest(length * angle.cos(), length * angle.sin()) else panic("a spoke is short")
  }))
}

// The lines of a drum file for that star.
pub fn star_lines(spokes: [Spoke]) -> Text {
  corners = star(spokes).edges.map(edge => edge.from)
  corners.map(at => "corner {F64(at.x) / 1e3} {F64(at.y) / 1e3}").join("; ")
}

// Decides "inside" in another way than the program does: by the angle that the rim sweeps.
pub fn winds_around(outline: Outline, point: Point) -> Bool {
  var angle = 0.0
  for edge in outline.edges {
    (ax, ay) = (edge.from.x - point.x, edge.from.y - point.y)
    (bx, by) = (edge.to.x - point.x, edge.to.y - point.y)
    (cross, dot) = (ax * by - ay * bx, ax * bx + ay * by)
    if cross == 0 and dot <= 0 { return false }
    angle += F64(cross).atan2(F64(dot))
  }

  angle.abs() > 1.0
}

// Reads a drum file that has semicolons between its lines.
pub fn drum_of(lines: Str) -> Drum { parse(lines.replace("; ", "\n")) }

pub fn aims_of(words: Str) -> List<Aim> {
  words.words().map(word => Aim.read(word) else panic("it's an aim"))
}

pub fn pitches(words: Str) -> List<Pitch> {
  words.words().map(word => Pitch.read(word) else panic("it's a pitch"))
}

// How many patterns a generated test lists.
pub type Listed = Int where 1 <= it <= 15

pub fn solve(lines: Str, count: Int, points: Int) -> Spectrum {
  Spectrum.solve(drum_of(lines), count, points)
}
