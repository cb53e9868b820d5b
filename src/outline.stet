// The rim of a drum, as a polygon. Its points are whole micrometers, so that "inside" has an exact
// answer, and a picture can show the very numbers that were tested.

pub const micrometers_per_mm = 1000.0
pub const micrometers_per_meter = 1e6

// 100 m either way. The product of two differences then fits in an Int.
const max_coordinate = 100_000_000

pub type Coordinate = Int where -max_coordinate <= it <= max_coordinate
pub data Point { x: Coordinate, y: Coordinate }

// Rounds to whole micrometers. Returns none for a place that's out of range.
pub fn Point.nearest(x: F64, y: F64) -> Point? {
  Point {
    x: try Coordinate.of(try x.round().to_int()),
    y: try Coordinate.of(try y.round().to_int()),
  }
}

pub data Edge { from: Point, to: Point }

// Positive if the point is to the left of the edge, negative to its right, and 0 in line with it.
fn Edge.side(self, point: Point) -> Int {
  (@to.x - @from.x) * (point.y - @from.y) - (@to.y - @from.y) * (point.x - @from.x)
}

fn Edge.has(self, point: Point) -> Bool {
  claim result == lies_on(self, point)

  min(@from.y, @to.y) <= point.y <= max(@from.y, @to.y)
    and min(@from.x, @to.x) <= point.x <= max(@from.x, @to.x)
    and @side(point) == 0
}

// Whether a ray going right from the point crosses the edge. The edge's upper end is left out, so
// that a ray through a corner counts it once.
fn Edge.passes_right_of(self, point: Point) -> Bool {
  claim result == crosses_ray(self, point)

  if @from.y <= point.y < @to.y { return @side(point) > 0 }
  @to.y <= point.y < @from.y and @side(point) < 0
}

fn Edge.straddles(self, other: Edge) -> Bool {
  @side(other.from).sign() * @side(other.to).sign() < 0
}

// An upright box, by its lower left and upper right corners.
data Bounds { low: Point, high: Point }

fn Edge.bounds(self) -> Bounds {
  Bounds { low: @from, high: @from }.joined(Bounds { low: @to, high: @to })
}

fn Bounds.joined(self, other: Bounds) -> Bounds {
  Bounds {
    low: Point { x: min(@low.x, other.low.x), y: min(@low.y, other.low.y) },
    high: Point { x: max(@high.x, other.high.x), y: max(@high.y, other.high.y) },
  }
}

fn Bounds.overlaps(self, other: Bounds) -> Bool {
  @low.x <= other.high.x
    and other.low.x <= @high.x
    and @low.y <= other.high.y
    and other.low.y <= @high.y
}

spec fn Bounds.holds(self, point: Point) -> Bool {
  @low.x <= point.x <= @high.x and @low.y <= point.y <= @high.y
}

fn bounds_of(edges: [Edge]) -> Bounds {
  require not edges.is_empty()
  claim every edge in edges { result.holds(edge.from) and result.holds(edge.to) }

  var bounds = edges[0].bounds()
  for edge in edges { bounds = bounds.joined(edge.bounds()) }
  bounds
}

fn Edge.meets(self, other: Edge) -> Bool {
  if not @bounds().overlaps(other.bounds()) { return false }
  @has(other.from)
    or @has(other.to)
    or other.has(@from)
    or other.has(@to)
    or (@straddles(other) and other.straddles(self))
}

fn Edge.length(self) -> F64 { F64(@to.x - @from.x).hypot(F64(@to.y - @from.y)) }

fn Edge.squared_distance_to(self, point: Point) -> F64 {
  (dx, dy) = (F64(@to.x - @from.x), F64(@to.y - @from.y))
  (x, y) = (F64(point.x - @from.x), F64(point.y - @from.y))
  along = ((x * dx + y * dy) / (dx * dx + dy * dy)).clamp(0.0, 1.0)
  (x - along * dx).powi(2) + (y - along * dy).powi(2)
}

// How far to the right of the point the edge passes, at the point's height. A level edge has no
// one answer, but its ends are also those of its neighbors.
fn Edge.offset_from(self, point: Point) -> F64? {
  if @from.y == @to.y or not (min(@from.y, @to.y) <= point.y <= max(@from.y, @to.y)) { return none }
  F64(@side(point)) / F64(@to.y - @from.y)
}

fn Point.transposed(self) -> Point { Point { x: @y, y: @x } }
fn Edge.transposed(self) -> Edge { Edge { from: @from.transposed(), to: @to.transposed() } }

// A closed line that never touches itself.
pub type Outline {
  pub readonly edges: List<Edge>,
  pub readonly low: Point,   // The lower left corner of the box around it.
  pub readonly high: Point,  // The upper right corner.
  // The box is cut into level bands, and each lists the edges that reach into it. Sand asks about
  // millions of points, and this way each looks at only a few edges.
  bands: List<List<Edge>>,
  band_height: Int where it >= 1,
}
  claim every i in 0..@edges.size { is_clear_of_later(@edges, i) }

  // Each band has just the edges that reach into it.
  claim @bands.size == band_count and 0 <= @high.y - @low.y < band_count * @band_height
  claim every band in 0..band_count {
    @bands[band] == @edges.filter(edge => edge.reaches(band, @low.y, @high.y, @band_height))
  }

// The edge meets none after it but its neighbors, which for the first edge include the last.
spec fn is_clear_of_later(edges: [Edge], i: Int) -> Bool {
  0 <= i and every j in i + 2..min(edges.size, i + edges.size - 1) { not edges[i].meets(edges[j]) }
}

const band_count = 256

// The nearest band, for a height that's above or below them all.
fn band_at(y: Coordinate, bottom: Coordinate, top: Coordinate, band_height: Int) -> Int {
  (y.clamp(bottom, top) - bottom) / band_height
}

fn Edge.reaches(self, band: Int, bottom: Coordinate, top: Coordinate, band_height: Int) -> Bool {
  band_at(min(@from.y, @to.y), bottom, top, band_height) <= band
    and band <= band_at(max(@from.y, @to.y), bottom, top, band_height)
}

pub type OutlineError = too_few_points | touches_itself(near: Point)

// Joins the points in order, and the last to the first. They may go around in either direction.
pub fn Outline.new(points: [Point]) -> Outline {
  edges = List
    .filled_by(points.size, i => Edge { from: points[i], to: points[(i + 1) % points.size] })
    .filter(edge => edge.from != edge.to)
  if edges.size < 3 { fail OutlineError.too_few_points }
  if first_contact(edges) is some(near) { fail OutlineError.touches_itself(near) }

  Bounds { low, high } = bounds_of(edges)
  band_height = (high.y - low.y) / band_count + 1
  bands = List.filled_by(band_count, band => {
    edges.filter(edge => edge.reaches(band, low.y, high.y, band_height))
  })

  Outline { edges, low, high, bands, band_height }
}

// A traced rim has too many edges to compare each pair, so it's boxed in stretches of this many.
const stretch_size = 256

// Returns the start of an edge that doubles back, or meets one that isn't its neighbor.
fn first_contact(edges: [Edge]) -> Point? {
  claim if result is none {
    every i in 0..edges.size { is_clear_of_later(edges, i) }
  }

  stretches = List.filled_by(edges.size.ceil_div(stretch_size), n => {
    bounds_of(edges[n * stretch_size..min((n + 1) * stretch_size, edges.size)])
  })

  for i, edge in edges {
    next = edges[(i + 1) % edges.size]
    if edge.has(next.to) or next.has(edge.from) { return next.from }

    // The last edge is a neighbor of the first.
    end = if i == 0 { edges.size - 1 } else { edges.size }
    var j = i + 2
    while j < end {
      invariant every k in i + 2..min(j, end) { not edge.meets(edges[k]) }

      if stretches[j / stretch_size].overlaps(edge.bounds()) {
        if edge.meets(edges[j]) { return edges[j].from }
        j += 1
      } else {
        j = (j / stretch_size + 1) * stretch_size
      }
    }
  }

  none
}

fn Outline.band_of(self, point: Point) -> Int { band_at(point.y, @low.y, @high.y, @band_height) }

// What "inside" means: the point isn't on the rim, and a ray going right from it crosses the rim an
// odd number of times. This shares nothing with the code that it judges.
pub spec fn encloses(edges: [Edge], point: Point) -> Bool {
  not edges.any(edge => lies_on(edge, point))
    and edges.count(edge => crosses_ray(edge, point)) % 2 == 1
}

// Seen from the point, the edge's two ends are in line, and aren't on the same side of it.
pub spec fn lies_on(edge: Edge, point: Point) -> Bool {
  (ax, ay) = (edge.from.x - point.x, edge.from.y - point.y)
  (bx, by) = (edge.to.x - point.x, edge.to.y - point.y)
  ax * by == ay * bx and min(ax, bx) <= 0 <= max(ax, bx) and min(ay, by) <= 0 <= max(ay, by)
}

// One end is above the point and the other isn't, and at the point's height it's to the right.
pub spec fn crosses_ray(edge: Edge, point: Point) -> Bool {
  (lower, upper) = if edge.from.y < edge.to.y { (edge.from, edge.to) } else { (edge.to, edge.from) }
  lower.y <= point.y < upper.y
    and lower.x * (upper.y - point.y) + upper.x * (point.y - lower.y)
      > point.x * (upper.y - lower.y)
}

pub fn Outline.contains(self, point: Point) -> Bool {
  claim result == encloses(@edges, point)
  claim never panics

  var is_inside = false
  nearby = @bands[@band_of(point)]
  for i, edge in nearby {
    invariant not nearby[..i].any(seen => lies_on(seen, point))
    invariant is_inside == (nearby[..i].count(seen => crosses_ray(seen, point)) % 2 == 1)

    if edge.has(point) { return false }
    if edge.passes_right_of(point) { is_inside = not is_inside }
  }

  is_inside
}

// Whether a straight line between two points touches the rim.
pub fn Outline.parts(self, from: Point, to: Point) -> Bool {
  line = Edge { from, to }
  (first, last) = (@band_of(from), @band_of(to))
  @bands[min(first, last)..=max(first, last)].any(edges => edges.any(edge => edge.meets(line)))
}

// False if no line from the point, up to this long, can leave the skin and come back onto it. Such
// a line would cross one edge from its left, and another from its right.
pub fn Outline.has_gap_near(self, point: Point, distance: F64) -> Bool {
  nearby = @edges.filter(edge => edge.squared_distance_to(point) <= distance.powi(2))
  nearby.any(edge => edge.side(point) >= 0) and nearby.any(edge => edge.side(point) <= 0)
}

// The width and height of the box around it.
pub fn Outline.size(self) -> (F64, F64) { (F64(@high.x - @low.x), F64(@high.y - @low.y)) }

pub fn Outline.center(self) -> Point {
  Point { x: (@low.x + @high.x) / 2, y: (@low.y + @high.y) / 2 }
}

// In square micrometers.
pub fn Outline.area(self) -> F64 {
  var twice = 0.0
  for edge in @edges { twice += F64(edge.side(@low)) }
  twice.abs() / 2.0
}

pub fn Outline.perimeter(self) -> F64 { @edges.sum(edge => edge.length()) }

// The width of a long strip, or the radius of a circle.
pub fn Outline.mean_width(self) -> F64 { 2.0 * @area() / @perimeter() }

// How far the point is from the nearest part of the rim.
pub fn Outline.clearance(self, point: Point) -> F64 {
  home = @band_of(point)
  var squared = F64.infinity()
  for step in 0..band_count {
    for band in [home - step, home + step] {
      edges = @bands.get(band) else continue
      for edge in edges { squared = min(squared, edge.squared_distance_to(point)) }
    }

    // The bands that are left are at least this far away.
    if F64(step * @band_height).powi(2) >= squared { break }
  }

  squared.sqrt()
}

pub table Direction | dx: Int | dy: Int {
  right             | 1       | 0
  up                | 0       | 1
  left              | -1      | 0
  down              | 0       | -1
}

// How far one can go from a point inside before touching the rim.
pub fn Outline.room(self, point: Point, toward: Direction) -> F64 {
  var nearest = F64.infinity()
  for edge in @edges {
    offset = if toward.dy == 0 {
      edge.offset_from(point)
    } else {
      edge.transposed().offset_from(point.transposed())
    }

    ahead = F64(toward.dx + toward.dy) * (offset else continue)
    if ahead > 0.0 { nearest = min(nearest, ahead) }
  }

  nearest
}

// The stretches of the level line at height y that lie within the rim, from left to right.
pub fn Outline.spans(self, y: Coordinate) -> List<(F64, F64)> {
  crossings = @edges
    .filter(edge => (edge.from.y <= y) != (edge.to.y <= y))
    .filter_map(edge => edge.offset_from(Point { x: 0, y }))
    .sorted_by(x => x)
  List.filled_by(crossings.size / 2, i => (crossings[2 * i], crossings[2 * i + 1]))
}
