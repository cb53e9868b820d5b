// A square grid laid over the skin. Only the points inside the outline are kept.
import ./outline { Direction, Outline, Point }

// What's next to a node: another node, or the rim at this fraction of the spacing. Knowing the
// fraction keeps a slanted or curved rim from acting like a staircase.
pub type Arm = node(Size) | rim(F64)

pub data Node {
  at: Point,
  arms: List<Arm>,  // One for each of `Direction.all`.
  clearance: F64,   // The distance to the rim.
  is_by_gap: Bool,  // Whether a slit or a notch may cut it off from some of the skin in its cells.
}

pub fn Node.arm(self, toward: Direction) -> Arm { @arms[Int(toward)] }

pub type Grid {
  pub readonly spacing: Int,       // in micrometers
  pub readonly nodes: List<Node>,  // row by row, from left to right
  outline: Outline,
  origin: Point,
  by_column_and_row: Map<(Int, Int), Size>,
}

// The outline is so thin that it would mostly fall between the grid's points.
pub data TooNarrow {}

// Lays about `wanted` points over the outline.
pub fn Grid.new(outline: Outline, wanted: Int) -> Grid {
  require wanted >= 1

  spacing = (outline.area() / F64(wanted)).sqrt().ceil().to_int() else panic("an area is finite")
  if outline.mean_width() < 2.0 * F64(spacing) { fail TooNarrow {} }

  // A grid that's centered on the drum shares its mirror lines.
  var grid = Grid {
    spacing,
    nodes: [],
    outline,
    origin: outline.center(),
    by_column_and_row: Map(),
  }

  grid.place_nodes()
  for (column, row), index in grid.by_column_and_row {
    grid.nodes[index].arms = Direction.all.map(toward => {
      beyond = grid.by_column_and_row.get((column + toward.dx, row + toward.dy))
      is_far_from_rim = grid.nodes[index].clearance > grid.cell_reach()
      if is_far_from_rim {
        return Arm.node(beyond else panic("every point inside is a node"))
      }

      // A slit can run between two nodes.
      room = outline.room(grid.nodes[index].at, toward) / F64(spacing)
      if beyond is some(next) and room > 1.0 { Arm.node(next) } else { Arm.rim(room) }
    })
  }

  grid
}

fn Grid.place_nodes(edit self) {
  last_row = (@outline.high.y - @origin.y) / @spacing
  for row in (@outline.low.y - @origin.y) / @spacing..=last_row {
    y = @origin.y + row * @spacing
    for (start, end) in @outline.spans(y) {
      for column in @steps(start, @origin.x).0..=@steps(end, @origin.x).0 {
        x = @origin.x + column * @spacing
        if x < @outline.low.x or @by_column_and_row.has((column, row)) { continue }
        at = Point { x, y }
        if not @outline.contains(at) { continue }
        @by_column_and_row[(column, row)] = @nodes.size
        clearance = @outline.clearance(at)
        is_by_gap = clearance < @cell_reach() and @outline.has_gap_near(at, @cell_reach())
        @nodes.push(Node { at, arms: [], clearance, is_by_gap })
      }
    }
  }
}

// A little more than a cell's diagonal.
fn Grid.cell_reach(self) -> F64 { 1.5 * F64(@spacing) }

// The whole spacings from `origin` to `position`, and the fraction of one that's left over.
fn Grid.steps(self, position: F64, origin: Int) -> (Int, F64) {
  exact = (position - F64(origin)) / F64(@spacing)
  (exact.floor().to_int() else panic("a position is near the drum"), exact - exact.floor())
}

// Visits the nodes around a place, each with its share in a bilinear interpolation. The shares of
// corners beyond the rim are left out, even if they're on the skin again across a slit.
pub fn Grid.each_share(self, x: F64, y: F64, visit: fn(Size, F64)) {
  (column, across) = @steps(x, @origin.x)
  (row, up) = @steps(y, @origin.y)
  for (dx, x_share) in [(0, 1.0 - across), (1, across)] {
    for (dy, y_share) in [(0, 1.0 - up), (1, up)] {
      node = @by_column_and_row.get((column + dx, row + dy)) else continue
      if @nodes[node].is_by_gap and @is_cut_off(node, x, y) { continue }
      visit(node, x_share * y_share)
    }
  }
}

fn Grid.is_cut_off(self, node: Size, x: F64, y: F64) -> Bool {
  @outline.parts(@nodes[node].at, Point.nearest(x, y) else panic("a place on the skin is in range"))
}

// Reads a field that has a value for each node, at any point on the skin.
pub fn Grid.sample(self, field: [F64], at: Point) -> F64 {
  require field.size == @nodes.size

  var value = 0.0, clearance = 0.0
  @each_share(F64(at.x), F64(at.y), (node, share) => {
    value += share * field[node]
    clearance += share * @nodes[node].clearance
  })

  // The rim may run through this cell, and the field has to reach zero there, not at the cell's far
  // side. Near the rim, motion is in proportion to the distance from it.
  is_near_rim = 0.0 < clearance < @cell_reach()
  if is_near_rim { value * @outline.clearance(at) / clearance } else { value }
}
