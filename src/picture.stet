// The sheet of drawings, as SVG. Each drum is drawn in its own millimeters, to the micrometer, so a
// grain is written at the very place that was found to be inside the outline.
import markup
import ./drum { Drum }
import ./grid { Grid }
import ./outline { Outline, Point, micrometers_per_mm }
import ./regions { Motion, motion_of }
import ./report { format_hertz, strongest, tuning_lines, warning }
import ./study { Entry, Plate, Study }

const page_width = 1280
const margin = 40
const gap = 24
const caption_height = 50

const style: Html = embed "picture_style.svg"

// Where one drawing goes on the page.
data Frame { x: Int, y: Int, width: Int, height: Int }

pub fn svg(study: Study, plates: [Plate], title: Str) -> Text {
  (tuning, below_tuning) = tuning_section(study, 120)
  (banner, top) = warning_section(study, below_tuning)
  (sand, middle) = plate_section(study, plates, top)
  (patterns, bottom) = pattern_section(study, middle + 84)
  height = bottom + margin - gap
  page: Html = """
    <svg xmlns="http://www.w3.org/2000/svg" width="{page_width}" height="{height}" viewBox="0 0 {page_width} {height}">
    {style}
    <defs>
    <path id="rim" d="{rim_path(study.drum.outline)}"/>
    <clipPath id="skin"><use href="#rim"/></clipPath>
    </defs>
    <rect width="100%" height="100%" fill="#14161b"/>
    {header(study.drum, title)}
    {tuning}{banner}{sand}
    <text class="title" x="{margin}" y="{middle + 34}">Natural patterns</text>
    <text x="{margin}" y="{middle + 60}">From the lowest pitch upward. Orange rises as blue falls. A dim pattern is still at the driving spot, so it's left out of the sand.</text>
    {patterns}
    </svg>

    """
  page.xml()
}

// In micrometers, a place that's 9 m from 0 0 would be too far out for a browser to paint.
fn in_mm(micrometers: Int) -> F64 { F64(micrometers) / micrometers_per_mm }

fn place(at: Point) -> Text { "{in_mm(at.x)} {in_mm(at.y)}" }

fn rim_path(outline: Outline) -> Text {
  "M{outline.edges.map(edge => place(edge.from)).join("L")}Z"
}

fn header(drum: Drum, title: Str) -> Html {
  (width, height) = drum.outline.size()
  size =
    "{(width / micrometers_per_mm).round_to(1)} × {(height / micrometers_per_mm).round_to(1)} mm"
  weights = if drum.weights.is_empty() { "" } else { ", and the blue patches are weights" }
  """
    <text class="title" x="{margin}" y="60">{title}</text>
    <text x="{margin}" y="86">{size}, with a skin of {drum.density} g/m² at {drum.tension} N/m. The red ring is the driving spot{weights}.</text>
    """
}

// The lines that come before the tables, if there are any. Returns them, and where they end.
fn tuning_section(study: Study, top: Int) -> (List<Html>, Int) {
  (lines, line_height) = (tuning_lines(study), 26)
  if lines.is_empty() { return ([], top) }
  var texts = List<Html>()
  for i, line in lines {
    texts.push("""
      <text class="label" x="{margin}" y="{top + 12 + i * line_height}">{line}</text>

      """)
  }

  (texts, top + lines.size * line_height + gap / 2)
}

// A bright band with the table's warning, if it has one. Returns it, and where the sand can start.
fn warning_section(study: Study, top: Int) -> (Html, Int) {
  sentence = warning(study.entries) else return ("", top)
  height = 44
  banner: Html = """
    <rect x="{margin}" y="{top}" width="{page_width - 2 * margin}" height="{height}" rx="6" fill="#a3281a"/>
    <text class="label" x="{margin + 16}" y="{top + 28}">{sentence}</text>

    """
  (banner, top + height + gap)
}

// Lays out rows of frames from `top` down, with room for a caption under each. Returns them, and
// where they end.
fn frames(outline: Outline, count: Int, columns: Int, top: Int) -> (List<Frame>, Int) {
  (drum_width, drum_height) = outline.size()
  width = (page_width - 2 * margin - (columns - 1) * gap) / columns
  height =
    (F64(width) * drum_height / drum_width).to_int_clamped(width / 4, min(width * 5 / 4, 760))
  row_height = height + caption_height + gap
  placed = List.filled_by(count, i => {
    Frame {
      x: margin + i % columns * (width + gap),
      y: top + i / columns * row_height,
      width,
      height,
    }
  })

  (placed, top + count.ceil_div(columns) * row_height)
}

// How many of the drum's millimeters a pixel stands for, with a little room left for the hoop.
fn Frame.pixel(self, outline: Outline) -> F64 {
  (width, height) = outline.size()
  max(width / F64(@width - 10), height / F64(@height - 10)) / micrometers_per_mm
}

// Draws the drum with `content` on its skin, and two lines of caption.
fn Frame.figure(self, outline: Outline, content: Html, label: Str, detail: Str) -> Html {
  pixel = @pixel(outline)
  (x, bottom) = (@x + @width / 2, @y + @height)
  center = outline.center()
  transform = "translate({x} {@y + @height / 2}) scale({1.0 / pixel} {-1.0 / pixel}) translate({in_mm(-center.x)} {in_mm(-center.y)})"
  """
    <g transform="{transform}">
    <use href="#rim" fill="none" stroke="#7d5a36" stroke-width="{8.0 * pixel}" stroke-linejoin="round"/>
    <use href="#rim" fill="#242a35"/>
    <g clip-path="url(#skin)">{content}</g>
    </g>
    <text class="label caption" x="{x}" y="{bottom + 24}">{label}</text>
    <text class="caption" x="{x}" y="{bottom + 43}">{detail}</text>

    """
}

fn plate_section(study: Study, plates: [Plate], top: Int) -> (List<Html>, Int) {
  count = plates.size
  columns = if count == 4 { 2 } else if count > 9 { 4 } else { count.clamp(1, 3) }
  (placed, bottom) = frames(study.drum.outline, count, columns, top)
  (List.filled_by(count, i => plate_figure(study, plates[i], placed[i])), bottom)
}

fn plate_figure(study: Study, plate: Plate, frame: Frame) -> Html {
  pixel = frame.pixel(study.drum.outline)
  grain_width = pixel * (0.7 + F64(min(frame.width, frame.height)) / 700.0)

  // The sand goes on last, so that nothing hides a grain.
  content: Html = """
    {markers(study.drum, pixel)}
    <path class="sand" stroke="#f6e3b4" stroke-width="{grain_width}" stroke-linecap="round" d="{dots(plate.grains)}"/>
    """
  hertz = plate.blend.hertz
  label = "{format_hertz(hertz)} Hz · {study.spectrum.ratio(hertz).to_fixed(3)}×"
  frame.figure(
    study.drum.outline,
    content,
    label,
    "patterns: {strongest(plate.blend.shares(study.spectrum))}",
  )
}

fn pattern_section(study: Study, top: Int) -> (List<Html>, Int) {
  (placed, bottom) = frames(study.drum.outline, study.entries.size, 6, top)
  (List.filled_by(placed.size, i => pattern_figure(study, study.entries[i], placed[i])), bottom)
}

fn pattern_figure(study: Study, entry: Entry, frame: Frame) -> Html {
  grid = study.spectrum.grid
  shape = study.spectrum.patterns[entry.number - 1].drawing(grid)
  opacity = if entry.is_driven { 0.3 } else { 0.1 }

  // Each layer is see-through, so the color deepens where the skin moves more.
  var layers = List<Html>()
  for (motion, color) in [(Motion.up, "#ff9a4d"), (Motion.down, "#4db2ff")] {
    for level in [0.0, 0.2, 0.4, 0.6, 0.8] {
      path = stripes(grid, node => motion_of(shape[node]) == motion and shape[node].abs() > level)
      layers.push("""
        <path stroke="{color}" stroke-opacity="{opacity}" stroke-width="{in_mm(grid.spacing)}" d="{path}"/>

        """)
    }
  }

  label = "{entry.number}: {entry.ratio.to_fixed(3)}×"
  detail = "{format_hertz(entry.hertz)} Hz, {entry.regions.with_noun("region", "regions")}"
  frame.figure(
    study.drum.outline,
    "{layers}{markers(study.drum, frame.pixel(study.drum.outline))}",
    label,
    detail,
  )
}

// Covers the cells of the chosen nodes, with a level line for each run of them.
fn stripes(grid: Grid, is_chosen: fn(Int) -> Bool) -> Text {
  var path = "", run = 0
  for index, node in grid.nodes {
    if not is_chosen(index) { continue }
    run += grid.spacing
    if node.arm(:right) is :node(next) and is_chosen(next) { continue }
    path.add("M{in_mm(node.at.x + grid.spacing / 2)} {in_mm(node.at.y)}h{in_mm(-run)}")
    run = 0
  }

  path
}

// A line of no length with round ends is a dot.
fn dots(grains: [Point]) -> Text { grains.map(at => "M{place(at)}h0").join("") }

fn markers(drum: Drum, pixel: F64) -> List<Html> {
  var marks = List<Html>()
  for weight in drum.weights {
    radius = max(weight.width_mm / 2.0, 2.0 * pixel)
    marks.push("""
      <circle cx="{in_mm(weight.center.x)}" cy="{in_mm(weight.center.y)}" r="{radius}" fill="#6f9fd8" fill-opacity="0.3"/>
      """)
  }

  marks.push("""
    <circle cx="{in_mm(drum.drive.x)}" cy="{in_mm(drum.drive.y)}" r="{4.0 * pixel}" fill="#14161b" stroke="#ff6b57" stroke-width="{1.5 * pixel}"/>
    """)
  marks
}
