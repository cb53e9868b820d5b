// Reads a sheet of drawings back from its SVG, as a viewer would.
import ./outline { Point }

// `attributes` is the tag as it's written, and `text` is what follows it.
pub data Tag { name: Text, attributes: Text, text: Text }

pub fn Tag.get(self, name: Str) -> Str? { (try @attributes.cut_text(" {name}=\"").1).cut('"').0 }

pub fn Tag.number(self, name: Str) -> F64 {
  @get(name)?.to_float() else panic("<{@name}> has a number for {name}")
}

pub fn tags(page: Str) -> List<Tag> {
  page.split('<').filter(piece => piece.contains(">")).map(piece => {
    (attributes, text) = piece.cut('>')
    Tag { name: attributes.cut(' ').0, attributes, text: text else "" }
  })
}

// One drawing of the drum: the tags from its transform down to its two lines of caption.
pub data Figure { tags: List<Tag> }

pub fn figures(page: Str) -> List<Figure> {
  var found = List<Figure>()
  for tag in tags(page) {
    if tag.get("transform") is not none { found.push(Figure { tags: [] }) }
    if not found.is_empty() and found[found.size - 1].captions().size < 2 {
      found[found.size - 1].tags.push(tag)
    }
  }

  found
}

pub fn Figure.named(self, name: Str) -> List<Tag> { @tags.filter(tag => tag.name == name) }

pub fn Figure.captions(self) -> List<Text> { @named("text").map(tag => tag.text) }

// Where a point of the drum is shown, in pixels right of and below the page's corner.
pub fn Figure.on_page(self, at: Point) -> (F64, F64) {
  var x = F64(at.x) / 1000.0, y = F64(at.y) / 1000.0
  transform = @tags[0].get("transform") else panic("a figure starts with a transform")
  for step in transform.trim_suffix(")").split(')').list().reversed() {
    words = step.replace("(", " ").words().map(word => copy word)
    match (words[0][..], words[1..].filter_map(word => word.to_float())[..]) {
      ("translate", [dx, dy]) => (x, y) = (x + dx, y + dy)
      ("scale", [across, down]) => (x, y) = (x * across, y * down)
      else => panic("a transform only moves and scales")
    }
  }

  (x, y)
}

// How many pixels wide a length on the drum is shown, given in millimeters.
pub fn Figure.pixels(self, length: F64) -> F64 {
  length * (@on_page(Point { x: 1000, y: 0 }).0 - @on_page(Point { x: 0, y: 0 }).0)
}

// Reads a number of millimeters, which has to be written to the micrometer.
pub fn micrometers(word: Str) -> Int? {
  if (word.cut('.').1 else "").size > 3 { panic("a place has at most three decimals") }
  (1000.0 * try word.to_float()).round().to_int()
}

// A path's level lines, each as its start and how far it goes to the right.
pub fn Tag.strokes(self) -> List<(Point, Int)> {
  path = @get("d") else panic("a path has data")
  path.split('M').list()[1..].map(stroke => {
    numbers =
      stroke.replace("h", " ").words().map(word => micrometers(word) else panic("it's a number"))
    [x, y, length] = numbers[..] else panic("a stroke is a move and a level line")
    (Point { x, y }, length)
  })
}

// How much paint of this color the figure's strokes put on a point: the sum of their opacities.
pub fn Figure.paint(self, color: Str, at: Point) -> F64 {
  @named("path").filter(path => path.get("stroke") == color).sum(path => {
    half_width = 1000.0 * path.number("stroke-width") / 2.0
    layers = path.strokes().count(((start, length)) => {
      F64((at.y - start.y).abs()) < half_width
        and start.x + min(length, 0) <= at.x < start.x + max(length, 0)
    })

    F64(layers) * path.number("stroke-opacity")
  })
}
