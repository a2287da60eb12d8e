// Puts marks and lines on the screen, given where they are on the map.
import extra/tui { Color, Frame, Style }
import ./geometry { Point }
import ./lines { Line }
import ./viewport { Cell, Viewport }

// A character's column and row.
type Place = (Int, Int)

// A dot's x and y. A character is two dots wide and four tall.
type Dot = (Int, Int)

// The bit for each dot of a Braille character, by its row and then its column.
const dot_bits: [[u32; 2]; 4] = [[0x01, 0x08], [0x02, 0x10], [0x04, 0x20], [0x40, 0x80]]
const blank_braille: u32 = 0x2800

// A cell is this many dots each way.
const cell_dots = 4

pub type Canvas {
  pub readonly frame: Frame,
  viewport: Viewport,
  // The ground's colours, which show behind whatever is drawn on them.
  backgrounds: Map<Cell, Color> = Map(),
  dots: Map<Place, u32> = Map(),
}

pub fn Canvas.new(viewport: Viewport) -> Canvas {
  Canvas { frame: Frame.new((2 * viewport.columns, viewport.rows)), viewport }
}

// The dot that holds this point. A cell's centre is in the middle of its first character.
fn dot_of(viewport: Viewport, point: Point) -> Dot {
  (size, corner) = (viewport.cell_size(), viewport.top_left)
  (
    cell_dots * point.x / size + 1 - cell_dots * corner.column,
    cell_dots * point.y / size + 2 - cell_dots * corner.row,
  )
}

fn place_of_dot(dot: Dot) -> Place { (dot.0.floor_div(2), dot.1.floor_div(4)) }

pub fn place_of(viewport: Viewport, point: Point) -> Place { place_of_dot(dot_of(viewport, point)) }

// Fills the cell whose centre this is.
pub fn Canvas.fill(edit self, centre: Point, text: Str, style: Style) {
  (column, row) = place_of(@viewport, centre)
  @frame.put(column, row, text, style)
  @backgrounds[Cell { column: column / 2, row }] = style.background
}

fn Canvas.put(edit self, place: Place, text: Str, style: Style) {
  (column, row) = place
  behind = @backgrounds.get(Cell { column: column.floor_div(2), row }) else return
  background = if style.background is :usual { behind } else { style.background }
  @frame.put(column, row, text, Style { ..style, background })
}

pub fn Canvas.mark(edit self, point: Point, text: Str, style: Style) {
  @put(place_of(@viewport, point), text, style)
}

// A line that's level or upright is drawn with these characters, and any other with dots.
pub data Pen { level: Str, upright: Str, style: Style }

pub fn Canvas.trace(edit self, line: Line, pen: Pen) {
  if is_slanting(line) {
    for dot in @dots_along(line) { @add_dot(dot, pen.style) }
  } else {
    text = if line.a.y == line.b.y { pen.level } else { pen.upright }
    for place in @places_along(line) { @put(place, text, pen.style) }
  }
}

// Puts a mark on what's in sight of a line, in a character that it's traced through. That's a third
// of the way along, since a narrow paddock's number would cover it in the middle. It keeps clear of
// `posts`, which would cover it too.
pub fn Canvas.label(edit self, line: Line, posts: Set<Point>, text: Str, style: Style) {
  var places = @places_along(line)
  if places.is_empty() { return }
  covered = Set.of(posts.map(post => place_of(@viewport, post)))
  places.retain(place => not covered.has(place))
  if not places.is_empty() { @put(places[places.size / 3], text, style) }
}

fn is_slanting(line: Line) -> Bool { line.a.x != line.b.x and line.a.y != line.b.y }

// The characters that a line passes through on the screen. A slanting line has one for each dot.
fn Canvas.places_along(self, line: Line) -> List<Place> {
  if is_slanting(line) { return @dots_along(line).map(place_of_dot) }
  ((left, top), (right, bottom)) = (place_of(@viewport, line.a), place_of(@viewport, line.b))
  if line.a.y == line.b.y {
    overlap(left, right, 0, @frame.columns, column => (column, top))
  } else {
    overlap(top, bottom, 0, @frame.rows, row => (left, row))
  }
}

fn Canvas.dots_along(self, line: Line) -> List<Dot> {
  dots_in(@viewport, line, (0, 0), @frame.columns, @frame.rows)
}

// Whether tracing the line puts a dot in this character.
pub fn has_dot_in(viewport: Viewport, line: Line, place: Place) -> Bool {
  is_slanting(line) and not dots_in(viewport, line, place, 1, 1).is_empty()
}

// The dots of a slanting line that are in a block of characters, given its top left one.
fn dots_in(viewport: Viewport, line: Line, corner: Place, columns: Size, rows: Size) -> List<Dot> {
  ((ax, ay), (bx, by)) = (dot_of(viewport, line.a), dot_of(viewport, line.b))
  (left, top, width, height) = (2 * corner.0, 4 * corner.1, 2 * columns, 4 * rows)
  if (bx - ax).abs() > (by - ay).abs() {
    overlap(ax, bx, left, width, x => (x, between(ax, ay, bx, by, x)))
      .filter(((_, y)) => top <= y < top + height)
  } else if ay != by {
    overlap(ay, by, top, height, y => (between(ay, ax, by, bx, y), y))
      .filter(((x, _)) => left <= x < left + width)
  } else {
    []
  }
}

fn Canvas.add_dot(edit self, dot: Dot, style: Style) {
  ((x, y), place) = (dot, place_of_dot(dot))
  bits = @dots.get_or_insert(place, blank_braille) | dot_bits[y.floor_mod(4)][x.floor_mod(2)]
  @dots[place] = bits
  @put(place, "{Char.of(bits) else panic("every pattern of dots is a character")}", style)
}

// An item for each number from one end to the other that's among the `count` that begin at `first`.
fn overlap<T>(
  one_end: Int,
  other_end: Int,
  first: Int,
  count: Size,
  item: fn(Int) -> T,
) -> List<T> {
  (low, high) = (min(one_end, other_end), max(one_end, other_end))
  var items = List<T>()
  for number in max(low, first)..min(high + 1, first + count) { items.push(item(number)) }
  items
}

// The nearest y to the line from (ax, ay) to (bx, by), at x.
fn between(ax: Int, ay: Int, bx: Int, by: Int, x: Int) -> Int {
  run = (bx - ax).abs()
  ay + (2 * (by - ay) * (x - ax).abs() + run).floor_div(2 * run)
}
