// Puts marks and lines on the screen, given where they are on the map.
import extra/tui { Color, Frame, Style }
import ./geometry { Point }
import ./lines { Line }
import ./viewport { Cell, Viewport }

// A character's column and row.
type Place = (Int, Int)

// The bit for each dot of a Braille character, by its row and then its column.
const dot_bits: [[u32; 2]; 4] = [[0x01, 0x08], [0x02, 0x10], [0x04, 0x20], [0x40, 0x80]]
const blank_braille: u32 = 0x2800

// A cell is this many dots each way.
const cell_dots = 4

pub type Canvas {
  pub readonly frame: Frame,
  viewport: Viewport,
  // The ground's colours, which show behind whatever is drawn on them.
  backgrounds: Map<Cell, Color> = Map(),
  dots: Map<Place, u32> = Map(),
}

pub fn Canvas.new(viewport: Viewport) -> Canvas {
  Canvas { frame: Frame.new((2 * viewport.columns, viewport.rows)), viewport }
}

// The dot that holds this point. A cell's centre is in the middle of its first character.
fn Canvas.dot_of(self, point: Point) -> (Int, Int) {
  (size, corner) = (@viewport.cell_size(), @viewport.top_left)
  (
    cell_dots * point.x / size + 1 - cell_dots * corner.column,
    cell_dots * point.y / size + 2 - cell_dots * corner.row,
  )
}

pub fn Canvas.place_of(self, point: Point) -> Place {
  (x, y) = @dot_of(point)
  (x.floor_div(2), y.floor_div(4))
}

// Fills the cell whose centre this is.
pub fn Canvas.fill(edit self, centre: Point, text: Str, style: Style) {
  (column, row) = @place_of(centre)
  @frame.put(column, row, text, style)
  @backgrounds[Cell { column: column / 2, row }] = style.background
}

fn Canvas.put(edit self, place: Place, text: Str, style: Style) {
  (column, row) = place
  behind = @backgrounds.get(Cell { column: column.floor_div(2), row }) else return
  background = if style.background is :usual { behind } else { style.background }
  @frame.put(column, row, text, Style { ..style, background })
}

pub fn Canvas.mark(edit self, point: Point, text: Str, style: Style) {
  @put(@place_of(point), text, style)
}

// A line that's level or upright is drawn with these characters, and any other with dots.
pub data Pen { level: Str, upright: Str, style: Style }

pub fn Canvas.trace(edit self, line: Line, pen: Pen) {
  ((left, top), (right, bottom)) = (@place_of(line.a), @place_of(line.b))
  if line.a.y == line.b.y {
    for column in in_sight(left, right, @frame.columns) {
      @put((column, top), pen.level, pen.style)
    }
  } else if line.a.x == line.b.x {
    for row in in_sight(top, bottom, @frame.rows) { @put((left, row), pen.upright, pen.style) }
  } else {
    @trace_dots(line, pen.style)
  }
}

fn Canvas.trace_dots(edit self, line: Line, style: Style) {
  ((ax, ay), (bx, by)) = (@dot_of(line.a), @dot_of(line.b))
  if (bx - ax).abs() > (by - ay).abs() {
    for x in in_sight(ax, bx, 2 * @frame.columns) { @add_dot(x, between(ax, ay, bx, by, x), style) }
  } else if ay != by {
    for y in in_sight(ay, by, 4 * @frame.rows) { @add_dot(between(ay, ax, by, bx, y), y, style) }
  }
}

fn Canvas.add_dot(edit self, x: Int, y: Int, style: Style) {
  place = (x.floor_div(2), y.floor_div(4))
  bits = @dots.get_or_insert(place, blank_braille) | dot_bits[y.floor_mod(4)][x.floor_mod(2)]
  @dots[place] = bits
  @put(place, "{Char.of(bits) else panic("every pattern of dots is a character")}", style)
}

// The numbers from one end to the other that are in 0..count.
fn in_sight(one_end: Int, other_end: Int, count: Size) -> List<Int> {
  var numbers = List<Int>()
  for number in max(min(one_end, other_end), 0)..min(max(one_end, other_end) + 1, count) {
    numbers.push(number)
  }

  numbers
}

// The nearest y to the line from (ax, ay) to (bx, by), at x.
fn between(ax: Int, ay: Int, bx: Int, by: Int, x: Int) -> Int {
  run = (bx - ax).abs()
  ay + (2 * (by - ay) * (x - ax).abs() + run).floor_div(2 * run)
}
