// The part of the map that's on the screen, and the cursor in it. The screen shows the map as
// square cells, each of which is two characters wide and one tall.
import ./geometry { Area, Point, extent, metre }

// The sizes that a cell can have. Each divides the map's extent.
const cell_sizes = [1, 2, 5, 10, 20, 50, 100, 200, 500, 1000]

type Zoom = Int where 0 <= it < cell_sizes.size

// How many cells stay in sight beyond the cursor, if there's room.
const margin = 2

// A cell is centred on its column and row times the size of a cell.
pub data Cell { column: Int, row: Int }

pub type Viewport {
  pub readonly cursor: Point = Point { x: 20 * metre, y: 20 * metre },
  pub readonly top_left: Cell = Cell { column: 0, row: 0 },
  pub readonly columns: Size = 0,
  pub readonly rows: Size = 0,
  zoom: Zoom = 3,
}

pub fn Viewport.new() -> Viewport { Viewport {} }

pub fn Viewport.cell_size(self) -> Size { cell_sizes[@zoom] * metre }

// From further off, the line posts would hide the wire.
pub fn Viewport.shows_line_posts(self, gap_limit: Size) -> Bool { gap_limit >= 2 * @cell_size() }

pub fn Viewport.cell_of(self, point: Point) -> Cell {
  size = @cell_size()
  Cell { column: (point.x + size / 2) / size, row: (point.y + size / 2) / size }
}

// Returns none for a cell that's off the map.
pub fn Viewport.centre_of(self, cell: Cell) -> Point? {
  (x, y) = (cell.column * @cell_size(), cell.row * @cell_size())
  if 0 <= x <= extent and 0 <= y <= extent { Point { x, y } } else { none }
}

// The part of the map that's in the same cell as this point.
pub fn Viewport.area_around(self, point: Point) -> Area {
  (cell, size) = (@cell_of(point), @cell_size())
  (x, y) = (cell.column * size - size / 2, cell.row * size - size / 2)
  Area {
    low: Point { x: max(x, 0), y: max(y, 0) },
    high: Point { x: min(x + size - 1, extent), y: min(y + size - 1, extent) },
  }
}

pub fn Viewport.cursor_area(self) -> Area { @area_around(@cursor) }

// Moves the cursor by whole cells. It stops at the edge of the map.
pub fn Viewport.move_cursor(edit self, east: Int, south: Int) {
  cell = @cell_of(@cursor)
  size = @cell_size()
  @cursor = Point {
    x: ((cell.column + east) * size).clamp(0, extent),
    y: ((cell.row + south) * size).clamp(0, extent),
  }

  @follow_cursor()
}

// Moves the cursor to the cell that holds this point.
pub fn Viewport.go_to(edit self, point: Point) {
  @cursor = point
  @move_cursor(0, 0)
}

pub fn Viewport.zoom_in(edit self) { @zoom_to(Zoom.of(@zoom - 1) else return) }

pub fn Viewport.zoom_out(edit self) { @zoom_to(Zoom.of(@zoom + 1) else return) }

// Keeps the cursor at the same place on the screen, as far as the map's edges allow.
fn Viewport.zoom_to(edit self, zoom: Zoom) {
  before = @cell_of(@cursor)
  @zoom = zoom
  after = @cell_of(@cursor)
  @top_left.column += after.column - before.column
  @top_left.row += after.row - before.row
  @move_cursor(0, 0)
}

// Centres an area on the screen, from as close as shows all of it.
pub fn Viewport.show(edit self, area: Area) {
  for zoom in 0..cell_sizes.size {
    @zoom = zoom
    (low, high) = (@cell_of(area.low), @cell_of(area.high))
    spare_columns = @columns - (high.column - low.column + 1)
    spare_rows = @rows - (high.row - low.row + 1)
    @top_left = Cell { column: low.column - spare_columns / 2, row: low.row - spare_rows / 2 }
    if spare_columns >= 0 and spare_rows >= 0 { break }
  }

  @go_to(Point { x: (area.low.x + area.high.x) / 2, y: (area.low.y + area.high.y) / 2 })
}

pub fn Viewport.resize(edit self, columns: Size, rows: Size) {
  (@columns, @rows) = (columns, rows)
  @follow_cursor()
}

fn Viewport.follow_cursor(edit self) {
  cell = @cell_of(@cursor)
  @top_left = Cell {
    column: scrolled(@top_left.column, @columns, cell.column),
    row: scrolled(@top_left.row, @rows, cell.row),
  }
}

// Returns the first of `count` cells to show, as near to `first` as keeps `wanted` in sight.
fn scrolled(first: Int, count: Size, wanted: Int) -> Int {
  if count == 0 { return first }
  spare = min(margin, (count - 1) / 2)
  max(first.clamp(wanted + spare + 1 - count, wanted - spare), 0)
}

type Move = step(i8, i8) | zoom_in | zoom_out | resize(u8, u8)

test "the cursor stays in sight, in the middle of a cell" (moves: List<Move>) {
  var viewport = Viewport.new()
  viewport.resize(20, 10)
  for move in moves {
    match move {
      :step(east, south) => viewport.move_cursor(east, south)
      :zoom_in => viewport.zoom_in()
      :zoom_out => viewport.zoom_out()
      :resize(columns, rows) => viewport.resize(Int(columns) + 1, Int(rows) + 1)
    }

    cell = viewport.cell_of(viewport.cursor)
    expect viewport.centre_of(cell) == viewport.cursor
    expect 0 <= cell.column - viewport.top_left.column < viewport.columns
    expect 0 <= cell.row - viewport.top_left.row < viewport.rows
  }
}

test "an area that's shown is all in sight" (a: Point, b: Point) {
  var viewport = Viewport.new()
  viewport.resize(25, 20)
  viewport.show(Area.around(a, b))
  for cell in [viewport.cell_of(a), viewport.cell_of(b)] {
    expect 0 <= cell.column - viewport.top_left.column < viewport.columns
    expect 0 <= cell.row - viewport.top_left.row < viewport.rows
  }
}
