// What the ground is like. It's mapped in squares, each centred on a multiple of its size.
import ./geometry { Area, Coordinate, Point, extent, metre }

pub const square_size = 5 * metre

pub const max_squares = extent / square_size + 1

// A square's column or row.
type Index = Int where 0 <= it < max_squares

pub type Ground = grass | rock | stream

// Everything beyond the end of a row, or below the last row, is grass.
pub type Terrain { pub readonly rows: List<List<Ground>> = [] }

pub fn Terrain.new() -> Terrain { Terrain {} }

pub fn Terrain.of(take rows: List<List<Ground>>) -> Terrain {
  require rows.size <= max_squares and rows.all(row => row.size <= max_squares)

  Terrain { rows }
}

fn index_of(coordinate: Coordinate) -> Index { (coordinate + square_size / 2) / square_size }

// Returns the first and last of the squares whose centres are between `low` and `high`, or if
// there are none, the square that the middle of the stretch is in.
fn indexes_in(low: Coordinate, high: Coordinate) -> (Index, Index) {
  (first, last) = (low.ceil_div(square_size), high / square_size)
  middle = index_of((low + high) / 2)
  if first <= last { (first, last) } else { (middle, middle) }
}

// The centre of the square that this point is in.
pub fn square_centre(point: Point) -> Point {
  Point { x: index_of(point.x) * square_size, y: index_of(point.y) * square_size }
}

fn Terrain.square(self, column: Index, row: Index) -> Ground {
  if row < @rows.size and column < @rows[row].size { @rows[row][column] } else { :grass }
}

pub fn Terrain.at(self, point: Point) -> Ground { @square(index_of(point.x), index_of(point.y)) }

// What stands out in an area when it's seen from afar: a stream before rock, and rock before grass.
pub fn Terrain.feature_in(self, area: Area) -> Ground {
  (left, right) = indexes_in(area.low.x, area.high.x)
  (top, bottom) = indexes_in(area.low.y, area.high.y)
  var feature = Ground.grass
  for row in top..min(bottom + 1, @rows.size) {
    for column in left..min(right + 1, @rows[row].size) {
      match @rows[row][column] {
        :stream => return :stream
        :rock => feature = :rock
        :grass => {}
      }
    }
  }

  feature
}

fn Terrain.set(edit self, column: Index, row: Index, ground: Ground) {
  if @square(column, row) == ground { return }
  @rows.grow_to(row + 1, [])
  @rows[row].grow_to(column + 1, :grass)
  @rows[row][column] = ground
}

pub fn Terrain.fill(edit self, area: Area, ground: Ground) {
  (left, right) = indexes_in(area.low.x, area.high.x)
  (top, bottom) = indexes_in(area.low.y, area.high.y)
  for row in top..=bottom {
    for column in left..=right { @set(column, row, ground) }
  }
}

// Draws a stream one square wide. Each square shares a side with the next, since a fence could
// slip between two that touched only at a corner.
pub fn Terrain.add_stream(edit self, from: Point, to: Point) {
  (start_column, start_row) = (index_of(from.x), index_of(from.y))
  (east, south) = (index_of(to.x) - start_column, index_of(to.y) - start_row)
  var across = 0, down = 0
  loop {
    @set(start_column + across * east.sign(), start_row + down * south.sign(), :stream)
    if across == east.abs() and down == south.abs() { return }
    if (2 * across + 1) * south.abs() < (2 * down + 1) * east.abs() {
      across += 1
    } else {
      down += 1
    }
  }
}
