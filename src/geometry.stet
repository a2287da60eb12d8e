// Points on the farm. Everything is measured in whole decimetres, so that tests such as "do these
// fences meet?" are exact.

pub const metre = 10

// The map is 10 km each way. This bound keeps the products of coordinates within an Int.
pub const extent = 10_000 * metre

pub type Coordinate = Int where 0 <= it <= extent

// x runs east and y runs south, from the map's north-west corner.
pub data Point { x: Coordinate, y: Coordinate }

pub Point is Shown {
  fn text(self) -> Text { "{metres(@x)} east, {metres(@y)} south" }
}

// Writes a length in metres, with a decimal only if it needs one.
pub fn metres(length: Size) -> Text {
  whole = (length / metre).with_commas()
  if length % metre == 0 { "{whole} m" } else { "{whole}.{length % metre} m" }
}

expect metres(0) == "0 m" and metres(65) == "6.5 m" and metres(12_340) == "1,234 m"

// An upright rectangle, including its edges.
pub data Area { low: Point, high: Point } where low.x <= high.x and low.y <= high.y

// The smallest area that holds both points.
pub fn Area.around(a: Point, b: Point) -> Area {
  Area {
    low: Point { x: min(a.x, b.x), y: min(a.y, b.y) },
    high: Point { x: max(a.x, b.x), y: max(a.y, b.y) },
  }
}

// The smallest area that holds both areas.
pub fn Area.joined(self, other: Area) -> Area {
  Area.around(Area.around(@low, other.low).low, Area.around(@high, other.high).high)
}

pub fn Area.holds(self, point: Point) -> Bool {
  @low.x <= point.x <= @high.x and @low.y <= point.y <= @high.y
}

pub fn Area.overlaps(self, other: Area) -> Bool {
  @low.x <= other.high.x
    and other.low.x <= @high.x
    and @low.y <= other.high.y
    and other.low.y <= @high.y
}
