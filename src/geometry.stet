// Points on the farm. Everything is measured in whole decimetres, so that tests such as "do these
// fences meet?" are exact.

pub const metre = 10

// The map is 10 km each way. This bound keeps the products of coordinates within an Int.
pub const extent = 10_000 * metre

pub type Coordinate = Int where 0 <= it <= extent

// x runs east and y runs south, from the map's north-west corner.
pub data Point { x: Coordinate, y: Coordinate }

pub Point is Shown {
  fn text(self) -> Text { "{metres(@x)} east, {metres(@y)} south" }
}

// Writes a length in metres, with a decimal only if it needs one.
pub fn metres(length: Size) -> Text {
  whole = (length / metre).with_commas()
  if length % metre == 0 { "{whole} m" } else { "{whole}.{length % metre} m" }
}

expect metres(0) == "0 m" and metres(65) == "6.5 m" and metres(12_340) == "1,234 m"
