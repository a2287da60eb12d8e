import ./geometry { Point, metre }

// A point, in metres.
pub fn at(east: Int, south: Int) -> Point { Point { x: east * metre, y: south * metre } }
