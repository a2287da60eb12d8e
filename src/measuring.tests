// The tests' own geometry. It measures in decimetres with floats, and uses none of the code's.
import ./geometry { Point }
import ./lines { Line }

pub type Spot = (F64, F64)

pub fn spot_at(point: Point) -> Spot { (F64(point.x), F64(point.y)) }

// The spot that's this share of the way along a line.
pub fn spot_on(line: Line, share: F64) -> Spot {
  (
    F64(line.a.x) + share * F64(line.b.x - line.a.x),
    F64(line.a.y) + share * F64(line.b.y - line.a.y),
  )
}

// The exact spot of the line that's nearest to this one.
pub fn foot(line: Line, spot: Spot) -> Spot {
  (east, south) = (F64(line.b.x - line.a.x), F64(line.b.y - line.a.y))
  along = (spot.0 - F64(line.a.x)) * east + (spot.1 - F64(line.a.y)) * south
  spot_on(line, (along / (east * east + south * south)).clamp(0.0, 1.0))
}

fn between(from: Spot, to: Spot) -> F64 {
  ((from.0 - to.0).powi(2) + (from.1 - to.1).powi(2)).sqrt()
}

pub fn distance(from: Point, to: Point) -> F64 { between(spot_at(from), spot_at(to)) }

pub fn distance_to_line(spot: Spot, line: Line) -> F64 { between(spot, foot(line, spot)) }
