import ./farm { Farm }
import ./geometry { Point, metre }
import ./kinds { Kind, KindNumber }
import ./lines { joining }

// A point, in metres.
pub fn at(east: Int, south: Int) -> Point { Point { x: east * metre, y: south * metre } }

// Draws fence through these corners, which are in metres.
pub fn draw_path(
  edit farm: Farm,
  corners: [(Int, Int)],
  is_standing: Bool = false,
  kind: KindNumber = 1,
) {
  for index in 1..corners.size {
    (from, to) = (corners[index - 1], corners[index])
    farm.draw_fence(joining(at(from.0, from.1), at(to.0, to.1)), is_standing, kind)
  }
}

pub fn box(left: Int, top: Int, right: Int, bottom: Int) -> List<(Int, Int)> {
  [(left, top), (right, top), (right, bottom), (left, bottom), (left, top)]
}

pub fn fenced(paths: [List<(Int, Int)>]) -> Farm {
  var farm = Farm.new()
  for path in paths { draw_path(edit farm, path) }
  farm
}

pub const boundary = Kind {
  name: "Boundary",
  strands: 5,
  gap_limit: 4 * metre,
  roll_metres: 400,
  roll_price: 90.00,
  post_price: 7.50,
}

pub const electric = Kind {
  name: "Electric",
  strands: 2,
  gap_limit: 12 * metre,
  roll_metres: 1000,
  roll_price: 65.50,
  post_price: 3.20,
}

// Empty grass, on which kind 1 is Boundary and kind 2 is Electric. Everything has a price.
pub fn two_kinds() -> Farm {
  var farm = Farm.new()
  farm.put_kind(1, boundary)
  farm.put_kind(2, electric)
  farm.set_price(:braced_post, 28.00)
  farm.set_price(:brace, 12.00)
  farm.set_price(:bend_post, 15.00)
  farm.set_price(:gate, 140.00)
  farm
}

// The same, but Boundary's longest strain is 200 m.
pub fn with_strains() -> Farm {
  var farm = two_kinds()
  farm.put_kind(1, Kind { ..boundary, strain_metres: 200 })
  farm
}

// The two kinds, and seven more with names as long as they can be.
pub fn nine_kinds() -> Farm {
  var farm = two_kinds()
  for number in 3..=9 { farm.add_kind("Long name {number}{number}") }
  farm
}
