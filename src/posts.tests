import ./helpers { at }

const east = Vector { x: 100, y: 0 }
const west = Vector { x: -100, y: 0 }
const north = Vector { x: 0, y: -100 }
const south = Vector { x: 0, y: 100 }

fn arm(way: Vector, planned: Form = :wire, standing: Form? = none) -> Arm {
  Arm { way, piece: Piece.of(planned, standing, 1) }
}

fn old_wire(way: Vector) -> Arm { arm(way, :wire, :wire) }

// The post's role, whether it's standing, and how many braces to buy.
fn chosen(arms: [Arm]) -> (PostRole, Bool, Int) {
  post = post_for(at(0, 0), arms) else panic("there should be a post")
  (post.role, post.is_standing, post.new_braces)
}

test "each wire that ends at a post has a brace" {
  expect chosen([arm(east)]) == (:end, false, 1)
  expect chosen([arm(east), arm(west, :opening)]) == (:end, false, 1)
  expect chosen([arm(east), arm(south)]) == (:corner, false, 2)
  expect chosen([arm(east), arm(west, :gate)]) == (:gate, false, 1)
  expect chosen([arm(east), arm(west), arm(south)]) == (:junction, false, 1)
  expect chosen([arm(east), arm(south), arm(Vector { x: -70, y: -70 })]) == (:junction, false, 3)
}

test "a crossing and a lone gate are braced too" {
  expect chosen([arm(east), arm(west), arm(south), arm(north)]) == (:junction, false, 1)
  expect chosen([arm(east, :gate)]) == (:gate, false, 1)
}

test "a bend is sharp beyond 20 degrees, either way" {
  for degrees in -179..=179 {
    angle = (F64(degrees) + 0.5).to_radians()
    way = Vector {
      x: (angle.cos() * 10_000.0).to_int_clamped(-10_000, 10_000),
      y: (angle.sin() * 10_000.0).to_int_clamped(-10_000, 10_000),
    }

    expected: PostRole = if -20 <= degrees < 20 { :bend } else { :corner }
    expect chosen([arm(west), arm(way)]).0 == expected
  }
}

test "a standing end or corner is reused, and only a new pull needs a new brace" {
  expect chosen([old_wire(west), arm(east)]) == (:bend, true, 0)
  expect chosen([old_wire(west), arm(south)]) == (:corner, true, 1)
  expect chosen([old_wire(west), old_wire(south), arm(east)]) == (:junction, true, 0)
  expect chosen([old_wire(west), arm(east, :gate, :opening)]) == (:gate, true, 0)
}

test "cutting into the middle of a standing fence takes a new braced post" {
  expect chosen([old_wire(west), old_wire(east), arm(south)]) == (:junction, false, 1)
  expect chosen([old_wire(west), arm(east, :gate, :wire)]) == (:gate, false, 1)
  expect chosen([old_wire(west), arm(east, :opening, :wire)]) == (:end, false, 1)
}

fn of_kind(way: Vector, kind: KindNumber) -> Arm {
  Arm { way, piece: Piece { planned: :wire, kind } }
}

test "where one kind carries on from another, each is tied off at a change post" {
  onward = each(east, Vector { x: 100, y: 30 })
  expect chosen([of_kind(west, 1), of_kind(onward, 2)]) == (:change, false, 2)
  expect chosen([of_kind(west, 2), of_kind(onward, 2)]) == (:bend, false, 0)
  expect chosen([of_kind(west, 1), of_kind(onward, 2), arm(south, :opening)]) == (:change, false, 2)
}

test "two kinds don't balance each other at a corner, a junction or a gate" {
  through = [of_kind(west, 1), of_kind(east, 2)]
  expect chosen([of_kind(west, 1), of_kind(south, 2)]) == (:corner, false, 2)
  expect chosen(through + [of_kind(south, 1)]) == (:junction, false, 3)
  expect chosen(through + [of_kind(south, 3), of_kind(north, 3)]) == (:junction, false, 2)
  expect chosen(through + [arm(south, :gate)]) == (:gate, false, 2)
}

test "standing wire balances any kind" {
  kind = each(1, 2)
  expect chosen([old_wire(west), of_kind(east, kind)]) == (:bend, true, 0)
  expect chosen([old_wire(west), of_kind(east, kind), of_kind(south, 3)]) == (:junction, true, 1)
}
