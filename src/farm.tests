import ./helpers { at, two_kinds }
import ./lines { joining }

// A stream runs from north to south at 50 m east, and a fence crosses it at 50 m south.
fn farm_with_stream() -> Farm {
  var farm = Farm.new()
  farm.add_stream(at(50, 0), at(50, 100))
  farm.draw_fence(joining(at(0, 50), at(100, 50)), false, 1)
  farm
}

test "a fence can't end in a stream" {
  var farm = farm_with_stream()
  expect farm.draw_fence(joining(at(0, 0), at(51, 20)), each(true, false), 1) fails NoFooting {
    point: at(51, 20),
    ground: :stream,
  }

  expect farm == farm_with_stream()
}

test "two fences can't cross in a stream" {
  var farm = farm_with_stream()
  expect farm.draw_fence(joining(at(0, 0), at(100, 100)), false, 1) fails NoFooting {
    point: at(50, 50),
    ground: :stream,
  }

  expect farm == farm_with_stream()
}

test "rock and streams can be drawn under a fence, but not under its end" {
  var farm = farm_with_stream()
  expect farm.fill(Area.around(at(90, 40), at(110, 60)), :rock) fails NoFooting { .. }
  expect farm.add_stream(at(0, 0), at(0, 100)) fails NoFooting { .. }
  expect farm == farm_with_stream()
  farm.fill(Area.around(at(70, 40), at(90, 60)), :rock)
  expect farm.terrain.at(at(80, 50)) == :rock
}

test "a gate can't hang in a stream" {
  var farm = farm_with_stream()
  expect farm.add_gateway(
    joining(at(0, 50), at(100, 50)),
    at(53, 50),
    :gate,
    false,
  ) fails NoFooting { .. }
  expect farm == farm_with_stream()
}

test "a kind can't be removed while a fence has it, or a gateway that was cut from it" {
  var farm = two_kinds()
  line = joining(at(0, 0), at(4, 0))
  farm.draw_fence(line, false, 2)
  if each(false, true) {
    farm.add_gateway(line, at(2, 0), each(Form.gate, :opening), false)
  }

  expect farm.remove_kind(2) fails KindInUse { name: "Electric", point: at(2, 0) }
  expect farm.kinds == two_kinds().kinds

  farm.draw_fence(line, true, 2)
  farm.remove_kind(2)
  expect farm.remove_kind(1) fails :no_kind_left
}
