import ./helpers { at }

const new_wire = Piece { planned: :wire, kind: 1 }
const old_wire = Piece { planned: :wire, standing: :wire }

fn drawn(ends: [(Point, Point)]) -> Fences {
  var fences = Fences.new()
  for (from, to) in ends { fences.draw(joining(from, to), false, 1) }
  fences
}

fn Fences.length(self) -> Int { @pieces.keys().sum(line => line.length()) }

test "fences that cross are cut where they meet" {
  fences = drawn([(at(0, 0), at(30, 10)), (at(10, 0), at(10, 20))])
  expect fences.pieces.size == 4
  expect fences.joints()[Point { x: 100, y: 33 }].size == 4
}

test "a stretch that's drawn twice is there once" {
  fences = drawn([(at(0, 0), at(60, 0)), (at(100, 0), at(40, 0))])
  expect fences.pieces.keys() == [joining(at(0, 0), at(100, 0))]
}

test "drawing along part of a slanting fence adds nothing" (line: Line, from: Point, to: Point) {
  part = Line.between(line.nearest_point(from), line.nearest_point(to)) else return
  expect drawn([(line.a, line.b), (part.a, part.b)]).pieces.keys() == [line]
}

test "drawing along a slanting fence follows it through its junctions" {
  line = joining(at(0, 0), at(170, 70))
  var fences = drawn([(line.a, line.b), (at(50, 0), at(50, 70)), (at(110, 0), at(110, 70))])
  before = fences.pieces.keys()
  fences.draw(joining(line.point_at(133), line.point_at(1700)), false, 1)
  expect Set.of(fences.pieces.keys()) == Set.of(before)
}

// A fence 100 m long, and a standing one that parts from it so slowly that the far post of its gate
// is only 0.4 m away.
fn beside_a_gate_post(is_standing: Bool) -> Fences {
  lane = joining(at(0, 0), at(100, 10))
  var fences = Fences.new()
  fences.draw(joining(at(0, 0), at(100, 0)), is_standing, 1)
  fences.draw(lane, true, 1)
  fences.add_gateway(lane, at(0, 0), :gate, true)
  fences
}

test "tracing over a standing fence isn't led off it by another fence's gate post" {
  var fences = beside_a_gate_post(is_standing: true)
  fences.draw(joining(at(each(0, 2), 0), at(90, 0)), each(false, true), 1)
  expect fences.new_wire() == [] and fences == beside_a_gate_post(is_standing: true)
}

test "a line follows a fence past a nearby post to extend it, or to mark it as standing" {
  var longer = beside_a_gate_post(is_standing: true)
  longer.draw(joining(at(2, 0), at(120, 0)), false, 1)
  expect longer.new_wire() == [joining(at(100, 0), at(120, 0))]

  var marked = beside_a_gate_post(is_standing: false)
  marked.draw(joining(at(0, 0), at(100, 0)), true, 1)
  expect marked == beside_a_gate_post(is_standing: true)
}

test "a stretch is standing if it was ever drawn as standing" {
  var fences = Fences.new()
  order = each([true, false], [false, true])
  for is_standing in order {
    fences.draw(joining(at(if is_standing { 40 } else { 0 }, 0), at(100, 0)), is_standing, 1)
  }

  expect fences.pieces == Map.of_pairs([
    (joining(at(0, 0), at(40, 0)), new_wire),
    (joining(at(40, 0), at(100, 0)), old_wire),
  ])
}

test "erasing a branch leaves the fence that it met in one piece" {
  line = joining(at(0, 0), at(170, 70))
  branch = joining(line.point_at(777), at(10, 90))
  var fences = drawn([(line.a, line.b), (branch.a, branch.b)])
  expect fences.pieces.size == 3
  fences.erase(branch)
  expect fences.pieces.keys() == [line]
}

// In a yard this small, nearly every crossing is rounded past some other fence.
type Crowded = Int where 0 <= it <= 24

test "fences never clash, however crowded they are" (
  ends: List<(Crowded, Crowded, Crowded, Crowded)>,
) {
  var fences = Fences.new()
  for (ax, ay, bx, by) in ends.first_items(20) {
    line = Line.between(Point { x: ax, y: ay }, Point { x: bx, y: by }) else continue
    fences.draw(line, ax % 2 == 0, 1)
    lines = fences.pieces.keys()
    expect lines.all(first => lines.all(second => not first.clashes(second)))
  }
}

test "fences on different lines keep their whole length" {
  // A star of 12 lines, in which each crosses most of the others.
  ends = List.filled_by(12, i => (at(17 * i, 0), at(300 - i * i * 2, 200)))
  fences = drawn(ends)
  expected = ends.sum(((from, to)) => joining(from, to).length())
  expect fences.pieces.size > 100
  expect 0 <= fences.length() - expected <= fences.pieces.size
}

const road_side = joining(at(0, 0), at(100, 0))

// A standing fence with a new gate in it.
fn with_gate(near: Point) -> Fences {
  var fences = Fences.new()
  fences.draw(road_side, true, 1)
  fences.add_gateway(road_side, near, :gate, false)
  fences
}

fn Fences.gates(self) -> List<Line> { @pieces.filter((_, piece) => piece.planned is :gate).keys() }

test "a gate is centred on the point, unless that's too near an end" {
  expect with_gate(at(50, 3)).gates() == [joining(at(48, 0), at(52, 0))]
  expect with_gate(at(3, 0)).gates() == [joining(at(1, 0), at(5, 0))]
  expect with_gate(at(2, 0)).gates() == [joining(at(0, 0), at(4, 0))]
  expect with_gate(at(99, 0)).gates() == [joining(at(96, 0), at(100, 0))]
}

test "any fence can have a gate anywhere" (line: Line, near: Point) {
  var fences = drawn([(line.a, line.b)])
  fences.add_gateway(line, near, :gate, false)
  [gate] = fences.gates() else panic("there should be one gate")
  expect gate == line or (gate.length() - gateway_width).abs() <= 2
}

test "drawing over a gate leaves it there" {
  var fences = with_gate(at(50, 0))
  fences.draw(road_side, each(true, false), 1)
  expect fences == with_gate(at(50, 0))
}

test "a fence can't cross a gate, or end in one" {
  var fences = with_gate(at(50, 0))
  line = each(joining(at(50, 0), at(50, 30)), joining(at(0, 0), at(50, 0)))
  expect fences.draw(line, false, 1) fails GatewayInTheWay {}
}

test "erasing a new gate puts back the fence that was there" {
  var fences = with_gate(at(50, 0))
  fences.erase(fences.gates()[0])
  expect fences.pieces == Map.of_pairs([(road_side, old_wire)])
}

test "a line from a joint that was straightened away still meets the fence" {
  // The second of these is a bend, which stays.
  (y, met_y) = each((101, 100), (102, 102))
  joint = Point { x: 500, y }
  fences = drawn([(joint, at(100, 10)), (at(0, 10), joint), (joint, at(50, 60))])
  expect fences.joints()[Point { x: 500, y: met_y }].size == 3
}

test "a gate in new fence doesn't forget the standing fence that shares its place" {
  // These part so slowly that they're one fence for the width of the gate.
  (old_line, new_line) = (joining(at(0, 0), at(100, 0)), joining(at(0, 0), at(100, 1)))
  var fences = Fences.new()
  fences.draw(old_line, true, 1)
  fences.draw(new_line, false, 1)
  fences.add_gateway(new_line, at(0, 0), each(Form.gate, :opening), false)
  gateway = joining(at(0, 0), at(4, 0))
  expect fences.pieces[gateway].standing == :wire

  fences.erase(gateway)
  expect fences.pieces[gateway] == old_wire
}

test "wire that's planned for a gap can be marked as standing" {
  var fences = Fences.new()
  expect fences.insert(road_side, Piece.of(:wire, each(Form.gate, :opening), 1))
  fences.draw(road_side, true, 1)
  expect fences.pieces == Map.of_pairs([(road_side, old_wire)])
}

test "a curve that was surveyed every 2 m isn't pulled straight by changes elsewhere" {
  corners = List.filled_by(101, i => Point { x: 20 * i, y: (i - 50) * (i - 50) / 50 })
  var fences = Fences.new()
  for i in 1..corners.size {
    expect fences.insert(joining(corners[i - 1], corners[i]), old_wire)
  }

  for south in 100..105 { fences.draw(joining(at(0, south), at(50, south)), false, 1) }
  for corner in corners {
    expect fences.pieces.any((line, _) => line.ends_at(corner) or line.passes_near(corner, 2))
  }
}

test "wire that's planned over a standing gate isn't cut into two gates" {
  var fences = Fences.new()
  expect fences.insert(joining(at(18, 0), at(22, 0)), Piece.of(:wire, :gate, 1))
  expect fences.draw(joining(at(20, 0), at(20, 20)), false, 1) fails GatewayInTheWay {}
}

test "pegging onward from a slight bend leaves the bend where it is" {
  var fences = drawn([(at(0, 0), at(500, 10))])
  for east in 500..1000 by 10 {
    fences.draw(joining(at(east, 10), at(east + 10, 10)), false, 1)
  }

  expect Set.of(fences.pieces.keys())
    == Set.of([joining(at(0, 0), at(500, 10)), joining(at(500, 10), at(1000, 10))])
}

test "a slanting fence that's marked as standing in stages ends up in one piece" (line: Line) {
  var fences = drawn([(line.a, line.b)])
  middle = line.point_at(line.length() / 30)
  for part in [Line.between(line.a, middle), Line.between(middle, line.b)] {
    fences.draw(part else continue, true, 1)
  }

  expect fences.pieces == Map.of_pairs([(line, old_wire)])
}

test "tracing a slanting boundary costs nothing, though many fences have been run across it" {
  boundary = joining(at(0, 100), at(1300, 140))
  var fences = Fences.new()
  fences.draw(boundary, true, 1)
  for east in 30..1300 by 30 { fences.draw(joining(at(east, 50), at(east, 200)), true, 1) }
  fences.draw(boundary, false, 1)
  expect fences.new_wire() == []
}

test "tracing a fence costs nothing, though it was led through joints on both sides" {
  var fences = Fences.new()
  fences.draw(joining(at(30, 0), Point { x: 300, y: 196 }), true, 1)
  fences.draw(joining(at(60, 40), Point { x: 600, y: 204 }), true, 1)
  fences.draw(joining(at(0, 20), at(100, 20)), true, 1)
  fences.draw(joining(Point { x: 300, y: 196 }, at(100, 20)), false, 1)
  expect fences.new_wire() == []
}

test "a line doesn't follow a fence that was pegged out away from it" {
  (west, east) = (at(0, 10), at(100, 10))
  wedge = drawn([(west, at(50, 11)), (at(50, 11), east)])
  race = drawn([(west, at(0, 50)), (at(0, 11), at(100, 11)), (east, at(100, 50))])
  fork = drawn([(west, at(50, 12)), (at(50, 12), east), (at(50, 12), at(50, 50))])
  var fences = each(wedge, race, fork)
  fences.draw(joining(west, east), false, 1)
  expect fences.pieces.has(joining(west, east))
}

test "drawing over a fence leaves its kind, and only what's added has the new one" {
  var fences = drawn([(at(0, 0), at(100, 0))])
  fences.draw(joining(at(50, 0), at(200, 0)), false, 2)
  expect fences.pieces == Map.of_pairs([
    (road_side, new_wire),
    (joining(at(100, 0), at(200, 0)), Piece { ..new_wire, kind: 2 }),
  ])
}

test "fences of any kind become one when they're marked as standing" {
  var fences = drawn([(at(0, 0), at(40, 0))])
  fences.draw(road_side, false, 2)
  fences.draw(road_side, true, 3)
  expect fences.pieces == Map.of_pairs([(road_side, old_wire)])
}

test "a gateway that's taken back leaves the kind that it was cut from" {
  var fences = Fences.new()
  fences.draw(road_side, false, 2)
  before = copy fences
  gateway = joining(at(48, 0), at(52, 0))
  fences.add_gateway(road_side, at(50, 0), each(Form.gate, :opening), false)
  fences.add_gateway(gateway, at(50, 0), each(Form.gate, :opening), false)
  fences.draw(road_side, false, 3)
  fences.erase(gateway)
  expect fences == before
}

test "a gate remembers its own fence's kind, though another shares its place" {
  lines = [joining(at(0, 0), at(100, 0)), joining(at(0, 0), at(100, 1))]
  var fences = Fences.new()
  for index, line in lines { fences.draw(line, false, index + 1) }
  chosen = each(0, 1)
  fences.add_gateway(lines[chosen], at(0, 0), :gate, false)
  expect fences.pieces[joining(at(0, 0), at(4, 0))].kind == chosen + 1
}

test "a fence keeps its kind where a cut rounds it onto a leg of the line that's being drawn" {
  (west, middle, east) = (Point { x: 152, y: 2 }, Point { x: 214, y: 4 }, Point { x: 238, y: 4 })
  var fences = Fences.new()
  expect fences.insert(joining(west, east), new_wire)
    and fences.insert(joining(middle, east), new_wire)
  fences.draw(joining(Point { x: 3, y: 0 }, Point { x: 236, y: 0 }), false, 2)
  between = Point { x: 183, y: 3 }
  expect fences.pieces.filter((line, _) => line.passes_near(between, 1)).values() == [new_wire]
}

test "a slanting fence whose pieces become alike is one piece again" (line: Line, near: Point) {
  var fences = drawn([(line.a, line.b)])
  fences.add_gateway(line, near, :gate, false)
  side = fences.new_wire().first() else return
  fences.change_kind(side, 2)
  fences.erase(fences.gates()[0])
  expect fences.pieces.size == 2
  fences.change_kind(side, 1)
  expect fences.pieces == Map.of_pairs([(line, new_wire)])
}

test "giving a piece the kind that it has leaves a slight bend alone" {
  bent = drawn([(at(0, 0), at(500, 10)), (at(500, 10), at(510, 10))])
  var fences = copy bent
  fences.change_kind(joining(at(500, 10), at(510, 10)), 1)
  expect fences == bent
}

test "a slight bend stays at its peg when a short piece beside it becomes like the rest" {
  (west, seam, bend, east) = (at(20, 20), at(216, 20), at(220, 20), at(610, 30))
  short = joining(seam, bend)
  is_standing = each(false, true)
  var fences = Fences.new()
  for line in each(
    [joining(west, seam), joining(bend, east)],
    [joining(bend, east), joining(west, seam)],
  ) {
    fences.draw(line, is_standing, 1)
  }

  fences.draw(short, false, 2)
  if is_standing { fences.draw(short, true, 1) } else { fences.change_kind(short, 1) }
  expect Set.of(fences.pieces.keys()) == Set.of([joining(west, bend), joining(bend, east)])
}
