import random { Rng }
import ./design { Design }
import ./fences { GatewayInTheWay }
import ./geometry { Point }
import ./helpers { at, box, draw_path, fenced, two_kinds }
import ./kinds { Kind, RollMetres, Strands }
import ./lines { Line, joining }
import ./report { purchases }

fn list_for(farm: Farm) -> Shopping { Design.of(farm).shopping }

test "a paddock with a gate" {
  var farm = fenced([box(0, 0, 120, 60)])
  farm.add_gateway(joining(at(0, 0), at(120, 0)), at(62, 0), :gate, false)
  expect list_for(farm) == Shopping {
    by_kind: [ForKind { number: 1, new_fence: 3560, wire_metres: 1424, rolls: 3, line_posts: 55 }],
    new_fence: 3560,
    wire_metres: 1424,
    braced_posts: 6,
    bend_posts: 0,
    line_posts: 9 + 9 + 9 + 19 + 9,
    braces: 10,
    gates: 1,
    reused: Reused { fence: 0, posts: 0, gates: 0 },
  }
}

test "a fence that two paddocks share is bought once" {
  both = list_for(fenced([box(0, 0, 60, 60), box(60, 0, 120, 60)]))
  expect both == list_for(fenced([box(0, 0, 120, 60), [(60, 0), (60, 60)]]))
  expect both.new_fence == 4200 and both.braced_posts == 6 and both.braces == 10
}

test "dividing a standing paddock buys only the new fence and its ends" {
  var farm = Farm.new()
  draw_path(edit farm, box(0, 0, 120, 60), is_standing: true)
  farm.add_gateway(joining(at(0, 0), at(120, 0)), at(20, 0), :gate, true)
  draw_path(edit farm, box(0, 0, 60, 60))
  expect list_for(farm) == Shopping {
    by_kind: [ForKind { number: 1, new_fence: 600, wire_metres: 240, rolls: 1, line_posts: 9 }],
    new_fence: 600,
    wire_metres: 240,
    braced_posts: 2,
    bend_posts: 0,
    line_posts: 9,
    braces: 2,
    gates: 0,
    reused: Reused { fence: 3560, posts: 6, gates: 1 },
  }
}

test "an opening takes no wire, and a gentle bend no brace" {
  var farm = fenced([[(0, 0), (96, 28), (196, 28)]])
  farm.add_gateway(joining(at(96, 28), at(196, 28)), at(150, 28), :opening, false)
  farm.put_kind(1, Kind { name: "Fence", strands: 1 })
  list = list_for(farm)
  expect (list.wire_metres, list.braced_posts, list.bend_posts, list.braces, list.gates)
    == (196, 4, 1, 4, 0)
}

test "each kind has its own wire, rolls and line posts" {
  var farm = two_kinds()
  draw_path(edit farm, [(20, 20), (120, 20)], kind: 1)
  draw_path(edit farm, [(70, 20), (220, 20)], kind: 2)
  farm.add_kind("Unused")
  list = list_for(farm)
  expect list.by_kind == [
    ForKind { number: 1, new_fence: 1000, wire_metres: 500, rolls: 2, line_posts: 24 },
    ForKind { number: 2, new_fence: 1000, wire_metres: 200, rolls: 1, line_posts: 8 },
  ]

  expect (list.wire_metres, list.line_posts, list.braced_posts, list.braces) == (700, 32, 3, 4)
}

test "rolls are rounded up once, over the whole farm" {
  var farm = two_kinds()
  for south in 0..4 { draw_path(edit farm, [(0, 10 * south), (20, 10 * south)]) }
  expect list_for(farm).by_kind.map(part => (part.wire_metres, part.rolls)) == [(400, 1)]
  farm.draw_fence(joining(at(20, 0), Point { x: 201, y: 0 }), false, 1)
  expect list_for(farm).by_kind.map(part => (part.wire_metres, part.rolls)) == [(401, 2)]
}

type Step = Int where 0 <= it <= 5

// The middle of each 10 m length of a box's sides.
fn middles_round(left: Int, top: Int, right: Int, bottom: Int) -> List<(Int, Int)> {
  var middles = List<(Int, Int)>()
  for x in left..right {
    middles.extend([(10 * x + 5, 10 * top), (10 * x + 5, 10 * bottom)])
  }

  for y in top..bottom {
    middles.extend([(10 * left, 10 * y + 5), (10 * right, 10 * y + 5)])
  }

  middles
}

// The model lists the 10 m lengths of a grid that have been drawn over.
test "boxes that overlap cost just the lengths that aren't standing" (
  boxes: List<(Step, Step, Step, Step, Bool)>,
) {
  var farm = Farm.new(), drawn = Set<(Int, Int)>(), standing = Set<(Int, Int)>()
  for (left, top, width, height, is_standing) in boxes.first_items(12) {
    (right, bottom) = (left + width + 1, top + height + 1)
    draw_path(edit farm, box(10 * left, 10 * top, 10 * right, 10 * bottom), is_standing)
    middles = middles_round(left, top, right, bottom)
    drawn.extend(middles)
    if is_standing { standing.extend(middles) }
  }

  list = list_for(farm)
  expect list.wire_metres == 4 * 10 * drawn.difference(standing).size
  expect list.reused.fence == 100 * standing.size
}

// In the model, a length of the grid has the kind that was first drawn over it. Kind 0 is standing.
test "boxes of several kinds buy each length once, as the kind that was drawn there first" (
  boxes: List<(Step, Step, Step, Step, Step)>,
  strands: [Strands; 5],
  rolls: [RollMetres; 5],
) {
  var farm = Farm.new(), lengths = Map<(Int, Int), Int>()
  for i in 0..5 {
    farm.put_kind(i + 1, Kind { name: "Kind {i}", strands: strands[i], roll_metres: rolls[i] })
  }

  for (left, top, width, height, kind) in boxes.first_items(12) {
    (right, bottom) = (left + width + 1, top + height + 1)
    draw_path(edit farm, box(10 * left, 10 * top, 10 * right, 10 * bottom), kind == 0, max(kind, 1))
    for middle in middles_round(left, top, right, bottom) {
      if kind == 0 or not lengths.has(middle) { lengths[middle] = kind }
    }
  }

  var expected = List<(Int, Int, Int)>()
  for kind in 1..=5 {
    wire = 10 * strands[kind - 1] * lengths.count((_, there) => there == kind)
    var bought = 0
    while bought * rolls[kind - 1] < wire { bought += 1 }
    if wire > 0 { expected.push((kind, wire, bought)) }
  }

  expect list_for(farm).by_kind
      .map(part => (Int(part.number), Int(part.wire_metres), Int(part.rolls)))
    == expected
}

// A point within a metre of the line, each way.
fn beside(edit rng: Rng, line: Line) -> Point {
  point = line.point_at(rng.between(0, line.length()))
  Point { x: point.x + rng.between(-10, 10), y: point.y + rng.between(-10, 10) }
}

// A straight fence that's standing, with gates in it and other fences crowded along it. Some of
// those meet it or cross it, and some only come close.
fn crowded_fence(edit rng: Rng, others_may_stand: Bool) -> Farm {
  line = joining(at(50, 50), Point { x: rng.between(100, 900), y: rng.between(501, 900) })
  var farm = Farm.new()
  farm.draw_fence(line, true, 1)
  for _ in 0..rng.below(8) {
    far = if rng.chance(0.3) { beside(edit rng, line) } else { at(rng.below(100), rng.below(100)) }
    other = Line.between(beside(edit rng, line), far) else continue
    farm.draw_fence(other, others_may_stand and rng.chance(0.5), 1) catch _ {}
    if rng.chance(0.2) and rng.choice(farm.fences.pieces.keys()) is some(piece) {
      farm.add_gateway(piece, beside(edit rng, line), :gate, false) catch _ {}
    }
  }

  farm
}

fn standing_wire(farm: Farm) -> List<Line> {
  farm.fences.pieces.filter((_, piece) => piece.planned is :wire and piece.standing == :wire).keys()
}

// Traces from somewhere on one piece to somewhere on the other, and expects to buy no more.
fn expect_free_tracing(farm: Farm, edit rng: Rng, first: Line, last: Line) {
  from = first.point_at(rng.between(0, first.length()))
  line = Line.between(from, last.point_at(rng.between(0, last.length()))) else return
  var traced = copy farm

  // A gate can be so close to the wire that a point is in both.
  gates = farm.fences.pieces.filter((_, piece) => piece.planned is :gate).keys()
  if gates.any(gate => gate.runs_over(line.a) or gate.runs_over(line.b)) {
    expect traced.draw_fence(line, false, 1) fails GatewayInTheWay {}
  } else {
    traced.draw_fence(line, false, 1)
  }

  expect purchases(list_for(traced)) == purchases(list_for(farm))
}

test "tracing a piece of standing fence costs nothing, whatever is near it" (seed: u64) {
  var rng = random.new(seed)
  farm = crowded_fence(edit rng, others_may_stand: true)
  for piece in standing_wire(farm) { expect_free_tracing(farm, edit rng, piece, piece) }
}

test "tracing a straight standing fence through its junctions and gates costs nothing" (seed: u64) {
  var rng = random.new(seed)
  farm = crowded_fence(edit rng, others_may_stand: false)
  for first in standing_wire(farm) {
    for last in standing_wire(farm) { expect_free_tracing(farm, edit rng, first, last) }
  }
}

// A boundary that's drawn as one straight line, past the ends of some fences that are there
// already. Then others are run across it, from one end to the other. All of them are standing.
fn much_cut_boundary(edit rng: Rng) -> (Farm, Line) {
  (step, strips) = (rng.between(100, 300), rng.between(3, 60))
  end = Point { x: strips * step, y: 1000 + rng.below(strips * step / 2) }
  var farm = Farm.new()
  line = joining(Point { x: 0, y: 1000 }, end)
  for strip in 0..strips {
    if not rng.chance(0.1) { continue }
    near = line.point_at(line.length() * (2 * strip + 1) / (2 * strips))
    side = if rng.chance(0.5) { 1 } else { -1 }
    farm.draw_fence(
      joining(Point { ..near, y: near.y + 4 * side }, Point { ..near, y: near.y + 100 * side }),
      true,
      1,
    )
  }

  farm.draw_fence(line, true, 1)
  for x in step..end.x by step {
    farm.draw_fence(joining(Point { x, y: 0 }, Point { x, y: end.y + 1000 }), true, 1)
  }

  (farm, line)
}

test "tracing a fence that was drawn straight costs nothing, however it's been cut" (seed: u64) {
  var rng = random.new(seed)
  (farm, line) = much_cut_boundary(edit rng)
  pieces = farm.fences.pieces.keys()
    .filter(piece => piece.a.x != piece.b.x and line.passes_near(piece.middle(), 30))
  for _ in 0..5 {
    (first, last) = (pieces[rng.below(pieces.size)], pieces[rng.below(pieces.size)])
    expect_free_tracing(farm, edit rng, first, last)
  }

  var traced = copy farm
  traced.draw_fence(line, false, 1)
  expect traced == farm
}
