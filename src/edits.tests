// These make changes at random in a small yard, and look at the fences before and after each one.
// They measure with floats, and use none of the code's own geometry.
import random { Rng }
import ./fences { Fences, GatewayInTheWay, Form, Piece }
import ./geometry { Point }
import ./kinds { KindNumber }
import ./lines { Line, joining }
import ./measuring { Spot, distance_to_line, spot_at, spot_on }

// How far, in decimetres, a change may move a fence that it cuts and straightens.
const drift = 4.0

// A line that's drawn may also be led through a joint that's 0.5 m away.
const lead = 5.0

fn spots(line: Line) -> List<Spot> { List.filled_by(5, i => spot_on(line, F64(i) / 4.0)) }

fn is_near(spot: Spot, lines: [Line], reach: F64) -> Bool {
  lines.any(line => distance_to_line(spot, line) <= reach)
}

// Whether each of the lines runs along the others, or else along the one that was drawn.
fn all_follow(lines: [Line], others: [Line], drawn: Line? = none) -> Bool {
  lines.filter(line => not others.has(line)).all(line => spots(line).all(spot => {
    is_near(spot, others, drift) or (drawn is some(new) and is_near(spot, [new], drift + lead))
  }))
}

fn standing(fences: Fences) -> List<Line> {
  fences.pieces.filter((_, piece) => piece.standing is not none).keys()
}

fn gateways(fences: Fences) -> Map<Line, Form> {
  Map.of_pairs(fences.pieces.filter_map((line, piece) => {
    if piece.planned is :wire { none } else { (line, piece.planned) }
  }))
}

// How far a line may be from a fence that it follows: 1 m, and 0.05 m for each joint on the way.
fn bow_reach(fences: Fences, line: Line) -> F64 {
  joints = fences.joints().keys().count(at => distance_to_line(spot_at(at), line) <= 20.0)
  2.0 * lead + F64(joints.ceil_div(2))
}

fn check_drawing(before: Fences, after: Fences, line: Line, is_standing: Bool) {
  expect gateways(after) == gateways(before)
  expect all_follow(before.pieces.keys(), after.pieces.keys())
  expect all_follow(standing(before), standing(after))

  // The line is there, and nothing else is new. One that's under half a metre long marks nothing as
  // standing if both of its ends are joined to the same point of a fence.
  is_a_point = line.length() <= 5 and after == before
  own = if is_standing and not is_a_point { standing(after) } else { after.pieces.keys() }
  (old_lines, reach) = (before.pieces.keys(), drift + bow_reach(before, line))
  expect spots(line).all(spot => {
    is_near(spot, own, if is_near(spot, old_lines, reach) { reach } else { drift + lead })
  })

  expect all_follow(after.pieces.keys(), old_lines, line)
  for marked in standing(after).filter(piece => not standing(before).has(piece)) {
    for spot in spots(marked).filter(each => not is_near(each, standing(before), drift)) {
      expect is_standing
      expect is_near(
        spot,
        [line],
        if is_near(spot, old_lines, drift) { reach } else { drift + lead },
      )
    }
  }
}

fn check_gateway(before: Fences, after: Fences, line: Line, form: Form, is_standing: Bool) {
  var others = gateways(before)
  _ = others.swap_remove(line)
  [gateway] = gateways(after).keys().filter(each => not others.has(each))
    else panic("there should be one new gateway")
  others[gateway] = form
  expect gateways(after) == others and all_follow([gateway], [line])
  expect all_follow(before.pieces.keys(), after.pieces.keys())
  expect all_follow(after.pieces.keys(), before.pieces.keys())
  expect all_follow(standing(before), standing(after))

  if is_standing {
    expect after.pieces[gateway].standing == form
    expect all_follow(standing(after), standing(before) + [gateway])
  } else {
    expect all_follow(standing(after), standing(before))
  }
}

fn check_erasing(before: Fences, after: Fences, line: Line) {
  var left = copy before.pieces
  Piece { planned, standing: today, kind } = left[line]
  if planned == (today else :wire) {
    _ = left.swap_remove(line)

    // Another fence between the same two joints may be straightened into its place.
    expect not after.pieces.has(line) or [line.a, line.b].all(end => left.any((other, _) => {
      other.ends_at(end) and not after.pieces.has(other) and all_follow([other], [line])
    }))
  } else {
    left[line] = Piece {
      planned: today else :wire,
      standing: today,
      kind: if today is none { kind } else { none },
    }
  }

  check_straightening(left, after)
}

// Pieces that are alike still run where they did, and nowhere else.
fn check_straightening(left: Map<Line, Piece>, after: Fences) {
  expect after.pieces.size <= left.size
  for piece in Set.of(left.values() + after.pieces.values()) {
    (was, now) = (
      left.filter((_, each) => each == piece).keys(),
      after.pieces.filter((_, each) => each == piece).keys(),
    )
    expect all_follow(was, now) and all_follow(now, was)
  }
}

fn of_kind(fences: Fences, kind: KindNumber) -> List<Line> {
  fences.pieces.filter((_, piece) => piece.kind == kind).keys()
}

// No kind but the one that's drawn gains any fence. And that one takes no stretch from another
// kind.
fn check_kinds(before: Fences, after: Fences, drawn: KindNumber?) {
  for kind in 1..=3 {
    if kind != drawn {
      expect all_follow(of_kind(after, kind), of_kind(before, kind))
    }
  }

  own = drawn else return
  others = after.pieces.filter((_, piece) => piece.kind != own).keys() + of_kind(before, own)
  for kind in 1..=3 { expect all_follow(of_kind(before, kind), others) }
}

fn change_and_check(
  edit rng: Rng,
  before: Fences,
  width: Int,
  height: Int,
  kinds: KindNumber,
) -> Fences {
  var after = copy before
  is_standing = rng.chance(0.4)
  chosen = if rng.chance(0.4) { rng.choice(before.pieces.keys()) } else { none }
  ends = List.filled_by(2, _ => {
    joint = if rng.chance(0.3) { rng.choice(before.joints().keys()) } else { none }
    joint else Point { x: rng.below(width), y: rng.below(height) }
  })

  if chosen is some(line) and kinds > 1 and before.pieces[line].is_new_wire() and rng.chance(0.4) {
    var changed = copy before.pieces
    kind = rng.between(1, kinds)
    changed[line] = Piece { ..changed[line], kind }
    after.change_kind(line, kind)
    check_straightening(changed, after)
  } else if chosen is some(line) and rng.chance(0.5) {
    after.erase(line)
    check_erasing(before, after, line)
  } else if chosen is some(line) {
    form: Form = if rng.chance(0.5) { :gate } else { :opening }
    after.add_gateway(line, ends[0], form, is_standing)
    check_gateway(before, after, line, form, is_standing)
    check_kinds(before, after, none)
  } else if Line.between(ends[0], ends[1]) is some(line) {
    kind = rng.between(1, kinds)
    after.draw(line, is_standing, kind)
    check_drawing(before, after, line, is_standing)
    check_kinds(before, after, if is_standing { none } else { kind })
  }

  after
}

test "a change loses no fence and invents none, standing or not" (seed: u64) {
  var rng = random.new(seed), fences = Fences.new()

  // In a narrow yard, fences run so close together that rounding joins them.
  (width, height) = (rng.between(20, 600), rng.between(2, 2 + rng.below(300)))
  kinds = rng.between(1, 3)
  for _ in 0..20 {
    fences = change_and_check(edit rng, fences, width, height, kinds) catch GatewayInTheWay(_) {
      continue
    }
  }
}

// Pieces of every sort that a file can have, end to end.
fn fences_from_a_file(edit rng: Rng) -> Fences {
  var fences = Fences.new(), from = Point { x: 0, y: 50 }
  for _ in 0..6 {
    to = Point { x: from.x + rng.between(20, 100), y: from.y }
    planned: Form = if rng.chance(0.7) { :wire } else { Form.all[rng.below(3)] }
    today = if rng.chance(0.8) { rng.choice(Form.all) } else { none }
    expect fences.insert(Line { a: from, b: to }, Piece.of(planned, today, rng.between(1, 2)))
    from = to
  }

  fences
}

test "a gate or an opening that stands is never divided, or joined to the next" (seed: u64) {
  var rng = random.new(seed)
  before = fences_from_a_file(edit rng)
  for _ in 0..10 {
    after = change_and_check(edit rng, before, 600, 100, 2) catch GatewayInTheWay(_) { continue }

    // One that isn't where it was has just been marked as standing.
    for line, piece in after.pieces {
      if piece.standing is some(:gate | :opening) and not before.pieces.has(line) {
        expect piece.planned == piece.standing
      }
    }
  }
}

// A long fence, and the pegs of one that goes on from it at a slight bend, or at none.
fn pegs_past_a_bend(edit rng: Rng) -> List<Point> {
  (length, step) = (rng.between(100, 5000), rng.between(10, 100))
  (rise, climb) = (rng.between(-3, 3) * length / step, rng.between(-1, 1))
  onward = List.filled_by(40, i => Point { x: length + i * step, y: 2000 + i * climb })
  [Point { x: 0, y: 2000 + rise }] + onward
}

test "however a fence is pegged out, it stays within 0.3 m of every peg" (seed: u64) {
  var rng = random.new(seed), fences = Fences.new()
  pegs = pegs_past_a_bend(edit rng)
  overlaps = rng.chance(0.3)

  // It's drawn as new, and then pegged out again as standing.
  for is_standing in [false, true] {
    for i in 1..pegs.size {
      back = if overlaps and i > 2 { 2 } else { 1 }
      fences.draw(joining(pegs[i - back], pegs[i]), is_standing, 1)
    }

    lines = fences.pieces.keys()
    expect pegs.all(peg => is_near(spot_at(peg), lines, 3.0))
  }
}

test "drawing along and across crowded fences never gives one of them the new kind" (seed: u64) {
  var rng = random.new(seed), fences = Fences.new()
  (width, height) = (rng.between(100, 1000), rng.between(2, 15))
  for step in 0..20 {
    ends = List.filled_by(2, _ => Point { x: rng.below(width), y: rng.below(height) })
    line = Line.between(ends[0], ends[1]) else continue
    var after = copy fences
    after.draw(line, false, 2)
    expect all_follow(fences.pieces.keys(), of_kind(after, 1))
    if step % 2 == 0 { fences.draw(line, false, 1) }
  }
}

test "in a crowded yard, a line between two points of one piece adds nothing" (seed: u64) {
  var rng = random.new(seed), fences = Fences.new()
  (width, height) = (rng.between(20, 600), rng.between(2, 2 + rng.below(300)))
  for _ in 0..12 {
    ends = List.filled_by(2, _ => Point { x: rng.below(width), y: rng.below(height) })
    fences.draw(Line.between(ends[0], ends[1]) else continue, rng.chance(0.5), 1)
  }

  for line, _ in fences.pieces {
    ends = List.filled_by(2, _ => line.point_at(rng.between(0, line.length())))
    var after = copy fences
    after.draw(Line.between(ends[0], ends[1]) else continue, false, 2)
    expect after == fences
  }
}

// How far a joint is from the straight line between two others.
fn offset(joint: Point, from: Point, to: Point) -> F64 {
  distance_to_line(spot_at(joint), joining(from, to))
}

// Three pegs, with a bend of up to 6 degrees at the second, in any direction.
fn pegs_round_a_bend(edit rng: Rng) -> (Point, Point, Point) {
  heading = F64(rng.below(3600)) / 10.0
  turn = F64(rng.between(-60, 60)) / 10.0
  [from, to] = [heading + 180.0, heading + turn].map(degrees => {
    length = F64(rng.between(100, 4000))
    Point {
      x: (5000.0 + length * degrees.to_radians().cos()).to_int_clamped(0, 10_000),
      y: (5000.0 + length * degrees.to_radians().sin()).to_int_clamped(0, 10_000),
    }
  }) else panic("there are two")

  (from, Point { x: 5000, y: 5000 }, to)
}

fn bent_at(bend: Point, from: Point, to: Point, is_standing: Bool) -> Fences {
  var fences = Fences.new()
  for end in [from, to] { fences.draw(joining(end, bend), is_standing, 1) }
  fences
}

test "taking back a gateway leaves a bend at its peg, or at the better of two that it could be" (
  seed: u64,
) {
  var rng = random.new(seed)
  for _ in 0..20 {
    (from, bend, to) = pegs_round_a_bend(edit rng)

    // A bend of up to 0.2 m is taken for rounding, as README.md says.
    if offset(bend, from, to) <= 2.1 { continue }
    is_standing = rng.chance(0.3)
    form: Form = if rng.chance(0.5) { :gate } else { :opening }
    var fences = bent_at(bend, from, to, is_standing)
    fences.add_gateway(joining(from, bend), bend, form, false)
    [gateway] = gateways(fences).keys() else panic("there should be one gateway")
    cut = if gateway.a == bend { gateway.b } else { gateway.a }

    // The other post could have been the peg if a gateway there would give the very same fences.
    var other = bent_at(cut, from, to, is_standing)
    if other.pieces.size == 2 { other.add_gateway(joining(cut, to), cut, form, false) }
    lead_of_peg = offset(bend, cut, to) - offset(cut, from, bend)
    var plain = copy fences
    plain.erase(gateway)
    if other != fences or lead_of_peg > 0.01 {
      expect plain == bent_at(bend, from, to, is_standing)
    } else if lead_of_peg < -0.01 {
      expect plain == bent_at(cut, from, to, is_standing)
    }

    // The peg also stays if the other post has since become a junction or a change of kind.
    if is_standing or rng.chance(0.5) {
      aside = Point { x: cut.x + (to.y - bend.y) / 4, y: cut.y - (to.x - bend.x) / 4 }
      fences.draw(joining(cut, aside), false, 1)
    } else {
      fences.change_kind(joining(from, cut), 2)
    }

    fences.erase(gateway)
    if other.pieces.size == 3 and not other.pieces.has(gateway) {
      // Like any peg, it goes if the short piece, carried on, would be within 0.2 m of the far end.
      miss = offset(bend, cut, to) * F64(joining(cut, to).length()) / F64(gateway.length())
      expect fences.joints().has(bend) or miss <= 2.1
    }
  }
}
