part of regions

// The ends are those of the pieces that meet at the joint, once each and in clockwise order.
spec fn is_wheel(fences: Fences, joint: Point, ends: [Point]) -> Bool {
  opaque
  ends.all_distinct(end => end)
    and (every end: Point { ends.has(end) == fences.joins(joint, end) })
    and every i in 0..ends.size {
      every j in 0..i {
        not is_earlier_clockwise(vector(joint, ends[i]), vector(joint, ends[j]))
      }
    }
}

proof fn sorting_makes_a_wheel(fences: Fences, joint: Point, before: [Point], ends: [Point]) {
  require before.all_distinct(end => end) and is_permutation(ends, before)
  require every end: Point { before.has(end) == fences.joins(joint, end) }
  require if is_strict_weak_order(
    before,
    (p, q) => is_earlier_clockwise(vector(joint, p), vector(joint, q)),
  ) {
    ends.sorted((p, q) => is_earlier_clockwise(vector(joint, p), vector(joint, q)))
  }

  claim is_wheel(fences, joint, ends)
}

// No end is listed twice at a joint, and the joint itself isn't listed.
spec fn are_tidy(joints: Map<Point, List<Point>>) -> Bool {
  opaque
  every joint, ends in joints { ends.all_distinct(end => end) and not ends.has(joint) }
}

spec fn is_right_turn(
  joints: Map<Point, List<Point>>,
  from: Point,
  corner: Point,
  to: Point,
) -> Bool {
  opaque
  ends = joints.get(corner) else return false
  any i in 0..ends.size { ends[i] == to and ends[next_index(ends, i)] == from }
}

spec fn turns_right(joints: Map<Point, List<Point>>, ring: Ring) -> Bool {
  ring.size >= 2 and every i in 0..ring.size {
    corner = next_index(ring, i)
    is_right_turn(joints, ring[i], ring[corner], ring[next_index(ring, corner)])
  }
}

// Where a walk was before it left this corner. There's only one such place, so a walk can't run
// into an earlier one, or into itself anywhere but at its start.
spec fn came_from(joints: Map<Point, List<Point>>, corner: Point, to: Point) -> Point {
  opaque
  ends = joints.get(corner) else return corner
  index = ends.find(to) else return corner
  ends[next_index(ends, index)]
}

spec fn is_in_whole_rings(
  joints: Map<Point, List<Point>>,
  ring_of: Map<(Point, Point), Size>,
) -> Bool {
  every (from, to), _ in ring_of { ring_of.has((came_from(joints, from, to), from)) }
}

// The rings so far are right, and `ring_of` has just their sides.
spec fn is_traced(
  fences: Fences,
  joints: Map<Point, List<Point>>,
  rings: [Ring],
  ring_of: Map<(Point, Point), Size>,
) -> Bool {
  is_in_whole_rings(joints, ring_of)
    and (every ring in rings { hugs_the_fence(fences, ring) })
    and (every _, number in ring_of { number < rings.size })
    and are_numbered(rings, ring_of)
}

spec fn are_numbered(rings: [Ring], ring_of: Map<(Point, Point), Size>) -> Bool {
  opaque
  every index, ring in rings {
    every from: Point {
      every to: Point {
        has_side(ring, from, to) == (ring_of.get((from, to)) is some(n) and n == index)
      }
    }
  }
}

proof fn nothing_is_between_neighbours(first: Vector, way: Vector, last: Vector) {
  require [first, way, last].all(each => each.x != 0 or each.y != 0)
  require (not is_earlier_clockwise(last, first)
      and not (is_earlier_clockwise(first, way) and is_earlier_clockwise(way, last)))
    or (not is_earlier_clockwise(first, way) and not is_earlier_clockwise(way, last))

  claim not is_between(first, way, last)
}

proof fn right_turn_passes_no_piece(fences: Fences, joint: Point, ends: [Point], index: Int) {
  require is_wheel(fences, joint, ends) and 0 <= index < ends.size

  spec from = ends[if index + 1 < ends.size { index + 1 } else { 0 }]
  claim passes_no_piece(fences, from, joint, ends[index])

  prove every other in ends {
    not is_between(vector(joint, ends[index]), vector(joint, other), vector(joint, from))
  } by {
    nothing_is_between_neighbours(
      vector(joint, ends[index]),
      vector(joint, other),
      vector(joint, from),
    )
  }
}

proof fn one_more_ring(
  fences: Fences,
  joints: Map<Point, List<Point>>,
  rings: [Ring],
  before: Map<(Point, Point), Size>,
  ring: Ring,
  after: Map<(Point, Point), Size>,
) {
  require every point: Point { is_wheel(fences, point, joints.get(point) else []) }
  require is_traced(fences, joints, rings, before)
  require is_in_whole_rings(joints, after) and turns_right(joints, ring)
  require every from: Point {
    every to: Point {
      if has_side(ring, from, to) {
        not before.has((from, to)) and after.get((from, to)) is some(n) and n == rings.size
      } else {
        after.get((from, to)) == before.get((from, to))
      }
    }
  }

  claim is_traced(fences, joints, rings + [ring], after)

  prove every corner, ends in joints {
    every i in 0..ends.size {
      passes_no_piece(fences, ends[next_index(ends, i)], corner, ends[i])
    }
  } by {
    right_turn_passes_no_piece(fences, corner, ends, i)
  }

  prove hugs_the_fence(fences, ring)
  prove are_numbered(rings + [ring], after)
}

proof fn every_side_has_one_ring(
  fences: Fences,
  joints: Map<Point, List<Point>>,
  rings: [Ring],
  ring_of: Map<(Point, Point), Size>,
) {
  require is_traced(fences, joints, rings, ring_of)

  claim every (from, to), number in ring_of { is_only_ring(rings, number, from, to) }
}

// The crossings are the borders that reach this y, from west to east, each with the region beyond.
spec fn are_crossings(
  borders: [Border],
  owners: [Size?],
  y: Int,
  crossings: [(Line, Size?)],
) -> Bool {
  (every (line, owner) in crossings {
    line.a.y <= y < line.b.y and any border in borders {
      border.line == line and owners.get(border.left) == some(owner)
    }
  })
    and (every border in borders {
      if border.line.a.y <= y < border.line.b.y {
        any (line, _) in crossings { line == border.line }
      }
    })
    and every i in 0..crossings.size {
      every j in 0..i { not lies_west(crossings[i].0, crossings[j].0, y) }
    }
}

spec fn is_passed(line: Line, point: Point) -> Bool {
  (line.b.x - line.a.x) * (point.y - line.a.y) < (line.b.y - line.a.y) * (point.x - line.a.x)
}

spec fn is_turning_point(
  crossings: [(Line, Size?)],
  point: Point,
  passed: Int,
  owner: Size?,
) -> Bool {
  0 <= passed <= crossings.size
    and (passed == crossings.size or not is_passed(crossings[passed].0, point))
    and if passed == 0 {
      owner is none
    } else {
      is_passed(crossings[passed - 1].0, point) and owner == crossings[passed - 1].1
    }
}

// Fractions that are compared by multiplying out have a proper order.
proof fn fractions_are_ordered(a: Int, a_under: Int, b: Int, b_under: Int, c: Int, c_under: Int) {
  require a_under > 0 and b_under > 0 and c_under > 0
  require b * a_under <= a * b_under and c * b_under <= b * c_under

  claim c * a_under <= a * c_under
  claim if c * a_under == a * c_under { b * a_under == a * b_under and c * b_under == b * c_under }
}

// The line's x at this y, multiplied by its height.
spec fn scaled_x(line: Line, y: Int) -> Int {
  line.a.x * (line.b.y - line.a.y) + (line.b.x - line.a.x) * (y - line.a.y)
}

proof fn west_is_an_order(a: Line, b: Line, c: Line, y: Int) {
  require a.a.y < a.b.y and b.a.y < b.b.y and c.a.y < c.b.y

  claim not lies_west(a, c, y) or lies_west(a, b, y) or lies_west(b, c, y)

  (a_rise, b_rise, c_rise) = (a.b.y - a.a.y, b.b.y - b.a.y, c.b.y - c.a.y)
  if not lies_west(a, b, y) and not lies_west(b, c, y) {
    fractions_are_ordered(scaled_x(a, y), a_rise, scaled_x(b, y), b_rise, scaled_x(c, y), c_rise)
  }
}

proof fn further_west_is_passed_too(first: Line, second: Line, point: Point) {
  require first.a.y < first.b.y and second.a.y < second.b.y
  require not lies_west(second, first, point.y) and is_passed(second, point)

  claim is_passed(first, point)
}

proof fn crossings_give_the_owner(
  borders: [Border],
  owners: [Size?],
  crossings: [(Line, Size?)],
  point: Point,
  owner: Size?,
) {
  require are_crossings(borders, owners, point.y, crossings)
  require any passed in 0..=crossings.size { is_turning_point(crossings, point, passed, owner) }

  claim is_owner_at(borders, owners, point, owner)

  prove every passed in 0..=crossings.size {
    if is_turning_point(crossings, point, passed, owner) {
      is_owner_at(borders, owners, point, owner)
    }
  } by {
    prove every i in passed..crossings.size { not is_passed(crossings[i].0, point) } by {
      if i > passed and is_passed(crossings[i].0, point) {
        further_west_is_passed_too(crossings[passed].0, crossings[i].0, point)
      }
    }

    if passed > 0 { prove is_first_west(borders, crossings[passed - 1].0, point) }
  }
}

proof fn west_line_has_a_west_end(line: Line, point: Point) {
  require is_west_of(line, point)

  claim line.a.x < point.x or line.b.x < point.x
}

// No piece that's west of the point is on a ring that's wholly east of it.
proof fn later_island_changes_nothing(
  borders: [Border],
  rings: [Ring],
  owners: [Size?],
  island: Size,
  placed: Size,
  point: Point,
  owner: Size?,
) {
  require island < owners.size
    and owners.size == rings.size
    and is_owner_at(borders, owners, point, owner)
  require every border in borders {
    border.left < rings.size
      and rings[border.left].has(border.line.a)
      and rings[border.left].has(border.line.b)
  }

  require every corner in rings[island] { point.x <= corner.x }

  claim is_owner_at(borders, owners.with_item_at(island, placed), point, owner)

  prove every border in borders {
    if is_first_west(borders, border.line, point) { border.left != island }
  } by {
    west_line_has_a_west_end(border.line, point)
  }
}
