part of regions

// The ends are those of the pieces that meet at the joint, once each and in clockwise order.
spec fn is_wheel(fences: Fences, joint: Point, ends: [Point]) -> Bool {
  opaque
  ends.all_distinct(end => end)
    and (every end: Point { ends.has(end) == fences.joins(joint, end) })
    and every i in 0..ends.size {
      every j in 0..i {
        not is_earlier_clockwise(vector(joint, ends[i]), vector(joint, ends[j]))
      }
    }
}

proof fn clockwise_is_an_order(a: Vector, b: Vector, c: Vector) {
  require [a, b, c].all(way => way.x != 0 or way.y != 0)

  claim not is_earlier_clockwise(a, c) or is_earlier_clockwise(a, b) or is_earlier_clockwise(b, c)

  prove a.cross(b) * c.y + b.cross(c) * a.y == a.cross(c) * b.y
}

proof fn sorting_makes_a_wheel(fences: Fences, joint: Point, before: [Point], ends: [Point]) {
  require before.all_distinct(end => end) and is_permutation(ends, before)
  require every end: Point { before.has(end) == fences.joins(joint, end) }
  require if is_strict_weak_order(
    before,
    (p, q) => is_earlier_clockwise(vector(joint, p), vector(joint, q)),
  ) {
    ends.sorted((p, q) => is_earlier_clockwise(vector(joint, p), vector(joint, q)))
  }

  claim is_wheel(fences, joint, ends)

  permutation_distinct(ends, before, end => end)
  permutation_has_same_items(ends, before)
  prove every a in before {
    every b in before {
      every c in before {
        not is_earlier_clockwise(vector(joint, a), vector(joint, c))
          or is_earlier_clockwise(vector(joint, a), vector(joint, b))
          or is_earlier_clockwise(vector(joint, b), vector(joint, c))
      }
    }
  } by {
    clockwise_is_an_order(vector(joint, a), vector(joint, b), vector(joint, c))
  }
}

// No end is listed twice at a joint, and the joint itself isn't listed.
spec fn are_tidy(joints: Map<Point, List<Point>>) -> Bool {
  opaque
  every joint, ends in joints { ends.all_distinct(end => end) and not ends.has(joint) }
}

spec fn is_right_turn(
  joints: Map<Point, List<Point>>,
  from: Point,
  corner: Point,
  to: Point,
) -> Bool {
  opaque
  ends = joints.get(corner) else return false
  any i in 0..ends.size { ends[i] == to and ends[next_index(ends, i)] == from }
}

spec fn turns_right(joints: Map<Point, List<Point>>, ring: Ring) -> Bool {
  ring.size >= 2 and every i in 0..ring.size {
    corner = next_index(ring, i)
    is_right_turn(joints, ring[i], ring[corner], ring[next_index(ring, corner)])
  }
}

// Where a walk was before it left this corner. There's only one such place, so a walk can't run
// into an earlier one, or into itself anywhere but at its start.
spec fn came_from(joints: Map<Point, List<Point>>, corner: Point, to: Point) -> Point {
  opaque
  ends = joints.get(corner) else return corner
  index = ends.find(to) else return corner
  ends[next_index(ends, index)]
}

spec fn is_in_whole_rings(
  joints: Map<Point, List<Point>>,
  ring_of: Map<(Point, Point), Size>,
) -> Bool {
  every (from, to), _ in ring_of { ring_of.has((came_from(joints, from, to), from)) }
}

// The rings so far are right, and `ring_of` has just their sides.
spec fn is_traced(
  fences: Fences,
  joints: Map<Point, List<Point>>,
  rings: [Ring],
  ring_of: Map<(Point, Point), Size>,
) -> Bool {
  is_in_whole_rings(joints, ring_of)
    and (every ring in rings { hugs_the_fence(fences, ring) })
    and (every _, number in ring_of { number < rings.size })
    and are_numbered(rings, ring_of)
}

spec fn are_numbered(rings: [Ring], ring_of: Map<(Point, Point), Size>) -> Bool {
  opaque
  every index, ring in rings {
    every from: Point {
      every to: Point {
        has_side(ring, from, to) == (ring_of.get((from, to)) is some(n) and n == index)
      }
    }
  }
}

proof fn nothing_is_between_neighbours(first: Vector, way: Vector, last: Vector) {
  require [first, way, last].all(each => each.x != 0 or each.y != 0)
  require (not is_earlier_clockwise(last, first)
      and not (is_earlier_clockwise(first, way) and is_earlier_clockwise(way, last)))
    or (not is_earlier_clockwise(first, way) and not is_earlier_clockwise(way, last))

  claim not is_between(first, way, last)

  prove first.cross(way) * last.y + way.cross(last) * first.y == first.cross(last) * way.y
}

proof fn right_turn_passes_no_piece(fences: Fences, joint: Point, ends: [Point], index: Int) {
  require is_wheel(fences, joint, ends) and 0 <= index < ends.size

  spec from = ends[if index + 1 < ends.size { index + 1 } else { 0 }]
  claim passes_no_piece(fences, from, joint, ends[index])

  prove every end in ends { end != joint }
  prove every other in ends {
    not is_between(vector(joint, ends[index]), vector(joint, other), vector(joint, from))
  } by {
    nothing_is_between_neighbours(
      vector(joint, ends[index]),
      vector(joint, other),
      vector(joint, from),
    )
  }
}

proof fn one_more_ring(
  fences: Fences,
  joints: Map<Point, List<Point>>,
  rings: [Ring],
  before: Map<(Point, Point), Size>,
  ring: Ring,
  after: Map<(Point, Point), Size>,
) {
  require every point: Point { is_wheel(fences, point, joints.get(point) else []) }
  require is_traced(fences, joints, rings, before)
  require is_in_whole_rings(joints, after) and turns_right(joints, ring)
  require every from: Point {
    every to: Point {
      if has_side(ring, from, to) {
        not before.has((from, to)) and after.get((from, to)) is some(n) and n == rings.size
      } else {
        after.get((from, to)) == before.get((from, to))
      }
    }
  }

  claim is_traced(fences, joints, rings + [ring], after)

  prove every corner, ends in joints {
    every i in 0..ends.size {
      passes_no_piece(fences, ends[next_index(ends, i)], corner, ends[i])
    }
  } by {
    right_turn_passes_no_piece(fences, corner, ends, i)
  }

  prove hugs_the_fence(fences, ring)
  prove are_numbered(rings + [ring], after)
}

proof fn every_side_has_one_ring(
  fences: Fences,
  joints: Map<Point, List<Point>>,
  rings: [Ring],
  ring_of: Map<(Point, Point), Size>,
) {
  require is_traced(fences, joints, rings, ring_of)

  claim every (from, to), number in ring_of { is_only_ring(rings, number, from, to) }
}
