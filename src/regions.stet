// The regions that the fences divide the map into, counting gates and openings as fence.
part proofs/regions

import ./fences { Fences }
import ./geometry { Point }
import ./lines { Line, Vector, vector }

// The corners that you pass if you keep a fence on your left until you're back where you began.
pub type Ring = List<Point>

// The first ring goes round the outside, from its topmost corner. Any others go round the islands
// of fence within it.
pub data Region { rings: List<Ring> }

// A piece of fence, and the rings on its right and left as you go from its end a to its end b.
data Border { line: Line, right: Size, left: Size }

// The regions are in reading order of their topmost corners.
pub type Regions {
  pub readonly all: List<Region>,
  borders: List<Border>,
  // The region that each ring is in, or none for open country.
  owners: List<Size?>,
}

pub fn Regions.of(fences: Fences) -> Regions {
  (rings, borders) = trace_rings(fences)
  var regions = Regions { all: [], borders, owners: List.filled(rings.size, none) }
  var islands = List<(Point, Size)>()
  for index, ring in rings {
    if doubled_area(ring) > 0 {
      regions.owners[index] = regions.all.size
      regions.all.push(Region { rings: [ring] })
    } else {
      islands.push((ring.min_by(corner => corner.x) else panic("a ring has corners"), index))
    }
  }

  // An island is in the region that's just west of it. Going from west to east, the fence that
  // says which region that is has always been placed already.
  for (westmost, index) in islands.sorted_by(((corner, _)) => corner.x) {
    owner = regions.region_at(westmost) else continue
    regions.owners[index] = owner
    regions.all[owner].rings.push(rings[index])
  }

  regions
}

// The corner after this one, going round the ring.
pub spec fn next_index(ring: Ring, index: Int) -> Int {
  if index + 1 < ring.size { index + 1 } else { 0 }
}

// The ring goes straight from one point to the other.
pub spec fn has_side(ring: Ring, from: Point, to: Point) -> Bool {
  any i in 0..ring.size { ring[i] == from and ring[next_index(ring, i)] == to }
}

// You pass `way` if you turn clockwise from `first` until you face `last`.
spec fn is_between(first: Vector, way: Vector, last: Vector) -> Bool {
  if first.cross(last) >= 0 {
    first.cross(way) > 0 and way.cross(last) > 0
  } else {
    first.cross(way) > 0 or way.cross(last) > 0
  }
}

// A walk along two pieces passes no other piece on its right at the corner between them, and only
// turns back at a dead end.
spec fn passes_no_piece(fences: Fences, from: Point, corner: Point, to: Point) -> Bool {
  opaque
  fences.joins(corner, from) and fences.joins(corner, to) and every other: Point {
    if fences.joins(corner, other) and other != from {
      to != from and not is_between(vector(corner, to), vector(corner, other), vector(corner, from))
    }
  }
}

// The ring follows pieces all the way round, and leaves out none that meets it from its right.
pub spec fn hugs_the_fence(fences: Fences, ring: Ring) -> Bool {
  opaque
  ring.size >= 2 and every i in 0..ring.size {
    corner = next_index(ring, i)
    passes_no_piece(fences, ring[i], ring[corner], ring[next_index(ring, corner)])
  }
}

// The ring with this number goes from one point to the other, and no other ring does.
spec fn is_only_ring(rings: [Ring], number: Int, from: Point, to: Point) -> Bool {
  0 <= number < rings.size
    and every index, ring in rings { has_side(ring, from, to) == (index == number) }
}

// Walks along both sides of every piece, always taking the sharpest turn to the right.
fn trace_rings(fences: Fences) -> (List<Ring>, List<Border>) {
  claim every ring in result.0 { hugs_the_fence(fences, ring) }
  claim result.1.map(border => border.line) == fences.pieces.keys()
  claim every border in result.1 {
    is_only_ring(result.0, border.right, border.line.a, border.line.b)
      and is_only_ring(result.0, border.left, border.line.b, border.line.a)
  }

  joints = clockwise_joints(fences)
  var rings = List<Ring>(), ring_of = Map<(Point, Point), Size>()
  for start in joints.keys().sorted_by(joint => (joint.y, joint.x)) {
    invariant is_traced(fences, joints, rings, ring_of)

    for first_end in joints[start] {
      invariant is_traced(fences, joints, rings, ring_of)

      if ring_of.has((start, first_end)) { continue }
      spec before = ring_of
      ring = trace_ring(joints, start, first_end, rings.size, edit ring_of)
      proof one_more_ring(fences, joints, rings, before, ring, ring_of)
      rings.push(ring)
    }
  }

  borders = fences.pieces.map((line, _) => {
    Border { line, right: ring_of[(line.a, line.b)], left: ring_of[(line.b, line.a)] }
  })

  proof every_side_has_one_ring(fences, joints, rings, ring_of)
  (rings, borders)
}

// The other ends of the pieces that meet at each joint, going clockwise from due east.
fn clockwise_joints(fences: Fences) -> Map<Point, List<Point>> {
  claim every point: Point { is_wheel(fences, point, result.get(point) else []) }

  var joints = fences.joints()
  spec unsorted = joints
  for joint, edit ends in joints {
    spec before = ends
    ends.sort_with((p, q) => is_earlier_clockwise(vector(joint, p), vector(joint, q)))
    proof sorting_makes_a_wheel(fences, joint, before, ends)
  }

  joints
}

// Walks round from one side of a piece, and notes the ring's number for each side on the way.
fn trace_ring(
  joints: Map<Point, List<Point>>,
  start: Point,
  first_end: Point,
  number: Size,
  edit ring_of: Map<(Point, Point), Size>,
) -> Ring {
  proved require are_tidy(joints) and is_in_whole_rings(joints, ring_of)
  proved require not ring_of.has((start, first_end)) and start != first_end

  claim is_in_whole_rings(joints, ring_of) and turns_right(joints, result)
  claim every from: Point {
    every to: Point {
      ring_of.get((from, to))
        == if has_side(result, from, to) { number } else { (old ring_of).get((from, to)) }
    }
  }

  claim every (from, to), _ in old ring_of { not has_side(result, from, to) }

  var ring = List<Point>(), from = start, to = first_end
  spec var path = [start, first_end][..]
  while not ring_of.has((from, to)) {
    invariant path == ring + [from, to] and path[0] == start and path[1] == first_end and from != to
    invariant ring.size > 0 or not ring_of.has((from, to))
    invariant (from == start and to == first_end) or not ring_of.has((from, to))
    invariant ring.size == 0 or ring_of.has((came_from(joints, from, to), from))
    invariant every (p, q), _ in ring_of {
      (p == start and q == first_end) or ring_of.has((came_from(joints, p, q), p))
    }

    invariant every i in 0..ring.size { is_right_turn(joints, path[i], path[i + 1], path[i + 2]) }
    invariant every i in 0..ring.size {
      ring_of.get((path[i], path[i + 1])) == number
        and not (old ring_of).has((path[i], path[i + 1]))
    }

    invariant every side, found in old ring_of { ring_of.get(side) == found }
    invariant every side, _ in ring_of {
      (old ring_of).has(side) or any i in 0..ring.size { side == (path[i], path[i + 1]) }
    }

    ring_of[(from, to)] = number
    ring.push(from)
    (from, to) = (to, sharpest_right(joints, from, to))
    spec path = path + [to]
  }

  prove ring.size >= 2
  prove every i in 0..ring.size {
    ring[i] == path[i] and ring[next_index(ring, i)] == path[i + 1]
  }

  prove every i in 0..ring.size { ring[next_index(ring, next_index(ring, i))] == path[i + 2] }
  ring
}

// Where a walk goes on to from this corner.
fn sharpest_right(joints: Map<Point, List<Point>>, from: Point, corner: Point) -> Point {
  proved require are_tidy(joints)

  claim is_right_turn(joints, from, corner, result)
  claim came_from(joints, corner, result) == from and result != corner

  ends = joints[corner]
  back = ends.find(from) else panic("a piece is listed at both of its ends")
  ends[(if back == 0 { ends.size } else { back }) - 1]
}

// Compares two directions, going clockwise from due east.
fn is_earlier_clockwise(first: Vector, second: Vector) -> Bool {
  if is_southward(first) == is_southward(second) {
    first.cross(second) > 0
  } else {
    is_southward(first)
  }
}

fn is_southward(way: Vector) -> Bool { way.y > 0 or (way.y == 0 and way.x > 0) }

// This is positive for a clockwise ring, and zero or negative for one round an island.
fn doubled_area(ring: Ring) -> Int {
  var total = 0
  for index, corner in ring {
    next = ring[(index + 1) % ring.size]
    total += corner.x * next.y - next.x * corner.y
  }

  total
}

// The area without the islands, to the nearest square metre.
pub fn Region.square_metres(self) -> Size { (@rings.sum(ring => doubled_area(ring)) + 100) / 200 }

// The regions on either side of the fences that are within this distance of a point.
pub fn Regions.beside(self, point: Point, distance: Int) -> List<Size> {
  near = @borders.filter(border => {
    offset = vector(point, border.line.nearest_point(point))
    offset.dot(offset) <= distance * distance
  })

  near.flat_map(border => [border.right, border.left].filter_map(ring => @owners[ring]))
}

pub fn Regions.region_at(self, point: Point) -> Size? { @transect(point.y).region_at(point) }

// The fences that you'd cross on a walk from west to east, each with the region beyond it. The walk
// is a hair south of its y, so it never runs along a fence or through a joint.
pub type Transect { crossings: List<(Line, Size?)> }

pub fn Regions.transect(self, y: Int) -> Transect {
  var crossed = @borders.filter(border => border.line.a.y <= y < border.line.b.y)
  crossed.sort_with((first, second) => is_further_west(first.line, second.line, y))
  Transect { crossings: crossed.map(border => (border.line, @owners[border.left])) }
}

// A point that's on a fence counts as being just west of it.
pub fn Transect.region_at(self, point: Point) -> Size? {
  passed =
    @crossings.partition_point(((line, _)) => line.direction().cross(vector(line.a, point)) < 0)
  if passed == 0 { none } else { @crossings[passed - 1].1 }
}

fn is_further_west(first: Line, second: Line, y: Int) -> Bool {
  (one, other) = (first.direction(), second.direction())

  // Each line's x at that y, multiplied by both of their heights.
  first_x = (first.a.x * one.y + one.x * (y - first.a.y)) * other.y
  second_x = (second.a.x * other.y + other.x * (y - second.a.y)) * one.y
  if first_x == second_x { one.cross(other) < 0 } else { first_x < second_x }
}
