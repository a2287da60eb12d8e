// The regions that the fences divide the map into, counting gates and openings as fence.
part proofs/regions

import ./fences { Fences }
import ./geometry { Coordinate, Point }
import ./lines { Line, Vector, vector }

// The corners that you pass if you keep a fence on your left until you're back where you began.
pub type Ring = List<Point>

// The first ring goes round the outside, from its topmost corner. Any others go round the islands
// of fence within it.
pub data Region { rings: List<Ring> }

// A piece of fence, and the rings on its right and left as you go from its end a to its end b.
data Border { line: Line, right: Size, left: Size }

// The regions are in reading order of their topmost corners.
pub type Regions {
  pub readonly all: List<Region>,
  borders: List<Border>,
  // The region that each ring is in, or none for open country.
  owners: List<Size?>,
}

// One of the region's rings goes from one point to the other, so the region is on the right.
pub spec fn Region.has_side(self, from: Point, to: Point) -> Bool {
  any ring in @rings { has_side(ring, from, to) }
}

// The region is the one on the right or the left of this piece, as the map is coloured.
pub spec fn Regions.is_beside(self, index: Int, line: Line) -> Bool {
  any border in @borders {
    border.line == line
      and (is_owner(@owners, border.right, index) or is_owner(@owners, border.left, index))
  }
}

spec fn is_owner(owners: [Size?], ring: Int, index: Int) -> Bool {
  owners.get(ring) is some(some(owner)) and owner == index
}

// You'd cross the line on a walk west from a hair south of the point.
spec fn is_west_of(line: Line, point: Point) -> Bool {
  line.a.y <= point.y < line.b.y
    and (line.b.x - line.a.x) * (point.y - line.a.y) < (line.b.y - line.a.y) * (point.x - line.a.x)
}

// The owner is that of the ring on the near side of the first piece that's west of the point. If
// there's no such piece, the point is in open country.
spec fn is_owner_at(borders: [Border], owners: [Size?], point: Point, owner: Size?) -> Bool {
  opaque
  (owner is none and every border in borders { not is_west_of(border.line, point) })
    or any border in borders {
      is_first_west(borders, border.line, point) and owners.get(border.left) == some(owner)
    }
}

spec fn is_first_west(borders: [Border], line: Line, point: Point) -> Bool {
  opaque
  is_west_of(line, point) and every other in borders {
    not (is_west_of(other.line, point) and lies_west(line, other.line, point.y))
  }
}

// A hair south of this y, the first line is west of the second.
spec fn lies_west(first: Line, second: Line, y: Int) -> Bool {
  opaque
  (run, rise) = (first.b.x - first.a.x, first.b.y - first.a.y)
  (other_run, other_rise) = (second.b.x - second.a.x, second.b.y - second.a.y)
  x = (first.a.x * rise + run * (y - first.a.y)) * other_rise
  other_x = (second.a.x * other_rise + other_run * (y - second.a.y)) * rise
  x < other_x or (x == other_x and run * other_rise < other_run * rise)
}

spec fn is_westmost(ring: Ring, corner: Point) -> Bool {
  ring.has(corner) and every other in ring { corner.x <= other.x }
}

pub fn Regions.of(fences: Fences) -> Regions {
  claim every region in result.all {
    every ring in region.rings { hugs_the_fence(fences, ring) }
  }

  // A region's rings take in every piece that it's beside.
  claim every line, _ in fences.pieces {
    every index, region in result.all {
      if result.is_beside(index, line) {
        region.has_side(line.a, line.b) or region.has_side(line.b, line.a)
      }
    }
  }

  // No piece and no ring is left out. A clockwise ring is the outline of a region, and any other
  // belongs to the region that it stands in.
  spec traced = trace_rings(fences).0
  spec sides = trace_rings(fences).1
  claim result.borders == sides and result.owners.size == traced.size
  claim are_owned(traced, result.owners, result.all)
  claim every index, ring in traced {
    if doubled_area(ring) > 0 {
      result.owners[index] is some(owner) and result.all[owner].rings.first() == ring
    } else {
      any corner in ring {
        is_westmost(ring, corner)
          and is_owner_at(sides, result.owners, corner, result.owners[index])
      }
    }
  }

  (rings, borders) = trace_rings(fences)
  var regions = Regions { all: [], borders, owners: List.filled(rings.size, none) }
  var islands = List<(Point, Size)>()
  for index, ring in rings {
    invariant every k in 0..index {
      if doubled_area(rings[k]) > 0 {
        regions.owners[k] is some(owner) and regions.all[owner].rings.first() == rings[k]
      } else {
        any island in islands { island.1 == k }
      }
    }

    invariant every (corner, k) in islands {
      k < index and is_westmost(rings[k], corner) and regions.owners[k] is none
    }

    invariant islands.all_distinct(island => island.1)

    if doubled_area(ring) > 0 {
      regions.owners[index] = regions.all.size
      regions.all.push(Region { rings: [ring] })
    } else {
      islands.push((ring.min_by(corner => corner.x) else panic("a ring has corners"), index))
    }
  }

  regions.place_islands(rings, islands.sorted_by(((corner, _)) => corner.x))
  regions
}

// Each ring that has an owner is among that region's rings.
spec fn are_owned(rings: [Ring], owners: [Size?], all: [Region]) -> Bool {
  owners.size == rings.size and every index, ring in rings {
    if owners[index] is some(owner) { owner < all.size and all[owner].rings.has(ring) }
  }
}

// An island is in the region that's just west of it. Going from west to east, the fence that says
// which region that is has always been placed already.
fn Regions.place_islands(edit self, rings: [Ring], islands: [(Point, Size)]) {
  proved require are_owned(rings, @owners, @all)
  proved require every border in @borders {
    border.left < rings.size
      and rings[border.left].has(border.line.a)
      and rings[border.left].has(border.line.b)
  }

  proved require every (corner, k) in islands {
    k < rings.size and is_westmost(rings[k], corner) and @owners[k] is none
  }

  proved require every i in 0..islands.size {
    every j in 0..i {
      islands[j].0.x <= islands[i].0.x and islands[j].1 != islands[i].1
    }
  }

  claim @borders == old @borders
    and are_owned(rings, @owners, @all)
    and @all.size == (old @all).size
  claim every i, region in @all { (old @all)[i].rings.is_prefix_of(region.rings) }
  claim every i, region in @all {
    every ring in region.rings { (old @all)[i].rings.has(ring) or rings.has(ring) }
  }

  claim every k, owner in old @owners { owner is none or @owners[k] == owner }
  claim every (corner, k) in islands { is_owner_at(@borders, @owners, corner, @owners[k]) }

  for done, (westmost, index) in islands {
    invariant every i in done..islands.size { @owners[islands[i].1] is none }
    invariant every i in 0..done {
      is_owner_at(@borders, @owners, islands[i].0, @owners[islands[i].1])
    }

    owner = @region_at(westmost) else continue
    spec before = @owners
    @owners[index] = owner
    @all[owner].rings.push(rings[index])
    prove every i in 0..=done {
      is_owner_at(@borders, @owners, islands[i].0, @owners[islands[i].1])
    } by {
      later_island_changes_nothing(
        @borders,
        rings,
        before,
        index,
        owner,
        islands[i].0,
        @owners[islands[i].1],
      )
    }
  }
}

// The corner after this one, going round the ring.
pub spec fn next_index(ring: Ring, index: Int) -> Int {
  if index + 1 < ring.size { index + 1 } else { 0 }
}

// The ring goes straight from one point to the other.
pub spec fn has_side(ring: Ring, from: Point, to: Point) -> Bool {
  any i in 0..ring.size { ring[i] == from and ring[next_index(ring, i)] == to }
}

// You pass `way` if you turn clockwise from `first` until you face `last`.
spec fn is_between(first: Vector, way: Vector, last: Vector) -> Bool {
  if first.cross(last) >= 0 {
    first.cross(way) > 0 and way.cross(last) > 0
  } else {
    first.cross(way) > 0 or way.cross(last) > 0
  }
}

// A walk along two pieces passes no other piece on its right at the corner between them, and only
// turns back at a dead end.
spec fn passes_no_piece(fences: Fences, from: Point, corner: Point, to: Point) -> Bool {
  opaque
  fences.joins(corner, from) and fences.joins(corner, to) and every other: Point {
    if fences.joins(corner, other) and other != from {
      to != from and not is_between(vector(corner, to), vector(corner, other), vector(corner, from))
    }
  }
}

// The ring follows pieces all the way round, and leaves out none that meets it from its right.
pub spec fn hugs_the_fence(fences: Fences, ring: Ring) -> Bool {
  opaque
  ring.size >= 2 and every i in 0..ring.size {
    corner = next_index(ring, i)
    passes_no_piece(fences, ring[i], ring[corner], ring[next_index(ring, corner)])
  }
}

// The ring with this number goes from one point to the other, and no other ring does.
spec fn is_only_ring(rings: [Ring], number: Int, from: Point, to: Point) -> Bool {
  0 <= number < rings.size
    and every index, ring in rings { has_side(ring, from, to) == (index == number) }
}

// Walks along both sides of every piece, always taking the sharpest turn to the right.
fn trace_rings(fences: Fences) -> (List<Ring>, List<Border>) {
  claim every ring in result.0 { hugs_the_fence(fences, ring) }
  claim result.1.map(border => border.line) == fences.pieces.keys()
  claim every border in result.1 {
    is_only_ring(result.0, border.right, border.line.a, border.line.b)
      and is_only_ring(result.0, border.left, border.line.b, border.line.a)
  }

  joints = clockwise_joints(fences)
  var rings = List<Ring>(), ring_of = Map<(Point, Point), Size>()
  for start in joints.keys().sorted_by(joint => (joint.y, joint.x)) {
    invariant is_traced(fences, joints, rings, ring_of)

    for first_end in joints[start] {
      invariant is_traced(fences, joints, rings, ring_of)

      if ring_of.has((start, first_end)) { continue }
      spec before = ring_of
      ring = trace_ring(joints, start, first_end, rings.size, edit ring_of)
      proof one_more_ring(fences, joints, rings, before, ring, ring_of)
      rings.push(ring)
    }
  }

  borders = fences.pieces.map((line, _) => {
    Border { line, right: ring_of[(line.a, line.b)], left: ring_of[(line.b, line.a)] }
  })

  proof every_side_has_one_ring(fences, joints, rings, ring_of)
  (rings, borders)
}

// The other ends of the pieces that meet at each joint, going clockwise from due east.
fn clockwise_joints(fences: Fences) -> Map<Point, List<Point>> {
  claim every point: Point { is_wheel(fences, point, result.get(point) else []) }

  var joints = fences.joints()
  spec unsorted = joints
  for joint, edit ends in joints {
    spec before = ends
    ends.sort_with((p, q) => is_earlier_clockwise(vector(joint, p), vector(joint, q)))
    proof sorting_makes_a_wheel(fences, joint, before, ends)
  }

  joints
}

// Walks round from one side of a piece, and notes the ring's number for each side on the way.
fn trace_ring(
  joints: Map<Point, List<Point>>,
  start: Point,
  first_end: Point,
  number: Size,
  edit ring_of: Map<(Point, Point), Size>,
) -> Ring {
  proved require are_tidy(joints) and is_in_whole_rings(joints, ring_of)
  proved require not ring_of.has((start, first_end)) and start != first_end

  claim is_in_whole_rings(joints, ring_of) and turns_right(joints, result)
  claim every from: Point {
    every to: Point {
      ring_of.get((from, to))
        == if has_side(result, from, to) { number } else { (old ring_of).get((from, to)) }
    }
  }

  claim every (from, to), _ in old ring_of { not has_side(result, from, to) }

  var ring = List<Point>(), from = start, to = first_end
  spec var path = [start, first_end][..]
  while not ring_of.has((from, to)) {
    invariant path == ring + [from, to] and path[0] == start and path[1] == first_end and from != to
    invariant (from == start and to == first_end) or not ring_of.has((from, to))
    invariant ring.size == 0 or ring_of.has((came_from(joints, from, to), from))
    invariant every (p, q), _ in ring_of {
      (p == start and q == first_end) or ring_of.has((came_from(joints, p, q), p))
    }

    invariant every i in 0..ring.size { is_right_turn(joints, path[i], path[i + 1], path[i + 2]) }
    invariant every i in 0..ring.size {
      ring_of.get((path[i], path[i + 1])) == number
        and not (old ring_of).has((path[i], path[i + 1]))
    }

    invariant every side, found in old ring_of { ring_of.get(side) == found }
    invariant every side, _ in ring_of {
      (old ring_of).has(side) or any i in 0..ring.size { side == (path[i], path[i + 1]) }
    }

    ring_of[(from, to)] = number
    ring.push(from)
    (from, to) = (to, sharpest_right(joints, from, to))
    spec path = path + [to]
  }

  prove every i in 0..ring.size {
    ring[i] == path[i] and ring[next_index(ring, i)] == path[i + 1]
  }

  ring
}

// Where a walk goes on to from this corner.
fn sharpest_right(joints: Map<Point, List<Point>>, from: Point, corner: Point) -> Point {
  proved require are_tidy(joints)

  claim is_right_turn(joints, from, corner, result)
  claim came_from(joints, corner, result) == from and result != corner

  ends = joints[corner]
  back = ends.find(from) else panic("a piece is listed at both of its ends")
  ends[(if back == 0 { ends.size } else { back }) - 1]
}

// Compares two directions, going clockwise from due east.
fn is_earlier_clockwise(first: Vector, second: Vector) -> Bool {
  if is_southward(first) == is_southward(second) {
    first.cross(second) > 0
  } else {
    is_southward(first)
  }
}

fn is_southward(way: Vector) -> Bool { way.y > 0 or (way.y == 0 and way.x > 0) }

// This is positive for a clockwise ring, and zero or negative for one round an island.
fn doubled_area(ring: Ring) -> Int {
  var total = 0
  for index, corner in ring {
    next = ring[(index + 1) % ring.size]
    total += corner.x * next.y - next.x * corner.y
  }

  total
}

// The area without the islands, to the nearest square metre.
pub fn Region.square_metres(self) -> Size { (@rings.sum(ring => doubled_area(ring)) + 100) / 200 }

// The regions on either side of the fences that are within this distance of a point.
pub fn Regions.beside(self, point: Point, distance: Int) -> List<Size> {
  near = @borders.filter(border => {
    vector(point, border.line.nearest_point(point)).squared_length() <= distance * distance
  })

  near.flat_map(border => [border.right, border.left].filter_map(ring => @owners[ring]))
}

pub fn Regions.region_at(self, point: Point) -> Size? {
  claim is_owner_at(@borders, @owners, point, result)

  transect = @transect(point.y)
  proof crossings_give_the_owner(
    @borders,
    @owners,
    transect.crossings,
    point,
    transect.region_at(point),
  )
  transect.region_at(point)
}

// The fences that you'd cross on a walk from west to east, each with the region beyond it. The walk
// is a hair south of its y, so it never runs along a fence or through a joint.
pub type Transect { crossings: List<(Line, Size?)> }

pub fn Regions.transect(self, y: Int) -> Transect {
  claim are_crossings(@borders, @owners, y, result.crossings)

  var crossed = @borders.filter(border => border.line.a.y <= y < border.line.b.y)
  prove every a in crossed {
    every b in crossed {
      every c in crossed {
        not lies_west(a.line, c.line, y)
          or lies_west(a.line, b.line, y)
          or lies_west(b.line, c.line, y)
      }
    }
  } by {
    west_is_an_order(a.line, b.line, c.line, y)
  }

  prove every a in crossed {
    every b in crossed {
      not (lies_west(a.line, b.line, y) and lies_west(b.line, a.line, y))
    }
  }

  crossed.sort_with((first, second) => is_further_west(first.line, second.line, y))
  prove every i in 0..crossed.size {
    every j in 0..i { not is_further_west(crossed[i].line, crossed[j].line, y) }
  }

  prove every i in 0..crossed.size {
    every j in 0..i { not lies_west(crossed[i].line, crossed[j].line, y) }
  }

  Transect { crossings: crossed.map(border => (border.line, @owners[border.left])) }
}

// A point that's on a fence counts as being just west of it.
pub fn Transect.region_at(self, point: Point) -> Size? {
  claim any passed in 0..=@crossings.size { is_turning_point(@crossings, point, passed, result) }

  passed =
    @crossings.partition_point(((line, _)) => line.direction().cross(vector(line.a, point)) < 0)
  if passed == 0 { none } else { @crossings[passed - 1].1 }
}

fn is_further_west(first: Line, second: Line, y: Coordinate) -> Bool {
  claim result == lies_west(first, second, y)

  (one, other) = (first.direction(), second.direction())

  // Each line's x at that y, multiplied by both of their heights.
  first_x = (first.a.x * one.y + one.x * (y - first.a.y)) * other.y
  second_x = (second.a.x * other.y + other.x * (y - second.a.y)) * one.y
  if first_x == second_x { one.cross(other) < 0 } else { first_x < second_x }
}
