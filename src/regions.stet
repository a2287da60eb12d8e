// The regions that the fences divide the map into, counting gates and openings as fence.
import ./fences { Fences }
import ./geometry { Point }
import ./lines { Line, Vector, vector }

// The corners that you pass if you keep a fence on your left until you're back where you began.
pub type Ring = List<Point>

// The first ring goes round the outside, from its topmost corner. Any others go round the islands
// of fence within it.
pub data Region { rings: List<Ring> }

// A piece of fence, and the rings on its right and left as you go from its end a to its end b.
data Border { line: Line, right: Size, left: Size }

// The regions are in reading order of their topmost corners.
pub type Regions {
  pub readonly all: List<Region>,
  borders: List<Border>,
  // The region that each ring is in, or none for open country.
  owners: List<Size?>,
}

pub fn Regions.of(fences: Fences) -> Regions {
  (rings, borders) = trace_rings(fences)
  var regions = Regions { all: [], borders, owners: List.filled(rings.size, none) }
  var islands = List<(Point, Size)>()
  for index, ring in rings {
    if doubled_area(ring) > 0 {
      regions.owners[index] = regions.all.size
      regions.all.push(Region { rings: [ring] })
    } else {
      islands.push((ring.min_by(corner => corner.x) else panic("a ring has corners"), index))
    }
  }

  // An island is in the region that's just west of it. Going from west to east, the fence that
  // says which region that is has always been placed already.
  for (westmost, index) in islands.sorted_by(((corner, _)) => corner.x) {
    owner = regions.region_at(westmost) else continue
    regions.owners[index] = owner
    regions.all[owner].rings.push(rings[index])
  }

  regions
}

// Walks along both sides of every piece, always taking the sharpest turn to the right.
fn trace_rings(fences: Fences) -> (List<Ring>, List<Border>) {
  var joints = fences.joints()
  for joint, edit ends in joints {
    ends.sort_with((p, q) => is_earlier_clockwise(vector(joint, p), vector(joint, q)))
  }

  var rings = List<Ring>(), ring_of = Map<(Point, Point), Size>()
  for start in joints.keys().sorted_by(joint => (joint.y, joint.x)) {
    for first_end in joints[start] {
      var ring = List<Point>(), from = start, to = first_end
      while not ring_of.has((from, to)) {
        ring_of[(from, to)] = rings.size
        ring.push(from)
        ends = joints[to]
        back = ends.find(from) else panic("a piece is listed at both of its ends")
        (from, to) = (to, ends[(back - 1).floor_mod(ends.size)])
      }

      if not ring.is_empty() { rings.push(ring) }
    }
  }

  borders = fences.pieces.map((line, _) => {
    Border { line, right: ring_of[(line.a, line.b)], left: ring_of[(line.b, line.a)] }
  })

  (rings, borders)
}

// Compares two directions, going clockwise from due east.
fn is_earlier_clockwise(first: Vector, second: Vector) -> Bool {
  if is_southward(first) == is_southward(second) {
    first.cross(second) > 0
  } else {
    is_southward(first)
  }
}

fn is_southward(way: Vector) -> Bool { way.y > 0 or (way.y == 0 and way.x > 0) }

// This is positive for a clockwise ring, and zero or negative for one round an island.
fn doubled_area(ring: Ring) -> Int {
  var total = 0
  for index, corner in ring {
    next = ring[(index + 1) % ring.size]
    total += corner.x * next.y - next.x * corner.y
  }

  total
}

// The area without the islands, to the nearest square metre.
pub fn Region.square_metres(self) -> Size { (@rings.sum(ring => doubled_area(ring)) + 100) / 200 }

// The regions on either side of the fences that are within this distance of a point.
pub fn Regions.beside(self, point: Point, distance: Int) -> List<Size> {
  near = @borders.filter(border => {
    offset = vector(point, border.line.nearest_point(point))
    offset.dot(offset) <= distance * distance
  })

  near.flat_map(border => [border.right, border.left].filter_map(ring => @owners[ring]))
}

pub fn Regions.region_at(self, point: Point) -> Size? { @transect(point.y).region_at(point) }

// The fences that you'd cross on a walk from west to east, each with the region beyond it. The walk
// is a hair south of its y, so it never runs along a fence or through a joint.
pub type Transect { crossings: List<(Line, Size?)> }

pub fn Regions.transect(self, y: Int) -> Transect {
  var crossed = @borders.filter(border => border.line.a.y <= y < border.line.b.y)
  crossed.sort_with((first, second) => is_further_west(first.line, second.line, y))
  Transect { crossings: crossed.map(border => (border.line, @owners[border.left])) }
}

// A point that's on a fence counts as being just west of it.
pub fn Transect.region_at(self, point: Point) -> Size? {
  passed =
    @crossings.partition_point(((line, _)) => line.direction().cross(vector(line.a, point)) < 0)
  if passed == 0 { none } else { @crossings[passed - 1].1 }
}

fn is_further_west(first: Line, second: Line, y: Int) -> Bool {
  (one, other) = (first.direction(), second.direction())

  // Each line's x at that y, multiplied by both of their heights.
  first_x = (first.a.x * one.y + one.x * (y - first.a.y)) * other.y
  second_x = (second.a.x * other.y + other.x * (y - second.a.y)) * one.y
  if first_x == second_x { one.cross(other) < 0 } else { first_x < second_x }
}
