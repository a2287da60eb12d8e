// Straight lines between points, and the ways in which they can meet.
part proofs/lines

import ./geometry { Area, Point, extent }

type Offset = Int where -extent <= it <= extent

// The way from one point to another.
pub data Vector { x: Offset, y: Offset }

pub fn vector(from: Point, to: Point) -> Vector { Vector { x: to.x - from.x, y: to.y - from.y } }

pub fn Vector.dot(self, other: Vector) -> Int { @x * other.x + @y * other.y }

pub fn Vector.squared_length(self) -> Int { @dot(self) }

// This is positive if `other` is clockwise from this vector, as the map is drawn.
pub fn Vector.cross(self, other: Vector) -> Int { @x * other.y - @y * other.x }

// The ends are in reading order, so that a line is the same value whichever way it was drawn.
pub data Line { a: Point, b: Point } where a.y < b.y or (a.y == b.y and a.x < b.x)

// Returns none if the points are the same.
pub fn Line.between(p: Point, q: Point) -> Line? {
  if p == q { return none }
  if p.y < q.y or (p.y == q.y and p.x < q.x) { Line { a: p, b: q } } else { Line { a: q, b: p } }
}

// The line between two points that are known to differ.
pub fn joining(p: Point, q: Point) -> Line {
  Line.between(p, q) else panic("a line needs two ends")
}

pub fn Line.direction(self) -> Vector { vector(@a, @b) }

pub fn Line.bounds(self) -> Area { Area.around(@a, @b) }

pub fn Line.ends_at(self, point: Point) -> Bool { point == @a or point == @b }

pub spec fn squared_distance(p: Point, q: Point) -> Int {
  (q.x - p.x) * (q.x - p.x) + (q.y - p.y) * (q.y - p.y)
}

// This is rounded up, so that wire is never short and a gap is never longer than it's said to be.
pub fn Line.length(self) -> Size {
  spec exact = squared_distance(@a, @b)
  claim result > 0 and (result - 1) * (result - 1) < exact <= result * result

  squared = @direction().squared_length()
  root = squared.isqrt()
  if root * root == squared { root } else { root + 1 }
}

// The point is the nearest to the spot that's `part / whole` of the way from a to b.
pub spec fn is_rounded_from(line: Line, part: Int, whole: Int, point: Point) -> Bool {
  opaque
  -whole < 2 * ((point.x - line.a.x) * whole - (line.b.x - line.a.x) * part) <= whole
    and -whole < 2 * ((point.y - line.a.y) * whole - (line.b.y - line.a.y) * part) <= whole
}

// The point that's `part / whole` of the way from a to b, to the nearest decimetre.
fn Line.fraction(self, part: Int, whole: Int) -> Point {
  require 0 <= part <= whole and whole > 0

  claim is_rounded_from(self, part, whole, result)

  Point {
    x: (2 * (@a.x * (whole - part) + @b.x * part) + whole) / (2 * whole),
    y: (2 * (@a.y * (whole - part) + @b.y * part) + whole) / (2 * whole),
  }
}

pub fn Line.point_at(self, distance: Int) -> Point {
  claim is_rounded_from(self, distance, @length(), result)
  claim @ends_at(result) or @runs_over(result)

  point = @fraction(distance, @length())
  proof rounded_spot_is_run_over(self, distance, @length(), point)
  point
}

pub fn Line.middle(self) -> Point { @fraction(1, 2) }

// How far from a the line comes closest to this point.
pub fn Line.distance_along(self, point: Point) -> Int {
  length = @length()
  along = @direction().dot(vector(@a, point))
  squared = @direction().squared_length()
  (2 * along.clamp(0, squared) * length + squared) / (2 * squared)
}

pub fn Line.nearest_point(self, point: Point) -> Point { @point_at(@distance_along(point)) }

// Whether the point is beside the line, not beyond its ends, and within this distance of it.
pub fn Line.passes_near(self, point: Point, distance: Int) -> Bool {
  (direction, offset) = (@direction(), vector(@a, point))
  0 < direction.dot(offset) < direction.squared_length()
    and direction.cross(offset).abs() <= distance * @length()
}

// The end that this point is beyond, if it isn't beside the line.
pub fn Line.end_before(self, point: Point) -> Point? {
  along = @direction().dot(vector(@a, point))
  if along < 0 { @a } else if along > @direction().squared_length() { @b } else { none }
}

// Whether any spot on the line is in the area, which is taken to reach up to the next decimetre
// east and south. That way, each spot is in just one of the map's cells.
pub fn Line.enters(self, area: Area) -> Bool {
  if not @bounds().overlaps(area) { return false }
  Area { low, high } = area
  (left, top, right, bottom) = (low.x - @a.x, low.y - @a.y, high.x + 1 - @a.x, high.y + 1 - @a.y)
  way = @direction()
  north_west = way.x * top - way.y * left
  others = [
    way.x * top - way.y * right,
    way.x * bottom - way.y * left,
    way.x * bottom - way.y * right,
  ]

  // It goes between two corners, or through the only one that's in the area.
  north_west == 0 or others.any(side => side.sign() == -north_west.sign())
}

// Whether some spot on the line, other than near its ends, rounds to this point.
pub fn Line.runs_over(self, point: Point) -> Bool {
  if @ends_at(point) or not @bounds().holds(point) { return false }
  direction = @direction()
  side = 2 * direction.cross(vector(@a, point))

  // Halves round up, so of the four corners of the point's square only the north-west one counts.
  side.abs() < direction.x.abs() + direction.y or side == direction.x - direction.y
}

// Whether the other line's ends are on opposite sides of this one.
fn Line.separates(self, other: Line) -> Bool {
  first = @direction().cross(vector(@a, other.a))
  second = @direction().cross(vector(@a, other.b))
  (first < 0 and second > 0) or (first > 0 and second < 0)
}

fn Line.crosses(self, other: Line) -> Bool { @separates(other) and other.separates(self) }

// Where each line passes from one side of the other to its other side, to the nearest decimetre.
pub fn Line.crossing(self, other: Line) -> Point? {
  if not @crosses(other) { return none }
  part = vector(@a, other.a).cross(other.direction())
  @fraction(part.abs(), @direction().cross(other.direction()).abs())
}

// Whether two different lines meet anywhere but at an end of both.
pub fn Line.clashes(self, other: Line) -> Bool {
  @crosses(other)
    or @runs_over(other.a)
    or @runs_over(other.b)
    or other.runs_over(@a)
    or other.runs_over(@b)
}

// The point is exactly on the line, perhaps at an end.
spec fn is_on(line: Line, point: Point) -> Bool {
  (line.b.x - line.a.x) * (point.y - line.a.y) == (line.b.y - line.a.y) * (point.x - line.a.x)
    and line.a.y <= point.y <= line.b.y
    and (line.a.x <= point.x <= line.b.x or line.b.x <= point.x <= line.a.x)
}

// Two different lines that don't clash never share a stretch, so no fence can be counted twice.
// A shared stretch would run between two of their four ends, and both would be on both lines.
pub proof fn never_share_a_stretch(first: Line, second: Line, from: Point, to: Point) {
  require first != second and not first.clashes(second)
  require from != to and [from, to].all(end => first.ends_at(end) or second.ends_at(end))

  claim not (is_on(first, from) and is_on(first, to) and is_on(second, from) and is_on(second, to))
}

// A line enters an area if any spot on it is there, however small a corner it cuts. The spot is
// `part / whole` of the way from a to b.
pub proof fn misses_no_corner(line: Line, area: Area, part: Int, whole: Int) {
  require 0 <= part <= whole and whole > 0
  require area.low.x * whole
    <= line.a.x * whole + (line.b.x - line.a.x) * part
    < (area.high.x + 1) * whole
  require area.low.y * whole
    <= line.a.y * whole + (line.b.y - line.a.y) * part
    < (area.high.y + 1) * whole

  claim line.enters(area)
}

// Points are rounded to a decimetre, so two of them may be further apart than their distances along
// the line say, but by no more than 0.15 m.
pub proof fn rounding_adds_little(line: Line, from: Int, to: Int, p: Point, q: Point) {
  require from <= to
  require is_rounded_from(line, from, line.length(), p)
    and is_rounded_from(line, to, line.length(), q)

  spec doubled = 2 * (to - from) + 3
  claim 4 * squared_distance(p, q) <= doubled * doubled

  (dx, dy) = (line.b.x - line.a.x, line.b.y - line.a.y)
  rounded_step_is_short(dx, dy, line.length(), to - from, q.x - p.x, q.y - p.y)
}

// On a line of half a metre or more, no spot between the ends rounds to one of them.
pub proof fn inner_mark_is_no_end(line: Line, mark: Int, point: Point) {
  require line.length() >= 5 and 0 < mark < line.length()
  require is_rounded_from(line, mark, line.length(), point)

  claim not line.ends_at(point)

  (dx, dy) = (line.b.x - line.a.x, line.b.y - line.a.y)
  step_leaves_its_spot(dx, dy, line.length(), mark)
  step_leaves_its_spot(dx, dy, line.length(), line.length() - mark)
}
