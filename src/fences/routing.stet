// Chooses the way that a new line takes, through the joints and along the fences that are near it.
part of fences

// A new line is led through any end that it misses by no more than this. That way, a line drawn
// along a slanting fence follows it, though the fence's joints have been rounded.
const joining_distance = 5

// A line doesn't follow a fence that strays from it by a steeper angle than this, in degrees.
const steepest_bow = 20.0

// Moves a point onto a piece that it misses only by rounding, as it does if it was a joint that has
// since been straightened away.
pub fn Fences.attached(self, point: Point) -> Point {
  if @pieces.any((line, _) => line.ends_at(point) or line.runs_over(point)) { return point }
  missed =
    @pieces.keys().first_where(line => line.passes_near(point, rounding_distance)) else return point
  missed.nearest_point(point)
}

// The legs of a line that's led through the joints near it. Where a fence already runs from one of
// those to a later one, it may follow that and miss any between, so as to add the least fence.
fn Fences.route(self, line: Line) -> List<Line> {
  joints = @joints()
  path =
    path_through(line, joints.keys().filter(joint => line.passes_near(joint, joining_distance)))
  bows = path.map(start => {
    (joints.get(start) else []).filter_map(next => @bow(joints, line, path, start, next))
  })

  // The best route to each point of the path.
  var routes: List<List<Line>> = [[]]
  for to in 1..path.size {
    var choices = List<List<Line>>()
    for from in 0..to {
      leg = joining(path[from], path[to])
      if from == to - 1 or @pieces.has(leg) { choices.push(routes[from] + [leg]) }
      for bow in bows[from] {
        if bow.end == path[to] { choices.push(routes[from] + bow.pieces) }
      }
    }

    routes.push(
      choices.min_by(route => @length_added_by(route))
        else panic("there's a leg from the last point")
    )
  }

  routes[path.size - 1]
}

// A stretch of fence that strays from a line, and comes back to it.
data Bow { pieces: List<Line>, end: Point }

// Follows the fence that leaves a line's path by this piece, until it's back on the path. Returns
// none unless it could have been drawn straight, and have been bent only by what has joined it.
fn Fences.bow(
  self,
  joints: Map<Point, List<Point>>,
  line: Line,
  path: [Point],
  start: Point,
  next: Point,
) -> Bow? {
  var strayed = List<Point>(), pieces = List<Line>(), from = start, to = next
  loop {
    if slant(line, from, to) > steepest_bow { return none }
    pieces.push(joining(from, to))
    if path.has(to) { break }
    ends = joints[to]
    if ends is [before, after] and not @differs_across(before, to, after) { return none }
    strayed.push(to)
    (from, to) = (to, try ends.min_by(end => slant(line, to, end)))
  }

  // The fence and the line may have been led opposite ways. And each cut is rounded from the piece
  // that the last one left, so each can add up to half a decimetre.
  reach = 2 * joining_distance + strayed.size.ceil_div(2)
  if strayed.all(joint => line.passes_near(joint, reach)) { Bow { pieces, end: to } } else { none }
}

// The angle in degrees, from 0 to 180, between a line and the way from one point to another.
fn slant(line: Line, from: Point, to: Point) -> F64 {
  (along, way) = (line.direction(), vector(from, to))
  F64(along.cross(way).abs()).atan2(F64(along.dot(way))).to_degrees()
}

fn Fences.length_added_by(self, route: [Line]) -> Int {
  route.sum(leg => if @pieces.has(leg) { 0 } else { leg.length() })
}
