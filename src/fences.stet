// The farm's fences, as pieces that meet only at their ends. A line that's drawn across or along
// others is cut up until that's so, and so each stretch of fence is in just one piece.
part promises, proofs/fences

import ./geometry { Point, metre }
import ./kinds { KindNumber, first_kind }
import ./lines { Line, joining, vector }

// A new line is led through any end that it misses by no more than this. That way, a line drawn
// along a slanting fence follows it, though the fence's joints have been rounded.
const joining_distance = 5

// A cut that's no further than this from the straight line is only off it by rounding.
pub const rounding_distance = 2

// A line doesn't follow a fence that strays from it by a steeper angle than this, in degrees.
const steepest_bow = 20.0

pub const gateway_width = 4 * metre

// A gateway goes right up to a piece's end, and doesn't leave less wire than this beside it.
const shortest_stub = metre

// An opening is a gap that's left in a fence, with no gate.
pub type Form = wire | gate | opening

// `standing` is what's there today, if anything is. `kind` is that of new wire, or of the new wire
// that a gateway was cut from.
pub data Piece { planned: Form, standing: Form? = none, kind: KindNumber? = none }
  where (kind is not none) == needs_kind(planned, standing)

// The piece is new wire, or would be if its gateway were taken back.
pub fn needs_kind(planned: Form, standing: Form?) -> Bool {
  standing is none or (planned is :wire and standing != :wire)
}

// Leaves out the kind, unless such a piece has one.
pub fn Piece.of(planned: Form, standing: Form?, kind: KindNumber?) -> Piece {
  Piece { planned, standing, kind: if needs_kind(planned, standing) { kind } else { none } }
}

pub fn Piece.is_new_wire(self) -> Bool { @planned is :wire and @standing != :wire }

// A gate or an opening is planned here.
pub fn Piece.is_gateway(self) -> Bool { @planned is not :wire }

// It's a gate or an opening, either in the plan or as it stands today.
fn Piece.is_or_replaces_gateway(self) -> Bool {
  @is_gateway() or @standing is some(:gate | :opening)
}

// A piece that's drawn over stays as it's planned, and of its kind, but may turn out to be
// standing.
fn Piece.drawn_over(self, other: Piece) -> Piece {
  if @planned is :wire and other.standing == :wire { return Piece.of(:wire, :wire, none) }
  Piece.of(@planned, @standing else other.standing, @kind)
}

// A gate or an opening is never cut, since each half would then count as a whole one.
pub data GatewayInTheWay {}

pub GatewayInTheWay is Shown {
  fn text(self) -> Text { "A fence can't run into a gate or an opening." }
}

pub type Fences { pub readonly pieces: Map<Line, Piece> = Map() }
  // No two pieces cross or overlap.
  claim every first, _ in @pieces {
    every second, _ in @pieces { not first.clashes(second) }
  }

pub fn Fences.new() -> Fences { Fences {} }

// A piece runs from one point to the other.
pub spec fn Fences.joins(self, from: Point, to: Point) -> Bool {
  Line.between(from, to) is some(line) and @pieces.has(line)
}

// Each point where a piece ends, with the other ends of the pieces that meet there.
pub fn Fences.joints(self) -> Map<Point, List<Point>> {
  claim every point: Point {
    ends = result.get(point) else []
    ends.all_distinct(end => end) and every end: Point { ends.has(end) == @joins(point, end) }
  }

  var joints = Map<Point, List<Point>>()
  for line, _ in @pieces {
    invariant every point: Point { (joints.get(point) else []).all_distinct(end => end) }
    invariant every point: Point {
      every end: Point {
        (joints.get(point) else []).has(end)
          == (Line.between(point, end) is some(done) and @pieces.has(done) and not _rest.has(done))
      }
    }

    joints.get_or_insert(line.a, []).push(line.b)
    joints.get_or_insert(line.b, []).push(line.a)
  }

  joints
}

// The pieces that need wire and don't have it yet.
pub fn Fences.new_wire(self) -> List<Line> {
  @pieces.keys().filter(line => @pieces[line].is_new_wire())
}

pub fn Fences.is_of_kind(self, line: Line, kind: KindNumber) -> Bool {
  @pieces.get(line) is some(piece) and piece.kind == kind
}

// Adds a piece just as it is. Returns false if there's a fence in its way.
pub fn Fences.insert(edit self, line: Line, piece: Piece) -> Bool {
  if @pieces.has(line) or @pieces.any((other, _) => line.clashes(other)) { return false }
  @pieces[line] = piece
  true
}

// Draws a wire fence. Where there's a fence already, that stays as it's planned.
pub fn Fences.draw(edit self, drawn: Line, is_standing: Bool, kind: KindNumber = first_kind) {
  claim if succeeds { is_drawn_over(old @pieces, @pieces) }

  proof nothing_changed(@pieces)
  line = Line.between(@attached(drawn.a), @attached(drawn.b)) else return
  piece = Piece.of(:wire, if is_standing { :wire } else { none }, kind)
  uncut = copy @pieces
  pegs = @pegs()
  _ = @cut_at([line.a, line.b])
  route = @route(line)

  // Cuts are rounded, so a line that adds nothing mustn't leave any.
  if route.all(leg => @pieces.get(leg) is some(there) and there.drawn_over(piece) == there) {
    @pieces = uncut
    return
  }

  for leg in route {
    // A piece that one leg has cut may be cut again by the next.
    invariant is_recut(old @pieces, @pieces)

    spec earlier = @pieces
    @lay_across(leg, piece)
    proof recutting_twice(old @pieces, earlier, @pieces)
  }

  spec cut = @pieces
  @straighten(cuts: Set.of(@joints().keys()).difference(pegs))
  proof straightening_ends_a_drawing(old @pieces, cut, @pieces)
}

// The joints that give the fences their shape. That's all but those where a straight fence only
// changes its sort.
fn Fences.pegs(self) -> Set<Point> {
  Set.of(@joints().filter_map((joint, ends) => {
    is_seam = ends is [before, after]
      and @changes_sort(before, joint, after)
      and joining(before, after).passes_near(joint, rounding_distance)
    if is_seam { none } else { joint }
  }))
}

// Lays one leg of a new line, and cuts it and the pieces that it meets where they meet.
fn Fences.lay_across(edit self, leg: Line, piece: Piece) {
  proved require piece.planned is :wire

  claim if succeeds {
    is_recut(old @pieces, @pieces) and survives(@pieces, leg, piece)
  }

  _ = @cut_at([leg.a, leg.b], yielding: piece.kind)
  spec cut_once = @pieces
  crossings = @pieces.filter_map((other, _) => leg.crossing(other))
  stops = @cut_at([leg.a, leg.b] + crossings, yielding: piece.kind)
  spec cut_twice = @pieces
  @lay(leg, piece, stops, yielding: none)
  proof recutting_twice(old @pieces, cut_once, cut_twice)
  proof adding_loses_nothing(cut_twice, @pieces)
}

// The legs of a line that's led through the joints near it. Where a fence already runs from one of
// those to a later one, it may follow that and miss any between, so as to add the least fence.
fn Fences.route(self, line: Line) -> List<Line> {
  joints = @joints()
  path =
    path_through(line, joints.keys().filter(joint => line.passes_near(joint, joining_distance)))
  bows = path.map(start => {
    (joints.get(start) else []).filter_map(next => @bow(joints, line, path, start, next))
  })

  // The best route to each point of the path.
  var routes: List<List<Line>> = [[]]
  for to in 1..path.size {
    var choices = List<List<Line>>()
    for from in 0..to {
      leg = joining(path[from], path[to])
      if from == to - 1 or @pieces.has(leg) { choices.push(routes[from] + [leg]) }
      for bow in bows[from] {
        if bow.end == path[to] { choices.push(routes[from] + bow.pieces) }
      }
    }

    routes.push(
      choices.min_by(route => @length_added_by(route))
        else panic("there's a leg from the last point")
    )
  }

  routes[path.size - 1]
}

// A stretch of fence that strays from a line, and comes back to it.
data Bow { pieces: List<Line>, end: Point }

// Follows the fence that leaves a line's path by this piece, until it's back on the path. Returns
// none unless it could have been drawn straight, and have been bent only by what has joined it.
fn Fences.bow(
  self,
  joints: Map<Point, List<Point>>,
  line: Line,
  path: [Point],
  start: Point,
  next: Point,
) -> Bow? {
  var strayed = List<Point>(), pieces = List<Line>(), from = start, to = next
  loop {
    if slant(line, from, to) > steepest_bow { return none }
    pieces.push(joining(from, to))
    if path.has(to) { break }
    ends = joints[to]
    if ends is [before, after] and not @changes_sort(before, to, after) { return none }
    strayed.push(to)
    (from, to) = (to, try ends.min_by(end => slant(line, to, end)))
  }

  // The fence and the line may have been led opposite ways. And each cut is rounded from the piece
  // that the last one left, so each can add up to half a decimetre.
  reach = 2 * joining_distance + strayed.size.ceil_div(2)
  if strayed.all(joint => line.passes_near(joint, reach)) { Bow { pieces, end: to } } else { none }
}

// The angle in degrees, from 0 to 180, between a line and the way from one point to another.
fn slant(line: Line, from: Point, to: Point) -> F64 {
  (along, way) = (line.direction(), vector(from, to))
  F64(along.cross(way).abs()).atan2(F64(along.dot(way))).to_degrees()
}

// Whether the pieces on either side of a joint differ, as in kind or in whether they're standing.
fn Fences.changes_sort(self, before: Point, joint: Point, after: Point) -> Bool {
  @pieces[joining(before, joint)] != @pieces[joining(joint, after)]
}

fn Fences.length_added_by(self, route: [Line]) -> Int {
  route.sum(leg => if @pieces.has(leg) { 0 } else { leg.length() })
}

// Moves a point onto a piece that it misses only by rounding, as it does if it was a joint that has
// since been straightened away.
pub fn Fences.attached(self, point: Point) -> Point {
  if @pieces.any((line, _) => line.ends_at(point) or line.runs_over(point)) { return point }
  missed =
    @pieces.keys().first_where(line => line.passes_near(point, rounding_distance)) else return point
  missed.nearest_point(point)
}

// Whether there's a piece on just this line, and it's a gateway.
pub fn Fences.is_gateway(self, line: Line) -> Bool {
  @pieces.get(line) is some(piece) and piece.is_gateway()
}

// Where a gateway goes in one of the pieces, which is as near to this point as it fits.
pub fn Fences.gateway_site(self, line: Line, near: Point) -> Line {
  if @pieces[line].is_or_replaces_gateway() { line } else { gateway_in(line, near) }
}

// Puts a gate or an opening in one of the pieces. If the piece is a gateway already, it just
// changes its form.
pub fn Fences.add_gateway(edit self, line: Line, near: Point, form: Form, is_standing: Bool) {
  claim if succeeds {
    has_gateway_put_in(old @pieces, @pieces, line, form, is_standing)
  }

  chosen = @pieces[line]
  gateway = @gateway_site(line, near)
  _ = @cut_at([gateway.a, gateway.b])

  // The cuts can bring another fence to the same place, and that one may be standing, or of
  // another kind.
  there = @pieces.get(gateway) else fail GatewayInTheWay {}
  @pieces[gateway] =
    Piece.of(form, if is_standing { form } else { there.standing }, chosen.kind else there.kind)
}

fn gateway_in(line: Line, near: Point) -> Line {
  claim is_stretch_of(line, result)

  room = line.length() - gateway_width
  if room < shortest_stub { return line }
  centred = line.distance_along(near) - gateway_width / 2
  start = if centred < shortest_stub {
    0
  } else if centred > room - shortest_stub {
    room
  } else {
    centred
  }

  joining(line.point_at(start), line.point_at(start + gateway_width))
}

// Takes back a gateway that's planned in one of the pieces, or if there's none, removes the piece.
pub fn Fences.erase(edit self, line: Line) {
  claim is_erased(old @pieces, @pieces, line)

  spec at_first = @pieces
  piece = @pieces[line]
  before = piece.standing else :wire
  cuts = Set.of([line.a, line.b].filter(end => not @is_pegged_bend(line, end)))
  if piece.planned == before {
    _ = @pieces.swap_remove(line)
  } else {
    @pieces[line] = Piece.of(before, piece.standing, piece.kind)
  }

  spec left = @pieces
  prove left.get(line) == erased(at_first[line]) and differs_only_at(line, at_first, left)
  @straighten(cuts)
  prove is_straightened(left, @pieces)
}

// Whether this end of a gateway is a peg at a bend, and the other end can't have been. Beside so
// short a piece, a slight bend is as near to the straight line as a cut is.
fn Fences.is_pegged_bend(self, gateway: Line, end: Point) -> Bool {
  if not @is_gateway(gateway) { return false }
  other = if end == gateway.a { gateway.b } else { gateway.a }
  joints = @joints()
  [next] = joints[end].filter(point => point != other) else return false
  gateway_in(joining(other, next), other) != gateway and joints[other].any(far => {
    far != end
      and gateway_in(joining(far, end), end) == gateway
      and not (Line.between(far, next) is some(whole) and whole.passes_near(end, rounding_distance))
  })
}

// Makes one of the pieces of new wire another kind.
pub fn Fences.change_kind(edit self, line: Line, kind: KindNumber) {
  require @pieces.get(line) is some(piece) and piece.is_new_wire()

  claim has_kind_changed(old @pieces, @pieces, line, kind)

  if @pieces[line].kind == kind { return }
  @pieces[line] = Piece { ..@pieces[line], kind }
  @straighten(cuts: Set.of([line.a, line.b]))
}

// The line's ends, with these points between them in order of their distance along it.
fn path_through(line: Line, points: [Point]) -> List<Point> {
  claim result.size == points.size + 2 and result[0] == line.a and result[result.size - 1] == line.b
  claim every i in 1..result.size - 1 { points.has(result[i]) }

  [line.a] + points.sorted_by(point => line.direction().dot(vector(line.a, point))) + [line.b]
}

// Cuts each piece that runs over one of these points. Returns them, and all the other joints.
//
// A cut can round a piece onto a leg of the line that's being drawn. So that the piece keeps its
// kind, wire of the `yielding` kind gives way to it.
fn Fences.cut_at(edit self, points: [Point], yielding: KindNumber? = none) -> List<Point> {
  claim if succeeds { is_recut(old @pieces, @pieces) }

  var stops = Set.of(@joints().keys())
  stops.extend(points)
  all_stops = stops.keys()

  cut = @pieces.filter((line, _) => points.any(point => line.runs_over(point)))
  if cut.any((_, piece) => piece.is_or_replaces_gateway()) { fail GatewayInTheWay {} }
  prove every line, piece in cut { @pieces.get(line) == piece and piece.planned is :wire }
  for line, _ in cut {
    invariant every other: Line {
      @pieces.get(other)
        == if cut.has(other) and not _rest.has(other) { none } else { (old @pieces).get(other) }
    }

    _ = @pieces.swap_remove(line)
  }

  spec uncut = @pieces
  for line, piece in cut {
    invariant only_adds(uncut, @pieces)
    invariant every other, was in cut { _rest.has(other) or survives(@pieces, other, was) }

    spec earlier = @pieces
    @lay(line, piece, all_stops, yielding)
    proof adding_loses_nothing(earlier, @pieces)
  }

  prove all_survive(old @pieces, @pieces)
  prove has_same_gateways(old @pieces, @pieces)
  all_stops
}

// Rounding a crossing to a decimetre moves both lines a little, which could make them cross others.
// Leading each line through every stop that it runs over, and then doing the same to its legs,
// prevents that. This is Halperin and Packer's iterated snap rounding.
fn Fences.lay(edit self, line: Line, piece: Piece, stops: [Point], yielding: KindNumber?) {
  proved require piece.planned is :wire

  claim only_adds(old @pieces, @pieces) and survives(@pieces, line, piece)

  passed = stops.filter(stop => line.runs_over(stop))
  if not passed.is_empty() {
    path = path_through(line, passed)
    for next in 1..path.size {
      invariant only_adds(old @pieces, @pieces)
      invariant every i in 1..next { leg_survives(@pieces, path[i - 1], path[i], piece) }

      spec earlier = @pieces
      @lay(joining(path[next - 1], path[next]), piece, stops, yielding)
      proof adding_loses_nothing(earlier, @pieces)
    }

    proof legs_make_the_line(@pieces, line, piece, path)
  } else if @pieces.get(line) is some(there) {
    gives_way = not there.is_or_replaces_gateway() and there.kind is some(kind) and kind == yielding
    @pieces[line] = if gives_way { piece } else { there.drawn_over(piece) }
  } else if not @insert(line, piece) {
    panic("snap rounding left two fences that cross")
  }
}

// The joints that have been taken out of each piece.
type Removed = Map<Line, List<Point>>

// Removes each joint at which one wire fence just carries straight on, so that its posts can be
// spaced evenly over the whole run. The cuts may have been rounded off the line, and they go first,
// so that any other joint is judged by the whole pieces on either side of it. Among the cuts, the
// straightest goes first, since the next may be the peg of a slight bend.
fn Fences.straighten(edit self, cuts: Set<Point>) {
  claim is_straightened(old @pieces, @pieces)

  var joints = @joints(), removed = Removed()
  order = joints.keys().sorted_by(point => {
    if cuts.has(point) { offset_of(point, joints[point]) } else { F64.infinity() }
  })

  for joint in order {
    invariant is_merged(old @pieces, @pieces, removed)
    invariant lists_every_piece(joints, @pieces)

    [before, after] = joints[joint] else continue
    if not (cuts.has(joint) or are_in_line(joining(before, joint), joining(joint, after))) {
      continue
    }

    spec pieces = @pieces
    spec gone = removed
    if not @merge(before, joint, after, edit removed) { continue }
    proof merging_loses_nothing(old @pieces, pieces, gone, @pieces, removed, before, joint, after)
    spec listed = joints
    joints[before] = joints[before].map(end => if end == joint { after } else { end })
    joints[after] = joints[after].map(end => if end == joint { before } else { end })
    prove lists(listed, before, joint) and lists(listed, after, joint)
    prove lists(joints, before, after) and lists(joints, after, before)
    prove every from: Point {
      every to: Point {
        if to != joint and lists(listed, from, to) { lists(joints, from, to) }
      }
    }

    prove not is_joint(@pieces, joint)
    prove every line, _ in @pieces {
      pieces.has(line) or (line.ends_at(before) and line.ends_at(after))
    }
  }
}

// How far a joint is from the straight line between the far ends of its pieces, if it has just two.
fn offset_of(joint: Point, ends: [Point]) -> F64 {
  [before, after] = ends else return 0.0
  whole = joining(before, after)
  F64(whole.direction().cross(vector(whole.a, joint)).abs()) / F64(whole.length())
}

// Whether each piece, if it were carried on, would come within rounding of the other's far end. It
// isn't enough that their joint is near the straight line, since a short piece's joint always is,
// and peg after peg would then drag a long fence round.
fn are_in_line(first: Line, second: Line) -> Bool {
  first.direction().cross(second.direction()).abs()
    <= rounding_distance * min(first.length(), second.length())
}

// Returns false if the two pieces have to stay as they are.
fn Fences.merge(
  edit self,
  before: Point,
  joint: Point,
  after: Point,
  edit removed: Removed,
) -> Bool {
  claim if result {
    is_one_merge(old @pieces, old removed, @pieces, removed, before, joint, after)
  } else {
    identical(self, old self) and identical(removed, old removed)
  }

  (first, second, whole) = (joining(before, joint), joining(joint, after), joining(before, after))
  piece = @pieces[first]
  if piece.is_or_replaces_gateway() or piece != @pieces[second] { return false }

  // The joints that are gone already count too, or a curve would be pulled straight bit by bit.
  passed = (removed.get(first) else []) + [joint] + (removed.get(second) else [])
  if not passed.all(point => whole.passes_near(point, rounding_distance)) { return false }
  is_blocked = @pieces.any((other, _) => {
    other != first and other != second and (other == whole or whole.clashes(other))
  })

  if is_blocked { return false }
  prove every point in passed { is_alongside(whole, point) }
  _ = @pieces.swap_remove(first)
  _ = @pieces.swap_remove(second)
  @pieces[whole] = piece
  removed[whole] = passed
  true
}
