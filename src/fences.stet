// The farm's fences, as pieces that meet only at their ends. A line that's drawn across or along
// others is cut up until that's so, and so each stretch of fence is in just one piece.
part fences/routing, fences/cutting, fences/gateways, fences/pegs_and_cuts
part fences/straightening, promises, proofs/fences

import ./geometry { Point, metre }
import ./kinds { KindNumber }
import ./lines { Line, joining, vector }

// A cut that's no further than this from the straight line is only off it by rounding.
pub const rounding_distance = 2

// An opening is a gap that's left in a fence, with no gate.
pub type Form = wire | gate | opening

// `standing` is what's there today, if anything is. `kind` is that of new wire, or of the new wire
// that a gateway was cut from.
pub data Piece { planned: Form, standing: Form? = none, kind: KindNumber? = none }
  where (kind is not none) == needs_kind(planned, standing)

// The piece is new wire, or would be if its gateway were taken back.
pub fn needs_kind(planned: Form, standing: Form?) -> Bool {
  standing is none or (planned is :wire and standing != :wire)
}

// Leaves out the kind, unless such a piece has one.
pub fn Piece.of(planned: Form, standing: Form?, kind: KindNumber?) -> Piece {
  Piece { planned, standing, kind: if needs_kind(planned, standing) { kind } else { none } }
}

pub fn Piece.is_new_wire(self) -> Bool { @planned is :wire and @standing != :wire }

// A gate or an opening is planned here.
pub fn Piece.is_gateway(self) -> Bool { @planned is not :wire }

// It's a gate or an opening, either in the plan or as it stands today.
fn Piece.is_or_replaces_gateway(self) -> Bool {
  @is_gateway() or @standing is some(:gate | :opening)
}

// A piece that's drawn over stays as it's planned, and of its kind, but may turn out to be
// standing.
fn Piece.drawn_over(self, other: Piece) -> Piece {
  if @planned is :wire and other.standing == :wire { return Piece.of(:wire, :wire, none) }
  Piece.of(@planned, @standing else other.standing, @kind)
}

// A gate or an opening is never cut, since each half would then count as a whole one.
pub data GatewayInTheWay {}

pub GatewayInTheWay is Shown {
  fn text(self) -> Text { "A fence can't run into a gate or an opening." }
}

pub type Fences { pub readonly pieces: Map<Line, Piece> = Map() }
  // No two pieces cross or overlap.
  claim every first, _ in @pieces {
    every second, _ in @pieces { not first.clashes(second) }
  }

pub fn Fences.new() -> Fences { Fences {} }

// A piece runs from one point to the other.
pub spec fn Fences.joins(self, from: Point, to: Point) -> Bool {
  Line.between(from, to) is some(line) and @pieces.has(line)
}

// Each point where a piece ends, with the other ends of the pieces that meet there.
pub fn Fences.joints(self) -> Map<Point, List<Point>> {
  claim every point: Point {
    ends = result.get(point) else []
    ends.all_distinct(end => end) and every end: Point { ends.has(end) == @joins(point, end) }
  }

  var joints = Map<Point, List<Point>>()
  for line, _ in @pieces {
    invariant every point: Point { (joints.get(point) else []).all_distinct(end => end) }
    invariant every point: Point {
      every end: Point {
        (joints.get(point) else []).has(end)
          == (Line.between(point, end) is some(done) and @pieces.has(done) and not _rest.has(done))
      }
    }

    joints.get_or_insert(line.a, []).push(line.b)
    joints.get_or_insert(line.b, []).push(line.a)
  }

  joints
}

// The pieces that need wire and don't have it yet.
pub fn Fences.new_wire(self) -> List<Line> {
  @pieces.keys().filter(line => @pieces[line].is_new_wire())
}

pub fn Fences.is_of_kind(self, line: Line, kind: KindNumber) -> Bool {
  @pieces.get(line) is some(piece) and piece.kind == kind
}

// Whether the pieces on either side of a joint differ, as in kind or in whether they're standing.
fn Fences.differs_across(self, before: Point, joint: Point, after: Point) -> Bool {
  @pieces[joining(before, joint)] != @pieces[joining(joint, after)]
}

// Adds a piece just as it is. Returns false if there's a fence in its way.
pub fn Fences.insert(edit self, line: Line, piece: Piece) -> Bool {
  if @pieces.has(line) or @pieces.any((other, _) => line.clashes(other)) { return false }
  @pieces[line] = piece
  true
}

// Draws a wire fence. Where there's a fence already, that stays as it's planned.
pub fn Fences.draw(edit self, drawn: Line, is_standing: Bool, kind: KindNumber) {
  claim if succeeds { is_drawn_over(old @pieces, @pieces) }

  proof nothing_changed(@pieces)
  line = Line.between(@attached(drawn.a), @attached(drawn.b)) else return
  piece = Piece.of(:wire, if is_standing { :wire } else { none }, kind)
  uncut = copy @pieces
  pegs = @pegs()
  _ = @cut_at([line.a, line.b])
  route = @route(line)

  // Cuts are rounded, so a line that adds nothing mustn't leave any.
  if route.all(leg => @pieces.get(leg) is some(there) and there.drawn_over(piece) == there) {
    @pieces = uncut
    return
  }

  for leg in route {
    // A piece that one leg has cut may be cut again by the next.
    invariant is_recut(old @pieces, @pieces)

    spec earlier = @pieces
    @lay_across(leg, piece)
    proof recutting_twice(old @pieces, earlier, @pieces)
  }

  spec cut = @pieces
  @straighten(cuts: @cuts_apart_from(pegs))
  proof straightening_ends_a_drawing(old @pieces, cut, @pieces)
}

// Takes back a gateway that's planned in one of the pieces, or if there's none, removes the piece.
pub fn Fences.erase(edit self, line: Line) {
  claim is_erased(old @pieces, @pieces, line)

  spec at_first = @pieces
  piece = @pieces[line]
  before = piece.standing else :wire
  cuts = @cuts_at_ends_of(line)
  if piece.planned == before {
    _ = @pieces.swap_remove(line)
  } else {
    @pieces[line] = Piece.of(before, piece.standing, piece.kind)
  }

  spec left = @pieces
  prove left.get(line) == erased(at_first[line]) and differs_only_at(line, at_first, left)
  @straighten(cuts)
  prove is_straightened(left, @pieces)
}

// Makes one of the pieces of new wire another kind.
pub fn Fences.change_kind(edit self, line: Line, kind: KindNumber) {
  require @pieces.get(line) is some(piece) and piece.is_new_wire()

  claim has_kind_changed(old @pieces, @pieces, line, kind)

  if @pieces[line].kind == kind { return }
  @pieces[line] = Piece { ..@pieces[line], kind }
  @straighten(cuts: @cuts_at_ends_of(line))
}
