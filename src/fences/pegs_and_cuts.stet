// Tells a peg, which the farmer placed, from a cut, which a change made and rounded. Straightening
// may remove a cut where it would keep a peg. The farm doesn't record which a joint is, so each
// change works that out here.
part of fences

// The joints that give the fences their shape. That's all but those where a straight fence only
// changes, as from one kind to another.
fn Fences.pegs(self) -> Set<Point> {
  Set.of(@joints().filter_map((joint, ends) => {
    is_seam = ends is [before, after]
      and @differs_across(before, joint, after)
      and joining(before, after).passes_near(joint, rounding_distance)
    if is_seam { none } else { joint }
  }))
}

// Once a line is drawn, each joint is a cut unless it was one of the pegs before.
fn Fences.cuts_apart_from(self, pegs: Set<Point>) -> Set<Point> {
  Set.of(@joints().keys()).difference(pegs)
}

// When a piece is erased or changed, its ends are cuts, except for a gateway's post at a bend.
fn Fences.cuts_at_ends_of(self, line: Line) -> Set<Point> {
  Set.of([line.a, line.b].filter(end => not (@is_gateway(line) and @is_pegged_bend(line, end))))
}

// Whether this post of a gateway is a peg at a bend, and the other post can't have been. Beside so
// short a piece, a slight bend is as near to the straight line as a cut is. So this tries each post
// as the peg, to see whether the gateway would then have gone where it is.
//
// The fence runs from `far` to `other`, through the gateway to `post`, and on to `next`.
fn Fences.is_pegged_bend(self, gateway: Line, post: Point) -> Bool {
  other = if post == gateway.a { gateway.b } else { gateway.a }
  joints = @joints()
  [next] = joints[post].filter(point => point != other) else return false

  // If the other post could have been the peg, `cuts_first` chooses between the two.
  if could_be_put_in(gateway, peg: other, toward: next) { return false }
  joints[other].any(far => {
    is_straight =
      Line.between(far, next) is some(whole) and whole.passes_near(post, rounding_distance)
    far != post and not is_straight and could_be_put_in(gateway, peg: post, toward: far)
  })
}

// Whether this is the gateway that you'd get at a peg, in a piece from there to the other point.
fn could_be_put_in(gateway: Line, peg: Point, toward: Point) -> Bool {
  gateway_in(joining(peg, toward), peg) == gateway
}

// The order in which to straighten the joints. The cuts go first, so that a peg is judged by the
// whole pieces on either side of it. Among the cuts the straightest goes first, since the next may
// really be the peg of a slight bend, and it's then too far from the straight line to go.
fn cuts_first(joints: Map<Point, List<Point>>, cuts: Set<Point>) -> List<Point> {
  joints.keys().sorted_by(point => {
    if cuts.has(point) { offset_of(point, joints[point]) } else { F64.infinity() }
  })
}

// How far a joint is from the straight line between the far ends of its pieces, if it has just two.
fn offset_of(joint: Point, ends: [Point]) -> F64 {
  [before, after] = ends else return 0.0
  whole = joining(before, after)
  F64(whole.direction().cross(vector(whole.a, joint)).abs()) / F64(whole.length())
}
