// Joins pieces of wire that carry straight on from each other.
part of fences

// The joints that have been taken out of each piece.
type Removed = Map<Line, List<Point>>

// Removes each joint at which one wire fence just carries straight on, so that its posts can be
// spaced evenly over the whole run. One of the `cuts` need only be near the straight line, since it
// may have been rounded off it. Any other joint is a peg, and its two pieces have to be in line.
fn Fences.straighten(edit self, cuts: Set<Point>) {
  claim is_straightened(old @pieces, @pieces)

  var joints = @joints(), removed = Removed()
  for joint in cuts_first(joints, cuts) {
    invariant is_merged(old @pieces, @pieces, removed)
    invariant lists_every_piece(joints, @pieces)

    [before, after] = joints[joint] else continue
    if not (cuts.has(joint) or are_in_line(joining(before, joint), joining(joint, after))) {
      continue
    }

    spec pieces = @pieces
    spec gone = removed
    if not @merge(before, joint, after, edit removed) { continue }
    proof merging_loses_nothing(old @pieces, pieces, gone, @pieces, removed, before, joint, after)
    spec listed = joints
    joints[before] = joints[before].map(end => if end == joint { after } else { end })
    joints[after] = joints[after].map(end => if end == joint { before } else { end })
    prove lists(listed, before, joint) and lists(listed, after, joint)
    prove lists(joints, before, after) and lists(joints, after, before)
    prove every from: Point {
      every to: Point {
        if to != joint and lists(listed, from, to) { lists(joints, from, to) }
      }
    }

    prove not is_joint(@pieces, joint)
    prove every line, _ in @pieces {
      pieces.has(line) or (line.ends_at(before) and line.ends_at(after))
    }
  }
}

// Whether each piece, if it were carried on, would come within rounding of the other's far end. It
// isn't enough that their joint is near the straight line, since a short piece's joint always is,
// and peg after peg would then drag a long fence round.
fn are_in_line(first: Line, second: Line) -> Bool {
  first.direction().cross(second.direction()).abs()
    <= rounding_distance * min(first.length(), second.length())
}

// Returns false if the two pieces have to stay as they are.
fn Fences.merge(
  edit self,
  before: Point,
  joint: Point,
  after: Point,
  edit removed: Removed,
) -> Bool {
  claim if result {
    is_one_merge(old @pieces, old removed, @pieces, removed, before, joint, after)
  } else {
    identical(self, old self) and identical(removed, old removed)
  }

  (first, second, whole) = (joining(before, joint), joining(joint, after), joining(before, after))
  piece = @pieces[first]
  if piece.is_or_replaces_gateway() or piece != @pieces[second] { return false }

  // The joints that are gone already count too, or a curve would be pulled straight bit by bit.
  passed = (removed.get(first) else []) + [joint] + (removed.get(second) else [])
  if not passed.all(point => whole.passes_near(point, rounding_distance)) { return false }
  is_blocked = @pieces.any((other, _) => {
    other != first and other != second and (other == whole or whole.clashes(other))
  })

  if is_blocked { return false }
  prove every point in passed { is_alongside(whole, point) }
  _ = @pieces.swap_remove(first)
  _ = @pieces.swap_remove(second)
  @pieces[whole] = piece
  removed[whole] = passed
  true
}
