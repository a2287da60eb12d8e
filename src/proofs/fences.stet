part of fences

spec fn removed_from(removed: Removed, line: Line) -> [Point] { removed.get(line) else [] }

spec fn lists(joints: Map<Point, List<Point>>, from: Point, to: Point) -> Bool {
  joints.get(from) is some(ends) and ends.has(to)
}

spec fn lists_every_piece(joints: Map<Point, List<Point>>, pieces: Pieces) -> Bool {
  every line, _ in pieces {
    lists(joints, line.a, line.b) and lists(joints, line.b, line.a)
  }
}

// Both ends of the line are on the whole one, at its ends or among the joints that it has lost.
spec fn is_part_of(line: Line, whole: Line, removed: Removed) -> Bool {
  (whole.ends_at(line.a) or removed_from(removed, whole).has(line.a))
    and (whole.ends_at(line.b) or removed_from(removed, whole).has(line.b))
}

// This is `is_straightened`, with the joints that have been removed so far.
spec fn is_merged(before: Pieces, after: Pieces, removed: Removed) -> Bool {
  (every line, piece in before {
    after.get(line) == piece
      or (piece.planned is :wire
        and any whole, same in after { same == piece and is_part_of(line, whole, removed) })
  })
    and (every whole, piece in after {
      before.get(whole) == piece
        or (piece.planned is :wire
          and any line, same in before { same == piece and is_part_of(line, whole, removed) })
    })
    and every whole, _ in after {
      every point in removed_from(removed, whole) {
        is_alongside(whole, point) and not is_joint(after, point)
      }
    }
}

// The two pieces from `from` to `joint` and on to `to` have become one.
spec fn is_one_merge(
  pieces: Pieces,
  gone: Removed,
  merged: Pieces,
  removed: Removed,
  from: Point,
  joint: Point,
  to: Point,
) -> Bool {
  first = Line.between(from, joint) else return false
  second = Line.between(joint, to) else return false
  whole = Line.between(from, to) else return false
  piece = pieces.get(first) else return false
  piece.planned is :wire
    and pieces.get(second) == piece
    and not pieces.has(whole)
    and merged.get(whole) == piece
    and not merged.has(first)
    and not merged.has(second)
    and (every line: Line {
      line == whole or line == first or line == second or merged.get(line) == pieces.get(line)
    })
    and (every line: Line { line == whole or removed.get(line) == gone.get(line) })
    and removed_from(removed, whole)
      == removed_from(gone, first) + [joint] + removed_from(gone, second)
    and every point in removed_from(removed, whole) { is_alongside(whole, point) }
}

proof fn merging_loses_nothing(
  original: Pieces,
  pieces: Pieces,
  gone: Removed,
  merged: Pieces,
  removed: Removed,
  from: Point,
  joint: Point,
  to: Point,
) {
  require is_merged(original, pieces, gone)
    and is_one_merge(pieces, gone, merged, removed, from, joint, to)
  require every line, _ in pieces {
    if line.ends_at(joint) { line.ends_at(from) or line.ends_at(to) }
  }

  claim is_merged(original, merged, removed) and not is_joint(merged, joint)

  if Line.between(from, joint) is some(first)
      and Line.between(joint, to) is some(second)
      and Line.between(from, to) is some(whole) {
    prove not is_joint(merged, joint)
    prove every point: Point {
      if is_joint(merged, point) { is_joint(pieces, point) }
    }

    prove every line: Line {
      if line == first
          or line == second
          or is_part_of(line, first, gone)
          or is_part_of(line, second, gone) {
        is_part_of(line, whole, removed)
      }
    }
  }
}

// Each piece is still in its place, and any new one is wire.
spec fn only_adds(before: Pieces, after: Pieces) -> Bool {
  has_same_gateways(before, after)
    and every line, was in before { after.get(line) is some(now) and preserves(now, was) }
}

spec fn is_recut(before: Pieces, after: Pieces) -> Bool {
  opaque
  all_survive(before, after) and has_same_gateways(before, after)
}

spec fn leg_survives(pieces: Pieces, from: Point, to: Point, was: Piece) -> Bool {
  Line.between(from, to) is some(leg) and survives(pieces, leg, was)
}

proof fn legs_are_shorter(line: Line, from: Point, to: Point, leg: Line) {
  require Line.between(from, to) == leg and line.runs_over(from)
  require line.runs_over(to) or line.ends_at(to)

  claim span(leg) < span(line)
}

proof fn legs_make_the_line(pieces: Pieces, line: Line, was: Piece, path: List<Point>) {
  require was.planned is :wire and is_cut_into(line, path)
  require every i in 1..path.size { leg_survives(pieces, path[i - 1], path[i], was) }

  claim survives(pieces, line, was)

  prove every i in 1..path.size {
    Line.between(path[i - 1], path[i]) is some(leg)
      and span(leg) < span(line)
      and survives(pieces, leg, was)
  } by {
    if Line.between(path[i - 1], path[i]) is some(leg) {
      if i > 1 { legs_are_shorter(line, path[i - 1], path[i], leg) }
    }
  }
}

// Whatever keeps a piece also keeps what that piece kept.
proof fn survival_passes_back(pieces: Pieces, line: Line, now: Piece, was: Piece) {
  require survives(pieces, line, now) and preserves(now, was)
  decreases span(line)

  claim survives(pieces, line, was)

  prove every path: List<Point> {
    if now.planned is :wire and is_cut_into(line, path) and every i in 1..path.size {
      Line.between(path[i - 1], path[i]) is some(leg)
        and span(leg) < span(line)
        and survives(pieces, leg, now)
    } {
      survives(pieces, line, was)
    }
  } by {
    prove every i in 1..path.size { leg_survives(pieces, path[i - 1], path[i], was) } by {
      if Line.between(path[i - 1], path[i]) is some(leg) {
        survival_passes_back(pieces, leg, now, was)
      }
    }
  }
}

proof fn survives_again(before: Pieces, after: Pieces, line: Line, was: Piece) {
  require survives(before, line, was) and all_survive(before, after)
  decreases span(line)

  claim survives(after, line, was)

  if before.get(line) is some(now) and preserves(now, was) {
    survival_passes_back(after, line, now, was)
  } else {
    prove every path: List<Point> {
      if is_cut_into(line, path) and every i in 1..path.size {
        Line.between(path[i - 1], path[i]) is some(leg)
          and span(leg) < span(line)
          and survives(before, leg, was)
      } {
        survives(after, line, was)
      }
    } by {
      prove every i in 1..path.size { leg_survives(after, path[i - 1], path[i], was) } by {
        if Line.between(path[i - 1], path[i]) is some(leg) {
          survives_again(before, after, leg, was)
        }
      }
    }
  }
}

proof fn adding_loses_nothing(before: Pieces, after: Pieces) {
  require only_adds(before, after)

  claim is_recut(before, after)
  claim every line: Line {
    every was: Piece {
      if survives(before, line, was) { survives(after, line, was) }
    }
  } by {
    survives_again(before, after, line, was)
  }
}

proof fn recutting_twice(first: Pieces, second: Pieces, third: Pieces) {
  require is_recut(first, second) and is_recut(second, third)

  claim is_recut(first, third)

  prove every line, was in first { survives(third, line, was) } by {
    survives_again(second, third, line, was)
  }
}

proof fn straightening_ends_a_drawing(before: Pieces, cut: Pieces, after: Pieces) {
  require is_recut(before, cut) and is_straightened(cut, after)

  claim is_drawn_over(before, after)
}

proof fn nothing_changed(pieces: Pieces) { claim is_drawn_over(pieces, pieces) }
