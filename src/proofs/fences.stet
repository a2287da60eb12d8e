part of fences

spec fn removed_from(removed: Removed, line: Line) -> [Point] { removed.get(line) else [] }

spec fn lists(joints: Map<Point, List<Point>>, from: Point, to: Point) -> Bool {
  joints.get(from) is some(ends) and ends.has(to)
}

spec fn lists_every_piece(joints: Map<Point, List<Point>>, pieces: Pieces) -> Bool {
  every line, _ in pieces {
    lists(joints, line.a, line.b) and lists(joints, line.b, line.a)
  }
}

// Both ends of the line are on the whole one, at its ends or among the joints that it has lost.
spec fn is_part_of(line: Line, whole: Line, removed: Removed) -> Bool {
  (whole.ends_at(line.a) or removed_from(removed, whole).has(line.a))
    and (whole.ends_at(line.b) or removed_from(removed, whole).has(line.b))
}

// This is `is_straightened`, with the joints that have been removed so far.
spec fn is_merged(before: Pieces, after: Pieces, removed: Removed) -> Bool {
  (every line, piece in before {
    after.get(line) == piece
      or (piece.planned is :wire
        and any whole, same in after { same == piece and is_part_of(line, whole, removed) })
  })
    and (every whole, piece in after {
      before.get(whole) == piece
        or (piece.planned is :wire
          and any line, same in before { same == piece and is_part_of(line, whole, removed) })
    })
    and every whole, _ in after {
      every point in removed_from(removed, whole) {
        is_alongside(whole, point) and not is_joint(after, point)
      }
    }
}

// The two pieces from `from` to `joint` and on to `to` have become one.
spec fn is_one_merge(
  pieces: Pieces,
  gone: Removed,
  merged: Pieces,
  removed: Removed,
  from: Point,
  joint: Point,
  to: Point,
) -> Bool {
  first = Line.between(from, joint) else return false
  second = Line.between(joint, to) else return false
  whole = Line.between(from, to) else return false
  piece = pieces.get(first) else return false
  piece.planned is :wire
    and pieces.get(second) == piece
    and not pieces.has(whole)
    and merged.get(whole) == piece
    and not merged.has(first)
    and not merged.has(second)
    and (every line: Line {
      line == whole or line == first or line == second or merged.get(line) == pieces.get(line)
    })
    and (every line: Line { line == whole or removed.get(line) == gone.get(line) })
    and removed_from(removed, whole)
      == removed_from(gone, first) + [joint] + removed_from(gone, second)
    and every point in removed_from(removed, whole) { is_alongside(whole, point) }
}

proof fn merging_loses_nothing(
  original: Pieces,
  pieces: Pieces,
  gone: Removed,
  merged: Pieces,
  removed: Removed,
  from: Point,
  joint: Point,
  to: Point,
) {
  require is_merged(original, pieces, gone)
    and is_one_merge(pieces, gone, merged, removed, from, joint, to)
  require every line, _ in pieces {
    if line.ends_at(joint) { line.ends_at(from) or line.ends_at(to) }
  }

  claim is_merged(original, merged, removed) and not is_joint(merged, joint)

  if Line.between(from, joint) is some(first)
      and Line.between(joint, to) is some(second)
      and Line.between(from, to) is some(whole) {
    prove not is_joint(merged, joint)
    prove every point: Point {
      if is_joint(merged, point) { is_joint(pieces, point) }
    }

    prove every line: Line {
      if line == first
          or line == second
          or is_part_of(line, first, gone)
          or is_part_of(line, second, gone) {
        is_part_of(line, whole, removed)
      }
    }
  }
}
