// What a change to the fences may do to the pieces that were there, in terms for claims.
part of fences

pub type Pieces = Map<Line, Piece>

pub spec fn is_joint(pieces: Pieces, point: Point) -> Bool {
  any line, _ in pieces { line.a == point or line.b == point }
}

// The point is beside the line, between its ends, and no more than 0.2 m from it.
spec fn is_alongside(line: Line, point: Point) -> Bool {
  opaque
  (east, south) = (line.b.x - line.a.x, line.b.y - line.a.y)
  along = east * (point.x - line.a.x) + south * (point.y - line.a.y)
  across = east * (point.y - line.a.y) - south * (point.x - line.a.x)
  0 < along < east * east + south * south and -2 * line.length() <= across <= 2 * line.length()
}

// The whole line ends at this point too, or else goes past it and leaves no fence hanging there.
spec fn reaches(pieces: Pieces, whole: Line, end: Point) -> Bool {
  whole.ends_at(end) or (is_alongside(whole, end) and not is_joint(pieces, end))
}

// Each piece is as it was, or is wire that's become part of a longer piece of just the same sort.
// Nothing else is added.
pub spec fn is_straightened(before: Pieces, after: Pieces) -> Bool {
  opaque
  (every line, piece in before {
    after.get(line) == piece
      or (piece.planned is :wire and any whole, same in after {
        same == piece and reaches(after, whole, line.a) and reaches(after, whole, line.b)
      })
  })
    and every whole, piece in after {
      before.get(whole) == piece
        or (piece.planned is :wire and any line, same in before {
          same == piece and reaches(after, whole, line.a) and reaches(after, whole, line.b)
        })
    }
}

// What's left of a piece when it's erased: whatever was there before its gateway was planned.
spec fn erased(piece: Piece) -> Piece? {
  match piece.standing {
    some(kind) => if piece.planned == kind { none } else { Piece { planned: kind, standing: kind } }
    none => if piece.planned is :wire { none } else { Piece { planned: :wire } }
  }
}

// That piece is erased and no other, and then the fences are straightened.
pub spec fn is_erased(before: Pieces, after: Pieces, line: Line) -> Bool {
  opaque
  piece = before.get(line) else return false
  any left: Pieces {
    is_straightened(left, after)
      and left.get(line) == erased(piece)
      and differs_only_at(line, before, left)
  }
}

spec fn differs_only_at(line: Line, before: Pieces, after: Pieces) -> Bool {
  every other: Line { other == line or after.get(other) == before.get(other) }
}
