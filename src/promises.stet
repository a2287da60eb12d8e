// What a change to the fences may do to the pieces that were there, in terms for claims.
part of fences

pub type Pieces = Map<Line, Piece>

pub spec fn is_joint(pieces: Pieces, point: Point) -> Bool {
  any line, _ in pieces { line.a == point or line.b == point }
}

// The point is beside the line, between its ends, and no more than 0.2 m from it.
spec fn is_alongside(line: Line, point: Point) -> Bool {
  opaque
  (east, south) = (line.b.x - line.a.x, line.b.y - line.a.y)
  along = east * (point.x - line.a.x) + south * (point.y - line.a.y)
  across = east * (point.y - line.a.y) - south * (point.x - line.a.x)
  0 < along < east * east + south * south and -2 * line.length() <= across <= 2 * line.length()
}

// The whole line ends at this point too, or else goes past it and leaves no fence hanging there.
spec fn reaches(pieces: Pieces, whole: Line, end: Point) -> Bool {
  whole.ends_at(end) or (is_alongside(whole, end) and not is_joint(pieces, end))
}

// Each piece is as it was, or is wire that's become part of a longer piece that's just like it.
// Nothing else is added.
pub spec fn is_straightened(before: Pieces, after: Pieces) -> Bool {
  opaque
  (every line, piece in before {
    after.get(line) == piece
      or (piece.planned is :wire and any whole, same in after {
        same == piece and reaches(after, whole, line.a) and reaches(after, whole, line.b)
      })
  })
    and every whole, piece in after {
      before.get(whole) == piece
        or (piece.planned is :wire and any line, same in before {
          same == piece and reaches(after, whole, line.a) and reaches(after, whole, line.b)
        })
    }
}

// What's left of a piece when it's erased: whatever was there before its gateway was planned.
spec fn erased(piece: Piece) -> Piece? {
  match piece.standing {
    some(form) => if piece.planned == form { none } else { Piece { planned: form, standing: form } }
    none => if piece.planned is :wire { none } else { Piece { planned: :wire, kind: piece.kind } }
  }
}

// That piece is erased and no other, and then the fences are straightened.
pub spec fn is_erased(before: Pieces, after: Pieces, line: Line) -> Bool {
  opaque
  piece = before.get(line) else return false
  any left: Pieces {
    is_straightened(left, after)
      and left.get(line) == erased(piece)
      and differs_only_at(line, before, left)
  }
}

// That piece takes the kind and no other piece does, and then the fences are straightened.
pub spec fn has_kind_changed(before: Pieces, after: Pieces, line: Line, kind: KindNumber) -> Bool {
  opaque
  was = before.get(line) else return false
  any changed: Pieces {
    is_straightened(changed, after)
      and differs_only_at(line, before, changed)
      and changed.get(line) is some(now)
      and (now.planned, now.standing) == (was.planned, was.standing)
      and now.kind == kind
  }
}

spec fn differs_only_at(line: Line, before: Pieces, after: Pieces) -> Bool {
  every other: Line { other == line or after.get(other) == before.get(other) }
}

// What stands still stands, a gateway is still of its form, and no wire is bought for wire that's
// standing. Wire gives way to a gateway, where there's one already.
spec fn preserves(now: Piece, was: Piece) -> Bool {
  (was.planned is :wire or now.planned == was.planned)
    and (was.standing is none or now.standing is not none)
    and (was.standing != :wire or now.standing == :wire or now.planned is not :wire)
}

// How far the line goes east or west, plus how far it goes south.
spec fn span(line: Line) -> Int { (line.b.x - line.a.x).abs() + line.b.y - line.a.y }

// The path goes from one end of the line to the other, by points that the line runs over.
spec fn is_cut_into(line: Line, path: [Point]) -> Bool {
  path.size > 2
    and path[0] == line.a
    and path[path.size - 1] == line.b
    and every i in 1..path.size - 1 { line.runs_over(path[i]) }
}

// The piece is still there. Or it's wire that has been cut, and each of its legs is still there.
spec fn survives(pieces: Pieces, line: Line, was: Piece) -> Bool {
  decreases span(line)

  (pieces.get(line) is some(now) and preserves(now, was))
    or (was.planned is :wire and any path: List<Point> {
      is_cut_into(line, path) and every i in 1..path.size {
        Line.between(path[i - 1], path[i]) is some(leg)
          and span(leg) < span(line)
          and survives(pieces, leg, was)
      }
    })
}

spec fn all_survive(before: Pieces, after: Pieces) -> Bool {
  every line, was in before { survives(after, line, was) }
}

// No gate or opening is added, lost, moved or changed into the other, and none stops standing.
pub spec fn has_same_gateways(before: Pieces, after: Pieces) -> Bool {
  (every line, was in before {
    was.planned is :wire
      or (after.get(line) is some(now)
        and now.planned == was.planned
        and (was.standing is none or now.standing == was.standing))
  })
    and every line, now in after {
      now.planned is :wire or (before.get(line) is some(was) and was.planned == now.planned)
    }
}

// Every piece survives the cuts that a new line makes, and then the fences are straightened.
pub spec fn is_drawn_over(before: Pieces, after: Pieces) -> Bool {
  opaque
  has_same_gateways(before, after)
    and any cut: Pieces { all_survive(before, cut) and is_straightened(cut, after) }
}

// Every piece survives the cuts for the gateway's posts. Then one stretch of this piece becomes the
// gateway, and what stands there is kept, unless the gateway is itself marked as standing. If
// nothing stands there, the gateway remembers the piece's kind.
pub spec fn has_gateway_put_in(
  before: Pieces,
  after: Pieces,
  line: Line,
  form: Form,
  is_standing: Bool,
) -> Bool {
  opaque
  any cut: Pieces {
    all_survive(before, cut) and has_same_gateways(before, cut) and any gateway, there in cut {
      is_stretch_of(line, gateway)
        and (gateway == line or there.planned is :wire)
        and differs_only_at(gateway, cut, after)
        and after.get(gateway) is some(now)
        and now.planned == form
        and now.standing == (if is_standing { form } else { there.standing })
        and (now.standing is not none
          or (before.get(line) is some(was) and (was.kind is none or now.kind == was.kind)))
    }
  }
}

spec fn is_stretch_of(line: Line, part: Line) -> Bool {
  (line.ends_at(part.a) or line.runs_over(part.a))
    and (line.ends_at(part.b) or line.runs_over(part.b))
}
