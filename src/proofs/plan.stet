part of plan

spec fn has_post(joint_posts: [JointPost], point: Point, role: PostRole?) -> Bool {
  role is none or any post in joint_posts { post.point == point and role == post.role }
}

// A post in the role that the pieces at a joint call for holds each one of them.
proof fn right_role_holds(fences: Fences, joint_posts: [JointPost], line: Line, end: Point) {
  require fences.pieces.get(line) is some(piece) and piece.planned is not :opening
  require line.ends_at(end) and has_post(joint_posts, end, posts.role_for(arms_at(fences, end)))

  claim is_held(fences, joint_posts, line, end)

  arms = arms_at(fences, end)
  own = arm_from(end, line, fences.pieces[line])
  wires = arms.filter(arm => arm.piece.planned is :wire)
  prove arms.has(own)
  prove own.piece.planned is :gate or wires.has(own)
  if posts.role_for(arms) is some(:bend) {
    prove wires.size == 2 and own.piece.planned is :wire
    second = if wires[0] == own { wires[1] } else { wires[0] }
    prove is_gentle(own.way, second.way)
    prove second != own and arms.has(second)
  }
}

proof fn meetings_are_braced(fences: Fences, joint_posts: [JointPost]) {
  require every line, piece in fences.pieces {
    if piece.planned is not :opening {
      is_held(fences, joint_posts, line, line.a) and is_held(fences, joint_posts, line, line.b)
    }
  }

  require every post in joint_posts { posts.role_for(arms_at(fences, post.point)) == post.role }

  claim every point: Point {
    if kinds_meet_at(fences, point) {
      any post in joint_posts { post.point == point and post.role.is_braced }
    }
  } by {
    two_kinds_make_no_bend(fences, point)
  }
}

proof fn two_kinds_make_no_bend(fences: Fences, point: Point) {
  claim if kinds_meet_at(fences, point) { posts.role_for(arms_at(fences, point)) != :bend }

  wires = arms_at(fences, point).filter(arm => arm.piece.planned is :wire)
  prove every line, piece in fences.pieces {
    if line.ends_at(point) and piece.planned is :wire { wires.has(arm_from(point, line, piece)) }
  }
}

spec fn is_at(line: Line, mark: Int, point: Point) -> Bool {
  lines.is_rounded_from(line, mark, line.length(), point)
}

// Flagging the gaps by their marks is enough to satisfy a tape measure.
proof fn flags_are_enough(line: Line, between: [Point], flagged: [Gap], marks: [Int], limit: Int) {
  require marks.size >= 2 and marks[0] == 0 and marks[marks.size - 1] == line.length()
  require every i in 1..marks.size { marks[i - 1] < marks[i] }
  require between.size == marks.size - 2
  require every i, post in between { is_at(line, marks[i + 1], post) }
  require every i in 1..marks.size {
    marks[i] - marks[i - 1] <= limit or any gap in flagged {
      is_at(line, marks[i - 1], gap.from) and is_at(line, marks[i], gap.to)
    }
  }

  claim are_near_or_flagged(line, between, flagged, limit)

  stops = [line.a] + between + [line.b]
  prove every i in 1..marks.size {
    is_within_reach(stops[i - 1], stops[i], limit)
      or any gap in flagged { gap.from == stops[i - 1] and gap.to == stops[i] }
  } by {
    lines.rounding_adds_little(line, marks[i - 1], marks[i], stops[i - 1], stops[i])
    prove every gap in flagged {
      if is_at(line, marks[i - 1], gap.from) and is_at(line, marks[i], gap.to) {
        gap.from == stops[i - 1] and gap.to == stops[i]
      }
    }
  }
}

// Going from a to b, you'd come to q no sooner than to p, both southward and east or west.
spec fn are_in_order(line: Line, p: Point, q: Point) -> Bool {
  p.y <= q.y and if line.a.x <= line.b.x { p.x <= q.x } else { p.x >= q.x }
}

spec fn go_along(line: Line, points: [Point]) -> Bool {
  every j in 0..points.size {
    every i in 0..j { are_in_order(line, points[i], points[j]) }
  }
}

// Posts at rising marks never come back to a spot, so it's enough to drop those that repeat the
// last.
proof fn spots_are_distinct(line: Line, marks: [Int], points: [Point], strainers: Set<Point>) {
  require points.size == marks.size - 2
  require every i in 1..marks.size { marks[i - 1] < marks[i] }
  require every i, point in points { is_at(line, marks[i + 1], point) }

  claim points.filter(point => not strainers.has(point)).deduped().all_distinct(point => point)

  prove every i in 1..points.size { are_in_order(line, points[i - 1], points[i]) }

  prove go_along(line, points)

  kept = points.filter(point => not strainers.has(point))
  prove go_along(line, kept)
}
