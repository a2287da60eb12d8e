part of plan

spec fn has_post(joint_posts: [JointPost], point: Point, kind: PostKind?) -> Bool {
  kind is none or any post in joint_posts { post.point == point and kind == post.kind }
}

// A post of the kind that the pieces at a joint call for holds each one of them.
proof fn right_kind_holds(fences: Fences, joint_posts: [JointPost], line: Line, end: Point) {
  require fences.pieces.get(line) is some(piece) and piece.planned is not :opening
  require line.ends_at(end) and has_post(joint_posts, end, posts.kind_for(arms_at(fences, end)))

  claim is_held(fences, joint_posts, line, end)

  arms = arms_at(fences, end)
  own = arm_from(end, line, fences.pieces[line])
  wires = arms.filter(arm => arm.piece.planned is :wire)
  prove arms.has(own)
  prove own.piece.planned is :gate or wires.has(own)
  if posts.kind_for(arms) is some(:bend) {
    prove wires.size == 2 and own.piece.planned is :wire
    second = if wires[0] == own { wires[1] } else { wires[0] }
    prove is_gentle(own.way, second.way)
    prove second != own and arms.has(second)
  }
}
