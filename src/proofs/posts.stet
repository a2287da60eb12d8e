part of posts

spec fn wire_of(arm: Arm) -> Wire { Wire { way: arm.way, kind: arm.piece.kind } }

spec fn is_unbalanced(wires: [Wire], wire: Wire) -> Bool {
  every other in wires {
    not is_gentle(wire.way, other.way) or are_two_kinds(wire.kind, other.kind)
  }
}

spec fn is_load_of(load: Load, arms: [Arm]) -> Bool {
  opaque
  load.wires == arms.filter(arm => arm.piece.planned is :wire).map(wire_of)
    and load.has_gate == arms.any(arm => arm.piece.planned is :gate)
}

proof fn standing_load_agrees(load: Load, arms: [Arm]) {
  require load.wires
    == arms.filter(arm => arm.piece.standing == :wire).map(arm => Wire { way: arm.way, kind: none })
  require load.has_gate == arms.any(arm => arm.piece.standing == :gate)

  claim is_load_of(load, as_they_stand(arms))

  standing_wires_agree(arms)
}

proof fn standing_wires_agree(arms: [Arm]) {
  claim arms
      .filter(arm => arm.piece.standing == :wire)
      .map(arm => Wire { way: arm.way, kind: none })
    == as_they_stand(arms).filter(arm => arm.piece.planned is :wire).map(wire_of)

  if arms.size > 0 { standing_wires_agree(arms[..arms.size - 1]) }
}

proof fn loads_agree(load: Load, arms: [Arm]) {
  require is_load_of(load, arms)

  claim load.post_role() == role_for(arms)
  claim every wire: Wire {
    is_unopposed(arms, wire.way, wire.kind) == is_unbalanced(load.wires, wire)
  }
}

proof fn standing_pulls_agree(standing: Load, arms: [Arm]) {
  require is_load_of(standing, as_they_stand(arms))

  claim every way: Vector { standing.is_pulled(way) == is_pulled_today(arms, way) }
}

proof fn pulls_agree(planned: Load, arms: [Arm]) {
  require is_load_of(planned, arms)

  spec pulls = arms.filter(arm => is_pulling(arms, arm))
  claim planned.wires.filter(wire => is_unbalanced(planned.wires, wire)) == pulls.map(wire_of)

  filtered_wires_agree(arms, planned.wires, arms)
}

proof fn filtered_wires_agree(some_arms: [Arm], wires: [Wire], arms: [Arm]) {
  require every arm in some_arms {
    if arm.piece.planned is :wire { is_pulling(arms, arm) == is_unbalanced(wires, wire_of(arm)) }
  }

  claim some_arms
      .filter(arm => arm.piece.planned is :wire)
      .map(wire_of)
      .filter(wire => is_unbalanced(wires, wire))
    == some_arms.filter(arm => is_pulling(arms, arm)).map(wire_of)

  if some_arms.size > 0 {
    filtered_wires_agree(some_arms[..some_arms.size - 1], wires, arms)
  }
}
