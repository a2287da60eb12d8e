part of posts

spec fn is_unbalanced(wires: [Vector], way: Vector) -> Bool {
  every other in wires { not is_gentle(way, other) }
}

spec fn is_load_of(load: Load, arms: [Arm]) -> Bool {
  opaque
  load.wires == arms.filter(arm => arm.piece.planned is :wire).map(arm => arm.way)
    and load.has_gate == arms.any(arm => arm.piece.planned is :gate)
}

proof fn standing_load_agrees(load: Load, arms: [Arm]) {
  require load.wires == arms.filter(arm => arm.piece.standing == :wire).map(arm => arm.way)
  require load.has_gate == arms.any(arm => arm.piece.standing == :gate)

  claim is_load_of(load, as_they_stand(arms))

  standing_wires_agree(arms)
}

proof fn standing_wires_agree(arms: [Arm]) {
  claim arms.filter(arm => arm.piece.standing == :wire).map(arm => arm.way)
    == as_they_stand(arms).filter(arm => arm.piece.planned is :wire).map(arm => arm.way)

  if arms.size > 0 { standing_wires_agree(arms[..arms.size - 1]) }
}

proof fn loads_agree(load: Load, arms: [Arm]) {
  require is_load_of(load, arms)

  claim load.post_kind() == kind_for(arms)
  claim every way: Vector {
    is_pulled(arms, way) == (load.wires.has(way) and is_unbalanced(load.wires, way))
  }
}

proof fn pulls_agree(planned: Load, arms: [Arm]) {
  require is_load_of(planned, arms)

  spec pulls = arms.filter(arm => arm.piece.planned is :wire and is_pulled(arms, arm.way))
  claim planned.wires.filter(wire => is_unbalanced(planned.wires, wire))
    == pulls.map(arm => arm.way)

  filtered_ways_agree(arms, planned.wires, arms)
}

proof fn filtered_ways_agree(some_arms: [Arm], wires: [Vector], arms: [Arm]) {
  require every arm in some_arms {
    if arm.piece.planned is :wire { is_pulled(arms, arm.way) == is_unbalanced(wires, arm.way) }
  }

  claim some_arms
      .filter(arm => arm.piece.planned is :wire)
      .map(arm => arm.way)
      .filter(wire => is_unbalanced(wires, wire))
    == some_arms
      .filter(arm => arm.piece.planned is :wire and is_pulled(arms, arm.way))
      .map(arm => arm.way)

  if some_arms.size > 0 {
    filtered_ways_agree(some_arms[..some_arms.size - 1], wires, arms)
  }
}
