// What has to be bought to build a plan, and what's reused.
part proofs/shopping

import ./farm { Farm }
import ./fences { Fences, Piece }
import ./geometry { metre }
import ./kinds { KindNumber, max_kinds }
import ./lines { Line }
import ./plan { Plan, is_unchanged_at }

// Wire is tied off on both sides of a strainer.
const braces_per_strainer = 2

// Lengths of fence are in decimetres. The fence, wire and line posts are those of all the kinds.
pub data Shopping {
  // Just the kinds that have fence to build.
  by_kind: List<ForKind>,
  new_fence: Size,
  wire_metres: Size,
  braced_posts: Size,
  bend_posts: Size,
  line_posts: Size,
  braces: Size,
  gates: Size,
  reused: Reused,
}

pub data ForKind {
  number: KindNumber,
  new_fence: Size,
  wire_metres: Size,
  rolls: Size,
  line_posts: Size,
}

// `posts` counts those at joints. How many ordinary ones are standing isn't known.
pub data Reused { fence: Size, posts: Size, gates: Size }

// Each piece is counted once, and not at all if its wire is standing.
spec fn length_to_build(fences: Fences) -> Int {
  fences.pieces.keys().sum(line => {
    piece = fences.pieces[line]
    if piece.planned is :wire and not piece.standing is some(:wire) { line.length() } else { 0 }
  })
}

spec fn length_of_kind(fences: Fences, number: KindNumber) -> Int {
  fences.pieces.keys().sum(line => {
    piece = fences.pieces[line]
    if piece.planned is :wire and piece.kind == number { line.length() } else { 0 }
  })
}

// There's enough wire for every strand of the kind, and less than a metre over. Its rolls hold that
// much, with less than a roll over.
spec fn is_enough(farm: Farm, plan: Plan, part: ForKind) -> Bool {
  kind = farm.kinds.by_number.get(part.number) else return false
  part.new_fence == length_of_kind(farm.fences, part.number)
    and 0 <= part.wire_metres * metre - part.new_fence * kind.strands < metre
    and 0
      <= part.rolls * kind.roll_metres * metre - part.new_fence * kind.strands
      < kind.roll_metres * metre
    and part.line_posts == plan.runs.sum(run => {
      if farm.fences.is_of_kind(run.line, part.number) { run.line_posts.size } else { 0 }
    })
}

spec fn length_of_wire(fences: Fences) -> Int {
  fences.pieces.keys()
    .sum(line => if fences.pieces[line].planned is :wire { line.length() } else { 0 })
}

pub fn Shopping.of(farm: Farm, plan: Plan) -> Shopping {
  claim result.new_fence == length_to_build(farm.fences)

  // Each metre is bought once, as just one kind.
  claim result.by_kind.sum(part => part.new_fence) == length_to_build(farm.fences)
  claim result.by_kind.all_distinct(part => part.number)
  claim every part in result.by_kind { part.new_fence > 0 and is_enough(farm, plan, part) }
  claim result.wire_metres == result.by_kind.sum(part => part.wire_metres)

  // Each of the plan's posts is either bought or reused. A strainer is bought, with two braces.
  spec strainers = plan.runs.sum(run => run.strainers.size)
  claim result.braced_posts + result.bend_posts + result.reused.posts
    == plan.joint_posts.size + strainers
  claim result.reused.posts == plan.joint_posts.count(post => post.is_standing)
  claim result.bend_posts
    == plan.joint_posts.count(post => post.role is :bend and not post.is_standing)
  claim result.braces == plan.joint_posts.sum(post => post.new_braces) + 2 * strainers
  claim result.line_posts == plan.runs.sum(run => run.line_posts.size)

  // So is each length of wire fence, and each gate. A gate is reused just if it hangs there today.
  claim result.new_fence + result.reused.fence == length_of_wire(farm.fences)
  spec gates = farm.fences.pieces.values().filter(piece => piece.planned is :gate)
  claim result.gates + result.reused.gates == gates.size
  claim result.reused.gates == gates.count(piece => piece.standing is some(:gate))

  pieces = farm.fences.pieces
  new_fence = farm.fences.new_wire().sum(line => line.length())
  kept_wire =
    pieces.keys().filter(line => pieces[line] == Piece { planned: :wire, standing: :wire })
  gate_pieces = pieces.values().filter(piece => piece.planned is :gate)
  by_kind = by_kinds(farm, plan)
  Shopping {
    wire_metres: by_kind.sum(part => part.wire_metres),
    by_kind,
    new_fence,
    braced_posts: plan.joint_posts.count(post => not post.is_standing and post.role.is_braced)
      + plan.strainer_count(),
    bend_posts: plan.joint_posts.count(post => not post.is_standing and not post.role.is_braced),
    line_posts: plan.runs.sum(run => run.line_posts.size),
    braces: plan.joint_posts.sum(post => post.new_braces)
      + braces_per_strainer * plan.strainer_count(),
    gates: gate_pieces.count(piece => piece.standing != :gate),
    reused: Reused {
      fence: kept_wire.sum(line => line.length()),
      posts: plan.joint_posts.count(post => post.is_standing),
      gates: gate_pieces.count(piece => piece.standing == :gate),
    },
  }
}

// What to buy for each kind that has fence to build.
fn by_kinds(farm: Farm, plan: Plan) -> List<ForKind> {
  claim result.sum(part => part.new_fence) == length_to_build(farm.fences)
  claim result.all_distinct(part => part.number)
  claim every part in result { part.new_fence > 0 and is_enough(farm, plan, part) }

  var parts = List<ForKind>()
  spec lines = farm.fences.pieces.keys()
  for number in 1..max_kinds + 1 {
    invariant parts.sum(part => part.new_fence) == length_below(farm.fences, lines, number)
    invariant every part in parts {
      part.number < number and part.new_fence > 0 and is_enough(farm, plan, part)
    }

    proof next_kind_adds_its_length(farm.fences, lines, number)
    if not farm.kinds.has(number) { continue }
    part = ForKind.of(farm, plan, number)
    if part.new_fence > 0 { parts.push(part) }
  }

  parts
}

fn ForKind.of(farm: Farm, plan: Plan, number: KindNumber) -> ForKind {
  claim result.number == number and is_enough(farm, plan, result)

  (fences, kind) = (farm.fences, farm.kinds.at(number))
  new_fence =
    fences.new_wire().sum(line => if fences.is_of_kind(line, number) { line.length() } else { 0 })
  wire_metres = (new_fence * kind.strands).ceil_div(metre)
  ForKind {
    number,
    new_fence,
    wire_metres,
    rolls: wire_metres.ceil_div(kind.roll_metres),
    line_posts: plan.runs.sum(run => if fences.is_of_kind(run.line, number) {
      run.line_posts.size
    } else {
      0
    }),
  }
}

// A farm that's all standing as it's planned has nothing at all to buy.
pub proof fn standing_farm_is_free(farm: Farm, plan: Plan, list: Shopping) {
  require every _, piece in farm.fences.pieces { piece.standing == piece.planned }
  require identical(plan, Plan.of(farm)) and list == Shopping.of(farm, plan)

  claim list.by_kind.is_empty() and list.wire_metres == 0 and list.gates == 0 and list.braces == 0
  claim list.braced_posts == 0 and list.bend_posts == 0 and list.line_posts == 0

  prove every post in plan.joint_posts { is_unchanged_at(farm.fences, post.point) }
  prove every post in plan.joint_posts { post.is_standing and post.new_braces == 0 }
  prove plan.runs.size == 0
  prove length_to_build(farm.fences) == 0
}
