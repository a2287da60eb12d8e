// What has to be bought to build a plan, and what's reused.
import ./farm { Farm }
import ./fences { Fences }
import ./geometry { metre }
import ./plan { Plan }

// Lengths of fence are in decimetres.
pub data Shopping {
  new_fence: Size,
  wire_metres: Size,
  braced_posts: Size,
  bend_posts: Size,
  line_posts: Size,
  braces: Size,
  gates: Size,
  reused: Reused,
}

// `posts` counts those at joints. How many ordinary ones are standing isn't known.
pub data Reused { fence: Size, posts: Size, gates: Size }

// Each piece is counted once, and not at all if its wire is standing.
spec fn length_to_build(fences: Fences) -> Int {
  fences.pieces.keys().sum(line => {
    piece = fences.pieces[line]
    if piece.planned is :wire and not piece.standing is some(:wire) { line.length() } else { 0 }
  })
}

pub fn Shopping.of(farm: Farm, plan: Plan) -> Shopping {
  claim result.new_fence == length_to_build(farm.fences)

  // There's enough wire for every strand, and less than a metre over.
  claim 0 <= result.wire_metres * metre - length_to_build(farm.fences) * farm.rules.strands < metre

  // Each of the plan's posts is either bought or reused.
  claim result.braced_posts + result.bend_posts + result.reused.posts == plan.joint_posts.size

  pieces = farm.fences.pieces
  new_fence = farm.fences.new_wire().sum(line => line.length())
  kept = pieces.filter((_, piece) => piece.standing == piece.planned)
  Shopping {
    new_fence,
    wire_metres: (new_fence * farm.rules.strands).ceil_div(metre),
    braced_posts: plan.joint_posts.count(post => not post.is_standing and post.kind.is_braced),
    bend_posts: plan.joint_posts.count(post => not post.is_standing and not post.kind.is_braced),
    line_posts: plan.runs.sum(run => run.line_posts.size),
    braces: plan.joint_posts.sum(post => post.new_braces),
    gates: pieces.count((_, piece) => piece.planned is :gate and piece.standing != :gate),
    reused: Reused {
      fence: kept.filter((_, piece) => piece.planned is :wire).keys().sum(line => line.length()),
      posts: plan.joint_posts.count(post => post.is_standing),
      gates: kept.count((_, piece) => piece.planned is :gate),
    },
  }
}
