// Chooses the post for each joint, and works out what of it is standing already.
part proofs/posts

import ./fences { Form, Piece }
import ./geometry { Point }
import ./lines { Vector }

// A bend is sharp if the fence turns by more than 20 degrees. This is its tangent, in thousandths.
const sharp_tangent = 364

// A bend post is as stout as a braced one, but has no brace.
pub table PostKind | title: Str | is_braced: Bool {
  end              | "End"      | true
  corner           | "Corner"   | true
  junction         | "Junction" | true
  gate             | "Gate"     | true
  bend             | "Bend"     | false
}

// A piece of fence, and the way that it leaves a joint.
pub data Arm { way: Vector, piece: Piece }

pub data JointPost {
  point: Point,
  kind: PostKind,
  // Whether a post that's there today will do.
  is_standing: Bool,
  new_braces: Size,
}

// The wires and gates that a post holds.
data Load { wires: List<Vector>, has_gate: Bool }

fn load_of(arms: [Arm], form_of: fn(Piece) -> Form?) -> Load {
  Load {
    wires: arms.filter(arm => form_of(arm.piece) == :wire).map(arm => arm.way),
    has_gate: arms.any(arm => form_of(arm.piece) == :gate),
  }
}

// Whether a wire that comes in one way and leaves the other turns by no more than a gentle bend.
fn carries_on(one: Vector, other: Vector) -> Bool {
  claim result == is_gentle(one, other)

  one.dot(other) < 0 and 1000 * one.cross(other).abs() <= -one.dot(other) * sharp_tangent
}

// Returns none if there's nothing to hold, as at the loose end of an opening.
fn Load.post_kind(self) -> PostKind? {
  if @has_gate { return :gate }
  match @wires {
    [] => none
    [_] => :end
    [one, other] => if carries_on(one, other) { :bend } else { :corner }
    else => :junction
  }
}

// The wires that pull on the post with no other wire to balance them. Each needs its own brace.
fn Load.pulls(self) -> List<Vector> {
  claim result == @wires.filter(wire => is_unbalanced(@wires, wire))

  @wires.filter(wire => not @wires.any(other => carries_on(wire, other)))
}

// A wire that leaves a post one way and a wire that leaves it the other way are within 20 degrees
// of a straight line. The tangent of that is 0.364.
pub spec fn is_gentle(one: Vector, other: Vector) -> Bool {
  onward = -(one.x * other.x + one.y * other.y)
  sideways = one.x * other.y - one.y * other.x
  onward > 0 and -364 * onward <= 1000 * sideways <= 364 * onward
}

// The post that these pieces call for, if any.
pub spec fn kind_for(arms: [Arm]) -> PostKind? {
  wires = arms.filter(arm => arm.piece.planned is :wire)
  if arms.any(arm => arm.piece.planned is :gate) { return :gate }
  if wires.size == 0 { return none }
  if wires.size == 1 { return :end }
  if wires.size > 2 { return :junction }
  if is_gentle(wires[0].way, wires[1].way) { :bend } else { :corner }
}

// The pieces as they are today. Where nothing stands, there's as little to hold as in an opening.
spec fn as_they_stand(arms: [Arm]) -> [Arm] {
  arms.map(arm => {
    form = arm.piece.standing else :opening
    Arm { ..arm, piece: Piece { planned: form, standing: form } }
  })
}

// There's a wire this way, and no other wire to balance it.
spec fn is_pulled(arms: [Arm], way: Vector) -> Bool {
  arms.any(arm => arm.piece.planned is :wire and arm.way == way)
    and not arms.any(arm => arm.piece.planned is :wire and is_gentle(way, arm.way))
}

spec fn wire_count(arms: [Arm]) -> Int { arms.count(arm => arm.piece.planned is :wire) }

// A standing fence is taken to have the posts and braces that it would be given if it were new.
pub fn post_for(point: Point, arms: [Arm]) -> JointPost? {
  claim (result is none) == arms.all(arm => arm.piece.planned is :opening)
  claim if result is some(post) { post.point == point and kind_for(arms) == post.kind }

  // Every gate and end is braced, and so is every post but a gentle bend between two wires.
  claim if result is some(post) and not post.kind.is_braced {
    wire_count(arms) == 2 and not arms.any(arm => arm.piece.planned is :gate)
  }

  claim if result is some(post) and not post.kind.is_braced {
    every arm in arms {
      if arm.piece.planned is :wire {
        any other in arms {
          other.piece.planned is :wire and is_gentle(arm.way, other.way)
        }
      }
    }
  }

  claim if result is some(post) and post.kind.is_braced and not post.is_standing {
    post.new_braces >= 1
  }

  // Nothing is bought where nothing changes, and nothing is reused where nothing stands.
  claim if result is some(post) and arms.all(arm => arm.piece.standing == arm.piece.planned) {
    post.is_standing and post.new_braces == 0
  }

  claim if result is some(post) and arms.all(arm => arm.piece.standing is none) {
    not post.is_standing
  }

  // A post is reused just if one stands there that's strong enough.
  claim if result is some(post) {
    post.is_standing
      == (kind_for(as_they_stand(arms)) is some(there) and (there.is_braced or post.kind is :bend))
  }

  // A new post has a brace for each pull, and a standing one for each pull that's new.
  claim if result is some(post) {
    pulls = arms.filter(arm => arm.piece.planned is :wire and is_pulled(arms, arm.way))
    post.new_braces
      == if post.kind is :bend {
        0
      } else if post.is_standing {
        pulls.count(arm => not is_pulled(as_they_stand(arms), arm.way))
      } else {
        max(pulls.size, 1)
      }
  }

  planned = load_of(arms, piece => piece.planned)
  standing = load_of(arms, piece => piece.standing)
  proof loads_agree(planned, arms)
  proof standing_load_agrees(standing, arms)
  proof loads_agree(standing, as_they_stand(arms))
  proof pulls_agree(planned, arms)

  kind = try planned.post_kind()
  is_standing = standing.post_kind() is some(there) and (there.is_braced or not kind.is_braced)
  spec pulling = arms.filter(arm => arm.piece.planned is :wire and is_pulled(arms, arm.way))
  prove planned.pulls() == pulling.map(arm => arm.way)
  prove every way: Vector {
    standing.pulls().has(way) == is_pulled(as_they_stand(arms), way)
  }

  prove planned.pulls().count(pull => not standing.pulls().has(pull))
    == pulling.count(arm => not is_pulled(as_they_stand(arms), arm.way))

  new_braces = if not kind.is_braced {
    0
  } else if is_standing {
    planned.pulls().count(pull => not standing.pulls().has(pull))
  } else {
    max(planned.pulls().size, 1)
  }

  JointPost { point, kind, is_standing, new_braces }
}
