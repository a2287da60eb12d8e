// Chooses the post for each joint, and works out what of it is standing already.
part proofs/posts

import ./fences { Form, Piece }
import ./geometry { Point }
import ./kinds { KindNumber }
import ./lines { Vector }

// A bend is sharp if the fence turns by more than 20 degrees. This is its tangent, in thousandths.
const sharp_tangent = 364

// What a joint's post is for. A bend post is as stout as a braced one, but has no brace. A change
// post is where one kind of wire carries on from another.
pub table PostRole | title: Str | is_braced: Bool {
  end              | "End"      | true
  corner           | "Corner"   | true
  junction         | "Junction" | true
  gate             | "Gate"     | true
  bend             | "Bend"     | false
  change           | "Change"   | true
}

claim every role: PostRole { role.is_braced == (role is not :bend) }

// A piece of fence, and the way that it leaves a joint.
pub data Arm { way: Vector, piece: Piece }

pub data JointPost {
  point: Point,
  role: PostRole,
  // Whether a post that's there today will do.
  is_standing: Bool,
  new_braces: Size,
}

// Standing wire has no kind.
data Wire { way: Vector, kind: KindNumber? }

// The wires and gates that a post holds.
data Load { wires: List<Wire>, has_gate: Bool }

fn load_of(arms: [Arm]) -> Load {
  Load {
    wires: arms
      .filter(arm => arm.piece.planned is :wire)
      .map(arm => Wire { way: arm.way, kind: arm.piece.kind }),
    has_gate: arms.any(arm => arm.piece.planned is :gate),
  }
}

fn standing_load_of(arms: [Arm]) -> Load {
  Load {
    wires: arms
      .filter(arm => arm.piece.standing == :wire)
      .map(arm => Wire { way: arm.way, kind: none }),
    has_gate: arms.any(arm => arm.piece.standing == :gate),
  }
}

// Whether a wire that comes in one way and leaves the other turns by no more than a gentle bend.
fn carries_on(one: Vector, other: Vector) -> Bool {
  claim result == is_gentle(one, other)

  one.dot(other) < 0 and 1000 * one.cross(other).abs() <= -one.dot(other) * sharp_tangent
}

// Wires of different kinds are each tied off at the post, so neither takes the other's pull.
fn Wire.balances(self, other: Wire) -> Bool {
  claim result == (is_gentle(@way, other.way) and not are_two_kinds(@kind, other.kind))

  carries_on(@way, other.way) and (@kind is none or other.kind is none or @kind == other.kind)
}

// Returns none if there's nothing to hold, as at the loose end of an opening.
fn Load.post_role(self) -> PostRole? {
  if @has_gate { return :gate }
  match @wires {
    [] => none
    [_] => :end
    [one, other] if one.balances(other) => :bend
    [one, other] => if carries_on(one.way, other.way) { :change } else { :corner }
    else => :junction
  }
}

// The wires that pull on the post with no other wire to balance them. Each needs its own brace.
fn Load.pulls(self) -> List<Wire> {
  claim result == @wires.filter(wire => is_unbalanced(@wires, wire))

  @wires.filter(wire => not @wires.any(other => wire.balances(other)))
}

// This is for the wires that stand today, which have no kinds.
fn Load.is_pulled(self, way: Vector) -> Bool {
  @wires.any(wire => wire.way == way) and not @wires.any(other => carries_on(way, other.way))
}

// A wire that leaves a post one way and a wire that leaves it the other way are within 20 degrees
// of a straight line. The tangent of that is 0.364.
pub spec fn is_gentle(one: Vector, other: Vector) -> Bool {
  onward = -(one.x * other.x + one.y * other.y)
  sideways = one.x * other.y - one.y * other.x
  onward > 0 and -364 * onward <= 1000 * sideways <= 364 * onward
}

pub spec fn are_two_kinds(one: KindNumber?, other: KindNumber?) -> Bool {
  one is some(first) and other is some(second) and first != second
}

// The post that these pieces call for, if any.
pub spec fn role_for(arms: [Arm]) -> PostRole? {
  wires = arms.filter(arm => arm.piece.planned is :wire)
  if arms.any(arm => arm.piece.planned is :gate) { return :gate }
  if wires.size == 0 { return none }
  if wires.size == 1 { return :end }
  if wires.size > 2 { return :junction }
  if not is_gentle(wires[0].way, wires[1].way) { return :corner }
  if are_two_kinds(wires[0].piece.kind, wires[1].piece.kind) { :change } else { :bend }
}

// The pieces as they are today. Where nothing stands, there's as little to hold as in an opening.
spec fn as_they_stand(arms: [Arm]) -> [Arm] {
  arms.map(arm => {
    form = arm.piece.standing else :opening
    Arm { ..arm, piece: Piece { planned: form, standing: form } }
  })
}

// None of the wires balances one of this kind that leaves this way.
spec fn is_unopposed(arms: [Arm], way: Vector, kind: KindNumber?) -> Bool {
  not arms.any(
    arm => arm.piece.planned is :wire
      and is_gentle(way, arm.way)
      and not are_two_kinds(kind, arm.piece.kind)
  )
}

// The arm is a wire, and there's no other wire to balance it.
spec fn is_pulling(arms: [Arm], arm: Arm) -> Bool {
  arm.piece.planned is :wire and is_unopposed(arms, arm.way, arm.piece.kind)
}

// A wire stands this way, and no other stands to balance it.
spec fn is_pulled_today(arms: [Arm], way: Vector) -> Bool {
  as_they_stand(arms).any(arm => arm.piece.planned is :wire and arm.way == way)
    and is_unopposed(as_they_stand(arms), way, none)
}

// A standing fence is taken to have the posts and braces that it would be given if it were new.
pub fn post_for(point: Point, arms: [Arm]) -> JointPost? {
  // The rules, which give the exact answer. There's a post in the role that the pieces call for.
  claim (result is none) == arms.all(arm => arm.piece.planned is :opening)
  claim if result is some(post) { post.point == point and role_for(arms) == post.role }

  // A post is reused just if one stands there that's strong enough.
  claim if result is some(post) {
    post.is_standing
      == (role_for(as_they_stand(arms)) is some(there) and (there.is_braced or post.role is :bend))
  }

  // A new post has a brace for each pull, and a standing one for each pull that's new.
  claim if result is some(post) {
    pulls = arms.filter(arm => is_pulling(arms, arm))
    post.new_braces
      == if post.role is :bend {
        0
      } else if post.is_standing {
        pulls.count(arm => not is_pulled_today(arms, arm.way))
      } else {
        max(pulls.size, 1)
      }
  }

  // The harm that must never happen, said without the rules' spec functions so that a slip in one
  // can't hide it. Nothing is bought where nothing changes, or reused where nothing stands.
  claim if result is some(post) and arms.all(arm => arm.piece.standing == arm.piece.planned) {
    post.is_standing and post.new_braces == 0
  }

  claim if result is some(post) and arms.all(arm => arm.piece.standing is none) {
    not post.is_standing
  }

  planned = load_of(arms)
  standing = standing_load_of(arms)
  proof loads_agree(planned, arms)
  proof standing_load_agrees(standing, arms)
  proof loads_agree(standing, as_they_stand(arms))
  proof pulls_agree(planned, arms)
  proof standing_pulls_agree(standing, arms)

  role = try planned.post_role()
  is_standing = standing.post_role() is some(there) and (there.is_braced or not role.is_braced)
  spec pulling = arms.filter(arm => is_pulling(arms, arm))
  prove planned.pulls() == pulling.map(wire_of)
  prove every way: Vector { standing.is_pulled(way) == is_pulled_today(arms, way) }

  prove planned.pulls().count(pull => not standing.is_pulled(pull.way))
    == pulling.count(arm => not is_pulled_today(arms, arm.way))

  new_braces = if not role.is_braced {
    0
  } else if is_standing {
    planned.pulls().count(pull => not standing.is_pulled(pull.way))
  } else {
    max(planned.pulls().size, 1)
  }

  JointPost { point, role, is_standing, new_braces }
}
