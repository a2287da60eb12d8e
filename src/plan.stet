// Everything that's worked out from a farm.
part proofs/plan

import ./farm { Farm }
import ./fences { Fences, Piece }
import ./geometry { Point, metre }
import ./kinds { Kind }
import ./lines { Line, squared_distance, vector }
import ./paddocks { Paddock }
import ./posts { Arm, JointPost, PostRole, are_two_kinds, is_gentle }
import ./regions { Regions }
import ./spacing { GapLimit, Stretch }
import ./terrain { Terrain }

// The space between two neighbouring posts, or between the ends of a strain.
pub data Gap { from: Point, to: Point, length: Int }

pub fn Gap.middle(self) -> Point { Point { x: (@from.x + @to.x) / 2, y: (@from.y + @to.y) / 2 } }

// A piece of new wire fence, with the posts between its ends.
pub data Run {
  line: Line,
  strainers: Set<Point>,
  line_posts: List<Point>,
  long_gaps: List<Gap>,
  long_strains: List<Gap>,
}

pub data Plan {
  regions: Regions,
  paddocks: List<Paddock>,
  joint_posts: List<JointPost>,
  runs: List<Run>,
}

// The piece as it's seen from one of its ends.
spec fn arm_from(end: Point, line: Line, piece: Piece) -> Arm {
  Arm { way: vector(end, if end == line.a { line.b } else { line.a }), piece }
}

spec fn arms_among(entries: [MapEntry<Line, Piece>], point: Point) -> [Arm] {
  entries
    .filter(entry => entry.key.ends_at(point))
    .map(entry => arm_from(point, entry.key, entry.value))
}

// The pieces that meet at a point.
spec fn arms_at(fences: Fences, point: Point) -> [Arm] {
  arms_among(fences.pieces.entry_list(), point)
}

pub spec fn is_unchanged_at(fences: Fences, point: Point) -> Bool {
  every line, piece in fences.pieces {
    if line.ends_at(point) { piece.standing == piece.planned }
  }
}

// There's a post at this end of the piece. It's braced, unless the piece is wire and another wire
// carries on from it with no sharp bend and no change of kind.
spec fn is_held(fences: Fences, joint_posts: [JointPost], line: Line, end: Point) -> Bool {
  opaque
  piece = fences.pieces.get(line) else return false
  is_carried_on = piece.planned is :wire and any other, next in fences.pieces {
    other != line
      and other.ends_at(end)
      and next.planned is :wire
      and not are_two_kinds(piece.kind, next.kind)
      and is_gentle(arm_from(end, line, piece).way, arm_from(end, other, next).way)
  }

  any post in joint_posts { post.point == end and (post.role.is_braced or is_carried_on) }
}

// Wires of two different kinds end at this point.
spec fn kinds_meet_at(fences: Fences, point: Point) -> Bool {
  any line, piece in fences.pieces {
    any other, next in fences.pieces {
      line.ends_at(point)
        and other.ends_at(point)
        and piece.planned is :wire
        and next.planned is :wire
        and are_two_kinds(piece.kind, next.kind)
    }
  }
}

// A tape measure would find the posts within the limit, plus the 0.15 m that rounding can add.
spec fn is_within_reach(from: Point, to: Point, limit: Int) -> Bool {
  opaque
  4 * squared_distance(from, to) <= (2 * limit + 3) * (2 * limit + 3)
}

// From one end of the run to the other, each post is in reach of the next, or the gap is flagged.
spec fn hides_no_gap(run: Run, limit: Int) -> Bool {
  any between: List<Point> {
    run.line_posts == between.filter(post => not run.strainers.has(post)).deduped()
      and are_near_or_flagged(run.line, between, run.long_gaps, limit)
  }
}

// The same goes for the posts that the wire is tied off at, and the strains between them.
spec fn hides_no_strain(run: Run, limit: Int) -> Bool {
  any between: List<Point> {
    run.strainers == Set.of(between)
      and are_near_or_flagged(run.line, between, run.long_strains, limit)
  }
}

spec fn are_near_or_flagged(line: Line, between: [Point], flagged: [Gap], limit: Int) -> Bool {
  opaque
  stops = [line.a] + between + [line.b]
  every i in 1..stops.size {
    is_within_reach(stops[i - 1], stops[i], limit)
      or any gap in flagged { gap.from == stops[i - 1] and gap.to == stops[i] }
  }
}

// No two posts of the piece are at the same spot, counting those at its ends.
spec fn shares_no_spot(run: Run) -> Bool {
  (every strainer in run.strainers {
    not run.line.ends_at(strainer) and not run.line_posts.has(strainer)
  })
    and (every post in run.line_posts { not run.line.ends_at(post) })
    and run.line_posts.all_distinct(post => post)
}

pub fn Plan.of(farm: Farm) -> Plan {
  // Every end, gate and sharp bend has a braced post.
  claim every line, piece in farm.fences.pieces {
    if piece.planned is not :opening {
      is_held(farm.fences, result.joint_posts, line, line.a)
        and is_held(farm.fences, result.joint_posts, line, line.b)
    }
  }

  // Wherever two kinds of wire meet, there's a braced post.
  claim every point: Point {
    if kinds_meet_at(farm.fences, point) {
      any post in result.joint_posts { post.point == point and post.role.is_braced }
    }
  }

  // Each joint post is the one for the pieces that meet there, and no joint has two.
  claim every post in result.joint_posts {
    posts.post_for(post.point, arms_at(farm.fences, post.point)) == post
  }

  claim every i in 0..result.joint_posts.size {
    every j in 0..i { result.joint_posts[i].point != result.joint_posts[j].point }
  }

  // Nothing is bought for a joint where nothing changes.
  claim every post in result.joint_posts {
    if is_unchanged_at(farm.fences, post.point) { post.is_standing and post.new_braces == 0 }
  }

  // No post is on rock or in a stream.
  claim every post in result.joint_posts { farm.terrain.at(post.point) is :grass }
  claim every run in result.runs {
    every post in run.line_posts { farm.terrain.at(post) is :grass }
  }

  claim every run in result.runs {
    every post in run.strainers { farm.terrain.at(post) is :grass }
  }

  // Each piece of new wire is laid out by its own kind's limits, and nothing else is laid out.
  claim result.runs.map(run => run.line) == farm.fences.new_wire()
  claim every run in result.runs {
    run == lay_out(farm.terrain.value, run.line, farm.kind_of(run.line))
  }

  claim every run in result.runs { hides_no_gap(run, farm.kind_of(run.line).gap_limit) }
  claim every run in result.runs { shares_no_spot(run) }
  claim every run in result.runs {
    if farm.kind_of(run.line).strain_metres is some(longest) {
      hides_no_strain(run, longest * metre)
    } else {
      run.strainers.is_empty()
    }
  }

  claim every paddock in result.paddocks {
    paddock.is_enclosed == paddocks.is_barred_all_round(farm.fences, paddock.rings)
  }

  // No paddock beside an opening is called enclosed, and each lists that opening.
  claim every line, piece in farm.fences.pieces {
    every index, paddock in result.paddocks {
      if piece.planned is :opening and result.regions.is_beside(index, line) {
        not paddock.is_enclosed and paddock.openings.has(line.middle())
      }
    }
  }

  claim identical(result.regions, Regions.of(farm.fences))
  claim result.paddocks == paddocks.find(farm, result.regions)

  regions = Regions.of(farm.fences)
  at_joints = joint_posts(farm)
  proof meetings_are_braced(farm.fences, at_joints)
  Plan {
    paddocks: paddocks.find(farm, regions),
    regions,
    joint_posts: at_joints,
    runs: farm.fences.new_wire().map(line => lay_out(farm.terrain.value, line, farm.kind_of(line))),
  }
}

pub fn Plan.long_gaps(self) -> List<Gap> {
  claim every run in @runs {
    every gap in run.long_gaps { result.has(gap) }
  }

  claim result.size == @runs.sum(run => run.long_gaps.size)

  @runs.flat_map(run => run.long_gaps)
}

pub fn Plan.long_strains(self) -> List<Gap> {
  claim every run in @runs {
    every strain in run.long_strains { result.has(strain) }
  }

  claim result.size == @runs.sum(run => run.long_strains.size)

  @runs.flat_map(run => run.long_strains)
}

pub fn Plan.strainer_count(self) -> Size { @runs.sum(run => run.strainers.size) }

fn joint_posts(farm: Farm) -> List<JointPost> {
  // `Plan.of` makes each of these promises, and its proof takes them from here.
  claim every post in result { farm.terrain.at(post.point) is :grass }
  claim every post in result {
    posts.post_for(post.point, arms_at(farm.fences, post.point)) == post
  }

  claim every post in result {
    if is_unchanged_at(farm.fences, post.point) { post.is_standing and post.new_braces == 0 }
  }

  claim every i in 0..result.size {
    every j in 0..i { result[i].point != result[j].point }
  }

  claim every line, piece in farm.fences.pieces {
    if piece.planned is not :opening {
      is_held(farm.fences, result, line, line.a) and is_held(farm.fences, result, line, line.b)
    }
  }

  var found = List<JointPost>()
  joints = arms_by_joint(farm.fences)
  for point, arms in joints {
    invariant every post in found { not _rest.has(post.point) and joints.has(post.point) }
    invariant every post in found { posts.post_for(post.point, joints[post.point]) == post }
    invariant every post in found {
      if is_unchanged_at(farm.fences, post.point) { post.is_standing and post.new_braces == 0 }
    }

    invariant every i in 0..found.size {
      every j in 0..i { found[i].point != found[j].point }
    }

    invariant every joint, meeting in joints {
      _rest.has(joint) or has_post(found, joint, posts.role_for(meeting))
    }

    prove if is_unchanged_at(farm.fences, point) {
      arms.all(arm => arm.piece.standing == arm.piece.planned)
    }

    if posts.post_for(point, arms) is some(post) { found.push(post) }
  }

  prove every line, piece in farm.fences.pieces {
    if piece.planned is not :opening {
      is_held(farm.fences, found, line, line.a) and is_held(farm.fences, found, line, line.b)
    }
  } by {
    prove has_post(found, line.a, posts.role_for(joints[line.a]))
    prove has_post(found, line.b, posts.role_for(joints[line.b]))
    right_role_holds(farm.fences, found, line, line.a)
    right_role_holds(farm.fences, found, line, line.b)
  }

  found
}

fn arms_by_joint(fences: Fences) -> Map<Point, List<Arm>> {
  claim every line, _ in fences.pieces { result.has(line.a) and result.has(line.b) }
  claim every point, _ in result {
    any line, _ in fences.pieces { line.ends_at(point) }
  }

  claim every point, arms in result { arms == arms_at(fences, point) }

  var joints = Map<Point, List<Arm>>()
  spec entries = fences.pieces.entry_list()
  for line, piece in fences.pieces {
    invariant every point: Point {
      (joints.get(point) else []) == arms_among(entries[..entries.size - _rest.size()], point)
    }

    joints.get_or_insert(line.a, []).push(Arm { way: vector(line.a, line.b), piece })
    joints.get_or_insert(line.b, []).push(Arm { way: vector(line.b, line.a), piece })
  }

  joints
}

fn lay_out(terrain: Terrain, line: Line, kind: Kind) -> Run {
  claim result.line == line
  claim every post in result.line_posts { terrain.at(post) is :grass }
  claim every post in result.strainers { terrain.at(post) is :grass }

  // There's a strainer between each two strains, and just the strains over the limit are flagged.
  spec longest = if kind.strain_metres is some(metres) { metres * metre } else { line.length() }
  spec divided = spacing.marks(terrain, Stretch.whole(line), longest)
  claim result.strainers == Set.of(place(line, divided, longest).points)
  claim result.long_strains == place(line, divided, longest).too_long

  // There's a line post at the spot of each other mark, and just the gaps over the limit are
  // flagged.
  spec spaced = spacing.marks_within(terrain, line, divided, kind.gap_limit)
  claim result.line_posts
    == spots_apart_from(result.strainers, place(line, spaced, kind.gap_limit).points)
  claim result.long_gaps == place(line, spaced, kind.gap_limit).too_long

  // With no longest strain, the piece is spaced as a whole.
  claim if kind.strain_metres is none {
    whole = place(line, spacing.marks(terrain, Stretch.whole(line), kind.gap_limit), kind.gap_limit)
    result.strainers.is_empty()
      and result.long_strains.is_empty()
      and result.line_posts == whole.points.deduped()
      and result.long_gaps == whole.too_long
  }

  // `Plan.of` makes these promises, and its proof takes them from here.
  claim hides_no_gap(result, kind.gap_limit)
  claim if kind.strain_metres is some(limit) { hides_no_strain(result, limit * metre) }
  claim shares_no_spot(result)

  strain_limit = kind.strain_limit(line.length())
  strain_ends = spacing.marks(terrain, Stretch.whole(line), strain_limit)
  marks = spacing.marks_within(terrain, line, strain_ends, kind.gap_limit)
  divisions = place(line, strain_ends, strain_limit)
  all_posts = place(line, marks, kind.gap_limit)
  prove every post in divisions.points { terrain.at(post) is :grass }
  prove every i in 1..marks.size - 1 { spacing.is_firm(terrain, line, marks[i]) }
  prove every post in all_posts.points { terrain.at(post) is :grass }
  prove every i, strainer in divisions.points { not line.ends_at(strainer) } by {
    lines.inner_mark_is_no_end(line, strain_ends[i + 1], strainer)
  }

  // Two marks on the edges of rock or a stream can round to one spot, so posts go by spot and not
  // by mark.
  strainers = Set.of(divisions.points)
  line_posts = spots_apart_from(strainers, all_posts.points)
  prove every i, post in all_posts.points { not line.ends_at(post) } by {
    lines.inner_mark_is_no_end(line, marks[i + 1], post)
  }

  proof spots_are_distinct(line, marks, all_posts.points, strainers)
  Run {
    line,
    line_posts,
    strainers,
    long_gaps: all_posts.too_long,
    long_strains: divisions.too_long,
  }
}

// One post for each spot that has no strainer. The points are in order along their line, so those
// at one spot are together.
fn spots_apart_from(strainers: Set<Point>, points: [Point]) -> List<Point> {
  claim result == points.filter(point => not strainers.has(point)).deduped()

  // These follow from that, and are steps in `lay_out`'s proof, which is far slower without either.
  claim every point in result { points.has(point) and not strainers.has(point) }
  claim if strainers.is_empty() { result == points.deduped() }

  var spots = points.filter(point => not strainers.has(point))
  spots.dedup()
  spots
}

// The points between the ends of a line, and the gaps between them that are over a limit.
data Placed { points: List<Point>, too_long: List<Gap> }

fn place(line: Line, marks: [Int], limit: Int) -> Placed {
  proved require marks.size >= 2 and marks[0] == 0 and marks[marks.size - 1] == line.length()
  proved require every i in 1..marks.size { 0 <= marks[i - 1] < marks[i] <= line.length() }

  // There's a point at each mark between the ends, and just the gaps over the limit are flagged.
  claim result.points.size == marks.size - 2
  claim every i, point in result.points { point == line.point_at(marks[i + 1]) }
  claim every gap in result.too_long {
    gap.length > limit
      and any i in 1..marks.size { gap == gap_between(line, marks[i - 1], marks[i]) }
  }

  claim every i in 1..marks.size {
    if marks[i] - marks[i - 1] > limit {
      result.too_long.has(gap_between(line, marks[i - 1], marks[i]))
    }
  }

  // These follow from that, and are steps in `lay_out`'s proof.
  claim if line.length() <= limit { result.too_long.is_empty() }
  claim are_near_or_flagged(line, result.points, result.too_long, limit)

  var too_long = List<Gap>()
  for i in 1..marks.size {
    if marks[i] - marks[i - 1] > limit { too_long.push(gap_between(line, marks[i - 1], marks[i])) }
  }

  points = marks[1..marks.size - 1].map(mark => line.point_at(mark))
  proof flags_are_enough(line, points, too_long, marks, limit)
  Placed { points, too_long }
}

fn gap_between(line: Line, from: Int, to: Int) -> Gap {
  claim is_at(line, from, result.from) and is_at(line, to, result.to) and result.length == to - from

  Gap { from: line.point_at(from), to: line.point_at(to), length: to - from }
}
