// Everything that's worked out from a farm.
import ./farm { Farm }
import ./geometry { Point }
import ./lines { Line, vector }
import ./paddocks { Paddock }
import ./posts { Arm, JointPost }
import ./regions { Regions }
import ./spacing { GapLimit }
import ./terrain { Terrain }

// The space between two neighbouring posts.
pub data Gap { from: Point, to: Point, length: Int }

pub fn Gap.middle(self) -> Point { Point { x: (@from.x + @to.x) / 2, y: (@from.y + @to.y) / 2 } }

// A piece of new wire fence, with the ordinary posts between its ends.
pub data Run { line: Line, line_posts: List<Point>, long_gaps: List<Gap> }

pub data Plan {
  regions: Regions,
  paddocks: List<Paddock>,
  joint_posts: List<JointPost>,
  runs: List<Run>,
}

pub fn Plan.of(farm: Farm) -> Plan {
  // No post is on rock or in a stream.
  claim every post in result.joint_posts { farm.terrain.at(post.point) is :grass }
  claim every run in result.runs {
    every post in run.line_posts { farm.terrain.at(post) is :grass }
  }

  // Each piece of new wire is laid out, and nothing else is.
  claim result.runs.map(run => run.line) == farm.fences.new_wire()
  claim every run in result.runs {
    run == lay_out(farm.terrain.value, run.line, farm.rules.gap_limit)
  }

  claim every paddock in result.paddocks {
    paddock.is_enclosed == paddocks.is_barred_all_round(farm.fences, paddock.rings)
  }

  regions = Regions.of(farm.fences)
  Plan {
    paddocks: paddocks.find(farm, regions),
    regions,
    joint_posts: joint_posts(farm),
    runs: farm.fences.new_wire()
      .map(line => lay_out(farm.terrain.value, line, farm.rules.gap_limit)),
  }
}

pub fn Plan.long_gaps(self) -> List<Gap> { @runs.flat_map(run => run.long_gaps) }

fn joint_posts(farm: Farm) -> List<JointPost> {
  claim every post in result { farm.terrain.at(post.point) is :grass }

  var joints = Map<Point, List<Arm>>()
  for line, piece in farm.fences.pieces {
    invariant every point, _ in joints { farm.terrain.at(point) is :grass }

    joints.get_or_insert(line.a, []).push(Arm { way: vector(line.a, line.b), piece })
    joints.get_or_insert(line.b, []).push(Arm { way: vector(line.b, line.a), piece })
  }

  joints.filter_map((point, arms) => posts.post_for(point, arms))
}

fn lay_out(terrain: Terrain, line: Line, limit: GapLimit) -> Run {
  claim result.line == line
  claim every post in result.line_posts { terrain.at(post) is :grass }

  // There's a post at each mark between the ends, and just the gaps over the limit are flagged.
  spec placed = spacing.marks(terrain, line, limit)
  claim result.line_posts == placed[1..placed.size - 1].map(mark => line.point_at(mark))
  claim every gap in result.long_gaps { gap.length > limit }
  claim every i in 1..placed.size {
    if placed[i] - placed[i - 1] > limit {
      result.long_gaps.has(gap_between(line, placed[i - 1], placed[i]))
    }
  }

  marks = spacing.marks(terrain, line, limit)
  var long_gaps = List<Gap>()
  for i in 1..marks.size {
    if marks[i] - marks[i - 1] > limit { long_gaps.push(gap_between(line, marks[i - 1], marks[i])) }
  }

  Run { line, line_posts: marks[1..marks.size - 1].map(mark => line.point_at(mark)), long_gaps }
}

fn gap_between(line: Line, from: Int, to: Int) -> Gap {
  Gap { from: line.point_at(from), to: line.point_at(to), length: to - from }
}
