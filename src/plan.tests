import random
import ./geometry { Area }
import ./helpers { at, box, draw_path, fenced, two_kinds, with_strains }
import ./kinds { StrainMetres }
import ./lines { joining }
import ./measuring { distance }
import ./terrain { Ground }

test "a wide stream stretches a gap, which is flagged until the limit allows it" {
  var farm = fenced([[(0, 0), (100, 0)]])
  farm.fill(Area.around(at(50, 0), at(55, 0)), :stream)
  expect Plan.of(farm).long_gaps()
    == [Gap { from: Point { x: 474, y: 0 }, to: Point { x: 575, y: 0 }, length: 101 }]

  farm.put_kind(1, Kind { name: "Fence", gap_limit: 101 })
  expect Plan.of(farm).long_gaps() == []
}

test "a standing fence gets no ordinary posts, and has no gaps to flag" {
  var farm = Farm.new()
  draw_path(edit farm, box(0, 0, 100, 100), is_standing: true)
  farm.fill(Area.around(at(40, 0), at(60, 0)), :rock)
  plan = Plan.of(farm)
  expect plan.runs == [] and plan.joint_posts.map(post => post.is_standing) == [true; 4]
}

test "a fence drawn in two goes is spaced as one" {
  plan = Plan.of(fenced([[(0, 0), (7, 0), (18, 0)]]))
  expect plan.runs.map(run => run.line_posts) == [[at(6, 0), at(12, 0)]]
}

test "each joint gets the post for the fences that meet there, whichever way they run" {
  var farm = fenced([[(0, 50), (50, 50), (100, 40), (100, 0)], [(25, 50), (25, 90)]])
  farm.add_gateway(joining(at(100, 0), at(100, 40)), at(100, 20), :gate, false)
  farm.add_gateway(joining(at(25, 50), at(25, 90)), at(25, 90), :opening, false)
  found = Map.of(Plan.of(farm).joint_posts, post => (post.point, (post.role, post.new_braces)))
  expect found == Map.of_pairs([
    (at(0, 50), (PostRole.end, 1)),
    (at(25, 50), (:junction, 1)),
    (at(25, 86), (:end, 1)),
    (at(50, 50), (:bend, 0)),
    (at(100, 40), (:corner, 2)),
    (at(100, 22), (:gate, 1)),
    (at(100, 18), (:gate, 1)),
    (at(100, 0), (:end, 1)),
  ])
}

// This is short enough to divide the fences of a small farm.
type ShortStrain = Int where 20 <= it <= 60

fn expect_no_hidden_strain(run: Run, longest: ShortStrain?) {
  metres = longest else {
    expect run.strainers.is_empty() and run.long_strains == []
    return
  }

  ends = stops_of(run, run.strainers.keys())
  for i in 1..ends.size {
    is_flagged = run.long_strains.any(strain => strain.from == ends[i - 1] and strain.to == ends[i])
    over = distance(ends[i - 1], ends[i]) - F64(10 * metres)
    expect if is_flagged { over > -1.5 } else { over < 1.5 }
  }
}

test "on rough ground, a tape measure finds no long gap or strain that isn't flagged" (
  seed: u64,
  limits: (GapLimit, GapLimit),
  longest: ShortStrain?,
) {
  var rng = random.new(seed), farm = Farm.new()
  farm.put_kind(1, Kind { name: "One", gap_limit: limits.0 })
  farm.put_kind(2, Kind { name: "Two", gap_limit: limits.1, strain_metres: longest })
  for _ in 0..30 {
    (from, to) = (at(rng.below(200), rng.below(200)), at(rng.below(200), rng.below(200)))

    // Some of these are refused, which is as it should be.
    {
      match rng.below(6) {
        0 => farm.add_stream(from, to)
        1 => farm.fill(Area.around(from, Point { x: from.x + 120, y: from.y + 70 }), :rock)
        else => farm.draw_fence(Line.between(from, to) else continue, false, rng.between(1, 2))
      }
    } catch _ {}
  }

  plan = Plan.of(farm)
  expect plan.joint_posts.size == farm.fences.joints().size
  for run in plan.runs {
    limit = if farm.fences.pieces[run.line].kind == 1 { limits.0 } else { limits.1 }
    stops = stops_of(run, run.line_posts + run.strainers.keys())
    expect run.line_posts == stops[1..stops.size - 1].filter(post => not run.strainers.has(post))
    for i in 1..stops.size {
      expect farm.terrain.at(stops[i]) is :grass
      is_flagged = run.long_gaps.any(gap => gap.from == stops[i - 1] and gap.to == stops[i])

      // Each post's position is rounded to a decimetre, both east and south.
      measured = distance(stops[i - 1], stops[i])
      expect if is_flagged { measured > F64(limit) - 1.5 } else { measured < F64(limit) + 1.5 }
    }

    expect_no_hidden_strain(
      run,
      if farm.fences.pieces[run.line].kind == 1 { none } else { longest },
    )
  }
}

test "each piece is spaced and flagged by its own kind's limit" {
  var farm = two_kinds()
  farm.add_stream(at(70, 0), at(70, 60))
  draw_path(edit farm, [(20, 20), (120, 20)], kind: 1)
  draw_path(edit farm, [(20, 40), (120, 40)], kind: 2)
  plan = Plan.of(farm)
  expect plan.runs.map(run => run.line_posts.size) == [24, 8]
  expect plan.long_gaps().map(gap => (gap.from.y, gap.length)) == [(200, 51)]
}

fn strainers_of(farm: Farm) -> List<Point> {
  Plan.of(farm).runs.flat_map(run => run.strainers.keys())
}

test "a strain may be exactly the longest" {
  var farm = with_strains()
  draw_path(edit farm, [(0, 0), (200, 0)])
  expect strainers_of(farm) == []
  farm.draw_fence(joining(at(200, 0), Point { x: 2001, y: 0 }), false, 1)
  expect strainers_of(farm) == [at(100, 0)]
}

test "each piece is divided by itself, so a strain isn't followed round a gentle bend" {
  var farm = with_strains()
  draw_path(edit farm, [(0, 0), (150, 0), (300, 20)])
  expect strainers_of(farm) == []
}

// A run's posts in order, with those at its ends.
fn stops_of(run: Run, between: [Point]) -> List<Point> {
  ([run.line.a, run.line.b] + between).sorted_by(post => distance(run.line.a, post))
}

test "on grass, the strains are the fewest equal ones, and each has the fewest line posts" (
  line: Line,
  gap_limit: GapLimit,
  longest: StrainMetres,
) {
  run = lay_out(Terrain.new(), line, Kind { name: "A", gap_limit, strain_metres: longest })
  var strains = 1
  while strains * longest * 10 < line.length() { strains += 1 }
  expect run.strainers.size == strains - 1 and run.long_gaps == []

  var line_posts = 0
  for i, strainer in stops_of(run, run.strainers.keys())[1..] {
    (from, to) = (line.length() * i / strains, line.length() * (i + 1) / strains)
    expect (distance(line.a, strainer) - F64(to)).abs() < 2.0
    line_posts += (to - from - 1) / gap_limit
  }

  expect run.line_posts.size == line_posts
}

test "a strainer that would be in a stream or on rock goes on its edge" {
  var farm = with_strains()
  draw_path(edit farm, [(0, 0), (500, 0)])
  farm.fill(Area.around(at(165, 0), at(165, 0)), each(:stream, :rock))
  expect strainers_of(farm) == [Point { x: 1675, y: 0 }, Point { x: 3337, y: 0 }]
}

test "rock can take one more strainer, so that no strain is too long" {
  var farm = with_strains()
  draw_path(edit farm, [(0, 0), (400, 0)])
  farm.fill(Area.around(at(200, 0), at(200, 0)), :rock)
  expect strainers_of(farm) == [Point { x: 1974, y: 0 }, Point { x: 2987, y: 0 }]
}

test "no line post shares a strainer's spot, where the edge of rock rounds to it" {
  var farm = with_strains()
  farm.draw_fence(joining(at(0, 0), Point { x: 2048, y: 2048 }), false, 1)
  farm.fill(Area.around(at(105, 105), at(110, 110)), :rock)
  (run, spot) = (Plan.of(farm).runs[0], Point { x: 1024, y: 1024 })
  expect run.strainers.keys() == [spot] and not run.line_posts.has(spot)
  expect run.line_posts.size == 69 and run.long_gaps.map(gap => gap.from) == [spot]
}

test "where the edges of two rocks round to one spot, it has one strainer" {
  var terrain = Terrain.new()
  terrain.fill(Area.around(at(25, 25), at(50, 50)), :rock)
  terrain.fill(Area.around(at(55, 55), at(80, 80)), :rock)
  line = joining(Point { x: 1, y: 0 }, Point { x: 1001, y: 1000 })
  run = lay_out(terrain, line, Kind { name: "A", strain_metres: 20 })
  expect run.strainers.map(post => Int(post.x)) == [113, 225, 525, 825, 913]
  expect not run.line_posts.any(post => run.strainers.has(post))
}

test "where rock and streams leave slivers of grass, no spot has two posts" (seed: u64) {
  var rng = random.new(seed), terrain = Terrain.new()
  for square in 0..100 {
    centre = at(square % 10 * 5, square / 10 * 5)
    terrain.fill(Area.around(centre, centre), Ground.all[rng.below(3)])
  }

  for _ in 0..20 {
    // The line passes close to the corner between four squares, in the middle of the patch.
    from = Point { x: rng.below(448), y: rng.below(448) }
    to = Point { x: 449 - from.x + rng.between(-1, 1), y: 449 - from.y + rng.between(-1, 1) }
    line = Line.between(from, to) else continue
    strain_metres = if rng.chance(0.5) { 20 } else { none }
    run = lay_out(terrain, line, Kind { name: "A", gap_limit: rng.between(5, 60), strain_metres })
    stops = stops_of(run, run.line_posts + run.strainers.keys())
    expect Set.of(stops).size == stops.size
    expect run.long_gaps.all(gap => stops.has(gap.from) and stops.has(gap.to))
  }
}
