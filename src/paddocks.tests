import random
import ./fences { GatewayInTheWay, Form }
import ./helpers { at, box, fenced }
import ./lines { vector }

fn paddocks_of(farm: Farm) -> List<Paddock> { find(farm, Regions.of(farm.fences)) }

fn two_paddocks() -> Farm { fenced([box(0, 0, 100, 50), [(40, 0), (40, 50)]]) }

test "an opening leaves both of its paddocks open, until it has a gate" {
  var farm = two_paddocks()
  farm.add_gateway(joining(at(40, 0), at(40, 50)), at(40, 20), :opening, each(true, false))
  expect paddocks_of(farm).map(paddock => paddock.is_enclosed) == [false, false]
  farm.add_gateway(joining(at(40, 18), at(40, 22)), at(40, 20), :gate, false)
  expect paddocks_of(farm).map(paddock => paddock.is_enclosed) == [true, true]
}

test "an opening into a pen leaves the paddock around it open" {
  var farm = fenced([box(0, 0, 100, 100), box(40, 40, 60, 60)])
  farm.add_gateway(joining(at(40, 40), at(60, 40)), at(50, 40), :opening, false)
  expect paddocks_of(farm).map(paddock => paddock.is_enclosed) == [false, false]
}

fn water(farm: Farm) -> List<Water> { paddocks_of(farm).map(paddock => paddock.water) }

test "a paddock has water only if it's inside" {
  var farm = two_paddocks()
  farm.add_trough(at(101, 20))
  farm.add_stream(at(0, 55), at(100, 55))
  expect water(farm) == [:dry, :dry]
  farm.add_stream(at(70, 55), at(70, 45))
  expect water(farm) == [:dry, :stream]
  farm.add_trough(at(41, 20))
  expect water(farm) == [:dry, :trough]
}

test "a trough in a fence waters both sides" {
  var farm = two_paddocks()
  farm.add_trough(at(40, 20))
  expect water(farm) == [:trough, :trough]
}

// The model is a board of squares with walls between them, over which stock wander. Its outermost
// squares are open country.
const board_size = 6
const square_metres = 20

type Square = (Int, Int)

fn centre_of(square: Square) -> Point {
  at(square.0 * square_metres + 10, square.1 * square_metres + 10)
}

// The walls on the north and west sides of each square.
type Board { north: Map<Square, Form> = Map(), west: Map<Square, Form> = Map() }

fn Board.sides(self, square: Square) -> List<(Square, Form?)> {
  (x, y) = square
  [
    ((x, y - 1), @north.get((x, y))),
    ((x, y + 1), @north.get((x, y + 1))),
    ((x - 1, y), @west.get((x, y))),
    ((x + 1, y), @west.get((x + 1, y))),
  ]
}

// The squares that stock can reach without passing a wall of any kind, or none if they get out.
fn Board.range_from(self, start: Square) -> List<Square>? {
  var reached: List<Square> = [start], done = 0
  while done < reached.size {
    (x, y) = reached[done]
    if not (0 < x < board_size - 1 and 0 < y < board_size - 1) { return none }
    for (next, wall) in @sides((x, y)) {
      if wall is none { reached.push_unique(next) }
    }

    done += 1
  }

  reached
}

fn random_wall(edit farm: Farm, from: Square, to: Square, edit rng: random.Rng) -> Form? {
  form: Form = match rng.below(16) {
    0..=3 => return none
    4 => :opening
    5 => :gate
    else => :wire
  }

  wall = joining(
    at(from.0 * square_metres, from.1 * square_metres),
    at(to.0 * square_metres, to.1 * square_metres),
  )

  farm.draw_fence(wall, rng.below(2) == 0, 1)
  if form is :wire { return form }
  piece = farm.fences.pieces.keys().first_where(line => line.runs_over(wall.middle()))
  farm.add_gateway(piece else panic("it was just drawn"), wall.middle(), form, false)
  form
}

test "paddocks agree with where stock can wander on a board" (seed: u64) {
  var rng = random.new(seed), farm = Farm.new(), board = Board {}
  for line in 1..board_size {
    for step in 1..board_size - 1 {
      if random_wall(edit farm, (step, line), (step + 1, line), edit rng) is some(form) {
        board.north[(step, line)] = form
      }

      if random_wall(edit farm, (line, step), (line, step + 1), edit rng) is some(form) {
        board.west[(line, step)] = form
      }
    }
  }

  troughs = List.filled_by(3, _ => (rng.below(board_size), rng.below(board_size)))
  ponds = List.filled_by(3, _ => (rng.below(board_size), rng.below(board_size)))
  for square in troughs { farm.add_trough(centre_of(square)) }
  for square in ponds { farm.add_stream(centre_of(square), centre_of(square)) }

  regions = Regions.of(farm.fences)
  paddocks = find(farm, regions)
  for x in 0..board_size {
    for y in 0..board_size {
      found = regions.region_at(centre_of((x, y)))
      range = board.range_from((x, y)) else {
        expect found is none
        continue
      }

      paddock = paddocks[found else panic("no paddock was found at {x}, {y}")]
      has_opening = range.any(square => board.sides(square).any(((_, wall)) => wall == :opening))
      expect paddock.square_metres == range.size * square_metres * square_metres
      expect paddock.is_enclosed == not has_opening
      expect paddock.openings.is_empty() == not has_opening
      expect paddock.water
        == if range.any(square => troughs.has(square)) {
          :trough
        } else if range.any(square => ponds.has(square)) {
          :stream
        } else {
          :dry
        }
    }
  }
}

// Three-cornered pens of all sizes, which overlap, nest or stand alone, with a few openings.
fn slanting_pens(edit rng: random.Rng) -> Farm {
  var farm = fenced([[(0, 3), (200, 0), (197, 200), (2, 195), (0, 3)]])
  for _ in 0..rng.between(1, 6) {
    size = rng.between(10, 10 + rng.below(150))
    (left, top) = (rng.below(200 - size), rng.below(200 - size))
    corners = List.filled_by(3, _ => at(left + rng.below(size), top + rng.below(size)))
    for i in 0..3 {
      farm.draw_fence(Line.between(corners[i], corners[(i + 1) % 3]) else continue, false, 1)
    }
  }

  for _ in 0..rng.below(4) {
    line = rng.choice(farm.fences.pieces.keys()) else panic("there's a boundary")
    form: Form = if rng.chance(0.7) { :opening } else { :gate }
    farm.add_gateway(line, line.middle(), form, false) catch GatewayInTheWay(_) {}
  }

  farm
}

// You're in a paddock if a walk due north crosses its fences an odd number of times.
fn is_inside(paddock: Paddock, point: Point) -> Bool {
  crossings = paddock.rings.sum(ring => {
    sides = List.filled_by(ring.size, i => (ring[i], ring[(i + 1) % ring.size]))
    sides.count(((p, q)) => {
      (west, east) = if p.x < q.x { (p, q) } else { (q, p) }
      west.x <= point.x < east.x and vector(west, east).cross(vector(west, point)) > 0
    })
  })

  crossings % 2 == 1
}

test "among slanting pens, stock can't walk out of a paddock that's called enclosed" (seed: u64) {
  var rng = random.new(seed)
  farm = slanting_pens(edit rng)
  (pieces, regions) = (farm.fences.pieces, Regions.of(farm.fences))
  paddocks = find(farm, regions)

  // Each walk passes through the middle of a piece, or ends just short of it.
  for line, _ in pieces {
    for _ in 0..4 {
      (middle, x, y) = (line.middle(), rng.between(-30, 30), rng.between(-30, 30))
      from = Point { x: max(middle.x + 3 * x, 0), y: max(middle.y + 3 * y, 0) }
      onward = if rng.chance(0.7) { -1 } else { 1 }
      to = Point { x: max(middle.x + onward * x, 0), y: max(middle.y + onward * y, 0) }
      walk = Line.between(from, to) else continue
      if pieces.any(
        (other, _) => [from, to].any(end => other.runs_over(end) or other.ends_at(end))
      ) {
        continue
      }

      here = paddocks.find_where(paddock => is_inside(paddock, from))
      expect regions.region_at(from) == here and paddocks.count(each => is_inside(each, from)) <= 1
      paddock = paddocks[here else continue]
      met = pieces.filter((other, _) => other.clashes(walk))
      if paddock.is_enclosed and met.all((_, piece) => piece.planned is :opening) {
        expect is_inside(paddock, to) and met.all((other, _) => other.crossing(walk) is none)
      }
    }
  }
}
