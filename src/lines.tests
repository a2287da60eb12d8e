import ./helpers { at }

// Every line between two points of a small square.
fn small_lines() -> List<Line> {
  points = small_points()
  points.flat_map(p => points.filter_map(q => if p.y <= q.y { Line.between(p, q) } else { none }))
}

fn small_points() -> List<Point> { List.filled_by(25, i => Point { x: i % 5, y: i / 5 }) }

test "a line is the same from either end" (p: Point, q: Point) {
  expect Line.between(p, q) == Line.between(q, p)
}

test "a length is rounded up" {
  expect joining(at(0, 0), at(30, 40)).length() == 500
  expect joining(at(0, 0), at(10, 10)).length() == 142
  expect joining(at(0, 0), at(10_000, 10_000)).length() == 141_422
}

test "a line runs over just the points that its spots round to" {
  for line in small_lines() {
    // 48 steps land on every edge and corner of a square that the line meets, and between them.
    spots = List.filled_by(49, step => line.fraction(step, 48))
    for point in small_points() {
      expect line.runs_over(point) == (spots.has(point) and not line.ends_at(point))
    }
  }
}

test "both lines run over the place where they cross" (first: Line, second: Line) {
  point = first.crossing(second) else return
  expect second.crossing(first) == point
  expect [first, second].all(line => line.runs_over(point) or line.ends_at(point))
}

test "lines clash unless they meet end to end" {
  line = joining(at(0, 10), at(20, 10))
  expect line.clashes(joining(at(10, 0), at(10, 20)))
  expect line.clashes(joining(at(10, 0), at(10, 10)))
  expect line.clashes(joining(at(0, 10), at(5, 10)))
  expect not line.clashes(joining(at(20, 10), at(30, 10)))
  expect not line.clashes(joining(at(20, 10), at(0, 11)))
}

test "the nearest point stays between the ends" {
  line = joining(at(10, 10), at(40, 50))
  expect line.nearest_point(at(0, 0)) == at(10, 10)
  expect line.nearest_point(at(29, 27)) == at(25, 30)
  expect line.nearest_point(at(99, 99)) == at(40, 50)
}
