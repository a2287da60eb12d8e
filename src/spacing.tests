import ./geometry { Area }
import ./helpers { at }
import ./lines { joining }

// The marks along a fence that runs east for this many metres, with a limit of 6 m, over rock in
// the squares that are centred at these distances.
fn marks_over(length: Int, rocks: [Int]) -> List<Int> {
  var terrain = Terrain.new()
  for east in rocks { terrain.fill(Area.around(at(east, 0), at(east, 0)), :rock) }
  marks(terrain, Stretch.whole(joining(at(0, 0), at(length, 0))), 60)
}

test "on grass, the posts are as few as will do, and evenly spaced" (line: Line, limit: GapLimit) {
  posts = marks(Terrain.new(), Stretch.whole(line), limit)
  gaps = List.filled_by(posts.size - 1, i => posts[i + 1] - posts[i])
  expect gaps.all(gap => gap <= limit and (gap * gaps.size - line.length()).abs() < gaps.size)
  expect (gaps.size - 1) * limit < line.length()
}

test "a gap may be exactly the limit" {
  expect marks_over(6, []) == [0, 60]
  expect marks_over(7, []) == [0, 35, 70]
}

test "rock that the posts miss changes nothing" {
  expect marks_over(30, [15]) == [0, 60, 120, 180, 240, 300]
}

test "posts go on the edges of rock, and are spaced evenly on each side" {
  expect marks_over(40, [20]) == [0, 57, 114, 171, 228, 285, 342, 400]
  expect marks_over(40, [15, 20]) == [0, 41, 82, 124, 225, 283, 341, 400]
}

test "no post is wasted on an edge that's within reach of the other edge" {
  var terrain = Terrain.new()
  terrain.fill(Area.around(at(5, 0), at(5, 0)), :stream)
  expect marks(terrain, Stretch.whole(joining(at(2, 0), at(12, 0))), 60) == [0, 55, 100]
}

test "part of a line is spaced by itself, with its marks still measured from the line's end" {
  var terrain = Terrain.new()
  stretch = Stretch { line: joining(at(0, 0), at(100, 0)), from: 500, to: 900 }
  expect marks(terrain, stretch, 100) == [500, 600, 700, 800, 900]
  terrain.fill(Area.around(at(70, 0), at(70, 0)), :rock)
  expect marks(terrain, stretch, 100) == [500, 587, 674, 749, 824, 900]
}
