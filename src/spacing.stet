// Spaces the ordinary posts along one piece of fence. A mark is a post's distance from the end a.
import ./geometry { metre }
import ./lines { Line }
import ./terrain { Terrain }

// The longest gap that the farmer wants between two posts.
pub type GapLimit = Int where metre / 2 <= it <= 100 * metre

pub fn is_firm(terrain: Terrain, line: Line, mark: Int) -> Bool {
  terrain.at(line.point_at(mark)) is :grass
}

// Returns the marks of all the posts, including those at the ends. They're evenly spaced, unless
// that would put one on rock or in a stream. Then there's a post on its edge, and they're evenly
// spaced on either side.
pub fn marks(terrain: Terrain, line: Line, limit: GapLimit) -> List<Int> {
  claim result.size >= 2 and result[0] == 0 and result[result.size - 1] == line.length()
  claim every i in 1..result.size { result[i - 1] < result[i] }
  claim every i in 1..result.size - 1 { is_firm(terrain, line, result[i]) }

  // A gap is too long only if there's nowhere in it for a post.
  claim every i in 1..result.size {
    if result[i] - result[i - 1] > limit { is_blocked(terrain, line, result[i - 1], result[i]) }
  }

  var posts: List<Int> = [0]
  while posts[posts.size - 1] < line.length() {
    invariant every i in 1..posts.size { is_good_gap(terrain, line, limit, posts[i - 1], posts[i]) }

    posts.extend(next_marks(terrain, line, limit, posts[posts.size - 1])[1..])
  }

  posts
}

spec fn is_blocked(terrain: Terrain, line: Line, from: Int, to: Int) -> Bool {
  every mark in from + 1..to { not is_firm(terrain, line, mark) }
}

spec fn is_good_gap(terrain: Terrain, line: Line, limit: Int, from: Int, to: Int) -> Bool {
  0 <= from < to <= line.length()
    and (to == line.length() or is_firm(terrain, line, to))
    and (to - from <= limit or is_blocked(terrain, line, from, to))
}

// Returns `from` and the next few marks. It aims for the end of the line, and pulls back to the
// edge of whatever a post would land on, until none does.
fn next_marks(terrain: Terrain, line: Line, limit: GapLimit, from: Int) -> List<Int> {
  require 0 <= from < line.length()

  claim result.size >= 2 and result[0] == from
  claim every i in 1..result.size { is_good_gap(terrain, line, limit, result[i - 1], result[i]) }

  var end = line.length()
  loop {
    invariant from < end <= line.length() and (end == line.length() or is_firm(terrain, line, end))

    even = even_marks(from, end, limit)
    blocked = even.first_where(mark => from < mark < end and not is_firm(terrain, line, mark))
      else return even

    var near_edge = blocked, far_edge = blocked
    while near_edge > from and not is_firm(terrain, line, near_edge) {
      invariant from <= near_edge <= blocked and is_blocked(terrain, line, near_edge, blocked + 1)

      near_edge -= 1
    }

    while far_edge < end and not is_firm(terrain, line, far_edge) {
      invariant blocked <= far_edge <= end and is_blocked(terrain, line, blocked - 1, far_edge)

      far_edge += 1
    }

    if near_edge == from or far_edge - from <= limit { return [from, far_edge] }
    end = near_edge
  }
}

// Divides a stretch into as few equal gaps as the limit allows.
fn even_marks(from: Int, end: Int, limit: GapLimit) -> List<Int> {
  require 0 <= from < end

  claim result.size >= 2 and result[0] == from and result[result.size - 1] == end
  claim every i in 1..result.size {
    from <= result[i - 1] < result[i] <= end and result[i] - result[i - 1] <= limit
  }

  gaps = (end - from).ceil_div(limit)
  List.filled_by(gaps + 1, step => from + (end - from) * step / gaps)
}
