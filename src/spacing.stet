// Spaces the ordinary posts along one piece of fence. A mark is a post's distance from the end a.
part proofs/spacing

import ./geometry { metre }
import ./lines { Line }
import ./terrain { Terrain }

// The longest gap that the farmer wants between two posts.
pub type GapLimit = Int where metre / 2 <= it <= 100 * metre

pub fn is_firm(terrain: Terrain, line: Line, mark: Int) -> Bool {
  terrain.at(line.point_at(mark)) is :grass
}

// Returns the marks of all the posts, including those at the ends. They're evenly spaced, unless
// that would put one on rock or in a stream. Then there's a post on its edge, and they're evenly
// spaced on either side.
pub fn marks(terrain: Terrain, line: Line, limit: GapLimit) -> List<Int> {
  claim result.size >= 2 and result[0] == 0 and result[result.size - 1] == line.length()
  claim every i in 1..result.size { result[i - 1] < result[i] }
  claim every i in 1..result.size - 1 { is_firm(terrain, line, result[i]) }

  // A gap is too long only if there's nowhere in it for a post.
  claim every i in 1..result.size {
    if result[i] - result[i - 1] > limit { is_blocked(terrain, line, result[i - 1], result[i]) }
  }

  claim is_even_between_edges(terrain, line, result)

  // Unless the ground is in the way, the gaps are the fewest that the limit allows.
  claim if is_clear(terrain, line, limit) { is_divided(result, 0, line.length(), limit) }

  var posts: List<Int> = [0]
  while posts[posts.size - 1] < line.length() {
    invariant every i in 1..posts.size { is_good_gap(terrain, line, limit, posts[i - 1], posts[i]) }
    invariant posts.size == 1 or is_end_or_edge(terrain, line, posts[posts.size - 1])
    invariant if is_clear(terrain, line, limit) {
      posts == [0] or is_divided(posts, 0, line.length(), limit)
    }

    next = next_marks(terrain, line, limit, posts[posts.size - 1])
    proof stretches_join(terrain, line, posts, next)
    posts.extend(next[1..])
  }

  posts
}

spec fn is_blocked(terrain: Terrain, line: Line, from: Int, to: Int) -> Bool {
  every mark in from + 1..to { not is_firm(terrain, line, mark) }
}

// The mark is at an end of the line, or there's rock or a stream right beside it.
spec fn is_end_or_edge(terrain: Terrain, line: Line, mark: Int) -> Bool {
  mark <= 0
    or mark >= line.length()
    or not is_firm(terrain, line, mark - 1)
    or not is_firm(terrain, line, mark + 1)
}

// Two gaps differ by no more than 0.1 m, unless there's a post on an edge between them.
spec fn is_even_between_edges(terrain: Terrain, line: Line, posts: [Int]) -> Bool {
  opaque
  every j in 1..posts.size {
    every i in 1..j {
      are_alike(posts, i, j) or any k in i..j { is_end_or_edge(terrain, line, posts[k]) }
    }
  }
}

spec fn are_alike(posts: [Int], i: Int, j: Int) -> Bool {
  not (0 < i < posts.size and 0 < j < posts.size)
    or -1 <= (posts[i] - posts[i - 1]) - (posts[j] - posts[j - 1]) <= 1
}

// The posts divide the stretch into as few equal gaps as the limit allows, rounding down.
spec fn is_divided(posts: [Int], from: Int, end: Int, limit: GapLimit) -> Bool {
  opaque
  gaps = (end - from).ceil_div(limit)
  gaps > 0
    and posts.size == gaps + 1
    and every step, mark in posts { mark == from + (end - from) * step / gaps }
}

// Dividing the whole line like that would put no post on rock or in a stream.
spec fn is_clear(terrain: Terrain, line: Line, limit: GapLimit) -> Bool {
  opaque
  gaps = line.length().ceil_div(limit)
  every step in 1..gaps { is_firm(terrain, line, line.length() * step / gaps) }
}

spec fn is_good_gap(terrain: Terrain, line: Line, limit: Int, from: Int, to: Int) -> Bool {
  0 <= from < to <= line.length()
    and (to == line.length() or is_firm(terrain, line, to))
    and (to - from <= limit or is_blocked(terrain, line, from, to))
}

// Returns `from` and the next few marks. It aims for the end of the line, and pulls back to the
// edge of whatever a post would land on, until none does.
fn next_marks(terrain: Terrain, line: Line, limit: GapLimit, from: Int) -> List<Int> {
  require 0 <= from < line.length()

  claim result.size >= 2 and result[0] == from
  claim every i in 1..result.size { is_good_gap(terrain, line, limit, result[i - 1], result[i]) }

  claim is_end_or_edge(terrain, line, result[result.size - 1]) and are_all_alike(result)
  claim if from == 0 and is_clear(terrain, line, limit) {
    is_divided(result, 0, line.length(), limit)
  }

  var end = line.length()
  loop {
    invariant is_end_or_edge(terrain, line, end)
    invariant if from == 0 and is_clear(terrain, line, limit) { end == line.length() }
    invariant from < end <= line.length() and (end == line.length() or is_firm(terrain, line, end))

    even = even_marks(from, end, limit)
    prove if from == 0 and is_clear(terrain, line, limit) {
      every mark in even {
        if from < mark < end { is_firm(terrain, line, mark) }
      }
    }

    blocked = even.first_where(mark => from < mark < end and not is_firm(terrain, line, mark))
      else return even

    var near_edge = blocked, far_edge = blocked
    while near_edge > from and not is_firm(terrain, line, near_edge) {
      invariant from <= near_edge <= blocked and is_blocked(terrain, line, near_edge, blocked + 1)

      near_edge -= 1
    }

    while far_edge < end and not is_firm(terrain, line, far_edge) {
      invariant blocked <= far_edge <= end and is_blocked(terrain, line, blocked - 1, far_edge)

      far_edge += 1
    }

    if near_edge == from or far_edge - from <= limit { return [from, far_edge] }
    end = near_edge
  }
}

// Divides a stretch into as few equal gaps as the limit allows.
fn even_marks(from: Int, end: Int, limit: GapLimit) -> List<Int> {
  require 0 <= from < end

  claim result.size >= 2 and result[0] == from and result[result.size - 1] == end
  claim every i in 1..result.size {
    from <= result[i - 1] < result[i] <= end and result[i] - result[i - 1] <= limit
  }

  claim is_divided(result, from, end, limit) and are_all_alike(result)

  gaps = (end - from).ceil_div(limit)
  even = List.filled_by(gaps + 1, step => from + (end - from) * step / gaps)
  proof divided_gaps_are_alike(even, from, end, limit)
  even
}
