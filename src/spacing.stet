// Spaces posts evenly along one piece of fence: first its strainers, and then the line posts within
// each strain. A mark is a post's distance from the end a.
part proofs/spacing

import ./geometry { metre }
import ./lines { Line }
import ./terrain { Terrain }

// The longest gap that the farmer wants between two posts.
pub type GapLimit = Int where metre / 2 <= it <= 100 * metre

// The longest distance between two marks, whether they're for line posts or for strainers.
type Limit = Int where it > 0

// The part of a line that's between two marks.
pub data Stretch { line: Line, from: Size, to: Size } where from < to <= line.length()

pub fn Stretch.whole(line: Line) -> Stretch { Stretch { line, from: 0, to: line.length() } }

pub fn is_firm(terrain: Terrain, line: Line, mark: Int) -> Bool {
  terrain.at(line.point_at(mark)) is :grass
}

// Returns the marks of all the posts, including those at the ends. They're evenly spaced, unless
// that would put one on rock or in a stream. Then there's a post on its edge, and they're evenly
// spaced on either side.
pub fn marks(terrain: Terrain, stretch: Stretch, limit: Limit) -> List<Int> {
  claim result.size >= 2 and result[0] == stretch.from and result[result.size - 1] == stretch.to
  claim every i in 1..result.size { stretch.from <= result[i - 1] < result[i] <= stretch.to }
  claim every i in 1..result.size - 1 { is_firm(terrain, stretch.line, result[i]) }

  // A gap is too long only if there's nowhere in it for a post.
  claim every i in 1..result.size {
    if result[i] - result[i - 1] > limit {
      is_blocked(terrain, stretch.line, result[i - 1], result[i])
    }
  }

  claim is_even_between_edges(terrain, stretch, result)

  // Unless the ground is in the way, the gaps are the fewest that the limit allows.
  claim if is_clear(terrain, stretch, limit) { is_divided(result, stretch.from, stretch.to, limit) }

  // `lay_out`'s proof needs this step for a kind that has no longest strain.
  claim if stretch.to - stretch.from <= limit { result == [stretch.from, stretch.to] }

  var posts: List<Int> = [stretch.from]
  while posts[posts.size - 1] < stretch.to {
    invariant every i in 1..posts.size {
      is_good_gap(terrain, stretch, limit, posts[i - 1], posts[i])
    }

    invariant posts.size == 1 or is_end_or_edge(terrain, stretch, posts[posts.size - 1])
    invariant if is_clear(terrain, stretch, limit) {
      posts == [stretch.from] or is_divided(posts, stretch.from, stretch.to, limit)
    }

    next = next_marks(terrain, stretch, limit, posts[posts.size - 1])
    proof stretches_join(terrain, stretch, posts, next)
    posts.extend(next[1..])
  }

  posts
}

// Returns the marks of all the posts along a line, given those at the ends of its strains. Each
// strain is spaced by itself.
pub fn marks_within(terrain: Terrain, line: Line, ends: [Int], limit: Limit) -> List<Int> {
  proved require ends.size >= 2 and ends[0] == 0 and ends[ends.size - 1] == line.length()
  proved require every i in 1..ends.size { 0 <= ends[i - 1] < ends[i] <= line.length() }
  proved require every i in 1..ends.size - 1 { is_firm(terrain, line, ends[i]) }

  claim result.size >= 2 and result[0] == 0 and result[result.size - 1] == line.length()
  claim every i in 1..result.size {
    is_good_gap(terrain, Stretch.whole(line), limit, result[i - 1], result[i])
  }

  // It has the marks of each strain, and no others.
  claim every i in 1..ends.size {
    every mark in marks(terrain, Stretch { line, from: ends[i - 1], to: ends[i] }, limit) {
      result.has(mark)
    }
  }

  claim every mark in result {
    any i in 1..ends.size {
      marks(terrain, Stretch { line, from: ends[i - 1], to: ends[i] }, limit).has(mark)
    }
  }

  // `lay_out`'s proof needs this step for a kind that has no longest strain.
  claim if ends.size == 2 { result == marks(terrain, Stretch.whole(line), limit) }

  var posts: List<Int> = [0]
  for i in 1..ends.size {
    invariant posts.size >= i and posts[0] == 0 and posts[posts.size - 1] == ends[i - 1]
    invariant every j in 1..posts.size {
      is_good_gap(terrain, Stretch.whole(line), limit, posts[j - 1], posts[j])
    }

    invariant every j in 1..i {
      every mark in marks(terrain, Stretch { line, from: ends[j - 1], to: ends[j] }, limit) {
        posts.has(mark)
      }
    }

    invariant if i == 1 {
      posts == [0]
    } else {
      every mark in posts {
        any j in 1..i {
          marks(terrain, Stretch { line, from: ends[j - 1], to: ends[j] }, limit).has(mark)
        }
      }
    }

    posts.extend(marks(terrain, Stretch { line, from: ends[i - 1], to: ends[i] }, limit)[1..])
  }

  posts
}

spec fn is_blocked(terrain: Terrain, line: Line, from: Int, to: Int) -> Bool {
  every mark in from + 1..to { not is_firm(terrain, line, mark) }
}

// The mark is at an end of the stretch, or there's rock or a stream right beside it.
spec fn is_end_or_edge(terrain: Terrain, stretch: Stretch, mark: Int) -> Bool {
  mark <= stretch.from
    or mark >= stretch.to
    or not is_firm(terrain, stretch.line, mark - 1)
    or not is_firm(terrain, stretch.line, mark + 1)
}

// Two gaps differ by no more than 0.1 m, unless there's a post on an edge between them.
spec fn is_even_between_edges(terrain: Terrain, stretch: Stretch, posts: [Int]) -> Bool {
  opaque
  every j in 1..posts.size {
    every i in 1..j {
      are_alike(posts, i, j) or any k in i..j { is_end_or_edge(terrain, stretch, posts[k]) }
    }
  }
}

spec fn are_alike(posts: [Int], i: Int, j: Int) -> Bool {
  not (0 < i < posts.size and 0 < j < posts.size)
    or -1 <= (posts[i] - posts[i - 1]) - (posts[j] - posts[j - 1]) <= 1
}

// The posts divide the stretch into as few equal gaps as the limit allows, rounding down.
spec fn is_divided(posts: [Int], from: Int, end: Int, limit: Limit) -> Bool {
  opaque
  gaps = (end - from).ceil_div(limit)
  gaps > 0
    and posts.size == gaps + 1
    and every step, mark in posts { mark == from + (end - from) * step / gaps }
}

// Dividing the whole stretch like that would put no post on rock or in a stream.
spec fn is_clear(terrain: Terrain, stretch: Stretch, limit: Limit) -> Bool {
  opaque
  length = stretch.to - stretch.from
  gaps = length.ceil_div(limit)
  every step in 1..gaps {
    is_firm(terrain, stretch.line, stretch.from + length * step / gaps)
  }
}

spec fn is_good_gap(terrain: Terrain, stretch: Stretch, limit: Int, from: Int, to: Int) -> Bool {
  stretch.from <= from < to <= stretch.to
    and (to == stretch.to or is_firm(terrain, stretch.line, to))
    and (to - from <= limit or is_blocked(terrain, stretch.line, from, to))
}

// Returns `from` and the next few marks. It aims for the end of the stretch, and pulls back to the
// edge of whatever a post would land on, until none does.
fn next_marks(terrain: Terrain, stretch: Stretch, limit: Limit, from: Int) -> List<Int> {
  require stretch.from <= from < stretch.to

  claim result.size >= 2 and result[0] == from
  claim every i in 1..result.size {
    is_good_gap(terrain, stretch, limit, result[i - 1], result[i])
  }

  claim is_end_or_edge(terrain, stretch, result[result.size - 1]) and are_all_alike(result)
  claim if from == stretch.from and is_clear(terrain, stretch, limit) {
    is_divided(result, stretch.from, stretch.to, limit)
  }

  var end = stretch.to
  loop {
    invariant is_end_or_edge(terrain, stretch, end)
    invariant if from == stretch.from and is_clear(terrain, stretch, limit) { end == stretch.to }
    invariant from < end <= stretch.to
      and (end == stretch.to or is_firm(terrain, stretch.line, end))

    even = even_marks(from, end, limit)
    prove if from == stretch.from and is_clear(terrain, stretch, limit) {
      every mark in even {
        if from < mark < end { is_firm(terrain, stretch.line, mark) }
      }
    }

    blocked = even.first_where(
      mark => from < mark < end and not is_firm(terrain, stretch.line, mark)
    ) else return even

    var near_edge = blocked, far_edge = blocked
    while near_edge > from and not is_firm(terrain, stretch.line, near_edge) {
      invariant from <= near_edge <= blocked
        and is_blocked(terrain, stretch.line, near_edge, blocked + 1)

      near_edge -= 1
    }

    while far_edge < end and not is_firm(terrain, stretch.line, far_edge) {
      invariant blocked <= far_edge <= end
        and is_blocked(terrain, stretch.line, blocked - 1, far_edge)

      far_edge += 1
    }

    if near_edge == from or far_edge - from <= limit { return [from, far_edge] }
    end = near_edge
  }
}

// Divides a stretch into as few equal gaps as the limit allows.
fn even_marks(from: Int, end: Int, limit: Limit) -> List<Int> {
  require 0 <= from < end

  claim result.size >= 2 and result[0] == from and result[result.size - 1] == end
  claim every i in 1..result.size {
    from <= result[i - 1] < result[i] <= end and result[i] - result[i - 1] <= limit
  }

  claim is_divided(result, from, end, limit) and are_all_alike(result)

  gaps = (end - from).ceil_div(limit)
  even = List.filled_by(gaps + 1, step => from + (end - from) * step / gaps)
  proof divided_gaps_are_alike(even, from, end, limit)
  even
}
