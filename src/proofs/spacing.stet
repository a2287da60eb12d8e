part of spacing

spec fn are_all_alike(posts: [Int]) -> Bool {
  opaque
  every i in 1..posts.size {
    every j in 1..posts.size { are_alike(posts, i, j) }
  }
}

proof fn divided_gaps_are_alike(posts: [Int], from: Int, end: Int, limit: GapLimit) {
  require from < end and is_divided(posts, from, end, limit)

  claim are_all_alike(posts)

  gaps = (end - from).ceil_div(limit)
  prove every i in 1..posts.size { 0 <= posts[i] - posts[i - 1] - (end - from) / gaps <= 1 } by {
    step_is_rounded_share(end - from, gaps, i)
  }
}

proof fn step_is_rounded_share(length: Int, gaps: Int, step: Int) {
  require length > 0 and gaps > 0 and step > 0

  claim 0 <= length * step / gaps - length * (step - 1) / gaps - length / gaps <= 1
}

proof fn clear_marks_are_firm(terrain: Terrain, line: Line, limit: GapLimit, posts: [Int]) {
  require is_clear(terrain, line, limit) and is_divided(posts, 0, line.length(), limit)

  claim every mark in posts {
    if 0 < mark < line.length() { is_firm(terrain, line, mark) }
  }
}

// Two evenly spaced stretches may be joined at an edge.
proof fn stretches_join(terrain: Terrain, line: Line, posts: [Int], next: [Int]) {
  require posts.size >= 1 and next.size >= 2 and next[0] == posts[posts.size - 1]
  require is_even_between_edges(terrain, line, posts) and are_all_alike(next)
  require posts.size == 1 or is_end_or_edge(terrain, line, next[0])

  claim is_even_between_edges(terrain, line, posts + next[1..])

  (all, last) = (posts + next[1..], posts.size - 1)
  prove every j in 1..all.size {
    every i in 1..j {
      are_alike(all, i, j) or any k in i..j { is_end_or_edge(terrain, line, all[k]) }
    }
  } by {
    if j <= last {
      prove are_alike(all, i, j) == are_alike(posts, i, j)
    } else if i <= last {
      prove is_end_or_edge(terrain, line, all[last])
    } else {
      prove are_alike(next, i - last, j - last)
    }
  }
}
