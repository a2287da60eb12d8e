part of spacing

spec fn are_all_alike(posts: [Int]) -> Bool {
  opaque
  every i in 1..posts.size {
    every j in 1..posts.size { are_alike(posts, i, j) }
  }
}

proof fn divided_gaps_are_alike(posts: [Int], from: Int, end: Int, limit: Limit) {
  require from < end and is_divided(posts, from, end, limit)

  claim are_all_alike(posts)

  gaps = (end - from).ceil_div(limit)
  prove every i in 1..posts.size { 0 <= posts[i] - posts[i - 1] - (end - from) / gaps <= 1 }
}

// Two evenly spaced stretches may be joined at an edge.
proof fn stretches_join(terrain: Terrain, stretch: Stretch, posts: [Int], next: [Int]) {
  require posts.size >= 1 and next.size >= 2 and next[0] == posts[posts.size - 1]
  require is_even_between_edges(terrain, stretch, posts) and are_all_alike(next)
  require posts.size == 1 or is_end_or_edge(terrain, stretch, next[0])

  claim is_even_between_edges(terrain, stretch, posts + next[1..])
}
