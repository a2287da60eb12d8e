part of lines

// (x, y) is within 1, each way, of a step of this size along (dx, dy).
proof fn rounded_step_is_short(dx: Int, dy: Int, length: Int, step: Int, x: Int, y: Int) {
  require length > 0 and step >= 0 and dx * dx + dy * dy <= length * length
  require -length <= x * length - dx * step <= length
  require -length <= y * length - dy * step <= length

  claim 4 * (x * x + y * y) <= (2 * step + 3) * (2 * step + 3)

  (ex, ey) = (x * length - dx * step, y * length - dy * step)
  area = length * length
  squares_keep_order(ex, length)
  squares_keep_order(ey, length)
  error_along_is_small(dx, dy, ex, ey, length)
  along = dx * ex + dy * ey
  prove (x * x + y * y) * area
    == (dx * dx + dy * dy) * (step * step) + 2 * along * step + ex * ex + ey * ey
  scaling_keeps_order(dx * dx + dy * dy, area, step * step)
  scaling_keeps_order(2 * along, 3 * area, step)
  prove (x * x + y * y) * area <= (step * step + 3 * step + 2) * area
  scaling_keeps_order(x * x + y * y, step * step + 3 * step + 2, area)
}

proof fn error_along_is_small(dx: Int, dy: Int, ex: Int, ey: Int, length: Int) {
  require dx * dx + dy * dy <= length * length and ex * ex + ey * ey <= 2 * length * length

  claim 2 * (dx * ex + dy * ey) <= 3 * length * length

  prove (dx - ex) * (dx - ex) >= 0 and (dy - ey) * (dy - ey) >= 0
}

proof fn squares_keep_order(small: Int, large: Int) {
  require -large <= small <= large

  claim small * small <= large * large
}

proof fn scaling_keeps_order(a: Int, b: Int, scale: Int) {
  claim if scale >= 0 and a <= b { a * scale <= b * scale }
  claim if scale > 0 and a > b { a * scale > b * scale }
}
