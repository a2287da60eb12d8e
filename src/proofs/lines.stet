part of lines

// (x, y) is within 1, each way, of a step of this size along (dx, dy).
proof fn rounded_step_is_short(dx: Int, dy: Int, length: Int, step: Int, x: Int, y: Int) {
  require length > 0 and step >= 0 and dx * dx + dy * dy <= length * length
  require -length <= x * length - dx * step <= length
  require -length <= y * length - dy * step <= length

  claim 4 * (x * x + y * y) <= (2 * step + 3) * (2 * step + 3)

  (ex, ey) = (x * length - dx * step, y * length - dy * step)
  area = length * length
  squares_keep_order(ex, length)
  squares_keep_order(ey, length)
  error_along_is_small(dx, dy, ex, ey, length)
  along = dx * ex + dy * ey
  prove (x * x + y * y) * area
    == (dx * dx + dy * dy) * (step * step) + 2 * along * step + ex * ex + ey * ey
  scaling_keeps_order(dx * dx + dy * dy, area, step * step)
  scaling_keeps_order(2 * along, 3 * area, step)
  prove (x * x + y * y) * area <= (step * step + 3 * step + 2) * area
  scaling_keeps_order(x * x + y * y, step * step + 3 * step + 2, area)
}

proof fn error_along_is_small(dx: Int, dy: Int, ex: Int, ey: Int, length: Int) {
  require dx * dx + dy * dy <= length * length and ex * ex + ey * ey <= 2 * length * length

  claim 2 * (dx * ex + dy * ey) <= 3 * length * length

  prove (dx - ex) * (dx - ex) >= 0 and (dy - ey) * (dy - ey) >= 0
}

proof fn squares_keep_order(small: Int, large: Int) {
  require -large <= small <= large

  claim small * small <= large * large
}

proof fn scaling_keeps_order(a: Int, b: Int, scale: Int) {
  claim if scale >= 0 and a <= b { a * scale <= b * scale }
  claim if scale > 0 and a > b { a * scale > b * scale }
}

proof fn rounded_spot_is_run_over(line: Line, part: Int, whole: Int, point: Point) {
  require 0 <= part <= whole and whole > 0 and is_rounded_from(line, part, whole, point)

  claim line.ends_at(point) or line.runs_over(point)

  (dx, dy) = (line.b.x - line.a.x, line.b.y - line.a.y)
  (x, y) = (point.x - line.a.x, point.y - line.a.y)
  rounding_stays_between(dx, part, whole, x)
  rounding_stays_between(dy, part, whole, y)
  (ex, ey) = (2 * (x * whole - dx * part), 2 * (y * whole - dy * part))
  prove 2 * (dx * y - dy * x) * whole == dx * ey - dy * ex
  side_is_small(dx, dy, ex, ey, whole, 2 * (dx * y - dy * x))
}

proof fn rounding_stays_between(far: Int, part: Int, whole: Int, rounded: Int) {
  require 0 <= part <= whole and -whole < 2 * (rounded * whole - far * part) <= whole

  claim min(0, far) <= rounded <= max(0, far)
}

proof fn side_is_small(dx: Int, dy: Int, ex: Int, ey: Int, whole: Int, side: Int) {
  require dy >= 0 and -whole < ex <= whole and -whole < ey <= whole
  require side * whole == dx * ey - dy * ex

  claim side.abs() < dx.abs() + dy or side == dx - dy
}
