part of lines

// (x, y) is within 1, each way, of a step of this size along (dx, dy).
proof fn rounded_step_is_short(dx: Int, dy: Int, length: Int, step: Int, x: Int, y: Int) {
  require length > 0 and step >= 0 and dx * dx + dy * dy <= length * length
  require -length <= x * length - dx * step <= length
  require -length <= y * length - dy * step <= length

  claim 4 * (x * x + y * y) <= (2 * step + 3) * (2 * step + 3)

  (ex, ey) = (x * length - dx * step, y * length - dy * step)
  area = length * length
  error_along_is_small(dx, dy, ex, ey, length)
  scaling_keeps_order(dx * dx + dy * dy, area, step * step)
}

proof fn error_along_is_small(dx: Int, dy: Int, ex: Int, ey: Int, length: Int) {
  require dx * dx + dy * dy <= length * length and ex * ex + ey * ey <= 2 * length * length

  claim 2 * (dx * ex + dy * ey) <= 3 * length * length
}

proof fn scaling_keeps_order(a: Int, b: Int, scale: Int) {
  claim if scale >= 0 and a <= b { a * scale <= b * scale }
  claim if scale > 0 and a > b { a * scale > b * scale }
}

proof fn rounded_spot_is_run_over(line: Line, part: Int, whole: Int, point: Point) {
  require 0 <= part <= whole and whole > 0 and is_rounded_from(line, part, whole, point)

  claim line.ends_at(point) or line.runs_over(point)

  (dx, dy) = (line.b.x - line.a.x, line.b.y - line.a.y)
  (x, y) = (point.x - line.a.x, point.y - line.a.y)
  rounding_stays_between(dx, part, whole, x)
  (ex, ey) = (2 * (x * whole - dx * part), 2 * (y * whole - dy * part))
  side_is_small(dx, dy, ex, ey, whole, 2 * (dx * y - dy * x))
}

proof fn rounding_stays_between(far: Int, part: Int, whole: Int, rounded: Int) {
  require 0 <= part <= whole and -whole < 2 * (rounded * whole - far * part) <= whole

  claim min(0, far) <= rounded <= max(0, far)
}

proof fn side_is_small(dx: Int, dy: Int, ex: Int, ey: Int, whole: Int, side: Int) {
  require dy >= 0 and -whole < ex <= whole and -whole < ey <= whole
  require side * whole == dx * ey - dy * ex

  claim side.abs() < dx.abs() + dy or side == dx - dy
}

// A step along (dx, dy) goes more than half a decimetre, either east or west, or north or south.
proof fn step_leaves_its_spot(dx: Int, dy: Int, length: Int, step: Int) {
  require length >= 5 and step >= 1 and (length - 1) * (length - 1) < dx * dx + dy * dy

  claim (2 * dx * step).abs() > length or (2 * dy * step).abs() > length

  prove 2 * dx.abs() > length or 2 * dy.abs() > length
}
