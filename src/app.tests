// These draw fences at random, at every angle and zoom, and try the cursor in the cells round them.
import random { Rng }
import extra/tui { Frame }
import ./fences { Piece }
import ./geometry { extent }
import ./lines { joining }
import ./map
import ./measuring { distance, distance_to_line, foot, spot_at }
import ./terrain { Ground, square_size }
import ./viewport { Cell }

// A plot is this many cells each way. At the furthest zoom, it's the whole map.
const plot_cells = 10

// An empty farm, and the centres of the cells of a plot somewhere on it.
fn new_plot(edit rng: Rng) -> (App, List<Point>) {
  var app = App.new(Farm.new())
  app.resize_map(plot_cells + 5, plot_cells + 5)
  for _ in 0..3 { app.viewport.zoom_in() }

  // Close views come up most, since that's where rounding to 0.1 m shows.
  for _ in 0..rng.below(1 + rng.below(13)) { app.viewport.zoom_out() }
  size = app.viewport.cell_size()
  spare = extent / size - plot_cells
  (left, top) = (rng.between(0, spare), rng.between(0, spare))
  side = plot_cells + 1
  centres = List.filled_by(side * side, i => {
    Point { x: (left + i % side) * size, y: (top + i / side) * size }
  })

  for centre in centres { app.viewport.go_to(centre) }
  (app, centres)
}

// An end is at a cell's centre, or else anywhere, as it may be if it was placed at another zoom.
fn some_end(edit rng: Rng, centres: [Point]) -> Point {
  if rng.chance(0.5) { return centres[rng.below(centres.size)] }
  (low, high) = (centres[0], centres[centres.size - 1])
  Point { x: rng.between(low.x, high.x), y: rng.between(low.y, high.y) }
}

fn App.add_some_fence(edit self, edit rng: Rng, centres: [Point], is_standing: Bool) -> Line {
  loop {
    (from, to) = (some_end(edit rng, centres), some_end(edit rng, centres))
    line = Line.between(from, to) else continue
    expect @change(farm => farm.draw_fence(line, is_standing, 1))
    return line
  }
}

fn App.set_some_strain(edit self, edit rng: Rng) {
  kind = Kind { ..@kind_in_hand(), strain_metres: rng.between(20, 300) }
  expect @change(farm => farm.put_kind(1, kind))
}

// The same view, with the cursor moved.
fn App.at(self, centre: Point) -> App {
  var moved = self
  moved.viewport.go_to(centre)
  moved
}

// Whether any spot on the line is in the cell with this centre. The line is split into so many
// steps that it meets each edge of the cell at a step, and it's tried on both sides of those.
fn enters_cell(line: Line, centre: Point, size: Int) -> Bool {
  (dx, dy) = (line.b.x - line.a.x, line.b.y - line.a.y)
  steps = 2 * max(dx.abs(), 1) * max(dy, 1)
  (left, top) = (centre.x - size / 2 - line.a.x, centre.y - size / 2 - line.a.y)
  var edges: List<Int> = [0, steps]
  if dx != 0 {
    edges.extend([left * steps / dx, (left + size) * steps / dx])
  }

  if dy != 0 { edges.extend([top * steps / dy, (top + size) * steps / dy]) }
  edges.any(edge => [edge - 1, edge, edge + 1].any(step => {
    0 <= step <= steps
      and left * steps <= dx * step < (left + size) * steps
      and top * steps <= dy * step < (top + size) * steps
  }))
}

// The cells in which the cursor is on the farm's only fence, going by the map as it's drawn.
fn App.cells_on(self, line: Line, centres: [Point]) -> List<Point> {
  viewport = @viewport
  var frame = Frame.new((2 * viewport.columns, viewport.rows))
  map.draw(edit frame, self)
  rows = frame.text().lines().map(row => row.char_list())
  centres.filter(centre => {
    Cell { column, row } = viewport.cell_of(centre)
    shown = rows[row - viewport.top_left.row][2 * (column - viewport.top_left.column)]
    shown != '·' or enters_cell(line, centre, viewport.cell_size())
  })
}

// Whether the aim is within a decimetre, each way, of the line's nearest spot to the cursor.
fn is_at_foot(aim: Point, line: Line, cursor: Point) -> Bool {
  (east, south) = foot(line, spot_at(cursor))
  (F64(aim.x) - east).abs() <= 1.0 and (F64(aim.y) - south).abs() <= 1.0
}

// Whether you can walk along fences from this joint to all of the others.
fn App.is_all_joined_to(self, from: Point) -> Bool {
  joints = @design.farm.fences.joints()
  var reached: List<Point> = [from], next = 0
  while next < reached.size {
    for end in joints[reached[next]] { reached.push_unique(end) }
    next += 1
  }

  reached.size == joints.size
}

test "the cursor is on a fence just where it enters the cell or is drawn under the cursor" (
  seed: u64,
) {
  var rng = random.new(seed)
  for _ in 0..10 {
    var (app, centres) = new_plot(edit rng)
    if rng.chance(0.5) { app.set_some_strain(edit rng) }
    line = app.add_some_fence(edit rng, centres, rng.chance(0.5))
    on = app.cells_on(line, centres)
    for centre in centres {
      here = app.at(centre)
      ends = [line.a, line.b].filter(end => here.viewport.cursor_area().holds(end))
      if not on.has(centre) {
        expect here.cursor().piece() is none and here.aim() == centre
      } else if ends.is_empty() {
        expect here.cursor().piece() == line and is_at_foot(here.aim(), line, centre)
      } else {
        expect here.cursor().piece() == line and ends.has(here.aim())
      }
    }
  }
}

test "the cursor is on a fence whose post is rounded into its character" {
  line = joining(Point { x: 0, y: 14 }, Point { x: 600, y: 17 })
  centre = Point { x: 110, y: 20 }
  var app = App.new(Farm.new())
  expect app.change(farm => farm.draw_fence(line, false, 1))
  app.resize_map(20, 20)
  for _ in 0..3 { app.viewport.zoom_in() }
  app.viewport.go_to(centre)
  expect app.cells_on(line, [centre]) == [centre] and not enters_cell(line, centre, 10)
  expect app.aim() == Point { x: 110, y: 15 }
}

test "the cursor is on a fence whose strainer is rounded into its character" {
  line = joining(Point { x: 0, y: 14 }, Point { x: 600, y: 17 })
  var app = App.new(Farm.new())

  // The gaps are too long for any line post, and the strainers are 15 m apart.
  expect app.change(farm => farm.put_kind(1, Kind {
    name: "A",
    gap_limit: 1000,
    strain_metres: 20,
  }))

  expect app.change(farm => farm.draw_fence(line, false, 1))
  centre = Point { x: 150, y: 20 }
  app.resize_map(20, 20)
  for _ in 0..3 { app.viewport.zoom_in() }
  app.viewport.go_to(centre)
  expect app.cells_on(line, [centre]) == [centre] and not enters_cell(line, centre, 10)
  expect app.cursor().piece() == line
}

test "among several fences, the cursor takes a joint in its cell, or else the nearest" (seed: u64) {
  var rng = random.new(seed)
  (empty, centres) = new_plot(edit rng)
  var app = copy empty
  for _ in 0..4 { _ = app.add_some_fence(edit rng, centres, rng.chance(0.5)) }
  fences = app.design.farm.fences
  var under = Map<Point, List<Line>>()
  for line, piece in fences.pieces {
    var alone = copy empty
    expect alone.change(farm => farm.draw_fence(line, piece.standing is not none, 1))
    for centre in alone.cells_on(line, centres) { under.get_or_insert(centre, []).push(line) }
  }

  for centre, candidates in under {
    here = app.at(centre)
    joints = fences.joints().keys().filter(joint => here.viewport.cursor_area().holds(joint))
    chosen = here.cursor().piece() else panic("the cursor is on a fence at {centre}")
    expect candidates.has(chosen)
    expect if joints.is_empty() {
      is_at_foot(here.aim(), chosen, centre)
    } else {
      joints.has(here.aim())
    }

    // Each of the two nearest points is rounded, by up to 0.071 m.
    expect candidates.all(other => {
      distance_to_line(spot_at(centre), chosen) <= distance_to_line(spot_at(centre), other) + 1.5
    })
  }
}

test "what's drawn from or to a place on a fence joins it, and a second peg ends it" (seed: u64) {
  var rng = random.new(seed)
  var (app, centres) = new_plot(edit rng)
  app.choose(if rng.chance(0.5) { :new_fence } else { :standing_fence })
  line = app.add_some_fence(edit rng, centres, rng.chance(0.5))
  on = app.cells_on(line, centres)
  for centre in on {
    away = rng.choice(centres.filter(other => not on.has(other))) else panic("there's room")
    (from, to) = if rng.chance(0.5) { (centre, away) } else { (away, centre) }
    var drawing = app.at(from)
    drawing.place_peg()
    drawing.viewport.go_to(to)
    drawing.place_peg()
    expect drawing.is_all_joined_to(away)

    drawn = drawing.design.farm
    drawing.place_peg()
    expect drawing.peg is none and drawing.design.farm == drawn
  }
}

test "tracing over standing fence from one place on it to another costs nothing" (seed: u64) {
  var rng = random.new(seed)
  var (app, centres) = new_plot(edit rng)
  line = app.add_some_fence(edit rng, centres, true)
  var on = app.cells_on(line, centres)
  rng.shuffle(edit on)
  before = app.design.shopping
  for centre in on {
    app.viewport.go_to(centre)
    app.place_peg()
    expect app.design.shopping == before and app.notice == ""
  }
}

test "troughs, gateways and erasing go where the cursor stands" (seed: u64) {
  var rng = random.new(seed)
  var (app, centres) = new_plot(edit rng)
  line = app.add_some_fence(edit rng, centres, rng.chance(0.5))
  for centre in app.cells_on(line, centres) {
    var here = app.at(centre)
    aim = here.aim()
    here.toggle_trough()
    is_near = distance(aim, centre) <= 100.0
    expect here.design.farm.troughs.keys() == [if is_near { aim } else { centre }]
    here.toggle_trough()
    expect here.design.farm == app.design.farm

    form: Form = if rng.chance(0.5) { :gate } else { :opening }
    here.add_gateway(form, false)
    [gateway] = here.design.farm.fences.pieces.filter((_, piece) => piece.planned == form).keys()
      else panic("there should be one gateway at {centre}")
    spot = line.nearest_point(centre)
    expect distance_to_line(spot_at(spot), gateway) <= 1.5

    here.erase()
    expect here.design.farm == app.design.farm

    here = app.at(centre)
    here.erase()
    expect here.design.farm == Farm.new()
  }
}

// A plot with a line of fence round a few corners, and others that branch from it or cross it.
fn fenced_plot(edit rng: Rng) -> (App, List<Point>) {
  var (app, centres) = new_plot(edit rng)
  var from = some_end(edit rng, centres)
  for _ in 0..5 {
    (to, is_standing) = (some_end(edit rng, centres), rng.chance(0.5))
    line = Line.between(from, to) else continue
    expect app.change(farm => farm.draw_fence(line, is_standing, 1))
    if rng.chance(0.7) { from = to }
  }

  (app, centres)
}

// Puts in a new gate or opening at the cursor, and returns it. That's none if there's no wire here.
fn App.add_some_gateway(edit self, edit rng: Rng) -> Line? {
  before = copy @design.farm.fences.pieces
  if before[try @cursor().piece()].planned is not :wire { return none }
  @add_gateway(if rng.chance(0.5) { :gate } else { :opening }, false)
  @design.farm.fences.pieces.keys().first_where(line => {
    @design.farm.fences.pieces[line].planned is not :wire
      and before.get(line) is none | some(Piece { planned: :wire, .. })
  })
}

// Each of g, G, o, O and x does to this gateway what it would if that had been pointed out.
fn App.expect_keys_act_on(self, gateway: Line) {
  for form in [Form.gate, :opening] {
    for is_standing in [false, true] {
      var pressed = self, farm = @design.farm
      pressed.add_gateway(form, is_standing)
      farm.add_gateway(gateway, gateway.middle(), form, is_standing)
      expect pressed.design.farm == farm
    }
  }

  var pressed = self, farm = @design.farm
  pressed.erase()
  farm.erase_fence(gateway)
  expect pressed.design.farm == farm
}

// Cutting and straightening may move a fence by 0.4 m.
fn App.has_fence_near(self, spot: Point) -> Bool {
  @design.farm.fences.pieces.any((line, _) => distance_to_line(spot_at(spot), line) <= 4.0)
}

test "the keys act on a gateway from wherever it was put in, and x loses no fence" (seed: u64) {
  set_time_limit(120s)
  var rng = random.new(seed)
  (app, centres) = fenced_plot(edit rng)
  for centre in centres {
    var here = app.at(centre)
    gateway = here.add_some_gateway(edit rng) else continue
    here.expect_keys_act_on(gateway)

    here.erase()
    expect here.design.farm.fences.pieces.all((_, piece) => piece.planned is :wire)
    for line, _ in app.design.farm.fences.pieces {
      expect [line.a, line.middle(), line.b].all(spot => here.has_fence_near(spot))
    }

    // It's the same after an undo, and after putting in another from the next cell or zoom.
    here.undo()
    if rng.chance(0.5) { here.viewport.zoom_in() }
    here.viewport.move_cursor(rng.between(-1, 1), rng.between(-1, 1))
    if here.viewport.cursor_area() == app.at(centre).viewport.cursor_area() { continue }
    _ = here.add_some_gateway(edit rng)
    here.viewport = app.at(centre).viewport
    here.expect_keys_act_on(gateway)
  }
}

// The cells in which the cursor is on one of the pieces, and doesn't go to a joint that's off it.
fn App.places_on(self, line: Line, centres: [Point]) -> List<Point> {
  var alone = App.new(Farm.new())
  alone.viewport = @viewport
  is_standing = not @design.farm.fences.pieces[line].is_new_wire()
  expect alone.change(farm => farm.draw_fence(line, is_standing, 1))
  joints = @design.farm.fences.joints().keys()
  alone.cells_on(line, centres).filter(centre => {
    aim = @at(centre).aim()
    line.ends_at(aim) or not (joints.has(aim) and @viewport.area_around(centre).holds(aim))
  })
}

test "among other fences, tracing a piece from one place on it to another is free" (seed: u64) {
  set_time_limit(120s)
  var rng = random.new(seed)
  (app, centres) = fenced_plot(edit rng)
  for line, _ in app.design.farm.fences.pieces {
    places = app.places_on(line, centres)
    for from in places {
      to = places[rng.below(places.size)]
      for tool in [Tool.new_fence, :standing_fence] {
        var tracing = app.at(from)
        tracing.choose(tool)
        tracing.place_peg()
        tracing.viewport.go_to(to)
        tracing.place_peg()
        expect tracing.notice == ""
        if tool is :new_fence { expect tracing.design.farm == app.design.farm }

        // Marking a stretch as standing cuts the piece, but puts no fence beside it.
        for piece, _ in tracing.design.farm.fences.pieces {
          expect app.has_fence_near(piece.middle())
        }
      }
    }
  }
}

test "tracing is free partway through a line too, and at another zoom than the last peg's" (
  seed: u64,
) {
  set_time_limit(120s)
  var rng = random.new(seed)
  (app, centres) = fenced_plot(edit rng)
  for line, _ in app.design.farm.fences.pieces {
    for from in app.places_on(line, centres) {
      var tracing = app.at(centres[rng.below(centres.size)])
      tracing.place_peg()
      tracing.viewport.go_to(from)
      tracing.place_peg()

      // The line so far may have ended, or have cut the piece.
      if tracing.peg is none or not tracing.design.farm.fences.pieces.has(line) { continue }
      before = tracing.design.farm
      tracing.viewport.zoom_in()
      tracing.viewport.go_to(line.point_at(rng.below(line.length())))
      if tracing.places_on(line, [tracing.viewport.cursor]).is_empty() { continue }
      tracing.place_peg()
      expect tracing.design.farm == before
    }
  }
}

test "a patch covers each of its cells, and from close up a cell shows its own ground" (seed: u64) {
  var rng = random.new(seed)
  var (app, centres) = new_plot(edit rng)
  for _ in 0..3 {
    (tool, ground) = if rng.chance(0.7) { (Tool.rock, Ground.rock) } else { (:grass, :grass) }
    corners = List.filled_by(2, _ => centres[rng.below(centres.size)])
    app.choose(tool)
    for corner in corners {
      app.viewport.go_to(corner)
      app.place_peg()
    }

    terrain = app.design.farm.terrain
    patch = Area.around(corners[0], corners[1])
    for centre in centres {
      shown = terrain.feature_in(app.viewport.area_around(centre))
      if patch.holds(centre) { expect terrain.at(centre) == ground and shown == ground }
      if app.viewport.cell_size() <= square_size { expect shown == terrain.at(centre) }
    }
  }
}

test "a kind's mark is only ever drawn where the cursor is on its fence" (seed: u64) {
  var rng = random.new(seed)
  var (app, centres) = new_plot(edit rng)
  line = app.add_some_fence(edit rng, centres, false)
  unmarked = app.cells_on(line, centres)
  expect app.change(farm => farm.add_kind("Second"))
  expect app.cells_on(line, centres) == unmarked
}
