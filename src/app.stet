// The state of the interface, and what the farmer can do to it. It knows nothing about keys.
import ./farm { Farm }
import ./geometry { Area, Point }
import ./viewport { Viewport }

// A line goes on from each peg to the next, while a patch is a rectangle between two pegs.
pub table Tool | title: Str | draws_lines: Bool {
  stream       | "stream"   | true
  rock         | "rock"     | false
  grass        | "grass"    | false
}

// The state is copied for every key, so its large parts are frozen.
pub type App {
  pub readonly farm: Frozen<Farm> = Frozen.of(Farm.new()),
  pub readonly tool: Tool = :stream,
  // Where the line or patch that's being drawn begins.
  pub readonly peg: Point? = none,
  pub viewport: Viewport = Viewport.new(),
}

pub fn App.new() -> App { App {} }

pub fn App.choose(edit self, tool: Tool) { (@tool, @peg) = (tool, none) }

pub fn App.lift_peg(edit self) { @peg = none }

// The cells between the peg and the cursor.
pub fn App.patch(self, peg: Point) -> Area {
  @viewport.area_around(peg).joined(@viewport.cursor_area())
}

// Begins a line or a patch, or draws it as far as the cursor. A second peg in the same place ends
// a line.
pub fn App.place_peg(edit self) {
  to = @viewport.cursor
  from = @peg else {
    @peg = to
    return
  }

  patch = @patch(from)
  match @tool {
    :stream => @change(farm => farm.add_stream(from, to))
    :rock => @change(farm => farm.fill(patch, :rock))
    :grass => @change(farm => farm.fill(patch, :grass))
  }

  @peg = if @tool.draws_lines and from != to { to } else { none }
}

pub fn App.toggle_trough(edit self) {
  (area, point) = (@viewport.cursor_area(), @viewport.cursor)
  if @farm.troughs.any(trough => area.holds(trough)) {
    @change(farm => farm.remove_troughs(area))
  } else {
    @change(farm => farm.add_trough(point))
  }
}

fn App.change(edit self, apply: fn(edit Farm)) { @farm.edit_value(apply) }
