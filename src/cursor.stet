// Which piece of fence the cursor points at, when it may be on several.
import ./canvas { has_dot_in, place_of }
import ./design { Design }
import ./fences { Fences, rounding_distance }
import ./geometry { Area }
import ./lines { Line, vector }
import ./viewport { Viewport }

// A view's cursor, and the pieces that it's on.
pub type Cursor { fences: read Fences, view: Viewport, pub readonly pieces: List<Line> }

// A gate or an opening, and the cell that the cursor was in when it was put in. No two zooms have a
// cell in common.
pub data PutIn { gateway: Line, cell: Area }

pub fn Cursor.of(design: Design, view: Viewport) -> Cursor {
  from design

  Cursor { fences: design.farm.fences, view, pieces: pieces_under(design, view) }
}

// The piece that a peg snaps to.
pub fn Cursor.piece_to_snap_to(self) -> Line? { @gateway_marked_here() else @nearest_piece() }

// The piece whose kind is named in the map's title, and is changed by `a`.
pub fn Cursor.piece(self) -> Line? {
  @gateway_marked_here() else @gateway_past_the_wire() else @nearest_piece()
}

// The piece to erase or put a gateway in. `put_in` has the gateways that have been put in since the
// farm was opened.
pub fn Cursor.piece_to_change(self, put_in: [PutIn]) -> Line? {
  @gateway_put_in_here(put_in)
    else @gateway_marked_here()
    else @gateway_past_the_wire()
    else @saved_gateway_as_near_as_the_wire(put_in)
    else @nearest_piece()
}

// The cursor needn't be on this one, since its cuts may have moved the fence.
fn Cursor.gateway_put_in_here(self, put_in: [PutIn]) -> Line? {
  cell = @view.cursor_area()
  put_in.last_where(each => each.cell == cell and @fences.is_gateway(each.gateway))?.gateway
}

// A gateway's mark is drawn at its middle.
fn Cursor.gateway_marked_here(self) -> Line? {
  cell = @view.cursor_area()
  @nearest_of(@pieces.filter(line => @fences.is_gateway(line) and cell.holds(line.middle())))
}

// A gateway at the end of the nearest wire, if the cursor is past that end. It may be outside the
// cell, since that's where it goes if the fence only crosses a corner.
fn Cursor.gateway_past_the_wire(self) -> Line? {
  post = try (try @wire_if_nearest()).end_before(@view.cursor)
  try @fences.pieces.keys().first_where(line => line.ends_at(post) and @fences.is_gateway(line))
}

// The file doesn't say where its gateways were put in from. It may have been here, for one that's
// as near as the wire, to within the rounding of its posts.
fn Cursor.saved_gateway_as_near_as_the_wire(self, put_in: [PutIn]) -> Line? {
  reach = @distance_to(try @wire_if_nearest()) + rounding_distance
  try @pieces
    .filter(line => @fences.is_gateway(line) and @distance_to(line) <= reach)
    .filter(line => not put_in.any(each => each.gateway == line))
    .min_by(line => @distance_to(line))
}

fn Cursor.nearest_piece(self) -> Line? { @nearest_of(@pieces) }

fn Cursor.wire_if_nearest(self) -> Line? {
  line = try @nearest_piece()
  if @fences.is_gateway(line) { none } else { line }
}

fn Cursor.nearest_of(self, lines: [Line]) -> Line? {
  try lines.min_by(line => @squared_distance_to(line))
}

fn Cursor.squared_distance_to(self, line: Line) -> Int {
  vector(@view.cursor, line.nearest_point(@view.cursor)).squared_length()
}

// This is rounded down to a decimetre.
fn Cursor.distance_to(self, line: Line) -> Int { @squared_distance_to(line).isqrt() }

// The pieces that enter the cursor's cell, or are drawn in its character. Dots and marks are
// rounded, so they can be drawn in a cell that their fence only comes close to.
fn pieces_under(design: Design, view: Viewport) -> List<Line> {
  (area, place) = (view.cursor_area(), place_of(view, view.cursor))
  var here = design.farm.fences.pieces.filter_map((line, piece) => {
    is_here = line.enters(area)
      or (piece.planned is not :opening and has_dot_in(view, line, place))
      or (piece.is_gateway() and area.holds(line.middle()))
    if is_here { line } else { none }
  })

  for run in design.plan.runs {
    if not run.line.bounds().overlaps(area) { continue }
    has_post_here = run.strainers.any(post => place_of(view, post) == place)
      or (view.shows_line_posts(design.farm.kind_of(run.line).gap_limit)
        and run.line_posts.any(post => place_of(view, post) == place))
    if has_post_here { here.push_unique(run.line) }
  }

  here
}
