// Where a peg lands, and where the line between two pegs runs.
import ./cursor { Cursor }
import ./design { Design }
import ./geometry { Point }
import ./lines { Line, vector }
import ./viewport { Viewport }

// `view` has the cursor and the zoom that the peg was placed with. The peg may be just outside the
// cursor's cell, unless it went to a joint there.
pub data Peg { point: Point, view: Viewport, went_to_joint: Bool = false }

pub fn Peg.unsnapped(view: Viewport) -> Peg { Peg { point: view.cursor, view } }

// A peg snaps to a joint in the cursor's cell, or else to the nearest point of a fence that the
// cursor is on, so that fences which look joined are joined.
pub fn Peg.snapped(design: Design, view: Viewport) -> Peg {
  cell = view.cursor_area()
  joint = design.farm.fences.pieces.keys()
    .flat_map(line => [line.a, line.b].filter(end => cell.holds(end)))
    .min_by(end => vector(view.cursor, end).squared_length())
  if joint is some(point) { return Peg { point, view, went_to_joint: true } }
  line = Cursor.of(design, view).piece_to_snap_to() else return Peg.unsnapped(view)
  Peg { point: line.nearest_point(view.cursor), view }
}

// In the cell where the peg was placed, the cursor is at the peg, even if the fence that was drawn
// to it has changed what the cursor snaps to.
pub fn Peg.is_at_cursor(self, view: Viewport) -> Bool { @view.cursor_area() == view.cursor_area() }

// Where a fence between two pegs begins and ends. If the cursor was on one piece at both, the line
// runs along that piece, though other fences may have been nearer. Of several such pieces, it takes
// the one that moves the pegs least.
pub fn fence_ends(design: Design, from: Peg, to: Peg) -> (Point, Point) {
  // The last line may have straightened away the joint that it ended at.
  start = Peg { ..from, point: design.farm.fences.attached(from.point) }
  traces = Cursor.of(design, to.view).pieces
    .filter_map(line => (try start.moved_onto(design, line), try to.moved_onto(design, line)))
  closest = traces.min_by(((first, last)) => {
    vector(start.point, first).squared_length() + vector(to.point, last).squared_length()
  })

  closest else (from.point, to.point)
}

// The peg's place on a piece. That's none if the cursor wasn't on the piece, or if the peg went to
// a joint that isn't, as it does when a gap beside the piece is being closed.
fn Peg.moved_onto(self, design: Design, line: Line) -> Point? {
  if line.ends_at(@point) or line.runs_over(@point) { return @point }
  if @went_to_joint or not Cursor.of(design, @view).pieces.has(line) { return none }
  line.nearest_point(@view.cursor)
}
