// Draws the map in layers, from the ground up.
import extra/tui { Color, Frame, Style }
import ./app { App }
import ./geometry { Point }
import ./terrain { Ground }
import ./viewport { Cell, Viewport }

const pasture = Color.numbered(234)
const trough_style = Style { color: :numbered(231), background: :numbered(27), bold: true }
const peg_style = Style { color: :numbered(213), bold: true }

table ground_look(ground: Ground) -> (Str, Style) {
  :grass  => ("· ", Style { color: :numbered(240), background: pasture })
  :rock   => ("▲▲", Style { color: :numbered(247), background: :numbered(239) })
  :stream => ("~~", Style { color: :numbered(75), background: :numbered(24) })
}

// A frame that remembers the ground's colour, so that it shows behind whatever is drawn on it.
type Canvas { frame: Frame, viewport: Viewport, backgrounds: Map<Cell, Color> = Map() }

// The character at the centre of the cell that holds this point.
fn Canvas.place_of(self, point: Point) -> (Int, Int) {
  cell = @viewport.cell_of(point)
  (2 * (cell.column - @viewport.top_left.column), cell.row - @viewport.top_left.row)
}

fn Canvas.put(edit self, place: (Int, Int), text: Str, style: Style) {
  (column, row) = place
  behind = @backgrounds.get(Cell { column: column.floor_div(2), row }) else return
  background = if style.background is :usual { behind } else { style.background }
  @frame.put(column, row, text, Style { ..style, background })
}

fn Canvas.mark(edit self, point: Point, text: Str, style: Style) {
  @put(@place_of(point), text, style)
}

pub fn draw(edit frame: Frame, app: App) {
  var canvas = Canvas { frame: Frame.new((frame.columns, frame.rows)), viewport: app.viewport }
  draw_ground(edit canvas, app)
  for trough in app.farm.troughs { canvas.mark(trough, "T", trough_style) }
  if app.peg is some(peg) { canvas.mark(peg, "×", peg_style) }
  frame.put_frame(0, 0, canvas.frame)
  frame.cursor = canvas.place_of(app.viewport.cursor)
}

fn draw_ground(edit canvas: Canvas, app: App) {
  viewport = app.viewport
  patch = if app.tool.draws_lines { none } else { app.peg.map(peg => app.patch(peg)) }
  for row in 0..viewport.rows {
    for column in 0..viewport.columns {
      cell = Cell { column: viewport.top_left.column + column, row: viewport.top_left.row + row }
      centre = viewport.centre_of(cell) else continue
      (text, style) = ground_look(app.farm.terrain.feature_in(viewport.area_around(centre)))
      is_chosen = patch is some(area) and area.holds(centre)
      canvas.frame.put(2 * column, row, text, Style { ..style, reverse: is_chosen })
      canvas.backgrounds[Cell { column, row }] = style.background
    }
  }
}
