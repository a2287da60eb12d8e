// Draws the map.
import extra/tui { Frame, Style }
import ./app { App }
import ./viewport { Cell }

pub fn draw(edit frame: Frame, app: App) {
  viewport = app.viewport
  for row in 0..viewport.rows {
    for column in 0..viewport.columns {
      cell = Cell { column: viewport.top_left.column + column, row: viewport.top_left.row + row }
      if viewport.centre_of(cell) is none { continue }
      frame.put(2 * column, row, "·", Style { dim: true })
    }
  }

  cursor = viewport.cell_of(viewport.cursor)
  frame.cursor =
    (2 * (cursor.column - viewport.top_left.column), cursor.row - viewport.top_left.row)
}
