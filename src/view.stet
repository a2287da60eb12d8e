// What the screen shows, and what each key does.
import extra/term_ui as ui
import extra/tui
import ./app { App }
import ./geometry { metres }
import ./map

// How many cells the cursor moves with Shift.
const stride = 5

table Direction | arrow: tui.Key | letter: Char | capital: Char | dx: Int | dy: Int {
  west          | :left          | 'h'          | 'H'           | -1      | 0
  south         | :down          | 'j'          | 'J'           | 0       | 1
  north         | :up            | 'k'          | 'K'           | 0       | -1
  east          | :right         | 'l'          | 'L'           | 1       | 0
}

// This runs again after every key, so it changes the farm only inside a handler.
pub fn show(edit app: App) {
  map_panel(edit app)
  ui.label("{app.viewport.cursor}")
  movement_keys(edit app)
  if ui.is_pressed(:char('q'), help: "quit") { ui.quit() }
  ui.key_help()
}

fn map_panel(edit app: App) {
  title = "Map: {metres(app.viewport.cell_size())} a step"
  ui.panel(title, width: :fill, height: :fill, () => ui.with_size((columns, rows) => {
    app.viewport.resize(columns / 2, rows)
    ui.canvas((edit frame) => map.draw(edit frame, app))
  }))
}

fn movement_keys(edit app: App) {
  for way in Direction.all {
    if ui.is_pressed(way.arrow) or ui.is_pressed(:char(way.letter)) {
      app.viewport.move_cursor(way.dx, way.dy)
    }

    if ui.is_pressed(way.arrow, mods: :shift) or ui.is_pressed(:char(way.capital)) {
      app.viewport.move_cursor(way.dx * stride, way.dy * stride)
    }
  }

  if ui.is_pressed(:char('+')) or ui.is_pressed(:char('=')) { app.viewport.zoom_in() }
  if ui.is_pressed(:char('-')) { app.viewport.zoom_out() }
}
