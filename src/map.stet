// Draws the map in layers, from the ground up.
import extra/tui { Color, Frame, Style }
import ./app { App }
import ./canvas { Canvas, Pen }
import ./lines { Line }
import ./terrain { Ground }
import ./viewport { Cell }

const pasture = Color.numbered(234)
const trough_style = Style { color: :numbered(231), background: :numbered(27), bold: true }
const new_style = Style { color: :numbered(220) }
const standing_style = Style { color: :numbered(252) }
const warning_style = Style { color: :numbered(231), background: :numbered(160), bold: true }
const peg_style = Style { color: :numbered(213), bold: true }

const new_pen = Pen { level: "─", upright: "│", style: new_style }
const standing_pen = Pen { level: "═", upright: "║", style: standing_style }
const peg_pen = Pen { level: "┄", upright: "┆", style: peg_style }

table ground_look(ground: Ground) -> (Str, Style) {
  :grass  => ("· ", Style { color: :numbered(240), background: pasture })
  :rock   => ("▲▲", Style { color: :numbered(247), background: :numbered(239) })
  :stream => ("~~", Style { color: :numbered(75), background: :numbered(24) })
}

pub fn draw(edit frame: Frame, app: App) {
  var canvas = Canvas.new(app.viewport)
  draw_ground(edit canvas, app)
  draw_fences(edit canvas, app)
  draw_gateways(edit canvas, app)
  for trough in app.farm.troughs { canvas.mark(trough, "T", trough_style) }
  draw_peg(edit canvas, app)
  frame.put_frame(0, 0, canvas.frame)
  frame.cursor = canvas.place_of(app.aim())
}

fn draw_ground(edit canvas: Canvas, app: App) {
  viewport = app.viewport
  patch = if app.tool.draws_lines { none } else { app.peg.map(peg => app.patch(peg)) }
  for row in 0..viewport.rows {
    for column in 0..viewport.columns {
      cell = Cell { column: viewport.top_left.column + column, row: viewport.top_left.row + row }
      centre = viewport.centre_of(cell) else continue
      (text, style) = ground_look(app.farm.terrain.feature_in(viewport.area_around(centre)))
      is_chosen = patch is some(area) and area.holds(centre)
      canvas.fill(centre, text, Style { ..style, reverse: is_chosen })
    }
  }
}

fn draw_fences(edit canvas: Canvas, app: App) {
  for line, piece in app.farm.fences.pieces {
    if piece.planned is :opening { continue }
    canvas.trace(line, if piece.standing == piece.planned { standing_pen } else { new_pen })
  }

  for joint, _ in app.farm.fences.joints() { canvas.mark(joint, "■", new_style) }
}

fn draw_gateways(edit canvas: Canvas, app: App) {
  for line, piece in app.farm.fences.pieces {
    style = if piece.standing == piece.planned { standing_style } else { new_style }
    match piece.planned {
      :wire => {}
      :gate => canvas.mark(line.middle(), "G", Style { ..style, bold: true })
      :opening => canvas.mark(line.middle(), "O", warning_style)
    }
  }
}

fn draw_peg(edit canvas: Canvas, app: App) {
  peg = app.peg else return
  if app.tool.draws_lines and Line.between(peg, app.aim()) is some(line) {
    canvas.trace(line, peg_pen)
  }

  canvas.mark(peg, "×", peg_style)
}
