// Draws the map in layers, from the ground up.
import extra/tui { Color, Frame, Style }
import ./app { App }
import ./canvas { Canvas, Pen, place_of }
import ./fences { Piece }
import ./geometry { Point }
import ./kinds { KindNumber }
import ./lines { vector }
import ./paddocks { Paddock }
import ./posts { PostRole }
import ./terrain { Ground }
import ./viewport { Cell }

const open_country = Color.numbered(234)
const trough_style = Style { color: :numbered(231), background: :numbered(27), bold: true }
const new_style = Style { color: :numbered(220) }
const standing_style = Style { color: :numbered(252) }
const warning_style = Style { color: :numbered(231), background: :numbered(160), bold: true }
const number_style = Style { color: :numbered(231), bold: true }
const peg_style = Style { color: :numbered(213), bold: true }

const new_pen = Pen { level: "─", upright: "│", style: new_style }
const standing_pen = Pen { level: "═", upright: "║", style: standing_style }
const peg_pen = Pen { level: "┄", upright: "┆", style: peg_style }

// Each kind has a colour. Its number is marked too, since some terminals and eyes can't tell nine
// colours apart. That's raised, so that it isn't taken for a paddock's.
const kind_colors: [u8; 9] = [220, 51, 208, 118, 141, 203, 111, 229, 43]
const kind_marks: [Str; 9] = ["¹", "²", "³", "⁴", "⁵", "⁶", "⁷", "⁸", "⁹"]

pub fn kind_style(number: KindNumber) -> Style {
  Style { color: :numbered(kind_colors[number - 1]) }
}

// New gateways in standing fence have no kind.
fn new_style_of(piece: Piece) -> Style { piece.kind.map(kind_style) else new_style }

fn ground_look(ground: Ground, grass_color: Color) -> (Str, Style) {
  match ground {
    :grass => ("· ", Style { color: :numbered(242), background: grass_color })
    :rock => ("▲▲", Style { color: :numbered(247), background: :numbered(239) })
    :stream => ("~~", Style { color: :numbered(75), background: :numbered(24) })
  }
}

// Red if it's open, brown if it's dry, and otherwise green.
fn paddock_color(paddock: Paddock) -> Color {
  :numbered(if not paddock.is_enclosed { 52 } else if paddock.water is :dry { 58 } else { 22 })
}

const braced_mark = "■"

table post_mark(role: PostRole) -> Str {
  :end                                     => "●"
  :corner or :junction or :gate or :change => braced_mark
  :bend                                    => "◆"
}

pub fn draw(edit frame: Frame, app: App) {
  var canvas = Canvas.new(app.viewport)
  paddock_cells = draw_ground(edit canvas, app)
  draw_fences(edit canvas, app)
  draw_posts(edit canvas, app)
  for index, cells in paddock_cells {
    canvas.mark(most_central(cells), "{index + 1}", number_style)
  }

  draw_gateways(edit canvas, app)
  for trough in app.design.farm.troughs { canvas.mark(trough, "T", trough_style) }
  for gap in app.design.plan.long_gaps() + app.design.plan.long_strains() {
    canvas.mark(gap.middle(), "!", warning_style)
  }

  draw_peg(edit canvas, app)
  frame.put_frame(0, 0, canvas.frame)
  frame.cursor = place_of(app.viewport, app.aim())
}

// Returns the centres of the cells that are in each paddock.
fn draw_ground(edit canvas: Canvas, app: App) -> Map<Size, List<Point>> {
  viewport = app.viewport
  plan = app.design.plan
  patch = if app.tool.draws_lines { none } else { app.peg.map(peg => app.patch(peg.point)) }
  var paddock_cells = Map<Size, List<Point>>()
  for row in viewport.top_left.row..viewport.top_left.row + viewport.rows {
    transect = plan.regions.transect(row * viewport.cell_size())
    for column in viewport.top_left.column..viewport.top_left.column + viewport.columns {
      centre = viewport.centre_of(Cell { column, row }) else continue
      var grass_color = open_country
      if transect.region_at(centre) is some(index) {
        grass_color = paddock_color(plan.paddocks[index])
        paddock_cells.get_or_insert(index, []).push(centre)
      }

      ground = app.design.farm.terrain.feature_in(viewport.area_around(centre))
      (text, style) = ground_look(ground, grass_color)
      is_chosen = patch is some(area) and area.holds(centre)
      canvas.fill(centre, text, Style { ..style, reverse: is_chosen })
    }
  }

  paddock_cells
}

fn most_central(points: [Point]) -> Point {
  mean = Point {
    x: points.sum(point => Int(point.x)) / points.size,
    y: points.sum(point => Int(point.y)) / points.size,
  }

  points.min_by(point => vector(mean, point).squared_length()) else panic("there are points")
}

fn draw_fences(edit canvas: Canvas, app: App) {
  for line, piece in app.design.farm.fences.pieces {
    if piece.planned is :opening { continue }
    canvas.trace(
      line,
      if piece.standing == piece.planned {
        standing_pen
      } else {
        Pen { ..new_pen, style: new_style_of(piece) }
      },
    )
  }
}

fn draw_posts(edit canvas: Canvas, app: App) {
  farm = app.design.farm
  for run in app.design.plan.runs {
    if not app.viewport.shows_line_posts(farm.kind_of(run.line).gap_limit) { continue }
    style = new_style_of(farm.fences.pieces[run.line])
    for post in run.line_posts { canvas.mark(post, "•", style) }
  }

  if farm.kinds.by_number.size > 1 { draw_kind_marks(edit canvas, app) }

  for run in app.design.plan.runs {
    for post in run.strainers { canvas.mark(post, braced_mark, new_style) }
  }

  for post in app.design.plan.joint_posts {
    canvas.mark(
      post.point,
      post_mark(post.role),
      if post.is_standing { standing_style } else { new_style },
    )
  }
}

fn draw_kind_marks(edit canvas: Canvas, app: App) {
  for run in app.design.plan.runs {
    if app.design.farm.fences.pieces[run.line].kind is some(number) {
      canvas.label(run.line, run.strainers, kind_marks[number - 1], kind_style(number))
    }
  }
}

fn draw_gateways(edit canvas: Canvas, app: App) {
  for line, piece in app.design.farm.fences.pieces {
    style = if piece.standing == piece.planned { standing_style } else { new_style }
    match piece.planned {
      :wire => {}
      :gate => canvas.mark(line.middle(), "G", Style { ..style, bold: true })
      :opening => canvas.mark(line.middle(), "O", warning_style)
    }
  }
}

fn draw_peg(edit canvas: Canvas, app: App) {
  peg = app.peg else return
  if app.tool.draws_lines and app.line_from_peg() is some(line) { canvas.trace(line, peg_pen) }

  canvas.mark(peg.point, "×", peg_style)
}
