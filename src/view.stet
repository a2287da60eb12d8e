// What the screen shows, and what each key does.
part kinds_page

import unicode
import extra/term_ui as ui
import extra/tui
import ./app { App, Tool }
import ./farm { Farm }
import ./geometry { metre, metres }
import ./kinds { kind_numbers }
import ./map
import ./prices { Hardware }
import ./report
import ./sheet { Field, Slot }

// How many cells the cursor moves with Shift.
const stride = 5
const gap_step = metre / 2
const sidebar_width = 28

const help: Str = embed "help.txt"
const map_hints = "Space peg  g gate  t trough  x erase  u undo  e kinds  p report  ? help  q quit"

const hint_style = tui.Style { dim: true }
const total_style = tui.Style { bold: true }
const warning_style = tui.Style { color: :red, bold: true }

table Direction | arrow: tui.Key | letter: Char | capital: Char | dx: Int | dy: Int {
  west          | :left          | 'h'          | 'H'           | -1      | 0
  south         | :down          | 'j'          | 'J'           | 0       | 1
  north         | :up            | 'k'          | 'K'           | 0       | -1
  east          | :right         | 'l'          | 'L'           | 1       | 0
}

table tool_key(tool: Tool) -> Char {
  :new_fence      => 'f'
  :standing_fence => 's'
  :stream         => 'w'
  :rock           => 'r'
  :grass          => 'c'
}

// This runs again after every key, so it changes the farm only inside a handler.
pub fn show(edit app: App) {
  ui.intercept_keys(_ => {
    app.notice.clear()
    false
  })

  match app.page {
    :map => map_page(edit app)
    :report => text_page(edit app, "Report", app.design.report())
    :help => text_page(edit app, "Help", help.lines().map(line => "{line}"))
    :kinds => kinds_page(edit app)
  }

  if ui.is_pressed(:char('e')) {
    app.page = if app.page is :kinds { :map } else { :kinds }
  }

  if ui.is_pressed(:char('p')) {
    app.page = if app.page is :report { :map } else { :report }
  }

  if ui.is_pressed(:char('?')) {
    app.page = if app.page is :help { :map } else { :help }
  }

  if ui.is_pressed(:char('q')) { ui.quit() }
}

fn map_page(edit app: App) {
  ui.row(height: :fill, () => {
    map_panel(edit app)
    ui.column(width: :fixed(sidebar_width), () => {
      kind_in_hand(app)
      shopping_panel(app)
      paddock_panel(app)
      warning_count(app)
    })
  })

  status_line(app)
  hint_line(app, map_hints)
  movement_keys(edit app)
  drawing_keys(edit app)
  kind_keys(edit app)
  if ui.is_pressed(:char('n')) { app.visit_warning() }
}

fn text_page(edit app: App, title: Str, lines: [Text]) {
  ui.panel(title, height: :fill, padding: (1, 0), () => {
    ui.scroll_list(title, lines.size, index => ui.label(lines[index]))
  })

  hint_line(app, "↑↓ scroll  Esc map  q quit")
  if ui.is_pressed(:escape) { app.page = :map }
}

fn map_panel(edit app: App) {
  var title = "Map: {metres(app.viewport.cell_size())} a step"
  if app.new_wire_here() is some(line) {
    title.add(" ─ Cursor on {app.design.farm.kind_of(line).name}")
  }

  ui.panel(title, width: :fill, height: :fill, () => ui.with_size((columns, rows) => {
    app.resize_map(columns / 2, rows)
    ui.canvas((edit frame) => map.draw(edit frame, app))
  }))
}

fn kind_in_hand(app: App) {
  kind = app.kind_in_hand()
  ui.label(" In hand: {app.in_hand} {kind.name}", style: map.kind_style(app.in_hand))
  ui.label(
    " {kind.strands.with_noun("strand", "strands")}, gaps to {metres(kind.gap_limit)}",
    style: hint_style,
  )
}

fn shopping_panel(app: App) {
  ui.panel("To buy", () => {
    for (item, amount) in report.purchases(app.design.shopping) {
      ui.row(() => {
        ui.label(item)
        ui.label(amount, align: :right, width: :fill)
      })
    }

    // A long total goes on to the next row, so that none of it is cut off.
    ui.row(gap: 1, () => {
      ui.label("Total")
      ui.text("{app.design.total()}", style: total_style, align: :right, width: :fill)
    })
  })
}

fn paddock_panel(app: App) {
  ui.panel("Paddocks", height: :fill, () => {
    if app.design.plan.paddocks.is_empty() {
      ui.text("None yet. Close a loop of fence to make one.")
    }

    for index, paddock in app.design.plan.paddocks {
      ui.row(gap: 1, () => {
        ui.label("{index + 1} {report.area(paddock.square_metres)}", width: :fill)
        if not paddock.is_enclosed { ui.label(report.enclosure(paddock), style: warning_style) }
        ui.label(
          paddock.water.title,
          style: if paddock.water is :dry { warning_style } else { tui.Style {} },
        )
      })
    }
  })
}

fn warning_count(app: App) {
  count = report.warnings(app.design.plan).size
  if count > 0 {
    ui.label(" {count.with_noun("warning", "warnings")}: press n", style: warning_style)
  }
}

fn movement_keys(edit app: App) {
  for way in Direction.all {
    if ui.is_pressed(way.arrow) or ui.is_pressed(:char(way.letter)) {
      app.viewport.move_cursor(way.dx, way.dy)
    }

    if ui.is_pressed(way.arrow, mods: :shift) or ui.is_pressed(:char(way.capital)) {
      app.viewport.move_cursor(way.dx * stride, way.dy * stride)
    }
  }

  if ui.is_pressed(:char('+')) or ui.is_pressed(:char('=')) { app.viewport.zoom_in() }
  if ui.is_pressed(:char('z')) { app.show_whole_farm() }
  if ui.is_pressed(:char('-')) { app.viewport.zoom_out() }
}

fn drawing_keys(edit app: App) {
  for tool in Tool.all {
    if ui.is_pressed(:char(tool_key(tool))) { app.choose(tool) }
  }

  if ui.is_pressed(:char(' ')) or ui.is_pressed(:enter) { app.place_peg() }
  if ui.is_pressed(:escape) { app.lift_peg() }
  if ui.is_pressed(:char('g')) { app.add_gateway(:gate, is_standing: false) }
  if ui.is_pressed(:char('G')) { app.add_gateway(:gate, is_standing: true) }
  if ui.is_pressed(:char('o')) { app.add_gateway(:opening, is_standing: false) }
  if ui.is_pressed(:char('O')) { app.add_gateway(:opening, is_standing: true) }
  if ui.is_pressed(:char('t')) { app.toggle_trough() }
  if ui.is_pressed(:char('x')) or ui.is_pressed(:delete) { app.erase() }
  if ui.is_pressed(:char('u')) { app.undo() }
  if ui.is_pressed(:char('U')) { app.redo() }
}

fn kind_keys(edit app: App) {
  for number in kind_numbers {
    if ui.is_pressed(:char(Char(u8('0' + number)))) { app.choose_kind(number) }
  }

  if ui.is_pressed(:char('a')) { app.apply_kind() }
  if ui.is_pressed(:char('[')) { app.adjust_gap_limit(-gap_step) }
  if ui.is_pressed(:char(']')) { app.adjust_gap_limit(gap_step) }
  if ui.is_pressed(:char('<')) { app.adjust_strands(-1) }
  if ui.is_pressed(:char('>')) { app.adjust_strands(1) }
}

fn hint_line(app: App, hints: Str) {
  if app.save_problem.is_empty() {
    ui.label(hints, style: hint_style)
  } else {
    ui.label(app.save_problem, style: warning_style)
  }
}

fn status_line(app: App) {
  if not app.notice.is_empty() { return ui.label(app.notice, style: warning_style) }
  aim = app.aim()
  var status = "Drawing {app.tool.title} at {aim}, on {app.design.farm.terrain.at(aim)}"
  if app.line_from_peg() is some(line) { status.add(", {metres(line.length())} from the peg") }

  ui.label(status)
}
