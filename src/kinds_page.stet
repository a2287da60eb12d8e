// The page on which kinds are added and removed, and their values and prices are typed.
part of view

const sheet_hints = "Arrows move  Enter change  a add kind  x remove kind  u undo  Esc map  q quit"
const selected_style = tui.Style { reverse: true }

data Column { width: Size, is_for_names: Bool = false }

const name_column = Column { width: 12, is_for_names: true }
const number_column = Column { width: 7 }
const price_column = Column { width: 9 }

table column_of(field: Field) -> Column {
  :name                      => name_column
  :strands or :gap_limit or :strain_metres or :roll_metres => number_column
  :roll_price or :post_price => price_column
}

fn kinds_page(edit app: App) {
  (farm, selected) = (app.design.farm, app.sheet.selected(app.design.farm))
  (rows, selected_row) = sheet_rows(farm, selected)
  ui.panel("Kinds of fence, and prices", height: :fill, () => {
    ui.scroll_list(
      "sheet",
      rows.size,
      takes_focus: false,
      index => ui.styled_text(rows[index], wraps: false),
    )
    if ui.has_changed("row", "{selected_row}") { ui.scroll_to("sheet", selected_row) }
    ui.label("Total {app.design.total()}", style: total_style)
  })

  ui.label(if app.sheet.entry is none { app.notice } else { "" }, style: warning_style)
  hint_line(app, sheet_hints)
  if app.sheet.entry is some(slot) { entry_dialog(edit app, slot) } else { sheet_keys(edit app) }
}

// Returns the rows to show, and which of them has the selected slot.
fn sheet_rows(farm: Farm, selected: Slot) -> (List<List<tui.Run>>, Size) {
  var rows: List<List<tui.Run>> = [heading_row(0), heading_row(1)]
  var selected_row = 0
  for number in farm.kinds.numbers() {
    if selected is :of_kind(chosen, _) and chosen == number { selected_row = rows.size }
    rows.push(
      [tui.Run { text: "{number} ──", style: map.kind_style(number) }] + Field.all.map(
        field => slot_run(farm, :of_kind(number, field), column_of(field), selected)
      )
    )
  }

  rows.push([])
  rows.push([tui.Run { text: "     For the farm      Price", style: hint_style }])
  for item in Hardware.all {
    if selected == :price(item) { selected_row = rows.size }
    rows.push([
      tui.Run { text: "     {name_column.fit(item.title)} " },
      slot_run(farm, :price(item), price_column, selected),
    ])
  }

  (rows, selected_row)
}

// A title that's wider than its column has only its last word on the second row.
fn heading(field: Field) -> [Str; 2] {
  (start, last_word) = field.title.cut_last(' ')
  if field.title.size > column_of(field).width and last_word is some(word) {
    [start, word]
  } else {
    ["", field.title]
  }
}

fn heading_row(row: Size) -> List<tui.Run> {
  headings = Field.all.map(field => " {column_of(field).fit(heading(field)[row])} ").join("")
  [tui.Run { text: "    {headings}", style: hint_style }]
}

// Names go to the left of their column, and numbers to the right.
fn Column.fit(self, text: Str) -> Text {
  if @is_for_names { unicode.fit(text, @width) } else { text.pad_start(@width) }
}

fn slot_run(farm: Farm, slot: Slot, column: Column, selected: Slot) -> tui.Run {
  text = column.fit(slot.value(farm))
  if slot == selected {
    tui.Run { text: "[{text}]", style: selected_style }
  } else {
    tui.Run { text: " {text} " }
  }
}

fn sheet_keys(edit app: App) {
  for way in Direction.all {
    if ui.is_pressed(way.arrow) or ui.is_pressed(:char(way.letter)) {
      app.sheet.move(app.design.farm, way.dx, way.dy)
    }
  }

  if ui.is_pressed(:enter) or ui.is_pressed(:char(' ')) {
    app.sheet.open(app.sheet.selected(app.design.farm))
  }

  if ui.is_pressed(:char('a')) { app.begin_new_kind() }
  if ui.is_pressed(:char('x')) or ui.is_pressed(:delete) { app.remove_selected_kind() }
  if ui.is_pressed(:char('u')) { app.undo() }
  if ui.is_pressed(:char('U')) { app.redo() }
  if ui.is_pressed(:escape) { app.page = :map }
}

// A dialog takes every key, so what's typed can't quit or open another page.
fn entry_dialog(edit app: App, slot: Slot) {
  (title, value) = (slot.title(app.design.farm), slot.value(app.design.farm))
  ui.dialog("entry", title, width: :fixed(68), () => {
    if not value.is_empty() { ui.label("Now: {value}") }
    if ui.text_input("value", edit app.sheet.typed, placeholder: slot.prompt()) {
      app.accept_entry()
    }

    ui.text(app.notice, style: warning_style)
    ui.label("Enter accept  Esc abandon", style: hint_style)
    if ui.is_pressed(:escape) { app.sheet.entry = none }
  })
}
