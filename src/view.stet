// What the screen shows, and what each key does.
import extra/term_ui as ui
import extra/tui { Style }
import ./app { App }
import ./chart
import ./dialogs
import ./drill_log
import ./paint { Look }
import ./plan
import ./site { Site }

const key_line = "←→ move  ↑↓ layer  w/s slide  +/- zoom  t turn  g go  h history  ? help  q quit"
const long_step = 10

// The map and the drill log get this much of the screen's height, or more if the log needs it.
const lower_percent = 40

// The map gets the width that the drill log doesn't need, and is left out if that's too little.
const min_map_width = 12
const panel_gap = 2

pub type Dialog = help | notices(List<Text>) | surveys | go_to(dialogs.GoTo)

pub data State { app: App, dialog: Dialog? = none }

pub fn State.new(site: Site, notices: [Text]) -> State {
  State {
    app: App.new(site),
    dialog: if notices.is_empty() { none } else { :notices(copy notices) },
  }
}

// This runs again after every key, so the state may only change inside a handler.
pub fn show(site: Site, look: Look, edit state: State) {
  ui.with_size((columns, rows) => {
    title_bar(state.app)
    ui.canvas((edit frame) => chart.draw(edit frame, site, state.app, look))
    lower_rows = max(rows * lower_percent / 100, drill_log.min_height(site, state.app))
    lower_panels(site, look, state.app, columns, lower_rows)
    ui.label(key_line, style: Style { dim: true })
  })

  handle_keys(site, edit state.app)
  if ui.is_pressed(:char('?')) { state.dialog = :help }
  if ui.is_pressed(:char('h')) { state.dialog = :surveys }
  if ui.is_pressed(:char('g')) { state.dialog = :go_to(dialogs.GoTo {}) }

  edit dialog = state.dialog else return
  is_open = match edit dialog {
    :help => dialogs.help()
    :notices(lines) => dialogs.notices(lines)
    :surveys => dialogs.surveys(site, state.app)
    :go_to(form) => dialogs.go_to(edit form, edit state.app)
  }

  if not is_open { state.dialog = none }
}

fn title_bar(app: App) {
  spot = app.extent.center_of(app.cell)
  title = " {app.heading.title} through {spot.text()}, zoom {app.zoom}x"
  ui.label(title, style: Style { bold: true })
}

fn lower_panels(site: Site, look: Look, app: App, columns: Size, rows: Size) {
  map_width = min(columns - drill_log.width(site, look) - panel_gap, 4 * rows)
  ui.row(height: :fixed(rows), gap: panel_gap, () => {
    if map_width >= min_map_width {
      ui.canvas(width: :fixed(map_width), (edit frame) => plan.draw(edit frame, site, app, look))
    }

    ui.column(width: :fill, () => drill_log.show(site, app, look))
  })
}

fn handle_keys(site: Site, edit app: App) {
  if ui.is_pressed(:left) or ui.is_pressed(:char('a')) { app.move(-1) }
  if ui.is_pressed(:right) or ui.is_pressed(:char('d')) { app.move(1) }
  if ui.is_pressed(:left, mods: :shift) or ui.is_pressed(:char('A')) { app.move(-long_step) }
  if ui.is_pressed(:right, mods: :shift) or ui.is_pressed(:char('D')) { app.move(long_step) }
  if ui.is_pressed(:char('w')) { app.slide(1) }
  if ui.is_pressed(:char('s')) { app.slide(-1) }
  if ui.is_pressed(:char('W')) { app.slide(long_step) }
  if ui.is_pressed(:char('S')) { app.slide(-long_step) }
  if ui.is_pressed(:char('+')) or ui.is_pressed(:char('=')) { app.zoom_in() }
  if ui.is_pressed(:char('-')) { app.zoom_out() }
  if ui.is_pressed(:char('0')) { app.show_all() }
  if ui.is_pressed(:up) and site.column(app.cell) is some(column) { app.descend(column, -1) }
  if ui.is_pressed(:down) and site.column(app.cell) is some(column) { app.descend(column, 1) }
  if ui.is_pressed(:char('t')) { app.turn() }
  if ui.is_pressed(:char('q')) { ui.quit() }
}
