// What the screen shows, and what each key does.
import extra/term_ui as ui
import extra/tui { Key, Style }
import ./app { App }
import ./drill_log
import ./paint { Look }
import ./section
import ./site { Site }

// This runs again after every key, so the state may only change inside a handler.
pub fn show(site: Site, look: Look, edit app: App) {
  title_bar(app)
  ui.canvas((edit frame) => section.draw(edit frame, site, app, look))
  ui.column(height: :percent(40), () => drill_log.show(site, app, look))
  ui.label("←→ move  ↑↓ layer  w/s slide  t turn  q quit", style: Style { dim: true })
  handle_keys(site, edit app)
}

fn title_bar(app: App) {
  spot = app.extent.center_of(app.cell)
  ui.label(" {app.heading.title} through {spot.text()}", style: Style { bold: true })
}

fn handle_keys(site: Site, edit app: App) {
  if ui.is_pressed(:left) { app.move(-1) }
  if ui.is_pressed(:right) { app.move(1) }
  if ui.is_pressed(:char('w')) { app.slide(1) }
  if ui.is_pressed(:char('s')) { app.slide(-1) }
  if ui.is_pressed(:up) and site.column(app.cell) is some(column) { app.descend(column, -1) }
  if ui.is_pressed(:down) and site.column(app.cell) is some(column) { app.descend(column, 1) }
  if ui.is_pressed(:char('t')) { app.turn() }
  if ui.is_pressed(:char('q')) { ui.quit() }
}
