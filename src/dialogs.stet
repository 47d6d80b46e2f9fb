// The boxes that open over the section. Each returns false once the user has closed it.
import extra/term_ui as ui
import extra/tui { Style }
import ./app { App }
import ./history
import ./site { Site }

const wide = ui.Length.percent(90)

pub fn surveys(site: Site, app: App) -> Bool {
  lines = history.lines(site, app.cell)
  title = "Surveys at {app.extent.center_of(app.cell).text()}"
  reader("surveys", title, if lines.is_empty() { ["There's no liner here."] } else { lines })
}

// Shows lines of text, which scroll if they don't fit.
fn reader(name: Str, title: Str, lines: [Text]) -> Bool {
  var is_open = true
  ui.dialog(name, title, width: wide, () => {
    ui.scroll("lines", height: :fit, () => {
      for line in lines { ui.text(line) }
    })

    ui.label("Esc close", style: Style { dim: true }, align: :right)
    if ui.is_pressed(:escape) or ui.is_pressed(:enter) or ui.is_pressed(:char('q')) {
      is_open = false
    }
  })

  is_open
}
