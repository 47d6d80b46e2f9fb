// The boxes that open over the section. Each returns false once the user has closed it.
import extra/term_ui as ui
import extra/tui { Style }
import ./app { App }
import ./extent { Point }
import ./history
import ./site { Site }

const wide = ui.Length.percent(90)

const help_lines: List<Text> = [
  "← →  a d    Move along the section. Shift goes ten steps.",
  "w s         Slide the section across the site. Shift goes ten.",
  "↑ ↓         Select the layer above or below.",
  "+ - 0       Zoom in, zoom out, or show everything.",
  "t           Turn the section: west to east, or south to north.",
  "g           Go to an easting and a northing.",
  "h           Show what each survey found at this spot.",
  "q           Quit.",
  "",
  "From and To are depths below the latest surface.",
  "A layer was placed after its first date, and by its second.",
  "Those are further apart at a gap, where a survey missed the spot.",
  "A ? on the surface means that the latest survey missed it.",
  "A floor in digging.csv is the height that a hole was dug down to.",
  "Waste that's found above it afterward is a new layer, a refill.",
  "",
  "Steep drop: over a quarter of the waste went, and over 2.000.",
  "A survey may be wrong or a record missing, so doubt the dates.",
  "Dug by, or dug with no drop: with no floor, the hole may have gone",
  "deeper and been refilled, so waste that reads as old may be newer.",
]

pub fn help() -> Bool { reader("help", "Keys", help_lines) }

pub fn notices(lines: [Text]) -> Bool { reader("notices", "Before you rely on this site", lines) }

pub fn surveys(site: Site, app: App) -> Bool {
  lines = history.lines(site, app.cell)
  title = "Surveys at {app.extent.center_of(app.cell).text()}"
  reader("surveys", title, if lines.is_empty() { ["There's no liner here."] } else { lines })
}

pub data GoTo { typed: Text = "", complaint: Text = "" }

pub fn go_to(edit form: GoTo, edit app: App) -> Bool {
  var is_open = true
  ui.dialog("go to", "Go to a spot", () => {
    example = app.extent.center_of(app.cell)
    ui.text("Type its easting and northing.")
    hint = "{extent.coordinate_text(example.east)} {extent.coordinate_text(example.north)}"
    if ui.text_input("spot", edit form.typed, placeholder: hint) {
      match Point.parse(form.typed) {
        none => form.complaint = "That isn't two numbers."
        some(point) => if app.go_to(point) {
          is_open = false
        } else {
          form.complaint = "That's outside the site."
        }
      }
    }

    ui.label(form.complaint, style: ui.theme().error)
    ui.label("Enter go  Esc close", style: Style { dim: true }, align: :right)
    if ui.is_pressed(:escape) { is_open = false }
  })

  is_open
}

// Shows lines of text, which scroll if they don't fit.
fn reader(name: Str, title: Str, lines: [Text]) -> Bool {
  var is_open = true
  ui.dialog(name, title, width: wide, () => {
    ui.scroll("lines", height: :fit, () => {
      for line in lines { ui.text(line) }
    })

    ui.label("Esc close", style: Style { dim: true }, align: :right)
    if ui.is_pressed(:escape) or ui.is_pressed(:enter) or ui.is_pressed(:char('q')) {
      is_open = false
    }
  })

  is_open
}
