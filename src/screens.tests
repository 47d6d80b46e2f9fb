// Runs the view with no terminal, and reads its screen back, for the tests of what a user sees.
import extra/term_ui as ui
import extra/tui { Frame }
import ./borehole
import ./extent { Cell }
import ./fixtures { first_cell }
import ./length { Unit }
import ./paint { Look }
import ./site { Site }
import ./view { State }

pub const up = "\x1b[A"
pub const down = "\x1b[B"
pub const right = "\x1b[C"
pub const left = "\x1b[D"

pub type Screen { site: Site, look: Look, state: State, pub session: ui.Session }

pub fn Screen.new(
  take site: Site,
  size: (Int, Int) = (80, 24),
  look: Look = Look { unit: :m, has_color: true },
  notices: [Text] = [],
) -> Screen {
  Screen { state: State.new(site, notices), site, look, session: ui.Session.new(size) }
}

pub fn Screen.render(edit self) -> Frame {
  @session.render((edit provider) => with ui.View = edit provider {
    view.show(@site, @look, edit @state)
  })
}

pub fn frame_after(keys: Str, site: Site, size: (Int, Int) = (80, 24), unit: Unit = :m) -> Frame {
  var screen = Screen.new(site, size, Look { unit, has_color: true })
  screen.session.send_keys(keys)
  screen.render()
}

// The words of the selected row of the drill log.
pub fn selected_row(screen: Str) -> Text {
  (_, rest) = screen.cut_text("▶")
  (rest else panic("a layer is selected")).lines()[0].replace("▀", "").words().list().join(" ")
}

// The warnings in the drill log, a line for each.
pub fn warnings_on(screen: Str) -> Text {
  screen.lines().filter_map(line => line.cut_text("! ").1).join("\n")
}

// A cell's drill log at 80 by 24: its warnings, and then each layer's thickness and dates.
pub fn log_of(site: Site, cell: Cell = first_cell) -> List<Text> {
  center = site.extent().center_of(cell)
  go = "g{center.east} {center.north}\r"
  count = borehole.layers(site.column(cell) else panic("it has a liner")).size
  rows = List.filled_by(count, at => {
    screen = frame_after(go + up.repeat(count) + down.repeat(at), site).text()
    selected_row(screen).words().list()[2..].join(" ")
  })

  warnings_on(frame_after(go, site).text()).lines().map(line => "! {line}") + rows
}

// The dates in the log of a layer that was found in that year, with no gap.
pub const in_2016 = "2015-06-01 to 2016-06-01"
pub const in_2017 = "2016-06-01 to 2017-06-01"
pub const in_2018 = "2017-06-01 to 2018-06-01"
pub const in_2019 = "2018-06-01 to 2019-06-01"
