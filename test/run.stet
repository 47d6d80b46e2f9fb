// Types into the built program, PROGRAM, on a terminal of its own, and checks what it draws.
// The site is a large one: 20 surveys of a million cells each.
import exec
import io
import net
import tasks
import extra/tui

// Plays the program's output on `screen`, which is a terminal emulator, until that shows `text`.
fn wait_for(terminal: net.Conn, edit screen: tui.Pane, text: Str) {
  while not screen.frame(0).text().contains(text) {
    output = tasks.limit_waits(60s, () => terminal.next()) catch _ { none }
    _ = screen.push(output else panic("it didn't show {text}, but {screen.frame(0).text()}"))
  }
}

const side = 1000

fn save_level_grid(path: Path, height: Int) {
  header = "ncols {side}\nnrows {side}\nxllcorner 0\nyllcorner 0\ncellsize 1\n"
  row = "{height}.0 ".repeat(side) + "\n"
  io.save(path, header + row.repeat(side), durable: false)
}

// The surface rises by 1 m a year for 19 years, and then drops by 1 m.
fn write_site() {
  io.make_folders("site/surveys")
  save_level_grid("site/liner.asc", 10)
  for year in 2001..2020 {
    save_level_grid("site/surveys/{year}-06-01.asc", year - 1990)
  }

  save_level_grid("site/surveys/2020-06-01.asc", 28)
  trench = "2020-01-06,2020-02-14,0,0,50,1000,Trench,"
  pit = "2020-01-06,2020-02-14,100,0,400,1000,Pit,15.5"
  io.save("site/digging.csv", "from,to,west,south,east,north,note,floor\n{trench}\n{pit}\n")
}

// Starts the program on a terminal, takes these steps, and then quits it.
fn on_terminal<E>(command: exec.Command, steps: fn(net.Conn) fails E) {
  options = exec.Start {
    input: :terminal,
    output: :terminal,
    rows: 24,
    columns: 80,
    input_permit: exec.any_input(),
  }

  :started(child) = exec.start(command, options) else panic("it didn't start")
  terminal = Exec.stream(child, :input) else panic("it has no terminal")
  steps(terminal)
  terminal.add("q".bytes)

  // Read to the end, since it can't end while the terminal's buffer is full.
  while tasks.limit_waits(60s, () => terminal.next()) is not none {}
  if not exec.wait_for_end(child) is :exited(0) { panic("it didn't end cleanly") }
}

fn main() {
  program = Env.get("PROGRAM") else panic("PROGRAM isn't set")
  help = exec.output("{program} --help", timeout: 60s)
  if not (help.contains("--tolerance HEIGHT") and help.contains("0 to 2, in the site's unit")) {
    panic("the help doesn't explain the tolerance: {help}")
  }

  write_site()
  on_terminal("{program} site", terminal => {
    var screen = tui.Pane.new(80, 24, 0)
    wait_for(terminal, edit screen, "18.000 m of waste")
    terminal.add("\x1b[A".repeat(20).bytes)
    wait_for(terminal, edit screen, "0.000  0.947  0.947  2018-06-01 to 2019-06-01")

    // In the trench, the same drop has removed the newest layer and left the rest.
    terminal.add("g20 500\r+++".bytes)
    wait_for(terminal, edit screen, "E 20.5, N 500.5, zoom 8x")
    terminal.add("\x1b[A".repeat(20).bytes)
    wait_for(terminal, edit screen, "0.000  1.000  1.000  2017-06-01 to 2018-06-01")

    // In the pit, all that's above its floor is new.
    terminal.add("g200 500\r".bytes)
    wait_for(terminal, edit screen, "0.000 12.500 12.500  2019-06-01 to 2020-06-01 refill")
  })

  // With a tolerance of 1 m, each rise only counts together with the next.
  on_terminal("{program} site --tolerance 1", terminal => {
    var screen = tui.Pane.new(80, 24, 0)
    wait_for(terminal, edit screen, "18.000 m of waste")
    terminal.add("\x1b[A".repeat(20).bytes)
    wait_for(terminal, edit screen, "0.000  2.000  2.000  2017-06-01 to 2018-06-01")
    terminal.add("h".bytes)
    wait_for(terminal, edit screen, "2019-06-01     29.000  no change, within tolerance")
    terminal.add("\r".bytes)
  })

  // The last survey is misplaced, and the liner's north-west height has lost a digit. The survey of
  // 2019 is now the latest, so it counts at its own height.
  io.rename("site/surveys/2020-06-01.asc", "site/2020-06-01.asc")
  io.save(
    "site/liner.asc",
    io.read_text("site/liner.asc").replace("\ncellsize 1\n10.0", "\ncellsize 1\n0.0"),
  )
  on_terminal("{program} site --tolerance 1", terminal => {
    var screen = tui.Pane.new(80, 24, 0)
    wait_for(terminal, edit screen, "A liner height may be wrong near E 0.5, N 999.5.")
    wait_for(terminal, edit screen, "2020-06-01.asc was left out, because it isn't in surveys/.")
    terminal.add("\r".bytes)
    wait_for(terminal, edit screen, "19.000 m of waste")
  })
}
