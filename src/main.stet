// landfill SITE
//
// Shows cross-sections of the landfill whose surveys are in the folder SITE.
import cli
import io
import screen_io { ScreenIo }
import system
import terminal
import extra/term_ui as ui
import ./demo
import ./folder { Loaded }
import ./length { Unit }
import ./paint { Look }
import ./tolerance { Tolerance }
import ./view

// Shows a landfill's layers by date. SITE holds liner.asc, surveys/YYYY-MM-DD.asc and digging.csv.
data Options {
  site: cli.File?,
  demo: Bool,       // show a made-up site
  unit: Unit = :m,  // the unit that the files use

  // an older survey this near the last surface counts as unchanged: 0 to 2, in the site's unit
  tolerance: Tolerance = Tolerance {},
} where demo == (site is none), "give either a SITE folder or --demo"

Options is cli.Cli {
  site as "SITE", unit as "--unit", tolerance as "--tolerance HEIGHT"
}

// How long the program has to finish after a signal such as SIGTERM.
const time_to_stop = 5s

// Takes over the terminal, runs the view until it ends, and then puts the terminal back.
fn run_on_screen(loaded: Loaded, unit: Unit) -> ui.Ending {
  var state = view.State.new(loaded.site, loaded.notices)
  (ending, received) = terminal.full_screen(time_to_stop, screen => with ScreenIo = screen.io() {
    look = Look { unit, has_color: ScreenIo.palette() is :ansi256 | :true_color }
    ui.run(edit state, (edit draft, edit provider) => with ui.View = edit provider {
      view.show(loaded.site, look, edit draft)
    })
  })

  // If a signal stopped the program, it exits by that signal once main has returned.
  if received is some(signal) { Signals.exit_with_signal(signal) }
  ending
}

fn load(options: Options) -> Loaded {
  if options.site is some(site) {
    folder.load(site.path(), options.tolerance)
  } else {
    Loaded { site: demo.site(options.tolerance), notices: [] }
  }
}

fn main() -> u8 {
  options = cli.read<Options>("landfill") catch e { return cli.report(e) }
  loaded = load(options) catch e {
    return io.report(1, system.unquoted_line("landfill: {e.file}: {e.reason}"))
  }

  ending = run_on_screen(loaded, options.unit) catch e {
    return io.report(1, "landfill: can't use the terminal: {e}")
  }

  match ending {
    :quit => 0
    :interrupted => 130  // as a shell reports Ctrl-C
  }
}
