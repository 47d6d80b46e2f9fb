// These tests run the real main on a fake terminal. Time is simulated, so waiting takes no time.
import sockets { FakeSignals }
import system { FakeEnv, FakeLog, FakeStdin, FakeStdout }
import unix { FakeTerminal }
import ./disks { disk_with_site, write, write_site, write_spot }
import ./fixtures { asc, dug_in, grid_header, record }

with Env = FakeEnv { vars: Map(), arguments: ["site", "--unit", "ft"] },
  Fs, Disk, FileInfo, FileControl = disk_with_site(),
  Log = FakeLog.new(),
  Signals = FakeSignals.new(),
  Stdin = FakeStdin { input: [], stays_open: true },
  Stdout, Console = FakeStdout.new(),
  Terminal = FakeTerminal.new()

test "q quits, and the terminal is put back" {
  // If the q were lost, the program would rightly keep running.
  run_as_written()
  write_spot("104.5")
  Stdin.after(2s, "q")
  expect main() == 0 and Terminal.mode is :normal
  expect Stdout.out.contains("4.500 ft of waste")
}

test "it draws in color only if the terminal has enough colors" {
  run_as_written()
  (vars, has_color) = each(
    ([("TERM", "xterm-256color"), ("LANG", "C")], true),
    ([("TERM", "xterm"), ("COLORTERM", "truecolor")], true),
    ([("TERM", "xterm"), ("LANG", "C")], false),
    ([("TERM", "xterm-256color"), ("NO_COLOR", "1")], false),
  )
  for (name, value) in vars { Env.vars[name] = value }
  Stdin.after(1s, "q")
  expect main() == 0 and Stdout.out.contains("year's last digit") == not has_color
}

test "Ctrl-C isn't a success" {
  run_as_written()
  Stdin.after(1s, "\x03")
  expect main() == 130
}

test "the terminal is put back after SIGTERM" {
  run_as_written()  // If the signal were lost, the program would rightly keep running.
  Signals.after(1s, :term)
  _ = main()
  expect Terminal.mode is :normal and Signals.exit_signal == :term
}

test "it says so if there's no terminal" {
  Terminal.attached = false
  expect main() == 1 and Log.lines.any(line => line.contains("can't use the terminal"))
}

test "a damaged file is named, and nothing is drawn" {
  write("surveys/2015-06-01.asc", asc(["high"]))
  expect main() == 1 and Stdout.out.is_empty()
  expect Log.lines == ["landfill: surveys/2015-06-01.asc: line 6: expected a name and a number"]
}

test "only the first fault is named: a survey's, the records', and then an empty liner's" {
  survey = asc(["110 110 110"; 3])
  write_site(asc(["-9999 -9999 -9999"; 3]), [survey], record("2016-02-01", "2016-01-01"))
  write("surveys/june.asc", survey)
  expect main() == 1
  io.remove("site/surveys/june.asc")
  expect main() == 1
  io.remove("site/digging.csv")
  expect main() == 1
  expect Log.lines == [
    "landfill: surveys/june.asc: its name isn't a date such as 2019-06-30",
    "landfill: digging.csv: the digging ends before it starts, on line 2",
    "landfill: liner.asc: every height is missing",
  ]
}

test "a floor that isn't a height is refused" {
  write_spot("104.5", dug_in(2018, each("deep", "nan", "2000000")))
  expect main() == 1 and Stdout.out.is_empty()
  expect Log.lines
    == ["landfill: digging.csv: floor: must be a height, within a million units of zero, on line 2"]
}

test "a site in degrees is refused" {
  in_degrees = grid_header(2, 1, "-93.25", "44.9", cell_size: "0.00002") + "10 10\n"
  write_site(in_degrees, [in_degrees])
  Stdin.after(1s, "q")
  expect main() == 1 and Stdout.out.is_empty()
  expect Log.lines == [
    "landfill: liner.asc: its cells are smaller than 0.001, so it may be in degrees. "
      + "Its coordinates need the same unit as its heights",
  ]
}

test "it needs either a site or the demo" {
  Env.arguments = if each(true, false) { [] } else { ["site", "--demo"] }
  expect main() == 2 and Log.lines.any(line => line.contains("either a SITE folder or --demo"))
}

test "the tolerance applies to a site in either unit, and is 0 unless it's given" {
  run_as_written()
  write_spot("104.5 104.8 105")
  (option, layers) = each(
    ("", 3),
    ("--tolerance 0", 3),
    ("--tolerance 0.299", 3),
    ("--tolerance 0.3", 2),
    ("--tolerance 2", 2),
  )
  unit = each("m", "ft")
  Env.arguments = "site --unit {unit} {option}".words().map(word => "{word}")
  Stdin.after(1s, "q")
  expect main() == 0 and Stdout.out.contains("5.000 {unit} of waste")
  expect Stdout.out.contains("Placed, layer {layers} of {layers}")
}

test "the tolerance applies to the demo" {
  run_as_written()
  tolerance = each("0", "0.5")
  Env.arguments = ["--demo", "--tolerance", tolerance]
  Stdin.after(1s, "h")
  Stdin.after(2s, "q")
  Stdin.after(3s, "q")
  expect main() == 0 and Stdout.out.contains("tolerance") == (tolerance != "0")
}

test "a tolerance that isn't from 0 to 2 is refused" {
  Env.arguments = ["site", "--tolerance", each("-0.1", "2.001", "nan", "wide")]
  expect main() == 2 and Stdout.out.is_empty()
  expect Log.lines == ["landfill: --tolerance has to be a height from 0 to 2 (see --help)"]
}

test "a notice is shown before anything else" {
  run_as_written()
  io.remove("site/digging.csv")
  Stdin.after(1s, "\r")
  Stdin.after(2s, "q")
  expect main() == 0 and Stdout.out.contains("There's no digging.csv")
}

test "at 80 by 24, the liner's notice is in sight above 24 others" {
  run_as_written()
  write_site(asc(["100 100 100", "100 0 100", "100 100 100"], 0, 0), [])
  for year in 2015..2027 {
    for ending in ["asc", "tif", "tfw"] {
      write("surveys/{year}-06-01.{ending}", asc(["130 130 130"; 3], 0, 0))
    }
  }

  Stdin.after(1s, "\x03")
  expect main() == 130 and Stdout.out.contains("surveys/2015-06-01.tfw was left out")
  expect not Stdout.out.contains("surveys/2026-06-01.tif")
  expect Stdout.out.contains("A liner height may be wrong near E 15, N 15.")
}

test "a floor that may be a depth has a notice, and is still used" {
  run_as_written()
  write_spot("104.5 104", record("2016-01-01", "2016-02-01", floor: "5", note: "Pit"))
  Stdin.after(1s, "\r")
  Stdin.after(2s, "q")
  expect main() == 0 and Stdout.out.contains("may be a depth")
  expect Stdout.out.contains("0.000  4.000  4.000  2015-06-01 to 2016-06-01 refill")
}

test "a survey in the future has a notice, and is then the latest surface" {
  run_as_written()
  write_spot("104.5")
  write("surveys/2091-06-01.asc", asc(["107"]))
  Stdin.after(1s, "\r")
  Stdin.after(2s, "q")
  expect main() == 0
  expect Stdout.out.contains("surveys/2091-06-01.asc is dated in the future")
  expect Stdout.out.contains("7.000 ft of waste")
}
