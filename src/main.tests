// These tests run the real main on a fake terminal. Time is simulated, so waiting takes no time.
import sockets { FakeSignals }
import system { FakeDisk, FakeEnv, FakeLog, FakeStdin, FakeStdout }
import unix { FakeTerminal }
import ./fixtures { asc, floors_header, records_header }

fn disk_with_site() -> FakeDisk {
  var disk = FakeDisk.new()
  disk.files["site/liner.asc"] = copy asc(["10"]).bytes
  disk.files["site/surveys/2010-06-01.asc"] = copy asc(["14.5"]).bytes
  disk.files["site/digging.csv"] = copy records_header.bytes
  disk
}

with Env = FakeEnv { vars: Map(), arguments: ["site", "--unit", "ft"] },
  Fs, Disk, FileInfo, FileControl = disk_with_site(),
  Log = FakeLog.new(),
  Signals = FakeSignals.new(),
  Stdin = FakeStdin { input: [], stays_open: true },
  Stdout, Console = FakeStdout.new(),
  Terminal = FakeTerminal.new()

test "q quits, and the terminal is put back" {
  // If the q were lost, the program would rightly keep running.
  run_as_written()
  Stdin.after(2s, "q")
  expect main() == 0 and Terminal.mode is :normal
  expect Stdout.out.contains("4.500 ft of waste")
}

test "it draws in color only if the terminal has enough colors" {
  run_as_written()
  (vars, has_color) = each(
    ([("TERM", "xterm-256color"), ("LANG", "C")], true),
    ([("TERM", "xterm"), ("COLORTERM", "truecolor")], true),
    ([("TERM", "xterm"), ("LANG", "C")], false),
    ([("TERM", "xterm-256color"), ("NO_COLOR", "1")], false),
  )
  for (name, value) in vars { Env.vars[name] = value }
  Stdin.after(1s, "q")
  expect main() == 0 and Stdout.out.contains("year's last digit") == not has_color
}

test "Ctrl-C isn't a success" {
  run_as_written()
  Stdin.after(1s, "\x03")
  expect main() == 130
}

test "the terminal is put back after SIGTERM" {
  run_as_written()  // If the signal were lost, the program would rightly keep running.
  Signals.after(1s, :term)
  _ = main()
  expect Terminal.mode is :normal and Signals.exit_signal == :term
}

test "it says so if there's no terminal" {
  Terminal.attached = false
  expect main() == 1 and Log.lines.any(line => line.contains("can't use the terminal"))
}

test "a damaged file is named, and nothing is drawn" {
  Fs.files["site/surveys/2010-06-01.asc"] = copy asc(["high"]).bytes
  expect main() == 1 and Stdout.out.is_empty()
  expect Log.lines == ["landfill: surveys/2010-06-01.asc: line 6: expected a name and a number"]
}

test "a floor that isn't a height is refused" {
  record = "2018-01-01,2018-02-01,100,200,110,210,,{each("deep", "nan", "2000000")}\n"
  Fs.files["site/digging.csv"] = concat([floors_header, record])
  expect main() == 1 and Stdout.out.is_empty()
  expect Log.lines
    == ["landfill: digging.csv: floor: must be a height, within a million units of zero, on line 2"]
}

test "a site in degrees is refused" {
  in_degrees = "ncols 2\nnrows 1\nxllcorner -93.25\nyllcorner 44.9\ncellsize 0.00002\n10 10\n"
  Fs.files["site/liner.asc"] = copy in_degrees.bytes
  Fs.files["site/surveys/2010-06-01.asc"] = copy in_degrees.bytes
  Stdin.after(1s, "q")
  expect main() == 1 and Stdout.out.is_empty()
  expect Log.lines == [
    "landfill: liner.asc: its cells are smaller than 0.001, so it may be in degrees. "
      + "Its coordinates need the same unit as its heights",
  ]
}

test "it needs either a site or the demo" {
  Env.arguments = if each(true, false) { [] } else { ["site", "--demo"] }
  expect main() == 2 and Log.lines.any(line => line.contains("either a SITE folder or --demo"))
}

test "the tolerance applies to a site in either unit, and is 0 unless it's given" {
  run_as_written()
  Fs.files["site/surveys/2011-06-01.asc"] = copy asc(["14.8"]).bytes
  Fs.files["site/surveys/2012-06-01.asc"] = copy asc(["15"]).bytes
  (option, layers) = each(
    ("", 3),
    ("--tolerance 0", 3),
    ("--tolerance 0.299", 3),
    ("--tolerance 0.3", 2),
    ("--tolerance 2", 2),
  )
  unit = each("m", "ft")
  Env.arguments = "site --unit {unit} {option}".words().map(word => "{word}")
  Stdin.after(1s, "q")
  expect main() == 0 and Stdout.out.contains("5.000 {unit} of waste")
  expect Stdout.out.contains("Placed, layer {layers} of {layers}")
}

test "the tolerance applies to the demo" {
  run_as_written()
  tolerance = each("0", "0.5")
  Env.arguments = ["--demo", "--tolerance", tolerance]
  Stdin.after(1s, "h")
  Stdin.after(2s, "q")
  Stdin.after(3s, "q")
  expect main() == 0 and Stdout.out.contains("tolerance") == (tolerance != "0")
}

test "a tolerance that isn't from 0 to 2 is refused" {
  Env.arguments = ["site", "--tolerance", each("-0.1", "2.001", "nan", "wide")]
  expect main() == 2 and Stdout.out.is_empty()
  expect Log.lines == ["landfill: --tolerance has to be a height from 0 to 2 (see --help)"]
}

test "a notice is shown before anything else" {
  run_as_written()
  io.remove("site/digging.csv")
  Stdin.after(1s, "\r")
  Stdin.after(2s, "q")
  expect main() == 0 and Stdout.out.contains("There's no digging.csv")
}

test "at 80 by 24, the liner's notice is in sight above 24 others" {
  run_as_written()
  Fs.files["site/liner.asc"] = copy asc(["100 100 100", "100 0 100", "100 100 100"], 0, 0).bytes
  io.remove("site/surveys/2010-06-01.asc")
  for year in 2015..2027 {
    for ending in ["asc", "tif", "tfw"] {
      Fs.files["site/surveys/{year}-06-01.{ending}"] = copy asc(["130 130 130"; 3], 0, 0).bytes
    }
  }

  Stdin.after(1s, "\x03")
  expect main() == 130 and Stdout.out.contains("surveys/2015-06-01.tfw was left out")
  expect not Stdout.out.contains("surveys/2026-06-01.tif")
  expect Stdout.out.contains("A liner height may be wrong near E 15, N 15.")
}

test "a floor that may be a depth has a notice, and is still used" {
  run_as_written()
  Fs.files["site/surveys/2011-06-01.asc"] = copy asc(["14"]).bytes
  Fs.files["site/digging.csv"] =
    concat([floors_header, "2011-01-01,2011-02-01,100,200,110,210,Pit,5\n"])
  Stdin.after(1s, "\r")
  Stdin.after(2s, "q")
  expect main() == 0 and Stdout.out.contains("may be a depth")
  expect Stdout.out.contains("0.000  4.000  4.000  2010-06-01 to 2011-06-01 refill")
}

test "a survey in the future has a notice, and is then the latest surface" {
  run_as_written()
  Fs.files["site/surveys/2091-06-01.asc"] = copy asc(["17"]).bytes
  Stdin.after(1s, "\r")
  Stdin.after(2s, "q")
  expect main() == 0
  expect Stdout.out.contains("surveys/2091-06-01.asc is dated in the future")
  expect Stdout.out.contains("7.000 ft of waste")
}
