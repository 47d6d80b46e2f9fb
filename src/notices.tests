// The notices that a site gets as it's loaded.
import io
import tasks
import ./disks { disk_with_site, refusal, write, write_site }
import ./fixtures {
  asc, first_cell, first_cell_edges, floors_header, grid_header, records_header, site_of,
}
import ./folder { load }

with Fs, Disk, FileInfo, FileControl = disk_with_site()

// Whether a refusal or a notice names the file.
fn is_doubted(file: Str) -> Bool {
  loaded = load("site") catch e { return e.file == file }
  loaded.notices.any(notice => notice.starts_with(file))
}

// A step in the liner.

// Makes the site a square of 3 by 3 cells from E 0, N 0, with no records and one survey, of 130.
// The liner's rows are given with the northern one first.
fn write_square(liner: [Text], cell_size: Str = "10") {
  write_site(asc(liner, 0, 0, cell_size), [asc(["130 130 130"; 3], 0, 0, cell_size)])
}

fn with_middle(height: Str) -> List<Text> { ["100 100 100", "100 {height} 100", "100 100 100"] }

fn step_notice(spot: Str, drop: Str) -> Text {
  "A liner height may be wrong near {spot}. That cell is {drop} below one beside it."
}

test "a liner cell that's far below the others has a notice, and is still used" {
  (height, drop, depth) = each(("0", "100.000", 130_000), ("89.999", "10.001", 40_001))
  write_square(with_middle(height))
  loaded = load("site")
  expect loaded.notices == [step_notice("E 15, N 15", drop)]
  expect loaded.site.depth(Cell { column: 1, row: 1 }) == depth
}

test "a step in the liner is more than the cell size, and more than 2.000" {
  (cell_size, gentle, steep) = each(
    ("10", "90", "89.999"),
    ("10", "110", "110.001"),
    ("10", "-9999", "-9998"),
    ("1", "98", "97.999"),
    ("2.01", "97.99", "97.989"),  // As floats, 2.01 times 1000 is less than 2010.
    ("2.0006", "98", "97.999"),
  )
  write_square(with_middle(gentle), cell_size)
  expect load("site").notices.is_empty()

  write_square(with_middle(steep), cell_size)
  expect load("site").notices is [notice] and notice.starts_with("A liner height may be wrong")
}

test "the liner's notice comes before all others, even those of its own file" {
  write_square(with_middle("0"))
  write("liner.asc", io.read_text("site/liner.asc").trim())
  write("surveys/2015-06-01.tif", "?")
  expect load("site").notices == [
    step_notice("E 15, N 15", "100.000"),
    "liner.asc doesn't end in a line break, so its south-east height may be cut short.",
    "surveys/2015-06-01.tif was left out, because it isn't an .asc file.",
  ]
}

type Quarters = Int where -8 <= it <= 12
type CellQuarters = Int where 1 <= it <= 16

// Heights and the cell size are drawn in quarters of a unit, so that they often tie.
test "any liner with a step has one notice, of its largest, and keeps its heights" (
  levels: [Quarters?; 9],
  size: CellQuarters,
) {
  words = levels.map(level => level.map(quarters => length.text(250 * quarters)) else "-9999")
  write_square([6, 3, 0].map(at => words[at..at + 3].join(" ")), length.text(250 * size))
  if levels.all(level => level is none) {
    expect refusal() == "liner.asc: every height is missing"
    return
  }

  loaded = load("site")
  var steps = List<(Int, Text)>()
  for low in 0..9 {
    cell = Cell { column: low % 3, row: low / 3 }
    expect loaded.site.column(cell)?.liner == levels[low].map(quarters => 250 * quarters)

    spot = loaded.site.extent().center_of(cell).text()
    for high in 0..9 {
      (some(bottom), some(top)) = (levels[low], levels[high]) else continue
      is_beside = (high % 3 - cell.column).abs() + (high / 3 - cell.row).abs() == 1
      if is_beside and top - bottom > max(size, 8) {
        steps.push((top - bottom, step_notice(spot, length.text(250 * (top - bottom)))))
      }
    }
  }

  if steps.map(step => step.0).max() is some(largest) {
    expect loaded.notices is [notice] and steps.has((largest, notice))
  } else {
    expect loaded.notices.is_empty()
  }
}

// Files that are left out.

test "a survey in another format, or beside the liner, has a notice that it was left out" {
  (file, reason) = each(
    ("surveys/2018-06-01.xml", "it isn't an .asc file"),
    ("surveys/2018-06-01.asc.aux.xml", "it isn't an .asc file"),
    ("2018-06-01.ASC", "it isn't in surveys/"),
    ("2015-06-01.asc", "it isn't in surveys/"),
    ("liner.ASC", "it isn't in surveys/"),
  )
  before = load("site").site.column(first_cell)
  write(file, asc(["30 30"]))
  loaded = load("site")
  expect loaded.notices == ["{file} was left out, because {reason}."]
  expect loaded.site.column(first_cell) == before
}

test "a loaded survey's sidecars have no notice, and nor do the liner's" {
  date = each("2015-06-01", "2016-06-01")
  for ending in ["xml", "asc.aux.xml", "PRJ", "asc.ovr"] { write("surveys/{date}.{ending}", "?") }
  for file in ["liner.prj", "liner.asc.aux.xml", "._liner.asc"] { write(file, "?") }
  expect load("site").notices.is_empty()
}

test "on a disk that ignores capitals, the liner isn't taken for a stray grid" {
  io.rename("site/liner.asc", "site/Liner.ASC")
  Fs.ignores_case = true
  expect load("site").notices.is_empty()
}

test "a site whose own folder can't be listed still loads, with a notice" {
  Fs.list.answer_next(:failed(:denied))
  expect load("site").notices
    == ["The site's folder couldn't be checked for stray surveys: access is denied."]
}

table Stem | written: Str {
  surveyed | "2015-06-01"
  later    | "2017-06-01"
  longer   | "2015-06-01 copy"
  shorter  | "2015-06"
  liner    | "liner"
  hidden   | ".2017-06-01"
}

table Ending | written: Str   | is_sidecar: Bool {
  asc        | ".asc"         | false
  prj        | ".prj"         | true
  xml        | ".xml"         | true
  ovr        | ".ovr"         | true
  aux_xml    | ".asc.aux.xml" | true
  tif        | ".tif"         | false
  bare       | ""             | false
}

data Extra { is_in_surveys: Bool, stem: Stem, ending: Ending, is_upper: Bool }

fn Extra.file(self) -> Text {
  ending = if @is_upper { @ending.written.upper_ascii() } else { "{@ending.written}" }
  "{if @is_in_surveys { "surveys/" } else { "" }}{@stem.written}{ending}"
}

test "whatever else is in the folders, each file that may be a survey is loaded or named" (
  extras: List<Extra>,
) {
  for extra in extras { write(extra.file(), asc(["15 15"])) }

  // The site is refused for a grid in surveys/ that has no date of its own.
  loaded = load("site") catch e {
    expect e.file.starts_with("surveys")
    expect extras.any(extra => extra.is_in_surveys and extra.ending is :asc)
    return
  }

  dates = loaded.site.surveys.map(survey => "{survey.date}")
  var left_out = Set<Text>()
  for extra in extras {
    is_accounted_for = if extra.is_in_surveys {
      dates.has(extra.stem.written) and (extra.ending is :asc or extra.ending.is_sidecar)
    } else {
      extra.ending is not :asc or extra.file() == "liner.asc"
    }

    if not is_accounted_for and extra.stem is not :hidden { left_out.add(extra.file()) }
  }

  named = loaded.notices.map(notice => "{notice.cut_text(" was left out, because ").0}")
  expect named.sorted() == left_out.keys().sorted()
}

// Surveys in the future.

// Adds a survey that's dated this many days from today, and returns its file.
fn add_survey_in(days: Int) -> Text {
  date = time.date(Clock.now()).plus_days(days) else panic("that's a date")
  write("surveys/{date}.asc", asc(["15 15"]))
  "surveys/{date}.asc"
}

test "at any hour, a survey has a notice from two days ahead" {
  _ = tasks.sleep(1h * each(0..24))
  days = each(-1..=3)
  expect is_doubted(add_survey_in(days)) == (days >= 2)
}

type DaysAhead = Int where -5000 <= it <= 2_000_000
type DaysLater = Int where 0 <= it <= 4000

test "on any day, the notices name just the surveys after tomorrow, and all are loaded" (
  later: DaysLater,
  offsets: Set<DaysAhead>,
) {
  // The site's own surveys are put before any date that's drawn.
  io.rename("site/surveys/2015-06-01.asc", "site/surveys/2010-06-01.asc")
  io.rename("site/surveys/2016-06-01.ASC", "site/surveys/2011-06-01.ASC")

  _ = tasks.sleep(24h * later)
  var future = List<Text>()
  for days in offsets.keys().sorted() {
    file = add_survey_in(days)
    if days > 1 { future.push(file) }
  }

  loaded = load("site")
  expect loaded.site.surveys.size == 2 + offsets.size
  expect loaded.notices.size == future.size
  for i, file in future {
    expect loaded.notices[i].starts_with(file) and loaded.notices[i].contains("in the future")
  }
}

// Records that may not be what was meant.

test "there's a notice if there are no records" {
  io.remove("site/digging.csv")
  expect load("site").notices
    == ["There's no digging.csv, so every drop in height is taken as settling."]
}

test "there's a notice for a survey or a record that has no effect" {
  write("surveys/2017-06-01.tif", "?")
  write("digging.csv", "{records_header}2016-01-01,2016-01-01,0,0,5,5,Pit\n")
  expect load("site").notices == [
    "surveys/2017-06-01.tif was left out, because it isn't an .asc file.",
    "This digging record covers no cell of the site: Pit, 2016-01-01.",
  ]
}

test "digging that's planned has no notice" {
  write("digging.csv", "{records_header}2091-01-01,2091-01-09,{first_cell_edges},\n")
  expect load("site").notices.is_empty()
}

test "a record has to cover the center of a cell" {
  records = "2015-01-01,2015-01-01,104,204,106,206,,\n2015-01-01,2015-01-01,106,200,120,220,,\n"
  too_far_north = "2015-01-01,2015-01-01,100,206,120,220,,\n"
  site = site_of(asc(["1"]), [asc(["1"])], records + too_far_north)
  expect site.digs.map(dig => covers_a_cell(dig, site.extent())) == [true, false, false]
}

// The notices for one record, which covers the cells from the west edge to `east`.
fn notices_for(floor: Str, liner: Str, east: Int = 120) -> List<Text> {
  write("liner.asc", asc([liner]))
  write("digging.csv", "{floors_header}2016-01-01,2016-01-01,100,200,{east},210,Pit,{floor}\n")
  load("site").notices
}

test "a floor that's below the liner wherever it was dug has a notice" {
  (liner, east) = each(("100 100", 120), ("5.001 -9999", 120), ("14 4", 110))
  expect notices_for("5", liner, east) == [
    "This record's floor is below the liner, so it may be a depth: "
      + "Pit, 2016-01-01, floor 5.000.",
  ]
}

test "a floor has no notice if it's blank, is on or above the liner anywhere, or is over none" {
  expect notices_for(each("", "100"), "100 100").is_empty()
  expect notices_for("5", each("14 4", "4 14")).is_empty()
  expect notices_for("5", "-9999 100", east: 110).is_empty()
  expect notices_for("5", "100 100", east: 101)
    == ["This digging record covers no cell of the site: Pit, 2016-01-01, floor 5.000."]
}

type Base = Int where 0 <= it <= 4
type Level = Int where 0 <= it <= 9
type Across = Int where 0 <= it <= 2

// The site is 3 cells by 2. The dig covers one row, from the cell `first` to its east or west end.
test "a floor is below the liner just if it's so at each cell that was dug" (
  bases: [Base; 6],
  first: Across,
  is_north: Bool,
  goes_east: Bool,
  floor: Level?,
) {
  rows = [bases[..3], bases[3..]].map(row => row.map(base => "{base}").join(" "))
  (from, to) = if goes_east { (Int(first), 3) } else { (0, first + 1) }
  (row, south) = if is_north { (bases[..3], 210) } else { (bases[3..], 200) }
  edges = "{100 + 10 * from},{south},{100 + 10 * to},{south + 10}"
  written = floor.map(level => "{level}") else ""
  site = site_of(asc(rows), [asc(rows)], "2015-01-01,2015-02-01,{edges},,{written}\n")
  expect is_floor_below(site.digs[0], site.liner)
    == (floor is some(height) and row[from..to].all(base => height < base))
}

// A grid that may be damaged, which gets a notice unless it's refused.

test "a grid that's cut short at any byte is refused, or has a notice" {
  (file, whole) = (each("liner.asc", "surveys/2015-06-01.asc"), asc(["10.5 12.25"]))
  size = each(0..whole.size)
  write(file, whole[..size])

  // Only a cut in the last height leaves as many heights as the header says.
  if size > whole.size - "12.25\n".size {
    expect load("site").notices
      == ["{file} doesn't end in a line break, so its south-east height may be cut short."]
  } else {
    expect refusal().starts_with("{file}: ")
  }
}

test "a survey with ncols and nrows swapped has a notice" {
  swapped = asc(["11 12 13", "14 15 16"]).replace("ncols 3\nnrows 2", "ncols 2\nnrows 3")
  write("surveys/2015-06-01.asc", swapped)
  expect load("site").notices
    == ["surveys/2015-06-01.asc may have heights in the wrong cells: line 6 has 3, but ncols is 2."]
}

type Side = Int where 1 <= it <= 6

// A grid with this header, whose lines have these counts of heights.
fn laid_out(columns: Side, rows: Side, counts: [Int]) -> Text {
  grid_header(columns, rows) + counts.map(count => "12 ".repeat(count) + "\n").join("")
}

test "a grid with a row on each line is doubted unless every row fits the header" (
  columns: Side,
  rows: Side,
  from: u8,
  to: u8,
) {
  // One row loses a height and one gains a height, which may be the same row.
  var counts = List.filled(rows, Int(columns))
  counts[from % rows] -= 1
  counts[to % rows] += 1

  file = each("liner.asc", "surveys/2015-06-01.asc")
  (ncols, nrows) = each((columns, rows), (rows, columns))
  if counts.has(0) { return }  // That leaves fewer lines than rows, as wrapping can.
  write(file, laid_out(ncols, nrows, counts) + each("", "\n"))
  expect is_doubted(file) == not counts.all(count => count == ncols)
}

test "a grid's rows may wrap, or share a line" {
  counts: List<Int> = each([15], [4, 4, 4, 3], [3, 2, 3, 2, 3, 2], List.filled(15, 1))
  write("liner.asc", laid_out(5, 3, counts))
  expect load("site").notices.is_empty()
}

// A digging.csv that may be damaged, likewise.

test "records that are cut off in a note have a notice" {
  write("digging.csv", "{records_header}2015-01-01,2015-01-09,{first_cell_edges},Fi")
  expect load("site").notices
    == ["digging.csv doesn't end in a line break, so its last records may be cut off."]
}

// Nothing can show a cut that falls just after a line break.
test "records that are cut short anywhere else are refused or have a notice, in any column order" {
  whole = each(
    records_header + "2016-01-01,2016-01-09,100,200,110,210.25,Fire\n".repeat(2),
    records_header + "2016-01-01,2016-01-09,100,200,110,210.25,\"Fire, east\"\r\n".repeat(2),
    "note,from,to,west,south,east,north\n" + ",2016-01-01,2016-01-09,100,20,110,2100\n".repeat(2),
  )
  kept = whole[..each(0..=whole.size)]
  write("digging.csv", kept)
  if kept.ends_with("\n") {
    expect load("site").notices.is_empty()
  } else {
    expect is_doubted("digging.csv")
  }
}

test "a record that's swallowed by ditto marks has a notice" {
  (first, second) = ("2015-01-01,2015-01-09", "2016-01-01,2016-01-09")
  write(
    "digging.csv",
    "{records_header}{first},{first_cell_edges},\"\n{second},{first_cell_edges},\"\n",
  )
  expect load("site").notices
    == ["digging.csv has a quote on line 2 that runs on, and may hide the records after it."]
}

table Remark | written: Str {
  blank      | ""
  plain      | "Fire"
  quoted     | "\"Fire, east\""
  two_lines  | "\"Fire,\neast\""
  ditto      | "\""
  unclosed   | "\"Fire"
  inches     | "pipe of 12\""
}

test "whatever is typed as a remark, each row is a record or the file is doubted" (
  remarks: List<Remark>,
) {
  // The remarks go in the note, or in a column that isn't read.
  (header, before) = each((records_header, ""), (floors_header.replace("\n", ",crew\n"), ",,"))
  rows =
    remarks.map(remark => "2016-01-01,2016-01-09,{first_cell_edges},{before}{remark.written}\n")
  write("digging.csv", header + rows.join(""))
  if remarks.all(remark => remark is :blank | :plain | :quoted | :two_lines) {
    expect not is_doubted("digging.csv")
  }

  expect is_doubted("digging.csv") or load("site").site.digs.size == remarks.size
}
