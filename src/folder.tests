// Which sites load and which are refused. The notices of one that loads are in notices.tests.
import unicode
import ./column { Change }
import ./disks { disk_with_site, refusal, write, write_site, write_spot }
import ./extent { Cell }
import ./fixtures { asc, first_cell, first_cell_edges, floors_header, grid_header, records_header }
import ./screens { in_2016, in_2017, in_2018, in_2019, log_of }

with Fs, Disk, FileInfo, FileControl = disk_with_site()

test "a folder is loaded, without its hidden files and sidecars" {
  write(each("surveys/.DS_Store", "surveys/2015-06-01.prj", "surveys/2015-06-01.asc.aux.xml"), "?")
  loaded = load("site")
  expect loaded.notices.is_empty() and loaded.site.surveys.size == 2
  expect loaded.site.column(first_cell)?.visits[1].change == Change { dug: 2000 }
}

// A liner that's refused.

test "a missing liner is refused" {
  io.remove("site/liner.asc")
  expect refusal() == "liner.asc: no such file or folder"
}

test "a liner that's damaged or has no heights is refused" {
  (row, reason) =
    each(("10 x", "line 6: \"x\" isn't a number"), ("-9999 -9999", "every height is missing"))
  write("liner.asc", asc([row]))
  expect refusal() == "liner.asc: {reason}"
}

// Makes the site a row of nine cells, whose corner is a longitude and a latitude.
fn write_cells_of(size: Str, survey_size: Str) {
  liner = grid_header(9, 1, "-93.25", "44.9", size) + "10 ".repeat(9) + "\n"
  survey = grid_header(9, 1, "-93.25", "44.9", survey_size) + "14 ".repeat(9) + "\n"
  write_site(liner, [survey, survey])
}

type Digits = Int where 1 <= it <= 9999

test "a site is refused as in degrees, or else its spots can be told apart" (digits: Digits) {
  places = each(0..=9)
  write_cells_of("{digits}e-{places}", "{digits}e-{places}")
  if 1000 * digits < 10.pow(places) {
    expect refusal().starts_with("liner.asc: ") and refusal().contains("degrees")
    return
  }

  extent = load("site").site.extent()
  names = List.filled_by(9, column => extent.center_of(Cell { column, row: 0 }).text())

  // At exactly 0.001, each center is a tie for rounding, so two may share a name (see NOTES.md).
  apart = if 1000 * digits == 10.pow(places) { 2 } else { 1 }
  for column in apart..9 { expect not names[..=column - apart].has(names[column]) }
}

test "it's the liner's cells that have to be at least 0.001" {
  write_cells_of("0.001", each("0.001", "0.0009999"))
  expect refusal() == "accepted"

  write_cells_of("0.0009999", each("0.001", "10"))
  expect refusal().starts_with("liner.asc: ") and refusal().contains("degrees")
}

// Surveys that are refused.

test "a site with no surveys is refused" {
  io.remove_tree("site/surveys")
  expect refusal() == "surveys: no such file or folder"

  io.make_folders("site/surveys")
  expect refusal() == "surveys: it has no file such as 2019-06-30.asc"
}

test "a survey that can't be used is refused" {
  (name, text, reason) = each(
    ("june.asc", asc(["1 1"]), "its name isn't a date such as 2019-06-30"),
    ("2017-06-01.asc", asc(["1 x"]), "line 6: \"x\" isn't a number"),
    ("2017-06-01.asc", asc(["1 1"], 105), "its cells don't line up with the liner's"),
  )
  write("surveys/{name}", text)
  expect refusal() == "surveys/{name}: {reason}"
}

test "a survey that can't be read isn't taken for a missing one" {
  Fs.denied = ["site/surveys/2015-06-01.asc"]
  expect refusal() == "surveys/2015-06-01.asc: access is denied"
}

test "two surveys on one day are refused" {
  write("surveys/2016-06-01.asc", asc(["1 1"]))
  expect refusal() == "surveys: it has two files for 2016-06-01"
}

// Records that are refused.

test "records that can't be read aren't taken for no records" {
  Fs.denied = ["site/digging.csv"]
  expect refusal() == "digging.csv: access is denied"
}

test "damaged records aren't taken for no records" {
  (text, reason) = each(
    ("", "from: there's no column with this name, on line 1"),
    (
      "{records_header}2016-01-09,2016-01-01,{first_cell_edges},",
      "the digging ends before it starts, on line 2",
    ),
    (
      "{records_header}2016-01-01,2016-01-09,100,200,110,2o0,",
      "north: must be a number, on line 2",
    ),
  )
  write("digging.csv", text)
  expect refusal() == "digging.csv: {reason}"
}

// The headings of digging.csv, which are read, named or refused.

// A dig in January 2018, under this header, whose cells after its note are `rest`.
fn dig_under(header: Str, rest: Str) -> Text {
  "{header}\n2018-01-01,2018-02-01,{first_cell_edges},,{rest}\n"
}

const up_to_note = "From, To, West, South, East, North, Note"

test "a floor is read whatever its heading's capitals and spaces" {
  start = each(records_header.trim(), up_to_note)
  (headings, rest) =
    each(("Floor", "105"), (" floor", "105"), (" FLOOR", "105"), ("crew,floor", "B,105"))
  write_spot("100 110 120 119.8 130")
  write("digging.csv", dig_under("{start},{headings}", rest))
  loaded = load("site")
  expect loaded.notices.is_empty()
  expect log_of(loaded.site) == ["10.200 {in_2019}", "14.800 {in_2018} refill", "5.000 {in_2016}"]
}

test "with no floor column, one notice names the columns that weren't read" {
  (headings, rest, named) =
    each((" depth", "105", "\"depth\""), ("Crew,, ,Dug to", "B,,,105", "\"Crew\", \"Dug to\""))
  write_spot("100 110 120 119.8 130")
  write("digging.csv", dig_under("{up_to_note},{headings}", rest))
  loaded = load("site")
  expect loaded.notices == ["digging.csv has no floor column, and these weren't read: {named}."]
  expect log_of(loaded.site) == [
    "! Dug by 2018-06-01: may hide newer waste",
    "10.200 {in_2019}",
    "9.800 {in_2017}",
    "10.000 {in_2016}",
  ]
}

test "two headings for one column are refused" {
  again = each("floor", "Floor", " floor", "NOTE")
  write("digging.csv", dig_under("{records_header.trim()},floor,{again}", "105,105"))
  expect refusal() == "digging.csv: two columns have the same name, on line 1"
}

// How a heading is typed, and where its column goes. Each bit of `capitals` is for one letter.
data Typing { capitals: u8, before: Padding, after: Padding, place: u8 }

table Padding | written: Str {
  nothing     | ""
  spaces      | "  "
  tab         | "\t"
  no_break    | "\u{a0}"
}

fn Typing.heading(self, name: Str) -> Text {
  letters = List.filled_by(name.size, at => {
    if ((@capitals >> at) & 1) == 1 { name[at..at + 1].upper_ascii() } else { "{name[at..at + 1]}" }
  })

  "{@before.written}{letters.join("")}{@after.written}"
}

test "however the headings are typed, the floor is read, or else the columns that weren't are named" (
  typings: [Typing; 10],
  is_present: [Bool; 3],
) {
  names = "from to west south east north note floor depth crew".words().list()
  cells = "2016-01-01,2016-01-09,{first_cell_edges}, Fire ,11,3,B".split(',').list()
  columns = List
    .filled_by(10, at => at)
    .filter(at => at < 7 or is_present[at - 7])
    .sorted_by(at => typings[at].place)
  header = columns.map(at => typings[at].heading(names[at])).join(",")
  write("digging.csv", "{header}\n{columns.map(at => cells[at]).join(",")}\n")

  loaded = load("site")
  floor = if is_present[0] { "11" } else { "" }
  expect loaded.site.digs == digging.parse("{floors_header}{cells[..7].join(",")},{floor}\n")

  unread =
    columns.filter(at => at > 7).map(at => "\"{unicode.trim(typings[at].heading(names[at]))}\"")
  if is_present[0] or unread.is_empty() {
    expect loaded.notices.is_empty()
  } else {
    expect loaded.notices is [notice] and notice.ends_with(": {unread.join(", ")}.")
  }
}
