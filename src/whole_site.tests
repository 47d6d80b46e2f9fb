// Whole sites, from their files to the screen, where several rules meet.
import io
import ./demo
import ./disks { disk_with_site, write, write_site }
import ./extent { Cell }
import ./fixtures { asc, records_header }
import ./folder
import ./screens { frame_after, in_2016, log_of, selected_row }
import ./site { Site }
import ./tolerance { Margin, Tolerance }

with Fs, Disk, FileInfo, FileControl = disk_with_site()

// The sites that are made here are 3 by 3 cells of 10, from E 0, N 0.
fn level(height: Str) -> Text { asc(["{height} {height} {height}"; 3], 0, 0) }

// A liner at 100, but for its middle cell.
fn liner_with(middle: Str) -> Text {
  asc(["100 100 100", "100 {middle} 100", "100 100 100"], 0, 0)
}

// Each word of `heights` is a yearly survey that found the site level.
fn write_level_site(heights: Str, records: Str = "", middle_of_liner: Str = "100") {
  write_site(liner_with(middle_of_liner), heights.words().map(height => level(height)), records)
}

fn load_with_no_notice(margin: Margin = 0) -> Site {
  loaded = folder.load("site", Tolerance { margin })
  expect loaded.notices.is_empty()
  loaded.site
}

// The words of each line in the box that `h` opens, with single spaces between them.
fn history_of(site: Site) -> List<Text> {
  frame_after("h", site, (120, 24))
    .text()
    .lines()
    .filter_map(line => line.split_text("│").first_where(part => part.trim().starts_with("20")))
    .filter(line => line.contains("-06-01  "))
    .map(line => line.words().list().join(" "))
}

const readme: [u8] = embed "../README.md"

fn between(text: Str, start: Str, end: Str) -> Str {
  (text.cut_text(start).1 else panic("it has {start}")).cut_text(end).0
}

test "the README's example has no notice, and gives the log that it shows" {
  page = readme.utf8() else panic("it's text")
  io.remove_tree("site")
  io.make_folders("site/surveys")
  for command in page.split_text("cat > example/").list()[1..] {
    write(command.cut(' ').0, between(command, "<<END\n", "END\n"))
  }

  well = between(page, "Press `g`, type `", "`")
  screen = frame_after("g{well}\r", load_with_no_notice()).text()
  log = between(page, "```text\n", "```").lines()
  expect log.size == 5 and screen.contains("through E 125, N 205,")
  for line in log { expect screen.contains(line) }
}

test "the demo starts over a gap, and has a refilled hole at 340 140" {
  site = demo.site()
  start = frame_after("", site).text()
  expect start.contains("through E 242, N 142,") and start.contains("layer 5 of 7")
  expect start.contains("42.846 m of waste: surface 141.459, liner 98.613")
  expect start.contains("10.276  2012-10-01 to 2014-10-01 gap")

  hole = frame_after("g340 140\r", site).text()
  expect hole.contains("through E 342, N 142,") and hole.contains("35.852 m of waste")
  expect selected_row(hole).ends_with(" 20.637 2022-10-01 to 2023-10-01 refill")
}

test "the notices come in order: the liner's, the surveys', digging.csv's and its records'" {
  write_level_site("110 120")
  write("liner.asc", liner_with("0").trim())
  write("old.asc", level("110"))
  write("surveys/2015-06-01.tif", "?")
  write("surveys/2091-06-01.asc", level("120"))
  write("digging.csv", "{records_header.trim()},crew\n2016-01-01,2016-02-01,40,0,50,30,,B")
  expect folder.load("site").notices == [
    "A liner height may be wrong near E 15, N 15. That cell is 100.000 below one beside it.",
    "liner.asc doesn't end in a line break, so its south-east height may be cut short.",
    "old.asc was left out, because it isn't in surveys/.",
    "surveys/2015-06-01.tif was left out, because it isn't an .asc file.",
    "surveys/2091-06-01.asc is dated in the future. If that's a slip, every depth may be wrong.",
    "digging.csv doesn't end in a line break, so its last records may be cut off.",
    "digging.csv has no floor column, and these weren't read: \"crew\".",
    "This digging record covers no cell of the site: 2016-01-01 to 2016-02-01.",
  ]
}

test "the surveys' notices are in the order of their files' names, whatever their kind" {
  write_level_site("110")
  write("surveys/2091-06-01.asc", level("120").trim())
  write("surveys/2091-06-01.tif", "?")
  write("surveys/2092-06-01.asc", level("120"))
  expect folder.load("site").notices.map(notice => notice.words().list()[..3].join(" ")) == [
    "surveys/2091-06-01.asc is dated",
    "surveys/2091-06-01.asc doesn't end",
    "surveys/2091-06-01.tif was left",
    "surveys/2092-06-01.asc is dated",
  ]
}

test "the records' notices are in the order of their rows, whatever their kind" {
  (sump, pit) = ("0,0,30,30,Sump,5", "40,0,50,30,Pit,5")
  write_level_site("110 120", "2016-01-01,2016-02-01,{sump}\n2016-01-01,2016-02-01,{pit}\n")
  loaded = folder.load("site")
  rest = "2016-01-01 to 2016-02-01, floor 5.000"
  expect loaded.notices == [
    "This record's floor is below the liner, so it may be a depth: Sump, {rest}.",
    "This digging record covers no cell of the site: Pit, {rest}.",
  ]
  expect log_of(loaded.site) == ["20.000 {in_2016} refill"]
}

test "h says that a spot has no liner, or lists the surveys that all missed it" {
  write_level_site("110 120", middle_of_liner: "-9999")
  expect frame_after("h", load_with_no_notice()).text().contains("│ There's no liner here.")

  write_level_site("-9999 -9999")
  site = load_with_no_notice()
  expect frame_after("", site).text().contains("No survey covers this spot.")
  expect history_of(site) == ["2016-06-01 - not surveyed here", "2015-06-01 - not surveyed here"]
}

test "a tolerance, a gap, and records with and without a floor meet at one spot" {
  records = "2017-01-01,2017-02-01,0,0,30,30,,\n2018-01-01,2018-02-01,0,0,30,30,,112\n"
  write_level_site("110 120 119.7 -9999 116 115.6", records)
  site = load_with_no_notice(margin: 500)
  expect log_of(site) == [
    "! Dug with no drop by 2017-06-01: may hide newer waste",
    "3.900 2017-06-01 to 2019-06-01 gap refill",
    "1.950 {in_2016}",
    "9.750 by 2015-06-01",
  ]
  expect history_of(site)[..4] == [
    "2020-06-01 115.600 settled 0.400",
    "2019-06-01 116.000 dug 8.000, filled 4.000 (2018-01-01 to 2018-02-01, floor 112.000)",
    "2018-06-01 - not surveyed here",
    "2017-06-01 119.700 no change, within tolerance (2017-01-01 to 2017-02-01)",
  ]
}

test "a long dig that a survey finds below its floor takes nothing more on its last day" {
  write_level_site("110 120 112 112", "2017-01-01,2018-01-01,0,0,30,30,,115\n")
  site = load_with_no_notice()
  expect log_of(site) == ["4.000 {in_2016}", "8.000 by 2015-06-01"]
  expect history_of(site)[..2] == [
    "2018-06-01 112.000 no change (2017-01-01 to 2018-01-01, floor 115.000)",
    "2017-06-01 112.000 dug 5.000, settled 3.000 (2017-01-01 to 2018-01-01, floor 115.000)",
  ]
}

test "a small survey that's placed by its center counts just where it lies" {
  small = "ncols 2\nnrows 1\nxllcenter 15\nyllcenter 15\ncellsize 10\n120 125\n"
  write_site(level("100"), [level("110"), small])
  io.make_folders("site/surveys/old")
  loaded = folder.load("site")
  expect loaded.notices == ["surveys/old was left out, because it isn't an .asc file."]

  first = "10.000 by 2015-06-01"
  expect log_of(loaded.site, Cell { column: 1, row: 1 }) == ["10.000 {in_2016}", first]
  expect log_of(loaded.site, Cell { column: 2, row: 1 }) == ["15.000 {in_2016}", first]
  expect log_of(loaded.site, each(Cell { column: 0, row: 1 }, Cell { column: 1, row: 2 }))
    == ["! Not surveyed here since 2015-06-01", first]
}
