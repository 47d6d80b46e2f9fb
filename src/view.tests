// The keys, the layout and the boxes. What a floor or a tolerance does to the log is in
// floors.tests and tolerance.tests.
import ./borehole
import ./extent { Cell }
import ./fixtures {
  asc, dug_in, first_cell, june, record, rising, site_of, small_site, spot, uneven_site,
}
import ./history
import ./length { Unit }
import ./screens {
  Screen, down, frame_after, in_2016, in_2017, in_2018, left, right, selected_row, up, warnings_on,
}
import ./warnings

fn screen_after(keys: Str) -> Text { frame_after(keys, small_site()).text() }

fn reading_after(keys: Str, site: Site = small_site()) -> Text {
  selected_row(frame_after(keys, site).text())
}

// The keys.

test "moving and sliding read other spots" {
  expect reading_after(each(right, "tw")) == "1.000 5.000 4.000 by 2015-06-01"
  expect reading_after(each("s", "t{left}") + up)
    == "0.000 4.000 4.000 2015-06-01 to 2017-06-01 gap"
}

test "the title says which way the section runs" {
  expect screen_after("t").contains("South to north through E 115, N 215")
}

test "each press of up or down goes one layer" {
  site = spot(rising(5))
  presses = each(0..5)
  expect reading_after(up.repeat(5) + down.repeat(presses), site).starts_with("{presses}.000 ")
  expect reading_after(down.repeat(5) + up.repeat(presses), site).starts_with("{4 - presses}.000 ")
}

test "zooming doesn't change what's read" {
  expect screen_after("++=-").contains("zoom 4x") and screen_after("++0").contains("zoom 1x")
  expect reading_after(down + "+".repeat(each(0..10))) == reading_after(down)
}

// Each key that moves the cursor, with its steps along the section and across it.
table Move   | keys: Str   | along: Int | across: Int {
  left       | "\x1b[D"    | -1         | 0
  right      | "\x1b[C"    | 1          | 0
  a          | "a"         | -1         | 0
  d          | "d"         | 1          | 0
  long_left  | "\x1b[1;2D" | -10        | 0
  long_right | "\x1b[1;2C" | 10         | 0
  long_a     | "A"         | -10        | 0
  long_d     | "D"         | 10         | 0
  w          | "w"         | 0          | 1
  s          | "s"         | 0          | -1
  long_w     | "W"         | 0          | 10
  long_s     | "S"         | 0          | -10
  zoom_in    | "+"         | 0          | 0
  zoom_out   | "-"         | 0          | 0
  show_all   | "0"         | 0          | 0
  up         | "\x1b[A"    | 0          | 0
  down       | "\x1b[B"    | 0          | 0
}

type Step = move(Move) | turn | go(column: u8, row: u8)
type Steps = List<Step> where it.size <= 12

// Returns the keys for these steps on `uneven_site`, and the cell that they should end on.
fn walk(steps: [Step]) -> (Text, Cell) {
  var keys = "", column = 15, row = 8, is_turned = false
  for step in steps {
    match step {
      :move(move) => {
        keys.add(move.keys)
        column = (column + if is_turned { move.across } else { move.along }).clamp(0, 29)
        row = (row + if is_turned { move.along } else { move.across }).clamp(0, 16)
      }
      :turn => {
        keys.add("t")
        is_turned = not is_turned
      }
      :go(east, north) => {
        (column, row) = (Int(east) % 30, Int(north) % 17)
        keys.add("g{101 + 10 * column} {209 + 10 * row}\r")
      }
    }
  }

  (keys, Cell { column, row })
}

test "after any keys, the screen reads the spot and the layer that they lead to" (
  steps: Steps,
  layers_down: u8,
) {
  site = uneven_site()
  (keys, cell) = walk(steps)
  count = Int(layers_down) % 4
  screen = frame_after(keys + up.repeat(3) + down.repeat(count), site).text()
  expect screen.contains("through E {105 + 10 * cell.column}, N {205 + 10 * cell.row},")

  column = site.column(cell) else {
    expect screen.contains("There's no liner here.")
    return
  }

  heights = "surface {length.text(column.liner + column.depth)}, liner {length.text(column.liner)}"
  expect screen.contains("{length.text(column.depth)} m of waste: {heights}")
  layers = borehole.layers(column)
  layer = layers[min(count, layers.size - 1)]
  depths = [layer.top, layer.bottom, layer.thickness()].map(depth => length.text(depth)).join(" ")
  start = if layer.after is some(after) { "{after} to" } else { "by" }
  gap = if layer.missed > 0 { " gap" } else { "" }
  expect selected_row(screen) == "{depths} {start} {layer.by}{gap}"
}

type Side = Int where 0 <= it <= 100

test "no keys or size of screen make the view panic" (
  choices: List<u8>,
  columns: Side,
  rows: Side,
  has_color: Bool,
) {
  var screen = Screen.new(small_site(), (columns, rows / 3), Look { unit: :ft, has_color })
  for choice in choices.first_items(25) {
    _ = screen.render()
    events = screen.session.active_events()
    if not events.is_empty() { screen.session.send_event(events[choice % events.size]) }
  }
}

// The log, and the room that it gets.

test "the log gives each layer's depths and dates" {
  expect screen_after("").contains("West to east through E 115, N 215")
  expect screen_after("").contains("5.000 m of waste: surface 15.000, liner 10.000")
  expect reading_after(each("", up)) == "0.000 3.000 3.000 2015-06-01 to 2016-06-01"
  expect reading_after(down) == "3.000 5.000 2.000 by 2015-06-01"
}

test "a spot with no liner, no survey or no waste says so" {
  expect screen_after("s{left}{down}").contains("There's no liner here.")
  site = site_of(asc(["1 1"]), [asc(["-9999 1"])])
  expect frame_after(down, site).text().contains("0.000 m of waste")
  expect frame_after(left, site).text().contains("No survey covers this spot.")
}

test "a long log scrolls to the selected layer" {
  site = spot(rising(60))
  expect reading_after(up.repeat(60), site) == "0.000 1.000 1.000 2073-06-01 to 2074-06-01"
  expect reading_after(down.repeat(60), site) == "59.000 60.000 1.000 by 2015-06-01"
}

test "at 80 by 24, the log is whole however deep or high the waste is" {
  (liner, surface) = each(
    (0, 99),
    (0, 100),
    (5180, 5330),
    (0, 1000),
    (-200, -90),
    (999_990, 1_000_000),
    (-1_000_000, -999_990),
    (-1_000_000, 1_000_000),
  )
  site = spot("{surface - 1} -9999 {surface}", liner: "{liner}")
  depth = surface - liner
  expect reading_after(up, site) == "0.000 1.000 1.000 2015-06-01 to 2017-06-01 gap"
  expect reading_after(down, site) == "1.000 {depth}.000 {depth - 1}.000 by 2015-06-01"

  unit = each(Unit.all)
  screen = frame_after(up, site, unit: unit).text()
  expect screen.contains(
    "{depth}.000 {unit.name} of waste: surface {surface}.000, liner {liner}.000"
  )
  expect screen.contains("Placed, layer 1 of 2")
}

test "a row that's too wide for the screen ends in an ellipsis" {
  columns = each(30..90)
  screen = frame_after(up, spot("5329 -9999 5330", liner: "5180"), (columns, 24)).text()
  row = screen.lines().first_where(line => line.contains("▶")) else panic("a layer is selected")
  expect row.ends_with(if columns >= 57 { "2015-06-01 to 2017-06-01 gap" } else { "…" })
}

test "a doubtful spot has a warning above its layers" {
  expect screen_after("s{right}").contains("! Not surveyed here since 2016-06-01")
}

test "a spot with no waste still has its warnings" {
  expect frame_after("", spot("99")).text().contains("! Below the liner on 2015-06-01")
}

// A spot with four or five warnings, and the log's rows for its top and bottom layers.
data Crowded { site: Site, warnings: List<Text>, top: Text, bottom: Text }

const dug_since = "Dug since the last survey: the surface may be lower"
const steep_by_2016 = "Steep drop by 2016-06-01 with no digging recorded"

fn unseen_since(year: Int) -> Text { "Not surveyed here since {june(year)}" }
fn below_on(year: Int) -> Text { "Below the liner on {june(year)}: taken as no waste" }
fn no_drop_by(year: Int) -> Text { "Dug with no drop by {june(year)}: may hide newer waste" }

fn crowded_spots() -> List<Crowded> {
  var spots: List<Crowded> = [
    Crowded {
      site: spot("99 104 106 -9999", record("2017-01-01", "2017-07-01")),
      warnings: [dug_since, unseen_since(2017), below_on(2015), no_drop_by(2017)],
      top: "0.000 2.000 2.000 {in_2017}",
      bottom: "2.000 6.000 4.000 {in_2016}",
    },
    Crowded {
      site: spot("99 104 106 107 108 109 -9999", record("2020-01-01", "2020-07-01")),
      warnings: [dug_since, unseen_since(2020), below_on(2015), no_drop_by(2020)],
      top: "0.000 1.000 1.000 2019-06-01 to 2020-06-01",
      bottom: "5.000 9.000 4.000 {in_2016}",
    },
    Crowded {
      site: spot("110 0 120 119.5 -9999", record("2018-01-01", "2018-07-01")),
      warnings: [
        dug_since,
        unseen_since(2018),
        steep_by_2016,
        below_on(2016),
        "Dug by 2018-06-01: may hide newer waste",
      ],
      top: "0.000 19.500 19.500 {in_2017}",
      bottom: "0.000 19.500 19.500 {in_2017}",
    },
  ]

  // These go up to the deepest waste that's allowed. A refill after a gap has the longest row.
  for (liner, lift) in [(10, 4), (5180, 50), (-999_999, 666_666)] {
    (low, middle, high) = (liner + lift, liner + 2 * lift, liner + 3 * lift)
    upper = "0.000 {2 * lift}.000 {2 * lift}.000"
    bottom = "{2 * lift}.000 {3 * lift}.000 {lift}.000 {in_2017}"
    open_hole = record("2018-01-01", "2018-07-01")
    spots.push(Crowded {
      site: spot("{low} {liner - 1} {low} {high} -9999", open_hole, liner: "{liner}"),
      warnings: [dug_since, unseen_since(2018), steep_by_2016, below_on(2016), no_drop_by(2018)],
      top: "{upper} {in_2018}",
      bottom,
    })

    refilled = record("2018-01-01", "2019-07-01") + dug_in(2018, "{low}")
    spots.push(Crowded {
      site: spot("{low} {liner - 1} {middle} -9999 {high} -9999", refilled, liner: "{liner}"),
      warnings: [dug_since, unseen_since(2019), steep_by_2016, below_on(2016), no_drop_by(2019)],
      top: "{upper} 2017-06-01 to 2019-06-01 gap refill",
      bottom,
    })
  }

  spots
}

test "five warnings and the selected layer are whole from 10 rows up, and four from 9" {
  spots = crowded_spots()
  crowded = spots[each(0..spots.size)]
  size = (80, each(crowded.warnings.size + 5..=24))
  screens =
    ["", up.repeat(5), down.repeat(5)].map(keys => frame_after(keys, crowded.site, size).text())
  for screen in screens { expect warnings_on(screen) == crowded.warnings.join("\n") }
  expect selected_row(screens[1]) == crowded.top and selected_row(screens[2]) == crowded.bottom
  expect selected_row(screens[0]) == reading_after("", crowded.site)
}

test "from 9 rows up, a spot with any mix of up to four warnings reads as it does at 80 by 24" {
  first = each(99, 101)  // below the liner, or not
  last = each(107, -9999)
  dug = each(record("2005-01-01", "2005-01-01"), dug_in(2017), record("2017-01-01", "2025-01-01"))
  site = spot("{first} 104 106 {last}", dug)

  screen = frame_after(up, site, (80, each(9..=30))).text()
  expect warnings_on(screen) == warnings.of_spot(site, first_cell).join("\n")
  expect selected_row(screen) == reading_after(up, site)
}

// The boxes that open over the section.

test "every notice is shown at the start" {
  var screen = Screen.new(small_site(), notices: ["First notice", "Second notice"])
  frame = screen.render()
  expect frame.text().contains("First notice") and frame.text().contains("Second notice")
}

test "h shows the spot's history until it's closed" {
  expect screen_after("{right}h").contains("dug 5.000 (Fire, 2016-08-01 to 2016-08-20)")
  expect screen_after("{right}h{each("\x1b", "\r", "q")}") == screen_after(right)
}

test "h shows the history of the spot under the cursor" {
  (column, row) = (each(0..3), each(0..2))
  screen = screen_after("g{105 + 10 * column} {205 + 10 * row}\rh")
  expect screen.contains("Surveys at E {105 + 10 * column}, N {205 + 10 * row} ")
  for line in history.lines(small_site(), Cell { column, row }) { expect screen.contains(line) }
}

test "g goes to a well's coordinates" {
  expect screen_after("g128, 201.5\r") == screen_after("s{right}")
  expect screen_after("g128 201.5\x1b") == screen_after("")
}

test "coordinates that can't be used are explained" {
  expect screen_after("gwest\r").contains("That isn't two numbers.")
  expect screen_after("g128 500\r").contains("That's outside the site.")
}

test "every key is listed at 80 columns, and ? explains them" {
  expect screen_after("").contains("q quit") and screen_after("?").contains("Zoom in")
}

test "at 80 by 24, the help explains the warnings without scrolling" {
  expect screen_after("?")
    .contains(each("Steep drop: ", "doubt the dates.", "Dug by", "may be newer."))
}

test "at 80 by 24, the help explains floors too" {
  expect screen_after("?").contains(each("A floor in digging.csv is the height", "a refill."))
}
