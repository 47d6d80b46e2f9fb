import ./extent { Cell }
import ./fixtures { asc, floors_header }
import ./grid

const header = "from,to,west,south,east,north,note\n"

fn refusal(text: Str) -> Text {
  _ = parse(text) catch e { return "{e}" }
  "accepted"
}

test "a record covers its rectangle, edges included" {
  dig = parse("{header}2015-03-01,2015-04-10,100,200,150,260.5,\"Fire, cell 2\"\n")[0]
  expect dig.title() == "Fire, cell 2, 2015-03-01 to 2015-04-10"
  expect dig.covers(Point { east: each(100.0, 150.0), north: each(200.0, 260.5) })
  expect not dig.covers(Point { east: each(99.9, 99.999, 150.001, 150.1), north: 230.0 })
  expect not dig.covers(Point { east: 120.0, north: each(199.9, 199.999, 260.501, 260.6) })
}

test "a note may be blank, and there may be no records" {
  digs = parse("{header}2015-03-01,2015-03-01,0,0,1,1,\n")
  expect digs.map(dig => dig.title()) == ["2015-03-01"]
  expect parse(header).is_empty()
}

test "a record that makes no sense is refused, with its line" {
  expect refusal("{header}2015-03-02,2015-03-01,0,0,1,1,\n")
    == "the digging ends before it starts, on line 2"
  expect refusal("{header}2015-03-01,2015-03-01,2,0,1,1,\n")
    == "west has to be less than east, on line 2"
  expect refusal("{header}2015-03-01,2015-03-01,0,2,1,1,\n")
    == "south has to be less than north, on line 2"
  expect refusal("{header}2015-02-30,2015-03-01,0,0,1,1,\n")
    == "from: must be a date, such as 2026-01-02, on line 2"
}

test "a record isn't mistaken for the header" {
  expect refusal("2015-03-01,2015-03-02,1,2,3,4,Fire\n").starts_with("from: there's no column")
}

test "a record with no east edge is refused" {
  expect refusal("{header}2015-03-01,2015-03-01,0,0,inf,1,\n")
    == "an edge is out of range, on line 2"
}

test "a record is accepted just if its edges are finite and in order" {
  numbers = ["-inf", "-1e999", "-5", "5", "1e999", "Infinity", "nan"]
  (low, high) = (each(numbers), each(numbers))
  area = each("{low},0,{high},1", "0,{low},1,{high}")
  expect (refusal("{header}2015-03-01,2015-03-01,{area},\n") == "accepted")
    == (low == "-5" and high == "5")
}

fn with_floor(floor: Str) -> Text {
  "{floors_header}2015-03-01,2015-03-01,0,0,1,1,Fire,{floor}\n"
}

test "a floor may be in any column, and is given in the record's title" {
  var names = header.trim().split(',').list()
  var cells = "2015-03-01,2015-03-01,0,0,1,1,Fire".split(',').list()
  at = each(0..=names.size)
  names.insert(at, "floor")
  cells.insert(at, "105")
  expect parse("{names.join(",")}\n{cells.join(",")}\n").map(dig => dig.title())
    == ["Fire, 2015-03-01, floor 105.000"]
}

test "a blank floor is the same as no such column" {
  expect parse(with_floor(each("", "  ", "\"\"")))
    == parse("{header}2015-03-01,2015-03-01,0,0,1,1,Fire\n")
}

test "a floor is rounded and limited like the liner's heights" {
  word = each("105", " 105 ", "0", "-3.0004", "104.9996", "1.05e2", "1000000", "-1000000.0004")
  expect parse(with_floor(word))[0].floor.height
    == grid.parse(asc([word])).at(Cell { column: 0, row: 0 })
}

test "a floor that isn't a height is refused, with its line" {
  word = each("deep", "105 m", "nan", "inf", "-1e999", "2000000", "1000000.001", "-1000000.001")
  expect refusal(with_floor("105") + "2015-03-01,2015-03-01,0,0,1,1,,{word}\n")
    == "floor: must be a height, within a million units of zero, on line 3"
}

test "only the floor's column may be left out" {
  expect refusal("from,to,west,south,east,north,floor\n2015-03-01,2015-03-01,0,0,1,1,105\n")
    .starts_with("note: there's no column")
}

test "under any headings, a spreadsheet's blank rows are skipped, and a bad row has its own line" {
  start = each("", "\u{feff}") + "\r\n\"From\",TO, West,South,East,North,Note,Floor \r\n,,,,,,,\r\n"
  expect parse("{start}2015-03-01,2015-03-01,0,0,1,1,Fire,105\r\n") == parse(with_floor("105"))
  expect refusal("{start}2015-03-02,2015-03-01,0,0,1,1,,\r\n")
    == "the digging ends before it starts, on line 4"
}

test "two headings that aren't read may differ in just their capitals" {
  text = header.replace("\n", ",crew,Crew\n")
  expect parse(text).is_empty()
  expect headings(text) == Headings { has_floor: false, unread: ["crew", "Crew"] }
}
