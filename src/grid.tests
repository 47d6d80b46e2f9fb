const top = "ncols 2\nnrows 2\nxllcorner 100\nyllcorner 200\ncellsize 10\n"

// The south-west, south-east, north-west and north-east heights.
fn corners(text: Str) -> List<Height?> {
  grid = parse(text)
  [(0, 0), (1, 0), (0, 1), (1, 1)].map(((column, row)) => grid.at(Cell { column, row }))
}

fn refusal(text: Str) -> Text {
  _ = parse(text) catch e { return e.reason }
  "accepted"
}

test "the file's first row is the northern one" {
  expect corners("{top}1 2\n3 4\n") == [3000, 4000, 1000, 2000]
  expect parse("{top}1 2\n3 4\n").at(Cell { column: each(-1, 2), row: 0 }) is none
}

test "heights are rounded to the nearest thousandth" {
  expect corners("{top}1.0004 -2.0006 3.1e1 +.5") == [31_000, 500, 1000, -2001]
}

test "a missing height is the header's value, or -9999, or NaN" {
  expect corners("{top}NODATA_value 0\n0 2 0.00 4") == [none, 4000, none, 2000]
  expect corners("{top}NODATA_value 0\n1 2 -9999 4")[0] == -9_999_000
  expect corners("{top}-9999 2 -9999.0 4") == [none, 4000, none, 2000]
  expect corners("{top}NODATA_value nan\nnan 2 NaN 4") == [none, 4000, none, 2000]
  lowest = "-3.4028234663852886e+38"
  expect corners("{top}NODATA_value {lowest}\n{lowest} 2 3 4") == [3000, 4000, none, 2000]
}

test "a header may give the center, in capitals, as Windows writes it" {
  text =
    "\u{feff}NCOLS 1\r\nNROWS\t1\r\nXLLCENTER 105\r\nYLLCENTER 205\r\nCELLSIZE 10\r\n\r\n 7\r\n"
  expect parse(text).extent.corner == Point { east: 100.0, north: 200.0 }
}

test "damaged heights are refused" {
  expect refusal("{top}1 2\n3") == "it has 3 heights, but its header says 2 by 2"
  expect refusal("{top}1 2\n3 4 5") == "it has 5 heights, but its header says 2 by 2"
  expect refusal("{top}1 2\n3 4,5") == "line 7: \"4,5\" isn't a number"
  expect refusal("{top}1 2\n3 1e7") == "line 7: \"1e7\" is out of range for a height"
  expect refusal("{top}1 2\n3 inf") == "line 7: \"inf\" is out of range for a height"
}

test "a damaged header is refused" {
  expect refusal("") == "the header has no ncols"
  expect refusal("{top}dx 3\n") == "line 6: \"dx\" isn't a known header"
  expect refusal("{top}nodata_value none\n") == "line 6: \"none\" isn't a number"
  expect refusal("{top}nrows 3\n") == "line 6: nrows is given twice"
  expect refusal("{top}xllcenter 3\n") == "the header has both xllcorner and xllcenter"
  expect refusal(top.replace("10\n", "0\n")) == "cellsize has to be above 0"
  expect refusal(top.replace("200", "nan")) == "yllcorner is out of range"
  expect refusal(top.replace("ncols 2", each("ncols 0", "ncols 1.5", "ncols 1e30")))
    == "ncols has to be a whole number above 0"
  expect refusal(top.replace(" 2\n", " 1e16\n")).starts_with("it has 0 heights")
}

test "every height is read back exactly" (a: Height, b: Height) {
  text = "{top}nodata_value 1e9\n0 0 {length.text(a)} {length.text(b)}"
  expect corners(text) == [a, b, 0, 0]
}

test "any text is read or refused" (header: Text, heights: Text) {
  _ = refusal(header)
  _ = refusal(top + heights)
}
