import ./fixtures { dug_in, first_cell, record, small_site, spot }

test "each survey says what it found" {
  site = spot("99 104 -9999 103 103 101", record("2020-01-01", "2020-01-01", note: "Pit"))
  expect lines(site, first_cell) == [
    "2020-06-01    101.000  dug 2.000 (Pit, 2020-01-01)",
    "2019-06-01    103.000  no change",
    "2018-06-01    103.000  settled 1.000",
    "2017-06-01          -  not surveyed here",
    "2016-06-01    104.000  filled 4.000",
    "2015-06-01     99.000  no change, below the liner",
  ]
}

test "a record is named at each survey that it spans, and only where it was dug" {
  site = spot("108 107 106 105", record("2016-01-01", "2016-07-01", note: "Pit"))
  expect lines(site, first_cell) == [
    "2018-06-01    105.000  settled 1.000",
    "2017-06-01    106.000  dug 1.000 (Pit, 2016-01-01 to 2016-07-01)",
    "2016-06-01    107.000  dug 1.000 (Pit, 2016-01-01 to 2016-07-01)",
    "2015-06-01    108.000  filled 8.000",
  ]

  expect lines(small_site(), Cell { column: 1, row: 1 })[0]
    == "2017-06-01     15.000  settled 5.000"
}

test "a survey gives both parts of its change, and each record's floor" {
  dates = "2018-01-01 to 2018-02-01"
  expect lines(spot("100 110 120 119.5", dug_in(2018, "105")), first_cell)[0]
    == "2018-06-01    119.500  dug 15.000, filled 14.500 ({dates}, floor 105.000)"
  expect lines(spot("100 110 120 114.25", dug_in(2018, "115")), first_cell)[0]
    == "2018-06-01    114.250  dug 5.000, settled 0.750 ({dates}, floor 115.000)"
  expect lines(spot("100 110 120 120", dug_in(2018, "125") + dug_in(2018)), first_cell)[0]
    == "2018-06-01    120.000  no change ({dates}, floor 125.000) ({dates})"
}

test "a survey gives its own height, and says so if a different one counted" {
  expect lines(spot("100 110 110.3 120", margin: 500), first_cell) == [
    "2018-06-01    120.000  filled 10.000",
    "2017-06-01    110.300  no change, within tolerance",
    "2016-06-01    110.000  filled 10.000",
    "2015-06-01    100.000  no change",
  ]

  expect lines(spot("99.4 99.7", margin: 500), first_cell) == [
    "2016-06-01     99.700  no change, within tolerance",
    "2015-06-01     99.400  no change, below the liner",
  ]

  expect lines(spot("100 110 120 119.8 130", dug_in(2018, "105"), margin: 500), first_cell)[1]
    == "2018-06-01    119.800  dug 15.000, filled 15.000, within tolerance "
      + "(2018-01-01 to 2018-02-01, floor 105.000)"
}

test "digging before the first survey isn't named" {
  expect lines(spot("104 110 108", dug_in(2005)), first_cell)
    == lines(spot("104 110 108"), first_cell)
}
