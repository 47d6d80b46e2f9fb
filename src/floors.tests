// What a record's floor does to the layers that the log lists.
import ./fixtures { dug_in, record, spot }
import ./screens { frame_after, in_2016, in_2017, in_2018, log_of, selected_row, up }

test "a refill is dated from its floor, and stays a refill as it settles" {
  site = spot("100 110 120 119.5", dug_in(2018, "105"))
  expect log_of(site) == ["14.500 {in_2018} refill", "5.000 {in_2016}"]
  expect frame_after("h", site).text().contains(each("dug 15.000, filled 14.500", "floor 105.000"))
  expect log_of(spot("100 110 120 119.5 117.55", dug_in(2018, "105")))
    == ["13.050 {in_2018} refill", "4.500 {in_2016}"]
  expect log_of(spot("100 110 120 119.5", dug_in(2018)))
    == ["! Dug by 2018-06-01: may hide newer waste", "9.500 {in_2017}", "10.000 {in_2016}"]
}

test "a drop below the floor is settling" {
  (surface, upper, lower) =
    each(("115", "5.000", "10.000"), ("114.25", "4.750", "9.500"), ("111.25", "3.750", "7.500"))
  expect log_of(spot("100 110 120 {surface}", dug_in(2018, "115")))
    == ["{upper} {in_2017}", "{lower} {in_2016}"]
  expect log_of(spot("100 110 120 111.249", dug_in(2018, "115")))
    == ["! Steep drop by 2018-06-01 with no digging recorded", "3.750 {in_2017}", "7.499 {in_2016}"]
}

test "a floor at or above the waste takes nothing, so new waste there is no refill" {
  floor = each("120", "125")
  expect log_of(spot("100 110 120 119", dug_in(2018, floor)))
    == ["9.500 {in_2017}", "9.500 {in_2016}"]
  expect log_of(spot("100 110 120 130", dug_in(2018, floor)))
    == ["10.000 {in_2018}", "10.000 {in_2017}", "10.000 {in_2016}"]
}

test "a floor at or below the liner takes everything" {
  expect log_of(spot("100 110 120 119.5", dug_in(2018, each("5", "100"))))
    == ["19.500 {in_2018} refill"]
}

test "the deepest cut wins, whatever the records' order" {
  (shallow, deep, blank) = (dug_in(2018, "112"), dug_in(2018, "108"), dug_in(2018))
  expect log_of(spot("100 110 120 130", each(shallow + deep, deep + shallow)))
    == ["22.000 {in_2018} refill", "8.000 {in_2016}"]
  expect log_of(spot("100 110 120 130", each(shallow + blank, blank + shallow))) == [
    "! Dug with no drop by 2018-06-01: may hide newer waste",
    "18.000 {in_2018} refill",
    "2.000 {in_2017}",
    "10.000 {in_2016}",
  ]
}

test "a refill is found by the first survey on or after its record's last day" {
  expect log_of(spot("100 110 120 116", record("2018-01-01", "2018-12-01", "105"))) == [
    "! Dug since the last survey: the surface may be lower",
    "6.000 {in_2017}",
    "10.000 {in_2016}",
  ]
  expect log_of(spot("100 110 120 116 119", record("2018-01-01", "2018-12-01", "105")))
    == ["14.000 2018-06-01 to 2019-06-01 refill", "5.000 {in_2016}"]
  expect log_of(spot("100 110 120 116", record("2018-01-01", "2018-06-01", "105")))
    == ["11.000 {in_2018} refill", "5.000 {in_2016}"]
}

test "a floor waits for a survey that sees the spot" {
  expect log_of(spot("100 110 120 -9999", dug_in(2018, "105"))) == [
    "! Dug since the last survey: the surface may be lower",
    "! Not surveyed here since 2017-06-01",
    "10.000 {in_2017}",
    "10.000 {in_2016}",
  ]

  site = spot("100 110 120 -9999 119.5", dug_in(2018, "105"))
  refill = "14.500 2017-06-01 to 2019-06-01 gap refill"
  expect log_of(site) == [refill, "5.000 {in_2016}"]
  expect selected_row(frame_after(up, site, (80, each(10, 24))).text()) == "0.000 14.500 {refill}"
}
