// Reading a tolerance, and what it does to the screen.
import ./fixtures { asc, dug_in, site_of, spot }
import ./screens { down, frame_after, in_2016, in_2017, in_2018, in_2019, left, log_of, right }
import ./site { Site }

test "a tolerance is rounded like any height, and then has to be from 0 to 2" {
  expect ["0", "0.5", "0.4996", "2", "2.0004", "-0.0004"].map(text => Tolerance.read(text)?.margin)
    == [0, 500, 500, 2000, 2000, 0]
  expect Tolerance.read(each("-0.001", "2.0006", "1e30", "inf", "0,5", "")) is none
}

// The log of a spot with these surveys, and a tolerance of 0.5.
fn tolerant_log(heights: Str) -> List<Text> { log_of(spot(heights, margin: 500)) }

test "a wobble that's within tolerance makes no layer, and thins none" {
  expect tolerant_log("100 110 {each("110.3", "110.5", "109.5")} 120")
    == ["10.000 {in_2018}", "10.000 {in_2016}"]
  expect log_of(spot("100 110 110.3 120"))
    == ["9.700 {in_2018}", "0.300 {in_2017}", "10.000 {in_2016}"]
  expect log_of(spot("100 110 112 120", margin: 2000)) == ["10.000 {in_2018}", "10.000 {in_2016}"]
}

test "a change that passes the tolerance counts in full, even if it took two surveys" {
  expect tolerant_log("100 110 110.501 120")
    == ["9.499 {in_2018}", "0.501 {in_2017}", "10.000 {in_2016}"]
  expect tolerant_log("100 110 109.499 120") == ["10.501 {in_2018}", "9.499 {in_2016}"]
  expect tolerant_log("100 110 110.4 110.8 120")
    == ["9.200 {in_2019}", "0.800 {in_2018}", "10.000 {in_2016}"]
}

test "a survey is only below the liner if it's further than the tolerance" {
  expect tolerant_log("99.7 100.4 110") == ["10.000 {in_2017}"]
  expect tolerant_log("99.4 100.4 110")
    == ["! Below the liner on 2015-06-01: taken as no waste", "10.000 {in_2017}"]
}

test "digging records apply at a survey that's within tolerance" {
  heights = "100 110 120 119.8 130"
  expect log_of(spot(heights, dug_in(2018, "105"), margin: 500))
    == ["10.000 {in_2019}", "15.000 {in_2018} refill", "5.000 {in_2016}"]
  expect log_of(spot(heights, dug_in(2018), margin: 500)) == [
    "! Dug with no drop by 2018-06-01: may hide newer waste",
    "10.000 {in_2019}",
    "10.000 {in_2017}",
    "10.000 {in_2016}",
  ]
}

test "a survey that's within tolerance has still seen the spot" {
  expect tolerant_log("100 110 110.3 -9999 120")
    == ["10.000 2017-06-01 to 2019-06-01 gap", "10.000 {in_2016}"]
  expect tolerant_log("100 110 110.3 110") == ["10.000 {in_2016}"]
}

test "with a tolerance, the log gives the depth at which a drill would meet the liner" {
  site = spot("100 120 118", margin: 2000)
  expect frame_after("", site).text().contains("18.000 m of waste: surface 118.000")
  expect log_of(site) == ["18.000 {in_2016}"]
}

test "the latest survey that saw a spot counts at its own height, until there's another" {
  (surface, depth, layers) = each(
    ("110.3", "10.300", ["0.300 {in_2017}", "10.000 {in_2016}"]),
    ("109.7", "9.700", ["9.700 {in_2016}"]),
  )
  (missed, warnings) = each(("", []), ("-9999", ["! Not surveyed here since 2017-06-01"]))
  site = spot("100 110 {surface} {missed}", margin: 500)
  expect frame_after("", site).text().contains("{depth} m of waste: surface {surface}00")
  expect log_of(site).join("\n") == (warnings + layers).join("\n")
  expect not frame_after("h", site).text().contains("within tolerance")
  expect tolerant_log("100 110 {surface} 120") == ["10.000 {in_2018}", "10.000 {in_2016}"]
}

test "the latest survey may find a thin first layer, but a dip in a bare liner is passed over" {
  expect tolerant_log("100 100.3") == ["0.300 {in_2016}"]
  expect tolerant_log("100 {each("99.7", "99.5", "100.3 99.7")}").is_empty()
  expect tolerant_log("100 99.499") == ["! Below the liner on 2016-06-01: taken as no waste"]
  expect tolerant_log("101 100.3 99.9") == ["! Below the liner on 2017-06-01: taken as no waste"]
}

test "a hole that the latest survey found open has no refill, though it's within tolerance" {
  expect log_of(spot("100 110 120 119", dug_in(2018, "119"), margin: 1000))
    == ["9.000 {in_2017}", "10.000 {in_2016}"]
}

// A row of three spots on a liner at 10, with a pit in the middle one and a trench in the last.
fn three_spots(surveys: [List<Int?>], margin: Margin) -> Site {
  texts = surveys.map(heights => {
    asc([heights.map(height => length.text(height else -9_999_000)).join(" ")])
  })

  records = "2017-01-01,2017-02-01,110,200,120,210,,11\n2016-01-01,2018-02-01,120,200,130,210,,\n"
  site_of(asc(["10 10 10"]), texts, records, margin)
}

type Measured = Int where 8000 <= it <= 16_000
type Surveys = List<[Measured?; 3]> where 1 <= it.size <= 8

test "the whole screen is that of a site whose surveys found the heights that counted" (
  surveys: Surveys,
  margin: Margin,
) {
  measured = surveys.map(heights => heights.map(height => height.map(own => Int(own))))
  var counted = copy measured
  for spot in 0..3 {
    var top = 10_000
    latest = measured.find_last_where(heights => heights[spot] is not none)
    for at, edit heights in counted {
      own = heights[spot] else continue
      is_passed_over =
        (own - top).abs() <= margin and (at != latest or (own < top and top == 10_000))
      if is_passed_over { heights[spot] = top } else { top = max(own, 10_000) }
    }
  }

  keys = each(left, down, right + "+")
  expect frame_after(keys, three_spots(measured, margin)).runs()
    == frame_after(keys, three_spots(counted, 0)).runs()
}

test "at 80 by 24, h says which survey was within tolerance" {
  screen = frame_after("h", spot("100 110 120 119.8 130", dug_in(2018, "105"), margin: 500)).text()
  expect screen.contains("119.800  dug 15.000, filled 15.000, within tolerance")
  expect screen.count("within tolerance") == 1
}
