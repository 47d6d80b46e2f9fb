import ./column { Period }
import ./fixtures { day, june, yearly }
import ./length { Height }

test "layers are listed from the surface down, and empty ones are left out" {
  expect layers(yearly([1400, 1400, 1700])) == [
    Layer { top: 0, bottom: 300, after: june(2016), by: june(2017), survey: 2, missed: 0 },
    Layer { top: 300, bottom: 700, after: none, by: june(2015), survey: 0, missed: 0 },
  ]
}

test "missing surveys widen the dates to cover the gap" {
  expect layers(yearly([none, 1400, none, none, 1700, none])) == [
    Layer { top: 0, bottom: 300, after: june(2016), by: june(2019), survey: 4, missed: 2 },
    Layer { top: 300, bottom: 700, after: none, by: june(2016), survey: 1, missed: 1 },
  ]
}

test "a boundary belongs to the layer below it" {
  found = layers(yearly([1400, 1700]))
  expect [-1, 0, 299, 300, 699, 700].map(depth => find(found, depth)) == [none, 0, 0, 1, 1, none]
}

type Amount = Int where 0 <= it <= 12
type Work = fill(Amount) | dig(Amount) | dig_to_floor(dug: Amount, refilled: Amount)
data Year { work: Work, is_surveyed: Bool }

// The model knows the truth: the day on which each grain of waste, one thousandth thick, arrived.
// With no floor, refilling a hole before any survey has seen it can't be detected (see README.md),
// so a year of such digging is always surveyed.
test "each grain of waste really arrived within its layer's dates" (years: List<Year>) {
  var grains = List<Date>(), heights = List<Height?>(), digs = List<Period>()
  var surveyed = List<Date>()
  for i, year in years {
    today = day("{2015 + i}-02-01")
    match year.work {
      :fill(amount) => grains.grow_by(amount, today)
      :dig(amount) => {
        grains.truncate(max(grains.size - amount, 0))
        digs.push(Period { from: today, to: today })
      }
      :dig_to_floor(dug, refilled) => {
        grains.truncate(max(grains.size - dug, 0))
        digs.push(Period { from: today, to: today, floor: 1000 + grains.size })
        grains.grow_by(refilled, today)
      }
    }

    is_seen = year.is_surveyed or year.work is :dig(_)
    heights.push(if is_seen { 1000 + grains.size } else { none })
    if is_seen { surveyed = grains }
  }

  found = layers(yearly(heights, digs))
  expect found.sum(layer => layer.thickness()) == surveyed.size
  for depth, arrived in surveyed.reversed() {
    layer = found[find(found, depth) else panic("the drill passes every grain")]
    expect arrived <= layer.by
    if layer.after is some(after) { expect after < arrived }
  }
}

test "newer waste never lies under older waste" (heights: List<Height?>, digs: List<Period>) {
  found = layers(yearly(heights, digs))
  for i in 1..found.size {
    expect found[i - 1].after is some(after) and found[i].by <= after
  }
}
