// The waste at one spot, built up from what each survey found there.
import time { Date }
import ./length { Height, Thickness }
import ./stack
import ./tolerance { Tolerance }

// One survey's height at the spot, which is none if the survey missed it.
pub data Reading { date: Date, measured: Height? }

// The first and last days of some recorded digging, and the height that it reached, if that's
// known.
pub data Period { from: Date, to: Date, floor: Height? = none }

// What became of the waste since the spot's previous survey. Any digging comes first, and then
// what's left either settles or is filled over.
pub data Change { dug: Thickness = 0, settled: Thickness = 0, filled: Thickness = 0 }

// A survey that saw the spot. `survey` is its position among all of the site's surveys. `measured`
// is its own height, and `counted` is the one that the layers and warnings go by.
pub data Visit { survey: Size, date: Date, measured: Height, counted: Height, change: Change }

// `thicknesses[i]` is what's left of the waste that `visits[i]` was the first to see.
pub type Column {
  pub readonly liner: Height,
  pub readonly depth: Thickness = 0,
  pub readonly visits: List<Visit> = [],
  pub readonly thicknesses: List<Thickness> = [],
}
  claim @thicknesses.size == @visits.size
  claim every later in 0..@visits.size {
    every earlier in 0..later { @visits[earlier].survey < @visits[later].survey }
  }
  claim @thicknesses.sum() == @depth
  claim @depth == if @visits.last() is some(latest) { max(latest.counted - @liner, 0) } else { 0 }
  claim every i in 0..@visits.size { @thicknesses[..i + 1].sum() == top_of(i, @visits, @liner) }

  // However much is dug or settles later, a layer never has more waste than its survey found.
  claim every i in 0..@visits.size {
    @thicknesses[i] <= max(depth_at(i, @visits, @liner) - left_at(i, @visits, @liner), 0)
  }

  // Whatever the digging doesn't explain of a drop is settling.
  claim every i in 0..@visits.size {
    @visits[i].change.settled == max(left_at(i, @visits, @liner) - depth_at(i, @visits, @liner), 0)
  }

pub spec fn depth_at(visit: Int, visits: [Visit], liner: Int) -> Int {
  if 0 <= visit < visits.size { max(visits[visit].counted - liner, 0) } else { 0 }
}

// How much of the previous visit's waste was left by the digging before this one.
pub spec fn left_at(visit: Int, visits: [Visit], liner: Int) -> Int {
  depth_at(visit - 1, visits, liner) - (visits.get(visit)?.change.dug else 0)
}

// How far above the liner a layer's top is, after all of these visits. It starts at the surface
// that its survey found. Each later dig cuts it off, and each settling lowers it in proportion.
pub spec fn top_of(layer: Int, visits: [Visit], liner: Int) -> Int {
  last = visits.size - 1
  depth = depth_at(last, visits, liner)
  if last <= max(layer, 0) { return depth }

  left = left_at(last, visits, liner)
  cut = min(top_of(layer, visits[..last], liner), left)
  if depth < left { stack.lowered(cut, left, depth) } else { cut }
}

// An older layer never rises above what a dig left.
pub proof fn stays_cut(layer: Int, visit: Int, visits: [Visit], liner: Int) {
  require 0 <= layer < visit < visits.size
  claim top_of(layer, visits, liner) <= max(left_at(visit, visits, liner), 0)

  last = visits.size - 1
  if visit < last { stays_cut(layer, visit, visits[..last], liner) }
}

// A survey counts as taken at the end of its day, so it shows that day's digging.
pub fn Period.falls_between(self, earlier: Date, later: Date) -> Bool {
  earlier < @to and @from <= later
}

// The height that this digging had reached by a survey on `date`, which found `surface`. A floor
// counts as reached on the last day. Until then, the survey shows how far the digging has got.
fn Period.cut_by(self, date: Date, surface: Height) -> Height {
  floor = @floor else return surface
  if @to <= date { floor } else { max(floor, surface) }
}

// Builds the column from the spot's readings, oldest first, and the digging that's recorded there.
pub fn Column.new(
  liner: Height,
  readings: [Reading],
  digs: [Period],
  tolerance: Tolerance,
) -> Column {
  claim result.liner == liner
  claim are_visits_of(result.visits, readings)
  claim are_counted(result.visits, liner, tolerance, result.visits.last()?.survey)
  claim follow_the_records(result.visits, liner, digs)

  latest = readings.find_last_where(reading => reading.measured is not none)
  var column = Column { liner }
  for survey, reading in readings {
    invariant are_counted(column.visits, liner, tolerance, latest)

    measured = reading.measured else continue
    is_latest = survey == latest
    counted = tolerance.counted(measured, is_latest, column.surface(), liner)
    column.record(survey, reading.date, measured, counted, digs)
  }

  column
}

// The visits are just the readings that have a height, in their order.
pub spec fn are_visits_of(visits: [Visit], readings: [Reading]) -> Bool {
  (every i in 0..visits.size {
    visits[i].survey < readings.size
      and readings[visits[i].survey]
        == Reading { date: visits[i].date, measured: visits[i].measured }
      and survey_after(visits, i) <= visits[i].survey
      and every k in survey_after(visits, i)..visits[i].survey { readings[k].measured is none }
  })
    and every k in survey_after(visits, visits.size)..readings.size { readings[k].measured is none }
}

// The position of the survey that follows the first `count` visits.
spec fn survey_after(visits: [Visit], count: Int) -> Int {
  if 0 < count <= visits.size { visits[count - 1].survey + 1 } else { 0 }
}

// A visit counts at the top of the waste that the previous one left if it's within tolerance of
// that, and otherwise at its own height. The latest does so only if it's below a bare liner.
pub spec fn are_counted(visits: [Visit], liner: Int, tolerance: Tolerance, latest: Size?) -> Bool {
  every i in 0..visits.size {
    top = liner + depth_at(i - 1, visits, liner)
    is_near = top - tolerance.margin <= visits[i].measured <= top + tolerance.margin
    may_move = visits[i].survey != latest or (top == liner and visits[i].measured < liner)
    visits[i].counted == if is_near and may_move { top } else { visits[i].measured }
  }
}

spec fn follow_the_records(visits: [Visit], liner: Int, digs: [Period]) -> Bool {
  every i in 0..visits.size {
    is_explained(visits[i], if i > 0 { some(visits[i - 1]) } else { none }, liner, digs)
  }
}

spec fn is_explained(visit: Visit, previous: Visit?, liner: Int, digs: [Period]) -> Bool {
  last = previous else return visit.change.dug == 0 and makes_up_the_rest(visit, liner, liner)
  cut = max(last.counted, liner) - visit.change.dug
  makes_up_the_rest(visit, cut, liner)
    and (every dig in digs {
      not comes_between(dig, last, visit) or cut <= cut_height(dig, visit, liner)
    })
    and (visit.change.dug == 0 or any dig in digs {
      comes_between(dig, last, visit) and cut == cut_height(dig, visit, liner)
    })
}

spec fn comes_between(dig: Period, earlier: Visit, later: Visit) -> Bool {
  earlier.date < dig.to and dig.from <= later.date
}

// The height down to which one record takes the waste, at this visit.
pub spec fn cut_height(dig: Period, visit: Visit, liner: Int) -> Int {
  surface = max(visit.counted, liner)
  match dig.floor {
    none => surface
    some(floor) => if visit.date < dig.to and surface > floor { surface } else { max(floor, liner) }
  }
}

// From the height that the digging left, the surface was reached by settling or by filling.
pub spec fn makes_up_the_rest(visit: Visit, cut: Int, liner: Int) -> Bool {
  rise = max(visit.counted, liner) - cut
  visit.change.filled == max(rise, 0) and visit.change.settled == max(-rise, 0)
}

fn Column.record(
  edit self,
  survey: Size,
  date: Date,
  measured: Height,
  counted: Height,
  digs: [Period],
) {
  proved require every visit in @visits { visit.survey < survey }
  claim @liner == old @liner
  claim @visits.last() is some(visit)
    and visit == Visit { survey, date, measured, counted, change: visit.change }
    and is_explained(visit, (old @visits).last(), @liner, digs)
    and @visits == old @visits + [visit]

  spec count = (old @thicknesses).size
  claim if @visits[count].change is Change { dug, settled, .. } {
    (kept, left) = (@thicknesses[..count], old @depth - dug)
    match (dug > 0, settled > 0) {
      (false, false) => kept == old @thicknesses
      (true, false) => stack.is_dug(old @thicknesses, kept, left)
      (false, true) => stack.is_settled(old @thicknesses, kept, @depth)
      (true, true) => stack.is_settled(stack.dug(old @thicknesses, left), kept, @depth)
    }
  }

  // A survey that's no higher than what the digging left has no layer.
  claim @thicknesses.last() == max(@depth - (old @depth - @visits[count].change.dug), 0)

  // A survey below the liner finds no waste. `is_below_liner` reports it.
  depth: Thickness = max(counted - @liner, 0)
  left = @left_by(digs, date, counted)
  (settled, filled) = (max(left - depth, 0), max(depth - left, 0))
  dug = @depth - left
  if dug > 0 { @thicknesses = stack.dug(@thicknesses, left) }
  if settled > 0 { @thicknesses = stack.settled(@thicknesses, left, depth) }

  @thicknesses.push(filled)
  @visits.push(Visit { survey, date, measured, counted, change: Change { dug, settled, filled } })

  @depth = depth
}

// How much of the waste is left by the digging before this survey. The deepest cut wins.
fn Column.left_by(self, digs: [Period], date: Date, surface: Height) -> Thickness {
  last = @visits.last() else return 0
  var left = @depth
  for dig in digs {
    if dig.falls_between(last.date, date) {
      left = min(left, max(dig.cut_by(date, surface) - @liner, 0))
    }
  }

  left
}

pub fn Column.is_below_liner(self, visit: Visit) -> Bool { visit.counted < @liner }

// How deep the waste was when this visit saw it.
pub fn Column.depth_on(self, visit: Visit) -> Thickness { max(visit.counted - @liner, 0) }

// The top of the waste, or the liner if there's none.
pub fn Column.surface(self) -> Height { @liner + @depth }
