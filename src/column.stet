// The waste at one spot, built up from what each survey found there.
import time { Date }
import ./length { Height, Thickness }
import ./stack

// One survey's height at the spot, which is none if the survey missed it.
pub data Reading { date: Date, height: Height? }

// The first and last days of some recorded digging.
pub data Period { from: Date, to: Date }

pub type Change = filled | unchanged | settled | dug

// A survey that saw the spot. `survey` is its position among all of the site's surveys.
pub data Visit { survey: Size, date: Date, height: Height, change: Change }

// `thicknesses[i]` is what's left of the waste that `visits[i]` was the first to see.
pub type Column {
  pub readonly liner: Height,
  pub readonly depth: Thickness = 0,
  pub readonly visits: List<Visit> = [],
  pub readonly thicknesses: List<Thickness> = [],
}
  claim @thicknesses.size == @visits.size
  claim every later in 0..@visits.size {
    every earlier in 0..later { @visits[earlier].survey < @visits[later].survey }
  }
  claim @thicknesses.sum() == @depth
  claim @depth == if @visits.last() is some(latest) { max(latest.height - @liner, 0) } else { 0 }
  claim every i in 0..@visits.size { @thicknesses[..i + 1].sum() == top_of(i, @visits, @liner) }

  // However much is dug or settles later, a layer never has more waste than its survey found.
  claim every i in 0..@visits.size {
    @thicknesses[i] <= max(depth_at(i, @visits, @liner) - depth_at(i - 1, @visits, @liner), 0)
  }

pub spec fn depth_at(visit: Int, visits: [Visit], liner: Int) -> Int {
  if 0 <= visit < visits.size { max(visits[visit].height - liner, 0) } else { 0 }
}

// How far above the liner a layer's top is, after all of these visits. It starts at the surface
// that its survey found, and each later survey leaves it, cuts it off or lowers it in proportion.
spec fn top_of(layer: Int, visits: [Visit], liner: Int) -> Int {
  last = visits.size - 1
  depth = depth_at(last, visits, liner)
  if last <= max(layer, 0) { return depth }

  before = top_of(layer, visits[..last], liner)
  match visits[last].change {
    :filled | :unchanged => before
    :dug => min(before, depth)
    :settled => stack.lowered(before, depth_at(last - 1, visits, liner), depth)
  }
}

// A survey counts as taken at the end of its day, so it shows that day's digging.
pub fn Period.falls_between(self, earlier: Date, later: Date) -> Bool {
  earlier < @to and @from <= later
}

// Builds the column from the spot's readings, oldest first, and the digging that's recorded there.
pub fn Column.new(liner: Height, readings: [Reading], digs: [Period]) -> Column {
  claim result.liner == liner
  claim are_visits_of(result.visits, readings)
  claim follow_the_records(result.visits, liner, digs)

  var column = Column { liner }
  for survey, reading in readings {
    if reading.height is some(height) { column.record(survey, reading.date, height, digs) }
  }

  column
}

// The visits are just the readings that have a height, in their order.
pub spec fn are_visits_of(visits: [Visit], readings: [Reading]) -> Bool {
  (every i in 0..visits.size {
    visits[i].survey < readings.size
      and readings[visits[i].survey] == Reading { date: visits[i].date, height: visits[i].height }
      and survey_after(visits, i) <= visits[i].survey
      and every k in survey_after(visits, i)..visits[i].survey { readings[k].height is none }
  }) and every k in survey_after(visits, visits.size)..readings.size { readings[k].height is none }
}

// The position of the survey that follows the first `count` visits.
spec fn survey_after(visits: [Visit], count: Int) -> Int {
  if 0 < count <= visits.size { visits[count - 1].survey + 1 } else { 0 }
}

spec fn follow_the_records(visits: [Visit], liner: Int, digs: [Period]) -> Bool {
  every i in 0..visits.size {
    is_explained(visits[i], if i > 0 { some(visits[i - 1]) } else { none }, liner, digs)
  }
}

spec fn is_explained(visit: Visit, previous: Visit?, liner: Int, digs: [Period]) -> Bool {
  now = max(visit.height, liner)
  last = previous else return visit.change == if now > liner { :filled } else { :unchanged }
  before = max(last.height, liner)
  is_recorded = any dig in digs { last.date < dig.to and dig.from <= visit.date }
  match visit.change {
    :filled => now > before
    :unchanged => now == before
    :settled => now < before and not is_recorded
    :dug => now < before and is_recorded
  }
}

fn Column.record(edit self, survey: Size, date: Date, height: Height, digs: [Period]) {
  proved require every visit in @visits { visit.survey < survey }
  claim @liner == old @liner
  claim @visits.last() is some(visit)
    and visit == Visit { survey, date, height, change: visit.change }
    and is_explained(visit, (old @visits).last(), @liner, digs)
    and @visits == old @visits + [visit]

  spec count = (old @thicknesses).size
  claim match @visits[count].change {
    :filled | :unchanged => @thicknesses[..count] == old @thicknesses
    :dug => stack.is_dug(old @thicknesses, @thicknesses[..count], @depth)
    :settled => stack.is_settled(old @thicknesses, @thicknesses[..count], @depth)
  }

  // A survey that finds no rise has no layer.
  claim @thicknesses.last() == max(@depth - old @depth, 0)

  // A survey below the liner finds no waste. `is_below_liner` reports it.
  depth: Thickness = max(height - @liner, 0)
  change = @change_to(depth, date, digs)
  match change {
    :filled | :unchanged => {}
    :dug => @thicknesses = stack.dug(@thicknesses, depth)
    :settled => @thicknesses = stack.settled(@thicknesses, @depth, depth)
  }

  @thicknesses.push(max(depth - @depth, 0))
  @visits.push(Visit { survey, date, height, change })
  @depth = depth
}

fn Column.change_to(self, depth: Thickness, date: Date, digs: [Period]) -> Change {
  if depth > @depth { return :filled }
  if depth == @depth { return :unchanged }

  last = @visits.last() else panic("waste is only there if a survey found it")
  if digs.any(dig => dig.falls_between(last.date, date)) { :dug } else { :settled }
}

pub fn Column.is_below_liner(self, visit: Visit) -> Bool { visit.height < @liner }

// How deep the waste was when this visit saw it.
pub fn Column.depth_on(self, visit: Visit) -> Thickness { max(visit.height - @liner, 0) }

// The top of the waste, or the liner if there's none.
pub fn Column.surface(self) -> Int { @liner + @depth }
