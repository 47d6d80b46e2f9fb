// What a drill would pass through at one spot, from the surface down.
import time { Date }
import ./column { Column }
import ./length { Thickness }

// `top` and `bottom` are depths below the surface. The waste was placed after one survey and by
// another, whose position is `survey`. `missed` counts the surveys between those two, which didn't
// see the spot. The layer that the spot's first survey found has no `after`. A refill lies in a
// hole that was dug to a recorded floor, after the first of those two surveys.
pub data Layer {
  top: Thickness,
  bottom: Thickness,
  after: Date?,
  by: Date,
  survey: Size,
  missed: Size,
  is_refill: Bool = false,
}

pub fn Layer.thickness(self) -> Int { @bottom - @top }

pub fn layers(column: Column) -> List<Layer> {
  claim result.sum(layer => layer.bottom - layer.top) == column.depth
  claim run_down_to(result, column.depth)
  claim every layer in result {
    any at in 0..column.visits.size { is_layer_of(layer, column, at) }
  }

  // Newer waste never lies under older waste.
  claim every lower in 0..result.size {
    every upper in 0..lower { result[lower].survey < result[upper].survey }
  }

  var found = List<Layer>(), top: Thickness = 0
  for at, thickness in reverse column.thicknesses {
    invariant top == column.thicknesses[at..].sum()
    invariant run_down_to(found, top)

    if thickness == 0 { continue }
    visit = column.visits[at]
    previous = column.visits.get(at - 1)
    missed = visit.survey - if previous is some(last) { last.survey + 1 } else { 0 }
    found.push(Layer {
      top,
      bottom: top + thickness,
      after: previous?.date,
      by: visit.date,
      survey: visit.survey,
      missed,
      is_refill: visit.change.dug > 0,
    })

    top += thickness
  }

  found
}

// The layers run from the surface to `depth`, with no gap or overlap.
pub spec fn run_down_to(found: [Layer], depth: Int) -> Bool {
  depth == (found.last()?.bottom else 0) and every i in 0..found.size {
    found[i].top < found[i].bottom and found[i].top == if i > 0 { found[i - 1].bottom } else { 0 }
  }
}

// The layer lies where the column has the waste that this visit found, and has its dates.
spec fn is_layer_of(layer: Layer, column: Column, at: Int) -> Bool {
  0 <= at < column.visits.size
    and layer.bottom == column.thicknesses[at..].sum()
    and layer.bottom - layer.top == column.thicknesses[at]
    and layer.survey == column.visits[at].survey
    and layer.missed == layer.survey - if at > 0 { column.visits[at - 1].survey + 1 } else { 0 }
    and layer.is_refill == (column.visits[at].change.dug > 0)
    and layer.by == column.visits[at].date
    and layer.after == if at > 0 { some(column.visits[at - 1].date) } else { none }
}

// Returns the position of the layer at this depth. A boundary belongs to the layer below it.
pub fn find(found: [Layer], depth: Int) -> Size? {
  claim if result is some(at) {
    at < found.size and found[at].top <= depth < found[at].bottom
  }

  claim if result is none {
    every layer in found { depth < layer.top or depth >= layer.bottom }
  }

  found.find_where(layer => layer.top <= depth < layer.bottom)
}
