// The two ways in which a stack of layers gets lower. A stack is listed from the bottom up. A layer
// that's used up stays in the list with no thickness, so a position always means the same layer.
import ./length { Thickness }

// Each layer keeps just the part of it that was below the new surface.
pub spec fn is_dug(before: [Thickness], after: [Thickness], depth: Int) -> Bool {
  after.size == before.size and every i in 0..before.size {
    after[i] == min(before[i], max(depth - before[..i].sum(), 0))
  }
}

// No layer is thicker, and each is within one thousandth of its share of the new depth.
pub spec fn is_settled(before: [Thickness], after: [Thickness], depth: Int) -> Bool {
  after.size == before.size and every i in 0..before.size {
    after[i] <= before[i] and is_share(after[i], before[i], depth, before.sum())
  }
}

spec fn is_share(share: Int, part: Int, depth: Int, whole: Int) -> Bool {
  part * depth - whole < share * whole < part * depth + whole
}

// Where a boundary ends up when the stack settles, to the nearest thousandth.
pub spec fn lowered(boundary: Int, was: Int, depth: Int) -> Int {
  if was > 0 { (boundary * depth + was / 2) / was } else { 0 }
}

// Returns the stack after digging down until it's `depth` deep.
pub fn dug(layers: [Thickness], depth: Thickness) -> List<Thickness> {
  proved require depth <= layers.sum()
  claim result.sum() == depth
  claim is_dug(layers, result, depth)
  claim every count in 0..=layers.size {
    result[..count].sum() == min(layers[..count].sum(), depth)
  }

  // Nothing is taken from a layer while any of a newer one is left.
  claim every older in 0..layers.size {
    every newer in older + 1..layers.size { result[older] == layers[older] or result[newer] == 0 }
  }

  var kept = List<Thickness>(), room = depth
  for at, thickness in layers {
    invariant kept.sum() + room == depth and room == max(depth - layers[..at].sum(), 0)

    part = min(thickness, room)
    kept.push(part)
    room -= part
  }

  kept
}

// Returns the stack after it has settled from `was` deep to `depth` deep. What's rounded off one
// layer is carried to the next, so that each boundary lands on the nearest thousandth.
pub fn settled(layers: [Thickness], was: Thickness, depth: Thickness) -> List<Thickness> {
  proved require was == layers.sum() and depth < was
  claim result.sum() == depth
  claim is_settled(layers, result, depth)
  claim every count in 0..=layers.size {
    result[..count].sum() == lowered(layers[..count].sum(), was, depth)
  }

  var thinned = List<Thickness>(), carry = was / 2
  for at, thickness in layers {
    invariant 0 <= carry < was
    invariant thinned.sum() * was + carry == depth * layers[..at].sum() + was / 2
    invariant thinned.size == at and every count in 0..=at {
      thinned[..count].sum() == lowered(layers[..count].sum(), was, depth)
    }

    due = thickness * depth + carry
    thinned.push(due / was)
    carry = due % was
  }

  thinned
}

test "digging takes the newest layers first" {
  expect dug([400, 300, 200], 850) == [400, 300, 150]
  expect dug([400, 300, 200], 700) == [400, 300, 0]
  expect dug([400, 300, 200], 100) == [100, 0, 0]
  expect dug([400, 300, 200], 0) == [0, 0, 0]
}

test "settling takes the same fraction from every layer" {
  expect settled([400, 0, 300, 200], 900, 810) == [360, 0, 270, 180]
  expect settled([400, 300], 700, 0) == [0, 0]
}

test "settling loses nothing to rounding" {
  expect settled([100, 100, 100], 300, 200) == [67, 66, 67]
  expect settled([1, 9998, 1], 10_000, 9000) == [1, 8998, 1]
}

test "the deepest stack settles without overflow" {
  expect settled([1_999_999_999, 1], 2_000_000_000, 1_999_999_999) == [1_999_999_998, 1]
}
