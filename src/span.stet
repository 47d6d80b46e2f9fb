// A run of cells, heights or rows, and how it's fitted on the screen.
import ./extent { Count }

pub data Span { start: Int, size: Count }

pub fn Span.has(self, value: Int) -> Bool { @start <= value and value - @start < @size }

// Returns the part of this span that has `focus` as near to its middle as the ends allow.
pub fn Span.around(self, focus: Int, size: Count) -> Span {
  require @has(focus)
  claim result.size == min(size, @size)
  claim result.start <= focus < result.start + result.size
  claim @start <= result.start and result.start + result.size <= @start + @size

  shown = min(size, @size)
  Span { start: (focus - shown / 2).clamp(@start, @start + @size - shown), size: shown }
}

test "a part is centered on its focus, but stays inside the whole" {
  whole = Span { start: 10, size: 20 }
  expect [10, 20, 29].map(focus => whole.around(focus, 5).start) == [10, 18, 25]
  expect whole.around(12, 99) == whole
}

// One length is cut into `parts` equal parts, and also into `others`. This part has the middle of
// that other one.
pub spec fn has_middle(part: Int, parts: Int, other: Int, others: Int) -> Bool {
  2 * others * part <= (2 * other + 1) * parts < 2 * others * (part + 1)
}

// Spreads the span over `slots` columns or rows, and returns the one that has this value's middle.
pub fn Span.slot_of(self, value: Int, slots: Count) -> Int {
  require @has(value)
  claim 0 <= result < slots
  claim has_middle(result, slots, value - @start, @size)

  (2 * (value - @start) + 1) * slots / (2 * @size)
}

// Returns the value at the middle of a slot.
pub fn Span.value_at(self, slot: Int, slots: Count) -> Int {
  require 0 <= slot < slots
  claim @start <= result < @start + @size
  claim has_middle(result - @start, @size, slot, slots)

  @start + (2 * slot + 1) * @size / (2 * slots)
}

test "a span is stretched or squeezed evenly" {
  span = Span { start: 10, size: 3 }
  expect List.filled_by(6, slot => span.value_at(slot, 6)) == [10, 10, 11, 11, 12, 12]
  expect [10, 11, 12].map(value => span.slot_of(value, 9)) == [1, 4, 7]
  expect List.filled_by(3, slot => Span { start: 0, size: 30 }.value_at(slot, 3)) == [5, 15, 25]
}
