// A run of cells, heights or rows, and how it's fitted on the screen.
import ./extent { Count }

pub data Span { start: Int, size: Count }

pub fn Span.has(self, value: Int) -> Bool { @start <= value and value - @start < @size }

// Returns the part of this span that has `focus` as near to its middle as the ends allow.
pub fn Span.around(self, focus: Int, size: Count) -> Span {
  require @has(focus)
  claim result.size == min(size, @size)
  claim result.start <= focus < result.start + result.size
  claim @start <= result.start and result.start + result.size <= @start + @size

  shown = min(size, @size)
  Span { start: (focus - shown / 2).clamp(@start, @start + @size - shown), size: shown }
}

test "a part is centered on its focus, but stays inside the whole" {
  whole = Span { start: 10, size: 20 }
  expect [10, 20, 29].map(focus => whole.around(focus, 5).start) == [10, 18, 25]
  expect whole.around(12, 99) == whole
}
