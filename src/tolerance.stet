// How far a survey may be from the surface before it counts as having found a change.
import ./length { Height }

pub type Margin = Int where 0 <= it <= 2000

// The margin is in thousandths of the site's unit, like a height.
pub data Tolerance { margin: Margin = 0 }

pub Tolerance is Shown {
  fn text(self) -> Text { length.text(@margin) }
}

pub Tolerance is FromText {
  misfit = "has to be a height from 0 to 2"

  fn read(text: Str) -> Tolerance? {
    Tolerance { margin: try Margin.of(try length.from_units(try text.to_float())) }
  }
}

// The height that counts for a survey which measured this, where the earlier ones left `top`.
pub fn Tolerance.counted(self, measured: Height, top: Height) -> Height {
  if (measured - top).abs() <= @margin { top } else { measured }
}
