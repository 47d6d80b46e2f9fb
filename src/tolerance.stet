// How far a survey may be from the surface before it counts as having found a change.
import ./length { Height }

pub type Margin = Int where 0 <= it <= 2000

// The margin is in thousandths of the site's unit, like a height.
pub data Tolerance { margin: Margin = 0 }

pub Tolerance is Shown {
  fn text(self) -> Text { length.text(@margin) }
}

pub Tolerance is FromText {
  misfit = "has to be a height from 0 to 2"

  fn read(text: Str) -> Tolerance? {
    Tolerance { margin: try Margin.of(try length.from_units(try text.to_float())) }
  }
}

// The height that counts for a survey, at a spot where the earlier ones left waste up to `top`.
// That's the liner if they left none.
pub fn Tolerance.counted(
  self,
  measured: Height,
  is_latest: Bool,
  top: Height,
  liner: Height,
) -> Height {
  // The latest survey gives the depth to the liner, so no tolerance may move it. But a dip in a
  // bare liner is no waste either way.
  is_dip_in_bare_liner = top == liner and measured < liner
  if is_latest and not is_dip_in_bare_liner { return measured }

  if (measured - top).abs() <= @margin { top } else { measured }
}
