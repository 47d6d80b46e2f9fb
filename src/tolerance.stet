// How far a survey may be from the surface before it counts as having found a change.
import ./length { Height }

pub type Margin = Int where 0 <= it <= 2000

// The margin is in thousandths of the site's unit, like a height.
pub data Tolerance { margin: Margin = 0 }

// The height that counts for a survey which measured this, where the earlier ones left `top`.
pub fn Tolerance.counted(self, measured: Height, top: Height) -> Height {
  if (measured - top).abs() <= @margin { top } else { measured }
}
