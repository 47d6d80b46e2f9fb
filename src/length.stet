// Heights and thicknesses are whole thousandths of the site's unit, so that they add up exactly.

// A million units is far beyond any real height, and keeps the product of two thicknesses in range.
const max_height = 1_000_000_000

pub type Height = Int where -max_height <= it <= max_height
pub type Thickness = Int where 0 <= it <= 2 * max_height

// Rounds to the nearest thousandth. Returns none if that's out of range.
pub fn from_units(height: F64) -> Height? { Height.of(try (height * 1000.0).round().to_int()) }

// The unit is only a label, since every file of a site uses the same one.
pub type Unit = m | ft

type Units = Decimal(3)

// Prints every digit, so that the numbers on the screen add up as well.
pub fn text(thousandths: Int) -> Text { Units.units(thousandths).text() }

expect text(12_050) == "12.050"
expect text(-5) == "-0.005"
