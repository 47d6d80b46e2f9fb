// Colors, and pictures with two square pixels in each cell of the terminal.
import extra/tui { Color, Frame, Style }
import ./borehole { Layer }
import ./length { Unit }
import ./site { Site }

// How the site is presented. Without color, pictures are drawn in characters.
pub data Look { unit: Unit, has_color: Bool }

pub data Rgb { red: u8, green: u8, blue: u8 }

const white = Rgb { red: 255, green: 255, blue: 255 }
const black = Rgb { red: 0, green: 0, blue: 0 }

// From the oldest waste to the newest.
const age_ramp = [
  Rgb { red: 110, green: 60, blue: 170 },
  Rgb { red: 55, green: 115, blue: 215 },
  Rgb { red: 35, green: 175, blue: 170 },
  Rgb { red: 120, green: 195, blue: 80 },
  Rgb { red: 235, green: 195, blue: 55 },
  Rgb { red: 230, green: 105, blue: 50 },
]

pub fn Rgb.color(self) -> Color { :rgb(@red, @green, @blue) }

pub fn Rgb.toward(self, other: Rgb, fraction: F64) -> Rgb {
  Rgb {
    red: mix(@red, other.red, fraction),
    green: mix(@green, other.green, fraction),
    blue: mix(@blue, other.blue, fraction),
  }
}

fn mix(from: u8, to: u8, fraction: F64) -> u8 {
  u8((F64(from) + (F64(to) - F64(from)) * fraction).round().to_int_clamped(0, 255))
}

// The color of the waste that a survey found. Every other survey is darker, so that neighbors can
// be told apart however many there are.
pub fn survey_color(survey: Int, count: Size) -> Rgb {
  position = F64(survey * (age_ramp.size - 1)) / F64(max(count - 1, 1))
  stop = position.to_int_clamped(0, age_ramp.size - 2)
  hue = age_ramp[stop].toward(age_ramp[stop + 1], position - F64(stop))
  if survey % 2 == 1 { hue.toward(black, 0.25) } else { hue }
}

// A layer with a gap in its surveys is checkered, in the colors of the first and last surveys that
// could have found it.
pub fn layer_color(site: Site, layer: Layer, is_selected: Bool, x: Int, y: Int) -> Rgb {
  survey = if (x + y) % 2 == 0 { layer.survey } else { layer.survey - layer.missed }
  color = survey_color(survey, site.surveys.size)
  if is_selected { highlighted(color) } else { color }
}

pub fn highlighted(color: Rgb) -> Rgb { color.toward(white, 0.6) }

// Without color, a layer is the last digit of the year that it was found in, or ~ if it has a gap.
pub fn layer_glyph(layer: Layer) -> Text {
  if layer.missed > 0 { "~" } else { "{layer.by.year % 10}" }
}

// A pixel that's none is left as the terminal's background.
pub fn put_pixels(edit frame: Frame, x: Int, y: Int, upper: Rgb?, lower: Rgb?) {
  background = lower?.color() else Color.usual
  if upper == lower {
    frame.put(x, y, " ", Style { background })
  } else if upper is some(top) {
    frame.put(x, y, "▀", Style { color: top.color(), background })
  } else {
    frame.put(x, y, "▄", Style { color: background })
  }
}

// Writes over a picture, in black or white, whichever shows better on `behind`.
pub fn put_mark(edit frame: Frame, x: Int, y: Int, mark: Str, behind: Rgb?) {
  shade = behind else return frame.put(x, y, mark, Style { bold: true })
  is_light = 3 * Int(shade.red) + 6 * Int(shade.green) + shade.blue > 1400
  ink = if is_light { black } else { white }
  frame.put(x, y, mark, Style { color: ink.color(), background: shade.color() })
}

test "neighboring surveys have different colors" (count: u8) {
  for survey in 1..Int(count) {
    expect survey_color(survey, count) != survey_color(survey - 1, count)
  }
}
