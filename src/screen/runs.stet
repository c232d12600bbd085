// The pieces that every line of text is made from.
import extra/tui { Run }
import ./palette { Rgb, plain }

pub fn run(text: Str, rgb: Rgb = plain, bold: Bool = false) -> Run {
  Run { text, style: palette.ink(rgb, bold: bold) }
}

pub fn signed(number: Int) -> Text {
  if number >= 0 { "+{number}" } else { "{number}" }
}
