// Colors, and ways to blend them.
import extra/tui { Color, Style }
import /src/tree { partner_count }

pub type Rgb = (u8, u8, u8)

pub const black: Rgb = (0, 0, 0)
pub const white: Rgb = (255, 255, 255)
pub const panel: Rgb = (20, 17, 15)
pub const plain: Rgb = (222, 214, 198)
pub const faint: Rgb = (146, 138, 124)
pub const good: Rgb = (150, 220, 120)
pub const bad: Rgb = (255, 130, 100)
pub const phosphorus: Rgb = (90, 225, 230)
pub const root_tip: Rgb = (196, 164, 120)
pub const vole: Rgb = (240, 170, 170)
pub const fungi: [Rgb; partner_count] = [(255, 208, 70), (240, 95, 85), (185, 135, 255)]

pub fn color(rgb: Rgb) -> Color { :rgb(rgb.0, rgb.1, rgb.2) }

pub fn ink(rgb: Rgb, on: Rgb = panel, bold: Bool = false) -> Style {
  Style { color: color(rgb), background: color(on), bold }
}

// Goes `percent` of the way from one color to another, and no further than either end.
pub fn mix(from: Rgb, to: Rgb, percent: Int) -> Rgb {
  part = percent.clamp(0, 100)
  (blend(from.0, to.0, part), blend(from.1, to.1, part), blend(from.2, to.2, part))
}

fn blend(from: Int, to: Int, percent: Int) -> u8 { u8(from + (to - from) * percent / 100) }

// A number from 0 to 99 that looks random, but is always the same for one place.
pub fn speckle(x: Int, y: Int) -> Int {
  seed = (u32.wrap(x) *% 0x9e37_79b1) ^ (u32.wrap(y) *% 0x85eb_ca6b)
  Int((((seed ^ (seed >> 15)) *% 0x2c1b_3c6d) >> 16) % 100)
}

expect mix(black, (200, 100, 0), 50) == (100, 50, 0) and mix(black, white, 140) == white
