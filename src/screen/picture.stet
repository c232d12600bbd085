// Square pixels, two to a terminal cell. Solid things are drawn as blocks on a backdrop, so that
// their shapes still show where there's no color.
import extra/tui { Frame }
import ./palette { Rgb, ink, mix }

data Pixel { rgb: Rgb, is_solid: Bool = false }

pub type Picture { pub readonly width: Size, pub readonly height: Size, pixels: List<Pixel> }

pub fn Picture.new(columns: Size, rows: Size, backdrop: fn(Int, Int) -> Rgb) -> Picture {
  pixels =
    List.filled_by(columns * rows * 2, i => Pixel { rgb: backdrop(i % columns, i / columns) })
  Picture { width: columns, height: rows * 2, pixels }
}

// A pixel that's outside the picture is left out.
pub fn Picture.set(edit self, x: Int, y: Int, rgb: Rgb) {
  if 0 <= x < @width and 0 <= y < @height {
    @pixels[y * @width + x] = Pixel { rgb, is_solid: true }
  }
}

fn Picture.halves(self, column: Int, row: Int) -> (Pixel, Pixel) {
  (@pixels[2 * row * @width + column], @pixels[(2 * row + 1) * @width + column])
}

pub fn Picture.to_frame(self) -> Frame {
  var frame = Frame.new((@width, @height / 2))
  for row in 0..@height / 2 {
    for column in 0..@width {
      (top, bottom) = @halves(column, row)
      (glyph, style) = match (top.is_solid, bottom.is_solid) {
        (false, false) => (" ", ink(top.rgb, mix(top.rgb, bottom.rgb, 50)))
        (false, true) => ("▄", ink(bottom.rgb, top.rgb))
        (true, _) => ("▀", ink(top.rgb, bottom.rgb))
      }

      frame.put(column, row, glyph, style)
    }
  }

  frame
}

// Writes on a frame that was made from this picture, with the picture's colors behind the text.
pub fn Picture.write(
  self,
  edit frame: Frame,
  column: Int,
  row: Int,
  text: Str,
  rgb: Rgb,
  bold: Bool = false,
) {
  for i, char in text.char_list() {
    if not (0 <= column + i < @width and 0 <= row < @height / 2) { continue }
    (top, bottom) = @halves(column + i, row)
    frame.put(column + i, row, "{char}", ink(rgb, mix(top.rgb, bottom.rgb, 50), bold))
  }
}

test "solid pixels become half blocks, and what falls outside is left out" {
  var picture = Picture.new(4, 1, (_, _) => palette.black)
  for (x, y) in [(0, 0), (1, 1), (4, 0), (-1, 1)] { picture.set(x, y, palette.white) }
  var frame = picture.to_frame()
  picture.write(edit frame, 3, 0, "ab", palette.white)
  expect frame.text().trim() == "▀▄ a"
}
