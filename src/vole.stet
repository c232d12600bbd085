// A vole tunnels through the upper soil, and bites through the threads that it meets.
import random { Rng }
import ./grid { Cell }
import ./soil { Soil }

// Threads below this row are safe.
pub const deepest_row = 4

// It leaves when its weeks or its bites run out. `heading` is 1 for right, and -1 for left.
pub data Vole { cell: Cell, heading: Int, weeks_left: Size = 14, bites_left: Size = 2 }

pub fn Vole.new(edit rng: Rng) -> Vole {
  Vole { cell: grid.at(rng.below(grid.columns), 0), heading: if rng.chance(0.5) { 1 } else { -1 } }
}

pub fn Vole.has_left(self) -> Bool { @weeks_left == 0 or @bites_left == 0 }

// Moves one cell, or turns around if the way is blocked.
pub fn Vole.tunnel(edit self, edit rng: Rng, soil: Soil) {
  require not @has_left()

  @weeks_left -= 1
  (right, down) = match rng.below(8) {
    0..=2 => (0, 1)
    3 => (0, -1)
    else => (@heading, 0)
  }

  if grid.shifted(@cell, right, down) is some(next)
      and grid.row(next) <= deepest_row
      and not soil.stones[next] {
    @cell = next
  } else if right != 0 {
    @heading = -@heading
  }
}

test "a vole stays in the top five rows, and out of the stones" (seed: Int) {
  var rng = random.new(seed)
  soil = Soil.generate(edit rng, [])
  var vole = Vole.new(edit rng)
  while not vole.has_left() {
    vole.tunnel(edit rng, soil)
    expect grid.row(vole.cell) < 5 and not soil.stones[vole.cell]
  }
}
