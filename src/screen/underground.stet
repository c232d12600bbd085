// Draws what's below the ground: soil, roots, threads and what they carry, voles and the cursor.
import extra/tui { Frame }
import /src/grid { Cell }
import /src/network { Network }
import /src/tree { Partner, Tree, partners }
import /src/world { World, player }
import ./palette { Rgb, ink, mix, speckle }
import ./picture { Picture }

// The columns and rows that one cell of the grid takes up.
pub data Scale { width: Size, height: Size }

// A cell's thread is drawn here, and its links run right and down from it.
fn Scale.corner(self, cell: Cell) -> (Int, Int) {
  (grid.column(cell) * @width, grid.row(cell) * @height)
}

type Canvas { scale: Scale, picture: Picture, frame: Frame }

fn Canvas.write(edit self, cell: Cell, text: Str, rgb: Rgb, right: Int = 0, down: Int = 0) {
  (x, y) = @scale.corner(cell)
  @picture.write(edit @frame, x + right, y + down, text, rgb)
}

fn Canvas.badge(edit self, cell: Cell, text: Str, rgb: Rgb, on: Rgb, right: Int = 0) {
  (x, y) = @scale.corner(cell)
  @frame.put(x + right, y, text, ink(rgb, on, bold: true))
}

// `planned` is the threads that the player would grow to reach the cursor.
pub fn draw(world: World, scale: Scale, cursor: Cell, planned: [Cell], tick: Size) -> Frame {
  var picture = Picture.new(grid.columns * scale.width, grid.rows * scale.height, (x, y) => {
    earth(world, grid.at(x / scale.width, y / (2 * scale.height)), speckle(x, y))
  })

  for tree in world.trees { draw_roots(edit picture, tree, scale) }
  for cell in grid.all {
    if world.soil.stones[cell] { draw_stone(edit picture, cell, scale) }
  }

  var canvas = Canvas { scale, frame: picture.to_frame(), picture }
  for cell in grid.all { draw_deposit(edit canvas, cell, world.soil.deposits[cell]) }
  for who in reverse partners { draw_threads(edit canvas, world.fungi[who].network, who) }
  draw_cargo(edit canvas, world, tick)
  for cell in planned { canvas.write(cell, "•", palette.white) }
  for who in partners {
    canvas.badge(world.fungi[who].network.heart, "◆", palette.black, palette.fungi[who])
  }

  for tree in world.trees {
    for root in tree.roots() { draw_stall(edit canvas, world, root) }
  }

  for vole in world.voles {
    canvas.badge(vole.cell, if vole.heading > 0 { "~>" } else { "<~" }, palette.black, palette.vole)
  }

  (x, y) = scale.corner(cursor)
  canvas.frame.put(x - 1, y, "[", ink(palette.black, palette.white, bold: true))
  canvas.frame.put(x + 2, y, "]", ink(palette.black, palette.white, bold: true))
  canvas.frame
}

// Hard ground is darker, and rich ground is tinted, which shows even under a thread.
fn earth(world: World, cell: Cell, grain: Int) -> Rgb {
  loam = mix((62, 44, 30), (24, 20, 22), (world.soil.hardness[cell] - 2) * 13 + grain / 12)
  mix(loam, (20, 84, 94), min(world.soil.deposits[cell] * 3 - 9, 75))
}

fn draw_stone(edit picture: Picture, cell: Cell, scale: Scale) {
  (left, row) = scale.corner(cell)
  for x in left..left + scale.width {
    for down in 0..2 * scale.height {
      gray =
        mix((116, 114, 116), (60, 58, 64), 60 * down / scale.height + speckle(x, row + down) / 4)
      picture.set(x, 2 * row + down, gray)
    }
  }
}

// Each root leaves the trunk sideways, and curves down to its tip.
fn draw_roots(edit picture: Picture, tree: Tree, scale: Scale) {
  trunk = tree.trunk() * scale.width
  for root in tree.roots() {
    (x, row) = scale.corner(root)
    steps = 8 * (row + scale.width)
    for step in 0..=steps {
      y = 2 * row * step * (steps + step) / (2 * steps * steps)
      picture.set(
        trunk + (2 * (x - trunk) * step / steps + (x - trunk).sign()) / 2,
        y,
        (104, 76, 50),
      )
    }
  }
}

fn draw_deposit(edit canvas: Canvas, cell: Cell, units: Size) {
  if units < 4 { return }
  grains = match units {
    4..=9 => ["⠂", "⠠", "⡀", "⠈"]
    10..=19 => ["⠢", "⠔", "⡈", "⢁"]
    20..=34 => ["⠪", "⢔", "⡡", "⢊"]
    else => ["⢕", "⡪", "⣕", "⡺"]
  }

  for down in 0..canvas.scale.height {
    for right in 0..canvas.scale.width {
      glyph = grains[speckle(cell, 2 * right + down) % 4]
      canvas.write(cell, glyph, mix(palette.phosphorus, palette.black, 15), right, down)
    }
  }
}

// These are indexed by the sum of the sides that are linked.
const heavy_lines = "•╸╺━╹┛┗┻╻┓┏┳┃┫┣╋".char_list()
const light_lines = "·╴╶─╵╯╰┴╷╮╭┬│┤├┼".char_list()
const to_left = 1
const to_right = 2
const upward = 4
const downward = 8

fn links(network: Network, cell: Cell) -> Int {
  [(to_left, -1, 0), (to_right, 1, 0), (upward, 0, -1), (downward, 0, 1)].sum(
    ((side, across, below)) => {
      if grid.shifted(cell, across, below) is some(other) and network.has(other) { side } else { 0 }
    }
  )
}

// The player's threads are heavy. Any that are cut off are gray and dashed.
fn draw_threads(edit canvas: Canvas, network: Network, who: Partner) {
  lines = if who == player { heavy_lines } else { light_lines }
  for cell in grid.all {
    if not network.has(cell) { continue }
    sides = links(network, cell)
    is_joined = network.is_joined(cell)
    rgb = mix(
      palette.fungi[who],
      (120, 116, 112),
      if not is_joined { 85 } else if who == player { 0 } else { 20 },
    )
    across = if is_joined { lines[to_left + to_right] } else { '╌' }
    upright = if is_joined { lines[upward + downward] } else { '╎' }
    canvas.write(cell, "{if sides == upward + downward { upright } else { lines[sides] }}", rgb)
    if (sides & to_right) != 0 {
      canvas.write(cell, "{across}".repeat(canvas.scale.width - 1), rgb, right: 1)
    }

    if (sides & downward) != 0 {
      for row in 1..canvas.scale.height { canvas.write(cell, "{upright}", rgb, down: row) }
    }
  }
}

// Beads of phosphorus run from the player's mines to the heart and out to the roots that are
// buying, and beads of sugar run back.
fn draw_cargo(edit canvas: Canvas, world: World, tick: Size) {
  network = world.fungi[player].network
  beat = tick / 2
  for mine in world.last_week.mined[player] {
    draw_beads(edit canvas, network, mine, beat, palette.phosphorus)
  }

  for sale in world.last_week.sales {
    if sale.seller != player { continue }
    draw_beads(edit canvas, network, sale.root, -beat, palette.phosphorus)
    draw_beads(edit canvas, network, sale.root, beat + 4, palette.white)
  }
}

// The beads move toward the heart as `phase` rises.
fn draw_beads(edit canvas: Canvas, network: Network, from: Cell, phase: Int, rgb: Rgb) {
  var cell = from
  while network.route(cell) is some(route) and route.steps > 0 {
    if (route.steps + phase).floor_mod(8) == 0 {
      canvas.write(cell, "{heavy_lines[links(network, cell)]}", rgb)
    }

    cell = route.next
  }
}

// A root's tip shows the player's price, and then the lowest of the rivals'.
fn draw_stall(edit canvas: Canvas, world: World, root: Cell) {
  me = world.fungi[player]
  if me.price_at(root) is some(price) {
    canvas.badge(root, "{price}", palette.black, palette.fungi[player])
  } else {
    canvas.badge(
      root,
      if me.network.has(root) { "×" } else { "○" },
      palette.black,
      palette.root_tip,
    )
  }

  bids = partners.filter_map(who => if who == player {
    none
  } else {
    (try world.fungi[who].price_at(root), who)
  })

  if bids.min() is some((price, who)) {
    canvas.badge(root, "{price}", palette.black, palette.fungi[who], right: 1)
  }
}
