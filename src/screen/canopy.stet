// Draws what's above the ground: the sky, the trees, their shadows, the weather and the mushrooms.
import extra/tui { Frame }
import /src/calendar { Season }
import /src/grid
import /src/tree { Species, Tree, light_at, partners, weeks_to_starve }
import /src/world { World, player }
import ./palette { Rgb, mix, speckle }
import ./picture { Picture }

data Colors { zenith: Rgb, horizon: Rgb, grass: Rgb }

table colors(season: Season) -> Colors {
  :spring => Colors { zenith: (66, 118, 178), horizon: (164, 202, 214), grass: (104, 168, 66) }
  :summer => Colors { zenith: (40, 104, 188), horizon: (134, 190, 228), grass: (78, 134, 48) }
  :autumn => Colors { zenith: (66, 78, 126), horizon: (206, 164, 132), grass: (128, 102, 46) }
  :winter => Colors { zenith: (46, 56, 82), horizon: (132, 146, 168), grass: (226, 232, 242) }
}

table foliage(species: Species, season: Season) -> Rgb {
  :pine  | _       => (30, 96, 72)
  :birch | :autumn => (236, 196, 60)
  :birch | _       => (140, 194, 78)
  :hazel | :autumn => (212, 136, 48)
  :hazel | _       => (92, 160, 70)
  :oak   | :autumn => (176, 80, 36)
  :oak   | _       => (54, 122, 44)
}

table bark(species: Species) -> Rgb {
  :birch => (226, 222, 208)
  :hazel => (126, 96, 66)
  :pine  => (112, 68, 44)
  :oak   => (82, 60, 42)
}

// The height, in meters, that just fits the picture. Low heights are stretched, so that a young
// wood can be seen.
const ceiling = 31.0
const stretch = 0.7

fn to_pixels(meters: Int, height: Int) -> Int {
  (F64(height - 1) * (F64(meters) / ceiling).pow(stretch)).round().to_int_clamped(1, height)
}

fn to_meters(pixels: Int, height: Int) -> Int {
  (ceiling * (F64(pixels) / F64(height - 1)).pow(1.0 / stretch)).to_int_clamped(0, 99)
}

// `cell_width` is the columns for each cell of the grid, and `tick` moves the weather along.
pub fn draw(world: World, cell_width: Size, rows: Size, tick: Size) -> Frame {
  season = world.season()
  var picture = Picture.new(grid.columns * cell_width, rows, (x, y) => {
    light = light_at(world.trees, x / cell_width, to_meters(2 * rows - 1 - y, 2 * rows), season)
    sky = mix(colors(season).zenith, colors(season).horizon, y * 50 / rows)
    mix(sky, (14, 24, 34), (100 - light) * 4 / 5)
  })

  draw_sun(edit picture, world.week)
  for tree in world.trees.sorted_by(tree => -tree.height) {
    draw_tree(edit picture, tree, world, cell_width)
  }

  for x in 0..picture.width {
    light = light_at(world.trees, x / cell_width, 0, season)
    picture.set(
      x,
      picture.height - 1,
      mix(colors(season).grass, palette.black, (100 - light) / 2 + speckle(x, 0) / 8),
    )
  }

  var frame = picture.to_frame()
  draw_weather(edit frame, picture, world, cell_width, tick)
  for tree in world.trees { draw_label(edit frame, picture, tree, world, cell_width) }
  for who in reverse partners {
    for column in world.fungi[who].mushrooms {
      x = column * cell_width + min(who, cell_width - 1)
      frame.put(x, rows - 1, "♠", palette.ink(palette.fungi[who], (52, 42, 26), bold: true))
    }
  }

  frame
}

// The sun crosses the sky once a year, and is highest in summer.
fn draw_sun(edit picture: Picture, week: Size) {
  phase = (week + 6) % calendar.weeks_per_year
  from_noon = phase - calendar.weeks_per_year / 2
  x = phase * picture.width / calendar.weeks_per_year
  y = 2 + from_noon * from_noon * picture.height / 1100
  for dy in -2..2 {
    for dx in -2..2 {
      if (2 * dx + 1).abs() + (2 * dy + 1).abs() < 6 {
        picture.set(x + dx, y + dy, (255, 238, 170))
      }
    }
  }
}

// How far a crown reaches from the trunk, as a share of the tree's height. `depth` runs from 0 at
// the treetop to 1 at the ground.
fn crown_radius(species: Species, depth: F64) -> F64 {
  match species {
    :pine => if depth < 0.8 { 0.46 * depth } else { 0.0 }
    :birch => (0.14 + 0.4 * depth) * bulge(depth / 0.72)
    :oak => 0.56 * bulge(depth / 0.68)
    :hazel => 0.62 * bulge(depth / 0.85)
  }
}

// A half circle over 0 to 1.
fn bulge(along: F64) -> F64 {
  if along < 1.0 { 2.0 * (along * (1.0 - along)).sqrt() } else { 0.0 }
}

fn draw_tree(edit picture: Picture, tree: Tree, world: World, cell_width: Size) {
  season = world.season()
  height = to_pixels(tree.height, picture.height) + 1
  (center, top) = (tree.trunk() * cell_width, picture.height - 1 - height)
  for y in top + height / 4..picture.height {
    picture.set(center, y, mix(bark(tree.species), palette.black, speckle(center, y) / 4))
    if height > 11 and y > top + height / 2 {
      picture.set(center + 1, y, mix(bark(tree.species), palette.black, 35))
    }
  }

  // A crown in a narrow picture is squeezed, so that it doesn't hide its neighbors.
  spread = F64(height) * min(1.0, 8.0 * F64(cell_width) / F64(picture.height))
  for down in 0..height {
    radius = spread * crown_radius(tree.species, (F64(down) + 0.5) / F64(height))
    if radius == 0.0 { continue }
    reach = (radius + F64(speckle(tree.number, down)) / 110.0).to_int_clamped(0, picture.width)
    for right in -reach..=reach {
      grain = speckle(right + 50 * tree.number, down)
      if tree.is_in_leaf(season) {
        lit = mix(
          leaf_color(tree, world.week, grain),
          (255, 250, 190),
          22 - 70 * down / height - 2 * right,
        )
        picture.set(
          center + right,
          top + down,
          mix(lit, (8, 22, 16), grain / 5 + 30 * down / height),
        )
      } else if (down + right.abs()) % 3 == 0 and grain < 85 {
        picture.set(center + right, top + down, mix(bark(tree.species), colors(season).horizon, 20))
      }
    }
  }
}

// Leaves turn one by one in autumn, and go gray on a tree that's starving.
fn leaf_color(tree: Tree, week: Size, grain: Int) -> Rgb {
  season = calendar.season(week)
  has_turned = season == :autumn and grain < 16 * calendar.week_of_season(week)
  leaf = foliage(tree.species, if has_turned { :autumn } else { :summer })
  fresh =
    mix(leaf, (190, 230, 120), if season == :spring and tree.species != :pine { 25 } else { 0 })
  mix(fresh, (124, 112, 92), 100 * tree.hungry_weeks / weeks_to_starve)
}

// Snow falls everywhere in winter, and leaves fall from the broadleaf trees in autumn.
fn draw_weather(edit frame: Frame, picture: Picture, world: World, cell_width: Size, tick: Size) {
  if world.season() == :winter {
    for flake in 0..picture.width / 3 {
      fallen = tick / 3 + speckle(flake, 1)
      x = (3 * flake + speckle(flake, 2) + fallen / 2) % picture.width
      picture.write(edit frame, x, fallen % (frame.rows - 1), "·", palette.white, bold: true)
    }
  }

  for tree in world.trees {
    if world.season() != :autumn or tree.species == :pine { continue }
    drop = to_pixels(tree.height, picture.height) / 4 + 1
    for leaf in 0..tree.height / 6 {
      fallen = tick / 4 + speckle(leaf, tree.number)
      x = tree.trunk() * cell_width + speckle(leaf, fallen / drop) % 11 - 5 + fallen % 2
      picture.write(
        edit frame,
        x,
        frame.rows - 1 - drop + fallen % drop,
        "‚",
        foliage(tree.species, :autumn),
      )
    }
  }
}

// Over each tree are a flag with the player's pledge, a heart in its favorite's color, and the
// sugar that it has just paid the player.
fn draw_label(edit frame: Frame, picture: Picture, tree: Tree, world: World, cell_width: Size) {
  x = tree.trunk() * cell_width
  row = max((picture.height - 2 - to_pixels(tree.height, picture.height)) / 2 - 1, 0)
  backing = mix(colors(world.season()).zenith, palette.black, 40)
  pledge = world.pledges[tree.plot]
  if pledge > 0 {
    frame.put(x - 2, row, "⚑{pledge}", palette.ink(palette.fungi[player], backing))
  }

  if tree.favorite() is some(who) {
    frame.put(x, row, "♥", palette.ink(palette.fungi[who], backing))
  }

  paid = world.last_week.sales_between(player, tree)
  if not paid.is_empty() {
    frame.put(
      x + 1,
      row,
      "+{paid.sum(sale => sale.price)}",
      palette.ink(palette.fungi[player], backing),
    )
  }
}
