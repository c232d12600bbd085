// A tree: the sugar that it makes, the phosphorus that it wants, its roots, its shade and its
// favor.
import ./calendar { Season }
import ./grid { Cell, Column }
import ./market { Demand, Price, Purse, Sale, paid_to, sold_by }

// The fungi that a tree may trade with are numbered.
pub const partner_count = 3
pub type Partner = Int where 0 <= it < partner_count

pub const partners: List<Partner> = [0, 1, 2]

pub type Percent = Int where 0 <= it <= 100

// `limit` is the most that it pays for a unit, and `vigor` is the sugar that it makes, as a
// percentage of the usual. It starves in less than `least_light`.
pub table Species | title: Str | limit: Price | max_height: Size | units_per_meter: Size
    | vigor: Size | least_light: Percent {
  birch | "Birch" | 5 | 20 | 20 | 100 | 45
  hazel | "Hazel" | 6 | 10 | 26 | 120 | 15
  pine  | "Pine"  | 6 | 26 | 40 | 90  | 35
  oak   | "Oak"   | 8 | 30 | 40 | 130 | 30
}

// Where a tree can stand. When one dies, a seedling takes its place, and its roots use the same
// cells.
pub const plot_count = 7
pub type Plot = Int where 0 <= it < plot_count

const trunks: [Column; plot_count] = [3, 9, 14, 20, 25, 31, 36]

// The height at which a tree puts out each of its roots.
const root_heights = [0, 6, 14]

// The units that one root passes in a week, from most partners and from the favorite.
pub const root_flow = 2
pub const favored_root_flow = 3

pub const weeks_to_starve = 30

pub data Tree {
  number: Size,  // No two trees in a game have the same one.
  species: Species,
  plot: Plot,
  height: Size = 1,  // in meters
  growth: Size = 0,  // units of phosphorus toward the next meter
  purse: Purse = Purse {},
  favor: [Size; partner_count] = [0; partner_count],
  hungry_weeks: Size = 0,
}

pub fn root_sites(plot: Plot) -> [Cell; 3] {
  trunk = trunks[plot]
  side = if plot % 2 == 0 { 2 } else { -2 }
  [grid.at(trunk - side, 1 + plot % 3 / 2), grid.at(trunk + side, 3), grid.at(trunk, 5 + plot % 2)]
}

pub proof fn plots_share_no_root(a: Plot, b: Plot, cell: Cell) {
  require root_sites(a).has(cell), root_sites(b).has(cell)
  claim a == b
}

pub fn Tree.name(self) -> Text { "{@species.title} {@number}" }
pub fn Tree.trunk(self) -> Column { trunks[@plot] }

pub fn Tree.roots(self) -> List<Cell> {
  claim result.size == if @height < 6 { 1 } else if @height < 14 { 2 } else { 3 }
  claim every root in result { root_sites(@plot).has(root) }
  claim every i in 0..result.size {
    every j in 0..i { result[j] != result[i] }
  }

  sites = root_sites(@plot)
  copy sites[..root_heights.count(height => @height >= height)]
}

pub fn Tree.is_in_leaf(self, season: Season) -> Bool { season != :winter or @species == :pine }

// The light that this tree takes from a point. Its shadow spreads a cell for each meter that it
// falls.
pub fn Tree.shade_at(self, column: Int, height: Int, season: Season) -> Percent {
  if not @is_in_leaf(season) { return 0 }
  depth = @height - height - (column - @trunk()).abs()
  (depth * 5).clamp(0, 45)
}

// The light that reaches a point under these trees. None of them shades its own top.
pub fn light_at(trees: [Tree], column: Int, height: Int, season: Season) -> Percent {
  var light: Percent = 100
  for tree in trees {
    light = light * (100 - tree.shade_at(column, height, season)) / 100
  }

  light
}

pub fn Tree.light(self, trees: [Tree], season: Season) -> Percent {
  light_at(trees, @trunk(), @height, season)
}

// The sugar that it has to spare from a week's sunlight.
pub fn Tree.sugar_made(self, light: Percent, season: Season) -> Size {
  if not @is_in_leaf(season) { return 0 }
  (10 + @height) * @species.vigor * season.sunlight * light / 1_000_000
}

pub fn Tree.is_starving(self, light: Percent) -> Bool { light < @species.least_light }

// A tree saves only so much sugar, and makes no more than it has room for.
pub fn Tree.bask(edit self, light: Percent, season: Season) {
  claim @purse.sugar
    == min(old @purse.sugar + (old self).sugar_made(light, season), 30 + 3 * @height)
  claim self == Tree {
    ..old self,
    purse: Purse { ..old @purse, sugar: @purse.sugar },
    hungry_weeks: @hungry_weeks,
  }

  @purse.sugar = min(@purse.sugar + @sugar_made(light, season), 30 + 3 * @height)
  if not @is_in_leaf(season) { return }
  if @is_starving(light) { @hungry_weeks += 1 } else if @hungry_weeks > 0 { @hungry_weeks -= 1 }
}

pub fn Tree.demand(self, season: Season) -> Demand {
  claim result.buyer == @number
  claim result.limit == match @species {
    :birch => 5
    :hazel | :pine => 6
    :oak => 8
  }

  // Only pines trade in winter, and every tree trades in the other seasons.
  claim (result.units > 0) == (season != :winter or @species == :pine)

  appetite = 3 + @height / 5
  units = if not @is_in_leaf(season) {
    0
  } else if season == :winter {
    appetite / 2
  } else {
    appetite
  }

  Demand { buyer: @number, units, limit: @species.limit }
}

// The partner that has lately paid it best, if one has.
pub fn Tree.favorite(self) -> Partner? {
  claim every partner: Partner {
    (result == partner)
      == every other: Partner { other == partner or @favor[other] < @favor[partner] }
  }

  for partner in 0..partner_count {
    if @favor.count(favor => favor >= @favor[partner]) == 1 { return partner }
  }

  none
}

pub fn Tree.flow_from(self, partner: Partner) -> Size {
  claim result == if @favorite() == partner { 3 } else { 2 }

  if @favorite() == partner { favored_root_flow } else { root_flow }
}

// A partner's favor after a week's sales. Its old favor fades by an eighth, and each unit earns
// from 90 at a price of 1, down to 10 at a price of 9.
pub spec fn next_favor(favor: Int, sales: [Sale], partner: Int) -> Int {
  favor * 7 / 8 + 100 * sold_by(sales, partner) - 10 * paid_to(sales, partner)
}

fn Tree.remember(edit self, sales: [Sale]) {
  claim every partner: Partner {
    @favor[partner] == next_favor((old @favor)[partner], sales, partner)
  }

  claim self == Tree { ..old self, favor: @favor }

  for edit favor in @favor { favor = favor * 7 / 8 }
  for sale in sales { @favor[sale.seller] += 10 * (10 - sale.price) }
}

// **A better bargain wins favor.** Of two partners that stood level, one that gave the tree
// as many units for less sugar comes out ahead.
pub proof fn a_better_bargain_wins(favor: Size, sales: [Sale], cheap: Partner, dear: Partner) {
  require sold_by(sales, cheap) >= sold_by(sales, dear),
    paid_to(sales, cheap) < paid_to(sales, dear)
  claim next_favor(favor, sales, cheap) > next_favor(favor, sales, dear)
}

// A partner that sells nothing loses favor every week, until it has none.
pub proof fn an_idle_partner_fades(favor: Size, sales: [Sale], partner: Partner) {
  require favor > 0, every sale in sales { sale.seller != partner }
  claim next_favor(favor, sales, partner) < favor
}

fn Tree.grow(edit self, units: Size) {
  claim self == Tree { ..old self, height: @height, growth: @growth }

  @growth += units
  if @growth >= @species.units_per_meter {
    @growth -= @species.units_per_meter
    if @height < @species.max_height { @height += 1 }
  }
}

// Grows on what it has bought this week, and remembers who sold it. Asleep, it forgets nothing.
pub fn Tree.take_in(edit self, sales: [Sale], season: Season) {
  @grow(sales.size)
  if @is_in_leaf(season) { @remember(sales) }
}
