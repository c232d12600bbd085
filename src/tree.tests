fn oak(plot: Plot, height: Size) -> Tree { Tree { number: 1, species: :oak, plot, height } }

fn sold(seller: Partner, price: Price, units: Size) -> List<Sale> {
  List.filled(units, Sale { offer: 0, buyer: 1, seller, root: 0, price })
}

test "a tall tree shades a short neighbor, which then makes less sugar" {
  trees = [oak(0, 20), oak(1, 6), oak(6, 6)]
  expect trees.map(tree => tree.light(trees, :summer)) == [100, 60, 100]
  expect trees[1].sugar_made(60, :summer) == 12 and trees[2].sugar_made(100, :summer) == 20
}

test "only pines shade, make sugar and buy in winter" {
  tree = Tree { ..oak(0, 20), species: each(Species.all) }
  is_pine = tree.species == :pine
  expect (tree.shade_at(4, 0, :winter) > 0) == is_pine
  expect (tree.sugar_made(100, :winter) > 0) == is_pine
  expect (tree.demand(:winter).units > 0) == is_pine
}

test "a tree that's fed grows to its full height, and puts out new roots" {
  var tree = oak(0, 5)
  expect tree.roots().size == 1
  for _ in 0..10 { tree.grow(4) }
  expect tree.height == 6 and tree.roots().size == 2
  for _ in 0..1000 { tree.grow(4) }
  expect tree.height == 30 and tree.roots().size == 3
}

test "no two roots share a cell" {
  cells = List.filled_by(plot_count, plot => plot).flat_map(plot => copy root_sites(plot)[..])
  expect Set.of(cells).size == 3 * plot_count
}

test "favor goes to the better bargain, and then to whoever has paid lately" {
  var tree = oak(0, 5)
  expect tree.favorite() is none
  tree.remember(sold(0, 3, 2) + sold(1, 6, 2))
  expect tree.favorite() == 0 and tree.flow_from(0) == 3 and tree.flow_from(1) == 2
  tree.remember(sold(1, 6, 2))
  expect tree.favorite() == 1
  for _ in 0..40 { tree.remember([]) }
  expect tree.favorite() is none
}

test "price counts for as much as quantity: one unit at 2 earns more than three at 8" {
  var tree = oak(0, 5)
  tree.remember(sold(0, 2, 1) + sold(1, 8, 3) + sold(2, 6, 2))
  expect tree.favor == [80, 60, 80] and tree.favorite() is none
  tree.remember([])
  expect tree.favor == [70, 52, 70]
}

test "a favorite of long standing is displaced in the sixth week of being outsold" {
  var tree = oak(0, 5)
  for _ in 0..100 { tree.remember(sold(0, 4, 2)) }
  for _ in 0..5 { tree.remember(sold(1, 4, 2)) }
  expect tree.favorite() == 0
  tree.remember(sold(1, 4, 2))
  expect tree.favorite() == 1
}

test "hunger builds in deep shade, and eases in the light" {
  var tree = oak(0, 5)
  for _ in 0..5 { tree.bask(29, :summer) }
  tree.bask(100, :winter)
  tree.bask(30, :spring)
  expect tree.hungry_weeks == 4
}

// Leaves a tree so hungry that it starves as the week ends, even if that week's light is good.
pub fn kill_this_week(edit tree: Tree) { tree.hungry_weeks = weeks_to_starve + 1 }
