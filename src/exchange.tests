import ./grid { at }
import ./market { Purse }
import ./tree { Species }

// It has one root, and wants four units a week.
const oak = Tree { number: 1, species: :oak, plot: 0, height: 5, purse: Purse { sugar: 40 } }
const root = at(1, 1)
const link = at(1, 2)

// It reaches the root through `link`, and asks this price.
fn bidder(price: market.Price?) -> Fungus {
  var fungus = Fungus.new(at(1, 3))
  fungus.network.add([link, root])
  fungus.asks[root] = price
  fungus.purse.phosphorus = 10
  fungus
}

fn bidders(prices: [market.Price?; partner_count]) -> Fungi {
  [bidder(prices[0]), bidder(prices[1]), bidder(prices[2])]
}

fn sellers(take tree: Tree, take fungi: Fungi, kept: Kept = [0, 0, 0]) -> List<Size> {
  trade(edit tree, :summer, edit fungi, kept).map(sale => sale.seller)
}

test "a root passes two units from each fungus, the cheapest first" {
  expect sellers(oak, bidders([6, 5, 3])) == [2, 2, 1, 1]
}

test "the favorite wins a tie and passes three units, but loses to a lower price" {
  expect sellers(Tree { ..oak, favor: [0, 50, 0] }, bidders([4, 4, 4])) == [1, 1, 1, 0]
  expect sellers(Tree { ..oak, favor: [0, 50, 0] }, bidders([3, 4, 3])) == [0, 0, 2, 2]
}

test "a fungus that's cut off from the root, or has closed it, sells nothing" {
  var fungi = bidders([1, none, 8])
  _ = fungi[0].network.sever(link)
  expect sellers(oak, fungi) == [2, 2]
}

// Returns the units that a rich tree buys, when all three fungi ask this price.
fn units_bought(species: Species, season: Season, price: market.Price) -> Size {
  var tree = Tree { ..oak, species }, fungi = bidders([price, price, price])
  trade(edit tree, season, edit fungi, [0, 0, 0]).size
}

test units_bought {
  :birch, :summer, 5 => 4
  :birch, :summer, 6 => 0
  :hazel, :spring, 6 => 4
  :hazel, :spring, 7 => 0
  :pine, :autumn, 6  => 4
  :pine, :autumn, 7  => 0
  :oak, :summer, 8   => 4
  :oak, :summer, 9   => 0
  :pine, :winter, 1  => 2
  :oak, :winter, 1   => 0
}

test "partners that share the most favor pass two units each, and sell in their usual order" {
  expect sellers(Tree { ..oak, favor: [0, 50, 50] }, bidders([4, 4, 4])) == [1, 1, 2, 2]
}

test "units that are kept for other trees aren't on offer, so the tree pays a rival more" {
  expect sellers(oak, bidders([3, 5, 6]), [8, 0, 0]) == [0, 0, 1, 1]
  expect sellers(oak, bidders([3, 5, 6]), [9, 0, 0]) == [0, 1, 1, 2]
  expect sellers(oak, bidders([3, 5, 6]), [10, 0, 0]) == [1, 1, 2, 2]
}

test "units that are kept stay in the store" {
  var tree = oak, fungi = bidders([3, none, none])
  _ = trade(edit tree, :summer, edit fungi, [9, 0, 0])
  expect fungi[0].purse == Purse { sugar: 83, phosphorus: 9 }
}
