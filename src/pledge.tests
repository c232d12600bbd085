import ./grid
import ./market { Purse }
import ./tree { root_sites }

// It has three roots, wants six units a week and pays up to 8.
const oak = Tree { number: 1, species: :oak, plot: 0, height: 15, purse: Purse { sugar: 70 } }

// It's joined to every root, and asks these prices. 0 closes a root.
fn asking(prices: [Int; 3]) -> Fungus {
  var seller = Fungus.new(0)
  seller.network.add(grid.all)
  for i, root in root_sites(0) { seller.asks[root] = Price.of(prices[i]) }
  seller
}

fn units_due(pledge: Pledge, tree: Tree, seller: Fungus, season: Season = :summer) -> Size? {
  due(pledge, tree, season, 0, seller)?.units
}

test "a tree is due its pledge, or what it wants this season if that's less" {
  expect units_due(2, oak, asking([4, 4, 4])) == 2
  expect units_due(9, Tree { ..oak, favor: [1, 0, 0] }, asking([4, 4, 4])) == 6
  expect units_due(9, oak, asking([4, 4, 4]), :winter) == 0
  expect units_due(9, Tree { ..oak, species: :pine }, asking([4, 4, 4]), :winter) == 3
}

test "only roots that are grown, joined, open and within the limit can pass it" {
  expect units_due(9, oak, asking([8, 9, 0])) == 2
  expect units_due(9, Tree { ..oak, favor: [1, 0, 0] }, asking([8, 9, 0])) == 3
  expect units_due(9, Tree { ..oak, height: 5 }, asking([9, 4, 4])) is none

  var seller = asking([1, 5, 5])
  expect seller.network.sever(root_sites(0)[0])
  expect due(9, oak, :summer, 0, seller) == Due { units: 4, price: 5 }
}

test "a tree is due no more than its sugar would buy at the lowest usable price" {
  poor = Tree { ..oak, purse: Purse { sugar: 11 } }
  expect due(9, poor, :summer, 0, asking([8, 3, 5])) == Due { units: 3, price: 3 }
}

test "a short store serves the highest price first, and equal prices from left to right" {
  (cheap, dear) = (Due { units: 3, price: 4 }, Due { units: 2, price: 7 })
  dues: [Due?; plot_count] = [none, cheap, cheap, none, dear, none, dear]
  expect share(0, dues) == [0, 0, 0, 0, 0, 0, 0]
  expect share(3, dues) == [0, 0, 0, 0, 2, 0, 1]
  expect share(8, dues) == [0, 3, 1, 0, 2, 0, 2]
  expect share(40, dues) == [0, 3, 3, 0, 2, 0, 2]
}
