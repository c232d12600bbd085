// How much of a fungus's store is set aside for the trees that it has pledged to feed.
import ./calendar { Season }
import ./fungus { Fungus }
import ./market { Price }
import ./tree { Partner, Plot, Tree, plot_count }

// The units a week that are kept for one tree.
pub type Pledge = Int where 0 <= it <= 9

// What a tree is due this week if the store can cover it, and the lowest price that it could pay.
pub data Due { units: Size, price: Price }

const plots: List<Plot> = List.filled_by(plot_count, plot => Plot(plot))

// Returns none if the fungus has no usable root there: joined, open and within the tree's limit.
pub fn due(pledge: Pledge, tree: Tree, season: Season, who: Partner, seller: Fungus) -> Due? {
  demand = tree.demand(season)
  usable =
    tree.roots().filter_map(root => seller.price_at(root)).filter(price => price <= demand.limit)
  price = try usable.min()
  can_pass = usable.size * tree.flow_from(who)
  Due { units: min(min(pledge, demand.units), min(can_pass, tree.purse.sugar / price)), price }
}

// Returns the units for each plot. The highest price is served first, and equal ones from the left.
pub fn share(store: Size, dues: [Due?; plot_count]) -> [Size; plot_count] {
  var shares = [Size(0); plot_count], left = store
  for plot in plots.sorted_by(plot => -(dues[plot]?.price else 0)) {
    shares[plot] = min(dues[plot]?.units else 0, left)
    left -= shares[plot]
  }

  shares
}
