// How much of a fungus's store is set aside for the trees that it has pledged to feed.
import ./calendar { Season }
import ./fungus { Fungus }
import ./grid { Cell }
import ./market { Price }
import ./tree { Partner, Plot, Tree, plot_count }

// The units a week that are kept for one tree.
pub type Pledge = Int where 0 <= it <= 9

// What a tree is due this week if the store can cover it, and the lowest price that it could pay.
pub data Due { units: Size, price: Price }

const plots: List<Plot> = List.filled_by(plot_count, plot => Plot(plot))

spec fn is_usable(root: Cell, tree: Tree, seller: Fungus) -> Bool {
  seller.network.is_joined(root) and seller.asks[root] is some(ask) and ask <= tree.species.limit
}

// Returns none if the fungus has no usable root there.
pub fn due(pledge: Pledge, tree: Tree, season: Season, who: Partner, seller: Fungus) -> Due? {
  spec roots = tree.roots()
  claim (result is none) == every root in roots { not is_usable(root, tree, seller) }

  // The price is the lowest at a usable root.
  claim if result is some(owed) {
    any root in roots {
      is_usable(root, tree, seller) and seller.asks[root] == owed.price
    }
  }

  claim every root in roots {
    if is_usable(root, tree, seller) and seller.asks[root] is some(ask) {
      result is some(owed) and owed.price <= ask
    }
  }

  claim if result is some(owed) {
    can_flow = roots.count(root => is_usable(root, tree, seller)) * tree.flow_from(who)
    owed.units
      == min(min(pledge, tree.demand(season).units), min(can_flow, tree.purse.sugar / owed.price))
  }

  demand = tree.demand(season)
  usable =
    tree.roots().filter_map(root => seller.price_at(root)).filter(price => price <= demand.limit)
  price = try usable.min()
  can_pass = usable.size * tree.flow_from(who)
  Due { units: min(min(pledge, demand.units), min(can_pass, tree.purse.sugar / price)), price }
}

spec fn units_of(owed: Due?) -> Int { owed?.units else 0 }

spec fn outranks(dues: [Due?; plot_count], a: Plot, b: Plot) -> Bool {
  dues[a] is some(first)
    and dues[b] is some(second)
    and (first.price > second.price or (first.price == second.price and a < b))
}

// Returns the units for each plot. The highest price is served first, and equal ones from the left.
pub fn share(store: Size, dues: [Due?; plot_count]) -> [Size; plot_count] {
  // **No more is set aside than the store holds,** or than a tree is due.
  claim result.sum() <= store
  claim every plot: Plot { result[plot] <= units_of(dues[plot]) }

  // A tree goes short only if the whole store is set aside, and none of it for a tree that it
  // outranks.
  claim every plot: Plot {
    if result[plot] < units_of(dues[plot]) {
      result.sum() == store and every other: Plot {
        if outranks(dues, plot, other) { result[other] == 0 }
      }
    }
  }

  order = plots.sorted_by(plot => (-(dues[plot]?.price else 0), plot))
  prove every plot: Plot { order.has(plot) }
  prove every i in 0..order.size {
    every j in 0..i {
      order[j] != order[i] and not outranks(dues, order[i], order[j])
    }
  }

  var shares = [Size(0); plot_count], left = store
  for n, plot in order {
    invariant shares.sum() + left == store
    invariant every i in n..order.size { shares[order[i]] == 0 }
    invariant every i in 0..n {
      if shares[order[i]] < units_of(dues[order[i]]) {
        left == 0 and every j in i + 1..order.size { shares[order[j]] == 0 }
      }
    }

    shares[plot] = min(dues[plot]?.units else 0, left)
    left -= shares[plot]
  }

  shares
}
