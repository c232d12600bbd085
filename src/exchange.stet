// A week's trading at one tree. This joins the market's rules to real roots and threads.
import ./calendar { Season }
import ./fungus { Fungus }
import ./grid { Cell }
import ./market { Offer, Purse, Sale, paid_to, sold_by, units_from }
import ./tree { Partner, Tree, partner_count, partners }

pub type Fungi = [Fungus; partner_count]

// The units of each fungus's store that are kept for other trees, and so aren't on offer.
pub type Kept = [Size; partner_count]

// Whether a fungus is selling at one of a tree's roots, as this offer says.
spec fn is_genuine(offer: Offer, tree: Tree, fungi: Fungi) -> Bool {
  offer.seller < partner_count
    and tree.roots().has(offer.root)
    and fungi[offer.seller].network.is_joined(offer.root)
    and fungi[offer.seller].asks[offer.root] == offer.price
    and offer.favor == tree.favor[offer.seller]
    and offer.units == tree.flow_from(offer.seller)
}

pub fn offers_to(tree: Tree, fungi: Fungi) -> List<Offer> {
  claim every offer in result { is_genuine(offer, tree, fungi) }
  claim every seller: Partner {
    every root in tree.roots() {
      if fungi[seller].network.is_joined(root) and fungi[seller].asks[root] is not none {
        any offer in result { offer.seller == seller and offer.root == root }
      }
    }
  }

  // The offers are in the order of their sellers, and none is made twice.
  claim every i in 0..result.size {
    every j in 0..i {
      result[j].seller < result[i].seller
        or (result[j].seller == result[i].seller and result[j].root != result[i].root)
    }
  }

  var offers = List<Offer>()
  for seller, fungus in fungi {
    for root in tree.roots() {
      price = fungus.price_at(root) else continue
      offers.push(Offer {
        seller,
        root,
        price,
        units: tree.flow_from(seller),
        favor: tree.favor[seller],
      })
    }
  }

  offers
}

// The units that one fungus has sold at one root.
spec fn sold_at(sales: [Sale], seller: Int, root: Int) -> Int {
  sales.count(sale => sale.seller == seller and sale.root == root)
}

// Whether a fungus could pass one more unit through a root, after `sales`. The tree and the fungi
// are as they were before those.
spec fn can_supply(
  tree: Tree,
  fungi: Fungi,
  kept: Kept,
  seller: Partner,
  root: Cell,
  sales: [Sale],
) -> Bool {
  fungi[seller].network.is_joined(root)
    and sold_at(sales, seller, root) < tree.flow_from(seller)
    and sold_by(sales, seller) < fungi[seller].purse.phosphorus - kept[seller]
}

// Whether a tree would rather have bought at this price from this seller, than made `sale`.
spec fn prefers(tree: Tree, seller: Partner, price: Int, sale: Sale) -> Bool {
  if price != sale.price or sale.seller >= partner_count { return price < sale.price }
  (favor, rival_favor) = (tree.favor[seller], tree.favor[sale.seller])
  favor > rival_favor or (favor == rival_favor and seller < sale.seller)
}

// Moves the sugar and the phosphorus, and nothing else.
pub fn trade(edit tree: Tree, season: Season, edit fungi: Fungi, kept: Kept) -> List<Sale> {
  require partners.all(seller => kept[seller] <= fungi[seller].purse.phosphorus)

  // What's kept for other trees is still there afterward.
  claim every seller: Partner { fungi[seller].purse.phosphorus >= kept[seller] }

  // **Nothing crosses a severed thread.** Every sale is at a joined root, for the price asked
  // there.
  claim every sale in result {
    sale.seller < partner_count
      and (old tree).roots().has(sale.root)
      and (old fungi)[sale.seller].network.is_joined(sale.root)
      and (old fungi)[sale.seller].asks[sale.root] == sale.price
  }

  claim every sale in result { sale.buyer == old tree.number }

  // The tree takes no more than it wants in this season, and pays no more than its limit.
  claim result.size <= (old tree).demand(season).units
  claim every sale in result { sale.price <= (old tree).species.limit }

  // No root passes more than its flow.
  claim every seller: Partner {
    every root in (old tree).roots() {
      sold_at(result, seller, root) <= (old tree).flow_from(seller)
    }
  }

  // **Cheapest first.** At the moment of each sale, nothing better was on offer at any root.
  claim every n, sale in result {
    every seller: Partner {
      every root in (old tree).roots() {
        if (old fungi)[seller].asks[root] is some(price)
            and can_supply(old tree, old fungi, kept, seller, root, result[..n]) {
          not prefers(old tree, seller, price, sale)
        }
      }
    }
  }

  // The tree stops only when it's full, or can't or won't pay for anything that's left.
  claim if result.size < (old tree).demand(season).units {
    every seller: Partner {
      every root in (old tree).roots() {
        if (old fungi)[seller].asks[root] is some(price)
            and can_supply(old tree, old fungi, kept, seller, root, result) {
          price > min(tree.species.limit, tree.purse.sugar)
        }
      }
    }
  }

  // **Fair trade.**
  claim tree.purse.sugar == old tree.purse.sugar - result.sum(sale => sale.price)
  claim tree.purse.phosphorus == old tree.purse.phosphorus + result.size
  claim every seller: Partner {
    fungi[seller].purse.sugar == (old fungi)[seller].purse.sugar + paid_to(result, seller)
      and fungi[seller].purse.phosphorus
        == (old fungi)[seller].purse.phosphorus - sold_by(result, seller)
  }

  claim tree.purse.phosphorus + fungi.sum(one => one.purse.phosphorus)
    == old tree.purse.phosphorus + (old fungi).sum(one => one.purse.phosphorus)

  claim tree == Tree { ..old tree, purse: tree.purse }
  claim every seller: Partner {
    identical(fungi[seller], Fungus { ..(old fungi)[seller], purse: fungi[seller].purse })
  }

  offers = offers_to(tree, fungi)
  var purses = fungi.map(fungus => fungus.purse)
  for seller in 0..partner_count { purses[seller].phosphorus -= kept[seller] }
  sales = market.buy(edit tree.purse, tree.demand(season), offers, edit purses)
  prove every i, offer in offers {
    every n in 0..=sales.size {
      units_from(sales[..n], i) == sold_at(sales[..n], offer.seller, offer.root)
    }
  }

  for seller in 0..partner_count {
    purse = purses[seller]
    fungi[seller].purse = Purse { ..purse, phosphorus: purse.phosphorus + kept[seller] }
  }

  sales
}

// The sales that `trade` would make. Claims name them by this, since they can't call `trade`.
pub fn sales_to(tree: Tree, season: Season, fungi: Fungi, kept: Kept) -> List<Sale> {
  var buyer = copy tree, sellers = copy fungi
  trade(edit buyer, season, edit sellers, kept)
}

// Whether a seller has nothing to offer a tree that's about to trade, and would sell to it if it
// had one unit.
pub fn misses_sale(tree: Tree, season: Season, fungi: Fungi, kept: Kept, seller: Partner) -> Bool {
  if fungi[seller].purse.phosphorus > kept[seller] { return false }
  var stocked = copy fungi
  stocked[seller].purse.phosphorus += 1
  sales_to(tree, season, stocked, kept).any(sale => sale.seller == seller)
}
