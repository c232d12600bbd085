// A week's trading at one tree. This joins the market's rules to real roots and threads.
import ./calendar { Season }
import ./fungus { Fungus }
import ./grid { Cell }
import ./market { Offer, Sale }
import ./tree { Partner, Tree, partner_count }

pub type Fungi = [Fungus; partner_count]

// Whether a fungus is selling at one of a tree's roots, as this offer says.
spec fn is_genuine(offer: Offer, tree: Tree, fungi: Fungi) -> Bool {
  offer.seller < partner_count
    and tree.roots().has(offer.root)
    and fungi[offer.seller].network.is_joined(offer.root)
    and fungi[offer.seller].asks[offer.root] == offer.price
    and offer.favor == tree.favor[offer.seller]
    and offer.units == tree.flow_from(offer.seller)
}

pub fn offers_to(tree: Tree, fungi: Fungi) -> List<Offer> {
  claim every offer in result { is_genuine(offer, tree, fungi) }
  claim every seller: Partner {
    every root in tree.roots() {
      if fungi[seller].network.is_joined(root) and fungi[seller].asks[root] is not none {
        any offer in result { offer.seller == seller and offer.root == root }
      }
    }
  }

  var offers = List<Offer>()
  for seller, fungus in fungi {
    for root in tree.roots() {
      price = fungus.price_at(root) else continue
      offers.push(Offer {
        seller,
        root,
        price,
        units: tree.flow_from(seller),
        favor: tree.favor[seller],
      })
    }
  }

  offers
}

// Moves the sugar and the phosphorus, and nothing else.
pub fn trade(edit tree: Tree, season: Season, edit fungi: Fungi) -> List<Sale> {
  // **Nothing crosses a severed thread.** Every sale is at a joined root, for the price asked
  // there.
  claim every sale in result {
    sale.seller < partner_count
      and (old tree).roots().has(sale.root)
      and (old fungi)[sale.seller].network.is_joined(sale.root)
      and (old fungi)[sale.seller].asks[sale.root] == sale.price
  }

  // Nobody is passed over. A fungus that has stock left, and sold nothing at a root, wasn't
  // cheaper.
  claim every seller: Partner {
    every root in (old tree).roots() {
      if (old fungi)[seller].price_at(root) is some(price) and fungi[seller].purse.phosphorus > 0 {
        every sale in result { sale.price <= price }
          or any sale in result { sale.seller == seller and sale.root == root }
      }
    }
  }

  // **Fair trade.**
  claim tree.purse.sugar == old tree.purse.sugar - result.sum(sale => sale.price)
  claim tree.purse.phosphorus == old tree.purse.phosphorus + result.size
  claim every seller: Partner {
    fungi[seller].purse.sugar
        == (old fungi)[seller].purse.sugar
          + result.sum(sale => if sale.seller == seller { sale.price } else { 0 })
      and fungi[seller].purse.phosphorus
        == (old fungi)[seller].purse.phosphorus - result.count(sale => sale.seller == seller)
  }

  offers = offers_to(tree, fungi)
  var purses = fungi.map(fungus => fungus.purse)
  sales = market.buy(edit tree.purse, tree.demand(season), offers, edit purses)
  for seller in 0..partner_count { fungi[seller].purse = purses[seller] }
  sales
}
