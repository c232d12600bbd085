// How one tree buys phosphorus from the offers at its roots. This module knows nothing of soil,
// seasons or threads.
import ./grid { Cell }

// Sugar for one unit of phosphorus. Each price has a digit key.
pub type Price = Int where 1 <= it <= 9

// What a tree or a fungus holds, in whole units that can't go below zero.
pub data Purse { sugar: Size = 0, phosphorus: Size = 0 }

// `seller` is a position in the list of the sellers' purses. `units` is the most that the root can
// pass, and `favor` is how well the tree thinks of the seller.
pub data Offer { seller: Size, root: Cell, price: Price, units: Size, favor: Size = 0 }

// The tree whose number is `buyer` wants `units`, and won't pay more than `limit` for one.
pub data Demand { buyer: Size, units: Size, limit: Price }

// One unit of phosphorus that changed hands. `offer` is a position in the list of offers. `buyer`
// is the tree's number, which `root` can't tell, since a seedling takes over the old tree's cells.
pub data Sale { offer: Size, buyer: Size, seller: Size, root: Cell, price: Price }

// Whether an offer has more to sell, after `sold` units.
spec fn remains(offer: Offer, sold: Int, sellers: [Purse]) -> Bool {
  sold < offer.units and offer.seller < sellers.size and sellers[offer.seller].phosphorus > 0
}

spec fn beats(a: Offer, b: Offer) -> Bool {
  a.price < b.price or (a.price == b.price and a.favor > b.favor)
}

// Whether the tree would take offer `a` before offer `b`. Of two equal offers, it takes the
// earlier.
spec fn goes_before(offers: [Offer], a: Int, b: Int) -> Bool {
  0 <= a < offers.size
    and 0 <= b < offers.size
    and (beats(offers[a], offers[b]) or (a < b and not beats(offers[b], offers[a])))
}

// Returns the position of the offer that the tree would take next.
fn best_offer(offers: [Offer], sold: [Size], sellers: [Purse]) -> Size? {
  require sold.size == offers.size, offers.all(offer => offer.seller < sellers.size)

  claim if result is some(best) {
    best < offers.size and remains(offers[best], sold[best], sellers)
  }

  claim every i in 0..offers.size {
    if remains(offers[i], sold[i], sellers) {
      result is some(best) and not goes_before(offers, i, best)
    }
  }

  var best: Size? = none
  for i, offer in offers {
    if sold[i] >= offer.units or sellers[offer.seller].phosphorus == 0 { continue }
    if best is some(b) {
      held = offers[b]
      if offer.price > held.price or (offer.price == held.price and offer.favor <= held.favor) {
        continue
      }
    }

    best = i
  }

  best
}

// The units that one offer has sold.
pub spec fn units_from(sales: [Sale], offer: Int) -> Int {
  sales.count(sale => sale.offer == offer)
}

// The units that one seller has sold, and the sugar that it got for them.
pub spec fn sold_by(sales: [Sale], seller: Int) -> Int {
  sales.count(sale => sale.seller == seller)
}

pub spec fn paid_to(sales: [Sale], seller: Int) -> Int {
  sales.sum(sale => if sale.seller == seller { sale.price } else { 0 })
}

// Whether an offer has more to sell after `sales`. `sellers` are the purses from before them.
spec fn is_open(offers: [Offer], i: Int, sales: [Sale], sellers: [Purse]) -> Bool {
  0 <= i < offers.size
    and units_from(sales, i) < offers[i].units
    and offers[i].seller < sellers.size
    and sold_by(sales, offers[i].seller) < sellers[offers[i].seller].phosphorus
}

// Buys a unit at a time, and returns the sales in the order that they were made.
pub fn buy(
  edit buyer: Purse,
  demand: Demand,
  offers: [Offer],
  edit sellers: [Purse],
) -> List<Sale> {
  require offers.all(offer => offer.seller < sellers.size)

  // Every sale takes up an offer as it was made, and within the tree's demand.
  claim result.size <= demand.units
  claim every sale in result {
    sale.offer < offers.size
      and sale.buyer == demand.buyer
      and sale.seller == offers[sale.offer].seller
      and sale.root == offers[sale.offer].root
      and sale.price == offers[sale.offer].price
      and sale.price <= demand.limit
  }

  claim every i in 0..offers.size { units_from(result, i) <= offers[i].units }

  // **Cheapest first.** At the moment of each sale, no open offer is cheaper, or as cheap and more
  // favored.
  claim every n, sale in result {
    every i in 0..offers.size {
      if is_open(offers, i, result[..n], old sellers) { not goes_before(offers, i, sale.offer) }
    }
  }

  // The tree stops only when it's full, or can't or won't pay for anything that remains.
  claim every i in 0..offers.size {
    if result.size < demand.units and remains(offers[i], units_from(result, i), sellers) {
      offers[i].price > min(demand.limit, buyer.sugar)
    }
  }

  // **Fair trade.** Each purse changes by just its own sales.
  claim buyer.sugar == old buyer.sugar - result.sum(sale => sale.price)
  claim buyer.phosphorus == old buyer.phosphorus + result.size
  claim every s in 0..sellers.size {
    sellers[s].sugar == (old sellers)[s].sugar + paid_to(result, s)
      and sellers[s].phosphorus == (old sellers)[s].phosphorus - sold_by(result, s)
  }

  // So trading neither makes nor loses anything.
  claim buyer.sugar + sellers.sum(s => s.sugar) == old buyer.sugar + (old sellers).sum(s => s.sugar)
  claim buyer.phosphorus + sellers.sum(s => s.phosphorus)
    == old buyer.phosphorus + (old sellers).sum(s => s.phosphorus)

  var sales = List<Sale>(), sold = List.filled(offers.size, Size(0))
  for _ in 0..demand.units {
    invariant every i in 0..offers.size { sold[i] == units_from(sales, i) }

    best = best_offer(offers, sold, sellers) else break
    offer = offers[best]
    if offer.price > demand.limit or offer.price > buyer.sugar { break }

    buyer.sugar -= offer.price
    sellers[offer.seller].sugar += offer.price
    sellers[offer.seller].phosphorus -= 1
    buyer.phosphorus += 1
    sold[best] += 1
    sales.push(Sale {
      offer: best,
      buyer: demand.buyer,
      seller: offer.seller,
      root: offer.root,
      price: offer.price,
    })
  }

  sales
}
