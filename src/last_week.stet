// What happened in the week that has just ended. It knows each tree by its number and not its plot,
// so a seedling inherits nothing from the tree before it.
import ./grid { Cell }
import ./market { Sale }
import ./tree { Partner, Tree, partner_count }

// The units of the player's store that were set aside for a tree.
pub data Allotment { buyer: Size, units: Size }

// A fungus had nothing to offer a tree, and lost a sale by it.
pub data Miss { buyer: Size, seller: Partner }

pub data LastWeek {
  mined: [List<Cell>; partner_count] = [[]; partner_count],
  set_aside: List<Allotment> = [],  // one for each tree, from left to right
  sales: List<Sale> = [],
  missed: List<Miss> = [],
  sugar_gained: Int = 0,  // by the player
}

pub fn LastWeek.set_aside_for(self, tree: Tree) -> Size {
  @set_aside.first_where(allotment => allotment.buyer == tree.number)?.units else 0
}

pub fn LastWeek.sales_between(self, seller: Partner, tree: Tree) -> List<Sale> {
  @sales.filter(sale => sale.seller == seller and sale.buyer == tree.number)
}

pub fn LastWeek.has_missed(self, seller: Partner, tree: Tree) -> Bool {
  @missed.has(Miss { buyer: tree.number, seller })
}
