// A week's trading: units are set aside for pledges, and then each tree buys in its turn.
part of world

// Whether each sale was at a root that's joined to its seller's heart, for the price asked there.
spec fn are_genuine(sales: [Sale], fungi: Fungi) -> Bool {
  every sale in sales {
    sale.seller < partner_count
      and fungi[sale.seller].network.is_joined(sale.root)
      and fungi[sale.seller].asks[sale.root] == sale.price
  }
}

// The sugar that was paid at the roots of one plot.
spec fn paid_at(sales: [Sale], plot: Plot) -> Int {
  sales.sum(sale => if root_sites(plot).has(sale.root) { sale.price } else { 0 })
}

// What's sold at one plot's roots counts for that plot, and for no other.
proof fn paid_at_one_plot(sales: [Sale], plot: Plot, other: Plot) {
  require every sale in sales { root_sites(plot).has(sale.root) }
  claim paid_at(sales, other) == if other == plot { sales.sum(sale => sale.price) } else { 0 }

  if sales.last() is some(sale) {
    // A sale can't count twice, since its root belongs to only one plot.
    if root_sites(other).has(sale.root) { tree.plots_share_no_root(plot, other, sale.root) }
    paid_at_one_plot(sales[..sales.size - 1], plot, other)
  }
}

// What each tree is due from the player's store.
fn World.dues(self) -> [Due?; plot_count] {
  claim every plot: Plot {
    result[plot] == pledge.due(@pledges[plot], @trees[plot], @season(), player, @fungi[player])
  }

  var dues: [Due?; plot_count] = [none; plot_count]
  for plot in 0..plot_count {
    dues[plot] = pledge.due(@pledges[plot], @trees[plot], @season(), player, @fungi[player])
  }

  dues
}

// A plot's place in this week's order of buying, from 0.
spec fn turn_of(plot: Int, week: Int) -> Int { (plot - week).floor_mod(plot_count) }

// The units that are set aside for the trees that buy after this turn.
spec fn kept_after(set_aside: [Allotment], week: Int, turn: Int) -> Int {
  range_list(0, plot_count)
    .sum(plot => if turn_of(plot, week) > turn { set_aside[plot].units } else { 0 })
}

// Which tree buys first rotates too. A tree's units are kept only until its own turn, so what it
// doesn't buy is free for the trees after it.
fn World.hold_markets(edit self) {
  proved require @last_week.sales.is_empty()
  claim is_conserved(self, old self)
  claim stand_still(@fungi, old @fungi) and are_genuine(@last_week.sales, old @fungi)
  claim every who: Partner {
    @fungi[who].purse.sugar == (old @fungi)[who].purse.sugar + paid_to(@last_week.sales, who)
  }

  claim if fills_plots(old @trees) {
    fills_plots(@trees) and every plot, tree in old @trees {
      @trees[plot].number == tree.number
        and @trees[plot].purse.sugar == tree.purse.sugar - paid_at(@last_week.sales, plot)
    }
  }

  // Units are set aside by the pledges, before any tree buys.
  spec store = (old @fungi)[player].purse.phosphorus
  spec shares = pledge.share(store, (old self).dues())
  claim shares.sum() <= store and @last_week.set_aside.size == plot_count
  claim every plot: Plot {
    @last_week.set_aside[plot]
      == Allotment { buyer: (old @trees)[plot].number, units: shares[plot] }
  }

  var waiting = pledge.share(@fungi[player].purse.phosphorus, @dues())
  @last_week.set_aside = List.filled_by(plot_count, plot => Allotment {
    buyer: @trees[plot].number,
    units: waiting[plot],
  })

  for turn in 0..plot_count {
    invariant every other: Plot {
      waiting[other]
        == if turn_of(other, @week) >= turn { @last_week.set_aside[other].units } else { 0 }
    }

    invariant waiting.sum() <= @fungi[player].purse.phosphorus

    plot = (@week + turn) % plot_count
    waiting[plot] = 0
    @hold_market(plot, waiting.sum())
  }
}

// Whether `ledger` is `before` with a fungus's sales in one tree's account, and nothing in
// another's.
spec fn has_recorded(ledger: Ledger, before: Ledger, buyer: Tree, who: Int, sales: [Sale]) -> Bool {
  ledger.net() == before.net() + paid_to(sales, who) and every number: Size {
    (units, sugar) = if number == buyer.number {
      (sold_by(sales, who), paid_to(sales, who))
    } else {
      (0, 0)
    }

    ledger.units_to(number) == before.units_to(number) + units
      and ledger.earned_from(number) == before.earned_from(number) + sugar
  }
}

// `kept` is the units of the player's store that are set aside for trees that have yet to buy.
fn World.hold_market(edit self, plot: Plot, kept: Size) {
  // **No tree buys a unit that's set aside for another.** The earlier trees have left this one its
  // units, and it leaves the later ones theirs.
  proved require @last_week.set_aside.size == plot_count
  proved require kept == kept_after(@last_week.set_aside, @week, turn_of(plot, @week))
  proved require @last_week.set_aside[plot].units + kept <= @fungi[player].purse.phosphorus
  claim @fungi[player].purse.phosphorus >= kept

  spec buyer = old @trees[plot]
  spec made = exchange.sales_to(buyer, (old self).season(), old @fungi, kept_by_player(kept))
  claim @last_week.sales == old @last_week.sales + made
  claim is_conserved(self, old self)
  claim stand_still(@fungi, old @fungi) and are_genuine(made, old @fungi)
  claim @trees[plot].number == buyer.number and @trees[plot].plot == buyer.plot
  claim every other: Plot {
    paid_at(made, other) == if other == buyer.plot { made.sum(sale => sale.price) } else { 0 }
  } by {
    paid_at_one_plot(made, buyer.plot, other)
  }

  // **Fair trade.** The purses change by these sales, and by nothing else.
  claim @trees[plot].purse.sugar == buyer.purse.sugar - made.sum(sale => sale.price)
  claim @trees[plot].purse.phosphorus == buyer.purse.phosphorus + made.size
  claim every who: Partner {
    @fungi[who].purse.sugar == (old @fungi)[who].purse.sugar + paid_to(made, who)
      and @fungi[who].purse.phosphorus == (old @fungi)[who].purse.phosphorus - sold_by(made, who)
  }

  claim @trees.size == (old @trees).size
  claim every other in 0..@trees.size { other == plot or @trees[other] == (old @trees)[other] }

  // Each sale goes in its seller's account with this very tree.
  claim every who: Partner {
    has_recorded(@fungi[who].ledger, (old @fungi)[who].ledger, buyer, who, made)
  }

  // Favor follows these sales, and stands still while the tree sleeps.
  claim every who: Partner {
    @trees[plot].favor[who]
      == if @season() == :winter and buyer.species != :pine {
        buyer.favor[who]
      } else {
        next_favor(buyer.favor[who], made, who)
      }
  }

  (season, withheld) = (@season(), kept_by_player(kept))
  was_favored = @trees[plot].favorite() == player
  @note_misses(plot, withheld)
  sales = exchange.trade(edit @trees[plot], season, edit @fungi, withheld)
  keep_accounts(edit @fungi, @trees[plot], sales)
  @trees[plot].take_in(sales, season)
  @last_week.sales.append(sales)
  @report_favor(plot, was_favored)
}

// Rivals make no pledges, so they keep nothing back.
fn kept_by_player(units: Size) -> Kept {
  claim every who: Partner {
    result[who] == if who == player { units } else { 0 }
  }

  var kept: Kept = [0; partner_count]
  kept[player] = units
  kept
}

// This comes before the tree buys, since it goes by the stores and the sugar at that moment.
fn World.note_misses(edit self, plot: Plot, kept: Kept) {
  tree = @trees[plot]
  for seller in partners {
    if exchange.misses_sale(tree, @season(), @fungi, kept, seller) {
      @last_week.missed.push(Miss { buyer: tree.number, seller })
    }
  }
}

fn keep_accounts(edit fungi: Fungi, buyer: Tree, sales: [Sale]) {
  claim every who: Partner {
    has_recorded(fungi[who].ledger, (old fungi)[who].ledger, buyer, who, sales)
  }

  for n, sale in sales {
    invariant every who: Partner {
      has_recorded(fungi[who].ledger, (old fungi)[who].ledger, buyer, who, sales[..n])
    }

    fungi[sale.seller].ledger.record_sale(buyer, sale.price)
  }
}

fn World.report_favor(edit self, plot: Plot, was_favored: Bool) {
  tree = @trees[plot]
  if (tree.favorite() == player) != was_favored {
    @report(if was_favored { :lost_favor(tree.name()) } else { :won_favor(tree.name()) })
  }
}

fn World.remember_sales(edit self) {
  @recent_sales.push(@last_week.sales.filter(sale => sale.seller == player))
  if @recent_sales.size > recent_weeks { @recent_sales.remove_range(0, 1) }
}
