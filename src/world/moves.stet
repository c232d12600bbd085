// What a fungus can do between one week and the next.
part of world

// Whether nothing has changed but one fungus. So its move can't touch a tree, the soil or a rival.
pub spec fn is_own_move(world: World, before: World, who: Partner) -> Bool {
  identical(world, World { ..before, fungi: world.fungi }) and every other: Partner {
    other == who or identical(world.fungi[other], before.fungi[other])
  }
}

// Joins a cell to a fungus's heart by the cheapest threads.
pub fn World.grow(edit self, who: Partner, target: Cell) {
  claim is_conserved(self, old self)
  claim is_own_move(self, old self, who)

  plan = @soil.survey(@fungi[who].network).plan(target) else fail Refusal.stone
  @fungi[who].grow(plan, @trees.first_where(tree => tree.roots().has(target)))
}

pub fn World.ask(edit self, who: Partner, root: Cell, price: Price?) {
  claim is_conserved(self, old self)
  claim is_own_move(self, old self, who)

  @fungi[who].asks[root] = price
}

pub fn World.fruit(edit self, who: Partner, near: Cell) {
  claim is_conserved(self, old self)
  claim is_own_move(self, old self, who)

  spec before = (old @fungi)[who]
  claim succeeds
    == ((old self).season() == :autumn
      and not before.fruiting_sites().is_empty()
      and before.purse.sugar >= 30 + 10 * before.mushrooms.size)
  claim @fungi[who].score == before.score + if succeeds { 1 } else { 0 }

  @fungi[who].fruit(@season(), near)
}
