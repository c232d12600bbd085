// Voles arrive, tunnel and bite.
part of world

// The chance that a vole arrives, in each week outside winter.
const vole_chance = 0.09

// A vole doesn't bite in the week that it arrives, so there's always some warning.
fn World.move_voles(edit self) {
  claim is_conserved(self, old self)
  claim every who: Partner { @fungi[who].purse == (old @fungi)[who].purse }

  @voles.retain(vole => not vole.has_left())
  unbitten = copy @fungi[player].network
  for i in 0..@voles.size {
    @voles[i].tunnel(edit @rng, @soil)
    if @bite(@voles[i].cell, unbitten) { @voles[i].bites_left -= 1 }
  }

  if @season() != :winter and @rng.chance(vole_chance) { @voles.push(Vole.new(edit @rng)) }
}

// Severs every fungus's thread in a cell, and returns whether there were any. The news goes by
// the player's threads before this week's bites, so that one bite can't hide what another took.
fn World.bite(edit self, cell: Cell, unbitten: Network) -> Bool {
  claim is_conserved(self, old self)
  claim every who: Partner { @fungi[who].purse == (old @fungi)[who].purse }

  // A vole spares nobody's thread but a heart.
  claim every who: Partner {
    @fungi[who].network.has(cell) == (cell == @fungi[who].network.heart)
  }

  var has_bitten = false
  for who in 0..partner_count {
    if not @fungi[who].network.sever(cell) { continue }
    has_bitten = true
    if who != player { continue }
    if unbitten.is_joined(cell) and @root_owner(cell) is some(plot) {
      @report(:bitten_at_root(@trees[plot].name()))
    } else {
      @report(:bitten)
    }
  }

  has_bitten
}
