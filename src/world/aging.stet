// Trees shed their leaves, die and give way to seedlings.
part of world

// The chance in each winter week that a gale fells a full-grown tree, for each meter of its height.
const gale_chance = 0.002

// Whether a tree has kept its sugar, or else given way to a seedling that has none.
spec fn has_aged(tree: Tree, before: Tree, trees_planted: Int) -> Bool {
  (tree.number == before.number and tree.purse.sugar == before.purse.sugar)
    or (tree.number > trees_planted and tree.purse.sugar == 0)
}

// Whether a plot's tree has kept its pledge, or else given way to a seedling that has none.
spec fn pledge_has_lasted(world: World, before: World, plot: Plot) -> Bool {
  world.trees.get(plot) is some(tree)
    and before.trees.get(plot) is some(was)
    and ((tree.number == was.number and world.pledges[plot] == before.pledges[plot])
      or (tree.number > before.trees_planted and world.pledges[plot] == 0))
}

fn World.age_trees(edit self) {
  claim is_conserved(self, old self)
  claim if fills_plots(old @trees) {
    fills_plots(@trees)
      and every plot, tree in old @trees { has_aged(@trees[plot], tree, old @trees_planted) }
  }

  claim if fills_plots(old @trees) {
    every plot: Plot { pledge_has_lasted(self, old self, plot) }
  }

  for plot in 0..plot_count { @age(plot) }
}

// Falling leaves and dead wood take a tree's phosphorus back to the soil.
fn World.age(edit self, plot: Plot) {
  claim is_conserved(self, old self)
  claim @trees.size == (old @trees).size and @trees_planted >= old @trees_planted
  claim if fills_plots(old @trees) { fills_plots(@trees) }
  claim has_aged(@trees[plot], (old @trees)[plot], old @trees_planted)
  claim pledge_has_lasted(self, old self, plot)
  claim every other: Plot { other == plot or @pledges[other] == (old @pledges)[other] }
  claim every other in 0..@trees.size { other == plot or @trees[other] == (old @trees)[other] }

  season = @season()
  edit tree = @trees[plot]
  if season == :autumn {
    shed = tree.purse.phosphorus / 20
    tree.purse.phosphorus -= shed
    @soil.scatter(tree.trunk(), shed)
  }

  is_starved = tree.hungry_weeks >= weeks_to_starve
  is_felled = season == :winter
    and tree.height == tree.species.max_height
    and @rng.chance(gale_chance * F64(tree.height))
  if not (is_starved or is_felled) { return }

  name = tree.name()
  @soil.scatter(tree.trunk(), tree.purse.phosphorus)
  @plant(plot)
  @report(if is_starved { :starved(name) } else { :blown_down(name) })
}

// The seedling is of a species that can live in the light there. Hazel needs the least.
fn World.plant(edit self, plot: Plot) {
  @trees_planted += 1
  @trees[plot] = Tree { number: @trees_planted, species: :hazel, plot }
  @pledges[plot] = 0  // A pledge ends with the tree that it was made to.
  light = @trees[plot].light(@trees, :summer)
  suited = Species.all.filter(species => species.least_light <= light)
  if @rng.choice(suited) is some(species) { @trees[plot].species = species }
}

fn World.close_accounts(edit self) {
  claim is_conserved(self, old self)
  claim every who: Partner { @fungi[who].purse == (old @fungi)[who].purse }

  for who in 0..partner_count { @fungi[who].ledger.close_dead(@trees) }
}
