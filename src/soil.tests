import ./grid { at }

test "a plan goes around stones and hard ground" {
  var soil = Soil {}
  soil.stones[at(6, 5)] = true
  soil.hardness[at(6, 4)] = 9
  survey = soil.survey(Network.new(at(5, 5)))
  expect survey.plan(at(7, 5)) == Plan { cells: [at(7, 5), at(7, 6), at(6, 6), at(5, 6)], cost: 4 }
  expect survey.plan(at(6, 5)) is none
  expect survey.plan(at(5, 5)) == Plan { cells: [], cost: 0 }
}

test "mending pays only for the gap" {
  var network = Network.new(at(5, 5))
  network.add([at(7, 5), at(8, 5), at(9, 5)])
  expect Soil {}.survey(network).plan(at(9, 5)) == Plan { cells: [at(6, 5)], cost: 1 }
}

test "any cell but a stone can be reached, by a plan that costs what it says" (
  seed: Int,
  target: Cell,
) {
  var rng = random.new(seed), network = Network.new(at(20, 5))
  soil = Soil.generate(edit rng, [network.heart])
  survey = soil.survey(network)
  expect grid.all.all(cell => (survey.cost(cell) is none) == soil.stones[cell])

  plan = survey.plan(target) else return
  network.add(plan.cells)
  expect network.is_joined(target) and not plan.cells.any(cell => soil.stones[cell])
  expect plan.cost == plan.cells.sum(cell => soil.hardness[cell])
}

test "fallen phosphorus lands near the surface" {
  var soil = Soil {}
  soil.scatter(0, 7)
  expect soil.deposits[..4] == [2, 1, 1, 0] and soil.deposits[40..44] == [1, 1, 1, 0]
}
