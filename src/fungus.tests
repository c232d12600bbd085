import ./grid { at }

// It has a row of threads to the right of its heart.
fn stretched(length: Size) -> Fungus {
  var fungus = Fungus.new(at(0, 5))
  fungus.network.add(List.filled_by(length, i => at(i + 1, 5)))
  fungus
}

test "growth is paid for in full, or refused" {
  var fungus = stretched(0)
  expect fungus.grow(Plan { cells: [at(1, 5)], cost: 81 }, none) fails :costs(81)
  fungus.grow(Plan { cells: [at(1, 5)], cost: 80 }, none)
  expect fungus.network.is_joined(at(1, 5)) and fungus.purse.sugar == 0
  expect fungus.ledger.overhead == 80
}

test "only joined threads mine" {
  var fungus = stretched(4), soil = Soil { deposits: [1; cell_count] }
  _ = fungus.network.sever(at(2, 5))
  expect fungus.mine(edit soil) == [at(0, 5), at(1, 5)] and fungus.purse.phosphorus == 2
  expect fungus.mine(edit soil).is_empty()
}

test "mining stops when the heart is full" {
  var fungus = stretched(29), soil = Soil { deposits: [9; cell_count] }
  expect List.filled_by(3, _ => fungus.mine(edit soil).size) == [30, 10, 0]
}

test "a fungus that can't pay its upkeep dies back from its tip" {
  var fungus = stretched(17)
  fungus.purse.sugar = 3
  expect fungus.feed() and fungus.purse.sugar == 1
  expect not fungus.feed() and fungus.purse.sugar == 0
  expect fungus.network == stretched(16).network
}

test "the farthest thread is the one with the longest way home" {
  var fungus = stretched(7)
  fungus.network.add([at(7, 6)] + List.filled_by(8, i => at(i, 7)))
  fungus.purse.sugar = 0
  expect not fungus.feed()
  expect not fungus.network.has(at(0, 7)) and fungus.network.joined_cells().size == 16
}

test "upkeep is paid for joined threads, and not for those that are cut off" {
  var fungus = stretched(39)
  expect fungus.upkeep() == 6
  _ = fungus.network.sever(at(12, 5))
  expect fungus.upkeep() == 2
  _ = fungus.network.sever(at(11, 5))
  expect fungus.upkeep() == 0
}

test "threads that are cut off wither, and joined ones don't" {
  var fungus = stretched(9), rng = random.new(1)
  _ = fungus.network.sever(at(4, 5))
  for _ in 0..200 { fungus.wither(edit rng) }
  expect fungus.network == stretched(3).network
}

test "a mushroom needs autumn, a free joined thread at the surface, and more sugar than the last" {
  var fungus = Fungus.new(at(5, 1))
  fungus.network.add([at(6, 0), at(7, 0)])
  expect fungus.fruit(:autumn, at(9, 9)) fails :no_surface
  fungus.network.add([at(5, 0)])
  expect fungus.fruit(:summer, at(9, 9)) fails :not_autumn
  for _ in 0..2 { fungus.fruit(:autumn, at(9, 9)) }
  expect fungus.mushrooms == [7, 6] and fungus.score == 2 and fungus.purse.sugar == 10
  expect fungus.ledger == Ledger { fruiting: 70 }
  expect fungus.fruit(:autumn, at(9, 9)) fails :costs(50)
}

test "a ruined fungus of any size can save up to start again" {
  var fungus = stretched(each(0..40))
  fungus.purse.sugar = 0
  for _ in 0..50 { _ = fungus.feed() }
  expect fungus.purse.sugar >= 20
}
