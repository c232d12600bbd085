fn blocks(world: World) -> Int {
  text = draw(world, 2, 8, 0).text()
  text.count("▀") + text.count("▄")
}

test "a taller tree fills more of the sky" {
  var world = World.new(1)
  young = blocks(world)
  world.trees[3].height = 20
  expect blocks(world) > young + 10
}

test "snow falls only in winter" {
  world = World { ..World.new(1), week: each(0, 12, 24, 36) }
  expect draw(world, 2, 8, 0).text().contains("·") == (world.week == 36)
}

test "a tree shows its favor and what it paid, and mushrooms stand on the ground" {
  var world = World.new(1)
  world.grow(player, world.trees[2].roots()[0])
  world.fungi[player].purse.phosphorus = 9
  world.fungi[player].mushrooms = [0]
  world.pass_week()
  text = draw(world, 2, 8, 0).text()
  expect text.contains("♥+8") and text.lines()[7].starts_with("♠")
}
