import /src/grid { at }

// Returns some cells of one row, with the cursor out of the way.
fn strip(world: World, from: Cell, cells: Size) -> Text {
  line =
    draw(world, Scale { width: 2, height: 1 }, at(39, 10), [], 0).text().lines()[grid.row(from)]
  start = 2 * grid.column(from)
  line.char_list()[start..start + 2 * cells].map(char => "{char}").join("")
}

test "threads are drawn linked, and dashed once they're cut off" {
  var world = World.new(1)
  world.fungi[player].network.add([at(18, 4), at(19, 4), at(20, 4), at(21, 4), at(21, 5)])
  expect strip(world, at(17, 4), 5).starts_with("◆━━━━━━━┓")
  expect world.fungi[player].network.sever(at(18, 4))
  expect strip(world, at(19, 4), 3).starts_with("╺╌━╌┓")
}

test "a root shows the player's price, and the lowest of the rivals'" {
  var world = World.new(1)
  root = world.trees[3].roots()[0]
  expect strip(world, root, 1).starts_with("○")
  for who in partners {
    world.grow(who, root)
    world.ask(who, root, 7 - who)
  }

  expect strip(world, root, 1) == "75"
  world.ask(player, root, none)
  expect strip(world, root, 1) == "×5"
}
