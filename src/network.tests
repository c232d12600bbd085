import ./grid { at }

fn line() -> Network {
  var network = Network.new(at(5, 5))
  network.add([at(6, 5), at(7, 5), at(8, 5)])
  network
}

test "a cut leaves the far threads in place but cut off, until it's mended" {
  var network = line()
  expect network.route(at(8, 5)) == Route { next: at(7, 5), steps: 3 }
  expect network.sever(at(6, 5))
  expect network.joined_cells() == [at(5, 5)] and network.cut_off_cells() == [at(7, 5), at(8, 5)]
  network.add([at(6, 5)])
  expect network == line()
}

test "a loop survives one cut, by the longer way" {
  var network = line()
  network.add([at(5, 6), at(6, 6), at(7, 6)])
  expect network.sever(at(6, 5))
  expect network.route(at(8, 5))?.steps == 5
}

test "threads don't join at a corner, or around the edge of the grid" {
  var network = Network.new(at(39, 5))
  network.add([at(38, 4), at(0, 6)])
  expect network.joined_cells() == [at(39, 5)]
}

test "neither the heart nor bare soil can be cut" {
  var network = line()
  expect not network.sever(at(5, 5)) and not network.sever(at(0, 0)) and network == line()
}
