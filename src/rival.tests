import ./fungus
import ./market { Purse }
import ./tree { root_sites }
import ./world { player, total_phosphorus }

const root = root_sites(3)[0]

// The player and rival 1 both sell at `root` of a rich oak, and the rival asks 6.
fn contest(players_price: Price?) -> World {
  var world = World.new(1)
  world.trees[3] = Tree { number: 4, species: :oak, plot: 3, height: 4, purse: Purse { sugar: 40 } }
  for who in 0..2 {
    world.fungi[who].purse = Purse { sugar: 500, phosphorus: 40 }
    world.grow(who, root)
  }

  world.ask(player, root, players_price)
  world.ask(1, root, 6)
  world.pass_week()
  world
}

fn next_bid(world: World, temper: Temper) -> Price { bid(world, 1, temper, world.trees[3], root) }

test "a rival bids down when it's undercut, as far as its floor" {
  expect next_bid(contest(3), undercutter) == 5
  expect next_bid(contest(3), Temper { floor: 6, patience: 1 }) == 6
}

test "a rival asks more when it has a tree to itself, or little to sell" {
  var world = contest(none)
  world.pass_week()
  expect next_bid(world, undercutter) == 7

  world = contest(3)
  world.fungi[1].purse.phosphorus = 1
  expect next_bid(world, undercutter) == 7
}

test "a rival doesn't ask more of a seedling for what the old tree bought" {
  var world = contest(none)
  world.pass_week()
  world.trees[3] = Tree { number: 8, species: :oak, plot: 3 }
  expect next_bid(world, undercutter) == 5
}

test "a rival mends its way to a customer" {
  var world = contest(none)
  link = world.fungi[1].network.route(root)?.next else panic("the root is joined")
  expect world.fungi[1].network.sever(link)
  expand(edit world, 1)
  expect world.fungi[1].network.is_joined(root)
}

test "in a whole game the rivals thrive, no phosphorus is lost and their ledgers balance" {
  var world = World.new(each(0..4))
  total = total_phosphorus(world)
  while not world.is_over() {
    play_week(edit world)
    expect total_phosphorus(world) == total
    expect world.fungi.all(one => one.purse.sugar == fungus.starting_sugar + one.ledger.balance())
  }

  expect world.fungi[1].score >= 25 and world.fungi[2].score >= 25
  expect world.fungi[player].score == 0
}

test "a rival pays the full price of each thread and mushroom, and takes no phosphorus" {
  var world = World.new(each(0..4))
  while not world.is_over() {
    for (who, temper) in [(Partner(1), undercutter), (Partner(2), haggler)] {
      before = copy world.fungi[who]
      play(edit world, who, temper)

      now = world.fungi[who]
      grown = grid.all.filter(cell => now.network.has(cell) and not before.network.has(cell))
      raised = List.filled_by(now.score - before.score, n => before.mushrooms.size + n)
      expect before.purse.sugar - now.purse.sugar
        == grown.sum(cell => world.soil.hardness[cell]) + raised.sum(n => 30 + 10 * n)
      expect now.purse.phosphorus == before.purse.phosphorus
    }

    world.pass_week()
  }
}
