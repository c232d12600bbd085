fn birch(number: Size) -> Tree { Tree { number, species: :birch, plot: 0 } }

test "a partnership pays only if it covers its threads and its share of the overhead" {
  var ledger = Ledger { overhead: 8 }
  ledger.account(birch(1)).reaching += 20
  for _ in 0..3 { ledger.record_sale(birch(1), 5) }
  ledger.record_sale(birch(2), 9)
  expect ledger.lines().map(line => (line.number, line.profit())) == [(2, 7), (1, -11)]
  expect ledger.balance() == -4
}

test "overhead is shared by the units sold, and not by what they earned" {
  var ledger = Ledger { overhead: 40 }
  for _ in 0..3 { ledger.record_sale(birch(1), 1) }
  ledger.record_sale(birch(2), 9)
  ledger.account(birch(2)).shade = 500
  expect ledger.lines().map(line => (line.number, line.overhead, line.profit()))
    == [(2, 10, -1), (1, 30, -27)]
}

test "a root that never bought anything shows as a loss" {
  var ledger = Ledger { overhead: 8 }
  ledger.account(birch(1)).reaching += 20
  expect ledger.lines().map(line => line.profit()) == [-20]
}

test "once anything is sold, and while no account is closed, the profits add up to the balance" (
  overhead: u16,
  first: Price,
  sales: List<(u8, Price)>,
) {
  var ledger = Ledger { overhead }
  ledger.record_sale(birch(0), first)
  for (number, price) in sales { ledger.record_sale(birch(number % 5), price) }
  expect ledger.lines().sum(line => line.profit()) == ledger.balance()
}

fn Ledger.shares_by_tree(self) -> List<(Size, Int)> {
  @lines().map(line => (line.number, line.overhead)).sorted()
}

test "trees that die together take their shares from the same sharing" {
  var ledger = Ledger { overhead: 5 }
  for number in 1..=3 { ledger.record_sale(birch(number), 4) }
  ledger.close_dead([birch(1)])
  expect ledger.shares_by_tree() == [(1, 1), (2, 2), (3, 2)]

  ledger.overhead += 10
  ledger.close_dead([birch(1)])
  expect ledger.shares_by_tree() == [(1, 11), (2, 2), (3, 2)]
}

test "while no living tree has bought, new overhead is on no line, and then it goes to the first" {
  var ledger = Ledger { overhead: 8 }
  ledger.record_sale(birch(1), 4)
  ledger.account(birch(2)).reaching += 3
  ledger.close_dead([birch(2)])
  ledger.overhead += 5
  expect ledger.shares_by_tree() == [(1, 8), (2, 0)] and ledger.balance() == -12

  ledger.record_sale(birch(2), 4)
  expect ledger.shares_by_tree() == [(1, 8), (2, 5)]
}
