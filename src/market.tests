const stocked = [Purse { phosphorus: 50 }, Purse { phosphorus: 50 }]

// Returns how many units each offer sells.
fn sales(sugar: Size, wanted: Size, offers: [Offer], purses: [Purse] = stocked) -> List<Size> {
  var buyer = Purse { sugar }, sellers = copy purses
  made = buy(edit buyer, Demand { buyer: 1, units: wanted, limit: 7 }, offers, edit sellers)
  List.filled_by(offers.size, i => made.count(sale => sale.offer == i))
}

fn offer(seller: Size, price: Price, favor: Size = 0) -> Offer {
  Offer { seller, root: 0, price, units: 3, favor }
}

test "the cheapest offer sells first, however favored a dearer one is" {
  expect sales(99, 4, [offer(0, 5, favor: 900), offer(1, 4)]) == [1, 3]
}

test "favor settles equal prices, and then the order of the offers does" {
  expect sales(99, 4, [offer(0, 4), offer(1, 4, favor: 1)]) == [1, 3]
  expect sales(99, 4, [offer(0, 4), offer(1, 4)]) == [3, 1]
}

test "a tree buys only the whole units that it can pay for" {
  expect sales(11, 9, [offer(0, 4)]) == [2]
  expect sales(12, 9, [offer(0, 4)]) == [3]
  expect sales(0, 9, [offer(0, 1)]) == [0]
}

expect sales(99, 9, [offer(0, 8), offer(1, 7)]) == [0, 3]
expect sales(99, 9, []).is_empty()

test "a seller at two roots can't sell the same unit twice" {
  expect sales(99, 9, [offer(0, 5), offer(0, 2)], [Purse { phosphorus: 4 }]) == [1, 3]
}

test "sugar and phosphorus change hands" {
  var buyer = Purse { sugar: 20 }, sellers = stocked
  _ = buy(
    edit buyer,
    Demand { buyer: 1, units: 4, limit: 9 },
    [offer(0, 5), offer(1, 2)],
    edit sellers,
  )
  expect buyer == Purse { sugar: 9, phosphorus: 4 }
  expect sellers == [Purse { sugar: 5, phosphorus: 49 }, Purse { sugar: 6, phosphorus: 47 }]
}

test "a seller's last unit goes at its cheaper root" {
  expect sales(99, 9, [offer(0, 5), offer(0, 2)], [Purse { phosphorus: 1 }]) == [0, 1]
}
