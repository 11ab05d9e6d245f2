import ./samples

test "a hold is worth its pieces, less its overtime and missed collections" {
  change = Score { delivered: 500, overtime: 55, missed: 1 }
  expect stakes(samples.day()) == [some(change)]
  prices = Prices { piece_cents: 20, overtime_dollars: 36, missed_dollars: 40 }
  expect (prices.gain(change), prices.cost(change), prices.net(change)) == (100_00, 73_00, 27_00)
  expect paying_routes(samples.day(), prices) == [1]
  expect paying_routes(samples.day(), Prices { ..prices, missed_dollars: 67 }).is_empty()
}
