import ../rules/customers { opening_time }
import ../rules/opening { opening_market }
import ../rules/stall { Stall }

fn after_first_turn(take market: Market) -> Crowd {
  while market.time <= opening_time { market.tick() }
  Crowd(market, 0)
}

test "a customer who's served smiles, and carries the fruit" {
  crowd = after_first_turn(opening_market())
  expect crowd.people[0].smile > 0.9 and crowd.bubbles[0].count == 0
  expect crowd.purchases.size == opening_market().customers[0].wanted
}

test "a customer who finds nothing frowns, and their order is crossed out" {
  crowd = after_first_turn(Market(Stall()))
  expect crowd.people[0].smile < -0.9 and crowd.purchases.is_empty()
  expect crowd.bubbles[0].count > 0 and crowd.bubbles[0].is_refused
  expect not crowd.bubbles[1].is_refused
}
