import ../rules/customers { opening_time }
import ../rules/opening { opening_market }
import ../rules/stall { Stall }
import ../testing/markets { at, first_special, tick_until, wednesday_at_11 }

fn after_first_turn(take market: Market) -> Crowd {
  tick_until(edit market, opening_time + 1)
  Crowd(market, 0)
}

test "a customer who's served smiles, and carries the fruit" {
  crowd = after_first_turn(opening_market())
  expect crowd.people[0].smile > 0.9 and crowd.bubbles[0].count == 0
  expect crowd.purchases.size == opening_market().customers[0].wanted
}

test "a customer who finds nothing frowns, and their order is crossed out" {
  crowd = after_first_turn(Market(Stall()))
  expect crowd.people[0].smile < -0.9 and crowd.purchases.is_empty()
  expect crowd.bubbles[0].count > 0 and crowd.bubbles[0].is_refused
  expect not crowd.bubbles[1].is_refused
}

test "the cook smiles or frowns, and doesn't vanish if his next order is taken at once" {
  (second, smile, pieces) = each((at(5, 10), F32(1), 2), (at(2, 11), F32(-1), 0))
  var market = first_special([at(2, 10), second])
  tick_until(edit market, wednesday_at_11 + 1)
  expect market.take_special()
  crowd = Crowd(market, 0)
  expect crowd.people
      .filter(person => person.outfit.headwear == :toque)
      .map(one => one.smile.round())
    == [smile]
  expect crowd.purchases.count(place => place.fruit.has_ribbon) == pieces
}
