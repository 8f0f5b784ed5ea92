import ../testing/markets { at, first_special, tick_until, wednesday_at_11 }
import ./market { Market }
import ./opening { opening_market }

fn ids_in(market: Market, trays: [Tray]) -> List<Size> {
  trays.filter_map(tray => market.stall.trays[tray]?.id)
}

fn bought_at_eight(market: Market) -> List<Size> {
  market.customers[2].basket.map(fruit => fruit.id).sorted()
}

test "the five orders are those of README.md's table" {
  expect Special.all.map(
    special => (Kind.all.map(kind => special.wants(kind)), special.days, special.pay)
  )
    == [
      ([2, 0, 0, 0], 2, 25),
      ([0, 3, 0, 0], 2, 35),
      ([0, 0, 2, 2], 3, 45),
      ([2, 2, 0, 0], 5, 65),
      ([2, 2, 2, 2], 2, 100),
    ]
}

test "two bananas at their best are kept from a customer, and the cook takes them and pays once" {
  trays = [at(2, 10), at(5, 10)]
  var market = first_special(trays), plain = opening_market()
  ids = ids_in(market, trays)
  expect market.coins == 30 and market.cook.due == wednesday_at_11
  tick_until(edit market, wednesday_at_11 - 1)
  tick_until(edit plain, wednesday_at_11 - 1)
  expect bought_at_eight(plain) == ids and bought_at_eight(market).size == 2
  expect ids_in(market, trays) == ids and market.coins == 164

  market.tick()
  expect ids_in(market, trays).is_empty() and market.coins == 189
  expect market.cook.rosettes == 1 and market.cook.misses == 0
  expect market.cook.special() == :second and market.cook.due is none
  tick_until(edit market, 3 * day + 6 * hour)
  expect market.coins == 189
}

test "if one isn't yet at its best, he takes neither, and the ribbons come off" {
  trays = [at(2, 10), at(2, 11)]
  var market = first_special(trays)
  ids = ids_in(market, trays)
  tick_until(edit market, wednesday_at_11 - 1)
  expect market.coins == 166
  market.tick()
  expect ids_in(market, trays) == ids and market.stall.ribboned().is_empty()
  expect market.coins == 166 and market.cook.rosettes == 0 and market.cook.misses == 1
  expect market.cook.special() == :first and market.cook.due is none
  tick_until(edit market, wednesday_at_11 + hour)
  expect market.streak == 3
}

test "a gap beside its bag brings it on in time, and he takes it from the bag" {
  var market = first_special([at(2, 10), at(2, 11)])
  market.throw_out(at(3, 11))
  expect market.set_cover(at(3, 11), :gap)
  tick_until(edit market, wednesday_at_11 - 1)
  expect market.coins == 164
  market.tick()
  expect market.coins == 189 and market.stall.trays[at(2, 11)] is none
  expect market.stall.covers[at(2, 11)] == :bag
}

test "the monkey takes no notice of a ribbon, and the one that he steals is free again" {
  var market = first_special([at(2, 8), at(2, 9)])
  tick_until(edit market, day + 21 * hour + 4)
  expect market.stall.ribbons_on(:banana) == 2
  market.tick()
  expect market.stall.trays[at(2, 9)] is none and market.stall.ribbons_on(:banana) == 1
  tick_until(edit market, wednesday_at_11 - 1)
  expect market.coins == 168
  market.tick()
  expect market.coins == 168 and market.stall.trays[at(2, 8)] is not none
}

test "one banana at its best doesn't fill an order for two, and nor do two without ribbons" {
  var market = first_special(each<List<Tray>>([], [at(2, 10)]))
  tick_until(edit market, wednesday_at_11 - 1)
  (coins, pieces) = (copy market.coins, ids_in(market, grid.all_trays()))
  market.tick()
  expect market.coins == coins and ids_in(market, grid.all_trays()) == pieces
  expect market.cook.misses == 1
}

test "a ribbon needs an order, and green fruit of a kind that it still wants" {
  var market = opening_market()
  expect market.set_ribbon(at(2, 10), true) == :no_special
  expect market.take_special()
  expect market.set_ribbon(at(2, 7), true) == :not_green
  expect market.set_ribbon(at(3, 12), true) == :not_wanted(:pear)
  expect market.set_ribbon(at(1, 7), true) == :no_fruit
  for tray in [at(2, 10), at(5, 10)] { expect market.set_ribbon(tray, true) is none }
  expect market.set_ribbon(at(5, 12), true) == :all_tied(:banana)
  expect market.stall.ribboned().size == 2 and market.coins == 30

  market.throw_out(at(5, 10))
  expect market.set_ribbon(at(5, 12), true) is none
}

test "a ribbon can be untied until its banana is turning" {
  (time, refusal) = each<(Size, Refusal?)>((23 * hour + 4, none), (23 * hour + 5, :not_green))
  var market = first_special([at(2, 10), at(5, 10)])
  tick_until(edit market, time)
  expect market.set_ribbon(at(2, 10), false) == refusal
  expect market.stall.has_ribbon(at(2, 10)) == (refusal is not none)
}

test "an order takes 10 coins, and only one can be taken at a time" {
  var poor = Market(Stall(), coins: 9), exact = Market(Stall(), coins: 10), rich = Market(Stall())
  expect not poor.take_special() and poor.coins == 9 and poor.cook.due is none
  expect exact.take_special() and exact.coins == 0
  expect rich.take_special() and not rich.take_special() and rich.coins == 30
}

test "he comes two days after the day it's taken, however early or late in that day" {
  var market = Market(Stall(), time: 3 * day + each(0, 11 * hour, day - 1))
  expect market.take_special() and market.cook.due == 5 * day + 11 * hour
}
