import ./customers { closing_time }
import ./opening { opening_market }

fn tick(edit holder: Stallholder, edit market: Market, edit forecast: Forecast) {
  market.tick()
  if holder.work(edit market, forecast) is not none or market.time_of_day() == closing_time {
    forecast = Forecast(market)
  }
}

test "left alone for three weeks, she keeps the stall full, fills most orders and makes money" {
  set_time_limit(120s)
  var market = opening_market(), holder = Stallholder(), wanted = 0, sold = 0
  var forecast = Forecast(market)
  for _ in 0..21 * calendar.day {
    tick(edit holder, edit market, edit forecast)
    expect market.stall.trays.count(held => held is not none) >= 40
    if market.time_of_day() == closing_time {
      wanted += market.customers.sum(customer => customer.wanted)
      sold += market.customers.sum(customer => customer.basket.size)
    }
  }

  // She misses some, so there's room for a player to do better.
  expect wanted * 85 / 100 < sold < wanted
  expect market.coins > 300
}

test "she leaves the player's trays alone for three days" {
  var market = opening_market(), holder = Stallholder()
  market.throw_out(0)
  expect market.set_cover(0, :bag)
  holder.leave_alone(0, market.time)
  var forecast = Forecast(market)
  for _ in 0..3 * calendar.day { tick(edit holder, edit market, edit forecast) }
  expect market.stall.covers[0] == :bag and market.stall.trays[0] is none
  for _ in 0..12 * hour { tick(edit holder, edit market, edit forecast) }
  expect market.stall.covers[0] != :bag
}

test "she builds an empty stall up again from an empty purse" {
  set_time_limit(120s)
  var market = Market(Stall(), coins: 0), holder = Stallholder()
  var forecast = Forecast(market)
  for _ in 0..21 * calendar.day { tick(edit holder, edit market, edit forecast) }
  expect market.stall.trays.count(held => held is not none) >= 60
}

test "she doesn't count on ribboned fruit to make up a morning's orders" {
  var stall = Stall()
  for tray in 60..65 { expect stall.lay(tray, :orange) }

  // Tuesday's customer wants two oranges, so she hurries the four ripest.
  forecast = Forecast(Market(stall, time: closing_time))
  expect not is_needed_sooner(64, :orange, stall, forecast)
  stall.set_ribbon(60, true)
  expect is_needed_sooner(64, :orange, stall, forecast)
}
