import ./drift { Cover }
import ./grid { Tray }
import ./opening { opening_market }
import ./stall { Stall }

test "the forecast comes true" (layout: List<(Tray, Kind, Cover)>, start: u8) {
  var market = Market(Stall(), time: start, coins: 200)
  for (tray, kind, cover) in layout {
    _ = market.set_cover(tray, cover)
    _ = market.lay(tray, kind)
  }

  for morning in Forecast(market).mornings {
    while market.time < morning.date * calendar.day + closing_time { market.tick() }
    for order in morning.orders {
      sold =
        market.customers.sum(customer => customer.basket.count(fruit => fruit.kind == order.kind))
      expect order.filled == sold
    }
  }
}

test "today is forecast until the stall closes" {
  dates = [closing_time - 1, closing_time].map(
    time => Forecast(Market(Stall(), time: time)).mornings.map(morning => morning.date)
  )
  expect dates == [[0, 1, 2, 3], [1, 2, 3, 4]]
}

test "a bag brings a banana's morning forward" {
  var stall = Stall()
  expect stall.lay(29, :banana)
  for tray in [17, 28, 30, 41] { expect stall.set_cover(tray, :gap) }
  while stall.trays[29]?.stage() != :turning { stall.tick(0) }
  banana = stall.trays[29] else panic("it was just laid")
  expect Forecast(Market(stall, time: closing_time)).ripe_date(banana) == 2
  expect stall.set_cover(29, :bag)
  expect Forecast(Market(stall, time: closing_time)).ripe_date(banana) == 1
}

test "a fruit's date is the first morning on which a customer could have it" {
  var market = opening_market()
  for _ in 0..each(0, 2, 5) * calendar.day { market.tick() }
  (forecast, pieces) = (Forecast(market), market.stall.trays.filter_map(held => held))
  var first_dates = Map<Size, Size>()
  for morning in forecast.mornings {
    while market.time < morning.date * calendar.day + opening_time { market.tick() }
    var offered = market.stall.trays.filter_map(held => held)
    while market.time_of_day() < closing_time { market.tick() }
    for customer in market.customers { offered.extend(customer.basket) }
    for fruit in offered {
      if 450 <= fruit.ripeness() < 880 { _ = first_dates.get_or_insert(fruit.id, morning.date) }
    }
  }

  for fruit in pieces {
    expect forecast.ripe_date(fruit) == first_dates.get(fruit.id)
  }
}
