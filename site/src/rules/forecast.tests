import ../testing/markets { at, first_special, tick_until, wednesday_at_11, with_rosettes }
import ./drift { Cover }
import ./grid { Tray }
import ./opening { opening_market }
import ./stall { Stall }

test "the forecast comes true" (layout: List<(Tray, Kind, Cover)>, start: u8) {
  var market = Market(Stall(), time: start, coins: 200)
  for (tray, kind, cover) in layout {
    _ = market.set_cover(tray, cover)
    _ = market.lay(tray, kind)
  }

  for morning in Forecast(market).mornings {
    tick_until(edit market, morning.date * calendar.day + closing_time)
    for order in morning.orders {
      sold =
        market.customers.sum(customer => customer.basket.count(fruit => fruit.kind == order.kind))
      expect order.filled == sold
    }
  }
}

test "today is forecast until the stall closes" {
  dates = [closing_time - 1, closing_time].map(
    time => Forecast(Market(Stall(), time: time)).mornings.map(morning => morning.date)
  )
  expect dates == [[0, 1, 2, 3], [1, 2, 3, 4]]
}

test "a bag brings a banana's morning forward" {
  var stall = Stall()
  expect stall.lay(29, :banana)
  for tray in [17, 28, 30, 41] { expect stall.set_cover(tray, :gap) }
  while stall.trays[29]?.stage() != :turning { stall.tick(0) }
  banana = stall.trays[29] else panic("it was just laid")
  expect Forecast(Market(stall, time: closing_time)).ripe_date(banana) == 2
  expect stall.set_cover(29, :bag)
  expect Forecast(Market(stall, time: closing_time)).ripe_date(banana) == 1
}

// This watches the market itself, a tick at a time.
fn expect_true_dates(take market: Market) {
  (forecast, pieces) = (Forecast(market), market.stall.trays.filter_map(held => held))
  var first_dates = Map<Size, Size>()
  while market.time < forecast.mornings[3].date * calendar.day + closing_time {
    on_show = Set.of(market.stall.trays.filter_map(held => held?.id))
    market.tick()
    for fruit in pieces_in(market) {
      is_looked_at = market.time_of_day() == 7 * calendar.hour
        or market.customers.any(buyer => buyer.turn == market.time and buyer.kind == fruit.kind)
      if on_show.has(fruit.id) and is_looked_at and 450 <= fruit.ripeness() < 880 {
        _ = first_dates.get_or_insert(fruit.id, market.date())
      }
    }
  }

  for fruit in pieces {
    expect forecast.ripe_date(fruit) == first_dates.get(fruit.id)
  }
}

test "a fruit's date is the first morning on which a customer could have it" {
  var market = opening_market()
  for _ in 0..each(0, 2, 5) * calendar.day { market.tick() }
  expect_true_dates(market)
}

test "however the stall is arranged, and whenever, a fruit's date is its first ripe morning" (
  start: u8,
  changes: List<(Tray, Tray, Cover)>,
) {
  set_time_limit(120s)
  var market = opening_market()
  tick_until(edit market, start)
  for (one, other, cover) in changes {
    market.exchange(one, other)
    _ = market.set_cover(one, cover)
  }

  expect_true_dates(market)
}

fn findings_at(market: Market, trays: [Tray]) -> (Bool, List<Finding?>) {
  outlook = Forecast(market).outlook_for(market) else panic("no order is taken")
  (outlook.is_filled, trays.map(tray => outlook.findings.get(try market.stall.trays[tray]?.id)))
}

test "it says what the cook will find of each ribboned fruit" {
  (trays, is_filled, findings) = each<(List<Tray>, Bool, List<Finding?>)>(
    ([at(2, 10), at(5, 10)], true, [:best, :best]),
    ([at(2, 10), at(2, 11)], false, [:best, :early]),
    ([at(2, 8), at(2, 9)], false, [:late, :stolen]),
    ([at(2, 10)], false, [:best]),
  )
  expect findings_at(first_special(trays), trays) == (is_filled, findings)
}

test "it has nothing on the cook before an order is taken, or after he has been" {
  expect Forecast(opening_market()).outlook_for(opening_market()) is none
  var market = first_special([])
  forecast = Forecast(market)
  tick_until(edit market, wednesday_at_11)
  expect forecast.outlook_for(market) is none
  expect market.take_special() and forecast.outlook_for(market) is none
}

test "the mornings' counts leave out ribboned fruit" {
  var stall = Stall()
  for tray in [0, 71] {
    expect stall.lay(tray, :banana) and stall.set_cover(tray, :bag)
  }

  while (stall.trays[0]?.ripeness() else 0) < 249 { stall.tick(0) }
  var market = Market(stall, time: 0)
  expect Forecast(market).mornings.map(morning => morning.orders[0].filled) == [0, 2, 0, 0]
  expect market.take_special() and market.set_ribbon(0, true) is none
  expect Forecast(market).mornings.map(morning => morning.orders[0].filled) == [0, 1, 0, 0]
}

test "a fruit has a best time unless it's there already, or is stolen first" {
  market = opening_market()
  times = [at(2, 10), at(2, 12), at(2, 2)].map(
    tray => Forecast(market).best_time(try market.stall.trays[tray])
  )
  expect times == [2 * calendar.day + 3, none, none]
}

type Rosettes = Int where 0 <= it < 5

// Every fruit that's in the stall or in someone's hands.
fn pieces_in(market: Market) -> List<Fruit> {
  var pieces = market.stall.trays.filter_map(held => held)
  for customer in market.customers { pieces.extend(customer.basket) }
  if market.cook.last_call is some(call) { pieces.extend(call.found) }
  if market.monkey.errand is :fleeing(loot) { pieces.push(loot) }
  pieces
}

// This watches the market itself, a tick at a time.
fn expect_to_come_true(take market: Market) {
  (forecast, start) = (Forecast(market), copy market)
  outlook = forecast.outlook_for(market) else panic("no order is taken")
  last_noon = forecast.mornings[3].date * calendar.day + closing_time
  var first_best = Map<Size, Size>(), stolen = Set<Size>()
  while market.time < max(last_noon, outlook.time) {
    market.tick()
    pieces = pieces_in(market)
    for fruit in pieces {
      if 560 <= fruit.ripeness() < 740 { _ = first_best.get_or_insert(fruit.id, market.time) }
    }

    if market.time == outlook.time {
      expect (market.cook.rosettes > start.cook.rosettes) == outlook.is_filled
      expect outlook.findings.size == start.stall.ribboned().size
      for tied in start.stall.ribboned() {
        expect outlook.findings.get(tied.id)
          == match pieces.first_where(fruit => fruit.id == tied.id)?.ripeness() {
            _ if stolen.has(tied.id) => Finding.stolen
            some(0..560) => :early
            some(560..740) => :best
            some(_) => :late
            none => panic("a ribboned fruit has gone")
          }
      }
    }

    if market.monkey.errand is :fleeing(loot) { _ = stolen.add(loot.id) }
    if market.time_of_day() == closing_time and market.time <= last_noon {
      orders = Kind.all.map(kind => order_for(kind, market.customers))
      expect forecast.mornings.has(Morning { date: market.date(), orders })
    }
  }

  for fruit in start.stall.trays.filter_map(held => held) {
    expect forecast.best_time(fruit)
      == if fruit.ripeness() < 560 { first_best.get(fruit.id) } else { none }
  }
}

test "the card, the best times and the mornings come true, whichever order is taken, and when" (
  rosettes: Rosettes,
  start: u8,
  covers: List<(Tray, Cover)>,
  first_tray: Tray,
) {
  set_time_limit(120s)
  var market = with_rosettes(opening_market(), rosettes)
  tick_until(edit market, start)
  for (tray, cover) in covers { _ = market.set_cover(tray, cover) }
  if not market.take_special() { return }
  for k in 0..grid.tray_count {
    tray = (first_tray + k) % grid.tray_count
    _ = market.lay(tray, Kind.all[k % 4])
    _ = market.set_ribbon(tray, true)
  }

  expect_to_come_true(market)
}

test "it looks as far as a call that's beyond the four mornings" {
  var market = with_rosettes(Market(Stall()), 3)

  // Alone in a bag, a new banana takes over four days to come to its best.
  expect market.lay(0, :banana) and market.set_cover(0, :bag)
  banana = copy market.stall.trays[0] else panic("it was just laid")
  expect Forecast(market).best_time(banana) is none

  expect market.take_special() and market.set_ribbon(0, true) is none
  forecast = Forecast(market)
  expect forecast.best_time(banana).map(time => calendar.date_of(time)) == 4
  expect forecast.suits(market)
  expect_to_come_true(market)
}
