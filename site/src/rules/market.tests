import ../testing/markets { tick_until }
import ./fruit { Stage }

// Fruit of one kind, spread thinly, and left until the first piece reaches this stage.
fn stall_of(kind: Kind, count: Int, stage: Stage) -> Stall {
  var stall = Stall()
  for k in 0..count { expect stall.lay(k * 5, kind) }
  while stall.trays[0]?.stage() != stage { stall.tick(0) }
  stall
}

fn after_morning(take stall: Stall) -> Market {
  var market = Market(stall, time: customers.opening_time - 1, coins: 0)
  tick_until(edit market, customers.closing_time)
  market
}

test "customers pay 2 for ripe fruit and 4 for the best, and leave the rest" {
  (stage, price) = each(
    (Stage.turning, 0),
    (Stage.ripe, 2),
    (Stage.best, 4),
    (Stage.freckled, 2),
    (Stage.spoiled, 0),
  )
  market = after_morning(stall_of(:orange, 6, stage))
  wanted = market.customers.filter(one => one.kind == :orange).sum(one => one.wanted)
  sold = market.customers.sum(one => one.basket.size)
  expect wanted > 0 and sold == (if price > 0 { wanted } else { 0 })
  expect market.coins == sold * price
  expect market.stall.trays.count(held => held is not none) == 6 - sold
}

test "a customer takes the fruit at its best before a freckled one" {
  var stall = stall_of(:orange, 1, :turning)
  expect stall.lay(71, :orange)
  while stall.trays[0]?.stage() != :freckled { stall.tick(0) }
  var customer = Customer { kind: :orange, wanted: 2, turn: 0 }
  expect customer.buy(edit stall)?.stage() == :best
  expect customer.buy(edit stall)?.stage() == :freckled
}

test "of two fruits at one price, a customer takes the one that would spoil sooner" {
  (older, newer) = each((Tray(0), Tray(71)), (Tray(71), Tray(0)))
  var stall = Stall()
  expect stall.lay(older, :orange)
  for _ in 0..20 { stall.tick(0) }
  expect stall.lay(newer, :orange)
  while stall.trays[newer]?.stage() != :ripe { stall.tick(0) }
  expect stall.trays[older]?.stage() == :ripe
  var customer = Customer { kind: :orange, wanted: 1, turn: 0 }
  expect customer.buy(edit stall)?.id == 0
}

test "a customer passes over ribboned fruit, even if they then go short" {
  var stall = stall_of(:orange, 2, :best)
  stall.set_ribbon(0, true)
  var customer = Customer { kind: :orange, wanted: 2, turn: 0 }
  expect customer.shop(edit stall) == 4 and customer.basket.map(fruit => fruit.id) == [1]
  expect stall.has_ribbon(0)
}

test "the streak grows when every order is filled, and ends when one isn't" {
  (wanted, streak) = each((2, 4), (3, 0))
  var market = Market(stall_of(:orange, 2, :ripe))
  market.customers = [Customer { kind: :orange, wanted, turn: customers.opening_time }]
  market.streak = 3
  tick_until(edit market, customers.closing_time)
  expect market.streak == streak
}

test "fruit and bags cost a coin, and an empty purse is made up at midnight" {
  var market = Market(Stall(), coins: 2)
  expect market.lay(0, :pear) and not market.lay(0, :pear) and market.set_cover(0, :bag)
  expect market.coins == 0 and not market.lay(1, :pear) and not market.set_cover(1, :bag)
  expect market.set_cover(1, :cloth) and market.set_cover(2, :gap)
  for _ in 0..calendar.day { market.tick() }
  expect market.coins == 8
}

test "everyone has a turn between opening and closing" (date: u16) {
  for customer in customers_on(date) {
    expect calendar.date_of(customer.turn) == date
    expect customers.opening_time <= calendar.time_of_day(customer.turn) < customers.closing_time
  }
}

test "over the first 14 days, eight customers come on each Saturday, and six on every other day" {
  var market = Market(Stall()), crowds = List<Int>(), saturdays = List<Size>()
  for date in 0..14 {
    var came = 0
    while market.date() == date {
      came += market.customers.count(customer => customer.turn == market.time)
      market.tick()
    }

    crowds.push(came)
    if calendar.weekday(date) == "Saturday" { saturdays.push(date) }
  }

  expect crowds == [6, 6, 6, 6, 6, 8, 6, 6, 6, 6, 6, 6, 8, 6] and saturdays == [5, 12]
}

test "the feast's guests want bananas and pears" (date: u16) {
  queue = customers_on(date)
  buyers = Kind.all.map(kind => queue.count(customer => customer.kind == kind))
  expect buyers == if calendar.weekday(date) == "Saturday" { [3, 3, 1, 1] } else { [2, 2, 1, 1] }
}

test "the gas drifts the way that the day's breeze is chalked up" {
  // The page's tests see these days as "still air", "breeze ←" and "breeze →".
  (date, breeze) = each((0, 0), (1, -1), (2, 1))
  expect calendar.breeze_on(date) == breeze
  var stall = Stall()
  expect stall.lay(29, :banana)
  while stall.trays[29]?.stage() != :ripe { stall.tick(0) }
  var market = Market(stall, time: date * calendar.day)
  for _ in 0..calendar.hour { market.tick() }
  gas = market.stall.air.gas
  expect (gas[30] - gas[28]).clamp(-1, 1) == breeze
}

// Runs the market for so many hours, and returns the times at which the monkey set out.
fn raids_on(edit market: Market, hours: Int) -> List<Size> {
  var raids = List<Size>()
  for _ in 0..hours * calendar.hour {
    was_resting = market.monkey.errand is :resting
    market.tick()
    if was_resting and market.monkey.errand is :prowling(_) { raids.push(market.time) }
  }

  raids
}

test "the monkey sets out at noon and at nine, and steals one fruit each time" {
  var stall = Stall()
  for tray in 0..6 { expect stall.lay(tray, :orange) }
  var market = Market(stall)
  expect raids_on(edit market, 48).map(calendar.clock_face) == ["12:00", "21:00", "12:00", "21:00"]
  expect market.monkey.thefts == 4 and market.stall.trays.count(held => held is not none) == 2
}

test "a detour makes the monkey late for the evening's raid, but he doesn't skip it" {
  var stall = Stall()
  for tray in 48..=60 { expect stall.set_cover(tray, :gap) }
  for tray in [61, 62, 63, 64] { expect stall.lay(tray, :banana) }
  var market = Market(stall)
  expect raids_on(edit market, 59).size == 4
}

test "wherever the wall and the fruit are, he sets out once for each noon and each nine" {
  set_time_limit(120s)
  (row, column, wall) = (each(1..5), each(0, 1, 4, 7, 11), each(Cover.gap, Cover.bag))
  var stall = Stall()
  for k in 0..grid.columns { expect stall.set_cover(row * grid.columns + k, wall) }
  for k in 0..4 { expect stall.lay(60 + (column + k) % grid.columns, :banana) }
  var market = Market(stall)
  raids = raids_on(edit market, 59)
  due = [12, 21, 36, 45, 60].map(hours => hours * calendar.hour)
  expect raids.size == 4
  for k, time in raids { expect due[k] <= time < due[k + 1] }
}
