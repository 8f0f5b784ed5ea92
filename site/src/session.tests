import ./testing/markets { at, with_rosettes }
import ./testing/visits { play_until }

// Spoiled oranges in the first five trays, which the stallholder would clear away at once.
fn neglected_visit() -> Session {
  var stall = Stall()
  for tray in 0..5 { expect stall.lay(tray, :orange) }
  while stall.trays[0]?.stage() != :spoiled { stall.tick(0) }

  // The monkey can't get at them here.
  for tray in 0..5 { expect stall.set_cover(tray, :bag) }
  session_at(Market(stall, time: 13 * hour, coins: 100), true)
}

test "the stallholder undoes none of the player's moves for three days, and then tidies up" {
  set_time_limit(120s)
  var visit = neglected_visit()
  visit.exchange(0, 1)
  visit.throw_out(2)
  visit.lay(3, :pear)
  visit.set_cover(12, :gap)
  play_until(edit visit, visit.market.time + 3 * calendar.day - 1)
  stall = copy visit.market.stall
  expect stall.trays[..3].map(held => held?.id) == [1, 0, none] and stall.trays[4]?.id != 4
  expect stall.covers[..4] == [:bag, :bag, :bag, :bag] and stall.covers[12] == :gap
  expect stall.trays[3]?.kind == :pear

  play_until(edit visit, visit.market.time + 2 * hour)
  expect visit.market.stall.trays[..3].all(held => held?.stage() != :spoiled)
  expect visit.market.stall.covers[2] != :bag and visit.market.stall.covers[12] != :gap
}

test "she starts on those trays at once if the player hasn't touched them" {
  var visit = neglected_visit()
  play_until(edit visit, visit.market.time + 2 * hour)
  expect visit.market.stall.trays[..5].all(held => held?.stage() != :spoiled)
  expect visit.market.stall.covers[..5].all(cover => cover != :bag)
}

test "a move during the morning doesn't put today's ripe fruit down for tomorrow" {
  var visit = Session()
  play_until(edit visit, visit.market.time + 2 * hour)
  apple = visit.market.stall.trays[3] else panic("no customer takes this one")
  expect apple.stage().is_for_sale and visit.forecast.ripe_date(apple) == 0
  visit.set_cover(71, :cloth)
  visit.pass(0.0)
  expect visit.forecast.ripe_date(apple) == 0
}

fn ripe_dates(visit: Session) -> List<Size?> {
  visit.market.stall.trays.map(held => if held is some(fruit) {
    visit.forecast.ripe_date(fruit)
  } else {
    none
  })
}

test "at any time of day, a move that's taken back leaves every fruit's date as it was" {
  set_time_limit(120s)
  var visit = Session()
  visit.has_help = false
  for _ in 0..calendar.day + 6 * hour {
    play_until(edit visit, visit.market.time + 1)
    var touched = copy visit
    for _ in 0..2 { touched.exchange(0, 71) }
    touched.pass(0.0)
    expect ripe_dates(touched) == ripe_dates(visit)
  }
}

test "a fruit that was to ripen for a late customer loses today's date if it's held back" {
  var stall = Stall()
  expect stall.lay(29, :banana) and stall.set_cover(29, :bag)

  // From here it's ripe by nine in its bag, and not in the open.
  while (stall.trays[29]?.ripeness() else 0) < 420 { stall.tick(0) }
  banana = stall.trays[29] else panic("it was just laid")
  var visit = session_at(Market(stall, time: 7 * hour), false)
  expect visit.forecast.ripe_date(banana) == 0
  visit.exchange(29, 0)
  visit.pass(0.0)
  expect visit.forecast.ripe_date(banana) != 0
}

test "the stallholder leaves a ribboned banana that spoils, and its bag, until the cook has been" {
  set_time_limit(120s)
  var visit = session_at(with_rosettes(opening_market(), 3), true)
  visit.take_special()
  tray = at(2, 8)
  for other in [tray, at(5, 12), at(3, 11), at(4, 12)] {
    expect visit.set_ribbon(other, true) is none
  }

  visit.set_cover(tray, :bag)
  visit.pass(0.0)
  banana = copy visit.market.stall.trays[tray] else panic("it was just ribboned")
  outlook = visit.forecast.outlook_for(visit.market) else panic("an order is taken")
  expect outlook.time == 5 * calendar.day + 11 * hour
  expect outlook.findings.size == 4 and outlook.findings.get(banana.id) == :late

  play_until(edit visit, visit.market.time + 4 * calendar.day)
  expect visit.market.stall.trays[tray]?.stage() == :spoiled
  play_until(edit visit, outlook.time)
  expect visit.market.stall.trays[tray]?.id == banana.id and visit.market.stall.covers[tray] == :bag
  expect visit.market.cook.misses == 1

  play_until(edit visit, visit.market.time + 6 * hour)
  expect visit.market.stall.trays[tray]?.id != banana.id and visit.market.stall.covers[tray] != :bag
  expect visit.market.cook.due is none and visit.market.stall.ribboned().is_empty()
}

test "a ribbon or an order that's refused changes nothing, and claims no tray" {
  var visit = Session()
  expect visit.set_ribbon(at(2, 10), true) == :no_special and visit == Session()
  visit.take_special()
  visit.pass(0.0)
  before = copy visit
  visit.take_special()
  expect visit.set_ribbon(at(2, 7), true) == :not_green and visit == before
}

// ## Taking a move back

fn step_of(edit visit: Session, tray: Tray, act: fn(edit Session)) -> Step {
  was = visit.glimpse(tray)
  act(edit visit)
  :changed(was, visit.glimpse(tray))
}

test "a gap that's taken back leaves the session as it was" {
  var visit = Session()
  step = step_of(edit visit, at(2, 11), (edit it) => it.set_cover(at(2, 11), :gap))
  expect visit.take_back([step])
  visit.pass(0.0)
  expect visit == Session()
}

test "a fruit comes back older by the time that it was away, and the gas stays as it is" {
  var visit = Session()
  banana = copy visit.market.stall.trays[at(2, 7)] else panic("the row is full")
  step = step_of(edit visit, at(2, 7), (edit it) => it.throw_out(at(2, 7)))
  play_until(edit visit, visit.market.time + 50)
  before = copy visit.market
  expect visit.take_back([step])
  var trays = copy before.stall.trays
  trays[at(2, 7)] = Fruit { ..banana, age: banana.age + 50 }
  expect visit.market.stall.trays == trays
  expect visit.market.stall.air == before.stall.air and visit.market.coins == before.coins
}

test "a fruit doesn't come back to a tray that the stallholder has filled" {
  set_time_limit(120s)
  var visit = Session()
  step = step_of(edit visit, 0, (edit it) => it.throw_out(0))
  play_until(edit visit, visit.market.time + 3 * calendar.day - 1)
  expect visit.can_take_back([step])
  while visit.market.stall.trays[0] is none { play_until(edit visit, visit.market.time + 1) }
  before = copy visit
  expect not visit.can_take_back([step]) and not visit.take_back([step]) and visit == before
}

test "no step of a move is taken back if one of them can't be" {
  var visit = Session()
  exchange = Step.exchanged(visit.glimpse(1), visit.glimpse(2))
  visit.exchange(1, 2)
  bag = step_of(edit visit, 71, (edit it) => it.set_cover(71, :bag))
  play_until(edit visit, visit.market.time + 2 * hour)

  // One of the two apples has been sold.
  expect visit.market.stall.trays[2] is none and visit.can_take_back([bag])
  before = copy visit
  expect not visit.can_take_back([exchange, bag])
  expect not visit.take_back([exchange, bag]) and visit == before
}
