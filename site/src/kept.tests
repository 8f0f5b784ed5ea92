import json
import ./rules/calendar { day, hour }
import ./rules/cook { at, wednesday_at_11 }
import ./rules/drift { Cover }
import ./rules/fruit { Kind }
import ./rules/grid { Tray }

// A tenth of a second is less than any tick.
pub fn play_until(edit visit: Session, time: Size) {
  while visit.market.time < time { visit.pass(0.1) }
}

pub fn visit_at(time: Size) -> Session {
  var visit = Session()
  play_until(edit visit, time)
  visit
}

fn reloaded(visit: Session) -> Session {
  session_in(text_of(visit)) else panic("a stall that was played has been refused")
}

test "a stall that's reloaded in mid-raid is the same on Friday as one that never was" {
  set_time_limit(120s)
  var visit = visit_at(day + 13 * hour + 3)
  var back = reloaded(visit)
  expect back.market.monkey.errand is :fleeing(loot) and loot.kind == :banana
  (market, air) = (back.market, back.market.stall.air)
  expect (market.coins, market.streak, market.monkey.thefts) == (120, 2, 3)
  expect (air.released, air.in_stall(), air.blown_away) == (554_937, 22_756, 532_181)

  play_until(edit visit, 4 * day + 12 * hour)
  play_until(edit back, 4 * day + 12 * hour)
  expect back == visit
}

test "after a reload, the stallholder takes a tray back three days after it was changed" {
  set_time_limit(120s)
  var visit = Session.empty()
  visit.has_help = true
  visit.set_cover(71, :cloth)
  laid = copy visit.market.time
  play_until(edit visit, laid + day)
  var back = reloaded(visit)
  play_until(edit back, laid + 3 * day - 1)
  expect back.market.stall.covers[71] == :cloth and back.market.stall.trays[71] is none

  while back.market.stall.covers[71] == :cloth and back.market.time < laid + 4 * day {
    back.pass(0.1)
  }

  while visit.market.stall.covers[71] == :cloth { visit.pass(0.1) }
  expect back.market.time < laid + 3 * day + hour and back == visit
}

type Tenths = Int where 0 <= it <= 60

type Move =
  | lay(Tray, Kind)
  | cover(Tray, Cover)
  | exchange(Tray, Tray)
  | throw_out(Tray)
  | help(Bool)
  | take_order
  | ribbon(Tray, Bool)
  | wait(Tenths)

fn make(move: Move, edit visit: Session) {
  match move {
    :lay(tray, kind) => visit.lay(tray, kind)
    :cover(tray, cover) => visit.set_cover(tray, cover)
    :exchange(one, other) => visit.exchange(one, other)
    :throw_out(tray) => visit.throw_out(tray)
    :help(has_help) => visit.has_help = has_help
    :take_order => visit.take_order()
    :ribbon(tray, has_ribbon) => _ = visit.set_ribbon(tray, has_ribbon)
    :wait(tenths) => visit.pass(F64(tenths) / 10)
  }
}

test "whatever the player does, a stall that's reloaded after every move is like one that never is" (
  starts_empty: Bool,
  moves: [Move; 8],
) {
  set_time_limit(120s)
  var visit = if starts_empty { Session.empty() } else { Session() }
  var back = copy visit
  for move in moves {
    make(move, edit visit)
    make(move, edit back)
    back = reloaded(back)
    expect back == visit
  }
}

test "a stall that's left to itself can be reloaded at every tick of two weeks" {
  set_time_limit(120s)
  var visit = if each(false, true) { Session.empty() } else { Session() }
  visit.has_help = each(false, true)
  while visit.market.date() < 14 {
    play_until(edit visit, visit.market.time + 1)
    expect reloaded(visit) == visit
  }
}

// ## The cook

// The opening stall with no help, order 1 taken, and these trays ribboned.
pub fn visit_with_ribbons(trays: [Tray]) -> Session {
  var visit = Session()
  visit.has_help = false
  visit.take_order()
  for tray in trays { expect visit.set_ribbon(tray, true) is none }
  visit
}

// The same with two bananas that will fill it, at a later time.
pub fn first_order_at(time: Size) -> Session {
  var visit = visit_with_ribbons([at(2, 10), at(5, 10)])
  play_until(edit visit, time)
  visit
}

// Noon on the fourth Wednesday, with four rosettes and two misses. Order 5 has just been taken, and
// two green fruits of each kind are ribboned in one bag, at ages that will fill it.
pub fn last_order_taken() -> Session {
  var visit = Session.empty()
  play_until(edit visit, 23 * day + 12 * hour)
  for tray in 0..8 {
    visit.lay(tray, Kind.all[tray % 4])
    visit.set_cover(tray, :bag)
  }

  record = `{"rosettes":4,"misses":2,"last_call":{"special":"fifth","time":3378,"found":[]}}`
  var text = with_value(text_of(visit), "market.cook", record)
  for tray in 0..8 {
    text = with_value(text, "market.stall.trays.{tray}.age", "{[380, 600, 380, 0][tray % 4]}")
  }

  visit = session_in(text) else panic("it's a possible stall")
  visit.take_order()
  for tray in 0..8 { expect visit.set_ribbon(tray, true) is none }
  visit
}

pub const fourth_friday_at_11 = 25 * day + 11 * hour

test "an order ends the same if it's reloaded on Tuesday, and again just after the cook has paid" {
  var back = reloaded(first_order_at(day + 9 * hour))
  play_until(edit back, wednesday_at_11)
  back = reloaded(back)
  play_until(edit back, wednesday_at_11 + 2 * hour)
  expect back.market.coins == 189 and back.market.cook.rosettes == 1
  expect back.market == first_order_at(wednesday_at_11 + 2 * hour).market
}

test "a stall whose orders are taken as soon as they're offered can be reloaded at every tick" {
  set_time_limit(120s)
  var visit = first_order_at(0)
  visit.has_help = each(false, true)
  while visit.market.date() < 10 {
    play_until(edit visit, visit.market.time + 1)
    expect reloaded(visit) == visit
    visit.take_order()
    for tray in 0..72 {
      if not visit.market.stall.has_ribbon(tray) { _ = visit.set_ribbon(tray, true) }
    }

    expect reloaded(visit) == visit
  }

  expect visit.market.cook.rosettes >= 1 and visit.market.cook.misses >= 1
}

test "the fifth order pays 100, and then nothing more can be taken" {
  set_time_limit(120s)
  var visit = last_order_taken()
  play_until(edit visit, fourth_friday_at_11 - 1)
  coins = copy visit.market.coins
  play_until(edit visit, fourth_friday_at_11)
  visit.take_order()
  record = reloaded(visit).market.cook
  expect visit.market.coins == coins + 100 and visit.market.stall.trays.all(held => held is none)
  expect record.rosettes == 5 and record.misses == 2 and record.due is none
}

// What the program kept at Tuesday 13:30 of an untouched first visit, before there was a cook.
pub const before_the_cook: Str = embed "kept_before_the_cook.json"

test "a stall from before the cook is the one that an untouched visit gives today" {
  set_time_limit(120s)
  var back = session_in(before_the_cook) else panic("it has been refused")
  var visit = visit_at(day + 13 * hour + 3)
  back.renew_forecast()
  expect back == visit
}

// ## Stalls that are refused

// Tuesday 13:30. Tray 0 has fruit 70, which is 151 ticks old, and 20 of gas. The monkey has
// fruit 42.
pub fn kept_in_mid_raid() -> Text { text_of(visit_at(day + 13 * hour + 3)) }

// The text with other JSON at a path such as "market.stall.trays.0".
pub fn with_value(text: Str, path: Str, value: Str) -> Text {
  var tree = json.parse(text).tree()
  expect tree.put_at(path.split('.').list(), json.parse(value).tree())
  tree.json()
}

test "a text that's cut off anywhere is refused, and so is one that's no stall" {
  mid_raid = kept_in_mid_raid()
  expect session_in(mid_raid) is not none
  for size in 0..mid_raid.size by 7 { expect session_in(mid_raid[..size]) is none }
  for text in ["null", "[]", "\{}", "a stall"] { expect session_in(text) is none }

  // A fruit whose age was passed over would come back green.
  expect session_in(mid_raid.replace(`"age":151`, `"agf":151`)) is none
}

// Each has a path, a value that's possible there, and one that isn't.
pub const edits: List<(Text, Text, Text)> = [
  ("market.stall.air.gas.0", "20", "21"),
  ("market.stall.air.gas.0", "20", "19"),
  ("market.stall.air.released", "554937", "554938"),
  ("market.stall.air.blown_away", "532181", "532180"),
  ("market.stall.covers.0", `"bag"`, `"gap"`),
  ("market.stall.covers.0", `"cloth"`, `"lid"`),
  ("market.stall.trays.0.id", "0", "76"),
  ("market.stall.trays.0.id", "0", "90"),
  ("market.stall.trays.0.id", "0", "42"),
  ("market.stall.trays.0.id", "0", "33"),
  ("market.stall.trays.0.age", "152", "-1"),
  ("market.stall.trays.0.age", "{largest_count}", "{largest_count + 1}"),
  ("market.stall.trays.0.exposure", "211400", "211401"),
  ("market.stall.next_id", "{largest_count}", "{largest_count + 1}"),
  ("market.monkey.spot", "97", "98"),
  ("market.monkey.thefts", "4", "5"),
  ("market.monkey.raids_given_up", "1", "2"),
  ("market.monkey.errand.fleeing.id", "0", "90"),
  ("market.monkey.errand", `{"prowling":{"tray":71}}`, `{"prowling":{"tray":72}}`),
  (
    "market.monkey.errand",
    `{"prowling":{"tray":0,"doubts":6}}`,
    `{"prowling":{"tray":0,"doubts":7}}`,
  ),
  (
    "market.monkey.errand",
    `{"eating":[{"id":0,"kind":"pear"},18]}`,
    `{"eating":[{"id":0,"kind":"pear"},19]}`,
  ),
  (
    "market.monkey.errand",
    `{"eating":[{"id":0,"kind":"pear"},0]}`,
    `{"eating":[{"id":70,"kind":"pear"},0]}`,
  ),
  ("market.customers.0.wanted", "3", "4"),
  ("market.customers.0.turn", "186", "187"),
  ("market.customers.0.basket.0.kind", `"pear"`, `"apple"`),
  ("market.customers.0.basket.0.exposure", "169124", "0"),
  ("market.time", "287", "288"),
  ("market.time", "216", "215"),
  ("market.coins", "0", "-1"),
  ("market.coins", "{largest_count}", "{largest_count + 1}"),
  ("market.streak", "2", "3"),
  ("forecast.mornings.1.date", "3", "2"),
  ("forecast.mornings.0.orders.0.filled", "0", "-1"),
  ("forecast.mornings.0.orders.0.filled", "3", "4"),
  ("forecast.mornings.0.orders.0.wanted", "3", "4"),
  ("forecast.mornings.0.orders.0.kind", `"banana"`, `"pear"`),
  ("forecast.ripe_dates.0", "[0,5]", "[90,5]"),
  ("forecast.ripe_dates.0", "[24,5]", "[24,6]"),
  ("part_of_tick", "0.99", "1"),
  ("part_of_tick", "0", "-0.5"),
  ("part_of_tick", "0", `"NaN"`),
  ("stallholder.column", "11", "12"),
  ("stallholder.hands_off_until.5", "657", "658"),
]

test "an impossible stall is refused, though a possible one that's nearly the same is not" {
  set_time_limit(120s)
  (mid_raid, (path, possible, impossible)) = (kept_in_mid_raid(), each(edits))
  expect session_in(with_value(mid_raid, path, possible)) is not none
  expect session_in(with_value(mid_raid, path, impossible)) is none
}

// Each has a time in the first order, a path, a value that's possible there, and one that isn't.
// He's due at 354. Tray 21 has a ribbon, 59 a green banana, and 35 a green pear.
const cook_edits: List<(Size, Text, Text, Text)> = [
  (36, "market.stall.trays.59.has_ribbon", "false", "true"),
  (36, "market.stall.trays.35.has_ribbon", "false", "true"),
  (36, "market.stall.trays.21.age", "450", "900"),
  (36, "market.cook.due", "354", "null"),
  (36, "market.cook.due", "354", "355"),
  (36, "market.cook.due", "354", "210"),
  (36, "market.cook.due", "354", "498"),
  (36, "market.cook.rosettes", "0", "3"),
  (36, "market.cook.misses", "0", "1"),
  (353, "market.time", "353", "354"),
  (353, "market.customers.2.basket.0.has_ribbon", "false", "true"),
  (354, "market.stall.trays.59.has_ribbon", "false", "true"),
  (354, "market.cook.due", "642", "498"),
  (354, "market.cook.rosettes", "1", "0"),
  (354, "market.cook.rosettes", "1", "2"),
  (354, "market.cook.rosettes", "1", "6"),
  (354, "market.cook.misses", "0", "1"),
  (354, "market.cook.misses", "0", "-1"),
  (354, "market.cook.misses", "0", "{1 << 56}"),
  (354, "market.cook.last_call.time", "354", "498"),
  (354, "market.cook.last_call.time", "354", "353"),
  (354, "market.cook.last_call.time", "354", "210"),
  (354, "market.cook.last_call.special", `"first"`, `"second"`),
  (354, "market.cook.last_call.found.0.kind", `"banana"`, `"pear"`),
  (354, "market.cook.last_call.found.0.id", "0", "69"),
  (354, "market.cook.last_call.found.0.has_ribbon", "true", "false"),
]

test "impossible orders, ribbons, rosettes and misses are refused" {
  set_time_limit(120s)
  (time, path, possible, impossible) = each(cook_edits)
  text = text_of(first_order_at(time))
  expect session_in(with_value(text, path, possible)) is not none
  expect session_in(with_value(text, path, impossible)) is none
}

test "there's no sixth order to have taken" {
  set_time_limit(120s)
  var visit = last_order_taken()
  play_until(edit visit, fourth_friday_at_11)
  text = with_value(text_of(visit), "market.cook.due", "{fourth_friday_at_11 + 2 * day}")
  expect session_in(text) is none
}

test "a stall with a list that's too short is refused" {
  path = each(
    "market.stall.trays",
    "market.stall.covers",
    "market.stall.air.gas",
    "market.customers",
    "forecast.mornings",
    "forecast.mornings.0.orders",
    "stallholder.hands_off_until",
  )
  expect session_in(with_value(text_of(Session()), path, "[]")) is none
}

test "a customer can't have been served before their turn" {
  dawn = text_of(Session())
  apple = `[{"id":0,"kind":"apple","age":768,"exposure":89954}]`
  sold =
    with_value(with_value(dawn, "market.stall.trays.0", "null"), "market.customers.0.basket", apple)
  expect session_in(with_value(sold, "market.time", "42")) is not none
  expect session_in(with_value(sold, "market.time", "41")) is none
}

// An opening stall with these counts raised to `count`, and all the gas in its first tray.
pub fn stall_with_counts(count: Int) -> Text {
  var text = text_of(Session())
  for path in ["coins", "stall.next_id", "stall.trays.0.age", "stall.trays.0.exposure"] {
    text = with_value(text, "market.{path}", "{count}")
  }

  gas = json.encode([count] + List.filled(71, 0))
  with_value(
    text,
    "market.stall.air",
    `{"released":` + "{count}" + `,"blown_away":0,"gas":` + gas + "}",
  )
}

test "a stall whose counts are the largest allowed plays on, and one that could overflow is refused" {
  var visit = session_in(stall_with_counts(largest_count)) else panic("it's in range")
  visit.take_order()
  expect visit.set_ribbon(at(2, 10), true) is none
  play_until(edit visit, wednesday_at_11)
  expect visit.market.coins > largest_count and visit.market.cook.misses == 1

  expect session_in(stall_with_counts(1 << 56)) is none
  expect session_in(with_value(text_of(Session()), "market.time", "{1 << 56}")) is none
}

test "whichever digit is changed, the stall is refused, or else plays on and can be kept again" {
  set_time_limit(120s)
  text = if each(false, true) { text_of(first_order_at(day)) } else { kept_in_mid_raid() }
  var played = 0
  for place, byte in text.bytes {
    digit = byte.to_digit(10) else continue
    var visit = session_in("{text[..place]}{(digit + 1) % 10}{text[place + 1..]}") else continue
    play_until(edit visit, visit.market.time + 1)
    expect reloaded(visit) == visit
    played += 1
  }

  expect played > 0
}
