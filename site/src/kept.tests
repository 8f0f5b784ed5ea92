import ./rules/calendar { day, hour }
import ./rules/drift { Cover }
import ./rules/fruit { Kind }
import ./rules/grid { Tray }
import ./testing/kept_texts {
  before_the_cook, edits, kept_in_mid_raid, stall_with_counts, with_ribbons, with_value,
}
import ./testing/markets { at, wednesday_at_11 }
import ./testing/visits {
  first_special_at, fourth_friday_at_11, last_special_taken, play_until, visit_at,
}

fn reloaded(visit: Session) -> Session {
  session_in(text_of(visit)) else panic("a stall that was played has been refused")
}

test "a stall that's reloaded in mid-raid is the same on Friday as one that never was" {
  set_time_limit(120s)
  var visit = visit_at(day + 13 * hour + 3)
  var back = reloaded(visit)
  expect back.market.monkey.errand is :fleeing(loot) and loot.kind == :banana
  (market, air) = (back.market, back.market.stall.air)
  expect (market.coins, market.streak, market.monkey.thefts) == (120, 2, 3)
  expect (air.released, air.in_stall(), air.blown_away) == (554_937, 22_756, 532_181)

  play_until(edit visit, 4 * day + 12 * hour)
  play_until(edit back, 4 * day + 12 * hour)
  expect back == visit
}

test "after a reload, the stallholder takes a tray back three days after it was changed" {
  set_time_limit(120s)
  var visit = Session.empty()
  visit.has_help = true
  visit.set_cover(71, :cloth)
  laid = copy visit.market.time
  play_until(edit visit, laid + day)
  var back = reloaded(visit)
  play_until(edit back, laid + 3 * day - 1)
  expect back.market.stall.covers[71] == :cloth and back.market.stall.trays[71] is none

  while back.market.stall.covers[71] == :cloth and back.market.time < laid + 4 * day {
    back.pass(0.1)
  }

  while visit.market.stall.covers[71] == :cloth { visit.pass(0.1) }
  expect back.market.time < laid + 3 * day + hour and back == visit
}

type Tenths = Int where 0 <= it <= 60

type Move =
  | lay(Tray, Kind)
  | cover(Tray, Cover)
  | exchange(Tray, Tray)
  | throw_out(Tray)
  | help(Bool)
  | take_special
  | ribbon(Tray, Bool)
  | wait(Tenths)

fn make(move: Move, edit visit: Session) {
  match move {
    :lay(tray, kind) => visit.lay(tray, kind)
    :cover(tray, cover) => visit.set_cover(tray, cover)
    :exchange(one, other) => visit.exchange(one, other)
    :throw_out(tray) => visit.throw_out(tray)
    :help(has_help) => visit.has_help = has_help
    :take_special => visit.take_special()
    :ribbon(tray, has_ribbon) => _ = visit.set_ribbon(tray, has_ribbon)
    :wait(tenths) => visit.pass(F64(tenths) / 10)
  }
}

test "whatever the player does, a stall that's reloaded after every move is like one that never is" (
  starts_empty: Bool,
  moves: [Move; 8],
) {
  set_time_limit(120s)
  var visit = if starts_empty { Session.empty() } else { Session() }
  var back = copy visit
  for move in moves {
    make(move, edit visit)
    make(move, edit back)
    back = reloaded(back)
    expect back == visit
  }
}

test "a stall that's left to itself can be reloaded at every tick of two weeks" {
  set_time_limit(120s)
  var visit = if each(false, true) { Session.empty() } else { Session() }
  visit.has_help = each(false, true)
  while visit.market.date() < 14 {
    play_until(edit visit, visit.market.time + 1)
    expect reloaded(visit) == visit
  }
}

// ## The cook

test "an order ends the same if it's reloaded on Tuesday, and again just after the cook has paid" {
  var back = reloaded(first_special_at(day + 9 * hour))
  play_until(edit back, wednesday_at_11)
  back = reloaded(back)
  play_until(edit back, wednesday_at_11 + 2 * hour)
  expect back.market.coins == 189 and back.market.cook.rosettes == 1
  expect back.market == first_special_at(wednesday_at_11 + 2 * hour).market
}

test "a stall whose orders are taken as soon as they're offered can be reloaded at every tick" {
  set_time_limit(120s)
  var visit = first_special_at(0)
  visit.has_help = each(false, true)
  while visit.market.date() < 10 {
    play_until(edit visit, visit.market.time + 1)
    expect reloaded(visit) == visit
    visit.take_special()
    for tray in 0..72 {
      if not visit.market.stall.has_ribbon(tray) { _ = visit.set_ribbon(tray, true) }
    }

    expect reloaded(visit) == visit
  }

  expect visit.market.cook.rosettes >= 1 and visit.market.cook.misses >= 1
}

test "the fifth order pays 100, and then nothing more can be taken" {
  set_time_limit(120s)
  var visit = last_special_taken()
  play_until(edit visit, fourth_friday_at_11 - 1)
  coins = copy visit.market.coins
  play_until(edit visit, fourth_friday_at_11)
  visit.take_special()
  record = reloaded(visit).market.cook
  expect visit.market.coins == coins + 100 and visit.market.stall.trays.all(held => held is none)
  expect record.rosettes == 5 and record.misses == 2 and record.due is none
}

test "a stall from before the cook is the one that an untouched visit gives today" {
  set_time_limit(120s)
  var back = session_in(before_the_cook) else panic("it has been refused")
  var visit = visit_at(day + 13 * hour + 3)
  back.renew_forecast()
  expect back == visit
}

test "a stall from an earlier release is the one that the same moves give today, and is kept alike" {
  back = session_in(with_ribbons) else panic("it has been refused")
  expect back.market == first_special_at(day + 9 * hour).market and text_of(back) == with_ribbons
}

// ## Stalls that are refused

test "a text that's cut off anywhere is refused, and so is one that's no stall" {
  mid_raid = kept_in_mid_raid()
  expect session_in(mid_raid) is not none
  for size in 0..mid_raid.size by 7 { expect session_in(mid_raid[..size]) is none }
  for text in ["null", "[]", "\{}", "a stall"] { expect session_in(text) is none }

  // A fruit whose age was passed over would come back green.
  expect session_in(mid_raid.replace(`"age":151`, `"agf":151`)) is none
}

test "an impossible stall is refused, though a possible one that's nearly the same is not" {
  set_time_limit(120s)
  (mid_raid, (path, possible, impossible)) = (kept_in_mid_raid(), each(edits))
  expect session_in(with_value(mid_raid, path, possible)) is not none
  expect session_in(with_value(mid_raid, path, impossible)) is none
}

// Each has a time in the first order, a path, a value that's possible there, and one that isn't.
// He's due at 354. Tray 21 has a ribbon, 59 a green banana, and 35 a green pear.
const cook_edits: List<(Size, Text, Text, Text)> = [
  (36, "market.stall.trays.59.has_ribbon", "false", "true"),
  (36, "market.stall.trays.35.has_ribbon", "false", "true"),
  (36, "market.stall.trays.21.age", "450", "900"),
  (36, "market.cook.due", "354", "null"),
  (36, "market.cook.due", "354", "355"),
  (36, "market.cook.due", "354", "210"),
  (36, "market.cook.due", "354", "498"),
  (36, "market.cook.rosettes", "0", "3"),
  (36, "market.cook.misses", "0", "1"),
  (353, "market.time", "353", "354"),
  (353, "market.customers.2.basket.0.has_ribbon", "false", "true"),
  (354, "market.stall.trays.59.has_ribbon", "false", "true"),
  (354, "market.cook.due", "642", "498"),
  (354, "market.cook.rosettes", "1", "0"),
  (354, "market.cook.rosettes", "1", "2"),
  (354, "market.cook.rosettes", "1", "6"),
  (354, "market.cook.misses", "0", "1"),
  (354, "market.cook.misses", "0", "-1"),
  (354, "market.cook.misses", "0", "{1 << 56}"),
  (354, "market.cook.last_call.time", "354", "498"),
  (354, "market.cook.last_call.time", "354", "353"),
  (354, "market.cook.last_call.time", "354", "210"),
  (354, "market.cook.last_call.special", `"first"`, `"second"`),
  (354, "market.cook.last_call.found.0.kind", `"banana"`, `"pear"`),
  (354, "market.cook.last_call.found.0.id", "0", "69"),
  (354, "market.cook.last_call.found.0.has_ribbon", "true", "false"),
]

test "impossible orders, ribbons, rosettes and misses are refused" {
  set_time_limit(120s)
  (time, path, possible, impossible) = each(cook_edits)
  text = text_of(first_special_at(time))
  expect session_in(with_value(text, path, possible)) is not none
  expect session_in(with_value(text, path, impossible)) is none
}

test "there's no sixth order to have taken" {
  set_time_limit(120s)
  var visit = last_special_taken()
  play_until(edit visit, fourth_friday_at_11)
  text = with_value(text_of(visit), "market.cook.due", "{fourth_friday_at_11 + 2 * day}")
  expect session_in(text) is none
}

test "the grower's top-up is kept, and one that's still to come is refused" {
  text = with_value(text_of(Session.empty()), "market.coins", "7")
  var visit = session_in(text) else panic("it's a possible stall")
  play_until(edit visit, day)
  expect reloaded(visit).market.last_top_up == day
  expect session_in(with_value(text_of(visit), "market.last_top_up", "{2 * day}")) is none
}

test "a stall with a list that's too short is refused" {
  path = each(
    "market.stall.trays",
    "market.stall.covers",
    "market.stall.air.gas",
    "market.customers",
    "forecast.mornings",
    "forecast.mornings.0.orders",
    "stallholder.hands_off_until",
  )
  expect session_in(with_value(text_of(Session()), path, "[]")) is none
}

test "a customer can't have been served before their turn" {
  dawn = text_of(Session())
  apple = `[{"id":0,"kind":"apple","age":768,"exposure":89954}]`
  sold =
    with_value(with_value(dawn, "market.stall.trays.0", "null"), "market.customers.0.basket", apple)
  expect session_in(with_value(sold, "market.time", "42")) is not none
  expect session_in(with_value(sold, "market.time", "41")) is none
}

test "a stall whose counts are the largest allowed plays on, and one that could overflow is refused" {
  var visit = session_in(stall_with_counts(largest_count)) else panic("it's in range")
  visit.take_special()
  expect visit.set_ribbon(at(2, 10), true) is none
  play_until(edit visit, wednesday_at_11)
  expect visit.market.coins > largest_count and visit.market.cook.misses == 1

  expect session_in(stall_with_counts(1 << 56)) is none
  expect session_in(with_value(text_of(Session()), "market.time", "{1 << 56}")) is none
}

test "whichever digit is changed, the stall is refused, or else plays on and can be kept again" {
  set_time_limit(120s)
  text = if each(false, true) { text_of(first_special_at(day)) } else { kept_in_mid_raid() }
  var played = 0
  for place, byte in text.bytes {
    digit = byte.to_digit(10) else continue
    var visit = session_in("{text[..place]}{(digit + 1) % 10}{text[place + 1..]}") else continue
    play_until(edit visit, visit.market.time + 1)
    expect reloaded(visit) == visit
    played += 1
  }

  expect played > 0
}
