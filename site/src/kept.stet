// A session as the text that the browser keeps. That text may have been damaged or edited since.
import json
import ./rules/calendar
import ./rules/cook { Call, Cook, Special, calling_time }
import ./rules/customers { Customer, customers_on }
import ./rules/fruit { Fruit, Kind, largest_dose }
import ./rules/market { Market }
import ./session { Session }

// No count gets this far in a lifetime of play, and from here none overflows in another.
const largest_count = 1 << 50

pub fn text_of(visit: Session) -> Text {
  claim json.spells(result, visit)

  json.encode(visit)
}

// The reader tests the claims and the ranges of Session and of every type in it, so it refuses gas
// that doesn't add up, or a fruit on a gap. `is_possible` tests what the types don't say.
pub fn session_in(text: Str) -> Session? {
  claim if result is some(back) { is_possible(back) }

  // What comes back is the very session that was kept, so it goes on just as that would have.
  claim every visit: Session {
    if json.spells(text, visit) and is_possible(visit) {
      result is some(back) and identical(back, visit)
    }
  }

  visit = try decoded(text)
  if is_possible(visit) { visit } else { none }
}

fn decoded(text: Str) -> Session? {
  claim every visit: Session {
    if json.spells(text, visit) { result is some(back) and identical(back, visit) }
  }

  proof maps_go_by_entries()
  json.decode_saved<Session>(text) catch _ { return none }
}

fn is_possible(visit: Session) -> Bool {
  0.0 <= visit.part_of_tick < 1.0
    and has_possible_counts(visit.market)
    and has_possible_cook(visit.market)
    and has_possible_fruit(visit.market)
    and has_possible_ribbons(visit.market)
    and has_todays_customers(visit.market)
    and visit.forecast.suits(visit.market)
}

// A day has one morning and two raids.
fn has_possible_counts(market: Market) -> Bool {
  days = market.date() + 1
  [market.time, market.coins, market.stall.next_id, market.stall.air.released].all(
    count => count <= largest_count
  )
    and market.streak <= days
    and market.monkey.thefts + market.monkey.raids_given_up <= 2 * days
    and market.cook.misses <= days
    and not market.has_topped_up_since(market.time)
}

// A taken special isn't overdue. It was taken by today, and no sooner than the day of his last
// call.
fn has_possible_cook(market: Market) -> Bool {
  record = market.cook
  is_past_possible = match record.last_call {
    some(call) => call.time <= market.time and could_end_with(record, call)
    none => record.rosettes == 0 and record.misses == 0
  }

  (some(due), some(taken)) = (record.due, date_taken(record)) else return is_past_possible
  is_past_possible
    and market.time < due
    and calendar.time_of_day(due) == calling_time
    and calendar.date_of(record.last_call?.time else 0) <= taken <= market.date()
}

fn date_taken(record: Cook) -> Int? {
  Int(calendar.date_of(try record.due)) - (try record.special()).days
}

// Each rosette took its special's days, and each miss at least two.
fn could_end_with(record: Cook, call: Call) -> Bool {
  least_days = Special.all[..record.rosettes].sum(special => Int(special.days)) + 2 * record.misses
  calendar.time_of_day(call.time) == calling_time
    and calendar.date_of(call.time) >= least_days
    and Int(call.special) + Int(call.is_filled()) == record.rosettes
    and (call.is_filled() or record.misses > 0)
    and call.found.all(fruit => fruit.has_ribbon)
    and Kind.all.all(kind => call.count_of(kind) <= call.special.wants(kind))
}

// Each ribboned fruit was green on the day that the special was taken.
fn has_possible_ribbons(market: Market) -> Bool {
  taken = date_taken(market.cook) else return true
  ticks = market.time - taken * calendar.day
  market.stall.ribboned().all(
    fruit => Fruit {
      ..fruit,
      age: max(fruit.age - ticks, 0),
      exposure: max(fruit.exposure - ticks * largest_dose, 0),
    }.stage() == :green
  )
}

// Each piece is in just one place, and has had at most one dose of gas for each tick of its age.
fn has_possible_fruit(market: Market) -> Bool {
  var pieces = market.stall.trays.filter_map(held => held)
  for customer in market.customers { pieces.extend(customer.basket) }
  if market.monkey.errand is :fleeing(loot) | :eating(loot, _) { pieces.push(loot) }
  if market.cook.last_call is some(call) and call.is_filled() { pieces.extend(call.found) }
  Set.of(pieces.map(fruit => fruit.id)).size == pieces.size
    and pieces.all(
      fruit => fruit.id < market.stall.next_id
        and fruit.age <= largest_count
        and fruit.exposure <= min(fruit.age * largest_dose, largest_count)
    )
}

fn has_todays_customers(market: Market) -> Bool {
  market.customers.map(customer => Customer { ..customer, basket: [] })
      == customers_on(market.date())
    and market.customers.all(customer => customer.turn <= market.time or customer.basket.is_empty())
}
