// A session as the text that the browser keeps. That text may have been damaged or edited since.
import json
import ./rules/customers { Customer, customers_on }
import ./rules/fruit { largest_dose }
import ./rules/market { Market }
import ./session { Session }

// No count gets this far in a lifetime of play, and from here none overflows in another.
const largest_count = 1 << 50

pub fn text_of(visit: Session) -> Text {
  claim json.spells(result, visit)

  json.encode(visit)
}

// The reader tests the claims and the ranges of Session and of every type in it, so it refuses gas
// that doesn't add up, or a fruit on a gap. `is_possible` tests what the types don't say.
pub fn session_in(text: Str) -> Session? {
  claim if result is some(back) { is_possible(back) }

  // What comes back is the very session that was kept, so it goes on just as that would have.
  claim every visit: Session {
    if json.spells(text, visit) and is_possible(visit) {
      result is some(back) and identical(back, visit)
    }
  }

  visit = try decoded(text)
  if is_possible(visit) { visit } else { none }
}

fn decoded(text: Str) -> Session? {
  claim every visit: Session {
    if json.spells(text, visit) { result is some(back) and identical(back, visit) }
  }

  proof maps_go_by_entries()
  json.decode_saved<Session>(text) catch _ { return none }
}

fn is_possible(visit: Session) -> Bool {
  0.0 <= visit.part_of_tick < 1.0
    and has_possible_counts(visit.market)
    and has_possible_fruit(visit.market)
    and has_todays_customers(visit.market)
    and visit.forecast.suits(visit.market)
}

// A day has one morning and two raids.
fn has_possible_counts(market: Market) -> Bool {
  days = market.date() + 1
  [market.time, market.coins, market.stall.next_id, market.stall.air.released].all(
    count => count <= largest_count
  )
    and market.streak <= days
    and market.monkey.thefts <= 2 * days
}

// Each piece is in just one place, and has had at most one dose of gas for each tick of its age.
fn has_possible_fruit(market: Market) -> Bool {
  var pieces = market.stall.trays.filter_map(held => held)
  for customer in market.customers { pieces.extend(customer.basket) }
  if market.monkey.errand is :fleeing(loot) | :eating(loot, _) { pieces.push(loot) }
  Set.of(pieces.map(fruit => fruit.id)).size == pieces.size
    and pieces.all(
      fruit => fruit.id < market.stall.next_id
        and fruit.age <= largest_count
        and fruit.exposure <= min(fruit.age * largest_dose, largest_count)
    )
}

fn has_todays_customers(market: Market) -> Bool {
  market.customers.map(customer => Customer { ..customer, basket: [] })
      == customers_on(market.date())
    and market.customers.all(customer => customer.turn <= market.time or customer.basket.is_empty())
}
