// The customers and the cook in the picture. They have no state, since the time alone says where
// each one is.
import shading { mix, saturate, sin, smoothstep, vec2 }
import ../rules/calendar
import ../rules/customers { Customer }
import ../rules/fruit { Fruit }
import ../rules/market { Market }
import ./bubble { Bubble }
import ./person { Outfit, Person, cooks_whites }
import ./produce { Place }

// Each one stands at the counter from this many ticks before their turn until this many after it.
const early: F32 = 6
const lingering: F32 = 3.5

// At a speed near 1, two customers would walk in the very same place.
const distance_per_tick: F32 = 0.75

pub data Crowd {
  people: List<Person> = [],
  bubbles: List<Bubble> = [],
  purchases: List<Place> = [],
}

pub fn Crowd.new(market: Market, part_of_tick: F32) -> Crowd {
  var crowd = Crowd {}
  for place, customer in market.customers {
    since_turn = F32(market.time - customer.turn) + part_of_tick
    is_pleased = customer.basket.size == customer.wanted
    person = figure_of(place % 4, Outfit(market.date() * 7 + place), since_turn, is_pleased)
    crowd.people.push(person)
    crowd.purchases.extend(in_basket(customer.basket, person))
    if -early < since_turn < lingering {
      crowd.bubbles.push(bubble_for(customer, person, since_turn))
    }
  }

  // The cook may still be leaving when his next special is taken.
  if market.cook.last_call is some(call) {
    crowd.add_cook(market, part_of_tick, call.time, if call.is_filled() { call.found } else { [] })
  }

  if market.cook.due is some(due) { crowd.add_cook(market, part_of_tick, due, []) }
  crowd
}

fn Crowd.add_cook(edit self, market: Market, part_of_tick: F32, turn: Size, basket: [Fruit]) {
  if calendar.date_of(turn) != market.date() { return }
  since_turn = F32(market.time - turn) + part_of_tick
  person = figure_of(4, cooks_whites, since_turn, not basket.is_empty())
  @people.push(person)
  @purchases.extend(in_basket(basket, person))
}

// They come from the right, stop at one of five places, of which the last is the cook's, and go on
// to the left.
fn figure_of(place: Int, outfit: Outfit, since_turn: F32, is_pleased: Bool) -> Person {
  walked = (min(since_turn + early, 0) + max(since_turn - lingering, 0)) * distance_per_tick
  walking = saturate(walked.abs() * 2)
  served = smoothstep(0, 0.6, since_turn)
  Person {
    at: vec2(0.8 + F32(place) * 2.9 - walked, 8.3 + walking * 0.12),
    outfit,
    stride: sin(walked * 4.5) * walking,
    gaze: mix(0.5, -1, walking),
    smile: mix(0.3, if is_pleased { 1 } else { -1 }, served),
    wave: smoothstep(1.2, 0.4, (since_turn + 0.4).abs()),
  }
}

fn in_basket(basket: [Fruit], person: Person) -> List<Place> {
  middle = F32(basket.size - 1) / 2
  spacing = min(0.23, 0.8 / F32(basket.size))
  List.filled_by(basket.size, k => Place {
    fruit: basket[k],
    at: person.basket() + vec2((F32(k) - middle) * spacing, -0.08),
    size: 0.52,
  })
}

fn bubble_for(customer: Customer, person: Person, since_turn: F32) -> Bubble {
  Bubble {
    at: person.at + vec2(0.42, -1.42),
    kind: customer.kind,
    count: F32(customer.wanted - customer.basket.size),
    is_refused: since_turn >= 0,
    size: 0.01 + smoothstep(0, 0.4, min(since_turn + early, lingering - since_turn)),
  }
}
