// The customers in the picture. They have no state, since the time alone says where each one is.
import shading { mix, saturate, sin, smoothstep, vec2 }
import ../rules/customers { Customer }
import ../rules/market { Market }
import ./bubble { Bubble }
import ./person { Outfit, Person }
import ./produce { Place }

// Each one stands at the counter from this many ticks before their turn until this many after it.
const early: F32 = 6
const lingering: F32 = 3.5

// At a speed near 1, two customers would walk in the very same place.
const distance_per_tick: F32 = 0.75

pub data Crowd {
  people: List<Person> = [],
  bubbles: List<Bubble> = [],
  purchases: List<Place> = [],
}

pub fn Crowd.new(market: Market, part_of_tick: F32) -> Crowd {
  var crowd = Crowd {}
  for place, customer in market.customers {
    since_turn = F32(market.time - customer.turn) + part_of_tick
    person = figure_of(customer, place, Outfit(market.date() * 7 + place), since_turn)
    crowd.people.push(person)
    crowd.purchases.extend(in_basket(customer, person))
    if -early < since_turn < lingering {
      crowd.bubbles.push(bubble_for(customer, person, since_turn))
    }
  }

  crowd
}

// They come from the right, stop at one of four places, and go on to the left.
fn figure_of(customer: Customer, place: Int, outfit: Outfit, since_turn: F32) -> Person {
  walked = (min(since_turn + early, 0) + max(since_turn - lingering, 0)) * distance_per_tick
  walking = saturate(walked.abs() * 2)
  served = smoothstep(0, 0.6, since_turn)
  is_pleased = customer.basket.size == customer.wanted
  Person {
    at: vec2(0.8 + F32(place % 4) * 2.9 - walked, 8.3 + walking * 0.12),
    outfit,
    stride: sin(walked * 4.5) * walking,
    gaze: mix(0.5, -1, walking),
    smile: mix(0.3, if is_pleased { 1 } else { -1 }, served),
    wave: smoothstep(1.2, 0.4, (since_turn + 0.4).abs()),
  }
}

fn in_basket(customer: Customer, person: Person) -> List<Place> {
  middle = F32(customer.basket.size - 1) / 2
  List.filled_by(customer.basket.size, k => Place {
    fruit: customer.basket[k],
    at: person.basket() + vec2((F32(k) - middle) * 0.23, -0.08),
    size: 0.52,
  })
}

fn bubble_for(customer: Customer, person: Person, since_turn: F32) -> Bubble {
  Bubble {
    at: person.at + vec2(0.42, -1.42),
    kind: customer.kind,
    count: F32(customer.wanted - customer.basket.size),
    is_refused: since_turn >= 0,
    size: 0.01 + smoothstep(0, 0.4, min(since_turn + early, lingering - since_turn)),
  }
}
