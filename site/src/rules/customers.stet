// The people who come each morning, and what they'll take.
import random
import ./calendar { hour }
import ./fruit { Fruit, Kind }
import ./grid { Tray }
import ./stall { Stall }

pub const opening_time = 7 * hour
pub const closing_time = 12 * hour

// `turn` is the time at which they're served.
pub data Customer { kind: Kind, wanted: Size, turn: Size, basket: List<Fruit> = [] }

const regulars: [Kind; 6] = [:banana, :banana, :pear, :pear, :apple, :orange]
const feast_guests: [Kind; 2] = [:banana, :pear]

// The date alone settles who comes, so their orders can be chalked up days ahead.
pub fn customers_on(date: Size) -> List<Customer> {
  var dice = random.stream(23, date), kinds = List<Kind>(), queue = List<Customer>()
  kinds.extend(regulars)
  if calendar.is_feast(date) { kinds.extend(feast_guests) }
  dice.shuffle(edit kinds)
  for place, kind in kinds {
    turn = date * calendar.day + opening_time + place * hour / 2
    queue.push(Customer { kind, wanted: 1 + dice.below(3), turn })
  }

  queue
}

pub fn price(fruit: Fruit) -> Size {
  if fruit.stage() == :best { 4 } else { 2 }
}

fn Customer.would_buy(self, held: Fruit?) -> Bool {
  held is some(fruit) and fruit.kind == @kind and fruit.stage().is_for_sale
}

// They choose fruit at its best first, and then whatever would spoil soonest.
fn Customer.choose(self, stall: Stall) -> Tray? {
  grid.all_trays()
    .filter(tray => @would_buy(stall.trays[tray]))
    .max_by(tray => stall.trays[tray].map(fruit => (price(fruit), fruit.ripeness())) else (0, 0))
}

// Takes one more fruit from the stall, if they want one and there's one to be had.
pub fn Customer.buy(edit self, edit stall: Stall) -> Fruit? {
  // Nobody is sold fruit that's unripe, spoiled or of the wrong kind, or more than they asked for.
  claim if result is some(fruit) {
    fruit.kind == @kind and 450 <= fruit.ripeness() < 880 and @basket.size <= @wanted
  }

  // Nobody is refused while the stall has what they came for.
  claim if result is none and @basket.size < @wanted {
    every tray: Tray {
      if stall.trays[tray] is some(fruit) and fruit.kind == @kind {
        not (450 <= fruit.ripeness() < 880)
      }
    }
  }

  if @basket.size >= @wanted { return none }
  bought = try stall.remove(try @choose(stall))
  @basket.push(bought)
  bought
}
