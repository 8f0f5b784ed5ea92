// The people who come each morning, and what they'll take.
import random
import ./calendar { hour }
import ./fruit { Fruit, Kind }
import ./grid { Tray }
import ./stall { Stall }

pub const opening_time = 7 * hour
pub const closing_time = 12 * hour

// `turn` is the time at which they're served.
pub data Customer { kind: Kind, wanted: Size, turn: Size, basket: List<Fruit> = [] }

const regulars: [Kind; 6] = [:banana, :banana, :pear, :pear, :apple, :orange]
const feast_guests: [Kind; 2] = [:banana, :pear]

// The date alone settles who comes, so their orders can be chalked up days ahead.
pub fn customers_on(date: Size) -> List<Customer> {
  claim every customer in result { customer.basket.is_empty() }

  // Eight come on a Saturday, and six on any other day. The first day is a Monday.
  claim result.size == if date % 7 == 5 { 8 } else { 6 }

  var dice = random.stream(23, date), kinds = List<Kind>(), queue = List<Customer>()
  kinds.extend(regulars)
  if calendar.is_feast(date) { kinds.extend(feast_guests) }
  dice.shuffle(edit kinds)
  for place, kind in kinds {
    turn = date * calendar.day + opening_time + place * hour / 2
    queue.push(Customer { kind, wanted: 1 + dice.below(3), turn })
  }

  queue
}

pub fn price(fruit: Fruit) -> Size {
  claim result == if 560 <= fruit.ripeness() < 740 { 4 } else { 2 }

  if fruit.stage() == :best { 4 } else { 2 }
}

fn Customer.would_buy(self, held: Fruit?) -> Bool {
  held is some(fruit) and fruit.kind == @kind and fruit.stage().is_for_sale and not fruit.has_ribbon
}

// They choose fruit at its best first, and then whatever would spoil soonest.
fn Customer.choose(self, stall: Stall) -> Tray? {
  grid.all_trays()
    .filter(tray => @would_buy(stall.trays[tray]))
    .max_by(tray => stall.trays[tray].map(fruit => (price(fruit), fruit.ripeness())) else (0, 0))
}

// Takes one more fruit from the stall, if they want one and there's one to be had.
pub fn Customer.buy(edit self, edit stall: Stall) -> Fruit? {
  // Nobody is sold fruit that's unripe, spoiled or of the wrong kind, or more than they asked for.
  claim if result is some(fruit) {
    fruit.kind == @kind and 450 <= fruit.ripeness() < 880 and @basket.size <= @wanted
  }

  // Nobody is sold the cook's fruit.
  claim if result is some(fruit) { not fruit.has_ribbon }

  // Nobody is refused while the stall has what they came for, with no ribbon on it.
  claim if result is none and @basket.size < @wanted {
    every tray: Tray {
      if stall.trays[tray] is some(fruit) and fruit.kind == @kind and not fruit.has_ribbon {
        not (450 <= fruit.ripeness() < 880)
      }
    }
  }

  // The fruit that's sold goes from its tray to the basket, and nothing else changes.
  claim if result is some(fruit) {
    self == Customer { ..old self, basket: @basket }
      and @basket == old @basket + [fruit]
      and stall.is_remainder_of(old stall)
      and stall.fruit_count() == old stall.fruit_count() - 1
      and any tray: Tray {
        (old stall).trays[tray] == fruit
          and stall.trays == (old stall).trays.with_item_at(tray, none)
      }
  } else {
    identical(self, old self) and identical(stall, old stall)
  }

  if @basket.size >= @wanted { return none }
  bought = try stall.remove(try @choose(stall))
  @basket.push(bought)
  bought
}

// Buys all that they can, and returns what they pay.
pub fn Customer.shop(edit self, edit stall: Stall) -> Size {
  claim @has_shopped(old self, old stall, stall)
  claim result == @spent() - old @spent()
  claim @is_done_with(stall)

  var paid: Size = 0
  loop {
    decreases stall.fruit_count()

    fruit = @buy(edit stall) else return paid
    paid += price(fruit)
  }
}

// ## What the claims mean

pub spec fn Customer.spent(self) -> Int { @basket.sum(price) }

spec fn Customer.came_for(self, fruit: Fruit) -> Bool {
  fruit.kind == @kind and 450 <= fruit.ripeness() < 880 and not fruit.has_ribbon
}

// They hold only ripe fruit of the kind that they asked for, with no ribbon, and no more than they
// asked for.
pub spec fn Customer.is_fairly_served(self) -> Bool {
  @basket.size <= @wanted and every fruit in @basket { @came_for(fruit) }
}

// They have all that they want, or the stall has no more of it.
pub spec fn Customer.is_done_with(self, stall: Stall) -> Bool {
  @basket.size >= @wanted or every tray: Tray {
    if stall.trays[tray] is some(fruit) { not @came_for(fruit) }
  }
}

// What the stall has lost between `full` and `left` is just what the basket has gained.
spec fn Customer.has_shopped(self, earlier: Customer, full: Stall, left: Stall) -> Bool {
  self == Customer { ..earlier, basket: @basket }
    and @basket.starts_with(earlier.basket)
    and (not earlier.is_fairly_served() or @is_fairly_served())
    and left.is_remainder_of(full)
    and left.fruit_count() + @basket.size == full.fruit_count() + earlier.basket.size
    and every tray: Tray {
      if full.trays[tray] is some(fruit) and left.trays[tray] is none { @basket.has(fruit) }
    }
}
