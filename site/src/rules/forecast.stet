// What the next mornings and the cook's call will bring if nobody touches the stall. The rules
// have no chance in them, so running a copy of the market ahead gives the exact answer, monkey and
// all.
import json { Json }
import ./calendar
import ./cook { Call, Finding, finding_at }
import ./customers { Customer, closing_time, customers_on, opening_time }
import ./fruit { Fruit, Kind }
import ./market { Market }

const mornings_ahead = 4

// What a morning's customers order of one kind of fruit. The cook's are specials.
pub data Order { kind: Kind, wanted: Int, filled: Int }
pub data Morning { date: Size, orders: List<Order> }

// How the cook's call will go. `findings` has each ribboned fruit, by its id.
pub data Outlook { time: Size, is_filled: Bool, findings: Map<Size, Finding> }

// Both maps go by a fruit's id. `ripe_dates` has the first morning that it counts for, which it
// does if it's ripe as the stall opens, or at the turn of a customer for its kind. `best_times` has
// the time at which it comes to its best.
pub type Forecast {
  pub readonly mornings: List<Morning>,
  ripe_dates: Map<Size, Size>,
  best_times: Map<Size, Size> = Map(),
  outlook: Outlook? = none,
}

pub Forecast is Json

pub fn Forecast.new(take market: Market) -> Forecast {
  var forecast = Forecast { mornings: [], ripe_dates: Map() }
  (due, ribboned) = (copy market.cook.due, market.stall.ribboned())
  while forecast.mornings.size < mornings_ahead {
    decreases (mornings_ahead - forecast.mornings.size, ticks_to_closing(market.time))

    forecast.note_next_tick(market)
    market.tick()
    if market.time_of_day() == closing_time {
      orders = Kind.all.map(kind => order_for(kind, market.customers))
      forecast.mornings.push(Morning { date: market.date(), orders })
    }
  }

  time = due else return forecast
  while market.time < time {
    decreases time - market.time

    forecast.note_next_tick(market)
    market.tick()
  }

  forecast.outlook = market.cook.last_call.map(call => outlook_of(call, ribboned))
  forecast
}

// Nobody but the monkey takes a ribboned fruit before the cook comes.
fn outlook_of(call: Call, ribboned: [Fruit]) -> Outlook {
  var findings = Map.of(ribboned, fruit => (fruit.id, Finding.stolen))
  for fruit in call.found { findings[fruit.id] = finding_at(fruit.stage()) }
  Outlook { time: call.time, is_filled: call.is_filled(), findings }
}

// Notes the dates and the best times that the next tick will bring. It looks ahead, since a fruit
// may be taken in that very tick. A call beyond the four mornings adds only best times.
fn Forecast.note_next_tick(edit self, market: Market) {
  next = market.time + 1
  needs_dates = @mornings.size < mornings_ahead
  is_opening = calendar.time_of_day(next) == opening_time
  asked_for = market.customers.first_where(customer => customer.turn == next)?.kind
  for tray, held in market.stall.trays {
    fruit = held else continue
    stage = fruit.after_tick(market.stall.air.gas[tray]).stage()
    if stage == :best and fruit.stage() != :best { @best_times[fruit.id] = next }
    if needs_dates and (is_opening or asked_for == fruit.kind) and stage.is_for_sale {
      _ = @ripe_dates.get_or_insert(fruit.id, market.date())
    }
  }
}

// Makes it again, for the same market later on. Once the stall has opened, running ahead can't find
// what has ripened for this morning already, so that's kept, even for a fruit that has been thrown
// out, since Undo may bring it back.
pub fn Forecast.renew(edit self, market: Market) {
  earlier = replace(edit self, Forecast(market))
  if not (opening_time <= market.time_of_day() < closing_time) { return }
  for id, date in earlier.ripe_dates {
    is_unripe =
      market.stall.trays.any(held => held is some(fruit) and fruit.id == id and fruit.is_unripe())
    if date == market.date() and not is_unripe { @ripe_dates[id] = date }
  }
}

fn order_for(kind: Kind, queue: [Customer]) -> Order {
  buyers = queue.filter(customer => customer.kind == kind)
  Order {
    kind,
    wanted: buyers.sum(buyer => buyer.wanted),
    filled: buyers.sum(buyer => buyer.basket.size),
  }
}

// This is none for a fruit that stays unripe too long, spoils first or is stolen first.
pub fn Forecast.ripe_date(self, fruit: Fruit) -> Size? { @ripe_dates.get(fruit.id) }

// This is none for a fruit that has come to its best already, or won't within the forecast.
pub fn Forecast.best_time(self, fruit: Fruit) -> Size? {
  if finding_at(fruit.stage()) == :early { @best_times.get(fruit.id) } else { none }
}

// This is none if no special is taken, or one has been since the forecast was made.
pub fn Forecast.outlook_for(self, market: Market) -> Outlook? {
  if @outlook?.time == market.cook.due { @outlook } else { none }
}

// Whether it has just the mornings that come next for this market, with their customers' orders.
pub fn Forecast.suits(self, market: Market) -> Bool {
  first = market.date() + Int(market.time_of_day() >= closing_time)
  dates = List.filled_by(mornings_ahead, ahead => first + ahead)
  @mornings.map(morning => morning.date) == dates
    and @mornings.all(morning => morning.has_possible_orders())
    and @ripe_dates.all((id, date) => id < market.stall.next_id and dates.has(date))
}

fn Morning.has_possible_orders(self) -> Bool {
  queue = customers_on(@date)
  @orders.all(order => 0 <= order.filled <= order.wanted)
    and @orders.map(order => Order { ..order, filled: 0 })
      == Kind.all.map(kind => order_for(kind, queue))
}

pub fn Order.is_short(self) -> Bool { @filled < @wanted }

spec fn ticks_to_closing(time: Size) -> Int { (closing_time - 1 - time).floor_mod(calendar.day) }
