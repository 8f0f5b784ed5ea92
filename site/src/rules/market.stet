// The whole world of the rules: the stall, its customers, the cook, the monkey, the purse and the
// clock.
import json { Json }
import ./calendar
import ./cook { Cook, Refusal }
import ./customers { Customer, customers_on }
import ./drift { Breeze, Cover }
import ./fruit { Fruit, Kind }
import ./grid { Tray }
import ./monkey { Monkey, is_within_reach }
import ./routes { can_hop, spot_of }
import ./stall { Stall }
import ./step { Glimpse, Layout, Step, change_between, restored }

// The grower makes the purse up to this at midnight, so nobody is left with no way to go on.
const least_coins = 8

// `streak` counts the mornings in a row on which every order was filled. `last_top_up` is the time
// at which the grower last made up the purse.
pub type Market {
  pub readonly stall: Stall,
  pub readonly monkey: Monkey,
  pub readonly customers: List<Customer>,
  pub readonly time: Size,
  pub readonly coins: Size,
  pub readonly streak: Size = 0,
  pub readonly cook: Cook = Cook(),
  pub readonly last_top_up: Size? = none,
}
  // There are ribbons only while a special is taken, and on no more of a kind than it wants.
  claim every kind in Kind.all { @stall.ribbons_on(kind) <= @cook.wants(kind) }
  // Only `take_special` sets the cook a time, and only a tick brings it.
  claim every pub method except [tick, take_special] { @cook.due == old @cook.due }
  claim every pub method except [take_special] {
    @cook.specials_taken() == old @cook.specials_taken()
  }
  claim every customer in @customers { customer.is_fairly_served() }
  // Only a tick moves the clock, the gas, the monkey or the customers, or brings the cook.
  claim every pub method except [tick] { @is_same_moment_as(old self) }
  // Every fruit ages with the clock, and none becomes less ripe. `rewound` has its own claim,
  // since it may bring one back.
  claim every pub method { @stall.has_aged_from(old @stall, @time - old @time) }

pub Market is Json

pub fn Market.new(take stall: Stall, time: Size = 0, coins: Size = 40) -> Market {
  require every kind in Kind.all { stall.ribbons_on(kind) == 0 }

  Market { stall, monkey: Monkey(), customers: customers_on(calendar.date_of(time)), time, coins }
}

pub fn Market.date(self) -> Size { calendar.date_of(@time) }
pub fn Market.time_of_day(self) -> Size { calendar.time_of_day(@time) }
pub fn Market.breeze(self) -> Breeze { calendar.breeze_on(@date()) }

pub fn Market.has_topped_up_since(self, time: Size) -> Bool {
  @last_top_up is some(top_up) and top_up > time
}

pub fn Market.tick(edit self) {
  spec earlier = old @stall
  spec is_midnight = (old @time + 1) % calendar.day == 0
  claim @time == old @time + 1
  claim @stall.covers == earlier.covers and @stall.next_id == earlier.next_id

  // The gas is what one tick of the stall makes it, in the breeze that's chalked up for the day.
  claim Stall.tick.calls.size == 1
  claim before Stall.tick(stall, _) { identical(stall, old @stall) }
  claim every Stall.tick(ticked, breeze) returned _ {
    identical(@stall.air, ticked.air) and breeze == calendar.breeze_on(@time / calendar.day)
  }

  // Each fruit ages once, in its own tray's gas. It stays there, unless it's sold or stolen.
  claim every tray: Tray {
    match (earlier.trays[tray], @stall.trays[tray]) {
      (some(was), some(now)) => now.is_tick_after(was, earlier.air.gas[tray])
      (some(was), none) => @has_just_lost(was, earlier.air.gas[tray])
      (none, now) => now is none
    }
  }

  // The buyers and the monkey gain only as many as the stall loses, and each sale is paid for.
  claim @stall.fruit_count() + @monkey.thefts + @sold() + @cook.bought()
    == earlier.fruit_count()
      + old @monkey.thefts
      + old @cook.bought()
      + (if is_midnight { 0 } else { old @sold() })
  claim @coins - @takings() - (@cook.paid() - old @cook.paid())
    == if is_midnight { max(old @coins, least_coins) } else { old @coins - old @takings() }
  claim @last_top_up
    == if is_midnight and old @coins < least_coins { some(@time) } else { old @last_top_up }

  // A special is filled just when it's due, with all that it wants ribboned and at its best.
  spec is_due = old @cook.due == old @time + 1
  spec is_filled = is_due
    and (every kind: Kind { earlier.ribbons_on(kind) == old @cook.wants(kind) })
    and every tray: Tray {
      if earlier.trays[tray] is some(was) and was.has_ribbon {
        560 <= was.after_tick(earlier.air.gas[tray]).ripeness() < 740
      }
    }

  claim @cook.rosettes == old @cook.rosettes + Int(is_filled)
  claim @cook.misses == old @cook.misses + Int(is_due and not is_filled)
  claim @cook.due == if is_due { none } else { old @cook.due }

  // He then takes every ribboned fruit. Until he comes, only the monkey gets one, and none is
  // untied.
  claim every tray: Tray {
    if is_filled and earlier.has_ribbon(tray) { @stall.trays[tray] is none }
  }

  claim every tray: Tray {
    if earlier.trays[tray] is some(was) and not is_due {
      @stall.has_ribbon(tray) == was.has_ribbon
        or (@monkey.errand is :fleeing(loot) and loot.id == was.id)
    }
  }

  // The day's orders come at midnight, and stand until the next.
  claim have_same_orders(
    @customers,
    if is_midnight { customers_on(@time / calendar.day) } else { old @customers },
  )

  // Nobody is refused at their turn while the stall has what they want.
  claim every customer in @customers {
    if customer.turn == @time { customer.is_done_with(@stall) }
  }

  // The monkey has one move in each tick, and goes by the market's clock.
  claim Monkey.tick.calls.size == 1
  claim before Monkey.tick(_, _, time) { time == old @time + 1 }
  claim @monkey.spot == old @monkey.spot or can_hop(@stall.covers, old @monkey.spot, @monkey.spot)

  // Each raid that ends is counted, as a theft or as given up.
  claim @monkey.raids_given_up
    == old @monkey.raids_given_up + Int(
      old @monkey.errand is :prowling(_)
        and @monkey.errand is not :prowling(_)
        and @monkey.thefts == old @monkey.thefts
    )

  // What the monkey steals wasn't in a bag, and he leaves nothing in reach that smells stronger.
  claim if @monkey.thefts != old @monkey.thefts {
    any robbed: Tray {
      spot_of(robbed) == @monkey.spot and earlier.covers[robbed] != :bag and every tray: Tray {
        if is_within_reach(@stall, @monkey.spot, tray) {
          @stall.air.gas[tray] <= @stall.air.gas[robbed]
        }
      }
    }
  }

  @advance_clock()
  @stall.tick(@breeze())
  @coins += @cook.tick(edit @stall, @time)
  @serve_customers()
  @monkey.tick(edit @stall, @time)
}

fn Market.advance_clock(edit self) {
  claim @time == old @time + 1 and identical(@stall, old @stall) and identical(@monkey, old @monkey)
  claim if @time % calendar.day == 0 {
    @sold() == 0 and @takings() == 0 and @coins == max(old @coins, least_coins)
  } else {
    @customers == old @customers and @coins == old @coins
  }

  @time += 1
  if @time_of_day() == 0 {
    @customers = customers_on(@date())
    if @coins < least_coins { (@coins, @last_top_up) = (least_coins, @time) }
  }
}

fn Market.serve_customers(edit self) {
  claim @time == old @time and identical(@monkey, old @monkey)
  claim @has_traded_since(old self)
  claim every tray: Tray { @stall.has_ribbon(tray) == old @stall.has_ribbon(tray) }
  claim have_same_orders(@customers, old @customers)
  claim every customer in @customers {
    if customer.turn == @time { customer.is_done_with(@stall) }
  }

  for edit customer in @customers {
    if customer.turn == @time { @coins += customer.shop(edit @stall) }
  }

  if @time_of_day() == customers.closing_time {
    are_all_served = @customers.all(customer => customer.basket.size == customer.wanted)
    @streak = if are_all_served { @streak + 1 } else { 0 }
  }
}

// A green fruit costs a coin. This returns false if there's no coin or no room.
pub fn Market.lay(edit self, tray: Tray, kind: Kind) -> Bool {
  claim result == (old @coins > 0 and old @stall.has_room(tray))
  claim if result {
    @stall.trays == (old @stall.trays).with_item_at(tray, Fruit { id: old @stall.next_id, kind })
      and @stall.covers == old @stall.covers
      and @coins == old @coins - 1
  } else {
    identical(self, old self)
  }

  if @coins == 0 or not @stall.lay(tray, kind) { return false }
  @coins -= 1
  true
}

// A bag costs a coin, and the other covers are free. This returns false if nothing changed.
pub fn Market.set_cover(edit self, tray: Tray, cover: Cover) -> Bool {
  claim @stall.trays == old @stall.trays
  claim result
    == ((old @stall.covers)[tray] != cover and match cover {
      :bag => old @coins > 0
      :gap => @stall.trays[tray] is none
      :bare | :cloth => true
    })

  claim if result {
    @stall.covers == (old @stall.covers).with_item_at(tray, cover)
      and @coins == old @coins - Int(cover == :bag)
  } else {
    identical(self, old self)
  }

  cost = if cover == :bag { 1 } else { 0 }
  if @coins < cost or not @stall.set_cover(tray, cover) { return false }
  @coins -= cost
  true
}

// This returns false if there's no special on offer, or the purse can't pay for it.
pub fn Market.take_special(edit self) -> Bool {
  claim result == (old @coins >= 10 and old @cook.due is none and old @cook.rosettes < 5)
  claim identical(@stall, old @stall)
  claim @cook.specials_taken() == old @cook.specials_taken() + Int(result)
  claim if result {
    @coins == old @coins - 10
      and @cook.due
        == (@time / calendar.day + [2, 2, 3, 5, 2][@cook.rosettes]) * calendar.day
          + 11 * calendar.hour
  } else {
    identical(self, old self)
  }

  if @coins < cook.fee or not @cook.take_special(@date()) { return false }
  @coins -= cook.fee
  true
}

// Ties or unties a ribbon, or else says why not.
pub fn Market.set_ribbon(edit self, tray: Tray, has_ribbon: Bool) -> Refusal? {
  spec held = (old @stall.trays)[tray]
  claim (result is none)
    == (@cook.due is not none
      and held is some(fruit)
      and fruit.ripeness() < 250
      and (fruit.has_ribbon
        or not has_ribbon
        or old @stall.ribbons_on(fruit.kind) < @cook.wants(fruit.kind)))

  claim if result is none {
    @stall.trays
        == (old @stall.trays).with_item_at(tray, held.map(fruit => fruit.with_ribbon(has_ribbon)))
      and @stall.covers == old @stall.covers
      and @coins == old @coins
  } else {
    identical(self, old self)
  }

  refusal = @cook.refusal(@stall, tray, has_ribbon)
  if refusal is none { @stall.set_ribbon(tray, has_ribbon) }
  refusal
}

pub fn Market.exchange(edit self, one: Tray, other: Tray) { @stall.exchange(one, other) }
pub fn Market.throw_out(edit self, tray: Tray) { _ = @stall.remove(tray) }

// ## Taking a move back

// The market with all these steps taken back, or none if too much has happened since.
pub fn rewound(take market: Market, steps: [Step]) -> Market? {
  claim if result is some(back) { back.is_rewound_from(old market, steps) }

  for place in reverse 0..steps.size {
    invariant market.is_same_moment_as(old market) and market.cook.due == old market.cook.due
    invariant market.layout().without(steps[..place], market.time)
      == (old market).layout().without(steps, market.time)
    invariant market.has_regained(old market, steps[place..])

    if not market.rewind_step(steps[place]) { return none }
  }

  market
}

// Takes back one step, and refunds its cost. This and its helpers may stop half done and return
// false, so they're only for `rewound`, which then throws that market away.
fn Market.rewind_step(edit self, step: Step) -> Bool {
  claim @is_same_moment_as(old self) and @cook.due == old @cook.due
  claim if result { @layout() == (old @layout()).without_one(step, @time) }
  claim @coins == old @coins + step.cost()
  claim if result {
    @stall.fruit_count() == old @stall.fruit_count() + step.fruit_lost()
  }

  claim every tray: Tray {
    if @stall.trays[tray] is some(fruit) {
      (old @stall).holds_as_ripe(fruit) or step.has_lost(fruit, @time)
    }
  }

  // The only fruit that can leave is the one that the step laid.
  claim every tray: Tray {
    if (old @stall.trays)[tray] is some(fruit) {
      (any held in @stall.trays { held?.id == fruit.id })
        or (step is :changed(was, now) and was.fruit?.id != fruit.id and now.fruit?.id == fruit.id)
    }
  }

  @coins += step.cost()
  match step {
    :changed(was, now) => @rewind_change(was, now)
    :exchanged(one, other) => @rewind_exchange(one, other)
  }
}

fn Market.rewind_exchange(edit self, one: Glimpse, other: Glimpse) -> Bool {
  if not (@holds_at(one.tray, other.fruit) and @holds_at(other.tray, one.fruit)) { return false }
  if @stall.covers[one.tray] == :gap or @stall.covers[other.tray] == :gap { return false }
  @exchange(one.tray, other.tray)
  true
}

fn Market.rewind_change(edit self, was: Glimpse, now: Glimpse) -> Bool {
  spec held = (old @stall.trays)[was.tray]
  claim if result {
    @stall.trays == (old @stall.trays).with_item_at(was.tray, restored(held, was, now, @time))
      and @stall.covers == (old @stall.covers).with_item_at(was.tray, was.cover)
  }

  @stall.covers[was.tray] == now.cover and match change_between(was, now) {
    // A cover comes off whatever has become of the fruit under it.
    :cover => @restore_cover(was)
    :ribbon(was_tied) => @holds_at(was.tray, now.fruit) and @restore_ribbon(was, was_tied)
    :fruit => @holds_at(was.tray, now.fruit) and @restore_fruit(was)
  }
}

fn Market.restore_cover(edit self, was: Glimpse) -> Bool {
  @stall.covers[was.tray] == was.cover or @stall.set_cover(was.tray, was.cover)
}

// It's tied or untied by the usual rules, and only under the cover that it had.
fn Market.restore_ribbon(edit self, was: Glimpse, was_tied: Bool) -> Bool {
  @stall.covers[was.tray] == was.cover and @set_ribbon(was.tray, was_tied) is none
}

// A fruit that was laid may have closed a gap, and a gap may have taken a fruit. So the tray is
// emptied, and gets its cover back before its fruit.
fn Market.restore_fruit(edit self, was: Glimpse) -> Bool {
  @throw_out(was.tray)
  if not @restore_cover(was) { return false }
  fruit = was.fruit else return true

  // The special that its ribbon was for may be over.
  if fruit.has_ribbon and @stall.ribbons_on(fruit.kind) >= @cook.wants(fruit.kind) { return false }
  @stall.put_back(was.tray, fruit.after_absence(@time - was.time))
}

// Whether the tray has that very fruit, however it has ripened since, or is empty as it was.
fn Market.holds_at(self, tray: Tray, held: Fruit?) -> Bool { @stall.trays[tray]?.id == held?.id }

// ## What the claims mean

pub spec fn Market.layout(self) -> Layout {
  Layout { trays: @stall.trays, covers: @stall.covers, coins: @coins }
}

pub spec fn Market.is_same_moment_as(self, other: Market) -> Bool {
  @time == other.time
    and identical(@stall.air, other.stall.air)
    and @monkey == other.monkey
    and @customers == other.customers
    and @streak == other.streak
    and @last_top_up == other.last_top_up
    and @cook.has_record_of(other.cook)
}

spec fn have_same_orders(queue: [Customer], others: [Customer]) -> Bool {
  queue.size == others.size and every place in 0..queue.size {
    queue[place] == Customer { ..others[place], basket: queue[place].basket }
  }
}

// These two count today's sales.
spec fn Market.sold(self) -> Int { @customers.sum(customer => customer.basket.size) }
spec fn Market.takings(self) -> Int { @customers.sum(customer => customer.spent()) }

// Whether the fruit, a tick older, is with a customer whose turn it is, the cook or the monkey.
pub spec fn Market.has_just_lost(self, was: Fruit, gas: Size) -> Bool {
  (@monkey.errand is :fleeing(loot) and loot.is_tick_after(was, gas))
    or (was.has_ribbon and any fruit in @cook.basket_at(@time) { fruit.is_tick_after(was, gas) })
    or any customer in @customers {
      customer.turn == @time and any fruit in customer.basket { fruit.is_tick_after(was, gas) }
    }
}

spec fn Market.has_traded_since(self, earlier: Market) -> Bool {
  @stall.is_remainder_of(earlier.stall)
    and @stall.fruit_count() + @sold() == earlier.stall.fruit_count() + earlier.sold()
    and @coins - @takings() == earlier.coins - earlier.takings()
    and every tray: Tray {
      if earlier.stall.trays[tray] is some(fruit) and @stall.trays[tray] is none {
        any customer in @customers { customer.turn == @time and customer.basket.has(fruit) }
      }
    }
}

// Whether this is the `late` market with all these steps taken back.
pub spec fn Market.is_rewound_from(self, late: Market, steps: [Step]) -> Bool {
  @is_same_moment_as(late)
    and @cook.due == late.cook.due
    and @layout() == late.layout().without(steps, @time)
    and @has_regained(late, steps)
}

// It has only the coins and the fruit that these steps took, and no fruit has become less ripe.
pub spec fn Market.has_regained(self, late: Market, steps: [Step]) -> Bool {
  @coins == late.coins + steps.sum(step => step.cost())
    and @stall.fruit_count() == late.stall.fruit_count() + steps.sum(step => step.fruit_lost())
    and every tray: Tray {
      if @stall.trays[tray] is some(fruit) {
        late.stall.holds_as_ripe(fruit) or any step in steps { step.has_lost(fruit, @time) }
      }
    }
}
