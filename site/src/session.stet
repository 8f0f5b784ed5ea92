// The player's visit to the market: the rules, run against the real clock.
import json { Json }
import ./rules/calendar { hour }
import ./rules/cook { Refusal }
import ./rules/customers { closing_time }
import ./rules/drift { Cover }
import ./rules/forecast { Forecast }
import ./rules/fruit { Fruit, Kind }
import ./rules/grid { Tray }
import ./rules/market { Market, rewound }
import ./rules/opening { opening_market }
import ./rules/stall { Stall }
import ./rules/stallholder { Stallholder }
import ./rules/step { Glimpse, Step, waits_without }

// `part_of_tick` runs from 0 to 1 between one tick and the next.
pub type Session {
  pub readonly market: Market,
  pub readonly forecast: Forecast,
  pub readonly part_of_tick: F64 = 0.0,
  pub readonly is_stallholder_busy: Bool = false,
  pub has_help: Bool,
  pub readonly stallholder: Stallholder,
  is_forecast_stale: Bool = false,
}
  // Whatever happens, every fruit ages with the clock, and none becomes less ripe. `take_back`
  // has its own claim, since it may bring one back.
  claim every method except [take_back] {
    @market.stall.has_aged_from(old @market.stall, @market.time - old @market.time)
  }
  // The player's moves take no time, and leave the gas, the monkey, the customers and the cook's
  // record as they were.
  claim every method except [pass, tick] { @market.is_same_moment_as(old @market) }
  // Undo goes by these, so the counts never fall, and a top-up is forgotten only for a later one.
  claim every method {
    @market.monkey.raids_given_up >= old @market.monkey.raids_given_up
      and @market.cook.specials_taken() >= old @market.cook.specials_taken()
      and (@market.last_top_up == old @market.last_top_up
        or @market.has_topped_up_since(old @market.time))
  }
  // Only the player takes a special, and the forecast is then to be made again.
  claim every method except [pass, tick] {
    @market.cook.due == old @market.cook.due or @is_forecast_stale
  }
  // A tray that the player changes is theirs for three days, and the forecast is to be made again.
  claim every pub method except [pass, take_back] {
    every tray: Tray {
      @market.stall.is_alike_at(tray, old @market.stall)
        or (@stallholder.hands_off_until[tray] == @market.time + 3 * calendar.day
          and @is_forecast_stale)
    }
  }
  // Nothing but an undo gives one back to the stallholder any sooner.
  claim every method except [take_back] {
    every tray: Tray {
      @stallholder.hands_off_until[tray] >= (old @stallholder.hands_off_until)[tray]
    }
  }
  claim every until in @stallholder.hands_off_until { until <= @market.time + 3 * calendar.day }

pub Session is Json { is_saved = true }

pub fn Session.new() -> Session { session_at(opening_market(), true) }

// A bare stall after Monday's customers have gone, for the player to run alone.
pub fn Session.empty() -> Session {
  session_at(Market(Stall(), time: 15 * hour, coins: 60), false)
}

fn session_at(take market: Market, has_help: Bool) -> Session {
  Session { market, forecast: Forecast(market), has_help, stallholder: Stallholder() }
}

// The clock lingers over the morning's trade, and hurries through the small hours.
table seconds_per_tick(hour_of_day: Int) -> F64 {
  1..5  => 0.12
  6..11 => 0.45
  else  => 0.3
}

pub fn Session.pass(edit self, seconds: F64) {
  // The market changes only by ticks. The forecast works on a copy.
  claim never uses Stall.remove except [Session.tick, Forecast.new]
  claim @market.time > old @market.time or identical(@market, old @market)

  // While no time passes, the clock doesn't even creep toward the next tick.
  claim @part_of_tick < 1.0 or @part_of_tick.is_nan()
  claim if seconds == 0.0 and old @part_of_tick < 1.0 {
    identical(@market, old @market) and @part_of_tick == old @part_of_tick
  }

  // One stroke may touch many trays, so the forecast waits until now to catch up with them all.
  if @is_forecast_stale { @renew_forecast() }

  @part_of_tick += seconds / seconds_per_tick(@market.time_of_day() / hour)
  while @part_of_tick >= 1.0 {
    @part_of_tick -= 1.0
    @tick()
  }
}

pub fn Session.renew_forecast(edit self) {
  claim identical(@market, old @market)

  @is_forecast_stale = false
  @forecast.renew(@market)
}

fn Session.tick(edit self) {
  spec earlier = old @market.stall
  claim terminates
  claim @market.time == old @market.time + 1

  // A fruit leaves only by being sold, stolen, or thrown out by the stallholder once it's spoiled.
  claim every tray: Tray {
    if earlier.trays[tray] is some(was) {
      @market.has_just_lost(was, earlier.air.gas[tray]) or any now: Fruit {
        now.is_tick_after(was, earlier.air.gas[tray])
          and (@market.stall.holds(now) or (@has_help and now.ripeness() >= 880))
      }
    }
  }

  // A tray that's the player's keeps its cover, and gets no other fruit.
  claim every tray: Tray {
    if @stallholder.hands_off_until[tray] > @market.time or not @has_help {
      @market.stall.covers[tray] == earlier.covers[tray]
        and match (earlier.trays[tray], @market.stall.trays[tray]) {
          (some(was), some(now)) => now.id == was.id
          (some(was), none) => @market.has_just_lost(was, earlier.air.gas[tray])
          (none, now) => now is none
        }
    }
  }

  // A ribboned fruit stays in its tray, under the same cover, and no other gets a ribbon.
  claim every tray: Tray {
    if @market.stall.has_ribbon(tray) {
      earlier.has_ribbon(tray)
        and @market.stall.trays[tray]?.id == earlier.trays[tray]?.id
        and @market.stall.covers[tray] == earlier.covers[tray]
    }
  }

  @market.tick()
  @is_stallholder_busy = @has_help and @stallholder.work(edit @market, @forecast) is not none

  // A forecast stays true until somebody touches the stall, or its first morning is over.
  if @is_stallholder_busy or @market.time_of_day() == closing_time { @forecast.renew(@market) }
}

// ## The player's moves

// This replaces any fruit that's there, unless that's a green one of the same kind.
pub fn Session.lay(edit self, tray: Tray, kind: Kind) {
  claim every other: Tray {
    other == tray or @market.stall.is_alike_at(other, old @market.stall)
  }

  // The old fruit goes only if the new one comes.
  claim if old @market.coins > 0 {
    @market.stall.trays[tray] is some(fruit) and fruit.kind == kind and fruit.stage() == :green
  } else {
    identical(self, old self)
  }

  is_there =
    @market.stall.trays[tray] is some(fruit) and fruit.kind == kind and fruit.stage() == :green
  if is_there or @market.coins == 0 { return }
  if @market.stall.covers[tray] == :gap { @set_cover(tray, :bare) }
  @throw_out(tray)
  _ = @market.lay(tray, kind)
}

pub fn Session.set_cover(edit self, tray: Tray, cover: Cover) {
  // A cloth or a bag leaves all the fruit as it was, and a gap empties just its own tray.
  claim @market.stall.trays
    == if cover == :gap {
      (old @market.stall.trays).with_item_at(tray, none)
    } else {
      old @market.stall.trays
    }

  claim @market.stall.covers
    == if cover == :bag and old @market.coins == 0 {
      old @market.stall.covers
    } else {
      (old @market.stall.covers).with_item_at(tray, cover)
    }

  if cover == :gap { @throw_out(tray) }
  if @market.set_cover(tray, cover) { @note_touch(tray) }
}

pub fn Session.exchange(edit self, one: Tray, other: Tray) {
  spec trays = old @market.stall.trays
  spec covers = old @market.stall.covers
  claim @market.stall.covers == covers
  claim @market.stall.trays
    == if covers[one] == :gap or covers[other] == :gap {
      trays
    } else {
      trays.with_item_at(one, trays[other]).with_item_at(other, trays[one])
    }

  if one == other { return }
  @market.exchange(one, other)
  @note_touch(one)
  @note_touch(other)
}

pub fn Session.throw_out(edit self, tray: Tray) {
  claim @market.stall.trays == (old @market.stall.trays).with_item_at(tray, none)
  claim @market.stall.covers == old @market.stall.covers

  @market.throw_out(tray)
  @note_touch(tray)
}

pub fn Session.take_special(edit self) {
  claim identical(@market.stall, old @market.stall)

  if @market.take_special() { @is_forecast_stale = true }
}

// Ties or unties a ribbon, or else says why not.
pub fn Session.set_ribbon(edit self, tray: Tray, has_ribbon: Bool) -> Refusal? {
  claim if result is none {
    @market.stall.trays == (old @market.stall.trays).with_item_at(
      tray,
      (old @market.stall.trays)[tray].map(fruit => fruit.with_ribbon(has_ribbon)),
    ) and @market.stall.covers == old @market.stall.covers
  } else {
    identical(self, old self)
  }

  refusal = @market.set_ribbon(tray, has_ribbon)
  if refusal is none { @note_touch(tray) }
  refusal
}

fn Session.note_touch(edit self, tray: Tray) {
  @stallholder.leave_alone(tray, @market.time)
  @is_forecast_stale = true
}

// ## Taking a move back

pub fn Session.glimpse(self, tray: Tray) -> Glimpse {
  Glimpse {
    tray,
    fruit: @market.stall.trays[tray],
    cover: @market.stall.covers[tray],
    hands_off_until: @stallholder.hands_off_until[tray],
    coins: @market.coins,
    time: @market.time,
  }
}

pub fn Session.can_take_back(self, steps: [Step]) -> Bool { rewound(@market, steps) is not none }

// Takes back all the steps of a move, or else none of them and returns false.
pub fn Session.take_back(edit self, steps: [Step]) -> Bool {
  claim result or identical(self, old self)
  claim if result {
    @market.is_rewound_from(old @market, steps) and @is_forecast_stale
  }

  // The stallholder keeps off each tray until when she would have before the first step on it.
  claim if result {
    @stallholder.hands_off_until == waits_without(old @stallholder.hands_off_until, steps)
  }

  @market = rewound(copy @market, steps) else return false
  for place in reverse 0..steps.size {
    invariant waits_without(@stallholder.hands_off_until, steps[..place])
      == waits_without(old @stallholder.hands_off_until, steps)

    match steps[place] {
      :changed(was, _) => @stallholder.shorten_wait(was.tray, was.hands_off_until)
      :exchanged(one, other) => {
        @stallholder.shorten_wait(one.tray, one.hands_off_until)
        @stallholder.shorten_wait(other.tray, other.hands_off_until)
      }
    }
  }

  @is_forecast_stale = true
  true
}
