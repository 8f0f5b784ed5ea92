// One visit to the market: the rules, run against the real clock.
import ./rules/calendar { hour }
import ./rules/customers { closing_time }
import ./rules/forecast { Forecast }
import ./rules/market { Market }
import ./rules/opening { opening_market }
import ./rules/stallholder { Stallholder }

// `part_of_tick` runs from 0 to 1 between one tick and the next.
pub type Session {
  pub readonly market: Market,
  pub readonly forecast: Forecast,
  pub readonly part_of_tick: F64 = 0.0,
  pub readonly is_stallholder_busy: Bool = false,
  stallholder: Stallholder,
}

pub fn Session.new() -> Session {
  market = opening_market()
  Session { market, forecast: Forecast(market), stallholder: Stallholder() }
}

// The clock lingers over the morning's trade, and hurries through the small hours.
table seconds_per_tick(hour_of_day: Int) -> F64 {
  1..5  => 0.12
  6..11 => 0.45
  else  => 0.3
}

pub fn Session.pass(edit self, seconds: F64) {
  @part_of_tick += seconds / seconds_per_tick(@market.time_of_day() / hour)
  while @part_of_tick >= 1.0 {
    @part_of_tick -= 1.0
    @tick()
  }
}

fn Session.tick(edit self) {
  @market.tick()
  @is_stallholder_busy = @stallholder.work(edit @market, @forecast) is not none

  // A forecast stays true until somebody touches the stall, or its first morning is over.
  if @is_stallholder_busy or @market.time_of_day() == closing_time { @forecast = Forecast(@market) }
}
