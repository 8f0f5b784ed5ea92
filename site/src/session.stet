// One visit to the market: the rules, run against the real clock.
import ./rules/calendar { hour }
import ./rules/customers { closing_time }
import ./rules/drift { Cover }
import ./rules/forecast { Forecast }
import ./rules/fruit { Kind }
import ./rules/grid { Tray }
import ./rules/market { Market }
import ./rules/opening { opening_market }
import ./rules/stall { Stall }
import ./rules/stallholder { Stallholder }

// `part_of_tick` runs from 0 to 1 between one tick and the next.
pub type Session {
  pub readonly market: Market,
  pub readonly forecast: Forecast,
  pub readonly part_of_tick: F64 = 0.0,
  pub readonly is_stallholder_busy: Bool = false,
  pub has_help: Bool,
  stallholder: Stallholder,
  is_forecast_stale: Bool = false,
}

pub fn Session.new() -> Session { session_at(opening_market(), true) }

// A bare stall after Monday's customers have gone, for the player to run alone.
pub fn Session.empty() -> Session {
  session_at(Market(Stall(), time: 15 * hour, coins: 60), false)
}

fn session_at(take market: Market, has_help: Bool) -> Session {
  Session { market, forecast: Forecast(market), has_help, stallholder: Stallholder() }
}

// The clock lingers over the morning's trade, and hurries through the small hours.
table seconds_per_tick(hour_of_day: Int) -> F64 {
  1..5  => 0.12
  6..11 => 0.45
  else  => 0.3
}

pub fn Session.pass(edit self, seconds: F64) {
  // One stroke may touch many trays, so the forecast waits until now to catch up with them all.
  if replace(edit @is_forecast_stale, false) { @forecast = Forecast(@market) }

  @part_of_tick += seconds / seconds_per_tick(@market.time_of_day() / hour)
  while @part_of_tick >= 1.0 {
    @part_of_tick -= 1.0
    @tick()
  }
}

fn Session.tick(edit self) {
  @market.tick()
  @is_stallholder_busy = @has_help and @stallholder.work(edit @market, @forecast) is not none

  // A forecast stays true until somebody touches the stall, or its first morning is over.
  if @is_stallholder_busy or @market.time_of_day() == closing_time { @forecast = Forecast(@market) }
}

// ## The player's moves

// This replaces any fruit that's there, unless that's a green one of the same kind.
pub fn Session.lay(edit self, tray: Tray, kind: Kind) {
  is_there =
    @market.stall.trays[tray] is some(fruit) and fruit.kind == kind and fruit.stage() == :green
  if is_there or @market.coins == 0 { return }
  if @market.stall.covers[tray] == :gap { @set_cover(tray, :bare) }
  @throw_out(tray)
  _ = @market.lay(tray, kind)
}

pub fn Session.set_cover(edit self, tray: Tray, cover: Cover) {
  if cover == :gap { @throw_out(tray) }
  if @market.set_cover(tray, cover) { @note_touch(tray) }
}

pub fn Session.exchange(edit self, one: Tray, other: Tray) {
  if one == other { return }
  @market.exchange(one, other)
  @note_touch(one)
  @note_touch(other)
}

pub fn Session.throw_out(edit self, tray: Tray) {
  @market.throw_out(tray)
  @note_touch(tray)
}

fn Session.note_touch(edit self, tray: Tray) {
  @stallholder.leave_alone(tray, @market.time)
  @is_forecast_stale = true
}
