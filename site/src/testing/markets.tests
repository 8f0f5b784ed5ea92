// Markets for the tests of the rules, with no session or page around them.
import json
import ../rules/calendar { day, hour }
import ../rules/grid { Tray }
import ../rules/market { Market }
import ../rules/opening { opening_market }

// A tray as the cook's card names it, by its row and column from 1 at the top left.
pub fn at(row: Int, column: Int) -> Tray { (row - 1) * grid.columns + column - 1 }

// When the cook calls for order 1, if it's taken on the first day.
pub const wednesday_at_11 = 2 * day + 11 * hour

pub fn tick_until(edit market: Market, time: Size) {
  while market.time < time { market.tick() }
}

// The opening stall, with order 1 taken and these trays ribboned.
pub fn first_special(trays: [Tray]) -> Market {
  var market = opening_market()
  expect market.take_special()
  for tray in trays { expect market.set_ribbon(tray, true) is none }
  market
}

// The market with other rosettes, as though those orders had been filled.
pub fn with_rosettes(market: Market, rosettes: Int) -> Market {
  json.decode<Market>(json.encode(market).replace(`"rosettes":0`, `"rosettes":` + "{rosettes}"))
}
