// Stalls as the browser keeps them, and ways to damage them.
import json
import ../kept { text_of }
import ../rules/calendar { day, hour }
import ../session { Session }
import ./visits { visit_at }

// What the program kept at Tuesday 13:30 of an untouched first visit, before there was a cook.
pub const before_the_cook: Str = embed "kept_before_the_cook.json"

// What the page kept at Tuesday 09:00, in the release that gave Undo its six hours. The help was
// switched off, order 1 was taken, and (2, 10) and (5, 10) were ribboned, all at Monday 06:00.
pub const with_ribbons: Str = embed "kept_with_ribbons.json"

// Tuesday 13:30. Tray 0 has fruit 70, which is 151 ticks old, and 20 of gas. The monkey has
// fruit 42.
pub fn kept_in_mid_raid() -> Text { text_of(visit_at(day + 13 * hour + 3)) }

// The text with other JSON at a path such as "market.stall.trays.0".
pub fn with_value(text: Str, path: Str, value: Str) -> Text {
  var tree = json.parse(text).tree()
  expect tree.put_at(path.split('.').list(), json.parse(value).tree())
  tree.json()
}

// An opening stall with these counts raised to `count`, and all the gas in its first tray.
pub fn stall_with_counts(count: Int) -> Text {
  var text = text_of(Session())
  for path in ["coins", "stall.next_id", "stall.trays.0.age", "stall.trays.0.exposure"] {
    text = with_value(text, "market.{path}", "{count}")
  }

  gas = json.encode([count] + List.filled(71, 0))
  with_value(
    text,
    "market.stall.air",
    `{"released":` + "{count}" + `,"blown_away":0,"gas":` + gas + "}",
  )
}

// Each has a path in `kept_in_mid_raid`, a value that's possible there, and one that isn't.
pub const edits: List<(Text, Text, Text)> = [
  ("market.stall.air.gas.0", "20", "21"),
  ("market.stall.air.gas.0", "20", "19"),
  ("market.stall.air.released", "554937", "554938"),
  ("market.stall.air.blown_away", "532181", "532180"),
  ("market.stall.covers.0", `"bag"`, `"gap"`),
  ("market.stall.covers.0", `"cloth"`, `"lid"`),
  ("market.stall.trays.0.id", "0", "76"),
  ("market.stall.trays.0.id", "0", "90"),
  ("market.stall.trays.0.id", "0", "42"),
  ("market.stall.trays.0.id", "0", "33"),
  ("market.stall.trays.0.age", "152", "-1"),
  ("market.stall.trays.0.age", "{1 << 50}", "{(1 << 50) + 1}"),
  ("market.stall.trays.0.exposure", "211400", "211401"),
  ("market.stall.next_id", "{1 << 50}", "{(1 << 50) + 1}"),
  ("market.monkey.spot", "97", "98"),
  ("market.monkey.thefts", "4", "5"),
  ("market.monkey.raids_given_up", "1", "2"),
  ("market.monkey.errand.fleeing.id", "0", "90"),
  ("market.monkey.errand", `{"prowling":{"tray":71}}`, `{"prowling":{"tray":72}}`),
  (
    "market.monkey.errand",
    `{"prowling":{"tray":0,"doubts":6}}`,
    `{"prowling":{"tray":0,"doubts":7}}`,
  ),
  (
    "market.monkey.errand",
    `{"eating":[{"id":0,"kind":"pear"},18]}`,
    `{"eating":[{"id":0,"kind":"pear"},19]}`,
  ),
  (
    "market.monkey.errand",
    `{"eating":[{"id":0,"kind":"pear"},0]}`,
    `{"eating":[{"id":70,"kind":"pear"},0]}`,
  ),
  ("market.customers.0.wanted", "3", "4"),
  ("market.customers.0.turn", "186", "187"),
  ("market.customers.0.basket.0.kind", `"pear"`, `"apple"`),
  ("market.customers.0.basket.0.exposure", "169124", "0"),
  ("market.time", "287", "288"),
  ("market.time", "216", "215"),
  ("market.coins", "0", "-1"),
  ("market.coins", "{1 << 50}", "{(1 << 50) + 1}"),
  ("market.streak", "2", "3"),
  ("forecast.mornings.1.date", "3", "2"),
  ("forecast.mornings.0.orders.0.filled", "0", "-1"),
  ("forecast.mornings.0.orders.0.filled", "3", "4"),
  ("forecast.mornings.0.orders.0.wanted", "3", "4"),
  ("forecast.mornings.0.orders.0.kind", `"banana"`, `"pear"`),
  ("forecast.ripe_dates.0", "[0,5]", "[90,5]"),
  ("forecast.ripe_dates.0", "[24,5]", "[24,6]"),
  ("part_of_tick", "0.99", "1"),
  ("part_of_tick", "0", "-0.5"),
  ("part_of_tick", "0", `"NaN"`),
  ("stallholder.column", "11", "12"),
  ("stallholder.hands_off_until.5", "657", "658"),
]
