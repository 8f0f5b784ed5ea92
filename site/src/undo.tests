// Undo on the page. Each test begins with the opening stall, and makes its moves while it's paused.
import shading { vec2 }
import test_tabs { BrowserTab, css, wait }
import ./kept { text_of }
import ./rules/calendar { day, hour }
import ./rules/drift { Cover }
import ./rules/fruit { Kind }
import ./rules/grid { Tray }
import ./rules/stall { Stall }
import ./session { Session }
import ./testing/markets { at }
import ./testing/page {
  caption, card, clock, coins, drag, findings, go_to, is_chosen, kept_visit, open_stall, play_to,
  point_at_tray, press_all, refusals, take_it,
}
import ./testing/picture { is_yellow, look_after, on_canvas, shows_bag, shows_gap, tray_shows }
import ./testing/visits { play_until, visit_at }

with test_tabs

const opening = Session().market.stall

fn stall_in(tab: BrowserTab) -> Stall { kept_visit(tab).market.stall }

fn contents(tab: BrowserTab, tray: Tray) -> (Kind?, Cover) {
  stall = stall_in(tab)
  (stall.trays[tray]?.kind, stall.covers[tray])
}

fn press_each(tab: BrowserTab, tool: Str, trays: [Tray]) {
  tab.click(tool)
  for tray in trays { drag(tab, tray, tray) }
}

// The forecast catches up with the next frame.
fn undo(tab: BrowserTab) {
  tab.click("Undo")
  wait(250ms)
}

// Monday's and Thursday's.
fn banana_counts(tab: BrowserTab) -> List<Text> {
  counts = tab.texts(css(".count"))
  [counts[0], counts[12]]
}

test "one Undo brings back a row of bananas, and the stall then plays as if it were untouched" {
  set_time_limit(5m)
  tab = open_stall(:unseen)
  tab.click("Pause")
  expect tab.is_disabled("Undo") and banana_counts(tab) == ["6/6", "2/6"]
  tab.click("Gap")
  drag(tab, at(2, 1), at(2, 12))
  wait(250ms)
  expect banana_counts(tab) == ["5/6", "0/6"]
  undo(tab)
  expect stall_in(tab) == opening and stall_in(tab).covers[at(2, 11)] == :bag
  expect banana_counts(tab) == ["6/6", "2/6"] and coins(tab) == "40"
  expect is_chosen(tab, "Gap") and is_chosen(tab, "Pause") and tab.is_disabled("Undo")

  play_to(tab, "Tuesday 13:30", fast_until: "Tuesday 11")
  expect tab.texts(css(".takings dd")) == ["120", "2", "3"]
  (played, untouched) = (kept_visit(tab), visit_at(day + 13 * hour + 3))
  expect played.market == untouched.market and played.stallholder == untouched.stallholder
}

test "Z takes off a bag, and Ctrl+Z then takes back a stroke of pears, each with its coins" {
  set_time_limit(5m)
  tab = open_stall(:unseen)
  tab.click("Pause")
  tab.click("Pear")
  drag(tab, at(2, 1), at(2, 4))
  expect coins(tab) == "36"
  press_each(tab, "Bag", [at(1, 1)])
  expect coins(tab) == "35"
  tab.press("z")
  expect coins(tab) == "36" and stall_in(tab).covers == opening.covers
  tab.press("ctrl+z")
  expect coins(tab) == "40" and stall_in(tab).trays == opening.trays
  for column in 1..=4 {
    point_at_tray(tab, at(2, column))
    expect caption(tab).starts_with("Banana, at its best")
  }
}

test "a pear on a gap, an orange in a bag and a cloth in its place are each undone in turn" {
  set_time_limit(5m)
  tab = open_stall(:unseen)
  tab.click("Pause")
  (gap, bagged) = (at(1, 7), at(2, 11))
  press_each(tab, "Pear", [gap])
  expect contents(tab, gap) == (:pear, :bare) and coins(tab) == "39"
  press_each(tab, "Orange", [bagged])
  expect contents(tab, bagged) == (:orange, :bag) and coins(tab) == "38"
  press_each(tab, "Cloth", [bagged])
  expect contents(tab, bagged) == (:orange, :cloth) and coins(tab) == "38"

  undo(tab)
  expect contents(tab, bagged) == (:orange, :bag) and coins(tab) == "38"
  undo(tab)
  expect contents(tab, bagged) == (:banana, :bag) and coins(tab) == "39"
  undo(tab)
  expect contents(tab, gap) == (none, :gap) and coins(tab) == "40"
  expect stall_in(tab).trays == opening.trays and tab.is_disabled("Undo")
}

test "with an empty purse, Undo puts back a bag that was taken off, and refunds just what was laid" {
  set_time_limit(5m)
  tab = open_stall(:unseen)
  for button in ["Pause", "Orange"] { tab.click(button) }
  for row in 1..=4 { drag(tab, at(row, 1), at(row, 12)) }
  expect coins(tab) == "0"
  expect contents(tab, at(4, 4)).0 == :orange and contents(tab, at(4, 5)).0 == :pear
  press_each(tab, "Bag", [at(4, 6), at(2, 11)])
  expect contents(tab, at(4, 6)).1 == :cloth and contents(tab, at(2, 11)).1 == :bare

  undo(tab)
  expect contents(tab, at(2, 11)).1 == :bag and coins(tab) == "0"
  undo(tab)
  expect coins(tab) == "4"
  for column in 1..=12 { expect contents(tab, at(4, column)).0 == :pear }
}

test "the cook's card follows each Undo, which stops at the taking of his order" {
  set_time_limit(5m)
  tab = open_stall(:unseen)
  tab.click("Pause")
  press_each(tab, "Cloth", [at(6, 1)])
  expect not tab.is_disabled("Undo")
  tab.click(take_it)
  expect tab.is_disabled("Undo")
  press_each(tab, "Ribbon", [at(2, 10), at(2, 11)])
  press_each(tab, "Gap", [at(3, 11)])
  wait(250ms)
  expect card(tab)[4].starts_with("It will be filled, unless the stallholder upsets it.")
  undo(tab)
  expect stall_in(tab).trays[at(3, 11)] == opening.trays[at(3, 11)]
  expect stall_in(tab).covers[at(3, 11)] == :bag
  expect findings(tab) == ["banana 2,10 at its best", "banana 2,11 not yet at its best"]
  undo(tab)
  expect findings(tab) == ["banana 2,10 at its best"]
  undo(tab)
  tab.press("z")
  expect tab.is_disabled("Undo") and stall_in(tab).trays == opening.trays
  expect card(tab)[2..4] == ["2 bananas for Wednesday 11:00", "Ribbons still to tie: 2 bananas"]
  expect stall_in(tab).covers[at(6, 1)] == :cloth and coins(tab) == "30"
}

test "a dropped fruit goes back with its ribbon, and one in hand is only put back" {
  set_time_limit(5m)
  tab = open_stall(:unseen)
  tab.click("Pause")
  tab.click(take_it)
  press_each(tab, "Ribbon", [at(2, 10)])
  ribboned = stall_in(tab)
  expect ribboned.has_ribbon(at(2, 10))
  tab.click("Move")
  point_at_tray(tab, at(2, 10))
  tab.pointer_down()
  (left, top) = on_canvas(tab, vec2(6, 7.5))
  tab.point_at(css("canvas"), left, top)
  tab.pointer_up()
  expect stall_in(tab).trays[at(2, 10)] is none
  undo(tab)
  expect stall_in(tab) == ribboned
  drag(tab, at(2, 10), at(1, 1))
  expect stall_in(tab).has_ribbon(at(1, 1))
  undo(tab)
  expect stall_in(tab) == ribboned

  // If the banana were still in hand, the last X would put it down at (5, 2).
  go_to(tab, 5, 1)
  press_all(tab, ["x", "right", "z", "x"])
  expect stall_in(tab) == ribboned
}

test "a fruit in hand can be put back by the button, though there's no move to undo" {
  set_time_limit(5m)
  tab = open_stall(:unseen)
  tab.click("Pause")
  press_all(tab, ["down", "x", "down"])
  undo(tab)
  expect tab.is_disabled("Undo")

  // The keys still work, though the button that had the focus is disabled.
  press_all(tab, ["3", "x"])
  expect coins(tab) == "39" and stall_in(tab).trays == opening.trays
}

test "presses that change nothing aren't counted" {
  set_time_limit(5m)
  tab = open_stall(:unseen)
  tab.click("Pause")
  go_to(tab, 1, 2)
  tab.press("backspace")
  expect stall_in(tab).trays[at(1, 2)] is none
  for tool in ["Banana", "Ribbon"] { press_each(tab, tool, [at(2, 10)]) }
  expect refusals(tab).size == 1
  press_each(tab, "Move", [at(3, 1)])
  undo(tab)
  expect stall_in(tab) == opening and coins(tab) == "40" and tab.is_disabled("Undo")
}

test "only the last 20 moves can be undone" {
  set_time_limit(5m)
  tab = open_stall(:unseen)
  tab.click("Pause")
  trays = List.filled_by(12, k => at(5, k + 1))
    + [1, 2, 3, 4, 5, 9, 10, 11, 12].map(column => at(4, column))
  press_each(tab, "Cloth", trays)
  expect trays.count(tray => stall_in(tab).covers[tray] == :cloth) == 21
  for _ in 0..20 { tab.click("Undo") }
  expect trays.filter(tray => stall_in(tab).covers[tray] == :cloth) == [at(5, 1)]
  expect tab.is_disabled("Undo")
}

test "an undo is kept, but a reload or a fresh start begins with nothing to undo" {
  set_time_limit(5m)
  tab = open_stall(:unseen)
  tab.click("Pause")
  press_each(tab, "Bag", [at(1, 1), at(1, 3)])
  tab.click("Undo")
  tab.reload()
  expect stall_in(tab).covers[..3] == [:bag, :bare, :bare]
  expect coins(tab) == "39" and tab.is_disabled("Undo")

  // Taking off the bag that's on (2, 11) is a move that could be undone on an empty stall too.
  press_each(tab, "Bag", [at(1, 3), at(2, 11)])
  (buttons, purse) = each((["Start empty", "Empty it"], "60"), (["Start again", "Reset it"], "40"))
  for button in buttons { tab.click(button) }
  expect coins(tab) == purse and tab.is_disabled("Undo")
}

test "a slip is undone in the picture while the clock runs, and the pace and the switch stay" {
  set_time_limit(5m)
  tab = open_stall(:drawn)
  tab.click("Gap")
  drag(tab, at(2, 1), at(2, 12))
  tab.click("The stallholder helps")
  look_after(tab, 1s)
  expect shows_gap(tab, at(2, 4)) and shows_gap(tab, at(2, 11))
  tab.click("Undo")
  expect not tab.is_visible("Monday 06:00") and is_chosen(tab, "Play")
  expect not tab.is_checked("The stallholder helps")
  tab.click("Pause")
  look_after(tab, 1s)
  expect tray_shows(tab, at(2, 4), is_yellow) and shows_bag(tab, at(2, 11))
}

// ## When it's too late

fn fruit_count(tab: BrowserTab) -> Int { stall_in(tab).trays.count(held => held is not none) }

// Monday 11:50 with no help, when the monkey is about to set out.
fn kept_before_noon() -> Text {
  var visit = Session()
  visit.has_help = false
  play_until(edit visit, 11 * hour + 5)
  text_of(visit)
}

// This goes to and fro over the whole display, and leaves the button down.
fn sweep(tab: BrowserTab, tool: Str) {
  tab.click(tool)
  point_at_tray(tab, 0)
  tab.pointer_down()
  for row in 1..=6 {
    for column in if row % 2 == 1 { [1, 12] } else { [12, 1] } {
      point_at_tray(tab, at(row, column))
    }
  }
}

test "a sweep can be undone as the monkey sets out, and he then steals as usual" {
  set_time_limit(5m)
  tab = open_stall(:unseen, kept: kept_before_noon())
  expect fruit_count(tab) == 54 and coins(tab) == "92"
  sweep(tab, "Gap")
  tab.pointer_up()
  play_to(tab, "Monday 12:00")
  expect fruit_count(tab) == 0
  undo(tab)
  play_to(tab, "Monday 20:00")
  expect fruit_count(tab) == 53 and tab.texts(css(".takings dd"))[2] == "1"
}

test "once the monkey has given up, a sweep can't be undone, even if it's still held" {
  set_time_limit(5m)
  tab = open_stall(:unseen, kept: kept_before_noon())
  sweep(tab, "Gap")
  if each(true, false) { tab.pointer_up() }
  play_to(tab, "Monday 12:10")
  expect tab.is_disabled("Undo")
  tab.press("z")
  expect fruit_count(tab) == 0
}

test "a theft leaves a move to be undone, until it's six hours old" {
  set_time_limit(5m)
  tab = open_stall(:unseen, kept: kept_before_noon())
  tab.click("Gap")
  drag(tab, at(2, 1), at(2, 12))
  expect fruit_count(tab) == 45
  play_to(tab, "Monday 17:40")
  expect tab.texts(css(".takings dd"))[2] == "1"
  if each(true, false) {
    undo(tab)
    expect fruit_count(tab) == 53
    return
  }

  press_each(tab, "Cloth", [at(6, 1)])
  play_to(tab, "Monday 17:50")
  expect stall_in(tab).covers[at(6, 1)] == :cloth
  undo(tab)
  expect stall_in(tab).covers[at(6, 1)] == :bare and tab.is_disabled("Undo")
  tab.press("z")
  expect fruit_count(tab) == 44
}

test "a sweep that empties the purse is beyond Undo once the page's clock has made that up" {
  set_time_limit(5m)
  var visit = Session()
  visit.take_special()
  play_until(edit visit, day - 1)
  tab = open_stall(:unseen, kept: text_of(visit))
  expect coins(tab) == "65"
  sweep(tab, "Orange")
  tab.pointer_up()
  expect coins(tab) == "0" and not tab.is_disabled("Undo")
  play_to(tab, "Tuesday 00:00")
  expect coins(tab) == "8" and tab.is_disabled("Undo")
}

test "a bag from before the purse was made up is beyond Undo, and one from after is refunded" {
  set_time_limit(5m)
  tab = open_stall(:unseen)
  for button in ["Start empty", "Empty it", "Orange"] { tab.click(button) }
  for row in 1..=4 { drag(tab, at(row, 1), at(row, 12)) }
  drag(tab, at(5, 1), at(5, 4))
  expect coins(tab) == "8"
  play_to(tab, "Monday 23:00", fast_until: "Monday 22")
  press_each(tab, "Bag", [at(6, 1)])
  expect coins(tab) == "7"

  tab.click("Fast")
  while not clock(tab).starts_with("Tuesday") { wait(250ms) }
  tab.click("Pause")
  expect coins(tab) == "8" and tab.is_disabled("Undo")
  press_each(tab, "Bag", [at(6, 3)])
  expect coins(tab) == "7"
  undo(tab)
  expect coins(tab) == "8" and tab.is_disabled("Undo") and contents(tab, at(6, 1)).1 == :bag
}
