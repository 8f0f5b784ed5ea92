// The cook's orders on the page. A tab with no GPU has a clock that stands still.
import test_tabs { BrowserTab, css, open_tab }
import ./kept { first_order_at, text_of, visit_with_ribbons }
import ./reload { coins, open_with, press_all }
import ./rules/calendar { day, hour }

with test_tabs

// Points at a tray with the arrow keys, counting from 1 at the top left.
fn go_to(tab: BrowserTab, row: Int, column: Int) {
  for (key, count) in [("up", 6), ("left", 11), ("down", row - 1), ("right", column - 1)] {
    for _ in 0..count { tab.press(key) }
  }
}

fn use_ribbon(tab: BrowserTab, row: Int, column: Int) {
  go_to(tab, row, column)
  press_all(tab, ["9", "x"])
}

fn caption(tab: BrowserTab) -> Text { tab.texts(css(".caption"))[0] }
fn refusals(tab: BrowserTab) -> List<Text> { tab.texts(css(".refusal")) }

test "pointing at a fruit says when it will be at its best, unless the monkey takes it first" {
  tab = open_tab("/")
  go_to(tab, 2, 10)
  expect caption(tab)
    .starts_with("Banana, green · ripe for Wednesday · at its best from Wednesday 00:30 · gas")
  go_to(tab, 2, 12)
  expect caption(tab).starts_with("Banana, green") and not caption(tab).contains("best")
}

test "a ribbon that's refused says why" {
  first = open_tab("/", browser: "another")
  use_ribbon(first, 2, 10)
  expect refusals(first) == ["Ribbons are for the cook's fruit, so take his order first."]
  expect not caption(first).contains("ribboned")

  tab = open_with(text_of(visit_with_ribbons([])))
  for (row, column, why) in [
    (2, 7, "That fruit isn't green any more, so a ribbon can't be tied or untied."),
    (3, 12, "The cook's order has no pears in it."),
    (1, 7, "That tray has no fruit to tie a ribbon on."),
    (2, 10, ""),
    (5, 10, ""),
    (5, 12, "All the bananas that the cook wants have ribbons already."),
  ] {
    use_ribbon(tab, row, column)
    expect refusals(tab).join("") == why and caption(tab).contains("ribboned") == (why == "")
  }

  tab.click("Move")
  expect refusals(tab).is_empty() and coins(tab) == "30"
}

test "a ribbon can be untied at 23:40, but not once its banana is turning" {
  (time, start) =
    each((23 * hour + 4, "Banana, green ·"), (23 * hour + 5, "Banana, turning, ribboned"))
  tab = open_with(text_of(first_order_at(time)))
  use_ribbon(tab, 2, 10)
  expect caption(tab).starts_with(start) and refusals(tab).size == Int(time == 23 * hour + 5)
}
