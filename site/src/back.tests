// The browser's Back and Forward. Chromium holds on to a page that has been left, and wakes it with
// its vars as they were. The simulated browser only loads it again, so these all run in Chromium.
import test_tabs { BrowserTab, css, wait }
import ./looking { drag, open_unseen }
import ./orders { card, take_it }
import ./reload { coins, is_at, is_back, kept_text, kept_visit }
import ./rules/cook { at }

with test_tabs

fn board(tab: BrowserTab) -> List<Text> {
  tab.texts(css(".timepiece, .special, .orders, .figures"))
}

fn expect_as_reloaded(tab: BrowserTab) {
  expect is_at(tab, "Pause") and is_at(tab, "Move") and tab.is_disabled("Undo")
  expect tab.texts(css(".alert")) == [is_back]
}

test "Back and Forward find the order and the bags of a later visit, paused, and lose nothing" {
  set_time_limit(10m)
  tab = open_unseen()
  tab.click("Cloth")
  drag(tab, at(6, 1), at(6, 1))
  wait(1s)
  if each(false, true) { tab.click("Pause") }

  // A test can't go to another site, so the page in between is one of this site's files.
  for address in ["/licenses.txt", "/"] { tab.visit(address) }
  for button in [take_it, "Bag"] { tab.click(button) }
  for column in [1, 3] { drag(tab, at(1, column), at(1, column)) }
  wait(250ms)
  (left, text) = (board(tab), kept_text(tab))

  for _ in 0..2 { tab.back() }
  expect coins(tab) == "28" and board(tab) == left
  expect card(tab)[2] == "2 bananas for Wednesday 11:00"
  expect_as_reloaded(tab)
  wait(5s)
  expect kept_text(tab) == text
  tab.reload()
  expect board(tab) == left

  tab.click("Bag")
  drag(tab, at(1, 5), at(1, 5))
  for _ in 0..2 { tab.forward() }
  expect coins(tab) == "27"
  expect_as_reloaded(tab)
  wait(1s)
  expect kept_visit(tab).market.stall.covers[..5] == [:bag, :bare, :bag, :bare, :bag]
}
