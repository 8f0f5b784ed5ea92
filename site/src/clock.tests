// The clock, and the buttons and keys that set its pace.
import test_tabs { css, wait }
import ./testing/page { open_stall }

with test_tabs

test "a minute after Pause is pressed at Monday 06:00, it's still 06:00" {
  set_time_limit(5m)
  tab = open_stall(:unseen)
  if each(false, true) { tab.press("p") } else { tab.click("Pause") }
  before = tab.screen()
  wait(60s)
  expect tab.is_visible("Monday 06:00") and tab.texts(css(".gas dd"))[0] == "216,376"
  expect tab.screen() == before

  // Nor is the minute made up afterward.
  tab.click("Play")
  wait(500ms)
  expect tab.is_visible("Monday 06:10")
}

test "Pause stops a fast clock too, and the clock waits after an empty start" {
  set_time_limit(5m)
  tab = open_stall(:unseen)
  tab.click("Fast")
  wait(1s)
  for button in each<List<Text>>(["Pause"], ["Start empty", "Empty it"]) { tab.click(button) }
  before = tab.screen()
  wait(10s)
  expect tab.screen() == before and not tab.is_visible("Monday 06:00")
}

test "a morning's ten minutes take 0.45 seconds, or a third of that when the clock is fast" {
  set_time_limit(5m)
  (button, time) = each(("Play", "Monday 07:10"), ("Fast", "Monday 09:30"))
  tab = open_stall(:unseen)
  tab.click("Pause")
  wait(1s)
  tab.click(button)
  wait(3.25s)
  expect tab.is_visible(time)
}
