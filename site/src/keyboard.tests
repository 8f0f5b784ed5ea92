// Keys that are held down. With no GPU the clock stands still, so only the keys change things.
import test_tabs { BrowserTab, css, open_tab }

with test_tabs

fn hold(tab: BrowserTab, key: Str, repeats: Int) {
  tab.key_down(key)
  for _ in 0..repeats { tab.key_repeat(key) }
  tab.key_up(key)
}

test "holding X for a second buys one bag" {
  tab = open_tab("/")
  for key in ["down", "3"] { tab.press(key) }
  hold(tab, "x", 30)
  expect tab.texts(css(".takings dd"))[0] == "39"
}
