// The keys. With no GPU the clock stands still, so only the keys change things.
import test_tabs { BrowserTab, css, open_blank_tab, open_tab }
import ./game
import ./panel/keys
import ./testing/page { coins, is_chosen, press_all }

with test_tabs

test "the keyboard moves a fruit, bags it, and throws it out" {
  tab = open_tab("/")
  press_all(tab, ["down", "down", "x", "up", "x", "3", "x"])
  expect tab.has_text(css(".caption"), "Banana, at its best")
  expect coins(tab) == "39"
  tab.press("backspace")
  expect tab.has_text(css(".caption"), "Empty tray")
}

test "Backspace throws out the fruit in hand, and not the one that it's held over" {
  tab = open_tab("/")
  press_all(tab, ["down", "x", "down", "backspace"])
  expect tab.has_text(css(".caption"), "Banana, at its best")
  tab.press("up")
  expect tab.has_text(css(".caption"), "Empty tray")
}

test "F goes between Fast and Play, and P between Pause and Play" {
  tab = open_tab("/")
  tab.click("Pause")
  for (key, pace) in [("f", "Fast"), ("f", "Play"), ("f", "Fast"), ("p", "Pause"), ("p", "Play")] {
    tab.press(key)
    expect is_chosen(tab, pace)
  }
}

// ## Keys that are held down

// In a chord such as "mod+z", it's the last key that repeats.
fn hold(tab: BrowserTab, chord: Str, repeats: Int) {
  spelled = chord.replace("mod", "ctrl")
  held = spelled.split('+').list()
  for key in held { tab.key_down(key) }
  for _ in 0..repeats { tab.key_repeat(held[held.size - 1]) }
  for key in reverse held { tab.key_up(key) }
}

test "holding X for a second buys one bag" {
  tab = open_tab("/")
  press_all(tab, ["down", "3"])
  hold(tab, "x", 30)
  expect coins(tab) == "39"
}

// What a first visit shows once a key has been held, after some other keys were tapped.
fn screen_after(taps: [Str], key: Str, repeats: Int) -> Text {
  tab = open_blank_tab()
  tab.store(:local, game.storage_key, none)
  tab.visit("/")
  press_all(tab, taps)
  hold(tab, key, repeats)

  // This shows whether a fruit is in hand.
  press_all(tab, ["down", "x"])
  screen = tab.screen()
  tab.close()
  screen
}

test "a held key acts once, unless it's an arrow" {
  set_time_limit(5m)
  command = each(keys.commands())
  if command.id is :step(_) { return }
  for taps in [["down", "1", "right"], ["down", "3", "right"], ["down", "x", "down"]] {
    expect screen_after(taps, command.keys, 1) == screen_after(taps, command.keys, 0)
  }
}

test "a held arrow goes on from tray to tray" {
  tab = open_tab("/")
  hold(tab, "right", 6)
  expect tab.has_text(css(".caption"), "Open gap")
}

test "Z, Ctrl+Z and Cmd+Z each undo one move, even if held, and the usual keys for redo do nothing" {
  tab = open_tab("/")
  tab.press("3")
  for _ in 0..5 { press_all(tab, ["right", "x"]) }

  press_all(tab, ["ctrl+shift+z", "ctrl+y"])
  expect coins(tab) == "35"
  hold(tab, each("z", "ctrl+z", "meta+z"), 30)
  expect coins(tab) == "36"
}
