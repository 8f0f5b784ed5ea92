// The page on an upright phone. With no GPU the clock stands still, so only fingers change things.
import shading { Vec2 }
import test_tabs { BrowserTab, css }
import ./rules/grid { Tray }
import ./scene/camera { center_of }
import ./testing/page { caption, open_stall }
import ./testing/picture { on_canvas }
import ./testing/player { street }

with test_tabs

fn land(tab: BrowserTab, at: Vec2, finger: Int = 1) {
  (left, top) = on_canvas(tab, at)
  tab.finger_down(css("canvas"), left, top, finger: finger)
}

fn slide(tab: BrowserTab, to: Vec2, finger: Int = 1) {
  (left, top) = on_canvas(tab, to)
  tab.finger_move(css("canvas"), left, top, finger: finger)
}

fn tap_tray(tab: BrowserTab, tray: Tray) {
  land(tab, center_of(tray))
  tab.finger_up()
}

// The first word of each tray's caption, which stays after the finger has lifted.
fn contents(tab: BrowserTab, trays: [Tray]) -> List<Text> {
  tab.tap("Move")
  trays.map(tray => {
    tap_tray(tab, tray)
    Text(caption(tab).replace(",", "").cut(' ').0)
  })
}

test "a finger drags a fruit to another tray, or off the display" {
  set_time_limit(5m)
  tab = open_stall(:phone)
  expect not tab.overflows_horizontally(css("html"))
  expect contents(tab, [2, 62, 13]) == ["Apple", "Orange", "Banana"]
  for (from, to) in [(Tray(2), center_of(62)), (Tray(13), street)] {
    land(tab, center_of(from))
    slide(tab, to)
    tab.finger_up()
  }

  expect contents(tab, [2, 62, 13]) == ["Orange", "Apple", "Empty"]
}

test "a stroke acts on every tray on its way, but two taps don't act on those between them" {
  set_time_limit(5m)
  tab = open_stall(:phone)
  tab.tap("Gap")
  tap_tray(tab, 12)
  tap_tray(tab, 15)
  land(tab, center_of(48))
  slide(tab, center_of(50))
  tab.finger_up()
  expect contents(tab, [12, 13, 14, 15]) == ["Open", "Banana", "Banana", "Open"]
  expect contents(tab, [48, 49, 50, 51]) == ["Open", "Open", "Open", "Banana"]
}

test "an interrupted drag leaves the fruit where it was, and the next drag works" {
  set_time_limit(5m)
  tab = open_stall(:phone)
  land(tab, center_of(2))
  slide(tab, street)
  tab.cancel_touch()
  expect contents(tab, [2]) == ["Apple"]
  land(tab, center_of(2))
  slide(tab, street)
  tab.finger_up()
  expect contents(tab, [2]) == ["Empty"]
}

test "two fingers don't open gaps in the trays between them" {
  set_time_limit(5m)
  tab = open_stall(:phone)
  tab.tap("Gap")
  land(tab, center_of(12))
  land(tab, center_of(17), finger: 2)
  slide(tab, center_of(13))
  slide(tab, center_of(16), finger: 2)
  tab.finger_up(finger: 2)
  tab.finger_up()
  expect contents(tab, [12, 13, 14, 15, 16, 17])
    == ["Open", "Banana", "Banana", "Banana", "Open", "Open"]
}

test "a thumb that rests on the street doesn't throw out the fruit that a finger drags" {
  set_time_limit(5m)
  tab = open_stall(:phone)
  land(tab, street, finger: 2)
  land(tab, center_of(2))
  slide(tab, street + 0.3, finger: 2)
  tab.finger_up(finger: 2)
  slide(tab, center_of(62))
  tab.finger_up()
  expect contents(tab, [2, 62]) == ["Orange", "Apple"]
}

test "Undo is among the tools, and takes back a finger's whole stroke" {
  set_time_limit(5m)
  tab = open_stall(:phone)
  (undo, orange) = (tab.bounding_box("Undo"), tab.bounding_box("Orange"))
  expect undo.y == orange.y and undo.y + undo.height < 800.0
  tab.tap("Gap")
  land(tab, center_of(48))
  slide(tab, center_of(49))
  tab.finger_up()
  expect contents(tab, [48, 49]) == ["Open", "Open"]
  tab.tap("Undo")
  expect contents(tab, [48, 49]) == ["Banana", "Banana"] and tab.is_disabled("Undo")
}
