// Helpers for the page's tests: opening it, reading it and playing it.
import test_tabs { BrowserTab, css, open_blank_tab, wait }
import ../game { storage_key }
import ../kept { session_in }
import ../rules/grid { Tray }
import ../scene/camera
import ../session { Session }
import ./picture { look_after, on_canvas }

// ## Opening it

// The clock runs on a GPU's frames, so it stands still on the first two.
pub type Device =
  | no_gpu
  | phone   // It's upright, and has a touch screen.
  | unseen  // Nothing is drawn, which is much quicker, and no time has passed yet.
  | drawn   // The first frames have been drawn, for picture.tests to look at.

// With a `kept` text, that's what the page finds in the browser. A stall that's read is paused.
pub fn open_stall(device: Device, kept: Text? = none) -> BrowserTab {
  tab = open_blank_tab()
  match device {
    :no_gpu => {}
    :phone => {
      tab.add_touch_screen()
      tab.resize(390, 800)
    }
    :unseen => {
      tab.add_gpu()
      tab.set_gpu_drawing(false)
      tab.set_frame_rate(4)
    }
    :drawn => {
      tab.add_gpu()
      tab.resize(970, 480)
      tab.set_frame_rate(5)
    }
  }

  if kept is some(text) { tab.store(:local, storage_key, text) }
  tab.visit("/")
  if device == :drawn { look_after(tab, 0s) }
  tab
}

pub fn reload_with(tab: BrowserTab, text: Str) {
  tab.store(:local, storage_key, text)
  tab.reload()
}

// ## Reading it

pub const back_notice = "Your stall is as you left it, and paused."
pub const unreadable_notice = "The kept stall couldn't be read, so this is a new one."
pub const refused_notice = "This stall isn't being kept, because the browser refuses to store it."
pub const take_it = "Take for 10 coins"
pub const second_morning = css(".morning:nth-of-type(2)")

pub fn clock(tab: BrowserTab) -> Text { tab.texts(css("[role=timer]"))[0] }
pub fn coins(tab: BrowserTab) -> Text { tab.texts(css(".takings dd"))[0] }
pub fn caption(tab: BrowserTab) -> Text { tab.texts(css(".caption"))[0] }
pub fn refusals(tab: BrowserTab) -> List<Text> { tab.texts(css(".refusal")) }
pub fn card(tab: BrowserTab) -> List<Text> { tab.texts(css(".special header > *, .special p")) }
pub fn findings(tab: BrowserTab) -> List<Text> { tab.texts(css(".findings li")) }

// The button is a pace's or a tool's.
pub fn is_chosen(tab: BrowserTab, button: Str) -> Bool {
  tab.attribute(button, "aria-pressed") == "true"
}

pub fn marked_mornings(tab: BrowserTab) -> List<Text> {
  tab.texts(css(".morning[aria-pressed=true] b"))
}

pub fn kept_text(tab: BrowserTab) -> Text {
  tab.stored(:local, storage_key) else panic("nothing is kept")
}

pub fn kept_visit(tab: BrowserTab) -> Session {
  session_in(kept_text(tab)) else panic("it's unreadable")
}

// ## Playing it

pub fn press_all(tab: BrowserTab, keys: [Str]) {
  for key in keys { tab.press(key) }
}

// Points at a tray with the arrow keys, counting from 1 at the top left.
pub fn go_to(tab: BrowserTab, row: Int, column: Int) {
  for (key, count) in [("up", 6), ("left", 11), ("down", row - 1), ("right", column - 1)] {
    for _ in 0..count { tab.press(key) }
  }
}

pub fn point_at_tray(tab: BrowserTab, tray: Tray) {
  (left, top) = on_canvas(tab, camera.center_of(tray))
  tab.point_at(css("canvas"), left, top)
}

pub fn drag(tab: BrowserTab, from: Tray, to: Tray) {
  point_at_tray(tab, from)
  tab.pointer_down()
  point_at_tray(tab, to)
  tab.pointer_up()
}

// Runs a paused clock to `time`, and pauses it there. A fast frame can skip a tick, so it goes at
// Fast only until the clock starts with `fast_until`, such as "Tuesday 08". This uses the keys,
// since the mouse may be in the middle of a stroke.
pub fn play_to(tab: BrowserTab, time: Str, fast_until: Str = "") {
  tab.press("f")
  while not clock(tab).starts_with(fast_until) { wait(250ms) }
  tab.press("f")
  while clock(tab) != time { wait(250ms) }
  tab.press("p")
}
