// The stall through a reload. A tab with no GPU has a clock that stands still.
import shading { vec2 }
import test_tabs { BrowserTab, css, open_blank_tab, open_tab, role, wait }
import ./kept { text_of }
import ./rules/calendar { day, hour }
import ./session { Session }
import ./testing/kept_texts { edits, kept_in_mid_raid, stall_with_counts, with_value }
import ./testing/page {
  back_notice, clock, coins, is_chosen, kept_text, kept_visit, marked_mornings, open_stall,
  point_at_tray, press_all, refused_notice, reload_with, second_morning, unreadable_notice,
}
import ./testing/picture {
  hurry, is_green, is_yellow, look_after, shows_bag, shows_gap, shows_near, tray_shows,
}
import ./testing/visits { visit_at }

with test_tabs

// An empty start, with a bagged banana in the top left tray and a gap in the third.
fn arrange(tab: BrowserTab) {
  for button in ["Start empty", "Empty it"] { tab.click(button) }
  press_all(tab, ["down", "x", "3", "x", "right", "right", "4", "x"])
}

fn expect_arranged(tab: BrowserTab) {
  expect tab.is_visible("Monday 15:00") and is_chosen(tab, "Pause") and coins(tab) == "58"
  expect not tab.is_checked("The stallholder helps")
  stall = kept_visit(tab).market.stall
  expect stall.covers[..4] == [:bag, :bare, :gap, :bare] and stall.trays[0]?.kind == :banana
}

fn expect_opening(tab: BrowserTab) {
  expect tab.is_visible("Monday 06:00") and is_chosen(tab, "Play") and coins(tab) == "40"
  expect tab.is_checked("The stallholder helps") and not tab.is_visible(back_notice)
}

test "a first visit plays, with no notice" {
  tab = open_tab("/")
  expect_opening(tab)
  expect tab.count(css(".alert")) == 0
}

test "moves that were made while paused come back after a reload, or on a later visit" {
  var tab = open_tab("/")
  arrange(tab)
  if each(false, true) {
    tab.reload()
  } else {
    tab.close()
    wait(48h)
    tab = open_tab("/")
  }

  expect_arranged(tab)
  tab.press("down")
  expect tab.texts(css(".caption")) == ["Banana, green · misses the next four mornings · gas 0"]
  press_all(tab, ["right", "right"])
  expect tab.has_text(css(".caption"), "Open gap")
}

test "a stall that was kept straight after a move comes back with that move in its dates" {
  var visit = Session()
  visit.exchange(17, 22)
  tab = open_stall(:no_gpu, kept: text_of(visit))
  press_all(tab, ["down", "down", "down"])
  for _ in 0..10 { tab.press("right") }
  expect tab.texts(css(".caption"))
    == ["Pear, green · ripe for Tuesday · at its best from Monday 23:20 · gas 0"]
}

test "a line says that the stall is back, until the clock is started or the stall is replaced" {
  tab = open_stall(:no_gpu, kept: text_of(Session()))
  tab.click("Pause")
  press_all(tab, ["down", "2", "x"])
  expect tab.texts(css(".alert")) == [back_notice]
  match each(0..5) {
    0 => tab.click("Play")
    1 => tab.click("Fast")
    2 => tab.press("p")
    3 => tab.press("f")
    else => arrange(tab)
  }

  tab.click("Pause")
  expect tab.count(css(".alert")) == 0
}

test "the stallholder's switch is kept, and so is a tray that was claimed but looks the same" {
  tab = open_tab("/")
  tab.click("The stallholder helps")
  tab.reload()
  expect not tab.is_checked("The stallholder helps")

  // Tray 6 is a gap, so there's nothing in it to throw out.
  for _ in 0..7 { tab.press("right") }
  tab.press("backspace")
  expect kept_visit(tab).stallholder.hands_off_until[6] == 6 * hour + 3 * day
}

test "a fruit that was being dragged is in its old tray" {
  tab = open_tab("/")
  press_all(tab, ["down", "x", "down"])
  tab.reload()
  expect kept_visit(tab) == Session()
  tab.press("down")
  expect tab.has_text(css(".caption"), "Apple")
}

test "reloaded as the monkey runs home, the stall waits, and then goes on as it would have" {
  set_time_limit(5m)
  tab = open_stall(:unseen)
  tab.click("Fast")
  wait(20s)
  tab.click("Play")
  for _ in 0..100 {
    if not tab.is_visible("Tuesday 13:30") { wait(250ms) }
  }

  board = tab.texts(css(".timepiece, .orders, .figures"))
  tab.reload()
  wait(5s)
  expect tab.is_visible("Tuesday 13:30") and is_chosen(tab, "Pause")
  expect tab.texts(css(".figures dd")) == ["120", "2", "3", "554,937", "22,756", "532,181"]
  expect tab.texts(css(".timepiece, .orders, .figures")) == board
  expect kept_visit(tab).market.monkey.errand is :fleeing(loot) and loot.kind == :banana

  tab.click("Fast")
  wait(45s)
  (played, unbroken) = (kept_visit(tab), visit_at(kept_visit(tab).market.time))
  expect played.market.time >= 4 * day + 12 * hour and played.market == unbroken.market
  expect played.forecast == unbroken.forecast and played.stallholder == unbroken.stallholder
}

test "the picture has the kept fruit, covers and loot, even with the largest counts allowed" {
  set_time_limit(5m)
  tab = open_stall(:drawn)
  arrange(tab)
  tab.reload()
  look_after(tab, 1s)
  expect shows_bag(tab, 0) and tray_shows(tab, 0, is_green) and shows_gap(tab, 2)
  expect not shows_bag(tab, 1) and not tray_shows(tab, 11, is_green)

  reload_with(tab, kept_in_mid_raid())
  look_after(tab, 0s)
  expect shows_near(tab, vec2(9.38, 0.42), 0.1, is_yellow)

  reload_with(tab, stall_with_counts(1 << 50))
  hurry(tab, 3s)
  expect tray_shows(tab, 71, is_green) and kept_text(tab) != stall_with_counts(1 << 50)
}

test "a stall that's paused between two ticks is kept just there" {
  set_time_limit(5m)
  tab = open_stall(:unseen)
  for button in ["Start empty", "Empty it"] { tab.click(button) }
  wait(1s)
  tab.click("Play")
  wait(250ms)
  tab.click("Pause")

  // An afternoon's tick takes 0.3 seconds.
  expect tab.is_visible("Monday 15:00") and kept_visit(tab).part_of_tick == 0.25 / 0.3
}

test "a kept stall that's cut off or has too much gas gives a first visit, and a notice" {
  text = kept_in_mid_raid()
  tab = open_stall(
    :no_gpu,
    kept: each(text[..text.size / 2], with_value(text, "market.stall.air.gas.0", "21"), ""),
  )
  expect_opening(tab)
  expect tab.texts(role(:alert)) == [unreadable_notice]
  for button in ["Pause", "Play"] { tab.click(button) }
  expect tab.is_visible(unreadable_notice)
  tab.click("Dismiss")
  expect tab.count(css(".alert")) == 0 and kept_visit(tab) == Session()
}

// A page has the browser's parser, and a panic as it opened would come again on every visit.
test "the page refuses each impossible stall too, and opens whatever is kept" {
  set_time_limit(5m)
  (tab, text) = (open_tab("/"), kept_in_mid_raid())
  var damaged = edits.map(((path, _, impossible)) => with_value(text, path, impossible))
  damaged.extend(["null", "[".repeat(100_000), "9".repeat(1_000_000), stall_with_counts(1 << 56)])
  for path in [
    "market.time", "market.stall.trays.0.age", "forecast.mornings.0.date", "part_of_tick",
  ] {
    for number in ["1e400", "{1 << 56}", "{Int.max_value()}"] {
      damaged.push(with_value(text, path, number))
    }
  }

  for one in damaged {
    reload_with(tab, one)
    expect tab.is_visible(unreadable_notice) and tab.is_visible("Monday 06:00")
  }
}

test "if the browser refuses to keep the stall, play goes on, with a notice for as long as it does" {
  tab = open_tab("/")
  tab.set_storage_full(true)
  press_all(tab, ["down", "3", "x"])
  expect coins(tab) == "39" and tab.texts(role(:alert)) == [refused_notice]
  tab.set_storage_full(false)
  press_all(tab, ["right", "x"])
  expect not tab.is_visible(refused_notice) and kept_visit(tab).market.coins == 38
}

test "the clock runs on while the browser refuses to keep the stall" {
  set_time_limit(5m)
  tab = open_stall(:unseen)
  tab.set_storage_full(true)
  wait(3s)
  expect tab.is_visible(refused_notice) and tab.is_visible("Monday 07:00")
}

test "two tabs each play their own stall, and the one that changed last is kept whole" {
  first = open_tab("/")
  second = open_tab("/")
  press_all(first, ["down", "3", "x"])
  arrange(second)
  expect coins(first) == "39" and first.is_visible("Monday 06:00")
  expect_arranged(second)

  press_all(first, ["right", "x"])
  var expected = Session()
  for tray in [0, 1] { expected.set_cover(tray, :bag) }
  expect kept_visit(first) == expected and coins(second) == "58"
  second.reload()
  expect coins(second) == "38" and second.is_visible("Monday 06:00")
}

test "opening a paused tab, looking round it and closing it changes nothing that's kept" {
  set_time_limit(5m)
  first = open_stall(:unseen)
  arrange(first)

  // The kept forecast is behind as the second tab opens, and its catching up isn't a change.
  second = open_blank_tab()
  second.set_gpu_drawing(false)
  second.set_frame_rate(4)
  before = kept_text(first)
  second.visit("/")
  expect second.is_visible(back_notice) and kept_text(first) == before
  press_all(first, ["right", "x"])
  text = kept_text(first)
  wait(2s)
  point_at_tray(second, 0)
  second.pointer_down()
  second.pointer_up()
  for target in ["Pause", "Cloth", second_morning] { second.click(target) }
  second.hide()
  second.show()
  wait(1s)
  second.close()
  expect kept_text(first) == text and kept_visit(first).market.stall.covers[3] == :gap
}

test "Start again changes nothing if it's declined, and otherwise replaces the kept stall" {
  tab = open_tab("/")
  arrange(tab)
  tab.reload()
  (screen, text) = (tab.screen(), kept_text(tab))
  for button in ["Start again", "Cancel"] { tab.click(button) }
  expect tab.screen() == screen and kept_text(tab) == text

  for button in ["Start again", "Reset it"] { tab.click(button) }
  expect_opening(tab)
  tab.reload()
  expect tab.is_visible("Monday 06:00") and is_chosen(tab, "Pause") and coins(tab) == "40"
  expect kept_visit(tab) == Session()
}

test "Start again leaves no tool, mark, pace, notice or fruit in hand from before" {
  first_visit = open_tab("/", browser: "another")
  tab = open_stall(:no_gpu, kept: each("cut off", kept_in_mid_raid()))
  press_all(tab, each<List<Str>>(["down", "x", "f"], ["down", "4"]))
  tab.click(second_morning)
  for button in ["Start again", "Reset it"] { tab.click(button) }
  pressed = css("[aria-pressed=true]")
  expect tab.texts(pressed) == first_visit.texts(pressed)
  for one in [tab, first_visit] { press_all(one, ["down", "right", "x"]) }
  expect tab.texts(css("main")) == first_visit.texts(css("main")) and kept_visit(tab) == Session()
}

test "Start empty leaves no mark, pace or notice, and gives Banana as the tool until a reload" {
  tab = open_stall(:no_gpu, kept: each<Text?>(none, "cut off", text_of(Session())))
  tab.click("Pause")
  for marked in ["Tuesday", "", "Tuesday"] {
    tab.click(second_morning)
    expect marked_mornings(tab).join("") == marked
  }

  for button in ["Gap", "Fast", "Start empty", "Empty it"] { tab.click(button) }
  expect clock(tab) == "Monday 15:00" and is_chosen(tab, "Pause") and coins(tab) == "60"
  expect not tab.is_checked("The stallholder helps") and is_chosen(tab, "Banana")
  expect marked_mornings(tab).is_empty() and tab.count(css(".alert")) == 0
  tab.reload()
  expect is_chosen(tab, "Move") and tab.texts(css(".alert")) == [back_notice]
}

test "after Start empty the keys point at the same tray, and after Start again at none" {
  (buttons, words) =
    each((["Start empty", "Empty it"], "Empty tray · gas 0"), (["Start again", "Reset it"], ""))
  tab = open_tab("/")
  tab.press("down")
  for button in buttons { tab.click(button) }
  expect tab.texts(css(".caption")).join("") == words
}

test "a fresh start replaces another tab's stall, even if this tab's was just as fresh" {
  (fresh, buttons) =
    each((Session(), ["Start again", "Reset it"]), (Session.empty(), ["Start empty", "Empty it"]))
  first = open_stall(:no_gpu, kept: text_of(fresh))
  arrange(open_tab("/"))
  for button in buttons { first.click(button) }
  expect kept_visit(first) == fresh
}
