// The browser's Back and Forward. Chromium holds on to a page that has been left, and wakes it with
// its vars as they were. The simulated browser only loads it again, so these all run in Chromium.
import random
import test_tabs { BrowserTab, css, wait }
import ./game { storage_key }
import ./rules/calendar
import ./session { Session }
import ./testing/markets { at }
import ./testing/page {
  back_notice, card, clock, coins, drag, is_chosen, kept_text, kept_visit, marked_mornings,
  open_stall, press_all, refused_notice, second_morning, take_it, unreadable_notice,
}

with test_tabs

fn board(tab: BrowserTab) -> List<Text> {
  tab.texts(css(".timepiece, .special, .orders, .figures"))
}

fn expect_as_reloaded(tab: BrowserTab) {
  expect is_chosen(tab, "Pause") and is_chosen(tab, "Move") and tab.is_disabled("Undo")
  expect tab.texts(css(".alert")) == [back_notice]
}

test "Back and Forward find the order and the bags of a later visit, paused, and lose nothing" {
  set_time_limit(10m)
  tab = open_stall(:unseen)
  tab.click("Cloth")
  drag(tab, at(6, 1), at(6, 1))
  wait(1s)
  if each(false, true) { tab.click("Pause") }

  // A test can't go to another site, so the page in between is one of this site's files.
  for address in ["/licenses.txt", "/"] { tab.visit(address) }
  for button in [take_it, "Bag"] { tab.click(button) }
  for column in [1, 3] { drag(tab, at(1, column), at(1, column)) }
  wait(250ms)
  (left, text) = (board(tab), kept_text(tab))

  for _ in 0..2 { tab.back() }
  expect coins(tab) == "28" and board(tab) == left
  expect card(tab)[2] == "2 bananas for Wednesday 11:00"
  expect_as_reloaded(tab)
  wait(5s)
  expect kept_text(tab) == text
  tab.reload()
  expect board(tab) == left

  tab.click("Bag")
  drag(tab, at(1, 5), at(1, 5))
  for _ in 0..2 { tab.forward() }
  expect coins(tab) == "27"
  expect_as_reloaded(tab)
  wait(1s)
  expect kept_visit(tab).market.stall.covers[..5] == [:bag, :bare, :bag, :bare, :bag]
}

test "if the kept text was cut or removed meanwhile, Back gives a first visit, which is kept" {
  set_time_limit(10m)
  is_cut = each(true, false)
  tab = open_stall(:unseen)
  for button in ["Pause", "Bag"] { tab.click(button) }
  drag(tab, at(1, 1), at(1, 1))
  tab.click(second_morning)
  expect coins(tab) == "39" and marked_mornings(tab) == ["Tuesday"]
  text = kept_text(tab)
  tab.visit("/licenses.txt")
  tab.store(:local, storage_key, if is_cut { text[..text.size / 2] } else { none })

  tab.back()
  expect clock(tab) == "Monday 06:00" and coins(tab) == "40" and is_chosen(tab, "Play")
  expect is_chosen(tab, "Move") and marked_mornings(tab).is_empty() and tab.is_disabled("Undo")
  expect tab.texts(css(".alert")).join("") == if is_cut { unreadable_notice } else { "" }
  expect kept_visit(tab).market == Session().market
}

type Doing =
  | nothing
  | running_clock
  | bagging
  | holding_fruit
  | reading_help
  | being_asked
  | playing_unkept

// Does it, and leaves the page so.
fn be_busy(tab: BrowserTab, doing: Doing) {
  match doing {
    :nothing => {}
    :running_clock => tab.click("Play")
    :bagging => press_all(tab, ["right", "3", "x"])
    :holding_fruit => press_all(tab, ["down", "1", "x"])
    :reading_help => tab.click("How to play")
    :being_asked => tab.click("Start again")
    :playing_unkept => {
      tab.set_storage_full(true)
      tab.click("Play")
    }
  }

  // This ends between two ticks, so a running stall is a little ahead of what was last kept.
  wait(750ms)
}

fn time_and_purse(tab: BrowserTab) -> (Text, Text) { (clock(tab), coins(tab)) }

// One tab has three visits in its history, and wanders among them.
test "however a page was left, returning to it writes nothing, and finds the kept stall or its unkept one" {
  set_time_limit(10m)
  tab = open_stall(:unseen)
  for address in ["/?second", "/?third"] { tab.visit(address) }
  var dice = random.new(1), here = 2, unkept: List<(Text, Text)?> = [none, none, none]
  for _ in 0..40 {
    be_busy(tab, Doing.all[dice.below(Doing.all.size)])
    unkept[here] = if tab.is_visible(refused_notice) { time_and_purse(tab) } else { none }
    tab.set_storage_full(false)
    (text, market) = (kept_text(tab), kept_visit(tab).market)

    is_going_back = here == 2 or (here == 1 and dice.below(2) == 0)
    if is_going_back { tab.back() } else { tab.forward() }
    here += if is_going_back { -1 } else { 1 }
    wait(1s)
    expect kept_text(tab) == text and tab.count(css("dialog")) == 0
    if unkept[here] is some(own) {
      expect time_and_purse(tab) == own
        and is_chosen(tab, "Pause")
        and tab.is_visible(refused_notice)
    } else {
      expect time_and_purse(tab) == (calendar.day_and_time(market.time), "{market.coins}")
      expect_as_reloaded(tab)
    }
  }
}
