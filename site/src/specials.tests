// The cook's special orders on the page. A tab with no GPU has a clock that stands still.
import shading { vec2 }
import test_tabs { BrowserTab, TestColor, css, open_blank_tab, open_tab, wait }
import ./game { storage_key }
import ./kept { text_of }
import ./rules/calendar { day, hour }
import ./rules/grid { Tray }
import ./scene/camera { center_of }
import ./session { Session }
import ./testing/kept_texts { before_the_cook, with_ribbons, with_value }
import ./testing/markets { at, wednesday_at_11 }
import ./testing/page {
  caption, card, clock, coins, drag, findings, go_to, is_chosen, open_stall, play_to, press_all,
  refusals, reload_with, take_it, unreadable_notice,
}
import ./testing/picture { brightness, color, colors_along, is_yellow, look_after, shows_near }
import ./testing/visits {
  first_special_at, fourth_friday_at_11, last_special_offered, last_special_taken, play_until,
  visit_at, visit_with_ribbons,
}

with test_tabs

fn use_ribbon(tab: BrowserTab, row: Int, column: Int) {
  go_to(tab, row, column)
  press_all(tab, ["9", "x"])
}

test "pointing at a fruit says when it will be at its best, unless the monkey takes it first" {
  tab = open_tab("/")
  go_to(tab, 2, 10)
  expect caption(tab)
    .starts_with("Banana, green · ripe for Wednesday · at its best from Wednesday 00:30 · gas")
  go_to(tab, 2, 12)
  expect caption(tab).starts_with("Banana, green") and not caption(tab).contains("best")
}

test "a fruit is ripe for a morning if it's ripe for one of its kind's customers, whatever they buy" {
  tab = open_tab("/")
  for (row, column, outlook) in [
    (3, 11, "ripe for Wednesday"),
    (3, 4, "ripe for Monday"),
    (4, 4, "ripe for Monday"),   // From 08:10, between the pear customers at 08:00 and 09:30.
    (6, 5, "ripe for Tuesday"),  // From Monday 10:00, and that day's orange customer came at 07:30.
    (2, 9, "misses the next four mornings"),
  ] {
    go_to(tab, row, column)
    expect caption(tab).split_text(" · ").list()[1] == outlook
  }
}

test "a ribbon that's refused says why" {
  first = open_tab("/", browser: "another")
  use_ribbon(first, 2, 10)
  expect refusals(first) == ["Ribbons are for the cook's fruit, so take his order first."]
  expect not caption(first).contains("ribboned")

  tab = open_stall(:no_gpu, kept: text_of(visit_with_ribbons([])))
  for (row, column, why) in [
    (2, 7, "That fruit isn't green any more, so a ribbon can't be tied or untied."),
    (3, 12, "The cook's order has no pears in it."),
    (1, 7, "That tray has no fruit to tie a ribbon on."),
    (2, 10, ""),
    (5, 10, ""),
    (5, 12, "All the bananas that the cook wants have ribbons already."),
  ] {
    use_ribbon(tab, row, column)
    expect refusals(tab).join("") == why and caption(tab).contains("ribboned") == (why == "")
  }

  tab.click("Move")
  expect refusals(tab).is_empty() and coins(tab) == "30"
}

test "a ribbon can be untied at 23:40, but not once its banana is turning" {
  (time, start) =
    each((23 * hour + 4, "Banana, green ·"), (23 * hour + 5, "Banana, turning, ribboned"))
  tab = open_stall(:no_gpu, kept: text_of(first_special_at(time)))
  use_ribbon(tab, 2, 10)
  expect caption(tab).starts_with(start) and refusals(tab).size == Int(time == 23 * hour + 5)
}

// ## The card

const first_offer: List<Text> = [
  "Cook's order 1",
  "pays 25 · 0 rosettes",
  "2 bananas at their best, in 2 days",
]

// Pauses the opening stall, switches the help off, takes order 1 and ribbons these trays.
fn plan_first_special(tab: BrowserTab, trays: [(Int, Int)]) {
  for button in ["Pause", "The stallholder helps", take_it] { tab.click(button) }
  for (row, column) in trays { use_ribbon(tab, row, column) }
  wait(250ms)
}

test "order 1 is taken, planned and filled, through two reloads, and then order 2 is offered" {
  set_time_limit(10m)
  expect card(open_tab("/", browser: "another")) == first_offer
  tab = open_stall(:unseen)
  plan_first_special(tab, [(2, 10), (5, 10)])
  expect coins(tab) == "30" and not tab.is_visible(take_it)
  plan = card(tab)
  expect plan[2..4] == ["2 bananas for Wednesday 11:00", "Ribbons still to tie: none"]
  expect plan[4].starts_with("It will be filled.")
  expect findings(tab) == ["banana 2,10 at its best", "banana 5,10 at its best"]

  play_to(tab, "Tuesday 09:00", fast_until: "Tuesday 08")
  tab.reload()
  expect card(tab) == plan and findings(tab).size == 2
  play_to(tab, "Wednesday 10:50", fast_until: "Wednesday 09")
  expect coins(tab) == "164"
  play_to(tab, "Wednesday 11:00")
  for _ in 0..2 {
    expect coins(tab) == "189"
      and card(tab) == [
        "Cook's order 2",
        "pays 35 · 1 rosette",
        "3 pears at their best, in 2 days",
        "On Wednesday the cook took 2 bananas, all at their best, and paid 25 coins.",
      ]
    tab.reload()
  }

  tab.click(take_it)
  expect card(tab)[2..4] == ["3 pears for Friday 11:00", "Ribbons still to tie: 3 pears"]
  expect tab.count(css(".report")) == 0 and coins(tab) == "179"
}

test "README.md's first game wins a rosette, at whichever hour of Monday the player pauses" {
  set_time_limit(120s)
  var visit = visit_at(each(6..=23) * hour)
  visit.has_help = false
  visit.take_special()
  for tray in [at(2, 10), at(5, 10)] { expect visit.set_ribbon(tray, true) is none }
  expect verdict(open_stall(:no_gpu, kept: text_of(visit))) == sure_verdict
  play_until(edit visit, wednesday_at_11)
  expect visit.market.cook.rosettes == 1
}

test "the last order's ribbons are counted as so many of each kind, until one is tied" {
  tab = open_stall(:no_gpu, kept: text_of(last_special_offered()))
  expect card(tab)[2] == "2 of each kind at their best, in 2 days"
  tab.click(take_it)
  expect card(tab)[3] == "Ribbons still to tie: 2 of each kind"
  press_all(tab, ["down", "5", "x", "9", "x"])
  expect card(tab)[3] == "Ribbons still to tie: 1 banana, 2 pears, 2 apples, 2 oranges"
}

test "the card says that a bagged banana will be late, until a gap is opened beside it" {
  set_time_limit(5m)
  tab = open_stall(:unseen)
  plan_first_special(tab, [(2, 10), (2, 11)])
  expect card(tab)[4].starts_with("It won't be filled.")
  expect findings(tab) == ["banana 2,10 at its best", "banana 2,11 not yet at its best"]
  go_to(tab, 3, 11)
  press_all(tab, ["4", "x"])
  wait(250ms)
  expect card(tab)[4].starts_with("It will be filled.")
  expect findings(tab) == ["banana 2,10 at its best", "banana 2,11 at its best"]
}

const sure_verdict = "It will be filled."
const likely_verdict = "It will be filled, unless the stallholder upsets it."

// The card's verdict, without the heading of its list.
fn verdict(tab: BrowserTab) -> Text { tab.texts(css(".verdict"))[0].cut_text("He'll").0.trim() }

test "the card warns of the stallholder while she helps, and its plain promise is kept" {
  set_time_limit(10m)
  tab = open_stall(:unseen)
  for button in ["Pause", take_it] { tab.click(button) }
  wait(250ms)
  expect verdict(tab) == "It won't be filled."
  for column in [9, 10] { use_ribbon(tab, 5, column) }
  wait(250ms)
  for words in [likely_verdict, sure_verdict, likely_verdict] {
    expect verdict(tab) == words
    tab.click("The stallholder helps")
  }

  expect verdict(tab) == sure_verdict
  play_to(tab, "Wednesday 11:00", fast_until: "Wednesday 09")
  expect card(tab)[1] == "pays 35 · 1 rosette"
}

// Of the opening stall's green bananas, these are the nearest to being right for order 1.
const green_bananas = [at(2, 9), at(2, 10), at(2, 11), at(5, 9), at(5, 10), at(5, 11)]

// The page reads each stall from its storage, and the same stall is then played out by the rules.
test "whichever bananas are ribboned, and whenever the card is read, a plain promise is kept" {
  set_time_limit(10m)
  tab = open_tab("/")
  var promises = 0
  for place, one in green_bananas {
    for other in green_bananas[..place] {
      var visit = visit_with_ribbons([one, other])
      visit.has_help = true
      for time in [0, day + 18 * hour] {
        play_until(edit visit, time)
        for has_help in [true, false] {
          var played = copy visit
          played.has_help = has_help
          reload_with(tab, text_of(played))
          if verdict(tab) != sure_verdict { continue }
          play_until(edit played, wednesday_at_11)
          expect played.market.cook.rosettes == 1
          promises += 1
        }
      }
    }
  }

  expect promises > 0
}

test "the card foresees a theft, and afterward has that ribbon still to tie" {
  set_time_limit(5m)
  var visit = visit_with_ribbons([at(2, 8), at(2, 9)])
  foreseen: List<Text> = ["banana 2,8 past its best", "banana 2,9 stolen"]
  first = open_stall(:unseen)
  plan_first_special(first, [(2, 8), (2, 9)])
  expect findings(first) == foreseen

  play_until(edit visit, day + 21 * hour + 4)
  tab = open_stall(:unseen, kept: text_of(visit))
  expect findings(tab) == foreseen and card(tab)[3] == "Ribbons still to tie: none"
  play_to(tab, "Tuesday 21:50")
  expect findings(tab) == [foreseen[0]] and card(tab)[3] == "Ribbons still to tie: 1 banana"
}

test "after a miss the same order is offered, and the card says why until it's taken" {
  (trays, purse, why) = each<(List<Tray>, Text, Text)>(
    ([at(2, 10), at(2, 11)], "166", "Not yet at its best: 1 banana."),
    ([at(2, 8), at(2, 9)], "168", "Not there with a ribbon: 1 banana. Past its best: 1 banana."),
  )
  var visit = visit_with_ribbons(trays)
  play_until(edit visit, wednesday_at_11 + 12 * hour)
  tab = open_stall(:no_gpu, kept: text_of(visit))
  expect card(tab) == first_offer + ["On Wednesday the cook took nothing. {why}"]
  expect coins(tab) == purse
  tab.click(take_it)
  expect tab.count(css(".report")) == 0
}

test "an order can't be taken with 9 coins, and with 10 it leaves none" {
  tab = open_stall(:no_gpu, kept: with_value(text_of(Session()), "market.coins", "9"))
  expect tab.is_disabled(take_it) and card(tab)[3] == "It can't be taken with fewer than 10 coins."
  reload_with(tab, with_value(text_of(Session()), "market.coins", "10"))
  expect card(tab) == first_offer
  tab.click(take_it)
  expect coins(tab) == "0"
}

test "a kept stall with three ribbons for order 1 can't be read" {
  tab = open_stall(
    :no_gpu,
    kept: with_value(text_of(first_special_at(0)), "market.stall.trays.59.has_ribbon", "true"),
  )
  expect tab.is_visible(unreadable_notice) and card(tab) == first_offer
}

test "a stall from before the cook opens as it was, with its fruit's times and order 1 on offer" {
  tab = open_stall(:no_gpu, kept: before_the_cook)
  expect tab.is_visible("Tuesday 13:30") and not tab.is_visible(unreadable_notice)
  expect tab.texts(css(".takings dd")) == ["120", "2", "3"] and card(tab) == first_offer
  go_to(tab, 2, 10)
  expect caption(tab).contains("ripe for Wednesday · at its best from Wednesday")
}

test "a stall that an earlier release kept in the middle of order 1 opens as it was, and fills it" {
  set_time_limit(10m)
  tab = open_stall(:unseen, kept: with_ribbons)
  expect clock(tab) == "Tuesday 09:00" and is_chosen(tab, "Pause")
  expect tab.texts(css(".takings dd")) == ["122", "1", "2"] and verdict(tab) == sure_verdict
  play_to(tab, "Wednesday 11:00", fast_until: "Wednesday 09")
  expect coins(tab) == "189" and card(tab)[1] == "pays 35 · 1 rosette"
}

test "the fifth rosette wins, the stall plays on with no offer, and a fresh start clears it all" {
  set_time_limit(5m)
  var visit = last_special_taken()
  play_until(edit visit, fourth_friday_at_11 - 1)
  tab = open_stall(:unseen, kept: text_of(visit))
  expect coins(tab) == "34"
  play_to(tab, "Friday 11:00")
  won = card(tab)
  expect coins(tab) == "134" and won[0].ends_with("Won on day 26, with 2 missed.")
  tab.reload()
  expect card(tab) == won and not tab.is_visible(take_it)
  expect tab.texts(css(".morning b"))[0] == "Friday"
  play_to(tab, "Friday 14:00", fast_until: "Friday 13")
  expect card(tab) == won and tab.texts(css(".morning b"))[0] == "Saturday feast"

  for button in each(["Start again", "Reset it"], ["Start empty", "Empty it"]) { tab.click(button) }
  expect card(tab) == first_offer
}

test "at 1280 by 760, the fullest card and the four mornings show without scrolling" {
  set_time_limit(5m)
  var visit = last_special_taken()

  // Bagged apart, the pears and oranges get the longest finding, and these columns have the longest
  // numbers. Left together, they get the longest verdict.
  is_apart = each(true, false)
  if is_apart {
    for tray, apart in [9, 11, 22, 33, 35, 46, 57, 59] {
      visit.exchange(tray, apart)
      visit.set_cover(apart, :bag)
    }
  }

  tab = open_blank_tab()
  tab.resize(1280, 760)
  tab.store(:local, storage_key, text_of(visit))
  tab.visit("/")
  tab.set_storage_full(true)
  tab.click("The stallholder helps")
  tab.scroll_by(css(".chalkboard"), 0.0, -1000.0)
  expect tab.count(css(".alert")) == 2 and findings(tab).size == 8
  if is_apart {
    expect findings(tab).count(text => text.ends_with("not yet at its best")) == 4
  } else {
    expect verdict(tab) == likely_verdict
  }

  (top, last) = (tab.bounding_box(css("h1")), tab.bounding_box(css(".morning:last-of-type")))
  expect top.y > 0.0 and last.y + last.height < 753.0
  expect top.y < tab.bounding_box("Undo").y < last.y
  expect not tab.overflows_horizontally(css(".chalkboard"))
}

// ## The picture

fn is_violet(seen: TestColor) -> Bool { seen.b > seen.g + 60 and seen.r > seen.g + 40 }

fn shows_ribbon(tab: BrowserTab, tray: Tray) -> Bool {
  shows_near(tab, center_of(tray) - vec2(0.18, 0.2), 0.07, is_violet)
}

fn rosettes_shown(tab: BrowserTab) -> Int {
  [3.1, 4.55, 6, 7.45, 8.9].count(x => shows_near(tab, vec2(F32(x), -2.26), 0.25, is_violet))
}

fn shows_cook(tab: BrowserTab) -> Bool { brightness(color(tab, 12.4, 6.2)) > 220 }

fn look_at(tab: BrowserTab, visit: Session) {
  reload_with(tab, text_of(visit))
  look_after(tab, 0s)
}

test "a ribbon that's tied with the pointer shows under any cover, and goes with its fruit" {
  set_time_limit(5m)
  tab = open_stall(:drawn)
  for button in ["Pause", take_it, "Ribbon"] { tab.click(button) }
  drag(tab, at(2, 10), at(2, 12))
  tab.click("Cloth")
  drag(tab, at(2, 10), at(2, 10))
  look_after(tab, 1s)
  expect [9, 10, 11, 12].map(column => shows_ribbon(tab, at(2, column)))
    == [false, true, true, false]

  tab.click("Move")
  drag(tab, at(2, 10), at(5, 12))
  look_after(tab, 1s)
  expect shows_ribbon(tab, at(5, 12)) and not shows_ribbon(tab, at(2, 10))
}

test "the cook is seen at the stall, and leaves with the bananas and a rosette on the awning" {
  set_time_limit(5m)
  (tab, basket) = (open_stall(:drawn), vec2(12.4, 7.48))
  tab.click("Pause")
  expect not shows_cook(tab)
  look_at(tab, first_special_at(wednesday_at_11 - 1))
  expect shows_cook(tab) and rosettes_shown(tab) == 0 and shows_ribbon(tab, at(5, 10))
  tab.click("Play")
  wait(600ms)
  tab.click("Pause")
  look_after(tab, 2s)
  expect shows_cook(tab) and rosettes_shown(tab) == 1 and not shows_ribbon(tab, at(5, 10))
  expect shows_near(tab, basket, 0.1, is_yellow)
}

test "a win has five rosettes and confetti, and a fresh start has neither" {
  set_time_limit(5m)
  var visit = last_special_taken()
  play_until(edit visit, fourth_friday_at_11)
  tab = open_stall(:drawn)
  tab.click("Pause")
  look_at(tab, visit)
  expect rosettes_shown(tab) == 5 and shows_confetti(tab)
  for button in ["Start empty", "Empty it"] { tab.click(button) }
  look_after(tab, 1s)
  expect rosettes_shown(tab) == 0 and not shows_confetti(tab)
}

// The lower trays are empty, and so dark.
fn shows_confetti(tab: BrowserTab) -> Bool {
  colors_along(tab, vec2(0.2, 2.5), vec2(11.8, 5.5), 200).any(seen => brightness(seen) > 170)
}
