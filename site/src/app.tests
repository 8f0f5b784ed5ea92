import shading { vec2 }
import test_tabs { css, open_tab, wait }
import ./panel/toolbox { Choice }
import ./testing/page { coins, drag, open_stall, point_at_tray, press_all, second_morning }
import ./testing/picture {
  brightness, color, colors_along, goldenness, hurry, is_apple, is_fur, is_green, is_orange, is_red,
  is_yellow, look_after, shows_bag, shows_cloth, shows_gap, shows_near, shows_warning, tray_shows,
}

with test_tabs

test "the awning is striped, and the lanterns are lit when the sky goes dark" {
  set_time_limit(5m)
  tab = open_stall(:drawn)
  expect is_red(color(tab, 6, -2.2)) and brightness(color(tab, 6.7, -2.2)) > 190
  expect brightness(color(tab, 6, -3)) > 140
  unlit = color(tab, 6, -1.06)
  hurry(tab, 33s)
  expect brightness(color(tab, 6, -3)) < 80
  expect brightness(color(tab, 6, -1.06)) > brightness(unlit) + 40
}

test "a browser that has no GPU is told so" {
  expect open_tab("/").is_visible("This page needs WebGPU.")
}

test "each kind is ripe on the left and green on the right, and the wave moves on" {
  set_time_limit(5m)
  tab = open_stall(:drawn)
  expect tray_shows(tab, 2, is_red) and tray_shows(tab, 62, is_orange)
  expect tray_shows(tab, 15, is_yellow) and tray_shows(tab, 26, is_yellow)
  expect color(tab, 3.78, 1.26).b > 220 and color(tab, 6.78, 1.26).b < 120  // The best twinkle.
  for tray in [11, 20, 35, 71] { expect tray_shows(tab, tray, is_green) }
  hurry(tab, 45s)
  expect tray_shows(tab, 20, is_yellow)
}

test "cloths, bags and gaps are drawn on their own trays, and fruit shows through" {
  set_time_limit(5m)
  tab = open_stall(:drawn)
  expect shows_cloth(tab, 30) and not shows_cloth(tab, 32)
  expect shows_bag(tab, 22) and shows_bag(tab, 34) and not shows_bag(tab, 46)
  expect shows_gap(tab, 6) and shows_gap(tab, 67) and not shows_gap(tab, 7)
  expect tray_shows(tab, 31, is_green) and tray_shows(tab, 34, is_green)
}

test "the haze lies round the ripe fruit, and follows the wave" {
  set_time_limit(5m)
  tab = open_stall(:drawn)
  expect goldenness(tab, 38) > 42 and goldenness(tab, 45) < 10
  hurry(tab, 81s)
  expect goldenness(tab, 38) < 25 and goldenness(tab, 45) > 42
}

test "motes glint and wisps curl where the gas is, and not at the green end" {
  set_time_limit(5m)
  tab = open_stall(:drawn)
  tab.click("Pause")
  var motes = 0, wisps = 0
  for _ in 0..3 {
    look_after(tab, 2s)

    // Between the rows there's no fruit, and a mote has far more blue in it than the haze has.
    for y in [F32(3), 4] {
      motes += colors_along(tab, vec2(0, y), vec2(5, y), 100).count(seen => seen.b > 60)
    }

    expect colors_along(tab, vec2(9, 4), vec2(12, 4), 60).all(seen => seen.b <= 60)

    // The rest of the haze stops at the trays, so only a wisp gilds the frame beside them.
    wisps += colors_along(tab, vec2(-0.2, 0), vec2(-0.2, 6), 30)
      .count(seen => seen.r > 135 and seen.b <= 60)
    expect colors_along(tab, vec2(12.2, 0), vec2(12.2, 6), 30).all(seen => seen.r < 125)
  }

  expect 4 <= motes < 40 and 6 <= wisps < 45
}

test "the monkey leaves his perch for the banana that's ringed, and brings it back to eat" {
  set_time_limit(5m)
  (tab, lap) = (open_stall(:drawn), vec2(10.55, -0.55))
  expect shows_near(tab, lap, 0.1, is_fur) and not shows_near(tab, lap, 0.1, is_yellow)
  expect not shows_warning(tab, 16)
  hurry(tab, 16.2s)
  expect shows_warning(tab, 16) and not shows_near(tab, lap, 0.1, is_fur)
  look_after(tab, 4s)
  expect shows_near(tab, lap, 0.1, is_yellow) and not shows_warning(tab, 16)
}

test "a customer asks for apples, and they go from their trays to the basket" {
  set_time_limit(5m)
  (tab, basket) = (open_stall(:drawn), vec2(0.8, 7.48))
  expect color(tab, -1.42, 7).g > 2 * color(tab, -1.42, 7).r  // The stallholder wears teal.
  expect color(tab, 0.8, 6.8).r > 130 and color(tab, 3.7, 6.8).r < 60  // Only one face is here yet.
  expect is_apple(color(tab, 1.76, 6.82)) and brightness(color(tab, 1.98, 6.52)) > 230
  expect tray_shows(tab, 1, is_apple) and not shows_near(tab, basket, 0.1, is_apple)
  look_after(tab, 3s)
  expect shows_near(tab, basket, 0.1, is_apple) and not tray_shows(tab, 1, is_apple)
}

test "the chalkboard gives the time, the orders and the takings, and its gas adds up" {
  set_time_limit(5m)
  tab = open_stall(:drawn)
  expect tab.is_visible("Monday 06:00")
  expect tab.texts(css(".morning b")) == ["Monday", "Tuesday", "Wednesday", "Thursday"]
  expect tab.texts(css(".morning small")) == ["still air", "breeze ←", "breeze →", "breeze ←"]
  expect tab.texts(css(".count"))[..4] == ["6/6", "4/4", "3/3", "3/3"]
  expect tab.texts(css(".takings dd")) == ["40", "0", "0"]
  tab.click("Fast")
  wait(5s)
  tab.click("Pause")
  wait(2s)
  expect tab.is_visible("Monday 12:00") and tab.texts(css(".morning b"))[0] == "Tuesday"

  // Ten of the 16 sold were at their best.
  expect tab.texts(css(".takings dd")) == ["92", "1", "0"]
  gas = tab.texts(css(".gas dd")).filter_map(text => text.replace(",", "").to_int())
  expect gas[0] == gas[1] + gas[2] and 0 < gas[1] < gas[2]
}

test "the morning that's chalked up as the feast has the orders of its eight customers" {
  set_time_limit(5m)
  tab = open_stall(:drawn)
  for button in ["Start empty", "Empty it"] { tab.click(button) }
  hurry(tab, 45s)
  expect tab.texts(css(".morning b")) == ["Wednesday", "Thursday", "Friday", "Saturday feast"]

  // Three of them want 2, 1 and 3 bananas, and three want 3, 3 and 1 pears.
  expect tab.texts(css(".count"))[8..] == ["0/5", "0/5", "0/1", "0/3", "0/6", "0/7", "0/2", "0/1"]
}

test "choosing a morning marks the fruit that comes ripe for it" {
  set_time_limit(5m)
  tab = open_stall(:drawn)
  expect color(tab, 7.5, 4.99).b < 100
  tab.click(second_morning)
  look_after(tab, 0s)
  expect color(tab, 7.5, 4.99).b > 170
  expect color(tab, 1.5, 4.99).b < 100 and color(tab, 11.5, 4.99).b < 100

  // The pear at (3, 11) is ripe from Wednesday 08:30, though nobody buys it.
  expect color(tab, 10.5, 2.99).b < 170
  tab.click(css(".morning:nth-of-type(3)"))
  look_after(tab, 0s)
  expect color(tab, 10.5, 2.99).b > 170
}

test "each tool acts on the trays under the pointer" {
  set_time_limit(5m)
  tab = open_stall(:drawn)
  tab.click("Pause")
  drag(tab, 2, 71)
  for (tool, from, to) in [("Cloth", 8, 9), ("Bag", 45, 46), ("Gap", 59, 59), ("Pear", 0, 0)] {
    tab.click(tool)
    drag(tab, from, to)
  }

  look_after(tab, 1s)
  expect tray_shows(tab, 71, is_apple) and tray_shows(tab, 0, is_green)
  expect shows_cloth(tab, 8) and shows_cloth(tab, 9) and not shows_cloth(tab, 10)
  expect shows_bag(tab, 45) and shows_bag(tab, 46) and shows_gap(tab, 59)
  expect coins(tab) == "37" and tab.has_text(css(".hint"), "Pears are slow")
}

test "the caption says when a pear will be ripe, which is sooner with a ripe banana in its bag" {
  set_time_limit(5m)
  tab = open_stall(:drawn)
  tab.click("Pause")
  point_at_tray(tab, 34)
  expect tab.has_text(
    css(".caption"),
    "Pear, green · ripe for Wednesday · at its best from Wednesday 12:50 · gas 0",
  )
  drag(tab, 17, 22)
  wait(200ms)
  point_at_tray(tab, 34)
  expect tab.has_text(
    css(".caption"),
    "Pear, green · ripe for Tuesday · at its best from Monday 23:20 · gas 0",
  )
}

test "an empty start fills no orders, and stays empty until the stallholder is asked to help" {
  set_time_limit(5m)
  tab = open_stall(:drawn)
  expect tab.count(css(".short")) == 2
  tab.click("Start empty")
  tab.click("Empty it")
  hurry(tab, 3s)
  expect tab.count(css(".short")) == 16 and coins(tab) == "60"
  expect not tray_shows(tab, 0, is_green) and not tray_shows(tab, 35, is_green)
  tab.click("The stallholder helps")
  look_after(tab, 1s)
  expect tray_shows(tab, 0, is_green)
}

test "the help opens and closes" {
  tab = open_tab("/")
  tab.click("How to play")
  expect tab.has_text(css("dialog"), "Use the tool")
  expect tab.has_text(css("dialog"), "The cook has five special orders")
  expect tab.has_text(css("dialog"), "Undo takes back your last move")
  expect tab.has_text(css("dialog"), "six hours have passed on the stall's clock")
  expect tab.has_text(css("dialog"), "the monkey has given up a raid since the move")
  tab.click("Back to the stall")
  expect tab.count(css("dialog")) == 0
}

test "on a small screen, the help opens at its top" {
  set_time_limit(5m)
  (width, height) = each((740, 360), (360, 640))
  tab = open_tab("/")
  tab.resize(width, height)
  tab.click("How to play")
  wait(1s)
  expect tab.bounding_box(css("dialog h2")).y > tab.bounding_box(css("dialog")).y
}

test "a dragged fruit follows the pointer, over a tray that's outlined" {
  set_time_limit(5m)
  tab = open_stall(:drawn)
  tab.click("Pause")
  point_at_tray(tab, 2)
  tab.pointer_down()
  point_at_tray(tab, 45)
  look_after(tab, 1s)
  expect tray_shows(tab, 45, is_apple) and not tray_shows(tab, 2, is_apple)
  expect color(tab, 9.01, 3.8).b > 180 and color(tab, 11.01, 3.8).b < 100
}

// A browser that opens its menu doesn't tell the page when the button is let go.
test "a right click in the middle of a stroke ends it" {
  set_time_limit(5m)
  tab = open_stall(:drawn)
  for button in ["Pause", "Gap"] { tab.click(button) }
  point_at_tray(tab, 12)
  tab.pointer_down()
  tab.fire_event(css("canvas"), "contextmenu")
  point_at_tray(tab, 15)
  expect tab.has_text(css(".caption"), "Banana")
}

test "whatever the tool, an interrupted stroke goes no farther and drops nothing" {
  set_time_limit(5m)
  tab = open_stall(:drawn)
  tab.click("Pause")
  for choice in Choice.all {
    tab.click(choice.label)
    point_at_tray(tab, 26)
    before = tab.texts(css(".caption"))
    point_at_tray(tab, 14)
    tab.pointer_down()
    tab.fire_event(css("canvas"), "contextmenu")
    point_at_tray(tab, 26)
    tab.pointer_up()
    expect tab.texts(css(".caption")) == before
  }

  // A cloth or a bag doesn't show in the caption.
  look_after(tab, 1s)
  expect not shows_cloth(tab, 26) and not shows_bag(tab, 26)
}

test "the hint says when the purse is empty" {
  tab = open_tab("/")
  press_all(tab, ["down", "3"])
  for _ in 0..78 { tab.press("x") }  // Every other press buys a bag.
  expect not tab.has_text(css(".hint"), "The purse is empty")
  tab.press("x")
  expect tab.has_text(css(".hint"), "The purse is empty")
}

test "the stall is as it was when a lost GPU comes back" {
  set_time_limit(5m)
  tab = open_stall(:drawn)
  tab.click("Pause")
  drag(tab, 2, 71)
  tab.lose_gpu(missing_for: 1s)
  look_after(tab, 3s)
  expect tray_shows(tab, 71, is_apple)
}
