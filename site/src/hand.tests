import shading { vec2 }
import ./rules/forecast { Forecast }
import ./scene/camera { center_of }
import ./testing/markets { at }
import ./testing/player { Player }

test "a stroke covers every tray on its way, and one that starts on that cover takes it off" {
  var player = Player {}
  player.drag(:cover(:cloth), 18, center_of(20))
  expect player.visit.market.stall.covers[17..23] == [:bare, :cloth, :cloth, :cloth, :bare, :bag]
  player.drag(:cover(:cloth), 19, center_of(23))
  expect player.visit.market.stall.covers[17..23] == [:bare, :cloth, :bare, :bare, :bare, :bag]
}

// The trays that change when the pointer gets from press to release in one event.
fn swept_trays(visit: Session, tool: Tool, from: Vec2, to: Vec2) -> List<Tray> {
  var swept = copy visit, hand = Hand { tool, at: from }
  hand.press(edit swept)
  hand.move_to(to, edit swept)
  hand.release(edit swept)
  (before, after) = (visit.market.stall, swept.market.stall)
  grid.all_trays().filter(
    tray => after.trays[tray] != before.trays[tray] or after.covers[tray] != before.covers[tray]
  )
}

test "a quick stroke that only just enters its first and last trays leaves no hole between them" {
  var visit = Session.empty(), hand = Hand { tool: :cover(:cloth) }
  hand.move_to(vec2(0.9, 0.5), edit visit)
  hand.press(edit visit)
  hand.move_to(vec2(2.1, 0.5), edit visit)
  hand.release(edit visit)
  expect grid.all_trays().filter(tray => visit.market.stall.covers[tray] == :cloth) == [0, 1, 2]
}

test "every tool sweeps a whole row or column, either way, however far off the stroke ends" {
  var visit = Session.empty()
  expect_sweeps(visit, :cover(each(Cover.cloth, Cover.bag, Cover.gap)))
  expect_sweeps(visit, :fruit(:pear))

  // These strokes take the cloth off.
  for tray in grid.all_trays() { visit.set_cover(tray, :cloth) }
  expect_sweeps(visit, :cover(:cloth))
}

fn expect_sweeps(visit: Session, tool: Tool) {
  row = grid.all_trays().filter(tray => grid.row_of(tray) == 2)
  column = grid.all_trays().filter(tray => grid.column_of(tray) == 3)
  for beyond in [F32(-0.9), -0.5, 0.1, 3, 40, 100] {
    expect swept_trays(visit, tool, vec2(0.9, 2.5), vec2(12 + beyond, 2.5)) == row
    expect swept_trays(visit, tool, vec2(11.1, 2.5), vec2(-beyond, 2.5)) == row
    expect swept_trays(visit, tool, vec2(3.5, 0.9), vec2(3.5, 6 + beyond)) == column
    expect swept_trays(visit, tool, vec2(3.5, 5.1), vec2(3.5, -beyond)) == column
  }
}

// A point in hundredths of a tray, on the display or just off it.
data Point { x: Int where -100 <= it <= 1300, y: Int where -100 <= it <= 700 }

fn Point.in_scene(self) -> Vec2 { vec2(F32(@x), F32(@y)) / 100 }

// Whether the line meets a tray that's grown by `margin` all round. This is exact, and takes no
// steps.
fn crosses(from: Point, to: Point, tray: Tray, margin: Int) -> Bool {
  (left, top) = (grid.column_of(tray) * 100 - margin, grid.row_of(tray) * 100 - margin)
  (right, bottom) = (left + 100 + 2 * margin, top + 100 + 2 * margin)
  sides = [(left, top), (right, top), (left, bottom), (right, bottom)].map(
    ((x, y)) => (to.x - from.x) * (y - from.y) - (to.y - from.y) * (x - from.x)
  )

  min(from.x, to.x) <= right
    and max(from.x, to.x) >= left
    and min(from.y, to.y) <= bottom
    and max(from.y, to.y) >= top
    and sides.any(side => side <= 0)
    and sides.any(side => side >= 0)
}

const empty_visit = Session.empty()

// Within a hundredth of a tray's edge, which is less than a pixel, it may go either way.
fn expect_exact_stroke(from: Point, to: Point) {
  swept = swept_trays(empty_visit, :cover(:cloth), from.in_scene(), to.in_scene())
  for tray in grid.all_trays() {
    if crosses(from, to, tray, -1) { expect swept.has(tray) }
    if not crosses(from, to, tray, 1) { expect not swept.has(tray) }
  }
}

type Share = Int where 0 <= it < 100

test "a stroke acts on every tray that it passes over, and on no other" (
  start: Tray,
  across: Share,
  down: Share,
  to: Point,
) {
  from = Point { x: grid.column_of(start) * 100 + across, y: grid.row_of(start) * 100 + down }
  expect_exact_stroke(from, to)
}

test "so does a short stroke in any direction, from near any side or corner of a tray" {
  from = Point { x: 500 + each(5, 30, 70, 95), y: 200 + each(5, 30, 70, 95) }
  for across in -7..=7 {
    for down in -7..=7 {
      expect_exact_stroke(from, Point { x: from.x + across * 28, y: from.y + down * 28 })
    }
  }
}

test "a stroke acts on a tray whose corner it cuts, but not on one that it only touches there" {
  cloth = Tool.cover(:cloth)
  expect swept_trays(empty_visit, cloth, vec2(0.98, 0.7), vec2(1.3, 1.02)) == [0, 1, 13]
  expect swept_trays(empty_visit, cloth, center_of(0), center_of(26)) == [0, 13, 26]
  expect swept_trays(empty_visit, cloth, center_of(2), center_of(24)) == [2, 13, 24]
}

test "a dragged fruit changes places with another, or is thrown out if it's dropped outside" {
  var player = Player {}
  before = copy player.visit.market.stall.trays
  player.drag(:move, 13, center_of(35))
  expect player.visit.market.stall.trays[35] == before[13]
    and player.visit.market.stall.trays[13] == before[35]
  player.drag(:move, 35, vec2(13, 2))
  expect player.visit.market.stall.trays[35] is none
}

test "new fruit or a gap replaces what's in a tray, but green fruit isn't bought twice" {
  var player = Player {}
  for _ in 0..2 { player.drag(:fruit(:pear), 0, center_of(1)) }
  expect player.visit.market.stall.trays[1]?.kind == :pear and player.visit.market.coins == 38
  player.drag(:cover(:gap), 2, center_of(2))
  expect player.visit.market.stall.covers[2] == :gap
}

test "with an empty purse, no fruit is thrown out to make room" {
  var player = Player {}
  for row in 0..5 {
    player.drag(:fruit(:orange), row * 12, center_of(row * 12 + 11))
  }

  expect player.visit.market.coins == 0 and player.visit.market.stall.trays[59]?.kind == :banana
}

test "a fruit that's sold while it's being dragged can't be dropped" {
  var visit = Session(), hand = Hand { at: center_of(1) }
  hand.press(edit visit)
  for _ in 0..20 { visit.pass(0.2) }
  before = copy visit.market.stall.trays
  hand.move_to(center_of(11), edit visit)
  hand.release(edit visit)
  expect before[1] is none and visit.market.stall.trays == before
}

test "an arrow key in the middle of a stroke doesn't drag the tool across the stall" {
  var visit = Session(), hand = Hand { tool: :cover(:gap), at: center_of(71) }
  hand.press(edit visit)
  hand.move_to(vec2(12.5, 5.5), edit visit)
  before = copy visit.market.stall.trays
  hand.step(:left)
  hand.move_to(vec2(12.6, 5.5), edit visit)
  expect visit.market.stall.trays.count(held => held is none) == before.count(held => held is none)
}

fn ribboned_trays(visit: Session) -> List<Tray> {
  grid.all_trays().filter(tray => visit.market.stall.has_ribbon(tray))
}

test "a stroke ties ribbons where it may, and one that starts on a ribbon unties them" {
  var player = Player {}
  player.take_special()
  player.drag(:ribbon, at(2, 6), center_of(at(2, 12)))
  expect ribboned_trays(player.visit) == [at(2, 8), at(2, 9)]
  player.drag(:ribbon, at(2, 9), center_of(at(2, 12)))
  expect ribboned_trays(player.visit) == [at(2, 8)]
  player.drag(:ribbon, at(2, 7), center_of(at(2, 9)))
  expect ribboned_trays(player.visit) == [at(2, 8), at(2, 9)] and player.visit.market.coins == 30
}

test "a ribbon goes with a fruit that's moved or covered, and is freed if that's replaced" {
  var player = Player {}
  player.take_special()
  player.drag(:ribbon, at(2, 9), center_of(at(2, 10)))
  player.drag(:move, at(2, 9), center_of(0))
  player.drag(:cover(:bag), 0, center_of(0))
  expect ribboned_trays(player.visit) == [0, at(2, 10)]
  player.drag(each(Tool.fruit(:pear), Tool.cover(:gap), Tool.move), 0, vec2(-1, 0.5))
  player.drag(:ribbon, at(5, 12), center_of(at(5, 12)))
  expect ribboned_trays(player.visit) == [at(2, 10), at(5, 12)]
}

type Gesture = choose(Tool) | press | release | move(Tray) | leave | wait | take_special

test "the forecast is up to date whatever the player, the stallholder and the monkey do at once" (
  gestures: [Gesture; 12],
) {
  set_time_limit(120s)
  var visit = Session(), hand = Hand()
  visit.pass(16.0)
  for gesture in gestures {
    match gesture {
      :choose(tool) => hand.choose(tool)
      :press => hand.press(edit visit)
      :release => hand.release(edit visit)
      :move(tray) => hand.move_to(center_of(tray), edit visit)
      :leave => hand.move_to(vec2(-1, 3), edit visit)
      :wait => visit.pass(0.3)
      :take_special => visit.take_special()
    }
  }

  visit.pass(0.0)
  fresh = Forecast(visit.market)
  expect visit.forecast.mornings == fresh.mornings
  expect visit.forecast.outlook_for(visit.market)?.is_filled
    == fresh.outlook_for(visit.market)?.is_filled
  for fruit in visit.market.stall.trays.filter_map(held => held) {
    expect visit.forecast.best_time(fruit) == fresh.best_time(fruit)
  }
}
