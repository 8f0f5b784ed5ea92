import shading { vec2 }
import ./rules/forecast { Forecast }
import ./scene/camera { center_of }

fn drag(edit visit: Session, tool: Tool, from: Tray, to: Vec2) {
  var hand = Hand { tool }
  hand.move_to(center_of(from), edit visit)
  hand.press(edit visit)
  hand.move_to(to, edit visit)
  hand.release(edit visit)
}

test "a stroke covers every tray on its way, and one that starts on that cover takes it off" {
  var visit = Session()
  drag(edit visit, :cover(:cloth), 18, center_of(20))
  expect visit.market.stall.covers[17..23] == [:bare, :cloth, :cloth, :cloth, :bare, :bag]
  drag(edit visit, :cover(:cloth), 19, center_of(23))
  expect visit.market.stall.covers[17..23] == [:bare, :cloth, :bare, :bare, :bare, :bag]
}

test "a dragged fruit changes places with another, or is thrown out if it's dropped outside" {
  var visit = Session()
  before = copy visit.market.stall.trays
  drag(edit visit, :move, 13, center_of(35))
  expect visit.market.stall.trays[35] == before[13] and visit.market.stall.trays[13] == before[35]
  drag(edit visit, :move, 35, vec2(13, 2))
  expect visit.market.stall.trays[35] is none
}

test "new fruit or a gap replaces what's in a tray, but green fruit isn't bought twice" {
  var visit = Session()
  for _ in 0..2 { drag(edit visit, :fruit(:pear), 0, center_of(1)) }
  expect visit.market.stall.trays[1]?.kind == :pear and visit.market.coins == 38
  drag(edit visit, :cover(:gap), 2, center_of(2))
  expect visit.market.stall.covers[2] == :gap
}

test "with an empty purse, no fruit is thrown out to make room" {
  var visit = Session()
  for row in 0..5 {
    drag(edit visit, :fruit(:orange), row * 12, center_of(row * 12 + 11))
  }

  expect visit.market.coins == 0 and visit.market.stall.trays[59]?.kind == :banana
}

test "a fruit that's sold while it's being dragged can't be dropped" {
  var visit = Session(), hand = Hand { at: center_of(1) }
  hand.press(edit visit)
  for _ in 0..20 { visit.pass(0.2) }
  before = copy visit.market.stall.trays
  hand.move_to(center_of(11), edit visit)
  hand.release(edit visit)
  expect before[1] is none and visit.market.stall.trays == before
}

test "an arrow key in the middle of a stroke doesn't drag the tool across the stall" {
  var visit = Session(), hand = Hand { tool: :cover(:gap), at: center_of(71) }
  hand.press(edit visit)
  hand.move_to(vec2(12.5, 5.5), edit visit)
  before = copy visit.market.stall.trays
  hand.step(:left)
  hand.move_to(vec2(12.6, 5.5), edit visit)
  expect visit.market.stall.trays.count(held => held is none) == before.count(held => held is none)
}

type Gesture = choose(Tool) | press | release | move(Tray) | leave | wait

test "the forecast is up to date whatever the player, the stallholder and the monkey do at once" (
  gestures: [Gesture; 12],
) {
  set_time_limit(120s)
  var visit = Session(), hand = Hand()
  visit.pass(16.0)
  for gesture in gestures {
    match gesture {
      :choose(tool) => hand.choose(tool)
      :press => hand.press(edit visit)
      :release => hand.release(edit visit)
      :move(tray) => hand.move_to(center_of(tray), edit visit)
      :leave => hand.move_to(vec2(-1, 3), edit visit)
      :wait => visit.pass(0.3)
    }
  }

  visit.pass(0.0)
  expect visit.forecast.mornings == Forecast(visit.market).mornings
}
