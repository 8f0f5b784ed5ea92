// Undo, as the hand does it.
import shading { Vec2, vec2 }
import ./hand { Hand, Tool }
import ./kept { session_in, text_of, with_value }
import ./rules/calendar { day, hour }
import ./rules/cook { at, wednesday_at_11 }
import ./rules/grid { Tray }
import ./scene/camera { center_of }

data Player { visit: Session = Session(), hand: Hand = Hand() }

const street = vec2(6, 7.5)

fn Player.press_on(edit self, tool: Tool, tray: Tray) {
  @hand.choose(tool)
  @move_to(center_of(tray))
  @hand.press(edit @visit)
}

fn Player.move_to(edit self, goal: Vec2) { @hand.move_to(goal, edit @visit) }
fn Player.lift(edit self) { @hand.release(edit @visit) }

fn Player.drag(edit self, tool: Tool, from: Tray, to: Vec2) {
  @press_on(tool, from)
  @move_to(to)
  @lift()
}

fn Player.tap(edit self, tool: Tool, tray: Tray) { @drag(tool, tray, center_of(tray)) }
fn Player.take_order(edit self) { @hand.take_order(edit @visit) }

fn Player.wait_until(edit self, time: Size) {
  while @visit.market.time < time { @hand.wait(edit @visit, 0.1) }
}

fn Player.undo(edit self) {
  expect @hand.can_undo(@visit)
  @hand.undo(edit @visit)
  @hand.wait(edit @visit, 0.0)
  expect session_in(text_of(@visit)) == @visit
}

fn Player.expect_no_undo(self) {
  var tried = copy self
  tried.hand.undo(edit tried.visit)
  expect not @hand.can_undo(@visit) and tried == self
}

test "an undone gap claims none of its trays, not even one that was a gap already" {
  var player = Player {}
  player.drag(:cover(:gap), at(1, 1), center_of(at(1, 12)))
  player.undo()
  expect player.visit == Session()
  player.expect_no_undo()
}

test "an earlier move still keeps the stallholder off a tray, for its own three days" {
  var player = Player {}
  player.tap(:cover(:cloth), 71)
  player.wait_until(7 * hour)
  player.drag(:move, 71, center_of(70))
  player.undo()
  expect player.visit.stallholder.hands_off_until[70..] == [0, 6 * hour + 3 * day]
}

test "a fruit that's dropped on a gap or on its own tray isn't a move" {
  var player = Player {}
  player.drag(:move, 0, center_of(each(Tray(0), at(1, 7))))
  player.expect_no_undo()
}

test "in the middle of a stroke, Undo takes back all of it and ends it" {
  var player = Player {}
  player.press_on(:cover(:gap), 12)
  player.move_to(center_of(14))
  player.undo()
  player.move_to(center_of(18))
  player.lift()
  expect player.visit == Session()
}

test "a stroke during which the order is taken can't be undone, even in part" {
  var player = Player {}
  player.press_on(:cover(:bag), 0)
  player.take_order()
  player.move_to(center_of(2))
  player.lift()
  expect player.visit.market.coins == 27
  player.expect_no_undo()
}

test "an order that's refused leaves the moves before it to be undone" {
  var player = Player {}
  player.take_order()
  player.tap(:cover(:bag), 0)
  player.take_order()
  player.undo()
  expect player.visit.market.coins == 30
}

// ## While the clock runs

test "a stroke that lasts several ticks is one move, and its fruit comes back at its true age" {
  var player = Player {}, untouched = Player {}
  player.press_on(:cover(:gap), 12)
  for tray in 13..24 {
    player.wait_until(player.visit.market.time + tray % 2)
    player.move_to(center_of(tray))
  }

  player.lift()
  player.undo()
  untouched.wait_until(player.visit.market.time)
  (stall, other) = (player.visit.market.stall, untouched.visit.market.stall)
  expect stall.covers == other.covers
  expect stall.trays.map(held => (held?.id, held?.age))
    == other.trays.map(held => (held?.id, held?.age))
  player.expect_no_undo()
}

test "a cover comes off after its fruit is sold, and the sale stands" {
  var player = Player {}
  player.tap(:cover(:bag), 1)
  player.wait_until(8 * hour)
  before = copy player.visit.market
  player.undo()
  market = player.visit.market
  expect before.stall.trays[1] is none and market.stall.trays == before.stall.trays
  expect market.stall.covers[1] == :bare and market.coins == before.coins + 1
}

test "a stroke of fruit stays once one of them is stolen, and so does the move before it" {
  var player = Player { visit: Session.empty() }
  player.tap(:cover(:cloth), 71)
  player.drag(:fruit(:pear), 0, center_of(2))
  player.wait_until(21 * hour)
  expect player.hand.can_undo(player.visit)
  player.wait_until(day)
  expect player.visit.market.monkey.thefts == 1
  player.expect_no_undo()

  // A later move can still be undone.
  player.tap(:cover(:bag), 30)
  player.undo()
  expect player.visit.market.coins == 57
  player.expect_no_undo()
}

test "a fruit doesn't come back to a tray that the stallholder has filled" {
  set_time_limit(120s)
  var player = Player {}
  player.drag(:move, 0, street)
  player.wait_until(3 * day)
  expect player.hand.can_undo(player.visit)
  while player.visit.market.stall.trays[0] is none {
    player.wait_until(player.visit.market.time + 1)
  }

  player.expect_no_undo()
}

test "Undo neither ties nor unties a ribbon once its banana is turning" {
  var player = Player {}
  player.visit.has_help = false
  player.take_order()
  for _ in 0..each(1, 2) { player.tap(:ribbon, at(2, 10)) }
  player.wait_until(23 * hour + 4)
  expect player.hand.can_undo(player.visit)
  player.wait_until(23 * hour + 5)
  player.expect_no_undo()
}

test "a ribboned fruit can come back until the cook has been" {
  var player = Player {}
  player.take_order()
  player.tap(:ribbon, at(2, 10))
  player.drag(:move, at(2, 10), street)
  player.wait_until(wednesday_at_11 - 1)
  var sooner = copy player
  sooner.undo()
  expect sooner.visit.market.stall.has_ribbon(at(2, 10))
  player.wait_until(wednesday_at_11)
  player.expect_no_undo()
}

test "there's no refund once the grower has made up the purse, but a free move is still undone" {
  coins = each(8, 9)
  text = with_value(text_of(Session.empty()), "market.coins", "{coins}")
  var player = Player { visit: session_in(text) else panic("it's a possible stall") }
  player.tap(:cover(:bag), 0)
  player.tap(:cover(:cloth), 1)
  player.wait_until(day)
  player.undo()
  if coins == 8 { player.expect_no_undo() } else { player.undo() }
  expect player.visit.market.coins == coins
}

test "a fruit that was sold out of the hand doesn't use up an Undo" {
  var player = Player {}
  player.tap(:cover(:cloth), 71)
  player.press_on(:move, 1)
  player.wait_until(8 * hour)
  player.undo()
  expect player.visit.market.stall.covers[71] == :bare and player.hand.carried() is none
}

test "a ripe fruit that's thrown out and brought back in the morning is still down for today" {
  var player = Player {}
  player.wait_until(8 * hour)
  before = copy player.visit
  player.drag(:move, 3, street)
  player.hand.wait(edit player.visit, 0.0)
  player.undo()
  apple = player.visit.market.stall.trays[3] else panic("it has come back")
  expect before.forecast.ripe_date(apple) == 0 and player.visit.forecast.ripe_date(apple) == 0
}
