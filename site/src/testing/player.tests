// A hand and a session, for the tests that make gestures with no page.
import shading { Vec2, vec2 }
import ../hand { Hand, Tool }
import ../kept { session_in, text_of }
import ../rules/grid { Tray }
import ../scene/camera { center_of }
import ../session { Session }

pub data Player { visit: Session = Session(), hand: Hand = Hand() }

// A place that's off the display.
pub const street = vec2(6, 7.5)

pub fn Player.press_on(edit self, tool: Tool, tray: Tray) {
  @hand.choose(tool)
  @move_to(center_of(tray))
  @hand.press(edit @visit)
}

pub fn Player.move_to(edit self, goal: Vec2) { @hand.move_to(goal, edit @visit) }
pub fn Player.lift(edit self) { @hand.release(edit @visit) }

pub fn Player.drag(edit self, tool: Tool, from: Tray, to: Vec2) {
  @press_on(tool, from)
  @move_to(to)
  @lift()
}

pub fn Player.tap(edit self, tool: Tool, tray: Tray) { @drag(tool, tray, center_of(tray)) }
pub fn Player.take_special(edit self) { @hand.take_special(edit @visit) }

// The undo has to work, and to leave a stall that can be kept.
pub fn Player.undo(edit self) {
  expect @hand.can_undo(@visit)
  @hand.undo(edit @visit)
  @visit.pass(0.0)
  expect session_in(text_of(@visit)) == @visit
}

pub fn Player.expect_no_undo(self) {
  var tried = copy self
  tried.hand.undo(edit tried.visit)
  expect not @hand.can_undo(@visit) and tried == self
}
