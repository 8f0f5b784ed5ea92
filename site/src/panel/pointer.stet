// The mouse, a pen or a finger on the picture, as gestures of the player's hand.
import browser
import shading { vec2 }
import ../game
import ../scene/camera

// There's one hand, so the pointer that pressed last has it to itself until it lifts.
var pressing: Int? = none

fn has_the_hand(event: PointerEvent) -> Bool { @pressing is none or @pressing == event.id }

fn follow(event: PointerEvent) {
  if not has_the_hand(event) { return }
  size = vec2(F32(event.width), F32(event.height)).max(vec2(1, 1))
  in_view = camera.fitted_to(size.x / size.y)
  game.point_at(in_view.top_left + vec2(F32(event.x), F32(event.y)) / size * in_view.size)
}

pub fn press(event: PointerEvent) {
  if event.button != 0 { return }

  // A finger that lands somewhere new hasn't swept over the trays on its way there.
  game.withdraw()
  @pressing = event.id
  follow(event)
  game.press()
}

// A pointer is only reported as up with its last button. An earlier lift comes as a move, whose
// `button` is the one that changed.
pub fn move(event: PointerEvent) {
  if event.button == 0 and not is_main_button_down(event) { lift(event) }
  follow(event)
}

fn is_main_button_down(event: PointerEvent) -> Bool {
  browser.event_of(event.handle)?.as<MouseEvent>() is some(mouse) and (mouse.buttons & 1) != 0
}

pub fn lift(event: PointerEvent) {
  if @pressing != event.id { return }
  @pressing = none
  game.release()
}

pub fn withdraw(event: PointerEvent) {
  if has_the_hand(event) { let_go() }
}

pub fn let_go() {
  @pressing = none
  game.withdraw()
}
