// The page's state.
import shading { Vec2 }
import ./hand { Hand, Tool }
import ./rules/grid { Side }
import ./session { Session }

pub table Pace | label: Str | factor: F64 {
  paused       | "Pause"    | 0.0
  normal       | "Play"     | 1.0
  fast         | "Fast"     | 3.0
}

pub var visit = Session()
pub var hand = Hand()
pub var pace = Pace.normal

// The morning whose newly ripe fruit is marked on the display.
pub var marked_date: Size? = none

fn run_clock(edit running: Session, at: Pace, seconds: F64) {
  // Pause stops the clock, however long the frame was.
  claim if at == :paused and seconds.is_finite() and old running.part_of_tick < 1.0 {
    identical(running.market, old running.market)
      and running.part_of_tick == old running.part_of_tick
  }

  running.pass(seconds * at.factor)
}

pub fn pass(seconds: F64) {
  run_clock(edit @visit, @pace, seconds)
  if not @visit.forecast.mornings.any(morning => morning.date == @marked_date) {
    @marked_date = none
  }
}

pub fn set_pace(chosen: Pace) { @pace = chosen }

pub fn toggle_marks(date: Size) {
  @marked_date = if @marked_date == date { none } else { date }
}

pub fn choose(tool: Tool) { @hand.choose(tool) }
pub fn point_at(at: Vec2) { @hand.move_to(at, edit @visit) }
pub fn press() { @hand.press(edit @visit) }
pub fn release() { @hand.release(edit @visit) }
pub fn withdraw() { @hand.withdraw() }
pub fn step(side: Side) { @hand.step(side) }
pub fn tap() { @hand.tap(edit @visit) }
pub fn throw_out() { @hand.throw_out(edit @visit) }

pub fn set_help(has_help: Bool) { @visit.has_help = has_help }

pub fn start_empty() {
  (@visit, @pace, @marked_date) = (Session.empty(), :paused, none)
  @hand.choose(:fruit(:banana))
}
