// The page's state.
import shading { Vec2 }
import ./hand { Hand, Tool }
import ./kept
import ./rules/grid { Side }
import ./session { Session }

pub table Pace | label: Str | factor: F64 {
  paused       | "Pause"    | 0.0
  normal       | "Play"     | 1.0
  fast         | "Fast"     | 3.0
}

pub const storage_key = "stall"

// What the page found in the browser as it opened. It's `nothing` again once that's no longer news.
pub type Find = nothing | unreadable | stall(Session)

fn Find.kept(self) -> Session? {
  if self is :stall(back) { back } else { none }
}

fn Find.first_pace(self) -> Pace {
  if self is :stall(_) { :paused } else { :normal }
}

pub var found = find_kept()
pub var visit = @found.kept() else Session()
pub var hand = Hand()
pub var pace = @found.first_pace()

// The stall as this tab found it, or last asked the browser to keep it.
var last_kept = @found.kept()
pub var is_keeping_refused = false

// The morning whose newly ripe fruit is marked on the display.
pub var marked_date: Size? = none

// How often Back or Forward has woken the page. The picture and the dialogs start afresh each time.
pub var returns = 0

fn find_kept() -> Find {
  text = Storage.get(:local, storage_key) else return :nothing
  var back = kept.session_in(text) else return :unreadable

  // A move is kept before the forecast has caught up with it, and a stall that was kept before
  // there was a cook has no best times.
  back.renew_forecast()
  :stall(back)
}

// Each tick and each move is kept, and so is the part of a tick at which the clock is stopped. A
// tab that's only looked at writes nothing, and so leaves another tab's stall alone.
task keep_changes {
  restart on @visit.market, @visit.stallholder, @visit.has_help, @pace

  if @last_kept != @visit { keep() }
}

fn keep() {
  @last_kept = @visit
  @is_keeping_refused = not Storage.set(:local, storage_key, kept.text_of(@visit))
}

// Back or Forward has woken the page as it was left, and a later visit may have been kept since.
pub fn come_back() {
  @returns += 1
  if @is_keeping_refused {
    // There's no other copy of this stall. Pausing it mustn't count as a change to be kept.
    (@last_kept, @pace) = (@visit, :paused)
    return
  }

  @found = find_kept()
  (@visit, @last_kept) = (@found.kept() else Session(), @found.kept())
  (@hand, @pace, @marked_date) = (Hand(), @found.first_pace(), none)
}

pub fn dismiss_find() { @found = :nothing }

fn run_clock(edit running: Session, at: Pace, seconds: F64) {
  // Pause stops the clock, however long the frame was.
  claim if at == :paused and seconds.is_finite() and old running.part_of_tick < 1.0 {
    identical(running.market, old running.market)
      and running.part_of_tick == old running.part_of_tick
  }

  running.pass(seconds * at.factor)
}

pub fn pass(seconds: F64) {
  run_clock(edit @visit, @pace, seconds)
  if not @visit.forecast.mornings.any(morning => morning.date == @marked_date) {
    @marked_date = none
  }
}

pub fn set_pace(chosen: Pace) {
  @pace = chosen
  if chosen != :paused and @found is :stall(_) { @found = :nothing }
}

pub fn toggle_marks(date: Size) {
  @marked_date = if @marked_date == date { none } else { date }
}

pub fn choose(tool: Tool) { @hand.choose(tool) }
pub fn point_at(at: Vec2) { @hand.move_to(at, edit @visit) }
pub fn press() { @hand.press(edit @visit) }
pub fn release() { @hand.release(edit @visit) }
pub fn withdraw() { @hand.withdraw() }
pub fn step(side: Side) { @hand.step(side) }
pub fn tap() { @hand.tap(edit @visit) }
pub fn throw_out() { @hand.throw_out(edit @visit) }
pub fn undo() { @hand.undo(edit @visit) }
pub fn take_special() { @hand.take_special(edit @visit) }
pub fn set_help(has_help: Bool) { @visit.has_help = has_help }

pub fn start_again() {
  @hand = Hand()
  start(Session(), :normal)
}

pub fn start_empty() {
  @hand.choose(:fruit(:banana))
  @hand.forget_moves()
  start(Session.empty(), :paused)
}

fn start(take fresh: Session, at: Pace) {
  (@visit, @pace, @marked_date, @found) = (fresh, at, none, :nothing)

  // This replaces the kept stall even if this tab's was no different.
  keep()
}
