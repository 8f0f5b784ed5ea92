// The page's state.
import shading { Vec2 }
import ./hand { Hand, Tool }
import ./kept { session_in, text_of }
import ./rules/grid { Side }
import ./session { Session }

pub table Pace | label: Str | factor: F64 {
  paused       | "Pause"    | 0.0
  normal       | "Play"     | 1.0
  fast         | "Fast"     | 3.0
}

pub const storage_key = "stall"

// What the chalkboard says about the stall that a visit began with, until that's no longer news.
pub type Notice = stall_is_back | unreadable

// A visit begins with a load, with Back or Forward, or with a fresh start. Each makes one of these,
// and names only what differs from a first visit. The fields are the vars of the same names.
data Beginning {
  visit: Session,
  hand: Hand = Hand(),
  pace: Pace = :normal,
  notice: Notice? = none,
  marked_date: Size? = none,
  last_kept: Session? = none,
}

// The clock changes `visit` on every frame, so the rest are vars of their own, and the views that
// read only those aren't drawn again.
var at_load = beginning_from_storage()
pub var visit = @at_load.visit
pub var hand = @at_load.hand
pub var pace = @at_load.pace
pub var notice = @at_load.notice

// The morning whose newly ripe fruit is marked on the display.
pub var marked_date = @at_load.marked_date

// The stall as this tab found it, or last asked the browser to keep it.
var last_kept = @at_load.last_kept

// These two are about the page, and outlast a visit. `returns` counts how often Back or Forward has
// woken it, and the picture and the dialogs start afresh each time.
pub var is_keeping_refused = false
pub var returns = 0

// ## Beginning a visit

fn begin(take beginning: Beginning) {
  (@visit, @hand, @pace) = (beginning.visit, beginning.hand, beginning.pace)
  (@notice, @marked_date, @last_kept) =
    (beginning.notice, beginning.marked_date, beginning.last_kept)
}

fn beginning_from_storage() -> Beginning {
  text = Storage.get(:local, storage_key) else return Beginning { visit: Session() }
  var back = session_in(text) else return Beginning { visit: Session(), notice: :unreadable }

  // A move is kept before the forecast has caught up with it, and a stall that was kept before
  // there was a cook has no best times.
  back.renew_forecast()
  Beginning { visit: back, pace: :paused, notice: :stall_is_back, last_kept: back }
}

// Back or Forward has woken the page as it was left, and a later visit may have been kept since.
pub fn come_back() {
  @returns += 1
  if @is_keeping_refused {
    // There's no other copy of this stall, so its visit goes on. Pausing it mustn't count as a
    // change to be kept.
    (@last_kept, @pace) = (@visit, :paused)
  } else {
    begin(beginning_from_storage())
  }
}

pub fn start_again() { start_afresh(Beginning { visit: Session() }) }

// The player has fruit to lay out before the clock starts, beginning wherever they're pointing.
pub fn start_empty() {
  with_banana = Hand(tool: :fruit(:banana), at: @hand.at)
  start_afresh(Beginning { visit: Session.empty(), hand: with_banana, pace: :paused })
}

// This replaces the kept stall even if this tab's was no different.
fn start_afresh(take beginning: Beginning) {
  begin(beginning)
  keep()
}

// ## Keeping the stall

// Each tick and each move is kept, and so is the part of a tick at which the clock is stopped. A
// tab that's only looked at writes nothing, and so leaves another tab's stall alone.
task keep_changes {
  restart on @visit.market, @visit.stallholder, @visit.has_help, @pace

  if @last_kept != @visit { keep() }
}

fn keep() {
  @last_kept = @visit
  @is_keeping_refused = not Storage.set(:local, storage_key, text_of(@visit))
}

// ## Playing

fn run_clock(edit running: Session, at: Pace, seconds: F64) {
  // Pause stops the clock, however long the frame was.
  claim if at == :paused and seconds.is_finite() and old running.part_of_tick < 1.0 {
    identical(running.market, old running.market)
      and running.part_of_tick == old running.part_of_tick
  }

  running.pass(seconds * at.factor)
}

pub fn pass(seconds: F64) {
  run_clock(edit @visit, @pace, seconds)
  if not @visit.forecast.mornings.any(morning => morning.date == @marked_date) {
    @marked_date = none
  }
}

pub fn set_pace(chosen: Pace) {
  @pace = chosen
  if chosen != :paused and @notice == :stall_is_back { @notice = none }
}

pub fn toggle_marks(date: Size) {
  @marked_date = if @marked_date == date { none } else { date }
}

pub fn choose(tool: Tool) { @hand.choose(tool) }
pub fn point_at(at: Vec2) { @hand.move_to(at, edit @visit) }
pub fn press() { @hand.press(edit @visit) }
pub fn release() { @hand.release(edit @visit) }
pub fn withdraw() { @hand.withdraw() }
pub fn step(side: Side) { @hand.step(side) }
pub fn tap() { @hand.tap(edit @visit) }
pub fn throw_out() { @hand.throw_out(edit @visit) }
pub fn undo() { @hand.undo(edit @visit) }
pub fn take_special() { @hand.take_special(edit @visit) }
pub fn set_help(has_help: Bool) { @visit.has_help = has_help }
pub fn dismiss_notice() { @notice = none }
