// Sessions that several files of tests begin with, and a way to run one.
import ../kept { session_in, text_of }
import ../rules/calendar { day, hour }
import ../rules/fruit { Kind }
import ../rules/grid { Tray }
import ../session { Session }
import ./kept_texts { with_value }
import ./markets { at }

// A tenth of a second is less than any tick.
pub fn play_until(edit visit: Session, time: Size) {
  while visit.market.time < time { visit.pass(0.1) }
}

pub fn visit_at(time: Size) -> Session {
  var visit = Session()
  play_until(edit visit, time)
  visit
}

// The opening stall with no help, order 1 taken, and these trays ribboned.
pub fn visit_with_ribbons(trays: [Tray]) -> Session {
  var visit = Session()
  visit.has_help = false
  visit.take_special()
  for tray in trays { expect visit.set_ribbon(tray, true) is none }
  visit
}

// The same with two bananas that will fill it, at a later time.
pub fn first_special_at(time: Size) -> Session {
  var visit = visit_with_ribbons([at(2, 10), at(5, 10)])
  play_until(edit visit, time)
  visit
}

// An empty display at noon on the fourth Wednesday, with four rosettes and two misses.
pub fn last_special_offered() -> Session {
  var visit = Session.empty()
  play_until(edit visit, 23 * day + 12 * hour)
  record = `{"rosettes":4,"misses":2,"last_call":{"special":"fifth","time":3378,"found":[]}}`
  session_in(with_value(text_of(visit), "market.cook", record)) else panic("it's a possible stall")
}

// The same once order 5 is taken. Two green fruits of each kind are ribboned in one bag, at ages
// that will fill it.
pub fn last_special_taken() -> Session {
  var visit = last_special_offered()
  for tray in 0..8 {
    visit.lay(tray, Kind.all[tray % 4])
    visit.set_cover(tray, :bag)
  }

  var text = text_of(visit)
  for tray in 0..8 {
    text = with_value(text, "market.stall.trays.{tray}.age", "{[380, 600, 380, 0][tray % 4]}")
  }

  visit = session_in(text) else panic("it's a possible stall")
  visit.take_special()
  for tray in 0..8 { expect visit.set_ribbon(tray, true) is none }
  visit
}

pub const fourth_friday_at_11 = 25 * day + 11 * hour
