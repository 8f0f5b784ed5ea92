import ./rules/calendar { day, hour }
import ./rules/drift { Cover }
import ./rules/fruit { Kind }
import ./rules/grid { Tray }

// A tenth of a second is less than any tick.
pub fn play_until(edit visit: Session, time: Size) {
  while visit.market.time < time { visit.pass(0.1) }
}

fn reloaded(visit: Session) -> Session {
  session_in(text_of(visit)) else panic("a stall that was played has been refused")
}

test "a stall that's reloaded in mid-raid is the same on Friday as one that never was" {
  set_time_limit(120s)
  var visit = Session()
  play_until(edit visit, day + 13 * hour + 3)
  var back = reloaded(visit)
  expect back.market.monkey.errand is :fleeing(loot) and loot.kind == :banana
  (market, air) = (back.market, back.market.stall.air)
  expect (market.coins, market.streak, market.monkey.thefts) == (120, 2, 3)
  expect (air.released, air.in_stall(), air.blown_away) == (554_937, 22_756, 532_181)

  play_until(edit visit, 4 * day + 12 * hour)
  play_until(edit back, 4 * day + 12 * hour)
  expect back == visit
}

test "after a reload, the stallholder takes a tray back three days after it was changed" {
  set_time_limit(120s)
  var visit = Session.empty()
  visit.has_help = true
  visit.set_cover(71, :cloth)
  laid = copy visit.market.time
  play_until(edit visit, laid + day)
  var back = reloaded(visit)
  play_until(edit back, laid + 3 * day - 1)
  expect back.market.stall.covers[71] == :cloth and back.market.stall.trays[71] is none

  while back.market.stall.covers[71] == :cloth and back.market.time < laid + 4 * day {
    back.pass(0.1)
  }

  while visit.market.stall.covers[71] == :cloth { visit.pass(0.1) }
  expect back.market.time < laid + 3 * day + hour and back == visit
}

type Tenths = Int where 0 <= it <= 60

type Move =
  | lay(Tray, Kind)
  | cover(Tray, Cover)
  | exchange(Tray, Tray)
  | throw_out(Tray)
  | help(Bool)
  | wait(Tenths)

fn make(move: Move, edit visit: Session) {
  match move {
    :lay(tray, kind) => visit.lay(tray, kind)
    :cover(tray, cover) => visit.set_cover(tray, cover)
    :exchange(one, other) => visit.exchange(one, other)
    :throw_out(tray) => visit.throw_out(tray)
    :help(has_help) => visit.has_help = has_help
    :wait(tenths) => visit.pass(F64(tenths) / 10)
  }
}

test "whatever the player does, a stall that's reloaded after every move is like one that never is" (
  starts_empty: Bool,
  moves: [Move; 8],
) {
  set_time_limit(120s)
  var visit = if starts_empty { Session.empty() } else { Session() }
  var back = copy visit
  for move in moves {
    make(move, edit visit)
    make(move, edit back)
    back = reloaded(back)
    expect back == visit
  }
}
