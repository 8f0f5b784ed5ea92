// The player's latest moves, for Undo. They aren't part of the session, and so aren't kept.
import ./rules/calendar { hour }
import ./rules/market { Market }
import ./rules/step { Step, waits_without }
import ./session { Session }

const most_moves = 20
const time_to_undo = 6 * hour

// A move that's final can't be undone, and so nor can those before it. `time` and `raids_given_up`
// are the market's, at its first change.
data Move { steps: List<Step>, time: Size, raids_given_up: Size, is_final: Bool = false }

// Undo is for slips and tries, and not for a move that has done its work.
fn Move.is_beyond_undo(self, market: Market) -> Bool {
  @is_final
    or market.time >= @time + time_to_undo
    or market.monkey.raids_given_up != @raids_given_up
}

// While `is_open`, the last move is the one that's being made.
pub type History { moves: List<Move> = [], is_open: Bool = false }
  claim @moves.size <= 20
  claim not (@is_open and @moves.is_empty())
  // Every fruit that a move laid was paid for.
  claim every move in @moves {
    every step in move.steps { step.stake() >= 0 }
  }
  // Nothing makes a move seem newer than it is. `note` and `undo` have their own claims.
  claim every method except [note, undo] { @beginnings() == old @beginnings() }

pub fn History.new() -> History { History {} }

pub fn History.begin_move(edit self) { @is_open = false }

// A move counts from its first step that changes something. Its later steps are all noted, since
// even a gap that's opened where there was one keeps the stallholder off.
pub fn History.note(edit self, step: Step, market: Market) {
  proved require step.stake() >= 0
  claim @steps_so_far()
    == if old @is_open or step.is_a_change() { old @steps_so_far() + [step] } else { [] }
  claim @refunds() <= old @refunds() + step.cost()
  claim @stakes() <= old @stakes() + step.stake()

  // A stroke dates from its first change, however long it's held.
  claim @beginnings()
    == if not old @is_open and step.is_a_change() {
      (old @beginnings())[Int(old @moves.size == 20)..]
        + [(market.time, market.monkey.raids_given_up)]
    } else {
      old @beginnings()
    }

  if @is_open {
    @moves[@moves.size - 1].steps.push(step)
  } else if step.is_a_change() {
    if @moves.size == most_moves { _ = @moves.remove(0) }
    @moves.push(Move {
      steps: [step],
      time: market.time,
      raids_given_up: market.monkey.raids_given_up,
    })

    @is_open = true
  }
}

pub fn History.note_order(edit self) {
  for edit move in @moves { move.is_final = true }
}

// The grower has given back some of what was spent, so a refund as well would be a gain.
pub fn History.note_top_up(edit self) {
  for edit move in @moves {
    if move.steps.any(step => step.cost() > 0) { move.is_final = true }
  }
}

pub fn History.can_undo(self, visit: Session) -> Bool {
  @moves.last() is some(move)
    and not move.is_beyond_undo(visit.market)
    and visit.can_take_back(move.steps)
}

// Returns false if there's nothing that it can take back.
pub fn History.undo(edit self, edit visit: Session) -> Bool {
  claim result or (identical(self, old self) and identical(visit, old visit))
  claim if result {
    (old @moves).last() is some(move)
      and not move.is_final
      and visit.market.is_rewound_from(old visit.market, move.steps)
      and visit.stallholder.hands_off_until
        == waits_without(old visit.stallholder.hands_off_until, move.steps)
      and @moves + [move] == old @moves
  }

  // No move is undone once it's six hours old, or the monkey has given up a raid since.
  claim if result and (old @beginnings()).last() is some((time, raids_given_up)) {
    visit.market.time - time < 6 * hour and visit.market.monkey.raids_given_up == raids_given_up
  }

  claim @worth(visit) == old @worth(visit)

  move = @moves.last() else return false
  if move.is_beyond_undo(visit.market) or not visit.take_back(move.steps) { return false }
  _ = @moves.pop()
  @is_open = false
  true
}

// ## What the claims mean

// The steps of the move that's being made, or has just been.
pub spec fn History.steps_so_far(self) -> [Step] {
  if @is_open and @moves.last() is some(move) { move.steps } else { [] }
}

spec fn History.beginnings(self) -> [(Size, Size)] {
  @moves.map(move => (move.time, move.raids_given_up))
}

spec fn History.refunds(self) -> Int { @moves.sum(move => move.steps.sum(step => step.cost())) }
spec fn History.stakes(self) -> Int { @moves.sum(move => move.steps.sum(step => step.stake())) }

// What the player would have if every move were undone: the coins, and the coins and fruit
// together.
pub spec fn History.worth(self, visit: Session) -> (Int, Int) {
  market = visit.market
  (market.coins + @refunds(), market.coins + market.stall.fruit_count() + @stakes())
}

// With no moves that's just what they have, and it's never less. So since no move or undo raises
// it, no mix of them leaves the player with more than they began with.
pub proof fn worth_covers_what_is_held(history: History, visit: Session) {
  spec held = (Int(visit.market.coins), visit.market.coins + visit.market.stall.fruit_count())
  claim history.worth(visit).0 >= held.0 and history.worth(visit).1 >= held.1
  claim if history.moves.is_empty() { history.worth(visit) == held }
}
