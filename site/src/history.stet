// The player's latest moves, for Undo. They aren't part of the session, and so aren't kept.
import ./rules/calendar { hour }
import ./rules/market { Market }
import ./rules/step { Step, waits_without }
import ./session { Session }

const most_moves = 20
const time_to_undo = 6 * hour

// The time and the two counts are the market's, at the move's first change.
data Move { steps: List<Step>, time: Size, raids_given_up: Size, specials_taken: Int }

// Undo is for slips and tries, and not for a move that has done its work. A top-up gives back some
// of what was spent, so a refund as well would be a gain.
fn Move.is_beyond_undo(self, market: Market) -> Bool {
  market.time >= @time + time_to_undo
    or market.monkey.raids_given_up != @raids_given_up
    or market.cook.specials_taken() != @specials_taken
    or (market.has_topped_up_since(@time) and @steps.any(step => step.cost() > 0))
}

// While `is_open`, the last move is the one that's being made.
pub type History { moves: List<Move> = [], is_open: Bool = false }
  claim @moves.size <= 20
  claim not (@is_open and @moves.is_empty())
  // Every fruit that a move laid was paid for.
  claim every move in @moves {
    every step in move.steps { step.stake() >= 0 }
  }
  // Nothing makes a move seem newer than it is. `note` and `undo` have their own claims.
  claim every method except [note, undo] { @beginnings() == old @beginnings() }

pub fn History.new() -> History { History {} }

pub fn History.begin_move(edit self) { @is_open = false }

// A move counts from its first step that changes something. Its later steps are all noted, since
// even a gap that's opened where there was one keeps the stallholder off.
pub fn History.note(edit self, step: Step, market: Market) {
  proved require step.stake() >= 0
  claim @steps_so_far()
    == if old @is_open or step.is_a_change() { old @steps_so_far() + [step] } else { [] }
  claim @refunds() <= old @refunds() + step.cost()
  claim @stakes() <= old @stakes() + step.stake()

  // A stroke dates from its first change, however long it's held.
  claim @beginnings()
    == if not old @is_open and step.is_a_change() {
      (old @beginnings())[Int(old @moves.size == 20)..]
        + [(market.time, market.monkey.raids_given_up, market.cook.specials_taken())]
    } else {
      old @beginnings()
    }

  if @is_open {
    @moves[@moves.size - 1].steps.push(step)
  } else if step.is_a_change() {
    if @moves.size == most_moves { _ = @moves.remove(0) }
    @moves.push(Move {
      steps: [step],
      time: market.time,
      raids_given_up: market.monkey.raids_given_up,
      specials_taken: market.cook.specials_taken(),
    })

    @is_open = true
  }
}

pub fn History.can_undo(self, visit: Session) -> Bool {
  @moves.last() is some(move)
    and not move.is_beyond_undo(visit.market)
    and visit.can_take_back(move.steps)
}

// Returns false if there's nothing that it can take back.
pub fn History.undo(edit self, edit visit: Session) -> Bool {
  claim result or (identical(self, old self) and identical(visit, old visit))
  claim if result {
    (old @moves).last() is some(move)
      and visit.market.is_rewound_from(old visit.market, move.steps)
      and visit.stallholder.hands_off_until
        == waits_without(old visit.stallholder.hands_off_until, move.steps)
      and @moves + [move] == old @moves
  }

  // No move is undone once it's six hours old, or the monkey has given up a raid since, or a
  // special has been taken since.
  claim if result and (old @beginnings()).last() is some((time, raids_given_up, specials_taken)) {
    visit.market.time - time < 6 * hour
      and visit.market.monkey.raids_given_up == raids_given_up
      and visit.market.cook.specials_taken() == specials_taken
  }

  // No coin is refunded once the grower has made up the purse.
  claim if result
      and (old @moves).last() is some(move)
      and visit.market.last_top_up is some(top_up) {
    top_up <= move.time or visit.market.coins == old visit.market.coins
  }

  claim @worth(visit) == old @worth(visit)

  move = @moves.last() else return false
  if move.is_beyond_undo(visit.market) or not visit.take_back(move.steps) { return false }
  _ = @moves.pop()
  @is_open = false
  true
}

// ## What the claims mean

// The steps of the move that's being made, or has just been.
pub spec fn History.steps_so_far(self) -> [Step] {
  if @is_open and @moves.last() is some(move) { move.steps } else { [] }
}

spec fn History.beginnings(self) -> [(Size, Size, Int)] {
  @moves.map(move => (move.time, move.raids_given_up, move.specials_taken))
}

// No move counts more specials than have been taken, as one from another stall might.
pub spec fn History.suits(self, visit: Session) -> Bool {
  every move in @moves { move.specials_taken <= visit.market.cook.specials_taken() }
}

spec fn History.refunds(self) -> Int { @moves.sum(move => move.steps.sum(step => step.cost())) }
spec fn History.stakes(self) -> Int { @moves.sum(move => move.steps.sum(step => step.stake())) }

// What the player would have if every move were undone: the coins, and the coins and fruit
// together.
pub spec fn History.worth(self, visit: Session) -> (Int, Int) {
  market = visit.market
  (market.coins + @refunds(), market.coins + market.stall.fruit_count() + @stakes())
}

// With no moves that's just what they have, and it's never less. So since no move or undo raises
// it, no mix of them leaves the player with more than they began with.
pub proof fn worth_covers_what_is_held(history: History, visit: Session) {
  spec held = (Int(visit.market.coins), visit.market.coins + visit.market.stall.fruit_count())
  claim history.worth(visit).0 >= held.0 and history.worth(visit).1 >= held.1
  claim if history.moves.is_empty() { history.worth(visit) == held }
}
