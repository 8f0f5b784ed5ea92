// The player's latest moves, for Undo. They aren't part of the session, and so aren't kept.
import ./rules/step { Step }
import ./session { Session }

const most_moves = 20

// A move that's final can't be undone, and so nor can those before it.
data Move { steps: List<Step>, is_final: Bool = false }

// While `is_open`, the last move is the one that's being made.
pub type History { moves: List<Move> = [], is_open: Bool = false }
  claim @moves.size <= 20
  claim not (@is_open and @moves.is_empty())

pub fn History.new() -> History { History {} }

pub fn History.begin_move(edit self) { @is_open = false }

// A move counts from its first step that changes something. Its later steps are all noted, since
// even a gap that's opened where there was one keeps the stallholder off.
pub fn History.note(edit self, step: Step) {
  if @is_open {
    @moves[@moves.size - 1].steps.push(step)
  } else if step.is_a_change() {
    if @moves.size == most_moves { _ = @moves.remove(0) }
    @moves.push(Move { steps: [step] })
    @is_open = true
  }
}

pub fn History.note_order(edit self) {
  for edit move in @moves { move.is_final = true }
}

// The grower has given back some of what was spent, so a refund as well would be a gain.
pub fn History.note_top_up(edit self) {
  for edit move in @moves {
    if move.steps.any(step => step.cost() > 0) { move.is_final = true }
  }
}

pub fn History.can_undo(self, visit: Session) -> Bool {
  @moves.last() is some(move) and not move.is_final and visit.can_take_back(move.steps)
}

// Returns false if there's nothing that it can take back.
pub fn History.undo(edit self, edit visit: Session) -> Bool {
  claim result or (identical(self, old self) and identical(visit, old visit))

  move = @moves.last() else return false
  if move.is_final or not visit.take_back(move.steps) { return false }
  _ = @moves.pop()
  @is_open = false
  true
}
