// The player's hand: the tool that it holds, and what a press and a drag do with it.
import shading { Vec2, floor }
import ./history { History }
import ./rules/cook { Refusal }
import ./rules/drift { Cover }
import ./rules/fruit { Kind }
import ./rules/grid { Side, Tray }
import ./rules/stall { Stall }
import ./rules/step { Layout }
import ./scene/camera { tray_under }
import ./session { Session }

pub type Tool = move | cover(Cover) | fruit(Kind) | ribbon

// The first tray of a stroke settles what the stroke does to all the others.
type Stroke =
  | idle
  | carrying(id: Size)
  | laying(Kind)
  | covering(Cover)
  | uncovering(Cover)
  | tying
  | untying

// If the latest stroke had a ribbon refused, `refusal` says why.
pub type Hand {
  pub readonly tool: Tool = :move,
  pub readonly at: Vec2? = none,
  pub readonly refusal: Refusal? = none,
  stroke: Stroke = :idle,
  history: History = History(),
}
  // A stroke is always made by the tool in hand.
  claim match @stroke {
    :idle => true
    :carrying(_) => @tool == :move
    :laying(kind) => @tool == :fruit(kind)
    :covering(cover) | :uncovering(cover) => @tool == :cover(cover)
    :tying | :untying => @tool == :ribbon
  }
  // A sweep never jumps. The hand gets from one tray of it to the next only by `move_to`.
  claim every method except [move_to] { identical(@at, old @at) or not @is_sweeping() }

pub fn Hand.new(tool: Tool = :move, at: Vec2? = none) -> Hand { Hand { tool, at } }
pub fn Hand.tray(self) -> Tray? { tray_under(try @at) }

// The id of the fruit that's being dragged. For the rules, that's in its tray until it's dropped.
pub fn Hand.carried(self) -> Size? {
  if @stroke is :carrying(id) { id } else { none }
}

// Whether the tool acts on each tray that the hand comes to.
fn Hand.is_sweeping(self) -> Bool {
  @stroke is :laying(_) | :covering(_) | :uncovering(_) | :tying | :untying
}

pub fn Hand.choose(edit self, tool: Tool) { (@tool, @stroke, @refusal) = (tool, :idle, none) }

// Ends any stroke without dropping what it carries.
pub fn Hand.withdraw(edit self) { (@at, @stroke) = (none, :idle) }

pub fn Hand.press(edit self, edit visit: Session) {
  claim @has_played_fair(visit, old self, old visit)
  claim @has_noted_move(visit, old visit)
  claim spares_fruit(@tool, old visit.market.stall, visit.market.stall)

  // It acts only on the tray that's pointed at, and Move picks up just the fruit that's there.
  claim every tray: Tray {
    @tray() == tray or visit.market.stall.is_alike_at(tray, old visit.market.stall)
  }

  claim if @tool == :move and @tray() is some(tray) {
    @carried() == visit.market.stall.trays[tray]?.id
  }

  tray = @tray() else return
  @refusal = none
  @history.begin_move()
  @stroke = match @tool {
    :move => if visit.market.stall.trays[tray] is some(fruit) { :carrying(fruit.id) } else { :idle }
    :cover(cover) if visit.market.stall.covers[tray] == cover => :uncovering(cover)
    :cover(cover) => :covering(cover)
    :fruit(kind) => :laying(kind)
    :ribbon => if visit.market.stall.has_ribbon(tray) { :untying } else { :tying }
  }

  @touch(tray, edit visit)
}

// It goes there in short steps, so that a quick drag skips no tray.
pub fn Hand.move_to(edit self, goal: Vec2, edit visit: Session) {
  claim @has_played_fair(visit, old self, old visit)
  claim @start_of_move(visit) == old @start_of_move(visit)
  claim spares_fruit(@tool, old visit.market.stall, visit.market.stall)

  // Whatever the tool, only pointing at the stall changes nothing.
  claim @stroke == old @stroke
  claim @is_sweeping() or identical(visit, old visit)

  start = @at else goal
  steps = ((goal - start).length() * 4).to_int_clamped(1, 200)
  for step in 1..=steps {
    for stop in stops_in_step(@at else goal, start.mix(goal, F32(step) / F32(steps))) {
      left = @tray()
      @at = stop
      if @tray() is some(tray) and tray != left { @touch(tray, edit visit) }
    }
  }
}

// However short it is, a step into another row and another column cuts the corner of a third tray.
// So the hand stops there too, unless it goes right through the point where the four trays meet.
fn stops_in_step(from: Vec2, to: Vec2) -> List<Vec2> {
  (one, other) = (from.map(floor), to.map(floor))
  if one.x == other.x or one.y == other.y { return [to] }

  // These are the shares of the step at which it changes column and row.
  crossing = (one.max(other) - from) / (to - from)
  if (crossing.x - crossing.y).abs() < 0.001 { return [to] }
  [from.mix(to, (crossing.x + crossing.y) / 2), to]
}

pub fn Hand.release(edit self, edit visit: Session) {
  claim @has_played_fair(visit, old self, old visit)
  claim @has_noted_move(visit, old visit)

  // The only fruit that can be lost is the one that's carried, if it's dropped off the display.
  claim every tray: Tray {
    if (old visit.market.stall.trays)[tray] is some(fruit) {
      visit.market.stall.holds(fruit) or (old @carried() == fruit.id and @tray() is none)
    }
  }

  // Dropped on a tray that isn't a gap, it lands there.
  claim every from: Tray {
    if (old visit.market.stall.trays)[from] is some(fruit)
        and old @carried() == fruit.id
        and @tray() is some(to)
        and visit.market.stall.covers[to] != :gap {
      visit.market.stall.trays[to] == fruit
    }
  }

  claim @stroke == :idle
  claim old @carried() is not none or @history == old @history

  :carrying(id) = replace(edit @stroke, :idle) else return
  from = tray_holding(id, visit) else return
  to = @tray() else return @discard(from, edit visit)
  @history.begin_move()
  @history.note(:exchanged(visit.glimpse(from), visit.glimpse(to)), visit.market)
  visit.exchange(from, to)
}

fn Hand.discard(edit self, tray: Tray, edit visit: Session) {
  was = visit.glimpse(tray)
  visit.throw_out(tray)
  @history.begin_move()
  @history.note(:changed(was, visit.glimpse(tray)), visit.market)
}

// A fruit may have been moved, sold or stolen since it was picked up.
fn tray_holding(id: Size, visit: Session) -> Tray? {
  Tray(try visit.market.stall.trays.find_where(held => held?.id == id))
}

fn Hand.touch(edit self, tray: Tray, edit visit: Session) {
  claim @has_played_fair(visit, old self, old visit)
  claim @start_of_move(visit) == old @start_of_move(visit)
  claim identical(self, Hand { ..old self, refusal: @refusal, history: @history })
  claim spares_fruit(@tool, old visit.market.stall, visit.market.stall)
  claim @is_sweeping() or identical(visit, old visit)
  claim every other: Tray {
    other == tray or visit.market.stall.is_alike_at(other, old visit.market.stall)
  }

  was = visit.glimpse(tray)
  match @stroke {
    :laying(kind) => visit.lay(tray, kind)
    :covering(cover) => visit.set_cover(tray, cover)
    :uncovering(cover) => if visit.market.stall.covers[tray] == cover {
      visit.set_cover(tray, :bare)
    }
    :tying | :untying => {
      is_tying = @stroke == :tying
      if visit.market.stall.has_ribbon(tray) == is_tying { return }
      if visit.set_ribbon(tray, is_tying) is some(refusal) { @refusal = refusal }
    }
    :idle | :carrying(_) => {}
  }

  now = visit.glimpse(tray)

  // Taking this one step back would give the layout that there was.
  prove visit.market.layout().without_one(:changed(was, now), now.time) == old visit.market.layout()
  if now != was { @history.note(:changed(was, now), visit.market) }
}

// ## The keyboard

pub fn Hand.step(edit self, side: Side) {
  if @is_sweeping() { @stroke = :idle }
  @at = camera.center_of(if @tray() is some(tray) { grid.beside(tray, side) else tray } else { 0 })
}

// A key isn't held down to drag, so one tap picks a fruit up and the next puts it down.
pub fn Hand.tap(edit self, edit visit: Session) {
  claim @has_played_fair(visit, old self, old visit)
  claim @has_noted_move(visit, old visit)
  claim not @is_sweeping()

  was_carrying = @carried() is not none
  if not was_carrying { @press(edit visit) }
  if was_carrying or @carried() is none { @release(edit visit) }
}

pub fn Hand.throw_out(edit self, edit visit: Session) {
  claim @has_played_fair(visit, old self, old visit)
  claim @has_noted_move(visit, old visit)

  // What goes is the fruit in hand, or with an empty hand the one that's pointed at, and no other.
  claim every tray: Tray {
    visit.market.stall.trays[tray] == match (old visit.market.stall.trays)[tray] {
      some(fruit) if old @carried() == fruit.id => none
      _ if old @carried() is none and @tray() == tray => none
      held => held
    }
  }

  target = if @carried() is some(id) { tray_holding(id, visit) } else { @tray() }
  @stroke = :idle
  if target is some(tray) { @discard(tray, edit visit) }
}

// ## Undo, and taking a special

fn Hand.has_fruit(self, visit: Session) -> Bool {
  @carried() is some(id) and tray_holding(id, visit) is not none
}

pub fn Hand.can_undo(self, visit: Session) -> Bool { @has_fruit(visit) or @history.can_undo(visit) }

// A fruit in hand is in its tray already, for the rules, so ending the stroke puts it back.
pub fn Hand.undo(edit self, edit visit: Session) {
  claim @has_played_fair(visit, old self, old visit)
  claim if old @has_fruit(visit) {
    identical(visit, old visit) and @history == old @history and @carried() is none
  }

  claim @tool == old @tool and visit.has_help == old visit.has_help

  if @has_fruit(visit) or @history.undo(edit visit) { (@stroke, @refusal) = (:idle, none) }
}

pub fn Hand.take_special(edit self, edit visit: Session) {
  claim @has_played_fair(visit, old self, old visit)
  claim if old @history.suits(visit) and visit.market.cook.due != old visit.market.cook.due {
    not @history.can_undo(visit)
  }

  visit.take_special()
  @refusal = none
}

// ## What the claims mean

// Only a gap or a new fruit takes the place of the fruit that's in a tray.
spec fn spares_fruit(tool: Tool, earlier: Stall, later: Stall) -> Bool {
  match tool {
    :cover(:gap) | :fruit(_) => true
    :ribbon => later.differs_only_in_ribbons(earlier)
    :move | :cover(_) => later.trays == earlier.trays
  }
}

// Even if every move were undone, there would be no more coins or fruit than before. And the
// history goes on suiting its stall, as an empty one does.
spec fn Hand.has_played_fair(self, visit: Session, earlier: Hand, before: Session) -> Bool {
  (now, was) = (@history.worth(visit), earlier.history.worth(before))
  now.0 <= was.0 and now.1 <= was.1 and (@history.suits(visit) or not earlier.history.suits(before))
}

// What undoing the move that's being made would give.
spec fn Hand.start_of_move(self, visit: Session) -> Layout {
  visit.market.layout().without(@history.steps_so_far(), visit.market.time)
}

// If anything has changed, it's a new move, and undoing that would give just what there was before.
spec fn Hand.has_noted_move(self, visit: Session, before: Session) -> Bool {
  visit.market.layout() == before.market.layout() or @start_of_move(visit) == before.market.layout()
}
