// Undo, as the hand does it.
import ./hand { Tool }
import ./kept { session_in, text_of }
import ./rules/calendar { day, hour }
import ./rules/drift { Cover }
import ./rules/fruit { Fruit }
import ./rules/grid { Tray }
import ./scene/camera { center_of }
import ./testing/kept_texts { with_value }
import ./testing/markets { at, wednesday_at_11 }
import ./testing/player { Player, street }
import ./testing/visits { play_until }

test "an undone gap claims none of its trays, not even one that was a gap already" {
  var player = Player {}
  player.drag(:cover(:gap), at(1, 1), center_of(at(1, 12)))
  player.undo()
  expect player.visit == Session()
  player.expect_no_undo()
}

test "an earlier move still keeps the stallholder off a tray, for its own three days" {
  var player = Player {}
  player.tap(:cover(:cloth), 71)
  play_until(edit player.visit, 7 * hour)
  player.drag(:move, 71, center_of(70))
  player.undo()
  expect player.visit.stallholder.hands_off_until[70..] == [0, 6 * hour + 3 * day]
}

test "a fruit that's dropped on a gap or on its own tray isn't a move" {
  var player = Player {}
  player.drag(:move, 0, center_of(each(Tray(0), at(1, 7))))
  player.expect_no_undo()
}

test "in the middle of a stroke, Undo takes back all of it and ends it" {
  var player = Player {}
  player.press_on(:cover(:gap), 12)
  player.move_to(center_of(14))
  player.undo()
  player.move_to(center_of(18))
  player.lift()
  expect player.visit == Session()
}

test "a stroke during which the order is taken can't be undone, even in part" {
  var player = Player {}
  player.press_on(:cover(:bag), 0)
  player.take_special()
  player.move_to(center_of(2))
  player.lift()
  expect player.visit.market.coins == 27
  player.expect_no_undo()
}

test "an order that's refused leaves the moves before it to be undone" {
  var player = Player {}
  player.take_special()
  player.tap(:cover(:bag), 0)
  player.take_special()
  player.undo()
  expect player.visit.market.coins == 30
}

// ## While the clock runs

test "a stroke that lasts several ticks is one move, and its fruit comes back at its true age" {
  var player = Player {}, untouched = Player {}
  player.press_on(:cover(:gap), 12)
  for tray in 13..24 {
    play_until(edit player.visit, player.visit.market.time + tray % 2)
    player.move_to(center_of(tray))
  }

  player.lift()
  player.undo()
  play_until(edit untouched.visit, player.visit.market.time)
  (stall, other) = (player.visit.market.stall, untouched.visit.market.stall)
  expect stall.covers == other.covers
  expect stall.trays.map(held => (held?.id, held?.age))
    == other.trays.map(held => (held?.id, held?.age))
  player.expect_no_undo()
}

test "a cover comes off after its fruit is sold, and the sale stands" {
  var player = Player {}
  player.tap(:cover(:bag), 1)
  play_until(edit player.visit, 8 * hour)
  before = copy player.visit.market
  player.undo()
  market = player.visit.market
  expect before.stall.trays[1] is none and market.stall.trays == before.stall.trays
  expect market.stall.covers[1] == :bare and market.coins == before.coins + 1
}

test "a stroke of fruit stays once one of them is stolen, and so does the move before it" {
  var player = Player { visit: Session.empty() }
  play_until(edit player.visit, 20 * hour)
  player.tap(:cover(:cloth), 71)
  player.drag(:fruit(:pear), 0, center_of(2))
  play_until(edit player.visit, 21 * hour)
  expect player.hand.can_undo(player.visit)
  play_until(edit player.visit, day)
  expect player.visit.market.monkey.thefts == 1
  player.expect_no_undo()

  // A later move can still be undone.
  player.tap(:cover(:bag), 30)
  player.undo()
  expect player.visit.market.coins == 57
  player.expect_no_undo()
}

test "Undo neither ties nor unties a ribbon once its banana is turning" {
  var player = Player {}
  player.visit.has_help = false
  player.take_special()
  play_until(edit player.visit, 23 * hour)
  for _ in 0..each(1, 2) { player.tap(:ribbon, at(2, 10)) }
  play_until(edit player.visit, 23 * hour + 4)
  expect player.hand.can_undo(player.visit)
  play_until(edit player.visit, 23 * hour + 5)
  player.expect_no_undo()
}

test "a ribboned fruit can come back until the cook has been" {
  var player = Player {}
  player.take_special()
  player.tap(:ribbon, at(2, 10))
  play_until(edit player.visit, wednesday_at_11 - hour)
  player.drag(:move, at(2, 10), street)
  play_until(edit player.visit, wednesday_at_11 - 1)
  var sooner = copy player
  sooner.undo()
  expect sooner.visit.market.stall.has_ribbon(at(2, 10))
  play_until(edit player.visit, wednesday_at_11)
  player.expect_no_undo()
}

test "there's no refund once the grower has made up the purse, but a free move is still undone" {
  coins = each(8, 9)
  text = with_value(text_of(Session.empty()), "market.coins", "{coins}")
  var player = Player { visit: session_in(text) else panic("it's a possible stall") }
  play_until(edit player.visit, 23 * hour)
  player.tap(:cover(:bag), 0)
  player.tap(:cover(:cloth), 1)
  play_until(edit player.visit, day)
  player.undo()
  if coins == 8 { player.expect_no_undo() } else { player.undo() }
  expect player.visit.market.coins == coins
}

test "a top-up is seen however long the frame is, and spares a move that's made just after it" {
  text = with_value(text_of(Session.empty()), "market.coins", "9")
  var player = Player { visit: session_in(text) else panic("it's a possible stall") }
  play_until(edit player.visit, 22 * hour)
  player.visit.has_help = true
  player.tap(:cover(:bag), 71)
  expect player.visit.market.coins == 8 and player.hand.can_undo(player.visit)

  // This frame lasts until midnight, and the stallholder spends some of those coins in it.
  player.visit.pass(3.7)
  expect player.visit.market.time == day and player.visit.market.coins == 8
  player.expect_no_undo()

  player.tap(:cover(:bag), 70)
  player.undo()
  expect player.visit.market.coins == 8
}

test "a move from before an order stays beyond Undo, and one from after it outlasts the cook's call" {
  var player = Player {}
  player.take_special()
  play_until(edit player.visit, wednesday_at_11 - 1)
  for tray in [70, 71] { player.tap(:cover(:cloth), tray) }
  play_until(edit player.visit, wednesday_at_11)
  player.undo()
  expect player.visit.market.cook.misses == 1 and player.hand.can_undo(player.visit)
  player.take_special()
  play_until(edit player.visit, wednesday_at_11 + 1)
  player.expect_no_undo()
}

test "a fruit that was sold out of the hand doesn't use up an Undo" {
  var player = Player {}
  player.tap(:cover(:cloth), 71)
  player.press_on(:move, 1)
  play_until(edit player.visit, 8 * hour)
  player.undo()
  expect player.visit.market.stall.covers[71] == :bare and player.hand.carried() is none
}

test "a ripe fruit that's thrown out and brought back in the morning is still down for today" {
  var player = Player {}
  play_until(edit player.visit, 8 * hour)
  before = copy player.visit
  player.drag(:move, 3, street)
  player.visit.pass(0.0)
  player.undo()
  apple = player.visit.market.stall.trays[3] else panic("it has come back")
  expect before.forecast.ripe_date(apple) == 0 and player.visit.forecast.ripe_date(apple) == 0
}

test "bags are refunded after a long pause, but not once they've kept the monkey off" {
  var player = Player { visit: Session.empty() }
  for tool in [Tool.fruit(:banana), :cover(:bag)] {
    player.drag(tool, at(3, 1), center_of(at(3, 12)))
  }

  expect player.visit.market.coins == 36
  var paused = copy player
  for _ in 0..60 * 60 { paused.visit.pass(0.0) }
  for _ in 0..2 { paused.undo() }
  expect paused.visit.market.coins == 60

  play_until(edit player.visit, 2 * day)
  player.expect_no_undo()
  expect player.visit.market.coins == 36
}

test "a pear that's thrown out can't be kept from the gas for six hours" {
  var player = Player {}
  player.drag(:move, at(3, 6), street)
  play_until(edit player.visit, 12 * hour - 1)
  expect player.hand.can_undo(player.visit)
  play_until(edit player.visit, 12 * hour)
  player.expect_no_undo()
}

// ## Any mix of moves and undos

// These few trays have ripe and green fruit, a gap, cloths and bags, so moves often meet there.
type Row = Int where 1 <= it <= 3
type Column = Int where 6 <= it <= 11
data Place { row: Row, column: Column }

fn Place.tray(self) -> Tray { at(@row, @column) }

type Turn =
  | stroke(Tool, Place, Place)
  | drop_outside(Place)
  | use_tool(Tool, Place)
  | backspace(Place)
  | take_special

fn play(edit player: Player, turn: Turn) {
  match turn {
    :stroke(tool, from, to) => player.drag(tool, from.tray(), center_of(to.tray()))
    :drop_outside(from) => player.drag(:move, from.tray(), street)
    :use_tool(tool, place) => {
      player.hand.choose(tool)
      player.move_to(center_of(place.tray()))
      player.hand.tap(edit player.visit)
      player.hand.withdraw()
    }
    :backspace(place) => {
      player.move_to(center_of(place.tray()))
      player.hand.throw_out(edit player.visit)
    }
    :take_special => player.take_special()
  }
}

fn arrangement(visit: Session) -> (List<Fruit?>, List<Cover>, Size) {
  (visit.market.stall.trays, visit.market.stall.covers, visit.market.coins)
}

// The model is a stack of whole sessions. Each turn is followed by some presses of Undo.
type Presses = Int where 0 <= it <= 2

test "while paused, Undo gives back the session from before the last move" (
  has_special: Bool,
  turns: [(Turn, Presses); 12],
) {
  set_time_limit(120s)
  var player = Player {}, earlier = List<Session>()
  if has_special { player.take_special() }
  for (turn, presses) in turns {
    before = copy player.visit
    play(edit player, turn)
    if player.visit.market.cook != before.market.cook {
      earlier.clear()
    } else if arrangement(player.visit) != arrangement(before) {
      earlier.push(before)
      var undone = copy player
      undone.hand.undo(edit undone.visit)
      expect undone.visit.stallholder == before.stallholder
    }

    for _ in 0..presses {
      expect player.hand.can_undo(player.visit) == not earlier.is_empty()
      expected = earlier.pop() else copy player.visit
      player.hand.undo(edit player.visit)
      expect arrangement(player.visit) == arrangement(expected)
    }
  }
}

type HourOfDay = Int where 0 <= it < 24

// Five of these may come to more than six hours, or to less.
type Pause = Int where 0 <= it <= 2 * hour

fn fruit_in(visit: Session) -> List<Fruit> { visit.market.stall.trays.filter_map(held => held) }

test "with the clock, the stallholder and the monkey at work, Undo returns only what its move took" (
  has_special: Bool,
  is_poor: Bool,
  start: HourOfDay,
  turns: [(Turn, Pause); 5],
) {
  set_time_limit(5m)
  var player = Player {}
  play_until(edit player.visit, (12 + start) * hour)
  if has_special { player.take_special() }
  if is_poor {
    text = with_value(text_of(player.visit), "market.coins", "9")
    player.visit = session_in(text) else panic("it's a possible stall")
  }

  var moves = List<(Session, Session)>()
  for (turn, pause) in turns {
    before = copy player.visit
    play(edit player, turn)
    if turn != :take_special and arrangement(player.visit) != arrangement(before) {
      moves.push((before, player.visit))
    }

    play_until(edit player.visit, player.visit.market.time + pause)
  }

  while player.hand.can_undo(player.visit) {
    (before, after) = moves.pop() else panic("there were fewer moves than undos")
    late = copy player.visit
    player.undo()
    expect_only_move_returned(before, after, late, player.visit)
  }

  player.expect_no_undo()
}

// The move led from `before` to `after`, and its undo from `late` to `undone`.
fn expect_only_move_returned(before: Session, after: Session, late: Session, undone: Session) {
  expect undone.market.coins - late.market.coins == before.market.coins - after.market.coins
  expect fruit_in(undone).size - fruit_in(late).size == fruit_in(before).size - fruit_in(after).size
  expect undone.market.time == late.market.time and undone.market.stall.air == late.market.stall.air
  for tray, held in undone.market.stall.trays {
    (was, now) = (before.market.stall, after.market.stall)
    cover = if was.covers[tray] == now.covers[tray] { late.market.stall.covers } else { was.covers }
    source = if was.trays[tray] == now.trays[tray] { late } else { before }
    expected = source.market.stall.trays[tray]
    expect undone.market.stall.covers[tray] == cover[tray]
    expect held?.id == expected?.id
    (some(fruit), some(earlier)) = (held, expected) else continue
    expect fruit.age == earlier.age + undone.market.time - source.market.time
    expect fruit.ripeness() >= earlier.ripeness()
  }
}

// Cloths are free, and nobody else touches them, so only the clock and the monkey can put one
// beyond Undo. Each is on a tray of its own, and a held stroke goes on to the tray below.
type Ticks = Int where 0 <= it <= 24
data Spell { is_held: Bool, ticks: Ticks, is_one_frame: Bool, presses: Presses }

test "a move can be undone just until it's six hours old, or the monkey has given up a raid" (
  has_fruit: Bool,
  start: u8,
  spells: [Spell; 6],
) {
  set_time_limit(120s)
  var player = Player { visit: Session.empty() }
  if has_fruit { player.visit.lay(11, :apple) }
  play_until(edit player.visit, 15 * hour + start % day)
  var move_times = List<Size>(), last_given_up: Size = 0
  for column, spell in spells {
    move_times.push(player.visit.market.time)
    player.press_on(:cover(:cloth), column)
    if not spell.is_held { player.lift() }

    // The model watches a copy of the market, since a whole raid can fall within one frame.
    var watched = copy player.visit.market
    if spell.is_one_frame {
      player.visit.pass(0.3 * F64(spell.ticks))
    } else {
      play_until(edit player.visit, watched.time + spell.ticks)
    }

    while watched.time < player.visit.market.time {
      was_prowling = watched.monkey.errand is :prowling(_)
      watched.tick()
      if was_prowling and watched.monkey.errand is :resting { last_given_up = watched.time }
    }

    player.move_to(center_of(column + 12))
    for _ in 0..spell.presses {
      if move_times.last() is some(made) and watched.time - made < 36 and last_given_up <= made {
        player.undo()
        _ = move_times.pop()
      } else {
        player.expect_no_undo()
      }
    }

    player.lift()
  }
}

test "twenty strokes over the whole stall, each there and back many times, are all undone" {
  set_time_limit(120s)
  var player = Player {}
  for stroke in 0..20 {
    player.press_on(:cover(if stroke % 2 == 0 { :gap } else { :cloth }), 0)
    for _ in 0..10 {
      for tray in 0..72 { player.move_to(center_of(tray)) }
    }

    player.lift()
  }

  for _ in 0..20 { player.undo() }
  expect player.visit == Session()
}
