// The monkey, who comes down from the beam twice a day and follows his nose.
import json { Json }
import ./calendar { hour }
import ./fruit { Fruit, Kind }
import ./grid { Tray }
import ./routes { Spot, is_reachable, routes_from, spot_of }
import ./stall { Stall }

// This is on the beam, near its right end.
pub const perch: Spot = 11

const raid_times = [12 * hour, 21 * hour]
pub const meal_ticks = 3 * hour

// Like fruits take turns to smell stronger by a unit, so if he turned at once he'd never arrive.
const patience = hour

// `doubts` counts the ticks since this tray's scent was last the strongest.
pub data Chase { tray: Tray, doubts: Int where 0 <= it <= patience = 0 }

pub type MealTicks = Int where 0 <= it <= meal_ticks

pub type Errand =
  | resting
  | prowling(Chase?)
  | fleeing(loot: Fruit)
  | eating(loot: Fruit, ticks_left: MealTicks)

// `is_due` says that the time for a raid has come, and he hasn't yet set out on it.
pub type Monkey {
  pub readonly spot: Spot,
  pub readonly errand: Errand,
  pub readonly thefts: Size,
  pub readonly raids_given_up: Size = 0,
  is_due: Bool = false,
}

pub Monkey is Json

pub fn Monkey.new() -> Monkey { Monkey { spot: perch, errand: :resting, thefts: 0 } }

// A fruit's scent is the gas in its tray. He can get a paw under a cloth, but not into a bag.
pub spec fn is_within_reach(stall: Stall, from: Spot, tray: Tray) -> Bool {
  stall.trays[tray] is not none
    and stall.covers[tray] != :bag
    and is_reachable(stall.covers, from, spot_of(tray))
}

// The reachable fruit with the strongest scent.
pub fn Monkey.pick(self, stall: Stall) -> Tray? {
  claim if result is some(picked) { is_within_reach(stall, @spot, picked) }
  claim every tray: Tray {
    if is_within_reach(stall, @spot, tray) {
      result is some(picked) and stall.air.gas[picked] >= stall.air.gas[tray]
    }
  }

  @trays_in_reach(stall).max_by(tray => stall.air.gas[tray])
}

fn Monkey.trays_in_reach(self, stall: Stall) -> List<Tray> {
  ways = routes_from(stall.covers, @spot)
  grid.all_trays().filter(
    tray => stall.trays[tray] is not none
      and stall.covers[tray] != :bag
      and not ways[spot_of(tray)].is_empty()
  )
}

// The fruit that he makes for, if he's prowling. It's his pick, or one that was within the hour.
pub fn Monkey.chase(self, stall: Stall) -> Chase? {
  claim (result is none) == (@errand is not :prowling(_) or @pick(stall) is none)
  claim if result is some(chase) { is_within_reach(stall, @spot, chase.tray) }
  claim if result is some(chase) and @pick(stall) != chase.tray {
    chase.doubts <= hour
      and @errand is :prowling(some(was))
      and was.tray == chase.tray
      and chase.doubts == was.doubts + 1
  }

  :prowling(last) = @errand else return none
  picked = try @pick(stall)
  if last is some(chase)
      and chase.tray != picked
      and @spot != spot_of(picked)
      and chase.doubts < patience
      and @trays_in_reach(stall).has(chase.tray) {
    return Chase { tray: chase.tray, doubts: chase.doubts + 1 }
  }

  Chase { tray: picked }
}

pub fn Monkey.tick(edit self, edit stall: Stall, time: Size) {
  // He takes nothing but the fruit that he picks at this moment, and only when he's on its tray.
  claim every tray: Tray {
    stall.trays[tray] == (old stall).trays[tray]
      or (old @pick(stall) == tray and old @spot == spot_of(tray) and stall.trays[tray] is none)
  }

  // Once he's there, he does take it.
  claim if old @errand is :prowling(_)
      and old @pick(stall) is some(tray)
      and old @spot == spot_of(tray) {
    stall.trays[tray] is none
  }

  // Until then, he makes for the fruit that `chase` gives.
  claim if @errand is :prowling(some(chase)) { old @chase(stall) == chase }

  // He gives up a raid only when there's nothing in reach.
  claim if old @errand is :prowling(_) and old @pick(stall) is not none {
    @errand is :prowling(_) | :fleeing(_)
  }

  // That's counted, and nothing else is.
  claim @raids_given_up
    == old @raids_given_up + Int(old @errand is :prowling(_) and old @pick(stall) is none)

  // He never jumps a bag or a gap.
  claim @spot == old @spot or routes.can_hop(stall.covers, old @spot, @spot)

  // Fruit in a bag is safe.
  claim every tray: Tray {
    if (old stall).covers[tray] == :bag { stall.trays[tray] == (old stall).trays[tray] }
  }

  // The fruit that leaves the stall is the one in his paws, and is counted as stolen.
  claim stall.is_remainder_of(old stall)
  claim stall.fruit_count() + @thefts == old stall.fruit_count() + old @thefts
  claim every kind: Kind { stall.ribbons_on(kind) <= old stall.ribbons_on(kind) }
  claim every tray: Tray {
    if (old stall).trays[tray] is some(fruit) and stall.trays[tray] is none {
      @errand == :fleeing(fruit) and @spot == spot_of(tray) and @thefts == old @thefts + 1
    }
  }

  // He sets out at noon and at nine, or as soon after as he has finished with the last raid.
  spec is_time = old @is_due or time % calendar.day == 12 * hour or time % calendar.day == 21 * hour
  claim if old @errand is :resting {
    (@errand is :prowling(_)) == is_time and not @is_due
  } else {
    @is_due == is_time
  }

  if raid_times.has(calendar.time_of_day(time)) { @is_due = true }
  match @errand {
    :resting => if replace(edit @is_due, false) { @errand = :prowling(none) }
    :prowling(_) => @prowl(edit stall)
    :fleeing(loot) => if not @hop_toward(perch, stall) { @errand = :eating(loot, meal_ticks) }
    :eating(_, 0) => @errand = :resting
    :eating(loot, ticks_left) => @errand = :eating(loot, ticks_left - 1)
  }

  if @errand is :resting { _ = @hop_toward(perch, stall) }
}

// He sniffs again before each hop, so he changes course if the gas or the covers change.
fn Monkey.prowl(edit self, edit stall: Stall) {
  chase = @chase(stall) else {
    @errand = :resting
    @raids_given_up += 1
    return
  }

  if @spot != spot_of(chase.tray) or chase.doubts > 0 {
    @errand = :prowling(chase)
    _ = @hop_toward(spot_of(chase.tray), stall)
  } else if stall.remove(chase.tray) is some(loot) {
    @errand = :fleeing(loot)
    @thefts += 1
  }
}

// Returns false if he's there already, or has been walled off from it.
fn Monkey.hop_toward(edit self, goal: Spot, stall: Stall) -> Bool {
  if @spot == goal { return false }
  @spot = routes_from(stall.covers, @spot)[goal].get(1) else return false
  true
}
