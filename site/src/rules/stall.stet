// The display: its fruit, its covers and the gas among them.
import json { Json }
import ./air { Air }
import ./drift { Breeze, Cover }
import ./fruit { Fruit, Kind }
import ./grid { Tray, tray_count }

// Each fruit is given the next id as it's laid out, so it can be followed when it's moved.
pub type Stall {
  pub readonly trays: List<Fruit?>,
  pub readonly covers: List<Cover>,
  pub readonly air: Air,
  pub readonly next_id: Size,
} where trays.size == tray_count and covers.size == tray_count
  // These three go over ranges, and not over the type Tray, so that a kept stall can be tested.
  claim every tray in 0..tray_count {
    if @trays[tray] is some(fruit) { fruit.id < @next_id }
  }
  // allow(slow-guard): there are only 72 trays
  claim has_no_twins(@trays)
  // Nothing lies over a gap.
  claim every tray in 0..tray_count {
    if @covers[tray] == :gap { @trays[tray] is none }
  }
  // Whatever is done to the stall, no fruit in it becomes less ripe.
  claim every method { none_is_less_ripe(old @trays, @trays) }
  // Only time changes a fruit or the gas. Arranging the stall changes neither, and a ribbon goes
  // with its fruit. What `set_ribbon` changes is in its own claim.
  claim every method except [tick, set_ribbon] { none_has_changed(old @trays, @trays) }
  claim every method except [tick] { identical(@air, old @air) }
  // A fruit leaves only by `remove`, which hands it to the caller, and comes only by `lay` or
  // `put_back`.
  claim every method except [remove] { has_all_of(@trays, old @trays) }
  claim every method except [lay, put_back] { has_all_of(old @trays, @trays) }
  claim every method except [lay] { @next_id == old @next_id }
  claim every method except [set_cover] { @covers == old @covers }

pub Stall is Json

spec fn has_no_twins(trays: [Fruit?]) -> Bool {
  every here in 0..trays.size {
    every there in 0..trays.size {
      if trays[here] is some(one) and trays[there] is some(other) and one.id == other.id {
        here == there
      }
    }
  }
}

spec fn has_all_of(trays: [Fruit?], others: [Fruit?]) -> Bool {
  every other in others {
    if other is some(fruit) {
      any held in trays { held?.id == fruit.id }
    }
  }
}

spec fn none_is_less_ripe(earlier: [Fruit?], later: [Fruit?]) -> Bool {
  every from in 0..earlier.size {
    every to in 0..later.size {
      if earlier[from] is some(was) and later[to] is some(now) and was.id == now.id {
        now.ripeness() >= was.ripeness()
      }
    }
  }
}

spec fn none_has_changed(earlier: [Fruit?], later: [Fruit?]) -> Bool {
  every from in 0..earlier.size {
    every to in 0..later.size {
      if earlier[from] is some(was) and later[to] is some(now) and was.id == now.id { now == was }
    }
  }
}

// Whether this is the `earlier` stall, but for any fruit that has been taken from it.
pub spec fn Stall.is_remainder_of(self, earlier: Stall) -> Bool {
  identical(@air, earlier.air)
    and @covers == earlier.covers
    and @next_id == earlier.next_id
    and every tray: Tray { @trays[tray] is none or @trays[tray] == earlier.trays[tray] }
}

// Whether each fruit here was in the `earlier` stall, and is this many ticks older and no less
// ripe, or else has been laid out since.
pub spec fn Stall.has_aged_from(self, earlier: Stall, ticks: Int) -> Bool {
  ticks >= 0 and @next_id >= earlier.next_id and every tray: Tray {
    if @trays[tray] is some(now) {
      if now.id >= earlier.next_id {
        now.age <= ticks
      } else {
        any from: Tray {
          earlier.trays[from] is some(was) and now.has_aged_from(was, ticks)
        }
      }
    }
  }
}

pub spec fn Stall.is_alike_at(self, tray: Tray, other: Stall) -> Bool {
  @trays[tray] == other.trays[tray] and @covers[tray] == other.covers[tray]
}

pub spec fn Stall.differs_only_in_ribbons(self, other: Stall) -> Bool {
  @covers == other.covers and every tray: Tray {
    @trays[tray].map(fruit => fruit.with_ribbon(false))
      == other.trays[tray].map(fruit => fruit.with_ribbon(false))
  }
}

pub spec fn Stall.holds(self, fruit: Fruit) -> Bool {
  any tray: Tray { @trays[tray] == fruit }
}

// Whether it holds that fruit with the same age and exposure, with or without a ribbon.
pub spec fn Stall.holds_as_ripe(self, fruit: Fruit) -> Bool {
  any tray: Tray { @trays[tray] is some(held) and fruit.has_aged_from(held, 0) }
}

pub spec fn Stall.fruit_count(self) -> Int { @trays.count(held => held is not none) }

pub spec fn Stall.ribbon_count(self) -> Int {
  @ribbons_on(:banana) + @ribbons_on(:pear) + @ribbons_on(:apple) + @ribbons_on(:orange)
}

pub fn Stall.new() -> Stall {
  Stall {
    trays: List.filled(tray_count, none),
    covers: List.filled(tray_count, Cover.bare),
    air: Air(),
    next_id: 0,
  }
}

pub fn Stall.has_room(self, tray: Tray) -> Bool { @trays[tray] is none and @covers[tray] != :gap }

pub fn Stall.has_ribbon(self, tray: Tray) -> Bool { is_ribboned(@trays[tray]) }

fn is_ribboned(held: Fruit?) -> Bool { held is some(fruit) and fruit.has_ribbon }

pub fn Stall.ribboned(self) -> List<Fruit> {
  claim every kind: Kind {
    result.count(fruit => fruit.kind == kind) == @ribbons_on(kind)
  }

  claim every fruit in result { fruit.has_ribbon and @holds(fruit) }
  claim every tray: Tray {
    if @trays[tray] is some(fruit) and fruit.has_ribbon { result.has(fruit) }
  }

  var pieces = List<Fruit>()
  for held in @trays {
    if held is some(fruit) and fruit.has_ribbon { pieces.push(fruit) }
  }

  pieces
}

pub fn Stall.ribbons_on(self, kind: Kind) -> Int {
  @trays.count(held => is_ribboned(held) and held?.kind == kind)
}

// Lays out a green fruit, and returns false if the tray has no room for one.
pub fn Stall.lay(edit self, tray: Tray, kind: Kind) -> Bool {
  claim result == old @has_room(tray)
  claim if result {
    @trays == (old @trays).with_item_at(tray, Fruit { id: old @next_id, kind })
      and @next_id == old @next_id + 1
  } else {
    identical(self, old self)
  }

  if not @has_room(tray) { return false }
  @trays[tray] = Fruit { id: @next_id, kind }
  @next_id += 1
  true
}

pub fn Stall.remove(edit self, tray: Tray) -> Fruit? {
  claim result == old @trays[tray] and @trays[tray] is none
  claim every other: Tray { other == tray or @trays[other] == (old @trays)[other] }
  claim @fruit_count() == old @fruit_count() - Int(result is not none)

  @trays[tray].take()
}

// Puts in a fruit that was removed. This returns false if there's no room, or it's here already.
pub fn Stall.put_back(edit self, tray: Tray, fruit: Fruit) -> Bool {
  require fruit.id < @next_id
  claim if result {
    (old @trays)[tray] is none and @trays == (old @trays).with_item_at(tray, fruit)
  } else {
    identical(self, old self)
  }

  if not @has_room(tray) or @trays.any(held => held?.id == fruit.id) { return false }
  @trays[tray] = fruit
  true
}

// Exchanges what two trays hold, unless one of them is a gap.
pub fn Stall.exchange(edit self, one: Tray, other: Tray) {
  claim if @covers[one] == :gap or @covers[other] == :gap {
    @trays == old @trays
  } else {
    @trays
      == (old @trays).with_item_at(one, (old @trays)[other]).with_item_at(other, (old @trays)[one])
  }

  if @covers[one] != :gap and @covers[other] != :gap { @trays.swap(one, other) }
}

// Returns false if nothing changed. A gap can't be opened under a fruit.
pub fn Stall.set_cover(edit self, tray: Tray, cover: Cover) -> Bool {
  claim @trays == old @trays
  claim result == ((old @covers)[tray] != cover and (cover != :gap or @trays[tray] is none))
  claim @covers == if result { (old @covers).with_item_at(tray, cover) } else { old @covers }

  if @covers[tray] == cover or (cover == :gap and @trays[tray] is not none) { return false }
  @covers[tray] = cover
  true
}

pub fn Stall.set_ribbon(edit self, tray: Tray, has_ribbon: Bool) {
  claim @trays == (old @trays).with_item_at(tray, (old @trays)[tray].map(fruit => Fruit {
    ..fruit,
    has_ribbon,
  }))

  @trays[tray] = @trays[tray].map(fruit => fruit.with_ribbon(has_ribbon))
}

pub fn Stall.tick(edit self, breeze: Breeze) {
  // What becomes of a fruit depends only on that fruit, and on the gas in its own tray.
  claim every tray: Tray {
    @trays[tray] == (old @trays)[tray].map(fruit => fruit.after_tick((old @air.gas)[tray]))
  }

  claim every kind: Kind { @ribbons_on(kind) == old @ribbons_on(kind) }

  // The gas that's counted as released is exactly what the fruit gave off.
  claim @air.released == old @air.released + @trays.sum(gas_from)

  // It's released in the fruit's own tray, and then all the gas drifts once.
  claim every tray: Tray {
    @air.gas[tray] == drift.drifted(topped_up(old @air.gas, @trays), @covers, breeze, tray)
  }

  @trays = ripened(@trays, @air.gas)
  release_gas(edit @air, @trays)
  drift.drift(edit @air, @covers, breeze)
}

spec fn topped_up(gas: [Size], trays: [Fruit?]) -> [Int] {
  require gas.size == tray_count and trays.size == tray_count

  range_list(0, tray_count).map(tray => gas[tray] + gas_from(trays[tray]))
}

fn ripened(trays: [Fruit?], gas: [Size]) -> List<Fruit?> {
  List.filled_by(tray_count, tray => trays[tray].map(fruit => fruit.after_tick(gas[tray])))
}

fn gas_from(held: Fruit?) -> Size {
  if held is some(fruit) { fruit.gas_given_off() } else { 0 }
}

fn release_gas(edit air: Air, trays: [Fruit?]) {
  claim air.released == old air.released + trays.sum(gas_from)
  claim every tray in 0..trays.size { air.gas[tray] == (old air.gas)[tray] + gas_from(trays[tray]) }

  for tray, held in trays { air.release(tray, gas_from(held)) }
}
