// The cook, who has five special orders for fruit at its best, and calls for each on a set day.
// The page says "order" for his and for the customers'. The code calls his a special, and keeps
// "order" for theirs.
import json { Json }
import ./calendar { day, hour }
import ./fruit { Fruit, Kind, Stage }
import ./grid { Tray }
import ./stall { Stall }

// What it costs to take a special.
pub const fee = 10
pub const calling_time = 11 * hour

pub table Special | bananas: u8 | pears: u8 | apples: u8 | oranges: u8 | days: u8 | pay: u8 {
  first           | 2           | 0         | 0          | 0           | 2        | 25
  second          | 0           | 3         | 0          | 0           | 2        | 35
  third           | 0           | 0         | 2          | 2           | 3        | 45
  fourth          | 2           | 2         | 0          | 0           | 5        | 65
  fifth           | 2           | 2         | 2          | 2           | 2        | 100
}

pub fn Special.wants(self, kind: Kind) -> u8 {
  match kind {
    :banana => @bananas
    :pear => @pears
    :apple => @apples
    :orange => @oranges
  }
}

// One of his calls at the stall. `found` is the fruit that was ribboned, as it was then.
pub data Call { special: Special, time: Size, found: List<Fruit> }

pub fn Call.count_of(self, kind: Kind) -> Int { @found.count(fruit => fruit.kind == kind) }

pub fn Call.is_filled(self) -> Bool {
  @found.all(fruit => fruit.stage() == :best)
    and Kind.all.all(kind => @count_of(kind) == @special.wants(kind))
}

// What he finds of a fruit that was ribboned for him.
pub table Finding | label: Str {
  early           | "not yet at its best"
  best            | "at its best"
  late            | "past its best"
  stolen          | "stolen"
}

pub table finding_at(stage: Stage) -> Finding {
  :green or :turning or :ripe => :early
  :best                       => :best
  :freckled or :spoiled       => :late
}

// Why a ribbon can't be tied or untied.
pub type Refusal = no_special | no_fruit | not_green | not_wanted(Kind) | all_tied(Kind)

// `due` is the time at which he comes, once a special has been taken.
pub type Cook {
  pub readonly rosettes: Int where 0 <= it <= 5 = 0,
  pub readonly misses: Size = 0,
  pub readonly due: Size? = none,
  pub readonly last_call: Call? = none,
}
  // There's no special to take after the fifth rosette.
  claim @rosettes < 5 or @due is none

pub Cook is Json

pub fn Cook.new() -> Cook { Cook {} }

// The special that's on offer or taken, until they've all been filled.
pub fn Cook.special(self) -> Special? { Special.all.get(@rosettes) }

// Each special that was ever taken has been filled or missed, or is still due.
pub fn Cook.specials_taken(self) -> Int { @rosettes + @misses + Int(@due is not none) }

// How many of a kind he's coming for.
pub fn Cook.wants(self, kind: Kind) -> Int {
  if @due is not none and @special() is some(special) { special.wants(kind) } else { 0 }
}

// Returns false if there's no special on offer.
pub fn Cook.take_special(edit self, date: Size) -> Bool {
  claim result == (old @due is none and old @rosettes < 5)
  claim @has_record_of(old self)
  claim if result {
    @due == (date + [2, 2, 3, 5, 2][@rosettes]) * day + 11 * hour
  } else {
    @due == old @due
  }

  special = @special() else return false
  if @due is not none { return false }
  @due = (date + special.days) * day + calling_time
  true
}

pub fn Cook.refusal(self, stall: Stall, tray: Tray, has_ribbon: Bool) -> Refusal? {
  if @due is none { return :no_special }
  fruit = stall.trays[tray] else return :no_fruit
  if fruit.stage() != :green { return :not_green }
  if fruit.has_ribbon or not has_ribbon { return none }
  if @wants(fruit.kind) == 0 { return :not_wanted(fruit.kind) }
  if stall.ribbons_on(fruit.kind) >= @wants(fruit.kind) { return :all_tied(fruit.kind) }
  none
}

// He comes if this is his time. Returns what he pays.
pub fn Cook.tick(edit self, edit stall: Stall, time: Size) -> Size {
  spec comes = old @due == time
  spec is_filled = comes and old @is_content_with(old stall)

  // He takes all the ribboned fruit or none of it, and nothing else. No ribbon outlasts his call.
  claim every tray: Tray {
    stall.trays[tray] == match (old stall).trays[tray] {
      some(fruit) if fruit.has_ribbon and is_filled => none
      some(fruit) if comes => some(fruit.with_ribbon(false))
      held => held
    }
  }

  claim identical(stall.air, old stall.air)
    and stall.covers == old stall.covers
    and stall.next_id == old stall.next_id
  claim if comes {
    every kind: Kind { stall.ribbons_on(kind) == 0 }
  } else {
    identical(stall, old stall) and self == old self
  }

  // What leaves the stall is in his basket.
  claim stall.fruit_count() + @bought() == old stall.fruit_count() + old @bought()
  claim every tray: Tray {
    if (old stall).trays[tray] is some(fruit) and stall.trays[tray] is none {
      @basket_at(time).has(fruit)
    }
  }

  claim @rosettes == old @rosettes + Int(is_filled) and result == @paid() - old @paid()
  claim @misses == old @misses + Int(comes and not is_filled)
  claim @due == if comes { none } else { old @due }

  special = @special() else return 0
  if @due != time { return 0 }
  call = Call { special, time, found: stall.ribboned() }
  is_sold = call.is_filled()
  prove is_sold == is_filled
  clear_ribbons(edit stall, is_sold)
  (@due, @last_call) = (none, call)
  if is_sold { @rosettes += 1 } else { @misses += 1 }
  if is_sold { special.pay } else { 0 }
}

// The ribbons go with their fruit if that's sold, and otherwise come off it.
fn clear_ribbons(edit stall: Stall, is_sold: Bool) {
  claim identical(stall.air, old stall.air)
    and stall.covers == old stall.covers
    and stall.next_id == old stall.next_id
  claim every tray: Tray {
    stall.trays[tray] == cleared((old stall).trays[tray], is_sold)
  }

  claim every kind: Kind { stall.ribbons_on(kind) == 0 }
  claim stall.fruit_count()
    == old stall.fruit_count() - (if is_sold { old stall.ribbon_count() } else { 0 })

  for tray in 0..grid.tray_count {
    if not stall.has_ribbon(tray) { continue }
    if is_sold { _ = stall.remove(tray) } else { stall.set_ribbon(tray, false) }
  }
}

// ## What the claims mean

spec fn cleared(held: Fruit?, is_sold: Bool) -> Fruit? {
  fruit = try held
  if fruit.has_ribbon and is_sold { none } else { fruit.with_ribbon(false) }
}

// All that he has ever paid, which is each filled special's price, once.
pub spec fn Cook.paid(self) -> Int {
  [0, 25, 25 + 35, 25 + 35 + 45, 25 + 35 + 45 + 65, 25 + 35 + 45 + 65 + 100][@rosettes]
}

// How many pieces he has ever taken.
pub spec fn Cook.bought(self) -> Int {
  [0, 2, 2 + 3, 2 + 3 + 4, 2 + 3 + 4 + 4, 2 + 3 + 4 + 4 + 8][@rosettes]
}

pub spec fn Cook.basket_at(self, time: Size) -> [Fruit] {
  if @last_call is some(call) and call.time == time and call.is_filled() { call.found } else { [] }
}

// Just what he wants is ribboned, and it's all at its best.
pub spec fn Cook.is_content_with(self, stall: Stall) -> Bool {
  (every kind: Kind { stall.ribbons_on(kind) == @wants(kind) }) and every tray: Tray {
    if stall.trays[tray] is some(fruit) and fruit.has_ribbon { 560 <= fruit.ripeness() < 740 }
  }
}

pub spec fn Cook.has_record_of(self, other: Cook) -> Bool {
  @rosettes == other.rosettes and @misses == other.misses and @last_call == other.last_call
}
