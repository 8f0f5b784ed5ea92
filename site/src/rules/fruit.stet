// A piece of fruit. Its ripeness isn't stored: it's worked out from the fruit's own age and
// exposure, so nothing else can affect it.

// `pace` is what a tick of age adds to ripeness, and `sensitivity` is what a unit of exposure adds,
// both in parts of `fineness`. `gas` is the most that the fruit gives off in a tick.
pub table Kind | plural: Str | pace: u16 | sensitivity: u16 | gas: u16 {
  banana       | "bananas"   | 5400      | 30               | 120
  pear         | "pears"     | 2600      | 46               | 60
  apple        | "apples"    | 5200      | 24               | 80
  orange       | "oranges"   | 5000      | 60               | 0
}

const fineness = 10_000

// This much age or exposure ripens any fruit fully, so more needn't be counted, and can't overflow.
const ample = 1500 * fineness

// A fruit takes in no more than this in a tick, however thick the gas is.
pub const largest_dose = 1400

pub type Ripeness = Int where 0 <= it <= 1000

// A fruit is at its best in the middle of the time that it's ripe.
pub table Stage | label: Str          | is_for_sale: Bool {
  green         | "green"             | false
  turning       | "turning"           | false
  ripe          | "ripe"              | true
  best          | "at its best"       | true
  freckled      | "ripe and freckled" | true
  spoiled       | "spoiled"           | false
}

table stage_at(ripeness: Ripeness) -> Stage {
  0..250   => :green
  250..450 => :turning
  450..560 => :ripe
  560..740 => :best
  740..880 => :freckled
  else     => :spoiled
}

// `age` is in ticks, and `exposure` is the sum of the doses of gas that it has taken in. A ribbon
// keeps it for the cook.
pub data Fruit { id: Size, kind: Kind, age: Size = 0, exposure: Size = 0, has_ribbon: Bool = false }

pub fn Fruit.with_ribbon(self, has_ribbon: Bool) -> Fruit { Fruit { ..self, has_ribbon } }

// Fruit ripens at half the speed once it's past 500, which gives it time to be sold.
pub fn Fruit.ripeness(self) -> Ripeness {
  (age, exposure) = (min(@age, ample), min(@exposure, ample))
  progress = (age * @kind.pace + exposure * @kind.sensitivity) / fineness
  min(min(progress, 250 + progress / 2), 1000)
}

pub fn Fruit.stage(self) -> Stage { stage_at(@ripeness()) }
pub fn Fruit.is_unripe(self) -> Bool { @stage() is :green | :turning }

// The same fruit after one more tick in a tray that holds this much gas.
pub fn Fruit.after_tick(self, gas: Size) -> Fruit {
  claim result.is_tick_after(self, gas) and result.has_ribbon == @has_ribbon
  claim result.ripeness() >= @ripeness()

  Fruit { ..self, age: @age + 1, exposure: @exposure + min(gas, largest_dose) }
}

// The same fruit after some ticks out of the stall, where there's no gas.
pub fn Fruit.after_absence(self, ticks: Size) -> Fruit {
  claim result.has_aged_from(self, ticks) and result.has_ribbon == @has_ribbon

  Fruit { ..self, age: @age + ticks }
}

// Whether this is the `earlier` fruit, one tick older, with one dose of this much gas.
pub spec fn Fruit.is_tick_after(self, earlier: Fruit, gas: Size) -> Bool {
  @id == earlier.id
    and @kind == earlier.kind
    and @age == earlier.age + 1
    and @exposure == earlier.exposure + min(gas, largest_dose)
}

pub spec fn Fruit.has_aged_from(self, earlier: Fruit, ticks: Int) -> Bool {
  @id == earlier.id
    and @kind == earlier.kind
    and @age == earlier.age + ticks
    and earlier.exposure <= @exposure <= earlier.exposure + ticks * largest_dose
    and @ripeness() >= earlier.ripeness()
}

// The gas starts as the fruit turns, is strongest while it's ripe, and dwindles as it spoils.
pub fn Fruit.gas_given_off(self) -> Size {
  claim if @stage() == :green or @kind == :orange { result == 0 }

  rising = (@ripeness() - 250) / 2
  falling = 25 + (1000 - @ripeness()) / 3
  min(rising, falling).clamp(0, 100) * @kind.gas / 100
}

// Of two fruits of a kind, one that's no younger and no less exposed is no less ripe. So two that
// match in both are equally ripe.
pub proof fn ripeness_follows_age_and_exposure(lesser: Fruit, greater: Fruit) {
  require lesser.kind == greater.kind
  require lesser.age <= greater.age and lesser.exposure <= greater.exposure
  claim lesser.ripeness() <= greater.ripeness()
  claim Int(lesser.stage()) <= Int(greater.stage())
}

// Two that match also give off the same gas.
pub proof fn gas_follows_age_and_exposure(one: Fruit, other: Fruit) {
  require one.kind == other.kind and one.age == other.age and one.exposure == other.exposure
  claim one.gas_given_off() == other.gas_given_off()
}
