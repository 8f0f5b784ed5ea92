// What the player did to a tray or two, noted so that it can be taken back.
import ./drift { Cover }
import ./fruit { Fruit }
import ./grid { Tray }

// A tray at one moment, with the purse, and the time until which the stallholder keeps off it.
pub data Glimpse {
  tray: Tray,
  fruit: Fruit?,
  cover: Cover,
  hands_off_until: Size,
  coins: Size,
  time: Size,
}

// A stroke has a step for each tray that it changes. An exchange has its two trays as they were.
pub type Step = changed(was: Glimpse, now: Glimpse) | exchanged(one: Glimpse, other: Glimpse)

pub fn Step.cost(self) -> Size {
  if self is :changed(was, now) { was.coins - now.coins } else { 0 }
}

// Whether it made any difference that the player could see.
pub fn Step.is_a_change(self) -> Bool {
  match self {
    :changed(was, now) => was.fruit != now.fruit or was.cover != now.cover
    :exchanged(one, other) => one.fruit != other.fruit and one.cover != :gap and other.cover != :gap
  }
}

// What a step changed in its tray: just the cover, just the ribbon, or which fruit is there.
pub type Change = cover | ribbon(was_tied: Bool) | fruit

pub fn change_between(was: Glimpse, now: Glimpse) -> Change {
  match (was.fruit, now.fruit) {
    _ if was.fruit == now.fruit => :cover
    (some(one), some(other)) if one.id == other.id => :ribbon(one.has_ribbon)
    else => :fruit
  }
}

// ## What the claims mean

// How many pieces of fruit it took from the stall, which is -1 if it added one.
pub spec fn Step.fruit_lost(self) -> Int {
  if self is :changed(was, now) {
    Int(was.fruit is not none) - Int(now.fruit is not none)
  } else {
    0
  }
}

// The coins and the fruit that it took, counting a fruit as the coin that it costs.
pub spec fn Step.stake(self) -> Int { @cost() + @fruit_lost() }

// Whether this is a fruit that the step took from the stall, aged from then until `time`.
pub spec fn Step.has_lost(self, fruit: Fruit, time: Size) -> Bool {
  self is :changed(was, _)
    and was.fruit is some(lost)
    and fruit.has_aged_from(lost, time - was.time)
    and fruit.exposure == lost.exposure
}

// All that the player's moves can change in the market.
pub spec data Layout { trays: [Fruit?], covers: [Cover], coins: Int }

// The layout with these steps taken back at this time, last first.
pub spec fn Layout.without(self, steps: [Step], time: Size) -> Layout {
  last = steps.last() else return self
  @without_one(last, time).without(steps[..steps.size - 1], time)
}

pub spec fn Layout.without_one(self, step: Step, time: Size) -> Layout {
  if @trays.size != grid.tray_count or @covers.size != grid.tray_count { return self }
  match step {
    :changed(was, now) => Layout {
      trays: @trays.with_item_at(was.tray, restored(@trays[was.tray], was, now, time)),
      covers: @covers.with_item_at(was.tray, was.cover),
      coins: @coins + was.coins - now.coins,
    }
    :exchanged(one, other) => Layout {
      ..self,
      trays: @trays
        .with_item_at(one.tray, @trays[other.tray])
        .with_item_at(other.tray, @trays[one.tray]),
    }
  }
}

// What a tray that has `held` is to have once a change to it is taken back.
pub spec fn restored(held: Fruit?, was: Glimpse, now: Glimpse, time: Size) -> Fruit? {
  if was.fruit == now.fruit { return held }
  fruit = try was.fruit
  if fruit.id == now.fruit?.id { return (try held).with_ribbon(fruit.has_ribbon) }
  if time <= was.time { fruit } else { fruit.after_absence(time - was.time) }
}

// The times until which the stallholder keeps off each tray, with these steps taken back.
pub spec fn waits_without(waits: [Size], steps: [Step]) -> [Size] {
  last = steps.last() else return waits
  if waits.size != grid.tray_count { return waits }
  earlier = match last {
    :changed(was, _) => waits.with_item_at(was.tray, was.hands_off_until)
    :exchanged(one, other) => waits
      .with_item_at(one.tray, one.hands_off_until)
      .with_item_at(other.tray, other.hands_off_until)
  }

  waits_without(earlier, steps[..steps.size - 1])
}
