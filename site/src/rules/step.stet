// What the player did to a tray or two, noted so that it can be taken back.
import ./drift { Cover }
import ./fruit { Fruit }
import ./grid { Tray }

// A tray at one moment, with the purse, and the time until which the stallholder keeps off it.
pub data Glimpse {
  tray: Tray,
  fruit: Fruit?,
  cover: Cover,
  hands_off_until: Size,
  coins: Size,
  time: Size,
}

// A stroke has a step for each tray that it changes. An exchange has its two trays as they were.
pub type Step = changed(was: Glimpse, now: Glimpse) | exchanged(one: Glimpse, other: Glimpse)

pub fn Step.cost(self) -> Size {
  if self is :changed(was, now) { was.coins - now.coins } else { 0 }
}

// Whether it made any difference that the player could see.
pub fn Step.is_a_change(self) -> Bool {
  match self {
    :changed(was, now) => was.fruit != now.fruit or was.cover != now.cover
    :exchanged(one, other) => one.fruit != other.fruit and one.cover != :gap and other.cover != :gap
  }
}
