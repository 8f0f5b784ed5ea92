// The ripening gas, counted in whole units. Other modules can change it only through these
// methods, so none is ever made or lost on the way.
import json { Json }
import ./grid { Tray, tray_count }

// Every unit that has been released is in the stall, or has blown away.
pub type Air {
  pub readonly gas: List<Size>,
  pub readonly released: Size,
  pub readonly blown_away: Size,
} where gas.size == tray_count
  claim @released == @gas.sum() + @blown_away

pub Air is Json

pub fn Air.new() -> Air {
  Air { gas: List.filled(tray_count, 0), released: 0, blown_away: 0 }
}

pub fn Air.in_stall(self) -> Int {
  claim result == @released - @blown_away

  @gas.sum()
}

pub fn Air.release(edit self, tray: Tray, amount: Size) {
  claim @released == old @released + amount and @blown_away == old @blown_away
  claim every other: Tray {
    @gas[other] == (old @gas)[other] + (if other == tray { amount } else { 0 })
  }

  @gas[tray] += amount
  @released += amount
}

// Moves gas to another tray, or out of the stall if `to` is none.
pub fn Air.carry(edit self, from: Tray, to: Tray?, amount: Size) {
  proved require amount <= @gas[from]
  claim @released == old @released
  claim @blown_away == old @blown_away + (if to is none { amount } else { 0 })
  claim every tray: Tray {
    @gas[tray]
      == (old @gas)[tray]
        - (if tray == from { amount } else { 0 })
        + (if to == tray { amount } else { 0 })
  }

  @gas[from] -= amount
  if to is some(tray) { @gas[tray] += amount } else { @blown_away += amount }
}
