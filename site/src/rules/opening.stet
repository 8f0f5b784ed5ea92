// The market as a visitor first finds it, early on Monday.
import ./calendar { hour }
import ./drift { Cover }
import ./grid { Tray }
import ./market { Market }
import ./stall { Stall }
import ./stallholder { usual_kind }

const gaps: [Tray; 2] = [6, 67]
const cloths: [Tray; 6] = [29, 30, 31, 41, 42, 43]
const bags: [Tray; 2] = [22, 34]

// The stall is filled a column at a time by the ordinary rules, so a wave is already crossing it.
pub fn opening_market() -> Market {
  var stall = Stall()
  cover_all(edit stall, gaps, :gap)
  for column in 0..grid.columns {
    for tray in grid.all_trays() {
      if grid.column_of(tray) == column { _ = stall.lay(tray, usual_kind(tray)) }
    }

    wait(edit stall, 8 * hour)
  }

  wait(edit stall, 32 * hour)
  cover_all(edit stall, cloths, :cloth)
  cover_all(edit stall, bags, :bag)
  Market(stall, time: 6 * hour)
}

fn cover_all(edit stall: Stall, trays: [Tray], cover: Cover) {
  for tray in trays { _ = stall.set_cover(tray, cover) }
}

fn wait(edit stall: Stall, ticks: Int) {
  for _ in 0..ticks { stall.tick(1) }
}
