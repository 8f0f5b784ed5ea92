// The stallholder, who keeps the stall going by rules of thumb. She has the same moves as the
// player, and pays the same prices.
import json { Json }
import ./calendar { hour }
import ./drift { Cover }
import ./forecast { Forecast }
import ./fruit { Kind }
import ./grid { Side, Tray, tray_count }
import ./market { Market }
import ./stall { Stall }

// She lays one kind in each row, with bananas beside everything else.
const rows: [Kind; grid.rows] = [:apple, :banana, :pear, :pear, :banana, :orange]
const most_gaps = 2

// She opens a gap where there's more gas than `stuffy`, and closes it once there's less than
// `fresh`.
const stuffy = 800
const fresh = 500

pub type Job = throw_out | lay(Kind) | move(to: Tray) | set_cover(Cover)
pub data Chore { tray: Tray, job: Job }

// She restocks one column after another, so the fruit's ages rise across the display and ripeness
// crosses it in waves. `hands_off_until` keeps her from undoing what the player did to a tray.
pub type Stallholder {
  column: Int where 0 <= it < grid.columns = 0,
  pub readonly hands_off_until: List<Size>,
} where hands_off_until.size == tray_count

pub Stallholder is Json

pub fn Stallholder.new() -> Stallholder {
  Stallholder { hands_off_until: List.filled(tray_count, 0) }
}

pub fn usual_kind(tray: Tray) -> Kind { rows[grid.row_of(tray)] }

pub fn Stallholder.leave_alone(edit self, tray: Tray, now: Size) {
  claim @hands_off_until == (old @hands_off_until).with_item_at(tray, now + 3 * calendar.day)

  @hands_off_until[tray] = now + 3 * calendar.day
}

// When a move is undone, she keeps off its tray only for as long as she would have without it.
pub fn Stallholder.shorten_wait(edit self, tray: Tray, until: Size) {
  require until <= @hands_off_until[tray]
  claim @hands_off_until == (old @hands_off_until).with_item_at(tray, until)

  @hands_off_until[tray] = until
}

// Does her most pressing chore, if she has one. She works from closing time until late evening.
pub fn Stallholder.work(edit self, edit market: Market, forecast: Forecast) -> Chore? {
  claim @hands_off_until == old @hands_off_until
  claim market.is_same_moment_as(old market)
  claim market.stall.has_aged_from(old market.stall, 0)
  claim keeps_sound_fruit(old market.stall, market.stall)

  // She takes none of the cook's specials.
  claim market.cook == old market.cook

  // She doesn't touch a tray that's the player's, or move fruit into one.
  claim every tray: Tray {
    if @hands_off_until[tray] > market.time { market.stall.is_alike_at(tray, old market.stall) }
  }

  // She leaves a ribboned fruit's tray alone, however long ago it was tied, and ties none herself.
  claim every tray: Tray {
    if old market.stall.has_ribbon(tray) or market.stall.has_ribbon(tray) {
      market.stall.is_alike_at(tray, old market.stall)
    }
  }

  if not (12 * hour < market.time_of_day() < 23 * hour) { return none }
  hers = grid.all_trays()
    .filter(tray => @hands_off_until[tray] <= market.time and not market.stall.has_ribbon(tray))
  var chores = hers.filter_map(tray => Chore { tray, job: try tend(tray, market.stall, forecast) })
  if chores.is_empty() { chores = @restock(hers, market.stall) }
  prove every chore in chores {
    every tray: Tray {
      if touches(chore, tray) { not market.stall.has_ribbon(tray) }
    }
  }

  for chore in chores {
    invariant identical(market, old market)

    if carry_out(chore, edit market) { return chore }
  }

  none
}

fn carry_out(chore: Chore, edit market: Market) -> Bool {
  claim result or identical(market, old market)
  claim market.cook == old market.cook
  claim if every tray: Tray {
    not touches(chore, tray) or not old market.stall.has_ribbon(tray)
  } {
    every tray: Tray {
      market.stall.has_ribbon(tray) == old market.stall.has_ribbon(tray)
    }
  }

  claim market.is_same_moment_as(old market)
  claim market.stall.has_aged_from(old market.stall, 0)
  claim if wastes_nothing(chore, old market.stall) {
    keeps_sound_fruit(old market.stall, market.stall)
  }

  claim every tray: Tray {
    touches(chore, tray) or market.stall.is_alike_at(tray, old market.stall)
  }

  match chore.job {
    :lay(kind) => return market.lay(chore.tray, kind)
    :set_cover(cover) => return market.set_cover(chore.tray, cover)
    :move(to) => market.exchange(chore.tray, to)
    :throw_out => market.throw_out(chore.tray)
  }

  true
}

// She moves the column's unsold fruit along to the spaces that customers left, and fills it with
// green fruit. When it's done, and there are still spaces, she goes on to the next.
fn Stallholder.restock(edit self, hers: [Tray], stall: Stall) -> List<Chore> {
  claim @hands_off_until == old @hands_off_until
  claim every chore in result {
    chore.job is not :throw_out and every tray: Tray {
      if touches(chore, tray) { hers.has(tray) }
    }
  }

  spaces = hers.filter(tray => stall.has_room(tray) and @columns_to(tray) > 0)
  var chores = List<Chore>()
  for tray in hers.filter(tray => @columns_to(tray) == 0) {
    if stall.has_room(tray) {
      chores.push(Chore {
        tray,
        job: if needs_airing(tray, stall) { :set_cover(:gap) } else { :lay(usual_kind(tray)) },
      })
    } else if stall.trays[tray] is some(fruit) and fruit.stage().is_for_sale {
      space =
        spaces.min_by(other => (usual_kind(other) != fruit.kind, @columns_to(other))) else continue
      chores.push(Chore { tray, job: :move(space) })
    }
  }

  if chores.is_empty() and not spaces.is_empty() { @column = (@column + 1) % grid.columns }
  chores
}

fn Stallholder.columns_to(self, tray: Tray) -> Int {
  (grid.column_of(tray) - @column).floor_mod(grid.columns)
}

fn tend(tray: Tray, stall: Stall, forecast: Forecast) -> Job? {
  claim result is not some(:move(_))
  claim if result is some(:throw_out) {
    stall.trays[tray] is some(fruit) and fruit.ripeness() >= 880
  }

  cover = stall.covers[tray]
  if cover == :gap and gas_around(tray, stall) >= fresh { return none }
  match stall.trays[tray] {
    some(fruit) if fruit.stage() == :spoiled => :throw_out
    some(fruit) if fruit.is_unripe() => {
      if cover != :bare or not is_needed_sooner(tray, fruit.kind, stall, forecast) { return none }
      :set_cover(if fruit.gas_given_off() > 10 { :bag } else { :cloth })
    }
    else => if cover == :bare { none } else { :set_cover(:bare) }
  }
}

fn gas_around(tray: Tray, stall: Stall) -> Int {
  Side.all.filter_map(side => stall.air.gas[try grid.beside(tray, side)]).max() else 0
}

fn needs_airing(tray: Tray, stall: Stall) -> Bool {
  gas_around(tray, stall) > stuffy and stall.covers.count(cover => cover == :gap) < most_gaps
}

// Whether this is among the ripest of the fruit that would miss the next morning's order.
fn is_needed_sooner(tray: Tray, kind: Kind, stall: Stall, forecast: Forecast) -> Bool {
  morning = forecast.mornings.first() else return false
  shortfall =
    morning.orders.filter(order => order.kind == kind).sum(order => order.wanted - order.filled)
  late = grid.all_trays().filter(
    other => stall.trays[other] is some(fruit)
      and fruit.kind == kind
      and not fruit.has_ribbon
      and fruit.is_unripe()
      and forecast.ripe_date(fruit) != morning.date
  )
  place =
    late.sorted_by(other => -(stall.trays[other]?.ripeness() else 0)).find(tray) else return false
  place < 2 * shortfall
}

// ## What the claims mean

// She throws out nothing but spoiled fruit.
spec fn keeps_sound_fruit(earlier: Stall, later: Stall) -> Bool {
  every tray: Tray {
    if earlier.trays[tray] is some(fruit) and fruit.ripeness() < 880 { later.holds(fruit) }
  }
}

spec fn wastes_nothing(chore: Chore, stall: Stall) -> Bool {
  chore.job is not :throw_out
    or (stall.trays[chore.tray] is some(fruit) and fruit.ripeness() >= 880)
}

spec fn touches(chore: Chore, tray: Tray) -> Bool { chore.tray == tray or chore.job == :move(tray) }
