// The whole world of the rules: the stall, its customers, the monkey, the purse and the clock.
import ./calendar
import ./customers { Customer, customers_on }
import ./drift { Breeze, Cover }
import ./fruit { Kind }
import ./grid { Tray }
import ./monkey { Monkey }
import ./stall { Stall }

// The grower makes the purse up to this at midnight, so nobody is left with no way to go on.
const least_coins = 8

// `streak` counts the mornings in a row on which every order was filled.
pub type Market {
  pub readonly stall: Stall,
  pub readonly monkey: Monkey,
  pub readonly customers: List<Customer>,
  pub readonly time: Size,
  pub readonly coins: Size,
  pub readonly streak: Size = 0,
}

pub fn Market.new(take stall: Stall, time: Size = 0, coins: Size = 40) -> Market {
  Market { stall, monkey: Monkey(), customers: customers_on(calendar.date_of(time)), time, coins }
}

pub fn Market.date(self) -> Size { calendar.date_of(@time) }
pub fn Market.time_of_day(self) -> Size { calendar.time_of_day(@time) }
pub fn Market.breeze(self) -> Breeze { calendar.breeze_on(@date()) }

pub fn Market.tick(edit self) {
  @time += 1
  if @time_of_day() == 0 {
    @customers = customers_on(@date())
    @coins = max(@coins, least_coins)
  }

  @stall.tick(@breeze())
  @serve_customers()
  @monkey.tick(edit @stall, @time)
}

fn Market.serve_customers(edit self) {
  for edit customer in @customers {
    if customer.turn == @time { @coins += customer.shop(edit @stall) }
  }

  if @time_of_day() == customers.closing_time {
    are_all_served = @customers.all(customer => customer.basket.size == customer.wanted)
    @streak = if are_all_served { @streak + 1 } else { 0 }
  }
}

// A green fruit costs a coin. This returns false if there's no coin or no room.
pub fn Market.lay(edit self, tray: Tray, kind: Kind) -> Bool {
  if @coins == 0 or not @stall.lay(tray, kind) { return false }
  @coins -= 1
  true
}

// A bag costs a coin, and the other covers are free. This returns false if nothing changed.
pub fn Market.set_cover(edit self, tray: Tray, cover: Cover) -> Bool {
  cost = if cover == :bag { 1 } else { 0 }
  if @coins < cost or not @stall.set_cover(tray, cover) { return false }
  @coins -= cost
  true
}

pub fn Market.exchange(edit self, one: Tray, other: Tray) { @stall.exchange(one, other) }
pub fn Market.throw_out(edit self, tray: Tray) { _ = @stall.remove(tray) }
