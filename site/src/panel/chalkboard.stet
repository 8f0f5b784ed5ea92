// The figures on the chalkboard beside the stall.
import icons { Icon }
import ../game { Pace }
import ../rules/calendar
import ../rules/drift { Breeze }
import ../rules/forecast { Morning }
import ./emblem { Emblem, drawing_of }

pub view Timepiece() {
  live time = game.visit.market.time

  <div class="timepiece">
    <p role="timer">{calendar.day_and_time(@time)}</p>
    <div class="segmented" role="group" aria-label="Speed">
      for pace in Pace.all {
        <button
          class="icon small"
          aria-label={pace.label}
          aria-pressed={game.pace == pace}
          on.click={game.set_pace(pace)}
        >
          <Icon
            name={match pace {
              :paused => icons.pause
              :normal => icons.play
              :fast => icons.fast_forward
            }}
          />
        </button>
      }
    </div>
  </div>
}

pub view Notices() {
  match game.notice {
    none => {}
    some(:stall_is_back) => <p class="alert" role="status">
      "Your stall is as you left it, and paused."
    </p>
    some(:unreadable) => <p class="alert warning" role="alert">
      <span>"The kept stall couldn't be read, so this is a new one."</span>
      <button class="icon small ghost" aria-label="Dismiss" on.click={game.dismiss_notice()}>
        <Icon name={icons.x}/>
      </button>
    </p>
  }
  if game.is_keeping_refused {
    <p class="alert warning" role="alert">
      "This stall isn't being kept, because the browser refuses to store it."
    </p>
  }
}

pub view OrderBook() {
  live mornings = game.visit.forecast.mornings

  <section class="orders">
    <h2>"Orders " <small>"will be filled / wanted"</small></h2>
    for morning in @mornings key morning.date { <MorningCard morning={morning}/> }
  </section>
}

view MorningCard(morning: Morning) {
  <button
    class="plain morning"
    aria-pressed={game.marked_date == morning.date}
    data-tip="Mark the fruit that comes ripe for this morning"
    on.click={game.toggle_marks(morning.date)}
  >
    <b>
      {calendar.weekday(morning.date)} if calendar.is_feast(morning.date) { " feast" }
    </b>
    <small>{describe_breeze(calendar.breeze_on(morning.date))}</small>
    for order in morning.orders key order.kind.name {
      <span class="order" class.short={order.is_short()}>
        <Emblem drawing={drawing_of(order.kind)}/>
        <span class="count">"{order.filled}/{order.wanted}"</span>
        <span class="sr-only">{order.kind.plural}</span>
      </span>
    }
  </button>
}

fn describe_breeze(breeze: Breeze) -> Text {
  if breeze == 0 {
    "still air"
  } else {
    "breeze {(if breeze < 0 { "←" } else { "→" }).repeat(breeze.abs())}"
  }
}

pub view Accounts() {
  <dl class="figures takings">
    <Tally label="coins" count={game.visit.market.coins}/>
    <Tally label="full mornings in a row" count={game.visit.market.streak}/>
    <Tally label="stolen" count={game.visit.market.monkey.thefts}/>
  </dl>
  <dl class="figures gas">
    <Tally label="gas released" count={game.visit.market.stall.air.released}/>
    <Tally label="= in the stall" count={game.visit.market.stall.air.in_stall()}/>
    <Tally label="+ blown away" count={game.visit.market.stall.air.blown_away}/>
  </dl>
}

view Tally(label: Str, count: Int) {
  <div><dt>{label}</dt><dd>{count.with_commas()}</dd></div>
}
