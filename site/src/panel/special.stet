// The cook's card on the chalkboard: the special that's on offer or taken, or else the win.
import ../game
import ../rules/calendar
import ../rules/cook { Call, Finding, Special, finding_at }
import ../rules/fruit { Kind }
import ../rules/grid
import ./emblem { Emblem, drawing_of }

pub view SpecialCard() {
  live record = game.visit.market.cook

  // The focus comes here when the button that takes a special goes.
  <section class="special" aria-label="The cook" tabindex="-1">
    if @record.special() is some(special) {
      <header>
        <b>"Cook's order {Int(special) + 1}"</b>
        <small>"pays {special.pay} · {@record.rosettes.with_noun("rosette", "rosettes")}"</small>
      </header>
      if @record.due is some(due) {
        <Plan special={special} due={due}/>
      } else {
        <Offer special={special}/>
      }
    } else if @record.last_call is some(call) {
      <p class="won" role="status">
        <b>"All five rosettes!"</b>
        "Won on day {calendar.date_of(call.time) + 1}, with {@record.misses} missed."
      </p>
    }
    if @record.due is none and @record.last_call is some(call) {
      <p class="report" class.short={not call.is_filled()} role="status">{report_of(call)}</p>
    }
  </section>
}

view Offer(special: Special) {
  live is_too_dear = game.visit.market.coins < cook.fee

  <div class="offer">
    <p>"{wants_of(special)} at their best, in {special.days} days"</p>
    <button class="small primary" disabled={@is_too_dear} on.click={game.take_special()}>
      "Take for {cook.fee} coins"
    </button>
  </div>
  if @is_too_dear {
    <p class="short">"It can't be taken with fewer than {cook.fee} coins."</p>
  }
}

view Plan(special: Special, due: Size) {
  live stall = game.visit.market.stall
  live outlook = game.visit.forecast.outlook_for(game.visit.market)
  live untied = amounts(kind => Int(special.wants(kind)) - @stall.ribbons_on(kind))

  <p class="due">"{wants_of(special)} for {calendar.day_and_time(due)}"</p>
  <p class="untied">"Ribbons still to tie: {@untied else "none"}"</p>
  if @outlook is some(outlook) {
    <p class="verdict" class.short={not outlook.is_filled}>
      {verdict(outlook.is_filled, game.visit.has_help)}
      if not @stall.ribboned().is_empty() { <small>"He'll find, by row, column:"</small> }
    </p>
    <ul class="findings">
      for tray in grid.all_trays() {
        fruit = @stall.trays[tray] else continue
        finding = outlook.findings.get(fruit.id) else continue
        <li class.short={finding != :best}>
          <Emblem drawing={drawing_of(fruit.kind)}/>
          <span class="sr-only">"{fruit.kind.name} "</span>
          "{grid.row_of(tray) + 1},{grid.column_of(tray) + 1} {finding.label}"
        </li>
      }
    </ul>
  }
}

// The forecast leaves out what the stallholder will do.
table verdict(is_filled: Bool, has_help: Bool) -> Str {
  true  | false => "It will be filled."
  true  | true  => "It will be filled, unless the stallholder upsets it."
  false | _     => "It won't be filled."
}

// Such as "2 bananas, 1 pear". This is none if there's none of any kind.
fn amounts(count_of: fn(Kind) -> Int) -> Text? {
  kinds = Kind.all.filter(kind => count_of(kind) > 0)
  if kinds.is_empty() { return none }
  if Kind.all.all(kind => count_of(kind) == count_of(:banana)) {
    return "{count_of(:banana)} of each kind"
  }

  kinds.map(kind => count_of(kind).with_noun(kind.name, kind.plural)).join(", ")
}

fn wants_of(special: Special) -> Text {
  amounts(kind => special.wants(kind)) else panic("every special wants something")
}

fn report_of(call: Call) -> Text {
  opening = "On {calendar.weekday(calendar.date_of(call.time))} the cook took"
  if call.is_filled() {
    return "{opening} {wants_of(call.special)}, all at their best, and paid {call.special.pay} coins."
  }

  faults = [
    (
      "Not there with a ribbon",
      amounts(kind => Int(call.special.wants(kind)) - call.count_of(kind)),
    ),
    ("Not yet at its best", amounts_found(call, :early)),
    ("Past its best", amounts_found(call, :late)),
  ].filter_map(((fault, which)) => " {fault}: {try which}.")
  "{opening} nothing.{faults.join("")}"
}

fn amounts_found(call: Call, finding: Finding) -> Text? {
  amounts(
    kind => call.found.count(fruit => fruit.kind == kind and finding_at(fruit.stage()) == finding)
  )
}
