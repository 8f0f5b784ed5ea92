// The buttons that choose a tool or undo a move, and a line about the tray or the tool in hand.
import icons { Icon }
import ../game
import ../hand { Tool }
import ../rules/calendar
import ../rules/cook { Refusal }
import ../rules/grid { Tray }
import ../session { Session }
import ./emblem { Drawing, Emblem }

pub table Choice | label: Str | tool: Tool      | drawing: Drawing {
  move           | "Move"     | :move           | :arrows
  cloth          | "Cloth"    | :cover(:cloth)  | :cloth
  bag            | "Bag"      | :cover(:bag)    | :bag
  gap            | "Gap"      | :cover(:gap)    | :gap
  banana         | "Banana"   | :fruit(:banana) | :banana
  pear           | "Pear"     | :fruit(:pear)   | :pear
  apple          | "Apple"    | :fruit(:apple)  | :apple
  orange         | "Orange"   | :fruit(:orange) | :orange
  ribbon         | "Ribbon"   | :ribbon         | :ribbon
}

table hint(choice: Choice) -> Str {
  :move   => "Drag ripe fruit among green to start a wave, or off the display to throw it out."
  :cloth  => "A cloth holds gas down and leads it along. Drag to spread one, and again to lift it."
  :bag    => "A bag traps gas and stops the monkey. Bags that touch become one. 1 coin a tray."
  :gap    => "A gap empties a tray and lets the breeze take its gas. The monkey can't cross it."
  :banana => "Bananas ripen first, and give off the most gas. 1 coin each."
  :pear   => "Pears are slow alone and quick in gas, so bag one with a banana. 1 coin each."
  :apple  => "Apples give off plenty of gas, and are the least hurried by it. 1 coin each."
  :orange => "Oranges give off no gas, but a whiff of it colors them. 1 coin each."
  :ribbon => "A ribbon keeps a green fruit for the cook. Drag to tie them, and again to untie them."
}

fn explain(refusal: Refusal) -> Text {
  match refusal {
    :no_special => "Ribbons are for the cook's fruit, so take his order first."
    :no_fruit => "That tray has no fruit to tie a ribbon on."
    :not_green => "That fruit isn't green any more, so a ribbon can't be tied or untied."
    :not_wanted(kind) => "The cook's order has no {kind.plural} in it."
    :all_tied(kind) => "All the {kind.plural} that the cook wants have ribbons already."
  }
}

fn choice_of(tool: Tool) -> Choice {
  Choice.all.first_where(choice => choice.tool == tool) else panic("a tool has no button")
}

pub view Toolbox() {
  live chosen = choice_of(game.hand.tool)
  live can_undo = game.hand.can_undo(game.visit)
  live is_broke = game.visit.market.coins == 0 and game.hand.tool is :fruit(_) | :cover(:bag)

  <div class="tools" role="group" aria-label="Tools">
    for choice in Choice.all {
      <button class="plain" aria-pressed={choice == @chosen} on.click={game.choose(choice.tool)}>
        <Emblem drawing={choice.drawing}/>
        {choice.label}
      </button>
    }
    <button class="plain undo" disabled={not @can_undo} on.click={game.undo()}>
      <Icon class="emblem" name={icons.undo_2}/>
      "Undo"
    </button>
  </div>
  <p class="hint">
    if @is_broke {
      "The purse is empty. The grower will help you out at midnight."
    } else if game.hand.refusal is some(refusal) {
      <span class="refusal" role="alert">{explain(refusal)}</span>
    } else {
      {hint(@chosen)}
    }
  </p>
}

pub view Caption() {
  live words = game.hand.tray().map(tray => describe(tray, game.visit))

  <p class="caption" hidden={@words is none}>{@words else ""}</p>
}

fn describe(tray: Tray, visit: Session) -> Text {
  stall = visit.market.stall
  gas = "gas {stall.air.gas[tray].with_commas()}"
  fruit = stall.trays[tray] else {
    return if stall.covers[tray] == :gap { "Open gap · {gas}" } else { "Empty tray · {gas}" }
  }

  outlook = match visit.forecast.ripe_date(fruit) {
    _ if not fruit.is_unripe() => ""
    some(date) => " · ripe for {calendar.weekday(date)}"
    none => " · misses the next four mornings"
  }

  best = visit.forecast.best_time(fruit)
      .map(time => " · at its best from {calendar.day_and_time(time)}")
    else ""
  ribbon = if fruit.has_ribbon { ", ribboned" } else { "" }
  "{choice_of(:fruit(fruit.kind)).label}, {fruit.stage().label}{ribbon}{outlook}{best} · {gas}"
}
