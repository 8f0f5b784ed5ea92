// The keyboard, which can do all that the pointer can.
import widgets/shortcuts { Command }
import ../game
import ../hand { Tool }
import ../rules/grid { Side }
import ./toolbox { Choice }

pub type Action = choose(Tool) | step(Side) | use_tool | throw_out | undo | pause | hurry

pub fn commands() -> List<Command<Action>> {
  tools = Choice.all.map(choice => Command {
    id: Action.choose(choice.tool),
    label: choice.label,
    keys: "{Int(choice) + 1}",
  })

  tools + [
    Command { id: Action.step(:left), label: "Point left", keys: "left" },
    Command { id: Action.step(:right), label: "Point right", keys: "right" },
    Command { id: Action.step(:above), label: "Point up", keys: "up" },
    Command { id: Action.step(:below), label: "Point down", keys: "down" },
    Command { id: Action.use_tool, label: "Use the tool", keys: "x" },
    Command { id: Action.throw_out, label: "Throw out", keys: "backspace" },
    Command { id: Action.undo, label: "Undo", keys: "z" },
    Command { id: Action.undo, label: "Undo", keys: "mod+z" },
    Command { id: Action.pause, label: "Pause or play", keys: "p" },
    Command { id: Action.hurry, label: "Fast or slow", keys: "f" },
  ]
}

// Only an arrow goes on acting while its key is held, since the others would undo their own work,
// or too much of the player's.
pub fn perform(chosen: Action, is_repeat: Bool) {
  if is_repeat and chosen is not :step(_) { return }
  match chosen {
    :choose(tool) => game.choose(tool)
    :step(side) => game.step(side)
    :use_tool => game.tap()
    :throw_out => game.throw_out()
    :undo => game.undo()
    :pause => game.set_pace(if game.pace == :paused { :normal } else { :paused })
    :hurry => game.set_pace(if game.pace == :fast { :normal } else { :fast })
  }
}
