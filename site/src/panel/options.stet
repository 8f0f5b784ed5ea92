// The foot of the chalkboard: who minds the stall, a fresh start, and how to play.
import widgets/dialog { ConfirmDialog, Dialog }
import widgets/shortcuts
import ../game
import ./keys

action ask_to_start_again() {
  skip if running

  detail = "The fruit, the takings and the rosettes go. You get the opening stall and 40 coins, early on Monday."
  if await dialog.confirm(
    "Start again with the opening stall?",
    detail: detail,
    accept: "Reset it",
  ) {
    game.start_again()
  }
}

action ask_to_start_empty() {
  skip if running

  detail = "The fruit, the takings and the rosettes go. You get 60 coins, and the clock waits until you press Play."
  if await dialog.confirm("Start with an empty stall?", detail: detail, accept: "Empty it") {
    game.start_empty()
  }
}

pub view Options() {
  var shows_help = false

  task close_dialogs {
    restart on game.returns

    @shows_help = false
    ask_to_start_again.stop()
    ask_to_start_empty.stop()
  }

  <footer class="options">
    <label>
      <input
        type="checkbox"
        role="switch"
        checked={game.visit.has_help}
        on.change={game.set_help(checked)}
      />
      "The stallholder helps"
    </label>
    <div class="row">
      <button class="small" on.click={@shows_help = true}>"How to play"</button>
      <button class="small" on.click={ask_to_start_again()}>"Start again"</button>
      <button class="small" on.click={ask_to_start_empty()}>"Start empty"</button>
    </div>
  </footer>
  if @shows_help { <Help on.close={@shows_help = false}/> }
  <ConfirmDialog/>
}

view Help(on.close) {
  <Dialog class="help" aria-label="How to play" on.close={on.close()}>
    // The focus would go to the button, and scroll a small screen past the rules.
    <h2 tabindex="-1" autofocus>"Bring each fruit to its best on the right day"</h2>
    <p>
      "As fruit turns, it gives off a golden gas that ripens its neighbors. Hurry it with cloths "
      "and bags, or hold it back with gaps."
    </p>
    <p>
      "Customers come from seven each morning. They pay 2 coins for a ripe fruit, and 4 for one at "
      "its best, which twinkles. The orders show what will happen if nobody touches the stall, so "
      "pause, and rearrange things until none is short."
    </p>
    <p>
      "At noon and at nine, the monkey takes the fruit that lies in the thickest gas, out of those "
      "that he can reach without crossing a bag or a gap."
    </p>
    <p>
      "The cook has five special orders, and you win by filling them all. Taking one costs 10 coins, "
      "and he comes for it at 11:00 on the day that its card gives. Mark his fruit with the Ribbon "
      "tool, which ties and unties only on green fruit, and on no more than he wants. Customers and "
      "the stallholder leave ribboned fruit alone, but the monkey doesn't."
    </p>
    <p>
      "If it's all ribboned and at its best when he comes, he pays, and you get a rosette. If not, "
      "he takes nothing, the ribbons come off, and the order is offered again. The card says what "
      "he'll find if nobody touches the stall, by row and column from the top left. Point at a "
      "fruit to see when it will come to its best."
    </p>
    <p>
      "Undo takes back your last move, such as a whole stroke, and returns its coins. It goes back "
      "up to 20 moves, but not past taking an order or a reload. With a fruit in hand, it only puts "
      "that back. It never turns back the clock, so fruit goes on ripening, and it can be too late, "
      "as when a fruit that you moved has been sold or stolen. It's also too late once six hours "
      "have passed on the stall's clock, or the monkey has given up a raid since the move, with "
      "nothing in reach."
    </p>
    <p>"The stallholder leaves any tray that you've touched alone for three days."</p>
    <p>"Your stall is kept in this browser. With two tabs open, it's the one that changed last."</p>
    <shortcuts.Sheet commands={keys.commands()}/>
    <button class="primary" on.click={on.close()}>"Back to the stall"</button>
  </Dialog>
}
