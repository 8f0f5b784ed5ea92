// The page, and the claims that cover all of its handlers and tasks.
import widgets/dialog
import widgets/shortcuts
import widgets/tooltips { Tooltips }
import ./canvas { Canvas }
import ./game
import ./hand { Hand }
import ./history { History }
import ./panel/chalkboard { Accounts, Notices, OrderBook, Timepiece }
import ./panel/keys
import ./panel/options { Options }
import ./panel/pointer
import ./panel/special { SpecialCard }
import ./panel/toolbox { Toolbox }
import ./rules/air { Air }
import ./rules/cook { Cook }
import ./rules/customers { Customer }
import ./rules/drift
import ./rules/market { Market }
import ./rules/monkey { Monkey }
import ./rules/opening { opening_market }
import ./rules/stall { Stall }
import ./rules/stallholder { Stallholder }
import ./session { Session }

// No handler or task goes round the rules to take a fruit, age the stall or make gas.
claim never uses Stall.remove except [
  Customer.buy,
  Cook.tick,
  Monkey.tick,
  Stallholder.work,
  Session.throw_out,
  Market.rewind_step,
]

claim never uses Stall.tick except [Market.tick, opening_market]
claim never uses Air.release except [Stall.tick]
claim never uses Air.carry except [drift.drift]

// Nothing goes round the rules for ribbons, and only the player ties one or takes a special.
claim never uses Stall.set_ribbon except [Market.set_ribbon, Cook.tick]
claim never uses Market.set_ribbon except [Hand.touch, Market.rewind_step]
claim never uses Market.take_special except [game.take_special]

// The player throws fruit out only through the hand, whose claims say which.
claim never uses Session.throw_out except [Hand.release, Hand.throw_out, Hand.touch]

// A move is taken back only through the history, which forgets it and so can't do it twice.
claim never uses Session.take_back except [History.undo]
claim never uses Market.rewind_step except [market.rewound]
claim never uses market.rewound except [Session.take_back, Session.can_take_back]
claim never uses Stall.put_back except [Market.rewind_step]
claim never uses Stallholder.shorten_wait except [Session.take_back]

// A fresh start replaces the kept stall for good, so the player is always asked first.
claim before game.start_again() { dialog.confirm returned true }
claim before game.start_empty() { dialog.confirm returned true }

// A page that's shown again after it was left hasn't been loaded again, and has all its old vars.
task watch_for_returns {
  loop {
    await Window.wait_for(["pagehide"])
    await Window.wait_for(["pageshow"])
    pointer.let_go()
    game.come_back()
  }
}

view Page() {
  var listener = shortcuts.Listener()

  <main
    class="dark"
    on.keydown={
      if @listener.press(event, keys.commands()) is some(chosen) {
        keys.perform(chosen, event.repeat)
      }
    }
  >
    <Canvas/>
    <aside class="chalkboard">
      <h1>"Ripening the Fruit Stall"</h1>
      <small>
        "Ripe fruit gives off a gas that ripens its neighbors. Steer it, and have each morning's orders ready."
      </small>
      <Timepiece/>
      <Notices/>
      <Toolbox/>
      <SpecialCard/>
      <OrderBook/>
      <Accounts/>
      <Options/>
    </aside>
    <Tooltips/>
  </main>
}
