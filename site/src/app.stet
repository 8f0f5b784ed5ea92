// The page: it passes input to the game, and runs and draws it on each frame.
import browser
import gpu
import graphics
import shading { vec2 }
import widgets/dialog
import widgets/shortcuts
import widgets/tooltips { Tooltips }
import ./game
import ./hand { Hand }
import ./history { History }
import ./panel/chalkboard { Accounts, Notices, OrderBook, Timepiece }
import ./panel/keys
import ./panel/options { Options }
import ./panel/special { SpecialCard }
import ./panel/toolbox { Caption, Toolbox }
import ./rules/air { Air }
import ./rules/cook { Cook }
import ./rules/customers { Customer }
import ./rules/drift
import ./rules/market { Market }
import ./rules/monkey { Monkey }
import ./rules/opening { opening_market }
import ./rules/stall { Stall }
import ./rules/stallholder { Stallholder }
import ./scene/camera
import ./scene/scene { Scene }
import ./session { Session }

// No handler or task goes round the rules to take a fruit, age the stall or make gas.
claim never uses Stall.remove except [
  Customer.buy,
  Cook.tick,
  Monkey.tick,
  Stallholder.work,
  Session.throw_out,
  Market.rewind_step,
]

claim never uses Stall.tick except [Market.tick, opening_market]
claim never uses Air.release except [Stall.tick]
claim never uses Air.carry except [drift.drift]

// Nothing goes round the rules for ribbons, and only the player ties one or takes a special.
claim never uses Stall.set_ribbon except [Market.set_ribbon, Cook.tick]
claim never uses Market.set_ribbon except [Hand.touch, Market.rewind_step]
claim never uses Market.take_special except [game.take_special]

// The player throws fruit out only through the hand, whose claims say which.
claim never uses Session.throw_out except [Hand.release, Hand.throw_out, Hand.touch]

// A move is taken back only through the history, which forgets it and so can't do it twice.
claim never uses Session.take_back except [History.undo]
claim never uses Market.rewind_step except [market.rewound]
claim never uses market.rewound except [Session.take_back, Session.can_take_back]
claim never uses Stall.put_back except [Market.rewind_step]
claim never uses Stallholder.shorten_wait except [Session.take_back]

// A fresh start replaces the kept stall for good, so the player is always asked first.
claim before game.start_again() { dialog.confirm returned true }
claim before game.start_empty() { dialog.confirm returned true }

var screen: HTMLCanvasElement? = none
var has_gpu: Bool? = none

// There's one hand, so the pointer that pressed last has it to itself until it lifts.
var pressing: Int? = none

// A page that's shown again after it was left hasn't been loaded again, and has all its old vars.
task watch_for_returns {
  loop {
    await Window.wait_for(["pagehide"])
    await Window.wait_for(["pageshow"])
    let_go()
    game.come_back()
  }
}

// A browser may take its GPU away, as after a long sleep, and then have none for a while.
task find_gpu {
  loop {
    @has_gpu = await gpu.start()
    if @has_gpu == true {
      await gpu.lost()
      @has_gpu = none
    }

    await sleep(2s)
  }
}

task play {
  run while @has_gpu == true and @screen is some(canvas)
  restart on game.returns

  var scene = Scene(game.visit)
  var last_frame = await Window.next_frame()
  loop {
    now = await Window.next_frame()

    // A hidden tab gets no frames, so the gap is limited.
    seconds = min(now - last_frame, 250.0) / 1000.0
    last_frame = now
    game.pass(seconds)

    // The picture keeps up with a fast clock, and goes on moving while the clock is stopped.
    scene.follow(game.visit, game.hand, game.marked_date, F32(seconds * max(game.pace.factor, 1.0)))
    graphics.resize_to_display(canvas)
    scene.draw(canvas)
  }
}

fn has_the_hand(event: PointerEvent) -> Bool { @pressing is none or @pressing == event.id }

fn follow(event: PointerEvent) {
  if not has_the_hand(event) { return }
  size = vec2(F32(event.width), F32(event.height)).max(vec2(1, 1))
  in_view = camera.fitted_to(size.x / size.y)
  game.point_at(in_view.top_left + vec2(F32(event.x), F32(event.y)) / size * in_view.size)
}

fn press(event: PointerEvent) {
  if event.button != 0 { return }

  // A finger that lands somewhere new hasn't swept over the trays on its way there.
  game.withdraw()
  @pressing = event.id
  follow(event)
  game.press()
}

// A pointer is only reported as up with its last button. An earlier lift comes as a move, whose
// `button` is the one that changed.
fn move(event: PointerEvent) {
  if event.button == 0 and not is_main_button_down(event) { lift(event) }
  follow(event)
}

fn is_main_button_down(event: PointerEvent) -> Bool {
  browser.event_of(event.handle)?.as<MouseEvent>() is some(mouse) and (mouse.buttons & 1) != 0
}

fn lift(event: PointerEvent) {
  if @pressing != event.id { return }
  @pressing = none
  game.release()
}

fn withdraw(event: PointerEvent) {
  if has_the_hand(event) { let_go() }
}

fn let_go() {
  @pressing = none
  game.withdraw()
}

view Page() {
  var listener = shortcuts.Listener()

  <main
    class="dark"
    on.keydown={
      if @listener.press(event, keys.commands()) is some(chosen) {
        keys.perform(chosen, event.repeat)
      }
    }
  >
    <div class="stage">
      <canvas
        role="img"
        aria-label="Trays of fruit in a golden haze. The arrow keys point at a tray, and X uses the tool on it."
        on.mount={@screen = element}
        on.pointerdown={press(event)}
        on.pointermove={move(event)}
        on.pointerup={lift(event)}
        on.pointercancel={withdraw(event)}
        on.pointerleave={if not event.touch { withdraw(event) }}
        // The browser's menu takes the button's release. A finger's long press opens none here.
        on.contextmenu={if not event.touch { let_go() }}
      ></canvas>
      <Caption/>
      if @has_gpu == false { <p class="notice">"This page needs WebGPU."</p> }
    </div>
    <aside class="chalkboard">
      <h1>"Ripening the Fruit Stall"</h1>
      <small>
        "Ripe fruit gives off a gas that ripens its neighbors. Steer it, and have each morning's orders ready."
      </small>
      <Timepiece/>
      <Notices/>
      <Toolbox/>
      <SpecialCard/>
      <OrderBook/>
      <Accounts/>
      <Options/>
    </aside>
    <Tooltips/>
  </main>
}
