// The canvas and its GPU. Each frame runs the game's clock and draws the scene.
import browser
import gpu
import graphics
import ./game
import ./panel/pointer
import ./panel/toolbox { Caption }
import ./scene/scene { Scene }

var screen: HTMLCanvasElement? = none
var has_gpu: Bool? = none

// A browser may take its GPU away, as after a long sleep, and then have none for a while.
task find_gpu {
  loop {
    @has_gpu = await gpu.start()
    if @has_gpu == true {
      await gpu.lost()
      @has_gpu = none
    }

    await sleep(2s)
  }
}

task play {
  run while @has_gpu == true and @screen is some(canvas)
  restart on game.returns

  var scene = Scene(game.visit)
  var last_frame = await Window.next_frame()
  loop {
    now = await Window.next_frame()

    // A hidden tab gets no frames, so the gap is limited.
    seconds = min(now - last_frame, 250.0) / 1000.0
    last_frame = now
    game.pass(seconds)

    // The picture keeps up with a fast clock, and goes on moving while the clock is stopped.
    scene.follow(game.visit, game.hand, game.marked_date, F32(seconds * max(game.pace.factor, 1.0)))
    graphics.resize_to_display(canvas)
    scene.draw(canvas)
  }
}

pub view Canvas() {
  <div class="stage">
    <canvas
      role="img"
      aria-label="Trays of fruit in a golden haze. The arrow keys point at a tray, and X uses the tool on it."
      on.mount={@screen = element}
      on.pointerdown={pointer.press(event)}
      on.pointermove={pointer.move(event)}
      on.pointerup={pointer.lift(event)}
      on.pointercancel={pointer.withdraw(event)}
      on.pointerleave={if not event.touch { pointer.withdraw(event) }}
      // The browser's menu takes the button's release. A finger's long press opens none here.
      on.contextmenu={if not event.touch { pointer.let_go() }}
    ></canvas>
    <Caption/>
    if @has_gpu == false { <p class="notice">"This page needs WebGPU."</p> }
  </div>
}
