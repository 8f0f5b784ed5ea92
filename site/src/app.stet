// The page: it runs the market, and draws it on each frame.
import browser
import gpu
import graphics
import widgets/tooltips { Tooltips }
import ./game
import ./panel/chalkboard { Accounts, OrderBook, Timepiece }
import ./scene/scene { Scene }

var screen: HTMLCanvasElement? = none
var has_gpu: Bool? = none

// A browser may take its GPU away, as after a long sleep, and then have none for a while.
task find_gpu {
  loop {
    @has_gpu = await gpu.start()
    if @has_gpu == true {
      await gpu.lost()
      @has_gpu = none
    }

    await sleep(2s)
  }
}

task play {
  run while @has_gpu == true and @screen is some(canvas)

  var scene = Scene(game.visit)
  var last_frame = await Window.next_frame()
  loop {
    now = await Window.next_frame()

    // A hidden tab gets no frames, so the gap is limited.
    seconds = min(now - last_frame, 250.0) / 1000.0
    last_frame = now
    game.pass(seconds)

    // The picture keeps up with a fast clock, and goes on moving while the clock is stopped.
    scene.follow(game.visit, game.marked_date, F32(seconds * max(game.pace.factor, 1.0)))
    graphics.resize_to_display(canvas)
    scene.draw(canvas)
  }
}

view Page() {
  <main class="dark">
    <div class="stage">
      <canvas role="img" aria-label="A fruit stall" on.mount={@screen = element}></canvas>
      if @has_gpu == false { <p class="notice">"This page needs WebGPU."</p> }
    </div>
    <aside class="chalkboard">
      <h1>"Ripening the Fruit Stall"</h1>
      <Timepiece/>
      <OrderBook/>
      <Accounts/>
    </aside>
    <Tooltips/>
  </main>
}
