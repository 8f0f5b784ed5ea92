// The page: it runs the market, and draws it on each frame.
import browser
import gpu
import graphics
import ./scene/scene { Scene }
import ./session { Session }

var screen: HTMLCanvasElement? = none
var has_gpu: Bool? = none
var visit = Session()

// A browser may take its GPU away, as after a long sleep, and then have none for a while.
task find_gpu {
  loop {
    @has_gpu = await gpu.start()
    if @has_gpu == true {
      await gpu.lost()
      @has_gpu = none
    }

    await sleep(2s)
  }
}

task play {
  run while @has_gpu == true and @screen is some(canvas)

  var scene = Scene(@visit)
  var last_frame = await Window.next_frame()
  loop {
    now = await Window.next_frame()

    // A hidden tab gets no frames, so the gap is limited.
    seconds = min(now - last_frame, 250.0) / 1000.0
    last_frame = now
    @visit.pass(seconds)
    scene.follow(@visit, F32(seconds))
    graphics.resize_to_display(canvas)
    scene.draw(canvas)
  }
}

view Page() {
  <main>
    <canvas role="img" aria-label="A fruit stall" on.mount={@screen = element}></canvas>
    if @has_gpu == false { <p>"This page needs WebGPU."</p> }
  </main>
}
