// The picture of the market. It follows the rules' state, smoothly, and never changes it.
import browser
import gpu
import graphics { Frame }
import shading { Quad, black, mix }
import ../rules/calendar
import ../rules/grid
import ../rules/market { Market }
import ./booth
import ./camera
import ./setting { Setting }
import ./street
import ./trays

// `ticks` is the time of day, with the part of a tick that has gone by.
pub type Scene { seconds: F32 = 0, ticks: F32 = 0, breeze: F32 = 0, blown: F32 = 0 }

pub fn Scene.new() -> Scene { Scene {} }

pub fn Scene.follow(edit self, market: Market, part_of_tick: F32, seconds: F32) {
  @seconds += seconds
  @ticks = F32(market.time_of_day()) + part_of_tick
  @breeze = mix(@breeze, F32(market.breeze()), seconds)
  @blown += @breeze * seconds
}

pub fn Scene.draw(self, canvas: HTMLCanvasElement) {
  frame = Frame.new(canvas)
  in_view = camera.fitted_to(F32(frame.width) / F32(frame.height))
  setting = Setting(
    @seconds,
    @ticks / F32(calendar.hour),
    @breeze,
    @blown,
    in_view.size.y / F32(frame.height),
  )
  frame.render_to_screen(black, (edit pass) => {
    pass.camera = in_view
    pass.fill(pixel => street.color_at(pixel.position_2d(), setting))
    pass.fill_with_alpha(:premultiplied, pixel => booth.color_at(pixel.position_2d(), setting))
    pass.draw_quads(
      gpu.Buffer.of(grid.all_trays().map(camera.center_of)),
      :premultiplied,
      center => Quad.square(center, 0.5),
      (pixel, center) => trays.color_at(pixel.position_2d(), center, setting),
    )
  })
}
