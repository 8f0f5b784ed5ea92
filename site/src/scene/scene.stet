// The picture of the market. It follows the rules' state, smoothly, and never changes it.
import browser
import gpu
import graphics { Frame, RenderPass }
import shading { black, mix }
import ../rules/calendar
import ../rules/market { Market }
import ./booth
import ./camera
import ./covers { Covers }
import ./produce { Produce }
import ./setting { Figure, Setting }
import ./street
import ./trays

pub type Scene {
  fruit: Produce,
  covers: Covers,
  seconds: F32 = 0,
  hour: F32 = 0,
  breeze: F32 = 0,
  blown: F32 = 0,
}

pub fn Scene.new(market: Market) -> Scene {
  Scene { fruit: Produce(produce.places_in(market.stall)), covers: Covers(market.stall.covers) }
}

pub fn Scene.follow(edit self, market: Market, part_of_tick: F32, seconds: F32) {
  @seconds += seconds
  @hour = (F32(market.time_of_day()) + part_of_tick) / F32(calendar.hour)
  @breeze = mix(@breeze, F32(market.breeze()), seconds)
  @blown += @breeze * seconds
  @covers.follow(market.stall.covers, seconds)
  @fruit.follow(produce.places_in(market.stall), seconds)
}

pub fn Scene.draw(self, canvas: HTMLCanvasElement) {
  frame = Frame.new(canvas)
  in_view = camera.fitted_to(F32(frame.width) / F32(frame.height))
  setting = Setting(@seconds, @hour, @breeze, @blown, in_view.size.y / F32(frame.height))
  frame.render_to_screen(black, (edit pass) => {
    pass.camera = in_view
    pass.fill(pixel => street.color_at(pixel.position_2d(), setting))
    pass.fill_with_alpha(:premultiplied, pixel => booth.color_at(pixel.position_2d(), setting))
    draw_all(edit pass, trays.all(), setting)
    draw_all(edit pass, @covers.under_fruit(), setting)
    draw_all(edit pass, @fruit.settled(), setting)
    draw_all(edit pass, @covers.over_fruit(), setting)
    draw_all(edit pass, @fruit.loose(), setting)
  })
}

fn draw_all<T: Figure + Plain>(edit pass: RenderPass, figures: [T], setting: Setting) {
  pass.draw_quads(
    gpu.Buffer.of(figures),
    :premultiplied,
    figure => figure.quad(),
    (pixel, figure) => figure.color_at(pixel.position_2d(), setting),
  )
}
