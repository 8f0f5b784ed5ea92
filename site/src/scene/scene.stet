// The picture of the market. It follows the rules' state, smoothly, and never changes it.
import browser
import gpu
import graphics { Frame, RenderPass }
import shading { Quad, Rgba, Vec2, black }
import ../hand { Hand }
import ../rules/calendar
import ../session { Session }
import ./booth
import ./camera { display_center, display_size }
import ./covers { Covers }
import ./crowd { Crowd }
import ./haze { Haze }
import ./keeper
import ./motes { Mote }
import ./produce { Place, Produce }
import ./ring { Ring }
import ./setting { Figure, Setting }
import ./street
import ./thief { Thief }
import ./trays
import ./trimmings { Trimming }

pub type Scene {
  setting: Setting,
  fruit: Produce,
  covers: Covers,
  haze: Haze,
  motes: gpu.Buffer<Mote>,
  thief: Thief,
  crowd: Crowd,
  rings: List<Ring> = [],
  trimmings: List<Trimming> = [],
}

pub fn Scene.new(visit: Session) -> Scene {
  stall = visit.market.stall
  var scene = Scene {
    setting: Setting {},
    fruit: Produce([]),
    covers: Covers(stall.covers),
    haze: Haze(stall),
    motes: motes.new(),
    thief: Thief(visit.market.monkey),
    crowd: Crowd(visit.market, F32(visit.part_of_tick)),
  }

  // A kept stall may have fruit in the baskets or the monkey's paws, which mustn't fly there again.
  scene.fruit = Produce(scene.places(visit, Hand()))
  scene
}

pub fn Scene.follow(edit self, visit: Session, hand: Hand, marked_date: Size?, seconds: F32) {
  market = visit.market
  hour = (F32(market.time_of_day()) + F32(visit.part_of_tick)) / F32(calendar.hour)
  @setting.follow(hour, F32(market.breeze()), seconds)
  @covers.follow(market.stall.covers, seconds)
  @haze.follow(market.stall, seconds)
  motes.step(edit @motes, @haze.field(), @setting, seconds)
  @thief.follow(market.monkey, seconds)
  @crowd = Crowd(market, F32(visit.part_of_tick))
  @crowd.people.insert(0, keeper.figure_in(visit))
  @fruit.follow(@places(visit, hand), seconds)
  @rings = ring.all_for(visit, hand.tray(), marked_date)
  @trimmings = trimmings.rosettes(market)
    + @fruit.bows_on(market.stall.ribboned())
    + trimmings.confetti(market, @setting.seconds)
}

// Where each fruit belongs at this moment.
fn Scene.places(self, visit: Session, hand: Hand) -> List<Place> {
  var places = produce.places_in(visit.market.stall)
  for edit place in places {
    if place.fruit.id == hand.carried() and hand.at is some(at) {
      place = Place { fruit: place.fruit, at, size: 1.3 }
    }
  }

  places.extend(@crowd.purchases)
  if @thief.loot(visit.market.monkey) is some(loot) { places.push(loot) }
  places
}

pub fn Scene.draw(self, canvas: HTMLCanvasElement) {
  frame = Frame.new(canvas)
  in_view = camera.fitted_to(F32(frame.width) / F32(frame.height))
  setting = Setting { ..@setting, pixel: in_view.size.y / F32(frame.height) }
  frame.render_to_screen(black, (edit pass) => {
    pass.camera = in_view
    pass.fill(pixel => street.color_at(pixel.position_2d(), setting))
    pass.fill_with_alpha(:premultiplied, pixel => booth.color_at(pixel.position_2d(), setting))
    @draw_display(edit pass, setting)
    draw_all(edit pass, @rings, setting)
    draw_all(edit pass, [@thief], setting)
    draw_all(edit pass, @crowd.people.sorted_by(person => person.at.y), setting)
    draw_all(edit pass, @crowd.bubbles, setting)
    draw_all(edit pass, @fruit.loose(), setting)
    draw_all(edit pass, @trimmings, setting)
  })
}

fn Scene.draw_display(self, edit pass: RenderPass, setting: Setting) {
  gas = @haze.field()
  draw_all(edit pass, trays.all(), setting)
  fill_display(edit pass, 0, at => gas.pool_at(at, setting))
  draw_all(edit pass, @covers.under_fruit(), setting)
  draw_all(edit pass, @fruit.settled(), setting)
  draw_all(edit pass, @covers.over_fruit(), setting)
  fill_display(edit pass, 1.3, at => gas.wisps_at(at, setting))
  draw_buffer(edit pass, @motes, setting)
}

fn fill_display(edit pass: RenderPass, margin: F32, color_at: pure fn(Vec2) -> Rgba) {
  area = Quad.rectangle(display_center, display_size + margin * 2, 0)
  pass.draw_quads(
    gpu.Buffer.of([area]),
    :premultiplied,
    quad => quad,
    (pixel, _) => color_at(pixel.position_2d()),
  )
}

fn draw_all<T: Figure + Plain>(edit pass: RenderPass, figures: [T], setting: Setting) {
  draw_buffer(edit pass, gpu.Buffer.of(figures), setting)
}

fn draw_buffer<T: Figure + Plain>(edit pass: RenderPass, figures: gpu.Buffer<T>, setting: Setting) {
  pass.draw_quads(
    figures,
    :premultiplied,
    figure => figure.quad(),
    (pixel, figure) => figure.color_at(pixel.position_2d(), setting),
  )
}
