// The fruit in the picture. Each piece is told where it belongs, and flies there by itself.
import shading { Quad, Rgba, Vec2, exp, mix, random, sin, vec2, white }
import ../rules/fruit { Fruit }
import ../rules/stall { Stall }
import ./camera
import ./fruit_art { Look }
import ./paint { Paint }
import ./setting { Figure, Setting }
import ./shapes { turned }
import ./trimmings { Trimming, bow_on }

// Green fruit comes from here, and fruit that's thrown out goes back.
const basket = vec2(-1.4, 7.2)

pub data Place { fruit: Fruit, at: Vec2, size: F32 = 1, is_in_tray: Bool = false }

// A piece that's settled in its tray is drawn under the covers, and any other in front of them.
pub data Piece {
  look: Look,
  at: Vec2,
  size: F32,
  tilt: F32 = 0,
  is_settled: Bool = false,
  twinkles: Bool = false,
  goal: Vec2 = basket,
}

pub type Produce { pieces: Map<Size, Piece> }

pub fn places_in(stall: Stall) -> List<Place> {
  var places = List<Place>()
  for tray, held in stall.trays {
    fruit = held else continue
    var place = Place { fruit, at: camera.center_of(tray), is_in_tray: true }

    // In a bag, it has to fit the window.
    if stall.covers[tray] == :bag { (place.size, place.at.y) = (0.76, place.at.y + 0.06) }
    places.push(place)
  }

  places
}

pub fn Produce.new(places: [Place]) -> Produce {
  Produce {
    pieces: Map.of(
      places,
      place => (
        place.fruit.id,
        Piece { look: look_of(place.fruit), at: place.at, size: place.size, goal: place.at },
      ),
    ),
  }
}

fn look_of(fruit: Fruit) -> Look {
  Look { kind: fruit.kind, ripeness: F32(fruit.ripeness()) / 1000, seed: random(fruit.id) * 100 }
}

pub fn Produce.follow(edit self, places: [Place], seconds: F32) {
  share = 1 - exp(-seconds * 8)
  for place in places {
    look = look_of(place.fruit)
    edit piece = @pieces.get_or_insert(place.fruit.id, Piece { look, at: basket, size: 0.4 })
    piece.look = look
    piece.twinkles = place.fruit.stage() == :best

    // A goal that has only shifted a little is someone carrying the fruit, so it goes with them.
    if (place.at - piece.goal).length() < 0.8 { piece.at += place.at - piece.goal }
    piece.goal = place.at
    piece.fly_toward(place.at, place.size, share)
    piece.is_settled = place.is_in_tray and (place.at - piece.at).length() < 0.1
  }

  placed = Set.of(places.map(place => place.fruit.id))
  for id, edit piece in @pieces {
    if placed.has(id) { continue }
    piece.fly_toward(basket, min(piece.size, (basket - piece.at).length()), share / 2)
    piece.is_settled = false
  }

  // What has been eaten or carried home is small already, and so goes at once.
  @pieces.retain((id, piece) => placed.has(id) or piece.size > 0.6)
}

// It aims above its goal while that's far off, which makes an arc.
fn Piece.fly_toward(edit self, goal: Vec2, size: F32, share: F32) {
  distance = (goal - @at).length()
  @at = @at.mix(goal - vec2(0, distance * 0.3), share)
  @size = mix(@size, size, share)
  @tilt = (@look.seed - 50) * 0.005 + (goal.x - @at.x) * 0.5
}

// The ribbons on these fruits, wherever each has got to.
pub fn Produce.bows_on(self, ribboned: [Fruit]) -> List<Trimming> {
  ribboned.filter_map(fruit => @pieces.get(fruit.id).map(piece => bow_on(piece.at, piece.size)))
}

pub fn Produce.settled(self) -> List<Piece> { @pieces.values().filter(piece => piece.is_settled) }
pub fn Produce.loose(self) -> List<Piece> { @pieces.values().filter(piece => not piece.is_settled) }

pub Piece is Figure {
  fn quad(self) -> Quad { Quad.square(@at, @size * 0.58) }

  fn color_at(self, at: Vec2, setting: Setting) -> Rgba {
    var paint = Paint { pixel: setting.pixel / @size }
    @look.paint(edit paint, turned(at - @at, @tilt) / @size)
    paint.color = setting.lit(paint, at)
    if @twinkles {
      paint_twinkle(
        edit paint,
        (at - @at) / @size - vec2(0.28, -0.24),
        setting.seconds + @look.seed,
      )
    }

    paint.color
  }
}

// A star with four points, which marks a fruit that's at its best.
fn paint_twinkle(edit paint: Paint, at: Vec2, seconds: F32) {
  reach = 0.37 + 0.05 * sin(seconds * 3)
  paint.fill((at.x.abs().sqrt() + at.y.abs().sqrt() - reach) * 0.25, white)
}
