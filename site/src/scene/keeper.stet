// The stallholder in the picture. She stands by the left post, and tosses fruit from her basket.
import math { pi }
import shading { sin, srgb, vec2 }
import ../rules/calendar { hour }
import ../session { Session }
import ./person { Outfit, Person }

const outfit = Outfit {
  skin: srgb(0xdfa377),
  hair: srgb(0xd8d4d0),
  coat: srgb(0x2fa39a),
  trim: srgb(0xd9483b),
  headwear: :straw_hat,
}

pub fn figure_in(visit: Session) -> Person {
  Person {
    at: vec2(-1.42, 8.1),
    outfit,
    size: 1.15,
    gaze: 0.8,
    smile: 0.8,
    wave: if visit.is_stallholder_busy { 0.4 + 0.6 * sin(F32(visit.part_of_tick * pi)) } else { 0 },
    is_asleep: not visit.has_help or visit.market.time_of_day() < 5 * hour,
  }
}
