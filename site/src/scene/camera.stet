// Where things are in the picture. A tray is one unit across, and the display's top left corner is
// at (0, 0).
import shading { Camera2d, Vec2, floor, vec2 }
import ../rules/grid { Tray }

pub const display_size = vec2(F32(grid.columns), F32(grid.rows))
pub const display_center = display_size / 2

// This much is always in view, and a wider or taller canvas shows more of the street.
const view_center = vec2(5.55, 2.75)
const view_size = vec2(15.7, 11.8)

// `aspect` is the canvas's width over its height.
pub fn fitted_to(aspect: F32) -> Camera2d {
  height = max(view_size.y, view_size.x / aspect)
  size = vec2(height * aspect, height)
  Camera2d { top_left: view_center - size / 2, size }
}

pub fn center_of(tray: Tray) -> Vec2 {
  vec2(F32(grid.column_of(tray)), F32(grid.row_of(tray))) + 0.5
}

pub fn tray_under(at: Vec2) -> Tray? {
  grid.tray_at(try floor(at.x).to_int(), try floor(at.y).to_int())
}

expect center_of(13) == vec2(1.5, 1.5) and tray_under(vec2(1.9, 1.1)) == 13
expect tray_under(vec2(-0.5, 0.5)) is none and tray_under(vec2(3, 6.1)) is none
