// Helpers for the tests that look at the picture. Places are in the scene's own units.
import shading { Vec2, direction, vec2 }
import test_tabs { BoundingBox, BrowserTab, TestColor, css, wait }
import ../rules/grid { Tray }
import ../scene/camera

// Drawing in software is slow, so only the last frames of a wait are drawn.
pub fn look_after(tab: BrowserTab, time: Duration) {
  wait(time)
  tab.set_gpu_drawing(true)
  wait(400ms)
  tab.set_gpu_drawing(false)
}

// The same in a third of the frames.
pub fn hurry(tab: BrowserTab, time: Duration) {
  tab.click("Fast")
  wait(time / 3)
  tab.click("Play")
  look_after(tab, 0s)
}

pub fn on_canvas(tab: BrowserTab, at: Vec2) -> (F64, F64) {
  in_box(tab.bounding_box(css("canvas")), at)
}

fn in_box(canvas: BoundingBox, at: Vec2) -> (F64, F64) {
  in_view = camera.fitted_to(F32(canvas.width / canvas.height))
  share = (at - in_view.top_left) / in_view.size
  (F64(share.x) * canvas.width, F64(share.y) * canvas.height)
}

pub fn color(tab: BrowserTab, x: F32, y: F32) -> TestColor {
  (left, top) = on_canvas(tab, vec2(x, y))
  tab.color_at(css("canvas"), left, top)
}

// The colors at evenly spaced points of a line.
pub fn colors_along(tab: BrowserTab, from: Vec2, to: Vec2, count: Size) -> List<TestColor> {
  canvas = tab.bounding_box(css("canvas"))
  List.filled_by(count, k => {
    (left, top) = in_box(canvas, from.mix(to, F32(k) / F32(count)))
    tab.color_at(css("canvas"), left, top)
  })
}

pub fn brightness(seen: TestColor) -> Int { (seen.r + seen.g + seen.b) / 3 }
pub fn is_red(seen: TestColor) -> Bool { seen.r > 140 and seen.r > 2 * max(seen.g, seen.b) }
pub fn is_green(seen: TestColor) -> Bool { seen.g > 100 and seen.g > max(seen.r, seen.b) + 20 }

pub fn is_yellow(seen: TestColor) -> Bool {
  seen.r > 190 and 160 < seen.g < seen.r and seen.b < 110
}

pub fn is_orange(seen: TestColor) -> Bool { seen.r > 220 and 100 < seen.g < 160 and seen.b < 80 }

// Whether any of a few points around the middle of a tray has such a color.
pub fn tray_shows(tab: BrowserTab, tray: Tray, is_sought: fn(TestColor) -> Bool) -> Bool {
  shows_near(tab, camera.center_of(tray), 0.12, is_sought)
}

pub fn shows_near(tab: BrowserTab, at: Vec2, reach: F32, is_sought: fn(TestColor) -> Bool) -> Bool {
  [vec2(0, 0), vec2(0, 1), vec2(-1, 0), vec2(1, 0), vec2(0, -1)].any(
    step => is_sought(color(tab, at.x + step.x * reach, at.y + step.y * reach))
  )
}

pub fn shows_cloth(tab: BrowserTab, tray: Tray) -> Bool {
  shows_near(
    tab,
    camera.center_of(tray) + 0.32,
    0.06,
    seen => seen.b > 140 and seen.b > seen.r + 20 and seen.b > seen.g + 25,
  )
}

pub fn shows_bag(tab: BrowserTab, tray: Tray) -> Bool {
  at = camera.center_of(tray) + vec2(0.39, 0.3)
  seen = color(tab, at.x, at.y)
  seen.r > 180 and 120 < seen.g < 185 and 70 < seen.b < 120
}

pub fn shows_gap(tab: BrowserTab, tray: Tray) -> Bool {
  tray_shows(tab, tray, seen => seen.g > 170 and seen.b > seen.r + 30)
}

// How golden the floor of a tray is, in the corners that its fruit leaves clear.
pub fn goldenness(tab: BrowserTab, tray: Tray) -> Int {
  [vec2(-1, -1), vec2(1, -1), vec2(-1, 1), vec2(1, 1)].sum(corner => {
    at = camera.center_of(tray) + corner * 0.36
    seen = color(tab, at.x, at.y)
    seen.g - seen.b
  }) / 4
}

pub fn is_fur(seen: TestColor) -> Bool {
  (seen.r - 146).abs() < 12 and (seen.g - 107).abs() < 12 and (seen.b - 84).abs() < 12
}

// The ring is dashed, so this tries several points on it.
pub fn shows_warning(tab: BrowserTab, tray: Tray) -> Bool {
  List
    .filled_by(5, k => camera.center_of(tray) + direction(F32(k) * 0.2) * 0.49)
    .any(at => is_red(color(tab, at.x, at.y)))
}

pub fn is_apple(seen: TestColor) -> Bool { seen.r > 160 and seen.g < 55 and seen.b < 55 }
