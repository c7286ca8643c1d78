// Helpers for the tests that open the page, look at the picture and play in the garden.
import shading { Vec2, vec2 }
import test_tabs { BoundingBox, BrowserTab, TestColor, css, open_blank_tab, open_tab, wait }
import ./art/anatomy
import ./art/figure { Figure }

pub fn garden() -> Text { css("#garden") }

// One that's paused shows just what's in `World.under_way()`.
pub fn open_garden(is_paused: Bool = false) -> BrowserTab {
  tab = open_blank_tab()
  tab.add_gpu()
  tab.set_reduced_motion(is_paused)
  tab.resize(1000, 620)
  tab.visit("/")
  tab.set_gpu_drawing(false)
  tab.set_frame_rate(10)
  redraw(tab)
  tab
}

// Time passes in this one too, but nothing is drawn, which is far quicker.
pub fn open_undrawn_garden(saved: Str? = none, has_touch: Bool = false) -> BrowserTab {
  tab = open_blank_tab()
  if has_touch { tab.add_touch_screen() }
  tab.add_gpu()
  tab.set_gpu_drawing(false)
  tab.set_frame_rate(4)
  tab.resize(1000, 620)
  if saved is not none { tab.store(:local, "court", saved) }
  tab.visit("/")
  tab
}

// The garden is full and has a Clear to undo, so that every key has something to show for itself.
pub fn open_busy_garden() -> BrowserTab {
  tab = open_tab("/")
  serve_near_watched(tab, "Pie", 1)
  tab.click("Clear")
  serve_near_watched(tab, "Pie", 40)
  tab
}

// Drawing in software is slow, so it's off until a test is about to look.
pub fn redraw(tab: BrowserTab) {
  tab.set_gpu_drawing(true)
  wait(200ms)
  tab.set_gpu_drawing(false)
}

// Lets that much of the garden's time pass in as few frames as it can, and then pauses it.
pub fn hurry_through(tab: BrowserTab, time: Duration) {
  tab.set_frame_rate(4)
  tab.click("Hurry")
  wait(time / 4)
  tab.click("Pause")
  tab.set_frame_rate(10)
  wait(250ms)
  redraw(tab)
}

// Where a place in the garden should be on the canvas, when the whole garden is in view.
pub fn pixel_of(tab: BrowserTab, at: Vec2) -> (F64, F64) {
  box = tab.bounding_box(garden())
  scale = min(box.width / 166.0, box.height / 126.0)
  (box.width / 2.0 + F64(at.x) * scale, box.height / 2.0 + F64(at.y + 11) * scale)
}

pub fn is_within(inner: BoundingBox, outer: BoundingBox) -> Bool {
  outer.x <= inner.x
    and inner.x + inner.width <= outer.x + outer.width
    and outer.y <= inner.y
    and inner.y + inner.height <= outer.y + outer.height
}

pub fn color_at(tab: BrowserTab, at: Vec2) -> TestColor {
  (x, y) = pixel_of(tab, at)
  tab.color_at(garden(), x, y)
}

pub type Hue = dark | pale | gray | red | gold | green | blue

pub fn hue_of(color: TestColor) -> Hue {
  TestColor { r, g, b, .. } = color
  (least, most) = (min(r, min(g, b)), max(r, max(g, b)))
  if most < 50 { return :dark }
  if least * 10 > most * 6 {
    return if least > 150 { :pale } else { :gray }
  }

  if most == r {
    return if g * 100 > r * 55 { :gold } else { :red }
  }

  if most == g { :green } else { :blue }
}

pub fn hue_at(tab: BrowserTab, at: Vec2) -> Hue { hue_of(color_at(tab, at)) }

// A portrait is 12.5 units high, and the sitter's feet are at the origin. This is worked out here,
// and not asked of spotlight.stet, so that a slip there shows.
pub fn portrait_hue(tab: BrowserTab, at: Vec2, canvas: Str = css("#portrait")) -> Hue {
  box = tab.bounding_box(canvas)
  offset = (at + vec2(0.5, 5)).to_f64() * (box.height / 12.5)
  hue_of(tab.color_at(canvas, box.width / 2.0 + offset.x, box.height / 2.0 + offset.y))
}

// The hue at the middle of each of the sitter's four bands, or where it would be.
pub fn bands_in_portrait(tab: BrowserTab, sitter: Figure, canvas: Str) -> List<Hue> {
  redraw(tab)
  anatomy.middles_of_bands(sitter).map(
    middle => portrait_hue(
      tab,
      middle * sitter.unit() / sitter.body.extent().pow(0.7),
      canvas: canvas,
    )
  )
}

// The first rocket of any fireworks is red, and its sparks cross this line as they spread.
pub fn has_red_over_the_dome(tab: BrowserTab) -> Bool {
  List.filled_by(40, k => hue_at(tab, vec2(F32(k) * 0.2 - 4, -68))).has(:red)
}

// This looks for most of a second.
pub fn has_fireworks(tab: BrowserTab) -> Bool {
  tab.set_frame_rate(10)
  for _ in 0..4 {
    redraw(tab)
    if has_red_over_the_dome(tab) { return true }
  }

  false
}

pub fn point_at(tab: BrowserTab, at: Vec2) {
  (x, y) = pixel_of(tab, at)
  tab.point_at(garden(), x, y)
}

// Drawing is slow, so this taps without looking.
pub fn tap_blind(tab: BrowserTab, at: Vec2) {
  point_at(tab, at)
  tab.pointer_down()
  tab.pointer_up()
}

pub fn tap(tab: BrowserTab, at: Vec2) {
  tap_blind(tab, at)
  redraw(tab)
}

pub fn drag(tab: BrowserTab, from: Vec2, to: Vec2) {
  point_at(tab, from)
  tab.pointer_down()
  point_at(tab, to)
  tab.pointer_up()
  redraw(tab)
}

pub fn serve_near_watched(tab: BrowserTab, mixture: Str, count: Int) {
  tab.click(mixture)
  for _ in 0..count { tab.press("s") }
}
