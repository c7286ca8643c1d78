// A dish is drawn as a porcelain bowl of gold and red morsels, which dwindle as it's eaten.
import shading { Quad, Rgba, Vec2, abs, cos, direction, saturate, sqrt, srgb, vec2 }
import ../garden/layout
import ../rules/dish { Dish, full_bites }
import ../rules/food { Mixture, bite_units }
import ./light { Light }
import ./paint { Paint, gold, ink, ivory, red, tint }
import ./shapes { angle_of, circle, ellipse }

const porcelain = srgb(0xeef2fa)
const cobalt = srgb(0x2c50b8)
const silver = srgb(0xb4c0d4)

const morsel_count = 18

// Turning by this much each time spreads the morsels evenly, as in a sunflower.
const golden_angle: F32 = 2.4

// `seed` is the units in a bite, `fullness` goes from 0 to 1, and `age` is in seconds.
pub data Bowl { at: Vec2, seed: F32, fullness: F32, age: F32, is_covered: Bool }

pub fn Bowl.of(dish: Dish, age: F32) -> Bowl {
  Bowl {
    at: layout.from_spot(dish.at),
    seed: F32(dish.mixture.seed),
    fullness: F32(dish.bites) / full_bites,
    age,
    is_covered: dish.is_covered,
  }
}

// How far from its middle any part of it may be painted.
pub fn Bowl.span(self) -> F32 {
  if @age < 1 { 9 } else { 5 }
}

pub fn Bowl.quad(self) -> Quad { Quad.square(@at, @span()) }

pub fn Bowl.color_at(self, place: Vec2, light: Light, pixel_size: F32) -> Rgba {
  at = place - @at
  var paint = Paint(pixel_size)
  @paint_ripple(edit paint, at)
  paint_china(edit paint, at)
  if @is_covered { paint_cover(edit paint, at) } else { @paint_food(edit paint, at) }
  paint.under(light.on_figures())
}

// A ring spreads from a bowl that has just been set down.
fn Bowl.paint_ripple(self, edit paint: Paint, at: Vec2) {
  spread = saturate(@age * 1.5)
  ring = abs(ellipse(at, vec2(0, 0.5), vec2(1, 0.65) * (3.5 + sqrt(spread) * 5))) - 0.2
  paint.wash(ring, tint(@seed / bite_units), 1 - spread)
}

fn paint_china(edit paint: Paint, at: Vec2) {
  rim = ellipse(at, Vec2.zero(), vec2(3.5, 2.3))
  paint.wash(ellipse(at, vec2(0.6, 1.3), vec2(3.6, 2.1)), ink, 0.45)
  paint.outline(ellipse(at, vec2(0, 0.8), vec2(3.1, 2.2)), cobalt)
  paint.outline(rim, porcelain)
  paint.wash(abs(rim + 0.35) - 0.14, cobalt, saturate(cos(angle_of(at / vec2(3.5, 2.3)) * 14) * 3))
  paint.fill(rim + 0.7, silver)
}

// Each run of six morsels is one bite of the mixture.
fn Bowl.paint_food(self, edit paint: Paint, at: Vec2) {
  heap = 0.3 + @fullness * 0.7
  paint.fill(ellipse(at, Vec2.zero(), vec2(2.8, 1.6) * sqrt(heap)), tint(@seed / bite_units) * 0.6)
  for k in reverse 0..morsel_count {
    if F32(k) > heap * morsel_count { continue }
    outward = sqrt(F32(k) / morsel_count)
    center =
      direction(F32(k) * golden_angle) * vec2(2.25, 1.25) * outward - vec2(0, 0.4 - outward * 0.3)
    color = if F32(k % bite_units) < @seed { gold } else { red }
    paint.fill(circle(at, center, 0.62), color * (0.9 + (center.y - at.y) * 0.7))
  }
}

fn paint_cover(edit paint: Paint, at: Vec2) {
  dome = ellipse(at, Vec2.zero(), vec2(3, if at.y < 0 { 3.4 } else { 1.8 }))
  paint.outline(circle(at, vec2(0, -3.7), 0.5), silver)
  paint.outline(dome, silver * (0.85 - at.x * 0.13 - at.y * 0.08))
  paint.wash(ellipse(at, vec2(-1.3, -1.6), vec2(0.45, 0.8)), ivory, 0.8)
}

test "a bowl's bottom shows once most of its food has gone" {
  full = Dish { id: 0, mixture: :venison, at: layout.to_spot(Vec2.zero()) }
  (by_the_rim, noon) = (vec2(2.3, 0), Light.at(0.0))
  expect Bowl.of(full, 9).color_at(by_the_rim, noon, 0.1).b < 0.1
  expect Bowl.of(Dish { ..full, bites: 4 }, 9).color_at(by_the_rim, noon, 0.1).b > 0.5
}

test "the more seed a mixture has, the more of its bowl is gold" {
  golds = Mixture.all.map(mixture => {
    bowl = Bowl.of(Dish { id: 0, mixture, at: layout.to_spot(Vec2.zero()) }, 9)
    List
      .filled_by(600, k => vec2(F32(k % 30) * 0.2 - 3, F32(k / 30) * 0.2 - 2))
      .map(at => bowl.color_at(at, Light.at(0.0), 0.02))
      .count(color => color.g > color.r * 0.45 and color.b < color.r * 0.1)
  })

  for next in 1..golds.size { expect golds[next] < golds[next - 1] }
  expect golds.last() == 0
}
