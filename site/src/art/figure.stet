// Turns a griffin and its diet into the few numbers from which it's painted.
import math { pi }
import shading {
  Quad, Rgb, Rgba, Vec2, abs, mix, saturate, sin, smoothstep, srgb, transparent, vec2,
}
import ../garden/adult { Adult }
import ../garden/griffin { chew_seconds, flock_size }
import ../garden/world { World }
import ../rules/band { Band }
import ../rules/banquet { Seat }
import ../rules/diet { Diet }
import ../rules/growth { full_grown }
import ./paint { gold, ink, red }

const adult_target = growth.target_at(full_grown)

// The first three are 1 for an adult that has met its target. `paunch` goes from 0 to 1.
pub data Body { wings: F32, haunches: F32, frame: F32, paunch: F32 }

// Seed grows the wings and meat the haunches, but the frame between them needs both. Whatever was
// overeaten shows in the belly, and anything beyond an adult's needs swells its half all the more.
pub fn Body.of(diet: Diet) -> Body {
  seed = F32(diet.eaten.seed) / F32(adult_target.seed)
  meat = F32(diet.eaten.meat) / F32(adult_target.meat)
  Body {
    wings: mix(0.3, 1, seed) + max(seed - 1, 0) * 0.5,
    haunches: mix(0.36, 1, meat) + max(meat - 1, 0) * 1.5,
    frame: mix(0.56, 1, min(seed, meat)),
    paunch: saturate(F32(max(diet.excess_seed(), diet.excess_meat())) / 40),
  }
}

// How much room it needs, compared with an adult. Haunches don't reach as far as wings do.
pub fn Body.extent(self) -> F32 { max(@frame, max(@wings, @haunches * 0.8)) }

table color_of(band: Band) -> Rgb {
  :blue => srgb(0x2f7bff)
  :grey => srgb(0x8a8d94)
  :gold => gold
  :red  => red
}

// The color of each stage's band, which is clear until it has been earned.
pub fn band_colors(bands: [Band]) -> [Rgba; 4] {
  var colors = [transparent; 4]
  for stage, band in bands { colors[stage] = color_of(band).opaque() }
  colors
}

// `flap` is the angle of the wingbeat. `lift`, `peck` and `doze` are poses that go from 0 to 1.
pub data Figure {
  body: Body,
  bands: [Rgba; 4],
  feet: Vec2,
  shadow: Vec2,
  scale: F32,
  facing: F32,
  flock: F32,
  lived: F32,
  flap: F32,
  lift: F32,
  peck: F32,
  doze: F32,
}

const life_size: F32 = 1.1

pub fn Figure.in_seat(world: World, seat: Seat) -> Figure {
  griffin = world.griffins[seat]
  flight = griffin.flight

  // One that's leaving shrinks into the distance over the palace.
  nearness = if griffin.doing is :leaving { smoothstep(-72, -42, flight.at.y) } else { 1 }
  Figure {
    body: Body.of(world.banquet.diets[seat]),
    bands: band_colors(griffin.bands),
    feet: flight.feet(),
    shadow: flight.shadow(),
    scale: life_size * max(nearness, 0.01),
    facing: max(abs(flight.facing), 0.25).copysign(flight.facing),
    flock: F32(griffin.seat / flock_size),
    lived: griffin.lived,
    flap: griffin.lived * 17,
    lift: flight.lift,
    peck: saturate(sin(griffin.chewing / chew_seconds * pi)),
    doze: griffin.drowsiness,
  }
}

// One that has left stands still for its portrait.
pub fn Figure.of_adult(adult: Adult) -> Figure {
  Figure {
    body: Body.of(adult.diet()),
    bands: band_colors(adult.bands),
    feet: Vec2.zero(),
    shadow: Vec2.zero(),
    scale: life_size,
    facing: 1,
    flock: F32(adult.flock),
    lived: 0,
    flap: 0,
    lift: 0,
    peck: 0,
    doze: 0,
  }
}

// The order in which the griffins are painted, with those in the air on top.
pub fn seats_from_the_back(world: World) -> List<Seat> {
  world.griffins.map(griffin => griffin.seat).sorted_by(seat => {
    flight = world.griffins[seat].flight
    flight.shadow().y + flight.lift * 10
  })
}

// The size of one of the drawing's own units, in which the frame is always the same size.
pub fn Figure.unit(self) -> F32 { @scale * @body.frame }

pub fn Figure.middle(self) -> Vec2 { @feet - vec2(0, 3.5 * @unit()) }

// How far from its middle any part of it may be painted.
pub fn Figure.span(self) -> F32 { 8 * @scale * @body.extent() }

pub fn Figure.quad(self) -> Quad { Quad.square(@middle(), @span()) }

pub fn Figure.shadow_quad(self) -> Quad { Quad.rectangle(@shadow, vec2(9, 3) * @unit(), 0) }

pub fn Figure.shadow_at(self, uv: Vec2) -> Rgba {
  ink.with_alpha(smoothstep(0.5, 0.3, (uv - 0.5).length()) * mix(0.5, 0.3, @lift))
}
