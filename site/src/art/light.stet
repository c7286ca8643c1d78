// The time of day, which colors everything so that the parts look like one place.
import math { tau }
import shading { Rgb, cos, rgb, smoothstep, srgb, white }

pub const flame = srgb(0xffc670)

const day_seconds = 240.0

// An F32 loses its fractions as it grows, so the shaders' clock starts again every so often.
const clock_seconds = day_seconds * 10.0

// `night` goes from 0 by day to 1 at midnight.
pub data Light { time: F32, night: F32 }

pub fn Light.at(seconds: F64) -> Light {
  time = F32(seconds.floor_mod(clock_seconds))
  Light { time, night: smoothstep(0.4, -0.7, cos(time * tau / day_seconds)) }
}

// This peaks halfway between day and night.
pub fn Light.dusk(self) -> F32 { @night * (1 - @night) * 4 }

pub fn Light.on_scenery(self) -> Rgb {
  white.mix(rgb(0.17, 0.22, 0.52), @night) + rgb(0.35, -0.04, -0.1) * @dusk()
}

// The griffins and their food stay bright enough to watch at night.
pub fn Light.on_figures(self) -> Rgb { white.mix(rgb(0.85, 0.8, 0.9), @night) }
