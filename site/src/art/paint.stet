// Everything is painted as in a manuscript, in flat layers of color with lines of ink round them.
import shading { Rgb, Rgba, rgb, saturate, smoothstep, srgb, transparent }

pub const ink = srgb(0x1c1226)
pub const gold = srgb(0xffc233)
pub const red = srgb(0xe8323f)
pub const ivory = srgb(0xfff4dc)

// The color of a mixture, from red for all meat to gold for all seed.
pub fn tint(seed_share: F32) -> Rgb { red.mix(gold, smoothstep(0.1, 1, seed_share)) }

// The layers that have been laid on one pixel so far, as a premultiplied color. `pixel_size` and
// `line` are in the units of the shapes.
pub type Paint { pub readonly color: Rgba, pixel_size: F32, line: F32 }

pub fn Paint.new(pixel_size: F32, line: F32 = 0.13) -> Paint {
  Paint { color: transparent, pixel_size, line }
}

pub fn Paint.wash(edit self, distance: F32, color: Rgb, strength: F32) {
  @color = @color.mix(color.opaque(), saturate(0.5 - distance / @pixel_size) * strength)
}

pub fn Paint.fill(edit self, distance: F32, color: Rgb) { @wash(distance, color, 1) }

pub fn Paint.outline(edit self, distance: F32, color: Rgb) {
  @wash(distance - @line, color.mix(ink, 0.94), 1)
  @fill(distance, color)
}

// A finer and paler line, for detail that would turn to mud at a small size.
pub fn Paint.etch(edit self, distance: F32, color: Rgb) {
  @fill(distance - @line * 0.7, color * rgb(0.3, 0.13, 0.1))
  @fill(distance, color)
}

pub fn Paint.under(self, light: Rgb) -> Rgba { @color * light.opaque() }
