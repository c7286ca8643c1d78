// Crumbs, eggshell, fireworks and fireflies. The time alone says where each spark is.
import gpu
import graphics { RenderPass }
import math { tau }
import shading { Quad, Rgb, Rgba, Vec2, direction, random, saturate, sin, srgb, vec2 }
import ../garden/bursts { Burst }
import ../garden/layout { half_size }
import ../rules/food { bite_units }
import ./light { Light }
import ./paint { gold, ivory, red }
import ./shapes { stroke }

const firefly_count = 70
const firefly_glow = srgb(0xc8ffd8)
const halo_radii: F32 = 4

// A spark is a streak from where it just was to where it is.
data Spark { tail: Vec2, head: Vec2, radius: F32, color: Rgb, strength: F32 }

pub fn draw(edit pass: RenderPass, bursts: [Burst], time: F64, light: Light, pixel_size: F32) {
  pass.draw_quads(
    gpu.Buffer.of(all_sparks(bursts, time, light)),
    :alpha,
    spark => Quad.square(
      spark.head,
      (spark.head - spark.tail).length() + spark.radius * halo_radii,
    ),
    (pixel, spark) => spark.color_at(pixel.position_2d(), pixel_size),
  )
}

fn all_sparks(bursts: [Burst], time: F64, light: Light) -> List<Spark> {
  var sparks = List.filled_by(firefly_count, number => firefly(number, light))
  for burst in bursts {
    if burst.begins > time { continue }
    for number in 0..burst.kind.sparks {
      sparks.push(spark_of(burst, number, burst.progress(time)))
    }
  }

  sparks
}

fn spark_of(burst: Burst, number: Int, progress: F32) -> Spark {
  Spark {
    tail: place_of(burst, number, max(progress - 0.1, 0)),
    head: place_of(burst, number, progress),
    radius: burst.kind.radius,
    color: if burst.kind == :eggshell {
      ivory
    } else if number % bite_units < burst.seed {
      gold
    } else {
      red
    },
    strength: saturate(3 - progress * 3),
  }
}

// The sparks spread evenly in three rings, slow down, and then fall.
fn place_of(burst: Burst, number: Int, progress: F32) -> Vec2 {
  kind = burst.kind
  heading = direction(tau * (F32(number) / F32(kind.sparks) + F32(burst.begins.floor_mod(1.0))))
  flown = kind.reach * (1 - F32(number % 3) * 0.25) * (1 - (1 - progress).powi(3))
  burst.at + heading * flown + vec2(0, kind.fall * progress * progress)
}

fn firefly(number: Int, light: Light) -> Spark {
  home = (vec2(random(number), random(number + firefly_count)) * 2 - 1) * half_size
  clock = light.time + F32(number) * 7
  at = home + direction(clock * 0.21) * 6 + direction(clock * -0.53) * 2.5
  Spark {
    tail: at,
    head: at,
    radius: 0.2,
    color: firefly_glow,
    strength: light.night * saturate(sin(clock)),
  }
}

fn Spark.color_at(self, at: Vec2, pixel_size: F32) -> Rgba {
  distance = stroke(at, @head, @tail, @radius, @radius * 0.2)
  halo = saturate(1 - distance / (@radius * (halo_radii - 1))).powi(2) * 0.2
  @color.with_alpha(max(saturate(0.5 - distance / pixel_size), halo) * @strength)
}
