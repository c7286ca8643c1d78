// Moments that are marked by a spray of sparks.
import shading { Vec2 }

// Its sparks fly as far as `reach`, and sink by `fall` before they go out.
pub table Kind | seconds: F32 | sparks: Int | reach: F32 | fall: F32 | radius: F32 {
  crumbs       | 0.8          | 6           | 3.5        | 2.5       | 0.17
  eggshell     | 0.9          | 12          | 5          | 3         | 0.25
  firework     | 2.8          | 60          | 13         | 5         | 0.38
}

// Of every six sparks, `seed` are gold and the rest are red, unless they're eggshell.
pub data Burst { kind: Kind, at: Vec2, begins: F64, seed: Int = 0 }

// This goes from 0 when it begins to 1 when it's over.
pub fn Burst.progress(self, time: F64) -> F32 { F32(time - @begins) / @kind.seconds }
