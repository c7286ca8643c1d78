// How a griffin's body moves, whatever its reason for going somewhere.
import shading { Vec2, abs, mix, saturate, sign, sin, vec2 }

const cruising_speed: F32 = 25
const cruising_height: F32 = 2.5
const weave_width: F32 = 2.4
const weave_radians_per_unit: F32 = 0.3

// `at` is the place on the ground beneath it. `lift` goes from 0 on the ground to 1 in the air, and
// `facing` from -1 for left to 1 for right. `weave` is the angle of its swing from side to side.
pub type Flight {
  pub readonly at: Vec2,
  pub readonly velocity: Vec2 = Vec2.zero(),
  pub readonly lift: F32 = 0,
  pub readonly facing: F32 = 1,
  weave: F32,
}

pub fn Flight.new(at: Vec2, weave: F32) -> Flight { Flight { at, weave } }

pub fn Flight.has_reached(self, goal: Vec2) -> Bool { (goal - @at).length() < 1 }

// Flies toward `goal`, lands there, and turns to face `sight`.
pub fn Flight.steer(edit self, goal: Vec2, sight: Vec2, seconds: F32) {
  distance = (goal - @at).length()
  wanted = (goal - @at).normalize_or_zero() * min(cruising_speed, distance * 5)
  @velocity = @velocity.mix(wanted, saturate(seconds * 9))
  @at += @velocity * seconds
  @weave += @velocity.length() * seconds * weave_radians_per_unit
  @lift = mix(@lift, saturate(distance / 3 - 0.4), saturate(seconds * 10))

  ahead = if distance > 3 { goal.x - @at.x } else { sight.x - @at.x }
  side = if abs(ahead) > 0.5 { sign(ahead) } else { F32(1).copysign(@facing) }
  @facing = mix(@facing, side, saturate(seconds * 14))
}

// Flockmates swing out of step with each other, which is what plaits their paths into a braid.
pub fn Flight.shadow(self) -> Vec2 {
  @at + @velocity.perpendicular() * (sin(@weave) * @lift * weave_width / cruising_speed)
}

pub fn Flight.feet(self) -> Vec2 { @shadow() - vec2(0, @lift * cruising_height) }

test "a griffin takes off, lands at its goal and turns to face its dish" {
  var flight = Flight(Vec2.zero(), 0)
  (goal, dish) = (vec2(40, 10), vec2(35, 10))
  for _ in 0..30 { flight.steer(goal, dish, 1.0 / 60.0) }
  expect flight.lift > 0.9 and flight.facing > 0.9 and not flight.has_reached(goal)

  for _ in 0..150 { flight.steer(goal, dish, 1.0 / 60.0) }
  expect (flight.feet() - goal).length() < 0.1 and flight.facing < -0.9
}
