// A dish, and who can see it. The rules measure the garden in whole inches.
import ./food { Food, Mixture }

pub const full_bites = 48
pub const sight = 460
pub const reach = 100

pub type Inches = Int where -10_000 <= it <= 10_000
pub type Bites = Int where 1 <= it <= full_bites

pub data Spot { x: Inches, y: Inches }

pub fn Spot.distance_squared(self, other: Spot) -> Int {
  claim result == (@x - other.x) * (@x - other.x) + (@y - other.y) * (@y - other.y)

  across: Int = @x - other.x
  down: Int = @y - other.y
  across * across + down * down
}

// A dish holds whole bites, so there's no way to take one ingredient out of it. An empty one is
// taken away.
pub data Dish {
  id: Int,
  mixture: Mixture,
  at: Spot,
  bites: Bites = full_bites,
  is_covered: Bool = false,
}

pub fn Dish.seed(self) -> Int { @mixture.seed * @bites }
pub fn Dish.meat(self) -> Int { @mixture.meat * @bites }

// These claims spell out README.md's distances, so that they don't follow a slip in a constant.
pub fn Dish.is_visible_from(self, eye: Spot) -> Bool {
  claim result == (not @is_covered and @at.distance_squared(eye) <= 460 * 460)

  not @is_covered and @at.distance_squared(eye) <= sight * sight
}

pub fn Dish.is_in_reach_of(self, beak: Spot) -> Bool {
  claim result == (@at.distance_squared(beak) <= 100 * 100)

  @at.distance_squared(beak) <= reach * reach
}
