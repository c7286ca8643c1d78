import shading { vec2 }
import ../rules/band { Band }
import ../rules/diet { Diet }
import ../rules/food { Food }
import ./court { Court }
import ./presenting { present_arrivals }
import ./raising { Fare, both, millet, raise, venison }

// Seat 0's nest is at (-39, -23.5), and its flock is the first to hatch.
fn world_with(dishes: [(Mixture, Vec2)]) -> World {
  var world = World(:closed)
  for (mixture, at) in dishes { world.serve(mixture, at) }
  world
}

test "a whole flock commutes between two dishes, and then goes home to rest" {
  var world = world_with([(:millet, vec2(-55, -30)), (:venison, vec2(-25, -15))])
  world.run(11.5)
  for seat in 0..flock_size {
    // The fourth bite is a tie, so it stays at the venison.
    expect world.griffins[seat].history.map(food => (food.seed, food.meat))
      == [(0, 0), (0, 6), (0, 12), (0, 18), (0, 24), (6, 24)]
    expect world.griffins[seat].doing == :resting
    expect (world.griffins[seat].flight.at - vec2(-39, -23.5)).length() < 14
  }

  expect world.banquet.dishes.map(dish => dish.bites) == [43, 28]
}

test "a hungry griffin searches, and gives up if the only dish is across the garden" {
  var world = world_with([(:venison, vec2(70, 40))])
  world.run(2)
  expect world.griffins[0].doing == :searching

  world.run(9)
  expect world.griffins[0].doing == :resting and world.banquet.diets[0].eaten == Food {}
}

test "searching finds a dish that can't be seen from the nest" {
  var world = world_with([(:venison, vec2(-39, 29))])
  world.run(11.5)
  expect world.banquet.diets[0].eaten == Food { meat: 24 }
}

test "a griffin grows up, flies away with what it ate, and leaves an egg" {
  var world = world_with([(:pie, vec2(-70, -40))])
  world.run(15)
  expect world.banquet.diets[0].age == 2

  world.run(131)
  expect world.griffins[0].doing == :leaving and world.banquet.diets[0].age == 12

  world.run(7)
  expect world.griffins[0].doing == :in_egg
  expect world.banquet.flown == Food { seed: 144, meat: 144 }
}

test "a griffin that's never fed still has a spurt every twelve seconds, and pleases nobody" {
  var world = World(:closed)
  for age in 1..=12 {
    for seconds in [0.5, 11.0] {
      world.run(F32(seconds))
      expect world.banquet.diets[0] == Diet { age }
    }

    world.run(0.5)
  }

  world.run(8)
  var court = Court()
  present_arrivals(edit world, edit court)
  expect world.griffins[0].generation == 1 and court.granted == 0 and court.pleasing == 0
  expect court.book.size == 5
  for entry in court.book {
    expect entry.adult.bands == [:grey, :grey, :grey, :grey] and entry.counted_toward is none
    expect entry.adult.diet().build() == :stunted
  }
}

test "over an hour, no two griffins share a name, and each one's chart has its own bites" {
  set_time_limit(2m)
  var world = World(:whim)
  for _ in 0..360 {
    world.run(10)
    expect Set.of(world.griffins.map(griffin => griffin.name())).size == seat_count
    for seat, griffin in world.griffins {
      expect griffin.history.last() == world.banquet.diets[seat].eaten
      for bites, eaten in griffin.history { expect eaten.seed + eaten.meat == bites * 6 }
    }
  }

  expect world.griffins[0].generation == 23
}

fn flock_raised_on(menu: Menu) -> List<Diet> {
  var world = World(menu)
  world.run(144)
  world.banquet.diets[..flock_size]
}

test "a flock that can mix two pure foods ends within half a bite of its target" {
  for diet in flock_raised_on(:pure) {
    expect 213 <= diet.eaten.seed <= 219 and 213 <= diet.eaten.meat <= 219
  }
}

test "a poor menu makes a flock overeat one ingredient, and still go short of the other" {
  for diet in flock_raised_on(:pilaf) { expect diet.eaten == Food { seed: 260, meat: 130 } }
  for diet in flock_raised_on(:stew) { expect diet.eaten == Food { seed: 130, meat: 260 } }
}

test "ribbons are gold on the way to seed and red on the way to meat, and they fade" {
  var world = world_with([(:millet, vec2(-55, -23)), (:venison, vec2(-23, -23))])
  world.run(11.5)
  gold = world.ribbons.stitches.filter(stitch => stitch.seed_share == 1)
  red = world.ribbons.stitches.filter(stitch => stitch.seed_share == 0)
  expect gold.sum(stitch => stitch.to.at.x - stitch.from.at.x) < -140
  expect red.sum(stitch => stitch.to.at.x - stitch.from.at.x) > 60

  world.run(41)
  expect world.ribbons.stitches.all(stitch => stitch.sewn_at > 11.5)
}

test "the ribbon to a mixture has that mixture's share of seed" {
  mixture = each(Mixture.all)
  var world = world_with([(mixture, vec2(-10, -23))])
  world.run(3)
  expect world.ribbons.stitches.size > 50
  expect world.ribbons.stitches.all(
    stitch => (stitch.seed_share * 6 - F32(mixture.seed)).abs() < 0.001
  )
}

// Raises the first flock by hand, from its next hatching until all five have reached the palace.
fn raise_next_flock(edit world: World, fares: [Fare]) {
  world.change_menu(:closed)
  while world.griffins[0].lived >= 0 { world.run(0.25) }
  world.run(-world.griffins[0].lived)
  _ = raise(edit world, fares)
  world.run(6)
}

test "each of the Queen's eight wishes is granted by the right menu, and not by a wrong one" {
  set_time_limit(2m)
  var world = World(:closed), court = Court()
  menus: List<(Menu, Menu)> = [(:closed, :pure), (:pure, :stew), (:pure, :pilaf), (:pure, :pilaf)]

  // The second of each pair does as the commission's hint says.
  commissions: List<([Fare; 4], [Fare; 4])> = [
    ([both, both, venison, venison], [venison, venison, both, both]),
    ([venison, venison, both, both], [venison, venison, millet, millet]),
    ([venison, millet, venison, millet], [millet, venison, millet, venison]),
    ([venison, both, both, both], [venison, both, millet, both]),
  ]

  for round, (wrong, right) in menus {
    granted = round * 2
    world.change_menu(wrong)
    world.run(160)
    present_arrivals(edit world, edit court)
    expect court.granted == granted

    world.change_menu(right)
    for _ in 0..200 {
      if court.granted == granted { world.run(1) }
      present_arrivals(edit world, edit court)
    }

    expect court.granted == granted + 1

    raise_next_flock(edit world, commissions[round].0)
    present_arrivals(edit world, edit court)
    expect court.granted == granted + 1 and court.pleasing == 0

    raise_next_flock(edit world, commissions[round].1)
    expect present_arrivals(edit world, edit court) is not none
    expect court.granted == granted + 2
  }

  expect court.granted == 8 and court.wish() == :noble
}

test "a first visit's book is empty, and has the oldest flock twenty seconds later" {
  var world = World.under_way(), court = Court()
  expect world.arrivals.is_empty()

  world.run(20)
  present_arrivals(edit world, edit court)
  expect court.book.map(entry => "{entry.number} {entry.adult.name}")
    == ["5 Quince", "4 Rufus", "3 Marigold", "2 Pippin", "1 Saffron"]
  for entry in court.book {
    expect entry.adult.bands == [:blue, :blue, :blue, :blue] and entry.counted_toward == :noble
    expect entry.adult.diet().build() == :noble
  }
}

test "a flock that has meat and then both foods grants the first commission as its fifth arrives" {
  var world = World.under_way(), court = Court()
  world.run(17)
  world.change_menu(:closed)
  world.run(-world.griffins[0].lived)
  expect raise(edit world, [venison, venison, both, both])
    .all(eaten => eaten == "0/78, 0/150, 150/168, 216/216")

  present_arrivals(edit world, edit court)
  while court.pleasing < 4 and world.time < 200.0 {
    world.run(0.05)
    expect present_arrivals(edit world, edit court) is none
  }

  expect court.granted == 1

  world.run(0.25)
  expect present_arrivals(edit world, edit court) is not none and court.granted == 2
  expect court.wish() == :haunched
  for entry in court.book[..5] {
    expect entry.adult.bands == [:red, :red, :blue, :blue]
    expect entry.counted_toward == :red_red_blue_blue
  }
}

// The watcher notes each griffin as it sets off, and knows nothing of the book.
test "every griffin that sets off is entered once, in turn, as it was" (menu: Menu, seed: u8) {
  set_time_limit(2m)
  var world = World(menu, seed), seen = Set<(Seat, Int)>(), left = List<(Text, List<Band>, Food)>()
  var court = Court()
  for _ in 0..1340 {
    world.run(0.5)
    present_arrivals(edit world, edit court)
    for seat, griffin in world.griffins {
      if griffin.doing != :leaving or seen.has((seat, griffin.generation)) { continue }
      seen.add((seat, griffin.generation))
      left.push((griffin.name(), griffin.bands, world.banquet.diets[seat].eaten))
    }
  }

  expect court.arrivals == 70 and left.size == 70
  expect court.book.map(entry => (entry.adult.name, entry.adult.bands, entry.adult.eaten))
    == left[10..].reversed()
}

test "each arrival has its own time, however long the run, and fireworks can be timed from it" {
  var world = World.under_way()
  world.run(17)
  times = world.take_arrivals().map(arrival => arrival.time)
  expect times.size == 5 and world.arrivals.is_empty()
  for sibling, time in times { expect (time - 16.0 - F64(sibling) * 0.22).abs() < 0.06 }
  expect world.bursts.all(burst => burst.kind != :firework)

  world.light_fireworks(times[4])
  rockets = world.bursts.filter(burst => burst.kind == :firework)
  expect rockets.size == 14 and rockets[0].begins == times[4]
}

test "hatching throws up eggshell, a bite throws up its own crumbs, and both settle" {
  var world = world_with([(:stew, vec2(-30, -23))])
  world.run(0.1)
  expect world.bursts.map(burst => burst.kind) == [:eggshell]

  world.run(2)
  expect world.bursts.size > 0
    and world.bursts.all(burst => burst.kind == :crumbs and burst.seed == 2)

  world.run(9)
  expect world.bursts.is_empty()
}

// Nothing can bite it before it's covered, since no time passes.
fn serve_covered_pies(edit world: World, count: Int) {
  for _ in 0..count {
    id = world.banquet.next_id
    world.serve(:pie, vec2(F32(id % 50) + 15, 35))
    world.toggle_cover(id)
  }
}

// The kitchen's eight dishes and then 32 pies, all of them covered.
fn full_garden() -> World {
  var world = World(:pure)
  world.run(4)
  for id in 0..8 { world.toggle_cover(id) }
  serve_covered_pies(edit world, 32)
  world
}

test "one more pie in a full garden clears the first pie, and no other dish changes" {
  var world = full_garden()
  before = copy world.banquet
  expect before.dishes.size == 40 and before.dishes.all(dish => dish.is_covered)

  serve_covered_pies(edit world, 1)
  world.run(10)
  expect world.banquet.dishes.size == 40
  expect world.banquet.dishes[..39] == before.dishes[..8] + before.dishes[9..]
  expect world.banquet.dishes[39] is Dish { id: 40, mixture: :pie, is_covered: true, .. }
  expect world.banquet.served == before.served.plus(Food { seed: 144, meat: 144 })
  expect world.banquet.cleared == before.cleared.plus(Food { seed: 144, meat: 144 })
}

test "a kitchen that opens on a full garden clears the eight oldest pies" {
  var world = World(:closed)
  serve_covered_pies(edit world, 40)
  before = copy world.banquet
  world.change_menu(:pure)
  world.run(4)
  expect world.banquet.dishes[..32] == before.dishes[8..]
  expect world.banquet.dishes[32..].map(dish => dish.mixture)
    == [:millet, :venison, :millet, :venison, :millet, :venison, :millet, :venison]
  expect world.banquet.cleared == before.cleared.plus(Food { seed: 1152, meat: 1152 })
}

test "a pie fills the gap that a griffin left, and the kitchen then clears the oldest pie" {
  var world = full_garden()
  before = copy world.banquet
  world.toggle_cover(1)
  while world.banquet.dish(1) is not none and world.time < 100.0 { world.run(0.05) }
  expect world.banquet.dishes.size == 39

  serve_covered_pies(edit world, 1)
  expect world.banquet.dishes.size == 40 and world.banquet.cleared == before.cleared

  world.run(1)
  expect world.banquet.dishes[..38] == before.dishes[..1] + before.dishes[2..8] + before.dishes[9..]
  expect world.banquet.dishes[38..].map(dish => (dish.id, dish.mixture))
    == [(40, :pie), (41, :venison)]
}

test "a kitchen dish that's moved outlasts all the player's, and goes with its menu" {
  var world = full_garden()
  world.move_dish(0, vec2(20, 30))
  kitchens = copy world.banquet.dishes[..8]
  serve_covered_pies(edit world, 40)
  expect world.banquet.dishes[..8] == kitchens

  world.change_menu(:closed)
  expect world.banquet.dishes.map(dish => dish.id) == List.filled_by(32, k => 48 + k)
}

// Places go well beyond the garden, and many of the ids belong to no dish.
type Move =
  | serve(Mixture, x: i8, y: i8)
  | drag(id: u8, x: i8, y: i8)
  | cover(id: u8)
  | order(Menu)
  | clear
  | undo

fn make(edit world: World, move: Move) {
  match move {
    :serve(mixture, x, y) => world.serve(mixture, vec2(F32(x), F32(y)))
    :drag(id, x, y) => world.move_dish(id % 16, vec2(F32(x), F32(y)))
    :cover(id) => world.toggle_cover(id % 16)
    :order(menu) => world.change_menu(menu)
    :clear => world.clear_dishes()
    :undo => _ = world.undo_clear()
  }
}

test "whatever the player does, dishes stay on the lawns and griffins stay near" (
  moves: List<Move>,
) {
  set_time_limit(2m)
  var world = World(:whim)
  for move in moves {
    make(edit world, move)
    world.run(0.5)
    for dish in world.banquet.dishes {
      at = layout.from_spot(dish.at)
      expect 9 <= at.x.abs() <= 69 and 8 <= at.y.abs() <= 38 and at.length() > 20
    }

    expect world.griffins.all(griffin => griffin.flight.at.max_abs_component() < 82)
  }
}

// The model knows the player's dishes by watching them served, and doesn't ask the kitchen.
test "whatever the player does, Undo puts back what the last Clear took of theirs" (
  rounds: List<(Move, Bool)>,
  is_crowded: Bool,
) {
  set_time_limit(2m)
  var world = World(:whim), served = Set<Int>(), taken = List<Dish>()
  for (move, is_undone) in rounds {
    first_id = world.banquet.next_id
    if is_crowded and move is :serve(..) { serve_covered_pies(edit world, 17) }
    if move is not :undo {
      players = world.banquet.dishes.filter(dish => served.has(dish.id))
      if move is :clear and not players.is_empty() { taken = players }
      make(edit world, move)
    }

    for id in first_id..world.banquet.next_id { served.add(id) }
    world.run(0.5)
    if move is not :undo and not is_undone { continue }

    var expected = copy world.banquet.dishes
    if expected.size < 40 {
      for dish in reverse taken {
        if expected.size < 40 { expected.insert(0, dish) }
      }

      taken.clear()
    }

    _ = world.undo_clear()
    expect world.banquet.dishes == expected and world.banquet.swept == taken
  }
}

test "a bitten, a covered and a dragged dish come back as they were, and are eaten again" {
  var world = world_with([(:stew, vec2(-30, -23))])
  while world.banquet.dishes[0].bites > 31 { world.run(0.01) }
  serve_covered_pies(edit world, 1)
  world.serve(:venison, vec2(-60, 30))
  world.move_dish(2, vec2(60, -30))
  set_out = copy world.banquet.dishes
  expect set_out.map(dish => (dish.bites, dish.is_covered))
    == [(31, false), (48, true), (48, false)]

  world.clear_dishes()
  world.run(60)
  before = copy world
  expect world.undo_clear() == 0 and world.banquet.dishes == set_out
  expect before.banquet.cleared == Food { seed: 206, meat: 556 }
    and world.banquet.cleared == Food {}
  expect world.griffins == before.griffins and world.banquet.diets == before.banquet.diets

  world.run(0.05)
  expect world.griffins[0].doing == :fetching(set_out[0])
  expect world.griffins[5].doing == :fetching(set_out[2])

  world.run(4)
  expect world.banquet.dish(0)?.bites != 31 and world.banquet.dish(2)?.bites != 48
  expect world.banquet.dish(1) == set_out[1]
}

test "dishes that come back are the player's, and leave the kitchen's new ones alone" {
  var world = World(:pure)
  world.run(4)
  serve_covered_pies(edit world, 2)
  pies = copy world.banquet.dishes[8..]
  world.clear_dishes()
  world.run(10)

  // This Clear takes only the kitchen's.
  world.clear_dishes()
  world.run(10)
  kitchens = copy world.banquet.dishes
  expect kitchens.size == 8 and world.undo_clear() == 0 and world.banquet.dishes == pies + kitchens

  world.change_menu(:closed)
  expect world.banquet.dishes == pies and world.banquet.swept.is_empty()
}

test "Undo isn't for a dish that was eaten up, pushed out or taken off the menu" {
  var world = world_with([(:venison, vec2(-30, -23))])
  world.run(40)
  expect world.banquet.dishes.is_empty()

  world.change_menu(:pure)
  world.run(4)
  serve_covered_pies(edit world, 33)
  world.change_menu(:closed)
  expect world.banquet.dishes.size == 32 and world.banquet.swept.is_empty()
}

test "if they don't all fit, the newest come back, and the rest stay cleared away" {
  var world = World(:closed)
  serve_covered_pies(edit world, 40)
  pies = copy world.banquet.dishes
  world.clear_dishes()
  world.change_menu(:pure)
  world.run(4)
  world.serve(:stew, vec2(60, 30))
  others = copy world.banquet.dishes
  expect world.undo_clear() == 9 and world.banquet.dishes == pies[9..] + others
  expect world.banquet.cleared == Food { seed: 1296, meat: 1296 }

  world.change_menu(:closed)
  expect world.undo_clear() == 0 and world.banquet.dishes.size == 32
}

test "a full garden keeps its Undo until there's room" {
  var world = world_with([(:stew, vec2(60, 30))])
  stew = world.banquet.dishes[0]
  world.clear_dishes()
  world.change_menu(:pure)
  world.run(4)
  serve_covered_pies(edit world, 32)
  before = copy world.banquet
  expect world.undo_clear() == 1 and world.banquet == before

  world.change_menu(:closed)
  expect world.undo_clear() == 0 and world.banquet.dishes == [stew] + before.dishes[8..]
}

test "a near miss picks the nearer of two dishes, and a wide one picks neither" {
  world = world_with([(:millet, vec2(30, 35)), (:venison, vec2(33, 35))])
  ids = world.banquet.dishes.map(dish => dish.id)
  expect world.dish_near(vec2(31, 35)) == ids[0] and world.dish_near(vec2(32, 35)) == ids[1]
  expect world.dish_near(vec2(38, 35)) is none
}

test "a near miss of two dishes in one place picks the one on top" {
  world = world_with([(:millet, vec2(30, 35)), (:venison, vec2(30, 35))])
  expect world.dish_near(vec2(30, 32)) == world.banquet.dishes[1].id
}

test "a dish that's dragged out of sight is no longer fetched" {
  var world = world_with([(:venison, vec2(-5, -30))])
  world.run(0.5)
  expect world.griffins[0].doing is :fetching(_)

  world.move_dish(world.banquet.dishes[0].id, vec2(70, 40))
  world.run(0.1)
  expect world.griffins[0].doing == :searching
}

type Scattered = List<(Mixture, i8, i8)> where it.size <= 6

// The most seconds, in all, that any griffin spends flying to one dish while its needs and the
// dishes stay the same.
fn longest_errand(dishes: Scattered) -> F32 {
  var world = world_with(dishes.map(((mixture, x, y)) => (mixture, vec2(F32(x), F32(y)))))
  var ticks = Map<(Seat, Diet, Int, Int), Int>()
  for _ in 0..600 {
    world.run(0.25)
    for griffin in world.griffins {
      :fetching(dish) = griffin.doing else continue
      errand = (griffin.seat, world.banquet.diets[griffin.seat], dish.id, world.banquet.dishes.size)
      ticks.get_or_insert(errand, 0) += 1
    }
  }

  F32(ticks.values().max() else 0) * 0.25
}

// A griffin that dithered between dishes, or landed out of reach, would starve and keep every
// claim.
test "wherever dishes stand, no griffin takes over three seconds to reach one" (dishes: Scattered) {
  set_time_limit(2m)
  expect longest_errand(dishes) <= 3
}

test "a griffin that keeps sighting a better dish still loses no time on the way to each" {
  dishes: Scattered = [
    (:seed_cake, 6, 25), (:sausage, 23, -37), (:millet, 17, 29), (:stew, 46, -2),
    (:sausage, -39, 0),
  ]
  expect 2 <= longest_errand(dishes) <= 3
}
