import shading { vec2 }
import ../rules/food { Food }
import ./raising { world_with }

// ## The palace

test "each arrival has its own time, however long the run, and fireworks can be timed from it" {
  var world = World.under_way()
  world.run(17)
  times = world.take_arrivals().map(arrival => arrival.time)
  expect times.size == 5 and world.arrivals.is_empty()
  for sibling, time in times { expect (time - 16.0 - F64(sibling) * 0.22).abs() < 0.06 }
  expect world.bursts.all(burst => burst.kind != :firework)

  world.light_fireworks(times[4])
  rockets = world.bursts.filter(burst => burst.kind == :firework)
  expect rockets.size == 14 and rockets[0].begins == times[4]
}

// ## Where dishes stand

// Places go well beyond the garden, and many of the ids belong to no dish.
type Move =
  | serve(Mixture, x: i8, y: i8)
  | drag(id: u8, x: i8, y: i8)
  | cover(id: u8)
  | order(Menu)
  | clear
  | undo

fn make(edit world: World, move: Move) {
  match move {
    :serve(mixture, x, y) => world.serve(mixture, vec2(F32(x), F32(y)))
    :drag(id, x, y) => world.move_dish(id % 16, vec2(F32(x), F32(y)))
    :cover(id) => world.toggle_cover(id % 16)
    :order(menu) => world.change_menu(menu)
    :clear => world.clear_dishes()
    :undo => _ = world.undo_clear()
  }
}

test "whatever the player does, dishes stay on the lawns and griffins stay near" (
  moves: List<Move>,
) {
  set_time_limit(2m)
  var world = World(:whim)
  for move in moves {
    make(edit world, move)
    world.run(0.5)
    for dish in world.banquet.dishes {
      at = layout.from_spot(dish.at)
      expect 9 <= at.x.abs() <= 69 and 8 <= at.y.abs() <= 38 and at.length() > 20
    }

    expect world.griffins.all(griffin => griffin.flight.at.max_abs_component() < 82)
  }
}

// ## A full garden

// Nothing can bite it before it's covered, since no time passes.
fn serve_covered_pies(edit world: World, count: Int) {
  for _ in 0..count {
    id = world.banquet.next_id
    world.serve(:pie, vec2(F32(id % 50) + 15, 35))
    world.toggle_cover(id)
  }
}

// The kitchen's eight dishes and then 32 pies, all of them covered.
fn full_garden() -> World {
  var world = World(:pure)
  world.run(4)
  for id in 0..8 { world.toggle_cover(id) }
  serve_covered_pies(edit world, 32)
  world
}

test "one more pie in a full garden clears the first pie, and no other dish changes" {
  var world = full_garden()
  before = copy world.banquet
  expect before.dishes.size == 40 and before.dishes.all(dish => dish.is_covered)

  serve_covered_pies(edit world, 1)
  world.run(10)
  expect world.banquet.dishes.size == 40
  expect world.banquet.dishes[..39] == before.dishes[..8] + before.dishes[9..]
  expect world.banquet.dishes[39] is Dish { id: 40, mixture: :pie, is_covered: true, .. }
  expect world.banquet.served == before.served.plus(Food { seed: 144, meat: 144 })
  expect world.banquet.cleared == before.cleared.plus(Food { seed: 144, meat: 144 })
}

test "a kitchen that opens on a full garden clears the eight oldest pies" {
  var world = World(:closed)
  serve_covered_pies(edit world, 40)
  before = copy world.banquet
  world.change_menu(:pure)
  world.run(4)
  expect world.banquet.dishes[..32] == before.dishes[8..]
  expect world.banquet.dishes[32..].map(dish => dish.mixture)
    == [:millet, :venison, :millet, :venison, :millet, :venison, :millet, :venison]
  expect world.banquet.cleared == before.cleared.plus(Food { seed: 1152, meat: 1152 })
}

test "a pie fills the gap that a griffin left, and the kitchen then clears the oldest pie" {
  var world = full_garden()
  before = copy world.banquet
  world.toggle_cover(1)
  while world.banquet.dish(1) is not none and world.time < 100.0 { world.run(0.05) }
  expect world.banquet.dishes.size == 39

  serve_covered_pies(edit world, 1)
  expect world.banquet.dishes.size == 40 and world.banquet.cleared == before.cleared

  world.run(1)
  expect world.banquet.dishes[..38] == before.dishes[..1] + before.dishes[2..8] + before.dishes[9..]
  expect world.banquet.dishes[38..].map(dish => (dish.id, dish.mixture))
    == [(40, :pie), (41, :venison)]
}

test "a kitchen dish that's moved outlasts all the player's, and goes with its menu" {
  var world = full_garden()
  world.move_dish(0, vec2(20, 30))
  kitchens = copy world.banquet.dishes[..8]
  serve_covered_pies(edit world, 40)
  expect world.banquet.dishes[..8] == kitchens

  world.change_menu(:closed)
  expect world.banquet.dishes.map(dish => dish.id) == List.filled_by(32, k => 48 + k)
}

// ## Clear and Undo

// The model knows the player's dishes by watching them served, and doesn't ask the kitchen.
test "whatever the player does, Undo puts back what the last Clear took of theirs" (
  rounds: List<(Move, Bool)>,
  is_crowded: Bool,
) {
  set_time_limit(2m)
  var world = World(:whim), served = Set<Int>(), taken = List<Dish>()
  for (move, is_undone) in rounds {
    first_id = world.banquet.next_id
    if is_crowded and move is :serve(..) { serve_covered_pies(edit world, 17) }
    if move is not :undo {
      players = world.banquet.dishes.filter(dish => served.has(dish.id))
      if move is :clear and not players.is_empty() { taken = players }
      make(edit world, move)
    }

    for id in first_id..world.banquet.next_id { served.add(id) }
    world.run(0.5)
    if move is not :undo and not is_undone { continue }

    var expected = copy world.banquet.dishes
    if expected.size < 40 {
      for dish in reverse taken {
        if expected.size < 40 { expected.insert(0, dish) }
      }

      taken.clear()
    }

    _ = world.undo_clear()
    expect world.banquet.dishes == expected and world.banquet.undoable == taken
  }
}

test "a bitten, a covered and a dragged dish come back as they were, and are eaten again" {
  var world = world_with([(:stew, vec2(-30, -23))])
  while world.banquet.dishes[0].bites > 31 { world.run(0.01) }
  serve_covered_pies(edit world, 1)
  world.serve(:venison, vec2(-60, 30))
  world.move_dish(2, vec2(60, -30))
  set_out = copy world.banquet.dishes
  expect set_out.map(dish => (dish.bites, dish.is_covered))
    == [(31, false), (48, true), (48, false)]

  world.clear_dishes()
  world.run(60)
  before = copy world
  expect world.undo_clear() == 0 and world.banquet.dishes == set_out
  expect before.banquet.cleared == Food { seed: 206, meat: 556 }
    and world.banquet.cleared == Food {}
  expect world.griffins == before.griffins and world.banquet.diets == before.banquet.diets

  world.run(0.05)
  expect world.griffins[0].doing == :fetching(set_out[0])
  expect world.griffins[5].doing == :fetching(set_out[2])

  world.run(4)
  expect world.banquet.dish(0)?.bites != 31 and world.banquet.dish(2)?.bites != 48
  expect world.banquet.dish(1) == set_out[1]
}

test "dishes that come back are the player's, and leave the kitchen's new ones alone" {
  var world = World(:pure)
  world.run(4)
  serve_covered_pies(edit world, 2)
  pies = copy world.banquet.dishes[8..]
  world.clear_dishes()
  world.run(10)

  // This Clear takes only the kitchen's.
  world.clear_dishes()
  world.run(10)
  kitchens = copy world.banquet.dishes
  expect kitchens.size == 8 and world.undo_clear() == 0 and world.banquet.dishes == pies + kitchens

  world.change_menu(:closed)
  expect world.banquet.dishes == pies and world.banquet.undoable.is_empty()
}

test "Undo isn't for a dish that was eaten up, pushed out or taken off the menu" {
  var world = world_with([(:venison, vec2(-30, -23))])
  world.run(40)
  expect world.banquet.dishes.is_empty()

  world.change_menu(:pure)
  world.run(4)
  serve_covered_pies(edit world, 33)
  world.change_menu(:closed)
  expect world.banquet.dishes.size == 32 and world.banquet.undoable.is_empty()
}

test "if they don't all fit, the newest come back, and the rest stay cleared away" {
  var world = World(:closed)
  serve_covered_pies(edit world, 40)
  pies = copy world.banquet.dishes
  world.clear_dishes()
  world.change_menu(:pure)
  world.run(4)
  world.serve(:stew, vec2(60, 30))
  others = copy world.banquet.dishes
  expect world.undo_clear() == 9 and world.banquet.dishes == pies[9..] + others
  expect world.banquet.cleared == Food { seed: 1296, meat: 1296 }

  world.change_menu(:closed)
  expect world.undo_clear() == 0 and world.banquet.dishes.size == 32
}

test "a full garden keeps its Undo until there's room" {
  var world = world_with([(:stew, vec2(60, 30))])
  stew = world.banquet.dishes[0]
  world.clear_dishes()
  world.change_menu(:pure)
  world.run(4)
  serve_covered_pies(edit world, 32)
  before = copy world.banquet
  expect world.undo_clear() == 1 and world.banquet == before

  world.change_menu(:closed)
  expect world.undo_clear() == 0 and world.banquet.dishes == [stew] + before.dishes[8..]
}
