// Says what's in the dishes that the player is pointing at.
import shading { vec2 }
import widgets/floating
import ../garden/layout
import ./crosshair
import ./game
import ./pointer

pub view Labels() {
  if pointer.dish_pointed_at is some(id) { <Label id="pointed-at" dish_id={id}/> }
  if crosshair.dish_aimed_at is some(id) and id != pointer.dish_pointed_at {
    <div class="with-crosshair"><Label id="aimed-at" dish_id={id}/></div>
  }
}

// It goes under the bowl, where no griffin stands to eat.
view Label(id: HtmlName, dish_id: Int) {
  dish = game.world.banquet.dish(dish_id) else return
  foot = pointer.camera.nearest_in_view(layout.from_spot(dish.at) + vec2(0, 3.5))
  pixel = pointer.camera.pixel_of(foot)

  <div class="anchor" style.left="{pixel.x}px" style.top="{pixel.y}px"></div>
  <floating.Panel
    id={id}
    anchor={floating.element_before(id)}
    placement={floating.Placement { align: :center }}
    popup_class="dish-label"
  >
    <div><b>{dish.mixture.title}</b>", {dish.bites.with_noun("bite", "bites")} left"</div>
    <div>
      <b class="seed">"{dish.mixture.seed} seed"</b>
      " to "
      <b class="meat">"{dish.mixture.meat} meat"</b>
    </div>
  </floating.Panel>
}
