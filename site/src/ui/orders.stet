// The player's orders to the kitchen.
import ../garden/kitchen { Menu, Pair }
import ./game

pub view Orders() {
  live menu = game.world.kitchen.menu
  live report = describe(game.world.kitchen.serving())

  <section>
    <div class="row">
      <select aria-label="The kitchen's menu" value={@menu} on.change={game.change_menu(value)}>
        for choice in Menu.all {
          <option value={choice.name}>{choice.title}</option>
        }
      </select>
      <button data-tip="Take every dish away" on.click={game.clear_dishes()}>"Clear"</button>
      <button
        data-tip="Put back your dishes that Clear took"
        disabled={not game.can_undo}
        on.click={game.undo_clear()}
      >
        "Undo"
      </button>
    </div>
    <p class="muted">{@report}</p>
  </section>
}

fn describe(serving: Pair?) -> Text {
  (first, second) = serving else return "The kitchen is shut. It's up to you."
  if first == second { return "The cook serves only {first.title.lower_ascii()}." }
  "The cook serves {first.title.lower_ascii()} and {second.title.lower_ascii()}."
}
