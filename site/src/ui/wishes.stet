// Tells the player what the Queen wants, and when she has it.
import icons { Icon }
import widgets/toasts
import ../garden/court { griffins_per_wish }
import ./game

live standing = game.world.court
live granted = @standing.granted

task congratulate {
  restart on game.celebrations

  if game.celebrations > 0 {
    toasts.show("The Queen is delighted. Now she wants {@standing.wish().wording}.", kind: :success)
  }
}

pub view Wishes() {
  <section id="wishes">
    <p>"The Queen wants " <b>{@standing.wish().wording}</b> "."</p>
    <div class="row">
      <progress
        aria-label="Griffins that have pleased her"
        max={griffins_per_wish}
        value={@standing.pleasing}
      ></progress>
      <span><Icon name={icons.crown}/>"{@granted} granted"</span>
    </div>
    <p class="muted">{@standing.wish().hint}</p>
  </section>
}
