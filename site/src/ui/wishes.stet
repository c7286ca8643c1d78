// Tells the player what the Queen wants, and when she has it.
import icons { Icon }
import widgets/toasts
import ../garden/court { griffins_per_wish }
import ./saving

task congratulate {
  restart on saving.celebrations

  if saving.celebrations > 0 {
    toasts.show(
      "The Queen is delighted. Now she wants {saving.court.wish().wording}.",
      kind: :success,
    )
  }
}

pub view Wishes() {
  <section id="wishes">
    <p>"The Queen wants " <b>{saving.court.wish().wording}</b> "."</p>
    <div class="row">
      <progress
        aria-label="Griffins that have pleased her"
        max={griffins_per_wish}
        value={saving.court.pleasing}
      ></progress>
      <span><Icon name={icons.crown}/>"{saving.court.granted} granted"</span>
    </div>
    <p class="muted">{saving.court.wish().hint}</p>
  </section>
}
