// The row of mixtures under the garden, from which the player picks what to serve.
import shading { direction }
import ../rules/food { Mixture, bite_units }
import ./game

pub view Tray() {
  <div class="tray" role="group" aria-label="The dish to serve">
    for mixture in Mixture.all {
      <button
        class="plain"
        aria-pressed={game.mixture == mixture}
        data-tip="{mixture.seed} seed and {mixture.meat} meat in each bite"
        on.click={game.pick(mixture)}
      >
        <Plate mixture={mixture}/>
        {mixture.title}
      </button>
    }
  </div>
}

// One bite, with a morsel for each unit.
view Plate(mixture: Mixture) {
  <svg viewBox="-10 -10 20 20" aria-hidden="true">
    <circle class="china" r="9.6"/>
    <circle class="pattern" r="8.4"/>
    for unit in 0..bite_units {
      at = direction(F32(unit * 60 + 120).to_radians()) * 4.4
      <circle
        class={if unit < mixture.seed { "seed" } else { "meat" }}
        cx={at.x}
        cy={at.y}
        r="2.3"
      />
    }
  </svg>
}
