// The panel about the griffin that the player is watching.
import browser
import icons { Icon }
import ../garden/griffin { Doing }
import ../garden/wish { Prospect }
import ../rules/diet { Diet }
import ../rules/food { Food }
import ../rules/growth
import ./bands { BandNames }
import ./chart { Chart }
import ./game
import ./saving

pub var portrait: HTMLCanvasElement? = none

pub view Inspector() {
  live diet = game.world.banquet.diets[game.watched]
  live name = game.world.griffins[game.watched].name()
  live history = game.world.griffins[game.watched].history
  live worn = game.world.griffins[game.watched].bands
  live seconds_left = game.world.griffins[game.watched].seconds_left_in_stage()
  live prospect = saving.court.wish().prospect_of(@worn)
  live activity = describe_doing(game.world.griffins[game.watched].doing, @diet)

  <section id="inspector">
    <header>
      <h2>{@name}</h2>
      <button class="ghost icon small" aria-label="Previous griffin" on.click={game.watch_next(-1)}>
        <Icon name={icons.chevron_left}/>
      </button>
      <button class="ghost icon small" aria-label="Next griffin" on.click={game.watch_next(1)}>
        <Icon name={icons.chevron_right}/>
      </button>
    </header>
    <p class="muted">{describe_stage(@diet)}</p>
    <canvas
      id="portrait"
      role="img"
      aria-label="A portrait of {@name}"
      on.mount={@portrait = element}
    ></canvas>
    <p>{@activity}</p>
    <div id="bands">
      <div>
        if @worn.is_empty() { "No bands yet." } else { "Bands: " <BandNames bands={@worn}/> }
      </div>
      if @seconds_left is some(seconds) {
        <div class="muted">"{seconds.with_noun("second", "seconds")} left in this stage."</div>
      }
      if @prospect is some(prospect) { <div class="prospect">{describe_prospect(prospect)}</div> }
    </div>
    <div class="diet">
      <Chart diet={@diet} history={@history}/>
      <dl>
        <Tally title="Seed" eaten={@diet.eaten.seed} target={@diet.target().seed}/>
        <Tally title="Meat" eaten={@diet.eaten.meat} target={@diet.target().meat}/>
        <div><dt>"Build"</dt><dd>{describe_build(@diet)}</dd></div>
      </dl>
    </div>
  </section>
}

view Tally(title: Str, eaten: Int, target: Int) {
  <div>
    <dt>{title}</dt>
    <dd>"{eaten} of {target}"</dd>
    <dd class="muted">{describe_excess(eaten - target)}</dd>
  </div>
}

fn describe_excess(units: Int) -> Text {
  if units == 0 { "just right" } else if units > 0 { "{units} too much" } else { "{-units} short" }
}

// A young griffin is judged by its last target, since it may not have had time to meet the new one.
fn describe_build(diet: Diet) -> Text {
  if diet.age <= 1 { return "Too young" }
  if diet.age == growth.full_grown { return diet.build().title }
  Diet { ..diet, age: diet.age - 1 }.build().title
}

fn describe_stage(diet: Diet) -> Text {
  if diet.age == 0 { return "An egg needs nothing." }
  stage = growth.stage_at(diet.age)
  "A {stage.name} needs {stage.seed} seed to {stage.meat} meat."
}

fn describe_prospect(prospect: Prospect) -> Text {
  match prospect {
    :needs(band) => "For the commission, it needs {band.name} next."
    :suits => "It suits the commission."
    :cannot_suit => "It can no longer suit the commission."
  }
}

fn describe_doing(doing: Doing, diet: Diet) -> Text {
  match doing {
    :in_egg => "About to hatch."
    :fetching(dish) => "Flying to the {dish.mixture.title.lower_ascii()}."
    :eating(dish) => "Eating {dish.mixture.title.lower_ascii()}."
    :searching => "Looking for a dish that would help."
    :resting if diet.is_hungry() => "Hungry, but no bite in sight would help."
    :resting if diet.age == growth.full_grown => "Full grown, and content."
    :resting => "Content, until the next growth spurt."
    :leaving => "Full grown, and off to the palace."
  }
}

expect describe_excess(44) == "44 too much" and describe_excess(-3) == "3 short"
expect describe_doing(:resting, Diet { age: 1 }) == "Hungry, but no bite in sight would help."

expect describe_build(Diet { age: 1 }) == "Too young"
  and describe_build(Diet { age: 2 }) == "Stunted"

// It has met its target at six spurts, and has just had a seventh.
expect describe_build(Diet { age: 7, eaten: growth.target_at(6) }) == "Noble"

// An adult is called what the Queen would call it, though it would be noble by its last target.
expect describe_build(Diet { age: 12, eaten: Food { seed: 172, meat: 216 } }) == "All haunches"
