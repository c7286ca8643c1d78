// One griffin's life on a chart of seed against meat. Its target moves along the dashed line, and
// its bites zigzag after it.
import ../rules/diet { Diet }
import ../rules/food { Food }
import ../rules/growth { target_at }

const side = 100.0

pub view Chart(diet: Diet, history: List<Food>) {
  // Both axes have the same scale, so what looks closer to the target is closer.
  live scale = side / F64(span_of(diet))

  <svg viewBox="-6 -10 114 122" role="img" aria-label="Its bites so far, and its target">
    <text class="meat" x="-2" y="-2">"meat"</text>
    <text class="seed" x="104" y="109" text-anchor="end">"seed"</text>
    <g transform="translate(0 {side}) scale({@scale} {-@scale})">
      <polyline class="axes" points="0,{span_of(diet)} 0,0 {span_of(diet)},0"/>
      <polyline class="course" points={course_to(diet.age)}/>
      for bite in 1..history.size {
        (from, to) = (history[bite - 1], history[bite])
        <line
          class="bite seed-{to.seed - from.seed}"
          x1={from.seed}
          y1={from.meat}
          x2={to.seed}
          y2={to.meat}
        />
      }
      <circle class="target" cx={diet.target().seed} cy={diet.target().meat} r={4.0 / @scale}/>
      <circle class="eaten" cx={diet.eaten.seed} cy={diet.eaten.meat} r={1.8 / @scale}/>
    </g>
  </svg>
}

fn span_of(diet: Diet) -> Int {
  target = diet.target()
  max(max(target.seed, target.meat), max(diet.eaten.seed, diet.eaten.meat)) + 12
}

fn course_to(age: growth.Age) -> Text {
  List.filled_by(age + 1, spurt => "{target_at(spurt).seed},{target_at(spurt).meat}").join(" ")
}

expect course_to(2) == "0,0 9,27 18,54"
