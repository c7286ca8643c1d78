// The rules, as the player is told them.

pub view Help() {
  <p>
    "Each growth spurt raises a griffin’s target for "
    <b class="seed">"seed"</b>
    " and "
    <b class="meat">"meat"</b>
    ". It flies to the dish in sight whose next bite brings it closest, and stops when no bite helps. "
    "It can’t pick at a mixture, so a poor menu makes it overeat one food to get the other. "
    "Seed grows its wings, and meat its haunches."
  </p>
  <ul>
    <li>"Pick a mixture, and tap the garden to serve it."</li>
    <li>"Drag a dish to move it, or tap it to hide it under a cover."</li>
    <li>"Tap a griffin to watch it. The dotted ring is as far as it can see."</li>
    <li>"Order a poor menu from the kitchen, or shut it and do better yourself."</li>
    <li>"Scroll or pinch to look closer, and drag the ground to look around."</li>
    <li>
      "Or Tab to the garden, where the arrows aim, Enter taps, and Shift with an arrow drags."
    </li>
  </ul>
}
