// The rules, as the player is told them.

pub view Help() {
  <p>
    "Each growth spurt raises a griffin’s target for "
    <b class="seed">"seed"</b>
    " and "
    <b class="meat">"meat"</b>
    ". It flies to the dish in sight whose next bite brings it closest, and stops when no bite helps. "
    "It can’t pick at a mixture, so a poor menu makes it overeat one food to get the other. "
    "Seed grows its wings, and meat its haunches."
  </p>
  <p>
    "As each of its four stages ends, it earns a band, which it wears on its tail from the tip inward. "
    "The band is blue if each food is within 12 units of its target, and grey if both are more than 12 short. "
    "Otherwise it’s gold if seed is further ahead than meat, and red if not. "
    "After each wish, the Queen commissions five griffins with certain bands, in order."
  </p>
  <ul>
    <li>"Pick a mixture, and tap the garden to serve it."</li>
    <li>"Drag a dish to move it, or tap it to hide it under a cover."</li>
    <li>"Point at a dish, or touch it, to see what’s in it and how many bites are left."</li>
    <li>"A ribbon’s gold and red strands show the seed and meat in the dish that it leads to."</li>
    <li>"Tap a griffin to watch it. The dotted ring is as far as it can see."</li>
    <li>
      "The Queen’s book has the last 60 griffins to reach the palace. Tap one, or use the arrows, to see its portrait. "
      "The book and her wishes are kept until you start again, from the book."
    </li>
    <li>"Order a poor menu from the kitchen, or shut it and do better yourself."</li>
    <li>
      "Clear takes every dish away. Undo puts back yours from the last Clear that took any, as far as there’s room."
    </li>
    <li>"Scroll or pinch to look closer, and drag the ground to look around."</li>
    <li>
      "Or Tab to the garden, where the arrows aim, Enter taps, and Shift with an arrow drags."
    </li>
  </ul>
}
