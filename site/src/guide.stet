// The rules, as the page tells them.
pub view Guide(children: view()) {
  <section class="guide">
    <h2>"How to cross"</h2>
    <ul>
      <li>
        <b>"Deliver the most weight. "</b>
        "Each turn, move one walker along one neck of ice. Your goal is the far bank."
      </li>
      <li><b>"Leaving a slab melts it "</b>"by the walker's weight, and it never grows back."</li>
      <li>
        <b>"A slab bears no more than its number. "</b>
        "Walkers can share one. “5→2” is a slab of 5 with 3 standing on it, so 2 is to spare."
      </li>
      <li>
        <b>"Slabs cut off from both banks drift away. "</b>
        "A boat takes their riders home, to start again if there's a route."
      </li>
      <li>
        <b>"A walker is stranded "</b>
        "when no route can bear that weight, and has to stay put. The game ends when nobody can move."
      </li>
      <li>
        <b>"Watch the marks. "</b>
        "The dots are your walker's safest route. A broken red ring is a step that strands one of your own, or sets the walker adrift. On a shared slab, × is a walker who's stranded, and ! one who will be."
      </li>
      <li>
        <b>"You go first, "</b>
        "unless you tick “The page goes first” in New crossing."
      </li>
      <li>
        <b>"A match has two legs "</b>
        "on the same bridge. Whoever goes second in the first leg opens the return leg, with all the ice back. The most weight over both wins. Your record keeps your first result for each water, number and rival."
      </li>
      <li>
        <b>"A hint or an Undo makes a match practice, "</b>
        "and practice isn't recorded. Previews don't count as help, and nor does having the page finish your walk."
      </li>
    </ul>
    children()
  </section>
}
