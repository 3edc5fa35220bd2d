// The log has a slot for every roll that the cart has in it, and fills them with counts of barks.
import ../game

pub view Log() {
  live street = game.current.address.street

  <section class="log" aria-label="Rolls">
    <p class="tally">
      <b>"{game.current.rolls.size} of {@street.most_rolls()} rolls"</b>
      <span class="muted">"Par {@street.par}"</span>
    </p>
    <ol aria-label="Barks at each roll">
      for i in 0..@street.most_rolls() {
        if game.heard.get(i) is some(roll) {
          <li class="rolled barks-{roll.barks}">"{roll.barks}"</li>
        } else {
          <li class.spare={i >= @street.par} aria-hidden="true"></li>
        }
      }
    </ol>
    <p class="latest" role="status">
      if game.heard.last() is some(roll) { "Roll {game.heard.size}: {describe(roll.barks)}" }
    </p>
  </section>
}

fn describe(barks: Size) -> Text {
  if barks == 0 {
    "silence. That line is safe."
  } else {
    "{barks.with_noun("dog", "dogs")} barked."
  }
}
