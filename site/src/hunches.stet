// The faint circles that show where the dogs could be. They gather as the rolls add up.
import ./cart_run
import ./game
import ./rules/dice
import ./rules/hunch { Clues, Hunch }
import ./saved

const hunch_count = 20
const most_tries = 12

var hunches = List<Hunch>()

live clues = Clues {
  street: game.current.address.street,
  mailboxes: game.current.mailboxes(),
  rolls: cart_run.heard,
}

// This thinks about one hunch in each frame, so that the page stays quick. A hunch is only replaced
// by one that fits, so its circles glide straight to their new places.
task think {
  run while saved.settings.shows_hunches
  restart on @clues

  var rng = dice.for_hunches(@clues.rolls.size)
  if @hunches.first()?.dogs.size != @clues.street.dogs {
    @hunches = List.filled_by(hunch_count, _ => Hunch.random(@clues.street, edit rng))
  }

  if @clues.rolls.is_empty() { return }
  var drafts = copy @hunches
  for attempt in 0..most_tries {
    for i in 0..hunch_count {
      if attempt > 0 and drafts[i].fits(@clues.rolls) { continue }
      _ = await Window.next_frame()
      drafts[i].rethink(@clues, edit rng)
      if drafts[i].fits(@clues.rolls) { @hunches[i] = drafts[i] }
    }
  }
}

pub view Hunches() {
  if not saved.settings.shows_hunches or cart_run.heard.is_empty() { return }

  <g clip-path="url(#fenced)">
    for i, guess in @hunches key i {
      <g class="hunch" class.fitting={guess.fits(cart_run.heard)}>
        for j, dog in guess.dogs key j {
          <circle cx={dog.stake.x} cy={dog.stake.y} r={dog.rope}/>
        }
      </g>
    }
  </g>
}

pub view HunchSwitch() {
  <label>
    <input
      type="checkbox"
      role="switch"
      checked={saved.settings.shows_hunches}
      on.change={saved.toggle_hunches()}
    />
    "Hunches"
  </label>
  <p class="muted">
    "Faint circles show where the dogs might be. Turn them off for a harder puzzle."
  </p>
}
