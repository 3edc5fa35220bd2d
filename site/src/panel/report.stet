// How the walk went, shown once the grass is all mown.
import ../finale { Overlay }
import ../game
import ../picture/kennel { Character, Portrait }
import ../rules/allowance { allowance }
import ../rules/outcome { judge, locates }
import ../rules/visit { Stamp }
import ../rules/yard { Dog, Yard }
import ../travel
import ../wording { feet_and_inches }
import ./stamps { Stamps }

pub view Report(yard: Yard) {
  live judged = judge(game.current.sketch, yard)
  live letters = yard.mailboxes.size
  live delivered = @judged.delivered.size
  live rolls = game.current.rolls.size.with_noun("roll", "rolls")

  <section class="report" aria-label="Report">
    <hgroup>
      <h3 tabindex="-1" autofocus>{headline()}</h3>
      <p>
        "{@delivered} of {@letters} letters delivered. {@rolls}, par {game.current.address.street.par}."
      </p>
    </hgroup>
    <dl class="lengths">
      <div><dt>"Length"</dt><dd>{feet_and_inches(game.current.sketch.length())}</dd></div>
      <div><dt>"Allowance"</dt><dd>{feet_and_inches(allowance(yard))}</dd></div>
    </dl>
    <Stamps earned={game.current.stamps()}/>
    <ul class="dogs">
      for i, dog in yard.dogs key i {
        <DogRow
          dog={dog}
          character={Character(game.current.address, i)}
          is_located={@judged.located.has(dog)}
        />
      }
    </ul>
    <div class="segmented" role="group" aria-label="Show on the lawn">
      for choice in Overlay.all {
        <button aria-pressed={finale.overlay == choice} on.click={finale.show(choice)}>
          {choice.title}
        </button>
      }
    </div>
  </section>
  <Onward is_caught={@judged.is_caught}/>
}

view Onward(is_caught: Bool) {
  live street = game.current.address.street
  live promotion = if is_caught { none } else { @street.next() }

  <div class="onward">
    if @promotion is some(next) {
      <button class="primary" on.click={travel.go_to_new_yard(next)}>"On to {next.title}"</button>
    }
    <button class.primary={@promotion is none} on.click={travel.go_to_new_yard(@street)}>
      "Another yard"
    </button>
  </div>
}

fn headline() -> Text {
  if finale.trip.catcher is some(index) {
    return "{Character(game.current.address, index).name} got you!"
  }

  earned = game.current.stamps()
  if earned.size == Stamp.all.size { return "Special delivery!" }

  is_first_class = earned.has(:delivered) and earned.has(:located) and earned.has(:thrifty)
  if is_first_class { "First class!" } else { "The mail got through!" }
}

view DogRow(dog: Dog, character: Character, is_located: Bool) {
  <li>
    <Portrait coat={character.coat}/>
    <div><b>{character.name}</b> <span class="muted">" on {feet_and_inches(dog.rope)}"</span></div>
    if is_located {
      <span class="badge success">"Located"</span>
    } else {
      <span class="badge danger">"Missed"</span>
    }
    <small class="muted">{nearest_miss(dog, game.current.sketch.rings)}</small>
  </li>
}

// This rounds up, so that a ring that just missed doesn't sound good enough.
fn nearest_miss(dog: Dog, rings: [Dog]) -> Text {
  nearest = rings.min_by(ring => (not locates(ring, dog), ring.stake.squared_distance(dog.stake)))
  best = nearest else return "You drew no ring."
  stake_error = best.stake.distance(dog.stake).ceil().to_int_clamped()
  "Stake {feet_and_inches(stake_error)} off, rope {feet_and_inches((best.rope - dog.rope).abs())} off."
}
