// A tab for each tool, with what to do next and the tool's own buttons.
import icons { Icon }
import widgets/tabs
import ../cart_run
import ../game
import ../hand { Tool }
import ../hunches { HunchSwitch }
import ../presses
import ../wording { feet_and_inches, ring_letter }
import ./stamps { Stamps }

pub view Tools() {
  <div class="tools">
    <tabs.Tabs
      id="tools"
      aria-label="Tools"
      items={Tool.all}
      selected={hand.mode.tool}
      on.select={hand.pick_up(value)}
    >
      view label(tool) {
        <span class="step" aria-hidden="true">"{Int(tool) + 1}"</span> {tool.title}
      }
    </tabs.Tabs>
    <tabs.Panel id="tools" class="advice">
      match hand.mode.tool {
        :roll => <Rolling/>
        :mark => <Marking/>
        :walk => <Walking/>
      }
    </tabs.Panel>
  </div>
}

view Rolling() {
  if not game.current.can_roll() {
    <p><b>"The cart's wheels have come off."</b> " Mark the dogs from what you've heard."</p>
  } else {
    <p>
      <b>"Drag a line across the grass"</b>
      " to roll the empty cart along it. Each dog that can reach the line barks once."
    </p>
    if cart_run.heard.any(roll => roll.barks > 0) {
      <p class="muted">
        "A dog's reach is a circle. Roll between a loud line and a quieter one to find its edge, and then come at it from another side."
      </p>
    }
  }
  if cart_run.heard.is_empty() {
    <p class="muted">
      "It's your round, and nobody has mown in years. Work out where every dog is staked and how far it can run, and then take the mail in yourself."
    </p>
    <div class="goals"><p>"Four stamps to earn"</p><Stamps earned={[]}/></div>
  } else {
    <HunchSwitch/>
    <Next tool={:mark} label="Mark the dogs"/>
  }
}

view Marking() {
  live misfits = cart_run.heard.count(roll => roll.unexplained(hand.draft.rings) != 0)

  <p>
    <b>"Drag from a stake to the end of its rope."</b>
    " Then move the ring by its middle, or stretch it by its rim."
  </p>
  <div class="row"><UndoAndRedo/></div>
  if not hand.draft.rings.is_empty() {
    <ul class="rings" tabindex="-1">
      // A removal replaces every row, so that a second press can't remove the next ring too.
      for i, ring in hand.draft.rings key "{i} of {hand.draft.rings.size}" {
        <li>
          "{ring_letter(i)}: {feet_and_inches(ring.rope)}"
          <button
            class="plain"
            aria-label="Remove ring {ring_letter(i)}"
            on.click={game.remove_ring(i)}
          >
            <Icon name={icons.x}/>
          </button>
        </li>
      }
    </ul>
    if @misfits > 0 {
      <p class="fit">"{@misfits.with_noun("line doesn't", "lines don't")} fit yet."</p>
      <p class="muted">
        "A line tagged +1 needs one more ring to touch it, and −1 needs one fewer."
      </p>
    } else if not cart_run.heard.is_empty() {
      <p class="fit success">"Every line fits."</p>
      if game.current.can_roll() {
        <p class="muted">"If a ring can slide far and still fit, roll again."</p>
      }
    }
  }
  if game.current.sketch.rings.size == game.current.address.street.dogs {
    <Next tool={:walk} label="Draw the walk"/>
  }
}

// Only the length follows a drag. The advice changes when it's let go.
view Walking() {
  live sketch = game.current.sketch
  live left = game.current.mailboxes_left()
  live unmarked = game.current.address.street.dogs - @sketch.rings.size

  // On a phone, this button may be a long way below the yard.
  fn set_off() {
    game.set_off(presses.deliberate() else return)
    Window.scroll_into_view("yard")
  }

  <div class="modes">
    <div class="segmented" role="group" aria-label="Walk mode">
      for mode in Tool.walk.modes() {
        <button aria-pressed={hand.mode == mode} on.click={hand.set_mode(mode)}>
          {mode.title}
        </button>
      }
    </div>
    <p class="length">"Length " <b>{feet_and_inches(hand.draft.length())}</b></p>
  </div>
  <div class="row">
    <UndoAndRedo/>
    <button class="small" disabled={@sketch.stops.is_empty()} on.click={game.clear_walk()}>
      <Icon name={icons.eraser}/>"Clear"
    </button>
    if hand.mode == :adjust {
      <button class="small" disabled={@sketch.stops.is_empty()} on.click={game.straighten_walk()}>
        <Icon name={icons.ruler}/>"Straighten"
      </button>
    }
  </div>
  if hand.mode == :draw {
    <p>
      <b>"Draw a walk from the gate to every mailbox."</b>
      " Click its corners one by one, or drag. You get just one try."
    </p>
  } else if @sketch.stops.is_empty() {
    <p><b>"There's no walk to adjust yet."</b> " Choose Draw to begin one."</p>
  } else {
    <p>
      <b>"Drag a corner to move it, or a leg to bend it."</b>
      " Click a corner to remove it. A short walk earns Express."
    </p>
  }
  if @left > 0 {
    <p class="fit">"{@left.with_noun("mailbox", "mailboxes")} to go."</p>
  } else {
    <p class="fit success">"It reaches every mailbox."</p>
  }
  if @sketch.legs().any(leg => @sketch.crosses_a_ring(leg)) {
    <p class="danger">"The red stretch goes through one of your rings."</p>
  }
  if @unmarked > 0 {
    <p class="muted">
      "{@unmarked.with_noun("dog has", "dogs have")} no ring yet. Locating them all earns a stamp."
    </p>
  }

  // presses.stet knows this button by its id.
  <button id={presses.set_off_id} class="onward primary" disabled={@left > 0} on.click={set_off()}>
    <Icon name={icons.footprints}/>"Set off"
  </button>
}

// Put these above whatever they can change, so that they stay under the finger.
view UndoAndRedo() {
  <button class="small" disabled={not game.history.can_undo()} on.click={game.undo_drawing()}>
    <Icon name={icons.undo_2}/>"Undo"
  </button>
  <button class="small" disabled={not game.history.can_redo()} on.click={game.redo_drawing()}>
    <Icon name={icons.redo_2}/>"Redo"
  </button>
}

view Next(tool: Tool, label: Str) {
  <button class="onward" on.click={hand.pick_up(tool)}>
    {label}<Icon name={icons.arrow_right}/>
  </button>
}
