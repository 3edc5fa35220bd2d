// The log has a slot for every roll that the cart has in it, and fills them with counts of barks.
import widgets/list_keys
import ../cart_run
import ../game

// These are positions in the list of rolls. A tap or the keys choose one, until the focus leaves
// it.
var pointed_at: Size? = none
var chosen: Size? = none

// The roll whose line and badge stand out from the rest.
pub live picked = if @pointed_at is none { @chosen } else { @pointed_at }

// A finger can roll the cart without moving the focus, and a count that's removed reports nothing.
task forget_pick {
  restart on game.current.address, game.current.rolls.size

  @pointed_at = none
  @chosen = none
}

fn choose(index: Size) {
  @pointed_at = none
  @chosen = index
}

// On a phone, the log may be a long way below the yard.
fn tap(index: Size) {
  choose(index)
  Window.focus("roll-{index}")
  Window.scroll_into_view("yard")
}

// The log is one stop for Tab, and the arrows move along it.
fn press_on_count(event: KeyEvent, index: Size) {
  if event.alt or event.ctrl or event.meta { return }
  move = list_keys.move_for(event.key, :row) else list_keys.move_for(event.key, :column) else return
  next = list_keys.item_after(move, index, cart_run.heard.size, :wrap, _ => true) else return
  event.prevent_default()
  Window.focus("roll-{next}")
}

pub view Log() {
  live street = game.current.address.street

  <section class="log" aria-label="Rolls">
    <p class="tally">
      <b>"{game.current.rolls.size} of {@street.most_rolls()} rolls"</b>
      <span class="muted">"Par {@street.par}"</span>
    </p>
    <ol role="listbox" aria-label="Barks at each roll">
      for i in 0..@street.most_rolls() {
        if cart_run.heard.get(i) is some(roll) {
          <li
            id="roll-{i}"
            class="rolled barks-{roll.barks}"
            class.picked={@picked == i}
            role="option"
            aria-selected={@chosen == i}
            aria-label="Roll {i + 1}: {describe(roll.barks)}"
            tabindex={if i == (@chosen else 0) { 0 } else { -1 }}
            on.pointerenter={if not event.touch { @pointed_at = i }}
            on.pointerleave={@pointed_at = none}
            on.click={tap(i)}
            on.focus={choose(i)}
            on.blur={@chosen = none}
            on.keydown={press_on_count(event, i)}
          >
            "{roll.barks}"
          </li>
        } else {
          <li class.spare={i >= @street.par} aria-hidden="true"></li>
        }
      }
    </ol>
    <p class="latest" role="status">
      if cart_run.heard.last() is some(roll) {
        "Roll {cart_run.heard.size}: {describe(roll.barks)}"
      }
    </p>
  </section>
}

fn describe(barks: Size) -> Text {
  if barks == 0 {
    "silence. That line is safe."
  } else {
    "{barks.with_noun("dog", "dogs")} barked."
  }
}
