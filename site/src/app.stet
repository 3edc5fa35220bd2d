// The page's frame: a heading, the yard, and the panel beside it.
import icons { Icon }
import widgets/toasts
import widgets/tooltips
import ./board { Board }
import ./finale
import ./game
import ./help { Help }
import ./keys
import ./panel/log { Log }
import ./panel/report { Report }
import ./panel/tools { Tools }
import ./presses
import ./rules/geometry { foot }
import ./rules/hidden { Hidden }
import ./rules/logbook { Logbook }
import ./rules/street { Address }
import ./rules/visit { Visit }
import ./saved
import ./scrolling
import ./sound
import ./speaker { Speaker, WebAudio }
import ./streets { Streets }
import ./travel

with Speaker = WebAudio {}

// No handler saves a move without first looking for those of other tabs.
claim never uses Logbook.write except [game.play]

// The page learns of the yard only through these, whose claims say just what they tell. A question
// that's added to this list belongs in `visit.only_the_counts_tell` too.
claim never uses Hidden.peek except [Visit.mailboxes, Visit.revealed, Visit.roll, Visit.stamps]
claim never uses Address.lay_out except [Visit.new]

// Every sound goes through the function that keeps a hidden tab silent.
claim never uses Speaker.play except [sound.play]

view Page() {
  <main
    style.min-height="{scrolling.least_page_height}px"
    on.keydown={keys.press_on_page(event)}
    on.mount={presses.listen()}
  >
    <Masthead/>
    <Board/>
    <aside>
      <AddressLabel/>
      if not game.current.has_set_off {
        <Log/>
        <Tools/>
      } else if finale.play.running {
        <p>"Off you go. Mind your ankles…"</p>
        <button autofocus on.click={finale.skip()}>"Skip to the end"</button>
      } else if game.revealed is some(yard) {
        <Report yard={yard}/>
      }
    </aside>
    <toasts.ToastList/>
    <tooltips.Tooltips/>
  </main>
}

view Masthead() {
  var shows_streets = false
  var shows_help = false
  live sound_label = if saved.settings.has_sound { "Turn sound off" } else { "Turn sound on" }

  <header>
    <h1><img src="/icon.svg" alt=""/>"Dogs on Hidden Tethers"</h1>
    <button class="ghost" aria-label="Streets" on.click={@shows_streets = true}>
      <Icon name={icons.signpost}/><span class="wide-only">"Streets"</span>
    </button>
    <button class="ghost" aria-label="How to play" on.click={@shows_help = true}>
      <Icon name={icons.book_open}/><span class="wide-only">"How to play"</span>
    </button>
    <button
      class="ghost icon"
      aria-label={@sound_label}
      data-tip={@sound_label}
      on.click={saved.toggle_sound()}
    >
      <Icon name={if saved.settings.has_sound { icons.volume_2 } else { icons.volume_x }}/>
    </button>
  </header>
  if @shows_streets { <Streets on.close={@shows_streets = false}/> }
  if @shows_help { <Help on.close={@shows_help = false}/> }
}

view AddressLabel() {
  live street = game.current.address.street

  <div class="address">
    <h2>{game.current.address.title()}</h2>
    <button
      class="ghost icon small"
      aria-label="Copy a link to this yard"
      data-tip="Copy a link to this yard"
      on.click={travel.copy_link()}
    >
      <Icon name={icons.link}/>
    </button>
    <p>
      "Beware of {@street.dogs.with_noun("dog", "dogs")}, on {@street.shortest / foot} to {@street.longest / foot} ft of rope."
    </p>
    if saved.has_failed {
      <p class="danger">
        "Your moves aren't being saved, and will be lost when you leave this page."
      </p>
    }
  </div>
}
