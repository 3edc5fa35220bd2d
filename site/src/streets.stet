// The dialog in which to choose a street.
import icons { Icon }
import widgets/dialog
import ./picture/kennel { Portrait }
import ./rules/street { Street }
import ./rules/visit { Stamp }
import ./saved
import ./travel

pub view Streets(on.close) {
  <dialog.Dialog class="streets" aria-label="Your round" on.close={on.close()}>
    <header>
      <h2>"Your round"</h2>
      <button class="ghost icon" aria-label="Close" on.click={on.close()}>
        <Icon name={icons.x}/>
      </button>
    </header>
    <ul>
      for street in Street.all { <StreetRow street={street} on.leave={on.close()}/> }
    </ul>
  </dialog.Dialog>
}

view StreetRow(street: Street, on.leave) {
  live best = saved.book.best_on(street)

  <li>
    <div class="about">
      <h3>{street.title}</h3>
      <p class="muted">
        "{street.dogs.with_noun("dog", "dogs")} · "
        <span class.success={@best > 0}>"{@best} of {Stamp.all.size} stamps"</span>
      </p>
    </div>
    <div class="pack">
      for coat in 0..street.dogs { <Portrait coat={coat}/> }
    </div>
    if saved.book.unfinished_on(street) is some(address) {
      <button
        class="primary"
        aria-label="Resume {address.title()}"
        on.click={
          travel.go_to(address)
          on.leave()
        }
      >
        "Resume"
      </button>
    }
    <button
      aria-label="New yard on {street.title}"
      on.click={
        travel.go_to_new_yard(street)
        on.leave()
      }
    >
      "New yard"
    </button>
  </li>
}
