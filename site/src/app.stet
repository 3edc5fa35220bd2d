// The page's frame: a heading, the yard, and the panel beside it.
import ./board { Board }
import ./game
import ./hand
import ./panel/log { Log }
import ./panel/report { Report }
import ./panel/tools { Tools }

view Page() {
  <main on.keydown.escape={hand.cancel()}>
    <header>
      <h1><img src="/icon.svg" alt=""/>"Dogs on Hidden Tethers"</h1>
    </header>
    <Board/>
    <aside>
      <h2>{game.current.address.title()}</h2>
      if not game.current.has_set_off {
        <Log/>
        <Tools/>
      } else if game.play_finale.running {
        <p>"Off you go. Mind your ankles…"</p>
        <button autofocus on.click={game.skip_finale()}>"Skip to the end"</button>
      } else {
        <Report/>
      }
    </aside>
  </main>
}
