// The page's frame: a heading, the yard, and the panel beside it.
import ./board { Board }
import ./game
import ./hand
import ./panel/log { Log }
import ./panel/tools { Tools }

view Page() {
  <main on.keydown.escape={hand.cancel()}>
    <header>
      <h1><img src="/icon.svg" alt=""/>"Dogs on Hidden Tethers"</h1>
    </header>
    <Board/>
    <aside>
      <h2>{game.current.address.title()}</h2>
      <Log/>
      if not game.current.has_set_off {
        <Tools/>
      } else if game.play_finale.running {
        <button on.click={game.skip_finale()}>"Skip to the end"</button>
      }
    </aside>
  </main>
}
