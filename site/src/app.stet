// The page's frame: a heading, the yard, and the panel beside it.
import ./board { Board }
import ./game
import ./hand
import ./panel/log { Log }
import ./panel/tools { Tools }

view Page() {
  <main on.keydown.escape={hand.cancel()}>
    <header>
      <h1><img src="/icon.svg" alt=""/>"Dogs on Hidden Tethers"</h1>
    </header>
    <Board/>
    <aside>
      <h2>{game.current.address.title()}</h2>
      <Log/>
      <Tools/>
    </aside>
  </main>
}
