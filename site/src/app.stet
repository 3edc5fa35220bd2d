// The page's frame: a heading, the yard, and the panel beside it.
import ./board { Board }
import ./game

view Page() {
  <main>
    <header>
      <h1><img src="/icon.svg" alt=""/>"Dogs on Hidden Tethers"</h1>
    </header>
    <Board/>
    <aside>
      <h2>{game.current.address.title()}</h2>
    </aside>
  </main>
}
