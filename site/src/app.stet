import site
import ./game
import ./views/board { Board }

const config = site.Config { base: "./" }

view Page() {
  <main class="dark">
    <title>"{game.cave.name()} · Three Winters in the Cave"</title>
    <div class="stage"><Board key={game.cave.id()}/></div>
  </main>
}
