import site
import widgets/tooltips
import ./game
import ./views/board { Board }

const config = site.Config { base: "./" }

view Page() {
  <main class="dark" on.keydown.escape={game.cancel_drag()}>
    <title>"{game.cave.name()} · Three Winters in the Cave"</title>
    <div class="stage"><Board key={game.cave.id()}/></div>
    <tooltips.Tooltips/>
  </main>
}
