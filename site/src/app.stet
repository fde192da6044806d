import site
import widgets/toasts
import widgets/tooltips
import ./commands
import ./state/game
import ./views/board { Board }
import ./views/cover { Cover }
import ./views/masthead { Masthead }
import ./views/notebook { Notebook }
import ./views/scrolling
import ./views/timeline { Timeline }

const config = site.Config { base: "./" }

view Page() {
  <main class="dark" style.--hint-room="{scrolling.hint_room}px" on.keydown={commands.press(event)}>
    <title>"{game.cave.name()} · Three Winters in the Cave"</title>
    <Masthead/>
    <div id="stage" class="stage">
      <div class="frame"><Board key={game.cave.id()}/></div>
      <Timeline/>
    </div>
    <Notebook/>
    <Cover/>
    <toasts.ToastList/>
    <tooltips.Tooltips/>
  </main>
}
