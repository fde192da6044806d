import site
import widgets/toasts
import widgets/tooltips
import ./commands
import ./state/game
import ./views/board { Board }
import ./views/cover { Cover }
import ./views/masthead { Masthead }
import ./views/notebook { Notebook }
import ./views/timeline { Timeline }

const config = site.Config { base: "./" }

view Page() {
  task show_roof {
    restart on game.cave

    Window.scroll("stage", 0, 0)
  }

  <main class="dark" style.--hint-room="{notebook.hint_room}px" on.keydown={commands.press(event)}>
    <title>"{game.cave.name()} · Three Winters in the Cave"</title>
    <Masthead/>
    <div id="stage" class="stage">
      <div class="frame"><Board key={game.cave.id()}/></div>
      <Timeline/>
    </div>
    <Notebook/>
    <Cover/>
    <toasts.ToastList/>
    <tooltips.Tooltips/>
  </main>
}
