// The top of the page, with the name of the cave.
import browser
import icons { Icon }
import widgets/toasts
import ../rules/charts { charted_count }
import ../state/game
import ./atlas { Atlas }
import ./help { Help }

pub view Masthead() {
  var shows_atlas = false
  var shows_help = false

  <header>
    <h1>"Three Winters " <span>"in the Cave"</span></h1>
    <hgroup>
      <small>
        if game.cave is :charted(number) { "Cave {number} of {charted_count}" } else { "Uncharted" }
      </small>
      <h2>{game.cave.name()}</h2>
      <p>{game.cave.remark()}</p>
    </hgroup>
    <nav>
      <button aria-label="Help" on.click={@shows_help = true}>
        <Icon name={icons.book_open}/><span>"Help"</span>
      </button>
      <button aria-label="Caves" on.click={@shows_atlas = true}>
        <Icon name={icons.map}/><span>"Caves"</span>
      </button>
      <button aria-label="Share" on.click={copy_link()}>
        <Icon name={icons.link}/><span>"Share"</span>
      </button>
    </nav>
    <p class="goal">"Drag the round tips until every row matches its totals."</p>
  </header>
  if @shows_help { <Help on.close={@shows_help = false}/> }
  if @shows_atlas { <Atlas on.close={@shows_atlas = false}/> }
}

action copy_link() {
  skip if running

  link = "{window.origin}{window.location.pathname}?cave={game.cave.id()}"
  if await Clipboard.write(link) {
    toasts.show("Copied a link to this cave.", kind: :success)
  } else {
    toasts.show(
      "This browser wouldn't copy the link, which is {link}",
      kind: :warning,
      duration: 0s,
    )
  }
}
