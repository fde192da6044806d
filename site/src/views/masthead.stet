// The top of the page, with the name of the cave.
import ../game
import ../rules/charts { charted_count }

pub view Masthead() {
  <header>
    <h1>"Three Winters " <span>"in the Cave"</span></h1>
    <hgroup>
      <small>
        if game.cave is :charted(number) { "Cave {number} of {charted_count}" } else { "Uncharted" }
      </small>
      <h2>{game.cave.name()}</h2>
      <p>{game.cave.remark()}</p>
    </hgroup>
  </header>
}
