// The dialog in which to choose a cave. A charted one is shown as the player has left it.
import icons { Icon }
import widgets/dialog { Dialog }
import ../game
import ../rules/cave { Cave, CaveNumber }
import ../rules/charts { charted_count }
import ../rules/generator { CaveSize }
import ../rules/ice { last_tick }
import ./picture { Picture }

pub view Atlas(on.close) {
  <Dialog class="atlas" aria-label="Choose a cave" on.close={on.close()}>
    <header>
      <hgroup>
        <h2>"Charted caves"</h2>
        <p>"{game.progress.count_charted_solved()} of {charted_count} solved"</p>
      </hgroup>
      <button class="ghost icon" aria-label="Close" on.click={on.close()}>
        <Icon name={icons.x}/>
      </button>
    </header>
    <ol>
      for number in 1..=charted_count { <Card number={number} on.choose={on.close()}/> }
    </ol>
    <h2>"Uncharted caves"</h2>
    <div class="row">
      for size in CaveSize.all {
        <button
          on.click={
            game.explore(size)
            on.close()
          }
        >
          <Icon name={icons.compass}/>"New {size.name} cave"
        </button>
      }
    </div>
  </Dialog>
}

view Card(number: CaveNumber, on.choose) {
  live cave = Cave.charted(number)
  live puzzle = @cave.puzzle()
  live sketch = game.progress.sketch(@cave, @puzzle.surveys)
  live is_lit = @sketch.solves(@puzzle)

  <li>
    <a href="?cave={number}" aria-current={if @cave == game.cave { "page" }} on.click={on.choose()}>
      <div class="thumbnail" style.--columns={@sketch.drafts.size}>
        <Picture
          sketch={@sketch}
          tick={if @is_lit { last_tick } else { 0 }}
          is_lit={@is_lit}
          id={number}
          is_thumbnail={true}
        />
      </div>
      <span>"{number}. {@cave.name()}"</span>
      if game.progress.has_solved(@cave) {
        <span class="tick" role="img" aria-label="solved">"✓"</span>
      }
    </a>
  </li>
}
