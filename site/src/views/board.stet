// The cave, with its row numbers on one side and the surveys on the other.
import ../game
import ../rules/surveys { count_rows }
import ./picture { Picture }
import ./totals { Totals }

pub view Board() {
  live shafts = game.puzzle.surveys.shafts
  live rows = count_rows(@shafts)

  <div class="board" style.--columns={@shafts.size} style.--rows={@rows}>
    <div class="row-lines" aria-hidden="true">
      for row in 0..@rows { <div>"{row + 1}"</div> }
    </div>
    <div class="cave"><Picture sketch={game.sketch} tick={game.tick}/></div>
    <Totals/>
  </div>
}
