// The cave, with its row numbers on one side and the surveys on the other.
import ../rules/surveys { count_rows }
import ../state/game
import ../state/hints
import ../state/time
import ./controls { ColumnControls }
import ./ids { row_id }
import ./picture { Picture }
import ./scrolling { StillBox }
import ./sheet { Sheet }
import ./totals { Totals }

pub view Board() {
  live shafts = game.puzzle.surveys.shafts
  live rows = count_rows(@shafts)
  live cited_row = hints.cited_total?.row

  var pointed_row: Int? = none

  <div
    class="board"
    class.crowded={@shafts.size > 5}
    class.solved={game.is_solved}
    style.--columns={@shafts.size}
    style.--rows={@rows}
    on.pointermove={@pointed_row = (event.y / event.height * F64(@rows)).floor().to_int()}
    on.pointerleave={@pointed_row = none}
  >
    <div class="row-lines" aria-hidden="true">
      for row in 0..@rows {
        <div id={row_id(row)} class.pointed={@pointed_row == row} class.hinted={@cited_row == row}>
          "{row + 1}"
        </div>
      }
    </div>
    <StillBox id="cave" class="cave">
      <Picture sketch={game.sketch} tick={time.tick} place={:board} is_lit={game.is_solved}/>
      if not game.is_solved { <Sheet/> }
      for at, draft in game.sketch.drafts key at { <ColumnControls at={at} draft={draft}/> }
    </StillBox>
    <Totals/>
  </div>
}
