// The three surveys' totals, beside the rows that they count. They're marked against the sketch,
// or against the notes if a pen is chosen.
import ../rules/ice { Winter }
import ../rules/reckoning { Reckoning, reckon, row_entries }
import ../rules/sketch { Verdict, judge_row }
import ../state/game
import ../state/time

pub view Totals() {
  live options = game.sketch.options()

  for winter in Winter.all {
    <section class="survey winter-{winter.name}" class.current={winter.tick == time.tick}>
      <button
        class="plain"
        aria-label="Winter {winter.number}"
        aria-pressed={winter.tick == time.tick}
        on.click={time.show(winter.tick)}
      >
        <small>"Winter"</small>
        "{winter.number}"
      </button>
      <ol aria-label="Row totals in winter {winter.number}">
        for reading in game.puzzle.surveys.readings if reading.winter == winter key reading.row {
          (kind, mark, meaning) = if game.pen is none or game.is_solved {
            describe(judge_row(@options, reading))
          } else {
            describe_notes(reckon(row_entries(game.notes, reading.row, winter), reading.total))
          }
          <li data-verdict={kind}>
            <b>"{reading.total}"</b>
            <span class="mark" role="img" aria-label={meaning}>{mark}</span>
          </li>
        }
      </ol>
    </section>
  }
}

table describe(verdict: Verdict) -> (Text, Text, Text) {
  :matched      => ("matched", "✓", "matched")
  :open         => ("open", "?", "depends on the rates")
  :short(cells) => ("short", "−{cells}", "you have {cells} too few")
  :over(cells)  => ("over", "+{cells}", "you have {cells} too many")
}

table describe_notes(reckoning: Reckoning) -> (Text, Text, Text) {
  :to_find(0)             => ("matched", "✓", "nothing left to find")
  :to_find(cells)         => ("to-find", "{cells}", "{cells} still to find")
  :too_much_ice(cells)    => ("over", "+{cells}!", "too much ice, by {cells}")
  :too_little_room(cells) => ("cramped", "−{cells}!", "too little room, by {cells}")
}
