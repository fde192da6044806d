// The three surveys' totals, beside the rows that they count.
import ../game
import ../rules/ice { Winter }
import ../rules/sketch { Verdict, judge_row }

pub view Totals() {
  live options = game.sketch.options()

  for winter in Winter.all {
    <section class="survey winter-{winter.name}" class.current={winter.tick == game.tick}>
      <button
        class="plain"
        aria-label="Winter {winter.number}"
        aria-pressed={winter.tick == game.tick}
        on.click={game.show_time(winter.tick)}
      >
        <small>"Winter"</small>
        "{winter.number}"
      </button>
      <ol aria-label="Row totals in winter {winter.number}">
        for reading in game.puzzle.surveys.readings if reading.winter == winter key reading.row {
          <Total total={reading.total} verdict={judge_row(@options, reading)}/>
        }
      </ol>
    </section>
  }
}

view Total(total: Int, verdict: Verdict) {
  (kind, mark, meaning) = describe(verdict)

  <li data-verdict={kind}>
    <b>"{total}"</b>
    <span class="mark" role="img" aria-label={meaning}>{mark}</span>
  </li>
}

table describe(verdict: Verdict) -> (Text, Text, Text) {
  :matched      => ("matched", "✓", "matched")
  :open         => ("open", "?", "depends on the rates")
  :short(cells) => ("short", "−{cells}", "you have {cells} too few")
  :over(cells)  => ("over", "+{cells}", "you have {cells} too many")
}
