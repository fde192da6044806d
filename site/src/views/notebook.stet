// The panel beside the cave, which says what to do next and how far the player has got.
import icons { Icon }
import ../rules/ice { Winter }
import ../rules/report { Report }
import ../rules/sketch { judge_row }
import ../rules/surveys { count_rows }
import ../state/game
import ../state/hints
import ../state/links
import ../state/time
import ./cover
import ./field_report { FieldReport }
import ./legend { Legend }
import ./pens { Pens }
import ./tools { Tools }
import ./walkthrough { Walkthrough }

pub view Notebook() {
  live rows = count_rows(game.puzzle.surveys.shafts)
  live matched = Winter.all.map(winter => count_matched(winter))

  <aside>
    <Pens/>
    <Tools/>
    <section
      id="coach"
      class="coach"
      class.solved={game.is_solved}
      class.hint={hints.open is not none}
      role="status"
    >
      if game.is_solved {
        <div class="outcome">
          <h3>"Solved"</h3>
          <button
            class="primary"
            on.click={
              cover.put_over(event)
              links.visit_next()
            }
          >
            "Next cave"<Icon name={icons.arrow_right}/>
          </button>
        </div>
        <FieldReport report={Report.of(game.puzzle)}/>
        <p>"Your cavern fits all three surveys. Slide through time to watch it grow."</p>
      } else if hints.open is some(hint) {
        <Walkthrough hint={hint}/>
      } else if game.pen is some(matter) {
        <p>
          "Press or drag over the cells that must be {matter.name}. Press a note again to rub it out."
        </p>
      } else {
        <p>{advice(time.winter, @matched.map(count => count == @rows))}</p>
      }
    </section>
    <dl class="matched" aria-label="Rows that match">
      for winter in Winter.all {
        count = @matched[Int(winter)]
        <div class="winter-{winter.name}" style.--share={F64(count) / F64(@rows)}>
          <dt>"Winter {winter.number}"</dt>
          <dd>"{count} of {@rows} rows"</dd>
        </div>
      }
    </dl>
    <Legend/>
  </aside>
}

fn count_matched(winter: Winter) -> Int {
  options = game.sketch.options()
  game.puzzle.surveys.readings.count(
    it => it.winter == winter and judge_row(options, it) == :matched
  )
}

// `fitting` says, for each winter, whether all its rows match.
fn advice(showing: Winter, fitting: [Bool]) -> Text {
  unfit = Winter.all.first_where(winter => not fitting[Int(winter)])
    else return "Every total matches. Now check that each known pillar joins in its own winter."
  if fitting[Int(showing)] {
    "Winter {showing.number} fits, though other sketches might too. Try it against winter {unfit.number}."
  } else if showing == :first {
    "Drag the round tips up and down, until each row holds as many cells of ice as the first survey counted."
  } else {
    "Drag a tip to set how fast its spike grows, or cross out the rates that it can't have."
  }
}
