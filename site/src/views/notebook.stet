// The panel beside the cave, which says what to do next and how far the player has got.
import icons { Icon }
import page
import ../rules/ice { Winter }
import ../rules/report { Report }
import ../rules/sketch { judge_row }
import ../rules/surveys { count_rows }
import ../state/game
import ../state/hints
import ../state/links
import ../state/time
import ./cover
import ./field_report { FieldReport }
import ./ids { cell_id, row_id }
import ./legend { Legend }
import ./pens { Pens }
import ./tools { Tools }
import ./walkthrough { Walkthrough }

// This is the style sheets' test for a phone.
const phone = "(width < 900px), (height < 500px)"

// How many pixels an open hint takes above a phone's dock, with a gap on each side.
pub var hint_room = 0.0

pub view Notebook() {
  live rows = count_rows(game.puzzle.surveys.shafts)
  live matched = Winter.all.map(winter => count_matched(winter))

  task reveal_hint {
    run while hints.open is not none
    restart on hints.open, hints.steps_walked

    loop {
      await reveal_step()

      // The words wrap anew if the phone is turned. Its height also changes as the player scrolls.
      (width, _) = Window.size()
      while Window.size().0 == width { await Window.wait_for(["resize"]) }
    }
  }

  // On a phone, the Solved box is below the cave. If there's no room for both, the cave stays in
  // view.
  task reveal_win {
    restart on game.cave

    loop {
      await until not game.is_solved
      await until game.is_solved

      // A tap's click comes after its move, and would land on whatever had scrolled under the
      // finger.
      await sleep(300ms)
      if not game.is_solved { continue }
      Window.scroll_into_view("coach")
      Window.scroll_into_view("cave")
    }
  }

  <aside>
    <Pens/>
    <Tools/>
    <section
      id="coach"
      class="coach"
      class.solved={game.is_solved}
      class.hint={hints.open is not none}
      role="status"
    >
      if game.is_solved {
        <div class="outcome">
          <h3>"Solved"</h3>
          <button
            class="primary"
            on.click={
              cover.put_over(event)
              links.visit_next()
            }
          >
            "Next cave"<Icon name={icons.arrow_right}/>
          </button>
        </div>
        <FieldReport report={Report.of(game.puzzle)}/>
        <p>"Your cavern fits all three surveys. Slide through time to watch it grow."</p>
      } else if hints.open is some(hint) {
        <Walkthrough hint={hint}/>
      } else if game.pen is some(matter) {
        <p>
          "Press or drag over the cells that must be {matter.name}. Press a note again to rub it out."
        </p>
      } else {
        <p>{advice(time.winter, @matched.map(count => count == @rows))}</p>
      }
    </section>
    <dl class="matched" aria-label="Rows that match">
      for winter in Winter.all {
        count = @matched[Int(winter)]
        <div class="winter-{winter.name}" style.--share={F64(count) / F64(@rows)}>
          <dt>"Winter {winter.number}"</dt>
          <dd>"{count} of {@rows} rows"</dd>
        </div>
      }
    </dl>
    <Legend/>
  </aside>
}

// On a phone, the hint's words lie over the cave, and might hide the cells that they cite.
fn reveal_step() {
  await next_draw()
  words = if Window.matches_media(phone) { page.rect("#coach") } else { none }
  @hint_room = if words is some(box) { box.height + 8.0 } else { 0.0 }

  await next_draw()
  for note in hints.used + hints.settled { Window.scroll_into_view(cell_id(note.column, note.row)) }

  if hints.cited_total is some(reading) { Window.scroll_into_view(row_id(reading.row)) }
  Window.scroll_into_view("coach")
}

fn count_matched(winter: Winter) -> Int {
  options = game.sketch.options()
  game.puzzle.surveys.readings.count(
    it => it.winter == winter and judge_row(options, it) == :matched
  )
}

// `fitting` says, for each winter, whether all its rows match.
fn advice(showing: Winter, fitting: [Bool]) -> Text {
  unfit = Winter.all.first_where(winter => not fitting[Int(winter)])
    else return "Every total matches. Now check that each known pillar joins in its own winter."
  if fitting[Int(showing)] {
    "Winter {showing.number} fits, though other sketches might too. Try it against winter {unfit.number}."
  } else if showing == :first {
    "Drag the round tips up and down, until each row holds as many cells of ice as the first survey counted."
  } else {
    "Drag a tip to set how fast its spike grows, or cross out the rates that it can't have."
  }
}
