// The player's notes, laid over the picture. With a pen chosen, each cell is a button.
import ../rules/notes { Entry, Note, is_given }
import ../rules/reckoning { is_flagged }
import ../rules/stroke { Point }
import ../rules/surveys { count_rows }
import ../state/drags
import ../state/game
import ../state/hints
import ../state/time
import ./ids { cell_id }
import ./marks { Flag, Mark }
import ./touch_pad { TouchPad }
import ./words { cell_name }

// The keyboard draws as if it were a pointer, with an id that no real one has.
const keyboard = -2

pub view Sheet() {
  live shafts = game.puzzle.surveys.shafts

  // Tab stops at just this cell, and the arrows lead to the others.
  var cursor = (0, Int(game.puzzle.surveys.shafts[0].top))

  fn step(across: Int, down: Int) {
    column = (@cursor.0 + across).clamp(0, @shafts.size - 1)
    row = (@cursor.1 + down).clamp(@shafts[column].top, @shafts[column].bottom() - 1)
    @cursor = (column, row)
    Window.focus(cell_id(column, row))
    drags.jump_pen(keyboard, column, row)
  }

  fn point(event: PointerEvent) -> Point {
    Point {
      across: event.x / event.width * F64(@shafts.size),
      down: event.y / event.height * F64(count_rows(@shafts)),
    }
  }

  <div
    class="sheet"
    class.has-pen={game.pen is not none}
    role="group"
    aria-label="Notes in winter {time.winter.number}"
    on.pointerdown={if event.button == 0 { drags.start_pen(event.id, point(event)) }}
    on.pointermove={drags.move_pen(event.id, point(event))}
    on.pointerup={drags.finish(event.id)}
    on.pointercancel={drags.cancel()}
    on.contextmenu.prevent={}
    on.keydown.left.prevent={step(-1, 0)}
    on.keydown.right.prevent={step(1, 0)}
    on.keydown.up.prevent={step(0, -1)}
    on.keydown.down.prevent={step(0, 1)}
  >
    <TouchPad/>
    for column, shaft in @shafts key column {
      for row in shaft.top..shaft.bottom() {
        <Spot
          column={column}
          row={row}
          has_cursor={@cursor == (column, row)}
          on.reach={@cursor = (column, row)}
        />
      }
    }
  </div>
}

view Spot(column: Int, row: Int, has_cursor: Bool, on.reach) {
  live entry = game.notes.entry(column, row, time.winter)
  live has_flag = @entry is :written(matter) | :carried(matter)
    and is_flagged(Note { column, row, winter: time.winter, matter }, game.sketch.drafts[column])

  live used = hints.used.filter(note => note.column == column and note.row == row)
  live settled = hints.settled.filter(note => note.column == column and note.row == row)
  live cited = @used + @settled
  live is_counted = hints.cited_total is some(reading)
    and reading.row == row
    and is_given(game.puzzle.surveys.shafts[column], row, reading.winter)

  fn lower_pen() { drags.start_pen(keyboard, Point.middle_of(column, row)) }

  if game.pen is none and @entry is :given | :blank and @cited.is_empty() and not @is_counted {
    return
  }

  <button
    id={cell_id(column, row)}
    class="plain spot"
    class.used={@is_counted or not @used.is_empty()}
    class.argued={not @settled.is_empty()}
    data-cell={cell_name(column, row)}
    aria-label="{cell_name(column, row)}, {describe(@entry)}{if @has_flag { ", against your sketch" } else { "" }}"
    aria-disabled={@entry == :given}
    disabled={game.pen is none}
    tabindex={if has_cursor { 0 } else { -1 }}
    style.--at={column}
    style.--row={row}
    on.focus={on.reach()}
    on.blur={if has_cursor { drags.finish(keyboard) }}
    on.keydown.space.prevent={if not event.repeat { lower_pen() }}
    on.keyup={
      if event.key == " " {
        event.prevent_default()
        drags.finish(keyboard)
      }
    }
    on.click={
      // Enter and a screen reader click without a pointer.
      if event.click_count == 0 {
        lower_pen()
        drags.finish(keyboard)
      }
    }
  >
    <Mark entry={@entry}/>
    if @has_flag { <Flag/> }
    if @entry == :blank
        and @cited.first_where(it => it.reaches(column, row, time.winter)) is some(note) {
      <Mark entry={:written(note.matter)} is_proposed={true}/>
    }
    <span class="from" aria-hidden="true">
      for note in @cited if note.winter != time.winter key note.winter {
        <b class="winter-{note.winter.name}">"{note.winter.number}"</b>
      }
    </span>
  </button>
}

table describe(entry: Entry) -> Text {
  :rock            => "rock"
  :given           => "given ice"
  :blank           => "blank"
  :written(matter) => "{matter.name}"
  :carried(matter) => "carried {matter.name}"
}
