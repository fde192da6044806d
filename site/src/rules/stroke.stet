// Turns a pen's path over the cave into notes.
import ./ice { Winter }
import ./notes { Matter, Note, Notes, has_place }

// The distance from the cave's top left corner, in cells. It may be outside the cave.
pub data Point { across: F64, down: F64 }

pub fn Point.middle_of(column: Int, row: Int) -> Point {
  Point { across: F64(column) + 0.5, down: F64(row) + 0.5 }
}

fn Point.note(self, winter: Winter, matter: Matter) -> Note? {
  Note { column: try @across.floor().to_int(), row: try @down.floor().to_int(), winter, matter }
}

// `notes` are as they'd be if the pen were lifted at `point`.
pub type Stroke {
  pub readonly notes: Notes,
  winter: Winter,
  pen: Matter,
  rubs_out: Bool,
  point: Point,
}

// The first cell decides what the stroke does, so there's none unless that cell takes a note.
pub fn Stroke.begin(notes: Notes, winter: Winter, pen: Matter, point: Point) -> Stroke? {
  first = try point.note(winter, pen)
  if not has_place(notes.shafts, first) { return none }
  var stroke = Stroke { notes, winter, pen, rubs_out: notes.written.has(first), point }
  stroke.touch(point)
  stroke
}

const touches_per_cell = 16.0

// A quick pointer is reported several cells apart, so this follows the line between the reports.
pub fn Stroke.extend(edit self, to: Point) {
  from = replace(edit @point, to)
  (across, down) = (to.across - from.across, to.down - from.down)
  count = ((across.abs() + down.abs()) * touches_per_cell).ceil().to_int() else return
  for done in 1..=count {
    share = F64(done) / F64(count)
    @touch(Point { across: from.across + share * across, down: from.down + share * down })
  }
}

// The keyboard's cursor goes straight to a cell, and crosses none on the way.
pub fn Stroke.jump(edit self, column: Int, row: Int) {
  claim every note: Note {
    if note.column != column or note.row != row {
      @notes.written.has(note) == (old @notes).written.has(note)
    }
  }

  claim if has_place(@notes.shafts, Note { column, row, winter: @winter, matter: @pen }) {
    @notes.written.has(Note { column, row, winter: @winter, matter: @pen }) == not old @rubs_out
  }

  @point = Point.middle_of(column, row)
  @apply(Note { column, row, winter: @winter, matter: @pen })
}

fn Stroke.touch(edit self, point: Point) { @apply(point.note(@winter, @pen) else return) }

fn Stroke.apply(edit self, note: Note) {
  if @rubs_out { @notes.rub_out(note) } else { @notes.write(note) }
}
