// Caverns, notes and work that many tests share.
import ./cave { Cave }
import ./charts { column }
import ./ice { Column, Winter }
import ./notes { Matter, Note, Notes }
import ./sketch { Sketch }
import ./work { Work }

// The first column is still open in the third winter, and the second joins in the second.
//
//     row   winter 1   winter 2   winter 3
//      0      v #        v #        v #
//      1      v #        v #        v #
//      2      . v        v v        v v
//      3      . .        . v        v v
//      4      . .        . ^        . ^
//      5      . ^        . ^        ^ ^
//      6      . ^        . ^        ^ ^
//      7      . #        ^ #        ^ #
//      8      . #        ^ #        ^ #
//      9      ^ #        ^ #        ^ #
pub fn two_columns() -> List<Column> {
  [column(0, 10, (2, 1), (1, 2)), column(2, 5, (1, 2), (2, 1), known_pillar: :second)]
}

// A note as a player would name it, such as `ice_in("B4", 2)` for column B, row 4 and winter 2.
pub fn ice_in(cell: Str, winter: Int) -> Note { note_in(cell, winter, :ice) }

pub fn air_in(cell: Str, winter: Int) -> Note { note_in(cell, winter, :air) }

fn note_in(cell: Str, winter: Int, matter: Matter) -> Note {
  row = cell[1..].to_int() else panic("the cell has no row")
  Note { column: cell[0] - 'A', row: row - 1, winter: Winter.all[winter - 1], matter }
}

pub fn work_of(sketch: Sketch, written: [Note] = []) -> Work {
  var notes = Notes.blank(sketch.drafts.map(draft => draft.shaft))
  for note in written { notes.write(note) }
  Work { sketch, notes }
}

pub fn solved_work(cave: Cave, written: [Note] = []) -> Work {
  work_of(Sketch.of(cave.puzzle().answer), written: written)
}
