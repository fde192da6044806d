// How the notes stand against the sketch, and against the totals.
import ./draft { Draft }
import ./ice { Column, Winter }
import ./notes { Entry, Note, Notes }

pub fn is_flagged(note: Note, draft: Draft) -> Bool {
  // A note is flagged just when the sketch contradicts it at every remaining rate.
  claim result == every column: Column {
    if draft.allows(column) {
      column.has_ice(note.winter, note.row) == (note.matter == :air)
    }
  }

  not draft.choices().any(column => note.fits(column))
}

// One row of the board, from left to right.
pub fn row_entries(notes: Notes, row: Int, winter: Winter) -> List<Entry> {
  List.filled_by(notes.shafts.size, column => notes.entry(column, row, winter))
}

// How a row's notes and givens stand against its total, in cells.
pub type Reckoning = to_find(Int) | too_much_ice(Int) | too_little_room(Int)

pub fn reckon(entries: [Entry], total: Int) -> Reckoning {
  spec noted = entries.count(it => it.matter() == :ice)
  spec blank = entries.count(it => it == :blank)
  claim match result {
    :to_find(cells) => 0 <= cells <= blank and noted + cells == total
    :too_much_ice(cells) => cells > 0 and noted == total + cells
    :too_little_room(cells) => cells > 0 and noted + blank + cells == total
  }

  missing = total - entries.count(it => it.matter() == :ice)
  room = entries.count(it => it == :blank)
  if missing < 0 { return :too_much_ice(-missing) }
  if missing > room { :too_little_room(missing - room) } else { :to_find(missing) }
}
