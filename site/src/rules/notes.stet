// What the player has written down about single cells, and what's given about them.
import ./ice { Column, Row, Shaft, Winter }
import ./surveys { suits }

pub type Matter = ice | air

// Says what one cell holds in one winter.
pub data Note { column: Int, row: Int, winter: Winter, matter: Matter }

// Whether the note is right, if this is its column.
pub fn Note.fits(self, column: Column) -> Bool {
  column.has_ice(@winter, @row) == (@matter == :ice)
}

pub fn Note.is_true_of(self, cavern: [Column]) -> Bool {
  0 <= @column < cavern.size and @fits(cavern[@column])
}

// Ice never melts, so an ice note is carried into later winters, and an air note into earlier ones.
pub fn Note.reaches(self, column: Int, row: Int, winter: Winter) -> Bool {
  @column == column and @row == row and match @matter {
    :ice => @winter.number <= winter.number
    :air => @winter.number >= winter.number
  }
}

pub fn Note.contradicts(self, other: Note) -> Bool {
  @matter != other.matter and @reaches(other.column, other.row, other.winter)
}

// Every spike has at least one cell, and a pillar fills its shaft.
pub fn is_given(shaft: Shaft, row: Int, winter: Winter) -> Bool {
  claim every column: Column {
    if result and suits(shaft, column) { column.has_ice(winter, row) }
  }

  is_pillar = shaft.known_pillar is some(joined) and joined.number <= winter.number
  shaft.has_row(row) and (row == shaft.top or row == shaft.bottom() - 1 or is_pillar)
}

// Neither rock nor a given cell takes a note.
pub fn has_place(shafts: [Shaft], note: Note) -> Bool {
  shaft = shafts.get(note.column) else return false
  shaft.has_row(note.row) and not is_given(shaft, note.row, note.winter)
}

pub type Notes { pub readonly shafts: List<Shaft>, pub readonly written: List<Note> }
  claim every note in @written { has_place(@shafts, note) }
  claim every at, note in @written { not @written[..at].has(note) }
  // No cell is noted as ice in one winter, and as air in that or a later one.
  claim every ice in @written {
    every air in @written {
      if ice.matter == :ice
          and air.matter == :air
          and ice.column == air.column
          and ice.row == air.row {
        air.winter.number < ice.winter.number
      }
    }
  }

pub fn Notes.blank(shafts: [Shaft]) -> Notes { Notes { shafts, written: [] } }

// Writes a note where there's a place for it, and rubs out just those that contradict it.
pub fn Notes.write(edit self, note: Note) {
  claim @shafts == old @shafts
  claim if has_place(@shafts, note) {
    every other: Note {
      @written.has(other)
        == (other == note or ((old @written).has(other) and not other.contradicts(note)))
    }
  } else {
    @written == old @written
  }

  if not has_place(@shafts, note) or @written.has(note) { return }
  @written.retain(other => not other.contradicts(note))
  @written.push(note)
}

pub fn Notes.rub_out(edit self, note: Note) {
  claim @shafts == old @shafts
  claim every other: Note {
    @written.has(other) == ((old @written).has(other) and other != note)
  }

  @written.retain(other => other != note)
}

// What the board shows in one cell, in one winter.
pub type Entry = rock | given | blank | written(Matter) | carried(Matter)

pub table Entry.matter(self) -> Matter? {
  :rock or :blank  => none
  :given           => :ice
  :written(matter) => matter
  :carried(matter) => matter
}

pub fn Notes.entry(self, column: Int, row: Int, winter: Winter) -> Entry {
  // Unless a false note has been written, all that's shown is true.
  claim every truth: Column {
    if suits(@shafts[column], truth)
        and (every note in @written { note.column != column or note.fits(truth) })
        and result.matter() is some(matter) {
      truth.has_ice(winter, row) == (matter == :ice)
    }
  }

  // A note shows in every winter that it reaches, except where the cell is given.
  claim every note in @written {
    if note.reaches(column, row, winter) { result.matter() == note.matter }
  }

  shaft = @shafts[column]
  if not shaft.has_row(row) { return :rock }
  if is_given(shaft, row, winter) { return :given }
  source = @written.first_where(note => note.reaches(column, row, winter)) else return :blank
  if @written.has(Note { ..source, winter }) {
    :written(source.matter)
  } else {
    :carried(source.matter)
  }
}
