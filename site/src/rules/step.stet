// One step of a hint's argument, and what it means for it to follow from what it cites.
import ./correction { Correction }
import ./deduction { all_columns }
import ./ice { Column, Shaft, Winter }
import ./notes { Matter, Note, is_given }
import ./surveys { Reading, Surveys }

// A step reads one total, or else one column's rules of growth, and perhaps its tag or lack of one.
pub type Clue = total(Reading) | column(at: Int, uses_tag: Bool)

// The last step draws the conclusion, and each of the others settles some cells.
pub type Outcome = cells(List<Note>) | conclusion(Correction)

// `uses` has each note as it was written, so one that's carried names the winter that it's from.
pub data Step { clue: Clue, uses: List<Note>, outcome: Outcome }

pub fn Step.settles(self) -> List<Note> {
  if @outcome is :cells(notes) { notes } else { [] }
}

// A column with no tag was still open in winter 2.
pub fn keeps_tag(tag: Winter?, column: Column) -> Bool {
  if tag is none { not column.is_pillar(:second) } else { column.joins_in() == tag }
}

// A total comes with the givens in its row.
pub spec fn Clue.is_true_of(self, cavern: [Column]) -> Bool {
  match self {
    :total(Reading { winter, row, total }) => cavern.count(column => column.has_ice(winter, row))
        == total
      and every column in cavern {
        if is_given(column.shaft, row, winter) { column.has_ice(winter, row) }
      }
    :column(at, uses_tag) => 0 <= at < cavern.size
      and (not uses_tag or keeps_tag(cavern[at].shaft.known_pillar, cavern[at]))
  }
}

pub spec fn Outcome.is_true_of(self, cavern: [Column]) -> Bool {
  match self {
    :cells(notes) => every note in notes { note.is_true_of(cavern) }
    :conclusion(said) =>
      0 <= said.column < cavern.size and said.finding.allows(cavern[said.column].spike(said.side))
  }
}

// Whether the outcome is so in every cavern of this shape that agrees with what the step cites,
// whatever it does about all the other clues.
pub spec fn Step.follows(self, shafts: [Shaft]) -> Bool {
  every cavern: List<Column> {
    if @is_heeded_by(shafts, cavern) { @outcome.is_true_of(cavern) }
  }
}

pub spec fn Step.is_heeded_by(self, shafts: [Shaft], cavern: [Column]) -> Bool {
  cavern.size == shafts.size
    and (every at, column in cavern { column.shaft == shafts[at] })
    and @clue.is_true_of(cavern)
    and every note in @uses { note.is_true_of(cavern) }
}

// Whether the clue is one of this cave's, and the step uses only notes in that row or column.
pub fn Step.keeps_to_one_clue(self, surveys: Surveys) -> Bool {
  match @clue {
    :total(reading) => surveys.readings.has(reading)
      and @uses.all(note => note.reaches(note.column, reading.row, reading.winter))
    :column(at, _) => 0 <= at < surveys.shafts.size and @uses.all(note => note.column == at)
  }
}

pub fn Step.is_sound(self, shafts: [Shaft]) -> Bool {
  claim if result { @follows(shafts) }

  match @clue {
    :total(reading) => @follows_by_counting(shafts, reading)
    :column(at, uses_tag) => 0 <= at < shafts.size and @follows_by_growth(shafts, at, uses_tag)
  }
}

// Whether a cell of the row is known to hold this, if rock is counted as air.
fn is_known(shafts: [Shaft], uses: [Note], reading: Reading, at: Int, matter: Matter) -> Bool {
  is_plain = match matter {
    :ice => is_given(shafts[at], reading.row, reading.winter)
    :air => not shafts[at].has_row(reading.row)
  }

  is_plain or uses.any(it => it.matter == matter and it.reaches(at, reading.row, reading.winter))
}

// Either the known ice is the whole total and the rest is air, or the other way round.
fn Step.follows_by_counting(self, shafts: [Shaft], reading: Reading) -> Bool {
  proved require @clue == :total(reading)
  claim if result { @follows(shafts) }

  :cells(settled) = @outcome else return false
  sure = List.filled_by(shafts.size, at => is_known(shafts, @uses, reading, at, :ice))
  possible = List.filled_by(shafts.size, at => not is_known(shafts, @uses, reading, at, :air))
  settled.all(
    note => 0 <= note.column < shafts.size
      and note.row == reading.row
      and note.winter == reading.winter
      and match note.matter {
        :air => not sure[note.column] and sure.count(it => it) == reading.total
        :ice => possible[note.column] and possible.count(it => it) == reading.total
      }
  )
}

// Every pair of spikes that has room in the shaft, whatever its tag says.
pub fn all_pairs(shaft: Shaft) -> List<Column> {
  claim every column: Column {
    if column.shaft == shaft {
      any pair in result {
        pair.hanging == column.hanging and pair.rising == column.rising
      }
    }
  }

  claim every pair in result {
    pair.shaft.top == shaft.top and pair.shaft.height == shaft.height
  }

  untagged = Shaft { ..shaft, known_pillar: none }
  pairs = all_columns(untagged)
  prove every column: Column {
    if column.shaft == shaft { pairs.has(Column { ..column, shaft: untagged }) }
  }

  pairs
}

// Whether the outcome is about just this column, and is so of it.
pub fn Outcome.fits(self, at: Int, column: Column) -> Bool {
  match self {
    :cells(notes) => notes.all(note => note.column == at and note.fits(column))
    :conclusion(said) => said.column == at and said.finding.allows(column.spike(said.side))
  }
}

fn Step.follows_by_growth(self, shafts: [Shaft], at: Int, uses_tag: Bool) -> Bool {
  proved require @clue == :column(at, uses_tag) and 0 <= at < shafts.size
  claim if result { @follows(shafts) }

  all_pairs(shafts[at]).all(
    column => @outcome.fits(at, column)
      or (uses_tag and not keeps_tag(shafts[at].known_pillar, column))
      or @uses.any(note => note.column == at and not note.fits(column))
  )
}
