// Finds a short argument for a correction. It only proposes one, and hint.stet checks it.
import ./correction { Correction }
import ./reasoning { reason_out }
import ./ice { Column, Winter }
import ./notes { Matter, Note, Notes }
import ./reckoning { reckon, row_entries }
import ./step { Step, all_pairs, keeps_tag }
import ./surveys { Reading, Surveys }

// The notes have to be true. The sketch isn't passed, since its tips and rates may be guesses.
pub fn argue(surveys: Surveys, board: Notes, correction: Correction) -> List<Step> {
  pairs = surveys.shafts.map(
    shaft => all_pairs(shaft).filter(column => keeps_tag(shaft.known_pillar, column))
  )
  search = Search { readings: surveys.readings, pairs, board }
  last = Step { clue: :column(correction.column, true), uses: [], outcome: :conclusion(correction) }
  search.cite_all(search.trim(search.explore(last)))
}

// `pairs` has, for each column, every pair of spikes that keeps to its tag.
data Search { readings: List<Reading>, pairs: List<List<Column>>, board: Notes }

// A step that could be taken, and the positions of all the earlier ones that it rests on.
data Lead { step: Step, needs: Set<Int> }

// Takes whichever steps rest on the fewest others, until the last one follows, and returns those
// that it rests on. Each cites the notes that were known soonest, as they're the cheapest.
fn Search.explore(self, last: Step) -> List<Step> {
  var known = copy @board, taken = List<Lead>(), waiting = List<Lead>(), offered = Set<Note>()
  var fresh = @column_steps(known, List.filled_by(@pairs.size, at => at), edit offered)
  while not @gives(known, last) {
    for step in fresh + @readings.filter_map(reading => row_step(known, reading)) {
      if not waiting.any(
        lead => lead.step.clue == step.clue and lead.step.outcome == step.outcome
      ) {
        waiting.push(Lead { needs: needs(taken, step), step })
      }
    }

    fewest =
      waiting.map(lead => lead.needs.size).min() else panic("the clues don't give the correction")
    var changed = Set<Int>()
    for lead in waiting {
      if lead.needs.size > fewest { continue }
      news = lead.step.settles().filter(note => is_blank(known, note))
      if news.is_empty() { continue }
      taken.push(Lead { ..lead, step: Step { ..lead.step, outcome: :cells(news) } })
      for note in news {
        known.write(note)
        changed.add(note.column)
      }
    }

    waiting.retain(lead => lead.needs.size > fewest)
    fresh = @column_steps(known, changed.keys(), edit offered)
  }

  needed = needs(taken, Step { ..last, uses: rule_out(@rivals(last), column_notes(known, last)) })
  needed.keys().sorted().map(at => taken[at].step) + [last]
}

fn needs(taken: [Lead], step: Step) -> Set<Int> {
  var needed = Set<Int>()
  for at, lead in taken {
    if not lead.step.settles().any(note => step.uses.has(note)) { continue }
    needed.add(at)
    for earlier in lead.needs { needed.add(earlier) }
  }

  needed
}

fn is_blank(known: Notes, note: Note) -> Bool {
  known.entry(note.column, note.row, note.winter) == :blank
}

// A total settles its blank cells if it has no ice left to find, or needs all of them.
fn row_step(known: Notes, reading: Reading) -> Step? {
  Reading { winter, row, total } = reading
  entries = row_entries(known, row, winter)
  room = entries.count(it => it == :blank)
  :to_find(missing) = reckon(entries, total) else return none
  if room == 0 or (missing != 0 and missing != room) { return none }

  matter = if missing == 0 { Matter.air } else { Matter.ice }
  var uses = List<Note>(), settles = List<Note>()
  for column, entry in entries {
    match entry {
      :blank => settles.push(Note { column, row, winter, matter })
      :written(other) if other != matter => uses.push(Note { column, row, winter, matter: other })
      :carried(other) if other != matter => uses.push(
        known.written.first_where(it => it.reaches(column, row, winter))
          else panic("it has no source")
      )
      else => {}
    }
  }

  Step { clue: :total(reading), uses, outcome: :cells(settles) }
}

// The steps that settle these columns' blank cells, apart from cells that were offered before.
// Cells that are alike, and follow from the same notes, share a step.
fn Search.column_steps(self, known: Notes, columns: [Int], edit offered: Set<Note>) -> List<Step> {
  var groups = Map<(Int, Winter, Matter, List<Note>), List<Note>>()
  for column in columns {
    for note in @sure_cells(known, column) {
      if offered.has(note) { continue }
      offered.add(note)
      step = settling(note)
      uses = rule_out(@rivals(step), column_notes(known, step))
      groups.get_or_insert((column, note.winter, note.matter, uses), []).push(note)
    }
  }

  groups.map(((column, _, _, uses), notes) => Step {
    clue: :column(column, true),
    uses,
    outcome: :cells(notes),
  })
}

// The blank cells that are the same in every pair that agrees with the notes.
fn Search.sure_cells(self, known: Notes, column: Int) -> List<Note> {
  notes = known.written.filter(note => note.column == column)
  left = @pairs[column].filter(pair => notes.all(note => note.fits(pair)))
  var sure = List<Note>()
  for winter in Winter.all {
    for row in known.shafts[column].top..known.shafts[column].bottom() {
      for matter in Matter.all {
        note = Note { column, row, winter, matter }
        if left.all(pair => note.fits(pair)) and is_blank(known, note) { sure.push(note) }
      }
    }
  }

  sure
}

// A column's step that's yet to be given its notes.
fn settling(note: Note) -> Step {
  Step { clue: :column(note.column, true), uses: [], outcome: :cells([note]) }
}

fn column_of(step: Step) -> Int {
  :column(at, _) = step.clue else panic("the step reads a total")
  at
}

fn column_notes(known: Notes, step: Step) -> List<Note> {
  known.written.filter(note => note.column == column_of(step))
}

// The pairs that a column's step has to rule out.
fn Search.rivals(self, step: Step) -> List<Column> {
  at = column_of(step)
  @pairs[at].filter(pair => not step.outcome.fits(at, pair))
}

fn Search.gives(self, known: Notes, step: Step) -> Bool {
  (at, notes) = (column_of(step), column_notes(known, step))
  @pairs[at].all(pair => step.outcome.fits(at, pair) or notes.any(it => not it.fits(pair)))
}

// Picks notes that rule out all the rivals, with none to spare, from as early in the list as it
// can.
fn rule_out(take rivals: List<Column>, notes: [Note]) -> List<Note> {
  var picked = List<Note>()
  while not rivals.is_empty() {
    latest = rivals
        .map(rival => notes.find_where(note => not note.fits(rival)) else panic("a rival fits"))
        .max()
      else break
    picked.push(notes[latest])
    rivals.retain(rival => notes[latest].fits(rival))
  }

  picked
}

// Drops each step that the others can do without.
fn Search.trim(self, take steps: List<Step>) -> List<Step> {
  for at in reverse 0..steps.size - 1 {
    dropped = steps.remove(at)
    if @replay(steps) is none { steps.insert(at, dropped) }
  }

  steps
}

// Takes as much of each step as follows, and returns what's known before each. It's none if the
// last step doesn't follow.
fn Search.replay(self, steps: [Step]) -> List<Notes>? {
  var known = copy @board, stages = List<Notes>()
  for step in steps {
    stages.push(known)
    if step.outcome is :conclusion(_) and not @gives(known, step) { return none }
    news = match step.clue {
      :total(reading) => row_step(known, reading)?.settles() else []
      :column(_, _) =>
        step.settles().filter(note => is_blank(known, note) and @gives(known, settling(note)))
    }

    for note in news { known.write(note) }
  }

  stages
}

// Works back from the conclusion, so that each step settles just what the later ones use.
fn Search.cite_all(self, take steps: List<Step>) -> List<Step> {
  stages = @replay(steps) else panic("the argument doesn't reach its conclusion")
  var wanted = Set<Note>()
  for at in reverse 0..steps.size {
    edit step = steps[at]
    known = stages[at]
    if stages.get(at + 1) is some(after) {
      step.outcome = :cells(after.written[known.written.size..].filter(note => wanted.has(note)))
    }

    match copy step.clue {
      :total(reading) => step.uses = row_step(known, reading)?.uses else panic("it settles nothing")
      :column(column, _) => {
        // The notes that rule out most come first, so that few are cited.
        rivals = @rivals(step)
        notes = column_notes(known, step).sorted_by(note => rivals.count(it => note.fits(it)))
        step.uses = rule_out(rivals, notes).sorted_by(note => (note.winter.number, note.row))
        uses_tag = reason_out(known.shafts[column], step.uses, step.outcome).uses_tag()
        step.clue = :column(column, uses_tag)
      }
    }

    for note in step.uses { wanted.add(note) }
  }

  steps
}
