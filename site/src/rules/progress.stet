// What's kept in the browser between visits.
import json { Json }
import ./cave { Cave, CaveNumber }
import ./charts { charted_count }
import ./draft { Guess }
import ./sketch { Sketch }
import ./surveys { Surveys }

pub data SavedDraft { hanging: Guess, rising: Guess }
SavedDraft is Json

// Both fields go by a cave's id. A cave stays solved even if it's begun again.
pub data Progress { sketches: Map<Text, List<SavedDraft>> = Map(), solved: List<Text> = [] }
Progress is Json

pub fn Progress.has_solved(self, cave: Cave) -> Bool { @solved.has(cave.id()) }

const charted_numbers: List<CaveNumber> = List.filled_by(charted_count, at => at + 1)

pub fn Progress.count_charted_solved(self) -> Int {
  charted_numbers.count(number => @has_solved(:charted(number)))
}

// The next charted cave that's unsolved, going round to the first after the last.
pub fn Progress.next_charted(self, after: CaveNumber) -> CaveNumber? {
  unsolved = charted_numbers.filter(number => not @has_solved(:charted(number)))
  unsolved.first_where(number => number > after) else try unsolved.first()
}

pub fn Progress.record(edit self, cave: Cave, sketch: Sketch, is_solved: Bool) {
  @sketches[cave.id()] =
    sketch.drafts.map(it => SavedDraft { hanging: it.hanging, rising: it.rising })
  if is_solved and not @has_solved(cave) { @solved.push(cave.id()) }
}

// What was saved is replayed as moves, so even a damaged save gives a sketch that keeps the rules.
pub fn Progress.sketch(self, cave: Cave, surveys: Surveys) -> Sketch {
  claim result.is_of(surveys)

  var sketch = Sketch.blank(surveys)
  saved = @sketches.get(cave.id()) else return sketch
  if saved.size != sketch.drafts.size { return sketch }

  for at, guesses in saved {
    edit draft = sketch.drafts[at]
    draft.set_start(:hanging, guesses.hanging.start)
    draft.set_start(:rising, guesses.rising.start)
    draft.set_rates(:hanging, guesses.hanging.rates)
    draft.set_rates(:rising, guesses.rising.rates)
  }

  sketch
}
