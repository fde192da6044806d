// What's kept in the browser between visits.
import json { Json }
import ./cave { Cave, CaveNumber }
import ./charts { charted_count }
import ./draft { Draft, Guess }
import ./ice { Shaft }
import ./sketch { Sketch }
import ./surveys { Surveys }

pub data SavedDraft { hanging: Guess, rising: Guess }
SavedDraft is Json

// Each field goes by a cave's id. A cave stays solved even if it's begun again. `moved` begins with
// the cave that was last moved in, and older saves don't have it.
pub data Progress {
  sketches: Map<Text, List<SavedDraft>> = Map(),
  solved: List<Text> = [],
  moved: List<Text> = [],
}

Progress is Json

// Reads a save, and leaves out just the parts that are damaged. It's none if the text isn't JSON.
pub fn Progress.parse(text: Str) -> Progress? {
  // A save with no damage is read whole.
  claim every sound: Progress {
    if json.means(text, sound) { result == sound }
  }

  if json.try_decode<Progress>(text) is some(sound) { return sound }

  options = json.Options { allow_duplicates: true, keep_deeper_raw: true }
  save = json.parse_with(text, options) catch _ { return none }
  Progress {
    sketches: sound_sketches(save.at("sketches")),
    solved: sound_ids(save.at("solved")),
    moved: sound_ids(save.at("moved")),
  }
}

fn sound_sketches(entries: json.Node) -> Map<Text, List<SavedDraft>> {
  var sketches = Map<Text, List<SavedDraft>>()
  for entry in entries.as_object() else json.no_members {
    sketches[entry.name] = json.try_decode<List<SavedDraft>>(entry.value.json()) else continue
  }

  sketches
}

fn sound_ids(entries: json.Node) -> List<Text> {
  var ids = List<Text>()
  for entry in entries.as_list() else json.no_items { ids.push(entry.as_text() else continue) }
  ids
}

pub fn Progress.has_solved(self, cave: Cave) -> Bool { @solved.has(cave.id()) }

const charted_numbers: List<CaveNumber> = List.filled_by(charted_count, at => at + 1)

pub fn Progress.count_charted_solved(self) -> Int {
  charted_numbers.count(number => @has_solved(:charted(number)))
}

// The next charted cave that's unsolved, going round to the first after the last.
pub fn Progress.next_charted(self, after: CaveNumber) -> CaveNumber? {
  unsolved = charted_numbers.filter(number => not @has_solved(:charted(number)))
  unsolved.first_where(number => number > after) else try unsolved.first()
}

// The uncharted caves that have a sketch, from the one that was last moved in.
pub fn Progress.uncharted(self) -> List<Cave> {
  claim every cave: Cave {
    result.has(cave) == (cave is :uncharted(_, _) and @sketches.has(cave.id()))
  }

  claim every at in 1..result.size { @recency(result[at - 1]) <= @recency(result[at]) }

  @sketches.keys().filter_map(id => uncharted_cave(id)).sorted_by(cave => @recency(cave))
}

// A cave from an older save comes after all that have been moved in since.
fn Progress.recency(self, cave: Cave) -> Int { @moved.find(cave.id()) else @moved.size }

// A link may spell an id in another way, such as "small-07", but a save never does.
fn uncharted_cave(id: Str) -> Cave? {
  claim every cave: Cave {
    (result == cave) == (cave is :uncharted(_, _) and cave.id() == id)
  }

  cave = try Cave.parse(id)
  if cave is :uncharted(_, _) and cave.id() == id { cave } else { none }
}

// Whether this is the sketch that's saved for the cave.
pub spec fn Progress.holds(self, cave: Cave, sketch: Sketch) -> Bool {
  saved = @sketches.get(cave.id()) else return false
  saved.size == sketch.drafts.size and every at, draft in sketch.drafts {
    saved[at].hanging == draft.hanging and saved[at].rising == draft.rising
  }
}

pub fn Progress.record(edit self, cave: Cave, sketch: Sketch, is_solved: Bool) {
  claim @holds(cave, sketch)

  // Saving one cave loses no other's sketch. No tick is lost, and only a win earns one.
  claim every id: Text {
    id == cave.id() or @sketches.get(id) == (old @sketches).get(id)
  }

  claim every id: Text {
    @solved.has(id) == ((old @solved).has(id) or (is_solved and id == cave.id()))
  }

  // The cave comes first, and the others keep their order.
  claim @moved == [cave.id()] + (old @moved).filter(id => id != cave.id())

  @moved.retain(id => id != cave.id())
  @moved.insert(0, cave.id())
  @sketches[cave.id()] =
    sketch.drafts.map(it => SavedDraft { hanging: it.hanging, rising: it.rising })
  if is_solved and not @has_solved(cave) { @solved.push(cave.id()) }
}

pub fn Progress.sketch(self, cave: Cave, surveys: Surveys) -> Sketch {
  claim result.is_of(surveys)

  // A sketch comes back just as it was saved.
  claim every kept: Sketch {
    if kept.is_of(surveys) and @holds(cave, kept) { result == kept }
  }

  saved = @sketches.get(cave.id()) else return Sketch.blank(surveys)
  if saved.size != surveys.shafts.size { return Sketch.blank(surveys) }
  Sketch { drafts: List.filled_by(saved.size, at => saved[at].replay(surveys.shafts[at])) }
}

// What was saved is replayed as moves, so even a damaged save gives a draft that keeps the rules.
fn SavedDraft.replay(self, shaft: Shaft) -> Draft {
  claim result.shaft == shaft
  claim every kept: Draft {
    if kept.shaft == shaft and kept.hanging == @hanging and kept.rising == @rising {
      result == kept
    }
  }

  var draft = Draft.blank(shaft)
  draft.set_start(:hanging, @hanging.start)
  draft.set_start(:rising, @rising.start)
  draft.set_rates(:hanging, @hanging.rates)
  draft.set_rates(:rising, @rising.rates)
  draft
}
