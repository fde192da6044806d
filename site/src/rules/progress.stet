// What's kept in the browser between visits.
import json { Json }
import ./cave { Cave, CaveNumber }
import ./charts { charted_count }
import ./draft { Draft, Guess }
import ./ice { Shaft, Winter }
import ./notes { Matter, Note, Notes }
import ./sketch { Sketch }
import ./surveys { Surveys }
import ./work { Work }

pub data SavedDraft { hanging: Guess, rising: Guess }
SavedDraft is Json

// A cave can have hundreds of notes, and a browser has little room, so each is saved as one number.
// Its digits count from 0: the column, two for the row, the winter, and ice or air.
fn pack(note: Note) -> Int {
  note.column * 10_000 + note.row * 100 + Int(note.winter) * 10 + Int(note.matter)
}

fn unpack(number: Int) -> Note? {
  if number < 0 { return none }
  Note {
    column: number / 10_000,
    row: number / 100 % 100,
    winter: try Winter.all.get(number / 10 % 10),
    matter: try Matter.all.get(number % 10),
  }
}

// Each field goes by a cave's id. A cave stays solved even if it's begun again. `moved` begins with
// the cave that was last moved in, and older saves have neither that nor `notes`.
pub data Progress {
  sketches: Map<Text, List<SavedDraft>> = Map(),
  solved: List<Text> = [],
  moved: List<Text> = [],
  notes: Map<Text, List<Int>> = Map(),
}

Progress is Json

// Reads a save, and leaves out just the parts that are damaged. It's none if the text isn't JSON.
pub fn Progress.parse(text: Str) -> Progress? {
  // A save with no damage is read whole.
  claim every sound: Progress {
    if json.means(text, sound) { result == sound }
  }

  if json.try_decode<Progress>(text) is some(sound) { return sound }

  options = json.Options { allow_duplicates: true, keep_deeper_raw: true }
  save = json.parse_with(text, options) catch _ { return none }
  Progress {
    sketches: sound_entries<SavedDraft>(save.at("sketches")),
    solved: sound_ids(save.at("solved")),
    moved: sound_ids(save.at("moved")),
    notes: sound_entries<Int>(save.at("notes")),
  }
}

fn sound_entries<T: Json + Owned>(entries: json.Node) -> Map<Text, List<T>> {
  var sound = Map<Text, List<T>>()
  for entry in entries.as_object() else json.no_members {
    sound[entry.name] = json.try_decode<List<T>>(entry.value.json()) else continue
  }

  sound
}

fn sound_ids(entries: json.Node) -> List<Text> {
  var ids = List<Text>()
  for entry in entries.as_list() else json.no_items { ids.push(entry.as_text() else continue) }
  ids
}

pub fn Progress.has_solved(self, cave: Cave) -> Bool { @solved.has(cave.id()) }

const charted_numbers: List<CaveNumber> = List.filled_by(charted_count, at => at + 1)

pub fn Progress.count_charted_solved(self) -> Int {
  charted_numbers.count(number => @has_solved(:charted(number)))
}

// The next charted cave that's unsolved, going round to the first after the last.
pub fn Progress.next_charted(self, after: CaveNumber) -> CaveNumber? {
  unsolved = charted_numbers.filter(number => not @has_solved(:charted(number)))
  unsolved.first_where(number => number > after) else try unsolved.first()
}

// The uncharted caves that have a sketch or notes, from the one that was last moved in.
pub fn Progress.uncharted(self) -> List<Cave> {
  claim every cave: Cave {
    result.has(cave)
      == (cave is :uncharted(_, _) and (@sketches.has(cave.id()) or @notes.has(cave.id())))
  }

  claim every at in 1..result.size { @recency(result[at - 1]) <= @recency(result[at]) }

  // Notes can outlast a damaged sketch.
  ids = @sketches.keys() + @notes.keys().filter(id => not @sketches.has(id))
  ids.filter_map(id => uncharted_cave(id)).sorted_by(cave => @recency(cave))
}

// A cave from an older save comes after all that have been moved in since.
fn Progress.recency(self, cave: Cave) -> Int { @moved.find(cave.id()) else @moved.size }

// A link may spell an id in another way, such as "small-07", but a save never does.
fn uncharted_cave(id: Str) -> Cave? {
  claim every cave: Cave {
    (result == cave) == (cave is :uncharted(_, _) and cave.id() == id)
  }

  cave = try Cave.parse(id)
  if cave is :uncharted(_, _) and cave.id() == id { cave } else { none }
}

// Whether this is the work that's saved for the cave.
pub spec fn Progress.holds(self, cave: Cave, work: Work) -> Bool {
  @holds_sketch(cave, work.sketch) and @holds_notes(cave, work.notes)
}

spec fn Progress.holds_notes(self, cave: Cave, notes: Notes) -> Bool {
  saved = @notes.get(cave.id()) else return notes.written.is_empty()
  saved.size == notes.written.size and every at, note in notes.written { unpack(saved[at]) == note }
}

spec fn Progress.holds_sketch(self, cave: Cave, sketch: Sketch) -> Bool {
  saved = @sketches.get(cave.id()) else return false
  saved.size == sketch.drafts.size and every at, draft in sketch.drafts {
    saved[at].hanging == draft.hanging and saved[at].rising == draft.rising
  }
}

pub fn Progress.record(edit self, cave: Cave, work: Work, is_solved: Bool) {
  claim @holds(cave, work)

  // Saving one cave loses no other's work. No tick is lost, and only a win earns one.
  claim every id: Text {
    id == cave.id()
      or (@sketches.get(id) == (old @sketches).get(id) and @notes.get(id) == (old @notes).get(id))
  }

  claim every id: Text {
    @solved.has(id) == ((old @solved).has(id) or (is_solved and id == cave.id()))
  }

  // The cave comes first, and the others keep their order.
  claim @moved == [cave.id()] + (old @moved).filter(id => id != cave.id())

  @moved.retain(id => id != cave.id())
  @moved.insert(0, cave.id())
  @sketches[cave.id()] =
    work.sketch.drafts.map(it => SavedDraft { hanging: it.hanging, rising: it.rising })
  @notes[cave.id()] = work.notes.written.map(note => pack(note))
  if is_solved and not @has_solved(cave) { @solved.push(cave.id()) }
}

pub fn Progress.work(self, cave: Cave, surveys: Surveys) -> Work {
  claim result.is_of(surveys)

  // Work comes back just as it was saved.
  claim every kept: Work {
    if kept.is_of(surveys) and @holds(cave, kept) { result == kept }
  }

  Work { sketch: @sketch(cave, surveys), notes: @rewrite_notes(cave, surveys.shafts) }
}

// The notes are written again one by one, so even a damaged save gives notes that keep the rules.
fn Progress.rewrite_notes(self, cave: Cave, shafts: [Shaft]) -> Notes {
  claim result.shafts == shafts
  claim every kept: Notes {
    if kept.shafts == shafts and @holds_notes(cave, kept) { result == kept }
  }

  var notes = Notes.blank(shafts)
  saved = @notes.get(cave.id()) else return notes
  for at, number in saved {
    invariant every kept: Notes {
      if kept.shafts == shafts and @holds_notes(cave, kept) { notes.written == kept.written[..at] }
    }

    notes.write(unpack(number) else continue)
  }

  notes
}

pub fn Progress.sketch(self, cave: Cave, surveys: Surveys) -> Sketch {
  claim result.is_of(surveys)

  // A sketch comes back just as it was saved.
  claim every kept: Sketch {
    if kept.is_of(surveys) and @holds_sketch(cave, kept) { result == kept }
  }

  saved = @sketches.get(cave.id()) else return Sketch.blank(surveys)
  if saved.size != surveys.shafts.size { return Sketch.blank(surveys) }
  Sketch { drafts: List.filled_by(saved.size, at => saved[at].replay(surveys.shafts[at])) }
}

// What was saved is replayed as moves, so even a damaged save gives a draft that keeps the rules.
fn SavedDraft.replay(self, shaft: Shaft) -> Draft {
  claim result.shaft == shaft
  claim every kept: Draft {
    if kept.shaft == shaft and kept.hanging == @hanging and kept.rising == @rising {
      result == kept
    }
  }

  var draft = Draft.blank(shaft)
  draft.set_start(:hanging, @hanging.start)
  draft.set_start(:rising, @rising.start)
  draft.set_rates(:hanging, @hanging.rates)
  draft.set_rates(:rising, @rising.rates)
  draft
}
