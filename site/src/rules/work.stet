// All that a player has done in one cave. It's saved, undone and cleared as one.
import ./notes { Notes }
import ./sketch { Sketch }
import ./surveys { Surveys }

pub data Work { sketch: Sketch, notes: Notes }

pub spec fn Work.is_of(self, surveys: Surveys) -> Bool {
  @sketch.is_of(surveys) and @notes.shafts == surveys.shafts
}

pub fn Work.blank(surveys: Surveys) -> Work {
  claim result.is_of(surveys)

  Work { sketch: Sketch.blank(surveys), notes: Notes.blank(surveys.shafts) }
}
