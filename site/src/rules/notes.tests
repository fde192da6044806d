import ./charts { charts }
import ./samples { air_in, ice_in }

fn porch() -> Notes { Notes.blank(charts[0].cavern.map(column => column.shaft)) }

fn winters(notes: Notes, cell: Str) -> List<Entry> {
  place = ice_in(cell, 1)
  Winter.all.map(winter => notes.entry(place.column, place.row, winter))
}

test "ice is carried forward and air back, until the written note goes" {
  var notes = porch()
  notes.write(ice_in("B3", 2))
  notes.write(air_in("B4", 2))
  expect winters(notes, "B3") == [:blank, :written(:ice), :carried(:ice)]
  expect winters(notes, "B4") == [:carried(:air), :written(:air), :blank]
  notes.rub_out(ice_in("B3", 2))
  expect winters(notes, "B3") == [:blank, :blank, :blank]
}

test "a new note rubs out just those that contradict it" {
  var notes = porch()
  for note in [air_in("B3", 1), ice_in("B3", 2), ice_in("B3", 3)] { notes.write(note) }
  expect winters(notes, "B3") == [:written(:air), :written(:ice), :written(:ice)]
  notes.write(air_in("B3", 3))
  expect winters(notes, "B3") == [:written(:air), :carried(:air), :written(:air)]
  notes.write(ice_in("B3", 1))
  expect notes.written == [ice_in("B3", 1)]
}

test "rock and given cells take no notes" {
  var notes = porch()
  for cell in ["B1", "B10", "A5", "A1", "C6", "E5", "B12"] {
    notes.write(ice_in(cell, 3))
    notes.write(air_in(cell, 3))
  }

  expect notes == porch() and winters(notes, "A1") == [:rock, :rock, :rock]
  notes.write(ice_in("C6", 2))
  expect winters(notes, "C6") == [:blank, :written(:ice), :given]
}
