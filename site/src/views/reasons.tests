import ../rules/cave { Cave }
import ../rules/charts { charts }
import ../rules/correction { Finding }
import ../rules/hint { find_hint }
import ../rules/samples { air_in, ice_in, work_of }
import ../rules/step { Clue }
import ../rules/work { Work }

// The words for a step in the first cave, which has to be sound.
fn words_for(clue: Clue, uses: List<Note>, outcome: Outcome) -> Text {
  shafts = charts[0].cavern.map(column => column.shaft)
  step = Step { clue, uses, outcome }
  expect step.is_sound(shafts)
  explain_step(step, shafts)
}

fn hanging(column: Int, finding: Finding) -> Outcome {
  :conclusion(Correction { column, side: :hanging, finding })
}

test "a total's step names the columns that it counts, and any note from another winter" {
  expect words_for(:total(Reading { winter: :first, row: 1, total: 2 }), [], :cells([
    ice_in("B2", 1),
  ])) == "In winter 1, row 2 has 2 cells of ice, and only B and C aren't rock there. So B2 is ice."
  expect words_for(:total(Reading { winter: :third, row: 4, total: 3 }), [], :cells([
    air_in("B5", 3),
  ])) == "In winter 3, row 5 has 3 cells of ice, and A, C and D already make that up. So B5 is air."
  expect words_for(:total(Reading { winter: :first, row: 2, total: 2 }), [air_in("B3", 2)], :cells([
    ice_in("C3", 1),
  ]))
    == "In winter 1, row 3 has 2 cells of ice, and only A and C aren't rock or air there. "
      + "Ice never melts, so that counts the air in B3 in winter 2. So C3 is ice."
}

test "a conclusion says whose ice it uses, or what the air stops" {
  expect words_for(:column(1, true), [ice_in("B2", 1)], hanging(1, :starts([2, 3], :at_least(2))))
    == "B has no tag, so it was still open in winter 1, which means that the ice in B2 then is the "
      + "hanging spike's. So B's hanging spike starts at least 2 cells long."
  expect words_for(:column(1, false), [air_in("B5", 3)], hanging(1, :rates([1])))
    == "The air in B5 in winter 3 keeps the hanging spike to at most 4 cells then. {growth_rule} "
      + "At +2 or +3, the hanging one would grow too long. So B's hanging spike grows by 1 each winter."
}

test "a column's step says how far the spikes reach" {
  expect words_for(:column(1, false), [ice_in("B3", 1), air_in("B6", 1)], :cells([
    ice_in("B4", 3), ice_in("B5", 3),
  ]))
    == "The air in B6 in winter 1 keeps the rising spike to at most 4 cells then. The rising spike can't "
      + "reach the ice in B3 in winter 1, so the hanging one is at least 3 cells long then. {growth_rule} "
      + "In winter 3, the hanging spike reaches at least 5 cells. So B4 and B5 are ice."
  expect words_for(:column(1, false), [air_in("B5", 3)], :cells([air_in("B4", 2)]))
    == "The air in B5 in winter 3 keeps the hanging spike to at most 4 cells then, and the rising one to 5. "
      + "{growth_rule} In winter 2, the hanging spike reaches at most 3 cells and the rising spike "
      + "reaches at most 4 cells. So B4 is air."
}

test "a tag says when its column was open, and when it was joined" {
  expect words_for(:column(2, true), [], hanging(2, :starts([1, 6], :at_most(6))))
    == "C's tag says that it was still open in winter 2, when the rising spike had at least 2 cells. That "
      + "leaves at most 7 for the hanging one. {growth_rule} So C's hanging spike starts at most 6 cells long."
  expect words_for(:column(2, true), [air_in("C9", 2)], :cells([ice_in("C8", 3)])).contains(
    "joined in winter 3, when the rising spike had at most 3 cells. That leaves at least 7 for the hanging one."
  )
}

test "a step with no chain of limits tries both spikes, or else every pair" {
  expect words_for(:column(1, false), [ice_in("B5", 2)], :cells([ice_in("B6", 3)]))
    == "{growth_rule} If the ice in B5 in winter 2 is the hanging spike's, that reaches at least 6 cells "
      + "in winter 3. If it's the rising spike's, that reaches at least 7. Either way, B6 is ice."

  rare = Step {
    clue: :column(0, true),
    uses: [air_in("A2", 1), ice_in("A4", 2)],
    outcome: hanging(0, :rates([1, 3])),
  }

  expect explain_step(rare, [Shaft { top: 0, height: 8, known_pillar: :third }])
    == "Try each start and rate for A's two spikes against the air in A2 in winter 1, the ice in A4 in winter 2 "
      + "and its winter 3 tag. In every pair that fits, A's hanging spike grows by 1 or 3 each winter."
}

test "a step names each note that it uses from a column or another winter, and no other clues" {
  set_time_limit(120s)
  ids = List.filled_by(12, at => "{at + 1}") + ["small-7", "medium-8", "large-512"]
  puzzle = Cave.parse(ids[each(0..15)])?.puzzle() else panic("it's no cave")
  keeps_notes = each(true, false)
  var work = Work.blank(puzzle.surveys)
  while find_hint(puzzle, work) is some(hint) {
    :argued(_, steps) = hint else panic("a note is false")
    for step in steps {
      words = explain_step(step, puzzle.surveys.shafts)
      expect not words.contains("other clues") and not words.contains("Try each")
      expect words.contains(" tag") == (step.clue is :column(_, true))
      for note in step.uses {
        if step.clue is :total(reading) and reading.winter == note.winter { continue }
        as_owned = "winter {note.winter.number}, which means that the ice in {cell_name(note.column, note.row)} "
        expect words.contains(note_name(note)) or words.contains(as_owned)
      }
    }

    hint.apply(puzzle, edit work)
    if not keeps_notes { work = work_of(work.sketch) }
  }
}
