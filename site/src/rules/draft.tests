const shaft = Shaft { top: 2, height: 8 }

test "a tip stays inside its shaft, and pushes the other one back" {
  var draft = Draft.blank(shaft)
  draft.set_start(:rising, 4)
  draft.set_start(:hanging, 6)
  expect (draft.hanging.start, draft.rising.start) == (6, 2)
  draft.set_start(:rising, 99)
  expect (draft.hanging.start, draft.rising.start) == (1, 7)
  draft.set_start(:rising, -3)
  expect (draft.hanging.start, draft.rising.start) == (1, 1)
}

test "rates are crossed out and brought back, and crossing out the last restores them all" {
  var draft = Draft.blank(shaft)
  draft.toggle_rate(:rising, 1)
  draft.toggle_rate(:rising, 2)
  expect draft.rising.rates == [3] and draft.hanging.rates == [1, 2, 3]
  draft.toggle_rate(:rising, 1)
  expect draft.rising.rates == [1, 3] and draft.choices().size == 6
  draft.toggle_rate(:rising, 1)
  draft.toggle_rate(:rising, 3)
  expect draft.rising.rates == [1, 2, 3]
}

fn rate_after_move(winter: Winter, length: Int) -> List<Rate> {
  var draft = Draft.blank(shaft)
  draft.set_start(:hanging, 2)
  draft.move_tip(:hanging, winter, length)
  draft.hanging.rates
}

test "a later winter's tip gives the nearest rate" {
  expect [0, 3, 4, 5, 9].flat_map(length => rate_after_move(:second, length)) == [1, 1, 2, 3, 3]
  expect [2, 4, 5, 6, 7, 8].flat_map(length => rate_after_move(:third, length))
    == [1, 1, 2, 2, 3, 3]
}

test "what isn't asked for can't be changed" (side: Side, winter: Winter, length: i8) {
  blank = Draft.blank(Shaft { ..shaft, known_pillar: :first })
  var draft = copy blank
  draft.move_tip(side, winter, length)
  draft.toggle_rate(side, 3)
  expect draft == blank
}
