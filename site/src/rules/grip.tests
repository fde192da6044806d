import ./ice { Rate, Shaft }

test "a press takes the nearer tip" {
  var draft = Draft.blank(Shaft { top: 3, height: 10 })
  draft.set_start(:hanging, 6)
  expect Grip.at(draft, :first, 7.4)?.side == :hanging
  expect Grip.at(draft, :first, 7.6)?.side == :rising
}

test "taking hold of a settled tip never moves it" (
  side: Side,
  winter: Winter,
  starts: (Rate, Rate),
  rates: (Rate, Rate),
) {
  var draft = Draft.blank(Shaft { top: 0, height: 7 })
  draft.set_start(:hanging, starts.0)
  draft.set_start(:rising, starts.1)
  draft.set_rates(:hanging, [rates.0])
  draft.set_rates(:rising, [rates.1])
  before = copy draft
  depth = tip_depth(draft, side, winter)
  grip = Grip.at(draft, winter, depth) else panic("the tip can't be held")
  grip.pull(edit draft, depth)
  expect grip.side == side and draft == before
}
