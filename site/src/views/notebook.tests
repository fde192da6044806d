test "when every total matches and the cave isn't solved, the advice points to the pillars" {
  expect advice(:second, [true, true, true])
    == "Every total matches. Now check that each known pillar joins in its own winter."
}

test "the advice names the first winter that doesn't fit" {
  expect advice(:first, [true, true, false])
    == "Winter 1 fits, though other sketches might too. Try it against winter 3."
}
