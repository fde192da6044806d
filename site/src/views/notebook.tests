test "when every total matches and the cave isn't solved, the advice points to the pillars" {
  expect advice(:second, [true, true, true])
    == "Every total matches. Now check that each known pillar joins in its own winter."
}
