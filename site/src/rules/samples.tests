// Small caverns that the tests of the rules share.
import ./ice { Column, Length, Rate, Row, Shaft, Spike, Winter }

// Each spike is written as its start and its rate.
pub fn column(
  top: Row,
  height: Length,
  hanging: (Length, Rate),
  rising: (Length, Rate),
  known_pillar: Winter? = none,
) -> Column {
  Column {
    shaft: Shaft { top, height, known_pillar },
    hanging: Spike { start: hanging.0, rate: hanging.1 },
    rising: Spike { start: rising.0, rate: rising.1 },
  }
}

// The first column is still open in the third winter, and the second joins in the second.
//
//     row   winter 1   winter 2   winter 3
//      0      v #        v #        v #
//      1      v #        v #        v #
//      2      . v        v v        v v
//      3      . .        . v        v v
//      4      . .        . ^        . ^
//      5      . ^        . ^        ^ ^
//      6      . ^        . ^        ^ ^
//      7      . #        ^ #        ^ #
//      8      . #        ^ #        ^ #
//      9      ^ #        ^ #        ^ #
pub fn two_columns() -> List<Column> {
  [column(0, 10, (2, 1), (1, 2)), column(2, 5, (1, 2), (2, 1), known_pillar: :second)]
}
