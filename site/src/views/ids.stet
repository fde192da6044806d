// The ids of the page's elements.
import ../rules/cave { CaveNumber }
import ../rules/charts { charted_count }
import ../rules/ice { Winter }

pub fn cell_id(column: Int, row: Int) -> HtmlName { "cell-{column}-{row}" }

pub fn row_id(row: Int) -> HtmlName { "row-{row}" }

// Where on the page a picture is.
pub type Place = board | example(Winter) | charted_card(CaveNumber) | unfinished_card(at: Size)

// The whole page shares the ids of SVG's clips, gradients and patterns, and Stet lets only a number
// vary in a `url(#…)`. So the places are numbered in turn.
pub fn Place.number(self) -> Int {
  match self {
    :board => 0
    :example(winter) => winter.number
    :charted_card(number) => Winter.third.number + number
    :unfinished_card(at) => Winter.third.number + charted_count + 1 + at
  }
}

claim every one: Place {
  every other: Place { one == other or one.number() != other.number() }
}
