import crc
import ./ice { Column }

test "every charted cave is a puzzle" {
  expect charts.size == charted_count
  for chart in charts { expect Puzzle.of(chart.cavern) is not none }
}

test "every pillar that stands by the second winter is known, as the help says" {
  for chart in charts {
    for column in chart.cavern {
      expect not column.is_pillar(:second) or column.shaft.known_pillar is not none
    }
  }
}

test "a cave's id leads back to it" (cave: Cave) { expect Cave.parse(cave.id()) == cave }

test "a mistyped id is no cave" {
  expect Cave.parse("large-512") == Cave.uncharted(:large, 512)
  for id in ["", "0", "13", "-1", "large", "large-", "large--1", "huge-1", "small-100000"] {
    expect Cave.parse(id) is none
  }
}

// If a test below fails, links that people have shared, and their saved sketches, lead to other
// caves. So put the caves back as they were, and leave what's expected alone.

// The cave that a link leads to. A column is written as its top/height, each spike's start+rate,
// and the winter of its known pillar.
fn outline(id: Str) -> List<Text> {
  cave = Cave.parse(id) else panic("{id} is no cave")
  cave.puzzle().answer.map(column => {
    Column { shaft, hanging, rising } = column
    pillar = if shaft.known_pillar is some(winter) { " w{winter.number}" } else { "" }
    "{shaft.top}/{shaft.height} {hanging.start}+{hanging.rate} {rising.start}+{rising.rate}{pillar}"
  })
}

test "a link of each size leads to the cave that it always has" {
  expect outline("small-7") == ["3/10 3+3 1+2", "2/8 1+1 1+1", "1/12 2+2 3+3 w3", "0/13 2+1 4+1"]
  expect outline("medium-7") == [
    "1/9 3+1 3+3 w2", "0/14 2+1 1+2", "1/9 1+2 1+2", "2/11 1+1 3+1", "3/13 2+1 1+2",
    "5/9 3+1 1+2 w3",
  ]
  expect outline("large-7") == [
    "7/6 4+1 2+1 w1", "4/9 1+1 1+2", "2/12 1+2 1+1", "1/13 1+1 2+3", "0/17 2+3 1+3",
    "3/8 1+2 4+3 w2", "3/12 2+2 1+1", "4/8 1+1 4+1 w3",
  ]
}

fn checksum(ids: [Text]) -> u32 { crc.crc32(0, ids.map(id => outline(id).join(",")).join(";")) }

// The first thirty seeds, and the last.
fn sample_links(size: Str) -> List<Text> {
  List.filled_by(30, seed => "{size}-{seed}") + ["{size}-99999"]
}

test "many more links lead to the caves that they always have" {
  set_time_limit(120s)
  expect checksum(List.filled_by(12, at => "{at + 1}")) == 4058507751
  expect checksum(sample_links("small")) == 3156056142
  expect checksum(sample_links("medium")) == 1473888345
  expect checksum(sample_links("large")) == 1994012371
}

// About one large seed in 400 is like these.
test "a link whose first search is given up leads to the cave that it always has" {
  set_time_limit(120s)
  expect checksum(["large-870", "large-1107"]) == 4057257241
}
