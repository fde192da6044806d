// The outlines of rock and ice, as SVG paths. Each has its own roughness, which comes from a seed
// so that it's the same every time that it's drawn.
import random { Rng }
import ../rules/ice { Shaft }

pub const cell_width = 100
pub const cell_height = 40

// The edge of the open air. It only strays into the rock, and hardly, so every cell stays readable.
pub fn hollow(shafts: [Shaft]) -> Text {
  var rng = random.new(shafts.sum(shaft => shaft.height))
  var roof = List<Text>(), floor = List<Text>()
  for at, shaft in shafts {
    for across in [5, 28, 50, 74, 95] {
      x = at * cell_width + across
      roof.push("{x},{shaft.top * cell_height - rng.below(11)}")
      floor.push("{x},{shaft.bottom() * cell_height + rng.below(11)}")
    }
  }

  right = wall(edit rng, shafts[shafts.size - 1], shafts.size * cell_width, 1)
  left = wall(edit rng, shafts[0], 0, -1)
  "M{(roof + right + floor.reversed() + left.reversed()).join(" ")}Z"
}

fn wall(edit rng: Rng, shaft: Shaft, x: Int, outward: Int) -> List<Text> {
  var points = List<Text>()
  for row in shaft.top..shaft.bottom() {
    points.push("{x + outward * rng.below(12)},{row * cell_height + cell_height / 2}")
  }

  points
}

// A spike has its base on the origin and its tip 100 below, and reaches 100 to each side. It's
// scaled into place, which lets it grow smoothly. `facet` is its shaded side.
pub data SpikeShape { outline: Text, facet: Text }

pub fn spike(seed: Int) -> SpikeShape {
  var rng = random.new(seed)
  var left = List<Text>(), right = List<Text>(), ridge = List<Text>()
  for (down, width) in [(-30, 115), (0, 100), (15, 68), (38, 50), (62, 34), (85, 16)] {
    left.push("{-width - rng.below(9)},{down - rng.below(4)}")
    right.push("{width + rng.below(9)},{down - rng.below(4)}")
    ridge.push("{rng.below(width / 2) - width / 8},{down}")
  }

  shaded_side = right.reversed().join(" ")
  SpikeShape {
    outline: "M{left.join(" ")} 0,100 {shaded_side}Z",
    facet: "M{ridge.join(" ")} 0,100 {shaded_side}Z",
  }
}

// An hourglass that fills the shaft, and is narrowest where the spikes met. It's centered on x = 0.
pub fn pillar(shaft: Shaft, hanging_length: Int) -> Text {
  top = shaft.top * cell_height - 14
  bottom = shaft.bottom() * cell_height + 14
  waist = (shaft.top + hanging_length) * cell_height
  (above, below) = ((top + waist) / 2, (waist + bottom) / 2)
  "M-45,{top} Q-20,{above} -19,{waist} Q-20,{below} -45,{bottom} "
    + "H45 Q20,{below} 19,{waist} Q20,{above} 45,{top}Z"
}

// A few points in the air of each shaft.
pub fn scatter(shafts: [Shaft]) -> List<(Int, Int)> {
  var rng = random.new(shafts.size)
  var points = List<(Int, Int)>()
  for at, shaft in shafts {
    for row in shaft.top..shaft.bottom() by 2 {
      points.push(
        (at * cell_width + rng.below(cell_width), row * cell_height + rng.below(2 * cell_height))
      )
    }
  }

  points
}
