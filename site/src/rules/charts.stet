// The charted caves, in the order in which they're played. Most were found by the generator, and
// were picked for how often the reasoning has to go back to an earlier winter.
import ./ice { Column, Length, Rate, Row, Shaft, Spike, Winter }

pub data Chart { name: Text, remark: Text, cavern: List<Column> }

// Each spike is written as its start and its rate.
pub fn column(
  top: Row,
  height: Length,
  hanging: (Length, Rate),
  rising: (Length, Rate),
  known_pillar: Winter? = none,
) -> Column {
  Column {
    shaft: Shaft { top, height, known_pillar },
    hanging: Spike { start: hanging.0, rate: hanging.1 },
    rising: Spike { start: rising.0, rate: rising.1 },
  }
}

pub const charted_count = 12

pub const charts: List<Chart> = [
  Chart {
    name: "The Porch",
    remark: "Four young spikes grow between two old pillars. How long were they, and how fast did they grow?",
    cavern: [
      column(2, 7, (3, 1), (4, 1), known_pillar: :first),
      column(0, 10, (2, 1), (1, 2)),
      column(1, 10, (3, 1), (3, 2), known_pillar: :third),
      column(3, 7, (4, 1), (3, 1), known_pillar: :first),
    ],
  },
  Chart {
    name: "Fox's Larder",
    remark: "Begin at the roof and the floor, and work inward.",
    cavern: [
      column(2, 10, (1, 1), (2, 2)),
      column(0, 12, (3, 3), (2, 1), known_pillar: :third),
      column(1, 9, (1, 1), (2, 1)),
    ],
  },
  Chart {
    name: "The Early Guest",
    remark: "One pillar closed so soon that nobody could time it.",
    cavern: [
      column(3, 9, (1, 3), (2, 1)),
      column(2, 6, (2, 1), (1, 1)),
      column(0, 12, (2, 1), (2, 1)),
      column(4, 6, (4, 1), (1, 3), known_pillar: :second),
    ],
  },
  Chart {
    name: "Candle Row",
    remark: "If one survey leaves you in doubt, ask the next.",
    cavern: [
      column(2, 11, (2, 1), (2, 2)),
      column(1, 10, (1, 2), (2, 1)),
      column(0, 10, (1, 1), (1, 2)),
      column(0, 12, (3, 1), (4, 3), known_pillar: :third),
    ],
  },
  Chart {
    name: "The Old King",
    remark: "One pillar was here before the surveyors were.",
    cavern: [
      column(1, 10, (2, 3), (2, 2)),
      column(0, 14, (1, 1), (3, 1)),
      column(1, 13, (2, 3), (3, 1), known_pillar: :third),
      column(1, 13, (3, 2), (3, 1)),
      column(5, 6, (3, 3), (3, 1), known_pillar: :first),
    ],
  },
  Chart {
    name: "Whisper Gallery",
    remark: "Not every pillar made it into the notebook.",
    cavern: [
      column(1, 8, (2, 3), (4, 2), known_pillar: :second),
      column(0, 14, (4, 3), (1, 1)),
      column(1, 13, (2, 3), (4, 3), known_pillar: :third),
      column(2, 8, (1, 1), (2, 3)),
      column(2, 10, (3, 1), (2, 1)),
    ],
  },
  Chart {
    name: "The Twins",
    remark: "Two pillars closed in the same winter.",
    cavern: [
      column(6, 9, (4, 3), (3, 2), known_pillar: :second),
      column(5, 10, (2, 2), (3, 1), known_pillar: :third),
      column(0, 10, (2, 2), (4, 2), known_pillar: :second),
      column(2, 12, (2, 1), (1, 2)),
      column(2, 13, (3, 3), (1, 1)),
      column(4, 9, (1, 1), (1, 3)),
    ],
  },
  Chart {
    name: "Bat Parliament",
    remark: "A row with no ice rules out a great deal.",
    cavern: [
      column(0, 14, (2, 3), (2, 1)),
      column(0, 10, (1, 1), (2, 2)),
      column(0, 12, (1, 1), (2, 2)),
      column(2, 14, (1, 2), (4, 1)),
      column(6, 6, (1, 1), (2, 1), known_pillar: :third),
      column(6, 9, (3, 2), (1, 1)),
    ],
  },
  Chart {
    name: "The Organ Loft",
    remark: "Cross out the rates that can't be right, and see what's left.",
    cavern: [
      column(3, 8, (1, 1), (4, 3), known_pillar: :second),
      column(2, 9, (2, 3), (1, 1)),
      column(1, 13, (1, 3), (3, 2), known_pillar: :third),
      column(0, 16, (1, 1), (3, 1)),
      column(1, 9, (2, 1), (2, 1)),
      column(3, 13, (3, 1), (3, 1)),
      column(4, 8, (4, 3), (4, 3), known_pillar: :first),
    ],
  },
  Chart {
    name: "Blue Throat",
    remark: "The third winter has much to say about the first.",
    cavern: [
      column(6, 11, (4, 1), (2, 1)),
      column(2, 13, (1, 2), (1, 2)),
      column(0, 17, (3, 2), (1, 3)),
      column(1, 12, (2, 1), (3, 2)),
      column(3, 11, (1, 2), (4, 3)),
      column(4, 11, (4, 3), (3, 1), known_pillar: :second),
      column(6, 10, (2, 3), (1, 1), known_pillar: :third),
    ],
  },
  Chart {
    name: "Hall of Teeth",
    remark: "Take the pillars out of the totals first.",
    cavern: [
      column(7, 10, (2, 1), (1, 2)),
      column(6, 7, (2, 1), (1, 3), known_pillar: :second),
      column(4, 14, (4, 2), (4, 2), known_pillar: :third),
      column(2, 16, (3, 1), (4, 3)),
      column(0, 13, (1, 1), (3, 1)),
      column(3, 10, (1, 2), (4, 2), known_pillar: :third),
      column(3, 13, (2, 1), (2, 3)),
      column(6, 6, (2, 2), (4, 3), known_pillar: :first),
    ],
  },
  Chart {
    name: "The Cathedral",
    remark: "Eight columns, and hardly a word from the surveyors.",
    cavern: [
      column(5, 8, (2, 1), (1, 2)),
      column(4, 7, (4, 3), (2, 1), known_pillar: :second),
      column(2, 16, (2, 2), (2, 2)),
      column(1, 13, (1, 2), (1, 1)),
      column(0, 16, (1, 3), (1, 2)),
      column(0, 16, (3, 3), (4, 2), known_pillar: :third),
      column(2, 11, (2, 2), (2, 1)),
      column(4, 14, (4, 1), (2, 2)),
    ],
  },
]
