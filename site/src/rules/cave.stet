// The caves that a player can visit: twelve charted ones, which get harder, and endless new ones.
import ./charts { charted_count, charts }
import ./generator { CaveSize, generate }
import ./puzzle { Puzzle }

pub const seed_count = 100_000

pub type Seed = Int where 0 <= it < seed_count
pub type CaveNumber = Int where 1 <= it <= charted_count

pub type Cave = charted(CaveNumber) | uncharted(CaveSize, Seed)

// What names a cave in a link and in saved progress, such as "3" or "large-512".
pub fn Cave.id(self) -> Text {
  match self {
    :charted(number) => "{number}"
    :uncharted(size, seed) => "{size.name}-{seed}"
  }
}

pub fn Cave.parse(id: Str) -> Cave? {
  (size, some(seed)) = id.cut('-') else return :charted(try CaveNumber.of(try id.to_int()))
  :uncharted(try CaveSize.from_name(size), try Seed.of(try seed.to_int()))
}

pub fn Cave.name(self) -> Text {
  match self {
    :charted(number) => charts[number - 1].name
    :uncharted(size, seed) => "{size.label} cave {seed}"
  }
}

pub fn Cave.remark(self) -> Text {
  match self {
    :charted(number) => charts[number - 1].remark
    :uncharted(_, _) => "This cave is on no map. Its link will bring a friend to the same one."
  }
}

pub fn Cave.column_count(self) -> Int {
  match self {
    :charted(number) => charts[number - 1].cavern.size
    :uncharted(size, _) => size.plan.pillars.size
  }
}

pub fn Cave.puzzle(self) -> Puzzle {
  match self {
    :charted(number) => Puzzle.of(charts[number - 1].cavern) else panic("a charted cave is unfair")
    :uncharted(size, seed) => generate(size.plan, seed)
  }
}
