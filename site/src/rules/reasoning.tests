import ./samples { air_in, ice_in }
import ./step { all_pairs, keeps_tag }

const untagged = Shaft { top: 0, height: 10 }

fn limits_for(uses: [Note], settled: Note) -> List<Limit>? {
  find_chain(untagged, uses, :cells([settled]))?.limits
}

test "a chain has just the limits that it needs" {
  expect limits_for([], ice_in("A3", 3))?.size == 0
  expect limits_for([ice_in("A3", 1), air_in("A6", 1)], ice_in("A4", 2)) == some([
    Limit { cause: :air(air_in("A6", 1)), side: :rising, cells: 4 },
    Limit { cause: :far_ice(ice_in("A3", 1)), side: :hanging, cells: 3 },
  ])
}

test "ice that could be either spike's is tried as each one's" {
  expect reason_out(untagged, [ice_in("A5", 2)], :cells([ice_in("A6", 3)]))
    == :either_spike(ice_in("A5", 2), [6, 7])
}

type Sightings = List<(u8, Winter)> where 2 <= it.size <= 7

test "every limit is true of each column that agrees with the notes" (
  height: u8,
  pick: u16,
  is_tagged: Bool,
  sightings: Sightings,
) {
  pairs = all_pairs(Shaft { top: 2, height: 6 + height % 8 }).filter(it => not it.is_pillar(:first))
  truth = pairs[pick % pairs.size]
  tag = if is_tagged or truth.is_pillar(:second) { truth.joins_in() } else { none }
  var notes = List<Note>()
  for (depth, winter) in sightings {
    row = 2 + depth % truth.shaft.height
    notes.push(Note {
      column: 0,
      row,
      winter,
      matter: if truth.has_ice(winter, row) { :ice } else { :air },
    })
  }

  (settled, uses) = (notes[0], notes[1..])
  reasoning = reason_out(Shaft { ..truth.shaft, known_pillar: tag }, uses, :cells([settled]))
  for column in pairs {
    if uses.any(it => not it.fits(column))
        or (reasoning.uses_tag() and not keeps_tag(tag, column)) {
      continue
    }

    expect reasoning == :trial or settled.fits(column)
    if reasoning is :chain(chain) {
      expect chain.limits.all(it => it.allows(column.spike(it.side)))
    }
  }
}
