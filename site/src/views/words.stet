// How the page names things, so that its labels and its hints agree.
import ../rules/bound { Bound }
import ../rules/correction { Correction }
import ../rules/ice { Side }

pub fn letter(column: Int) -> Text { "ABCDEFGHIJKL"[column..column + 1] }

pub fn spike_name(column: Int, side: Side) -> Text { "{letter(column)} {side.name}" }

pub fn cell_name(column: Int, row: Int) -> Text { "{letter(column)}{row + 1}" }

// Joins items as a sentence would, as in "A, B and D".
pub fn list(items: [Text], conjunction: Str) -> Text {
  last = items.last() else return ""
  if items.size == 1 { last } else { "{items[..items.size - 1].join(", ")} {conjunction} {last}" }
}

// Names spikes in a sentence, as in "A's rising and B's hanging spikes".
pub fn name_spikes(spikes: [(Int, Side)]) -> Text {
  names = spikes.map(((column, side)) => "{letter(column)}'s {side.name}")
  "{list(names, "and")} {if spikes.size == 1 { "spike" } else { "spikes" }}"
}

pub fn explain_correction(correction: Correction) -> Text {
  conclusion = match correction.finding {
    :starts(_, said) => explain_start(said)
    :rates(rates) => "grows by {list(rates.map(rate => "{rate}"), "or")} each winter"
  }

  "{name_spikes([(correction.column, correction.side)])} {conclusion}"
}

fn explain_start(bound: Bound) -> Text {
  match bound {
    :exactly(length) => "starts {cells(length)} long"
    :at_least(length) => "starts at least {cells(length)} long"
    :at_most(length) => "starts at most {cells(length)} long"
    :other_than(length) => "can't start {cells(length)} long"
  }
}

pub fn cells(count: Int) -> Text { count.with_noun("cell", "cells") }
