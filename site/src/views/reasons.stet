// Says why each step of a hint holds.
import ../rules/correction { Correction }
import ../rules/reasoning { Chain, Limit, opposite, reason_out }
import ../rules/ice { Shaft, Side, Winter, all_rates }
import ../rules/notes { Note, is_given }
import ../rules/step { Outcome, Step }
import ../rules/surveys { Reading }
import ./words { cell_name, cells, explain_correction, letter, list }

const growth_rule = "A spike starts at least 1 cell long, and grows by a steady 1, 2 or 3."

pub fn explain_step(step: Step, shafts: [Shaft]) -> Text {
  match step.clue {
    :total(reading) => explain_total(step, shafts, reading).join(" ")
    :column(at, _) => explain_column(step, letter(at), shafts[at]).join(" ")
  }
}

pub fn note_name(note: Note) -> Text {
  "{note.matter.name} in {place(note)} in winter {note.winter.number}"
}

fn place(note: Note) -> Text { cell_name(note.column, note.row) }

// The cells that one step settles are all alike, and in one winter.
fn state(outcome: Outcome) -> Text {
  match outcome {
    :cells([note]) => "{place(note)} is {note.matter.name}"
    :cells(notes) => "{list(notes.map(it => place(it)), "and")} are {notes[0].matter.name}"
    :conclusion(said) => explain_correction(said)
  }
}

fn explain_total(step: Step, shafts: [Shaft], reading: Reading) -> List<Text> {
  Reading { winter, row, total } = reading
  is_full = step.settles()[0].matter == :air
  var icy = List<Text>()
  for at, shaft in shafts {
    is_noted = step.uses.any(note => note.column == at)
    has_ice = if is_full {
      is_noted or is_given(shaft, row, winter)
    } else {
      shaft.has_row(row) and not is_noted
    }

    if has_ice { icy.push(letter(at)) }
  }

  (named, is_one) = (list(icy, "and"), icy.size == 1)
  count = if total == 0 {
    "no ice at all"
  } else if is_full {
    "{cells(total)} of ice, and {named} already {if is_one { "makes" } else { "make" }} that up"
  } else {
    ruled_out = if step.uses.is_empty() { "rock" } else { "rock or air" }
    "{cells(total)} of ice, and only {named} {if is_one { "isn't" } else { "aren't" }} {ruled_out} there"
  }

  var said: List<Text> = ["In winter {winter.number}, row {row + 1} has {count}."]
  carried = step.uses.filter(note => note.winter != winter).map(note => "the {note_name(note)}")
  if not carried.is_empty() {
    said.push("Ice never melts, so that counts {list(carried, "and")}.")
  }

  said.push("So {state(step.outcome)}.")
  said
}

fn explain_column(step: Step, name: Str, shaft: Shaft) -> List<Text> {
  match reason_out(shaft, step.uses, step.outcome) {
    :chain(chain) => explain_limits(chain, name) + sum_up(chain, step.outcome)
    :either_spike(owned, reaches) => {
      others = step.uses.filter(note => note != owned).map(note => note_name(note))
      var said = List<Text>()
      if not others.is_empty() { said.push("There's {list(others, "and")}.") }
      said + [
        "{growth_rule}",
        "If the {note_name(owned)} is the hanging spike's, that reaches at least {cells(reaches[0])} in winter {step.settles()[0].winter.number}.",
        "If it's the rising spike's, that reaches at least {reaches[1]}.",
        "Either way, {state(step.outcome)}.",
      ]
    }
    :trial => {
      tag = if shaft.known_pillar is some(winter) {
        "its winter {winter.number} tag"
      } else {
        "its lack of a tag"
      }

      cited = list(step.uses.map(note => "the {note_name(note)}") + [tag], "and")
      [
        "Try each start and rate for {name}'s two spikes against {cited}.",
        "In every pair that fits, {state(step.outcome)}.",
      ]
    }
  }
}

fn explain_limits(chain: Chain, name: Str) -> List<Text> {
  var said = List<Text>()
  for at, limit in chain.limits {
    // Air that stops both spikes takes one sentence.
    if at > 0 and limit.cause is :air(_) and chain.limits[at - 1].cause == limit.cause {
      said[said.size - 1].add(", and the {limit.side.name} one to {limit.cells}")
    } else {
      said.push(explain_limit(limit, name, chain.shaft))
    }
  }

  said.map(sentence => "{sentence}.")
}

fn explain_limit(limit: Limit, name: Str, shaft: Shaft) -> Text {
  (side, other) = (limit.side.name, opposite(limit.side).name)
  winter = "winter {limit.cause.winter().number}"
  tag = if shaft.known_pillar is none { "{name} has no tag, so" } else { "{name}'s tag says that" }
  match limit.cause {
    :air(note) =>
      "The {note_name(note)} keeps the {side} spike to at most {cells(limit.cells)} then"
    :far_ice(note) => "The {other} spike can't reach the {note_name(note)}, so the {side} one is at least {cells(limit.cells)} long then"
    :open_ice(note) => "{tag} it was still open in {winter}, which means that the ice in {place(note)} then is the {side} spike's"
    :open(_) => "{tag} it was still open in {winter}, when the {other} spike had at least {cells(shaft.height - 1 - limit.cells)}. That leaves at most {limit.cells} for the {side} one"
    :joined(_) => "{tag} it was joined in {winter}, when the {other} spike had at most {cells(shaft.height - limit.cells)}. That leaves at least {limit.cells} for the {side} one"
  }
}

fn sum_up(chain: Chain, outcome: Outcome) -> List<Text> {
  // Limits from the very winter that's in question speak for themselves.
  winter: Winter? = match outcome {
    :cells(notes) => notes[0].winter
    :conclusion(said) => if said.finding is :starts(_, _) { :first } else { none }
  }

  var said = List<Text>()
  if chain.limits.is_empty() or chain.limits.any(limit => limit.cause.winter() != winter) {
    said.push(growth_rule)
  }

  match outcome {
    :cells(notes) => said.push(explain_reach(chain, notes))
    :conclusion(correction) => said.append(explain_rates(correction))
  }

  said + ["So {state(outcome)}."]
}

fn explain_reach(chain: Chain, notes: [Note]) -> Text {
  winter = notes[0].winter
  reaches = match notes[0].matter {
    :air => Side.all.map(
      side => "the {side.name} spike reaches at most {cells(chain.most(side, winter))}"
    )
    :ice => Side.all
      .filter(side => notes.any(note => chain.owner(note) == side))
      .map(side => "the {side.name} spike reaches at least {cells(chain.least(side, winter))}")
  }

  "In winter {winter.number}, {list(reaches, "and")}."
}

fn explain_rates(correction: Correction) -> List<Text> {
  :rates(left) = correction.finding else return []
  var said = List<Text>()
  for (rates, fault) in [
    (all_rates.filter(rate => left.all(it => rate < it)), "stay too short"),
    (all_rates.filter(rate => left.all(it => rate > it)), "grow too long"),
  ] {
    if rates.is_empty() { continue }
    said.push(
      "At {list(rates.map(rate => "+{rate}"), "or")}, the {correction.side.name} one would {fault}."
    )
  }

  said
}
