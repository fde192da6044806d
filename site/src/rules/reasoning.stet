// Works out why a column's step holds, as a chain of limits on how far its two spikes reach.
import ./ice { Shaft, Side, Spike, Winter, all_rates }
import ./notes { Note }
import ./step { Outcome, Step }

// Ice belongs to one spike if the other can't reach it, or couldn't without closing the column.
pub type Cause = air(Note) | far_ice(Note) | open_ice(Note) | open(Winter) | joined(Winter)

pub table Cause.winter(self) -> Winter {
  :air(note)      => note.winter
  :far_ice(note)  => note.winter
  :open_ice(note) => note.winter
  :open(winter)   => winter
  :joined(winter) => winter
}

pub fn Cause.keeps_short(self) -> Bool { self is :air(_) | :open(_) }

// In its cause's winter, one spike reaches at most, or at least, this many cells.
pub data Limit { cause: Cause, side: Side, cells: Int }

pub fn Limit.allows(self, spike: Spike) -> Bool {
  reach = spike.reach(@cause.winter())
  if @cause.keeps_short() { reach <= @cells } else { reach >= @cells }
}

pub fn opposite(side: Side) -> Side {
  if side == :hanging { :rising } else { :hanging }
}

// How long a spike has to be to fill this row.
pub fn distance(shaft: Shaft, side: Side, row: Int) -> Int {
  if side == :hanging { row - shaft.top + 1 } else { shaft.bottom() - row }
}

// The limits that have been drawn so far, and the spikes that they leave on each side.
pub data Chain { shaft: Shaft, limits: List<Limit>, spikes: List<List<Spike>> }

fn Chain.new(shaft: Shaft) -> Chain {
  var spikes = List<Spike>()
  for start in 1..shaft.height {
    for rate in all_rates { spikes.push(Spike { start, rate }) }
  }

  Chain { shaft, limits: [], spikes: [spikes, spikes] }
}

pub fn Chain.least(self, side: Side, winter: Winter) -> Int {
  @spikes[Int(side)].map(spike => spike.reach(winter)).min() else panic("no spike is left")
}

pub fn Chain.most(self, side: Side, winter: Winter) -> Int {
  @spikes[Int(side)].map(spike => spike.reach(winter)).max() else panic("no spike is left")
}

// Adds the limit that the cause puts on one spike, if there is one.
fn Chain.heed(edit self, cause: Cause, side: Side) {
  (other, winter) = (opposite(side), cause.winter())
  cells = match cause {
    :air(note) => distance(@shaft, side, note.row) - 1
    :far_ice(note) if @most(other, winter) < distance(@shaft, other, note.row) =>
      distance(@shaft, side, note.row)
    :open_ice(note) if @least(side, winter) + 1 == distance(@shaft, side, note.row) =>
      distance(@shaft, side, note.row)
    :open(_) => @shaft.height - 1 - @least(other, winter)
    :joined(_) => @shaft.height - @most(other, winter)
    else => return
  }

  @add(Limit { cause, side, cells })
}

// A limit is only worth stating if it rules out some spikes, and leaves others.
fn Chain.add(edit self, limit: Limit) {
  left = @spikes[Int(limit.side)].filter(spike => limit.allows(spike))
  if left.is_empty() or left.size == @spikes[Int(limit.side)].size { return }
  @spikes[Int(limit.side)] = left
  @limits.push(limit)
}

// The spike that's sure to fill the note's cell.
pub fn Chain.owner(self, note: Note) -> Side? {
  Side.all.first_where(side => @least(side, note.winter) >= distance(@shaft, side, note.row))
}

fn Chain.gives(self, outcome: Outcome) -> Bool {
  match outcome {
    :conclusion(said) => @spikes[Int(said.side)].all(spike => said.finding.allows(spike))
    :cells(notes) => notes.all(note => match note.matter {
      :ice => @owner(note) is not none
      :air => Side.all.all(side => @most(side, note.winter) < distance(@shaft, side, note.row))
    })
  }
}

fn cause_of(note: Note) -> Cause {
  if note.matter == :air { :air(note) } else { :far_ice(note) }
}

fn causes(shaft: Shaft, uses: [Note]) -> List<Cause> {
  var found = uses.map(note => cause_of(note))
  last_open = if shaft.known_pillar == :second { Winter.first } else { Winter.second }
  for note in uses {
    if note.matter == :ice and note.winter.number <= last_open.number {
      found.push(:open_ice(note))
    }
  }

  found.push(:open(last_open))
  if shaft.known_pillar is some(winter) { found.push(:joined(winter)) }
  found
}

// Draws limits until they give the outcome, and then drops those that it can do without.
fn find_chain(shaft: Shaft, uses: [Note], outcome: Outcome) -> Chain? {
  var chain = Chain(shaft)
  while not chain.gives(outcome) {
    drawn = chain.limits.size
    for cause in causes(shaft, uses) {
      for side in Side.all { chain.heed(cause, side) }
    }

    if chain.limits.size == drawn { return none }
  }

  for spare in reverse 0..chain.limits.size {
    var shorter = Chain(shaft)
    for at, limit in chain.limits {
      if at != spare { shorter.heed(limit.cause, limit.side) }
    }

    if shorter.gives(outcome) { chain = shorter }
  }

  chain
}

// Where some ice could be either spike's, both may give the same cells. `reaches` has the least
// that each would reach in those cells' winter. The rare step that's neither takes trial and error.
pub type Reasoning = chain(Chain) | either_spike(ice: Note, reaches: List<Int>) | trial

pub fn reason_out(shaft: Shaft, uses: [Note], outcome: Outcome) -> Reasoning {
  if find_chain(shaft, uses, outcome) is some(chain) { return :chain(chain) }
  :cells(settled) = outcome else return :trial
  for note in uses.filter(it => it.matter == :ice) {
    reaches = Side.all.map(side => suppose(shaft, uses, note, side).least(side, settled[0].winter))
    are_filled = settled.all(
      it => it.matter == :ice
        and Side.all.all(side => reaches[Int(side)] >= distance(shaft, side, it.row))
    )
    if are_filled { return :either_spike(note, reaches) }
  }

  :trial
}

// What the notes say, if this ice is one spike's.
fn suppose(shaft: Shaft, uses: [Note], owned: Note, owner: Side) -> Chain {
  var chain = Chain(shaft)
  for note in uses.sorted_by(it => it.matter == :ice) {
    for side in Side.all { chain.heed(cause_of(note), side) }
  }

  chain.add(Limit { cause: :far_ice(owned), side: owner, cells: distance(shaft, owner, owned.row) })
  chain
}

pub fn Reasoning.uses_tag(self) -> Bool {
  match self {
    :chain(chain) => chain.limits.any(limit => limit.cause is not :air(_) | :far_ice(_))
    :either_spike(_, _) => false
    :trial => true
  }
}

// The winter that a step is about. For a conclusion, that's the latest from which it uses a note,
// except that a start is shown in winter 1 if it uses any from then.
pub fn winter_of(step: Step, shafts: [Shaft]) -> Winter {
  :conclusion(said) = step.outcome else return step.settles()[0].winter
  if said.finding is :starts(_, _) and step.uses.any(it => it.winter == :first) { return :first }
  if step.uses.max_by(it => it.winter.number) is some(latest) { return latest.winter }

  shaft = shafts[said.column]
  tag_winter = shaft.known_pillar else Winter.second
  chain = find_chain(shaft, [], step.outcome) else return tag_winter
  chain.limits.last()?.cause.winter() else tag_winter
}
