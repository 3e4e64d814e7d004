// Counts corrected errors for each rank, each slot and the whole machine.

pub module

must only panic explicitly

import maps

pub type Rank = Int
pub type Sequence = u64

// The ranks in each slot, by the slot's name. Reports keep this order.
pub type Layout = Map<Text, Set<Rank>>

pub data Location { slot: Text, rank: Rank }

// One corrected error.
pub data Event { sequence: Sequence, location: Location }

// What became of an event. Only the first case adds to the tallies.
pub type Outcome =
  | counted
  | repeated            // Its sequence number is already counted, in the same rank.
  | conflict(Location)  // Its sequence number is already counted, in this other rank.
  | outside_layout

pub type Slot { pub readonly ranks: Map<Rank, Size>, pub readonly errors: Size }
  // A slot's tally is the sum of its ranks' tallies.
  claim @errors == maps.sum(@ranks, errors => errors)

fn Slot.new(ranks: Set<Rank>) -> Slot {
  claim every rank: Rank { result.ranks.has(rank) == ranks.has(rank) }
  claim every _, errors in result.ranks { errors == 0 }
  claim result.errors == 0

  var zeros = Map<Rank, Size>()
  for rank in ranks { zeros[rank] = 0 }
  Slot { ranks: zeros, errors: 0 }
}

fn Slot.add_error(edit self, rank: Rank) {
  require @ranks.has(rank)

  @ranks[rank] += 1
  @errors += 1
}

pub type Tally {
  pub readonly slots: Map<Text, Slot>,
  pub readonly errors: Size,
  // The entries behind the tallies: where each sequence number was counted.
  pub readonly counted: Map<Sequence, Location>,
}
  // The machine's tally is the sum of its slots' tallies, and is the number of entries.
  claim @errors == maps.sum(@slots, slot => slot.errors)
  claim @errors == @counted.size

  // Each entry is in a rank of the layout, and a rank's tally is the number of its entries.
  claim every _, at in @counted { @slots.has(at.slot) and @slots[at.slot].ranks.has(at.rank) }
  claim every name, slot in @slots {
    every rank, errors in slot.ranks {
      errors == maps.count(@counted, at => at.slot == name and at.rank == rank)
    }
  }

pub fn Tally.new(layout: Layout) -> Tally {
  claim result.counted.is_empty()
  claim every at: Location {
    result.has(at) == (layout.get(at.slot) is some(ranks) and ranks.has(at.rank))
  }

  var slots = Map<Text, Slot>()
  for name, ranks in layout {
    invariant every done, slot in slots {
      layout.has(done) and every rank: Rank { slot.ranks.has(rank) == layout[done].has(rank) }
    }

    slots[name] = Slot.new(ranks)
  }

  Tally { slots, errors: 0, counted: Map() }
}

// Whether the layout has this rank.
pub fn Tally.has(self, at: Location) -> Bool { @errors_at(at) is not none }

// Returns a rank's tally, or none if the layout doesn't have that rank.
pub fn Tally.errors_at(self, at: Location) -> Size? {
  // Other claims rely on this lookup, so it's tied to the entries.
  claim if result is some(errors) {
    errors == maps.count(@counted, entry => entry.slot == at.slot and entry.rank == at.rank)
  }

  slot = try @slots.get(at.slot)
  slot.ranks.get(at.rank)
}

pub fn Tally.record(edit self, event: Event) -> Outcome {
  spec was = old self

  claim match result {
    :counted => was.has(event.location) and not was.counted.has(event.sequence)
    :repeated => was.counted.get(event.sequence) == event.location
    :conflict(first) => was.has(event.location)
      and was.counted.get(event.sequence) == first
      and first != event.location
    :outside_layout => not was.has(event.location)
  }

  // A counted event adds one to the rank that it names. No other rank changes, nor does the layout.
  claim if result is :counted {
    @counted.get(event.sequence) == event.location
      and was.errors_at(event.location) is some(before)
      and @errors_at(event.location) is some(after)
      and after == before + 1
  } else {
    identical(self, was)
  }

  claim every other: Location {
    other == event.location or @errors_at(other) == was.errors_at(other)
  }

  // No error goes missing: a real event has an entry, and no earlier entry is dropped or moved.
  claim if was.has(event.location) { @counted.has(event.sequence) }
  claim every sequence, at in was.counted { @counted.get(sequence) == at }

  at = event.location
  if not @has(at) { return :outside_layout }
  if @counted.get(event.sequence) is some(first) {
    return if first == at { :repeated } else { :conflict(first) }
  }

  @counted[event.sequence] = at
  @slots[at.slot].add_error(at.rank)
  @errors += 1
  :counted
}
