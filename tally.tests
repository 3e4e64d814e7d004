fn two_slots() -> Tally {
  Tally.new(Map.of_pairs([("A1", Set.of([0, 1])), ("B1", Set.of([0]))]))
}

fn event(sequence: Sequence, slot: Str, rank: Rank) -> Event {
  Event { sequence, location: Location { slot, rank } }
}

test "an event adds to its rank, its slot and the machine" {
  var tally = two_slots()
  expect tally.record(event(1, "A1", 0)) == :counted
  expect tally.record(event(2, "A1", 1)) == :counted
  expect tally.record(event(3, "A1", 1)) == :counted
  expect tally.record(event(4, "B1", 0)) == :counted

  expect tally.errors_at(Location { slot: "A1", rank: 0 }) == 1
  expect tally.errors_at(Location { slot: "A1", rank: 1 }) == 2
  expect tally.slots["A1"].errors == 3 and tally.slots["B1"].errors == 1
  expect tally.errors == 4
}

test "a sequence number is counted once, in the first rank that it's given" {
  var tally = two_slots()
  expect tally.record(event(7, "A1", 0)) == :counted
  expect tally.record(event(3, "A1", 0)) == :counted
  expect tally.record(event(7, "A1", 0)) == :repeated
  expect tally.record(event(7, "B1", 0)) == :conflict(Location { slot: "A1", rank: 0 })
  expect tally.errors == 2 and tally.slots["B1"].errors == 0
}

test "an event outside the layout isn't counted, and doesn't use up its number" {
  var tally = two_slots()
  stray = each(event(1, "C1", 0), event(1, "a1", 0), event(1, "B1", 1), event(1, "A1", -1))
  expect tally.record(stray) == :outside_layout
  expect tally.errors == 0 and tally.errors_at(stray.location) is none

  expect tally.record(event(1, "A1", 0)) == :counted
  expect tally.record(stray) == :outside_layout
  expect tally.errors == 1
}

test "a machine with no slots counts nothing" {
  var tally = Tally.new(Map())
  expect tally.record(event(1, "A1", 0)) == :outside_layout
  expect tally.errors == 0
}
