fn event(sequence: u64, slot: Str, rank: Int) -> Event {
  Event { sequence, location: Location { slot, rank } }
}

test "each event of a stream is counted, or is in the figure for why it wasn't" {
  var burn_in = BurnIn.new(Map.of_pairs([("A1", Set.of([0, 1]))]))
  stream = [
    event(1, "C1", 0),  // It's outside the layout, so it doesn't use up its number.
    event(1, "A1", 0),
    event(1, "A1", 0),
    event(1, "A1", 1),
    event(1, "A1", 1),  // A conflict that's repeated is still a conflict,
    event(1, "C1", 0),  // and the same goes for an event outside the layout.
    event(2, "A1", 2),
  ]
  for entry in stream { _ = burn_in.record(entry) }

  expect burn_in.tally.errors == 1
  expect burn_in.uncounted == Uncounted { repeated: 1, conflicting: 2, outside_layout: 3 }
}
