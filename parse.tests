fn layout_of(lines: [Str]) -> Layout {
  var layout: Layout = Map()
  for line in lines { add_layout_line(edit layout, line) }
  layout
}

fn event(sequence: u64, slot: Str, rank: Rank) -> Event {
  Event { sequence, location: Location { slot, rank } }
}

test "a layout keeps its slots and ranks in order" {
  layout = layout_of(["# slot, ranks", "B1 5 4", "", "\tMC#0_DIMM#1   0 ", "A2"])
  expect layout.keys() == ["B1", "MC#0_DIMM#1", "A2"]
  expect layout.values().map(ranks => ranks.keys()) == [[5, 4], [0], []]
}

test "a layout with a mistake is refused" {
  expect layout_of(["A1 0", "A1 1"]) fails :repeated_slot
  expect layout_of(["A1 0 1 00"]) fails :repeated_rank
  expect layout_of([each("A1 0,1", "A1 0 # first", "17 A1 0")]) fails :bad_rank
}

test "a log line is a sequence number, a slot and a rank" {
  expect log_line(each("17 A1 0", " 017\tA1  00 \r")) == event(17, "A1", 0)
  expect log_line("18446744073709551615 MC#0 -1") == event(u64.max_value(), "MC#0", -1)
}

test "blank lines and comments have no event" {
  expect log_line(each("", " \t", "# 17 A1 0", "  #17 A1 0")) is none
  expect log_line(['#', 0xff]) is none
}

test "a log line that isn't an event is refused" {
  expect log_line(each("17", "17 A1", "17 A1 0 5")) fails :not_an_event
  expect log_line(each("x A1 0", "-1 A1 0", "18446744073709551616 A1 0")) fails :bad_sequence
  expect log_line(each("17 A1 x", "17 A1 0.5", "17 A1 9223372036854775808")) fails :bad_rank
  expect log_line(['1', ' ', 0xff, ' ', '0']) fails :not_utf8
}

test "a comment can't swallow a log whose lines end with just CR" {
  expect log_line("# burn-in\r1 A1 0\r") fails :bad_line_end
}

test "several lines can't pass for one" {
  expect log_line("# burn-in\n1 A1 0\n") fails :several_lines
  expect layout_of(["A1 0\n1 2"]) fails :several_lines
}

test "any event reads back from its line" (sequence: u64, slot: u16, rank: Rank) {
  expect log_line("{sequence} DIMM#{slot} {rank}") == event(sequence, "DIMM#{slot}", rank)
}

test "no line is silently skipped, unless it's blank or a comment" (line: List<u8>) {
  found = log_line(line) catch _ { return }
  expect found is not none or without_marks(line).trim().first() is none | some('#')
}
