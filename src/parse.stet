// Reads the lines of a layout and of a log. In both, words are separated by spaces or tabs, and a
// line is skipped if it's blank or begins with #. A later # is ordinary, as slots' names have them.

must only panic explicitly

import ./tally { Event, Layout, Location, Rank }

pub table Problem | message: LogLine {
  not_utf8        | "the line isn't UTF-8"
  bad_line_end    | "a line must end with LF or CR LF"
  not_an_event    | "expected SEQUENCE SLOT RANK"
  bad_sequence    | "a sequence number must be a whole number from 0 to 2^64 - 1"
  bad_rank        | "a rank must be a whole number that fits in 64 bits"
  repeated_slot   | "this slot is already in the layout"
  repeated_rank   | "a rank is listed twice"
}

// Adds a line such as "A1 0 1", which is a slot and then its ranks. An empty slot has none.
pub fn add_layout_line(edit layout: Layout, line: [u8]) fails Problem {
  claim if fails { identical(layout, old layout) }

  words = words_of(line)
  name = words.first() else return
  if layout.has(name) { fail :repeated_slot }

  var ranks = Set<Rank>()
  for word in words[1..] {
    if not ranks.add(rank_of(word)) { fail :repeated_rank }
  }

  layout[name] = ranks
}

// Reads a line such as "17 A1 0". Returns none for a blank line or a comment.
pub fn log_line(line: [u8]) -> Event? fails Problem {
  words = words_of(line)
  if words.is_empty() { return none }

  // A fourth word is refused because it might be a count, and ignoring that would hide errors.
  [number, slot, rank] = words else fail :not_an_event
  sequence = number.to_u64() else fail :bad_sequence
  Event { sequence, location: Location { slot, rank: rank_of(rank) } }
}

fn words_of(line: [u8]) -> List<Str> fails Problem {
  // A log whose lines end with just CR arrives as one line, which could pass for one long comment.
  if line.trim().has('\r') { fail :bad_line_end }
  if line.trim_start().starts_with("#") { return [] }
  text = line.utf8() else fail :not_utf8
  text.words().list()
}

// A sign is accepted, since logs use -1 for a rank that they couldn't identify.
fn rank_of(word: Str) -> Rank fails Problem { word.to_int() else fail :bad_rank }
