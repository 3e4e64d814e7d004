// Reads the lines of a layout and of a log. In both, words are separated by spaces or tabs, and a
// line is skipped if it's blank or begins with #. A later # is ordinary, as slots' names have them.
// Byte-order marks at the start of a line are ignored.

pub module

must only panic explicitly

import ./tally { Event, Layout, Location, Rank }

const byte_order_mark = "\u{feff}"

pub table Problem | message: LogLine {
  not_utf8        | "the line isn't UTF-8"
  bad_line_end    | "a line must end with LF or CR LF"
  several_lines   | "expected one line at a time"
  zero_byte       | "the line has a zero byte, so the file is damaged or isn't UTF-8"
  not_an_event    | "expected SEQUENCE SLOT RANK"
  bad_sequence    | "a sequence number must be a whole number from 0 to 2^64 - 1"
  bad_rank        | "a rank must be a whole number that fits in 64 bits"
  repeated_slot   | "this slot is already in the layout"
  repeated_rank   | "a rank is listed twice"
}

// Adds a line such as "A1 0 1", which is a slot and then its ranks. An empty slot has none.
pub fn add_layout_line(edit layout: Layout, line: [u8]) fails Problem {
  spec content = unmarked(line)

  claim if fails { identical(layout, old layout) }
  claim if succeeds { is_one_line(content) }

  // A line adds its slot, with just the ranks that it lists, and never replaces an earlier slot.
  claim every name, ranks in old layout { identical(layout.get(name), some(ranks)) }
  claim if is_skipped(content) {
    identical(layout, old layout)
  } else if succeeds {
    layout.size == (old layout).size + 1 and any name, ranks in layout {
      not (old layout).has(name) and lists_slot(content.word_list(), name, ranks)
    }
  }

  words = words_of(without_marks(line))
  name = words.first() else return
  if layout.has(name) { fail :repeated_slot }

  var ranks = Set<Rank>()
  for done, word in words[1..] {
    invariant ranks.size == done
    invariant every i in 1..=done {
      any rank in ranks { parsed_int(words[i]) == rank }
    }

    invariant every rank in ranks {
      any i in 1..=done { parsed_int(words[i]) == rank }
    }

    if not ranks.add(rank_of(word)) { fail :repeated_rank }
  }

  prove lists_slot(content.word_list(), name, ranks)
  layout[name] = ranks
}

spec fn lists_slot(words: [List<u8>], name: Str, ranks: Set<Rank>) -> Bool {
  words.size == 1 + ranks.size
    and words[0] == name.bytes
    and (every i in 1..words.size {
      any rank in ranks { parsed_int(words[i]) == rank }
    })
    and (every rank in ranks {
      any i in 1..words.size { parsed_int(words[i]) == rank }
    })
}

// Reads a line such as "17 A1 0". Returns none for a blank line or a comment.
pub fn log_line(line: [u8]) -> Event? fails Problem {
  spec content = unmarked(line)
  spec parts = content.word_list()

  // A comment never hides other lines, or the place where they were lost.
  claim if succeeds { is_one_line(content) }

  // Only a blank line or a comment is skipped. Any other is refused, or is read as it's written.
  claim if succeeds { (result is none) == is_skipped(content) }
  claim if succeeds and result is some(event) {
    parts.size == 3
      and value_of_digits(parts[0], 10) == event.sequence
      and parts[1] == event.location.slot.bytes
      and parsed_int(parts[2]) == event.location.rank
  }

  // A well-formed line is never refused.
  claim if content.utf8() is not none and is_one_line(content) and is_event(parts) { succeeds }

  words = words_of(without_marks(line))
  if words.is_empty() { return none }

  // A fourth word is refused because it might be a count, and ignoring that would hide errors.
  [number, slot, rank] = words else fail :not_an_event
  sequence = number.to_u64() else fail :bad_sequence
  Event { sequence, location: Location { slot, rank: rank_of(rank) } }
}

spec fn is_event(words: [List<u8>]) -> Bool {
  words.size == 3
    and words[0].size > 0
    and (every c in words[0] { c is '0'..='9' })
    and value_of_digits(words[0], 10) < 1 << 64
    and parsed_int(words[2]) is some(rank)
    and -(1 << 63) <= rank < 1 << 63
}

spec fn is_one_line(line: [u8]) -> Bool {
  not line.has(0) and not line.trim().has('\r') and not line.trim().has('\n')
}

spec fn is_skipped(line: [u8]) -> Bool {
  line.word_list().is_empty() or line.trim_start().starts_with("#")
}

spec fn unmarked(line: [u8]) -> [u8] {
  if line.starts_with("\u{feff}") { unmarked(line[3..]) } else { line }
}

// Files that were joined each bring their own mark, and an empty one brings nothing else.
fn without_marks(line: [u8]) -> [u8] {
  claim result == unmarked(line)

  var content = line
  while content.strip_prefix(byte_order_mark) is some(rest) { content = rest }

  content
}

fn words_of(line: [u8]) -> List<Str> fails Problem {
  claim if succeeds { is_one_line(line) }
  claim if succeeds { result.is_empty() == is_skipped(line) }
  claim if succeeds and not is_skipped(line) {
    result.size == line.word_list().size
      and every i, word in result { word.bytes == line.word_list()[i] }
  }

  // Each of these could make many lines pass for one long comment. A crash can leave zeros in place
  // of a block of lines, and a log whose lines end with just CR arrives as one line.
  if line.has(0) { fail :zero_byte }
  if line.trim().has('\n') { fail :several_lines }
  if line.trim().has('\r') { fail :bad_line_end }
  if line.trim_start().starts_with("#") { return [] }
  text = line.utf8() else fail :not_utf8
  text.words().list()
}

// A sign is accepted, since logs use -1 for a rank that they couldn't identify.
fn rank_of(word: Str) -> Rank fails Problem { word.to_int() else fail :bad_rank }
