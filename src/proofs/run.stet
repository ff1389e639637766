// Where a run has each line, and what its bytes are there.

part of run

spec fn count_of(lines: [Line], purpose: Int) -> Int {
  lines.count(line => line.purpose == purpose)
}

spec fn count_below(lines: [Line], purpose: Int) -> Int {
  lines.count(line => line.purpose < purpose)
}

spec fn place_of(lines: [Line], at: Int) -> Int {
  require 0 <= at < lines.size

  count_below(lines, lines[at].purpose) + count_of(lines[..at], lines[at].purpose)
}

spec fn are_starts(starts: [u32], lines: [Line]) -> Bool {
  starts.size > 0
    and (every purpose in 0..starts.size { starts[purpose] == count_below(lines, purpose) })
    and every line in lines { line.purpose < starts.size - 1 }
}

proof fn one_more(lines: [Line], at: Int, purpose: Int) {
  require 0 <= at < lines.size
  claim count_of(lines[..at + 1], purpose)
    == count_of(lines[..at], purpose) + Int(lines[at].purpose == purpose)
}

proof fn next_start(lines: [Line], purpose: Int) {
  claim count_below(lines, purpose + 1) == count_below(lines, purpose) + count_of(lines, purpose)
}

proof fn places_differ(lines: [Line], first: Int, second: Int) {
  require 0 <= first < second < lines.size
  claim place_of(lines, first) != place_of(lines, second)
  claim 0 <= place_of(lines, first)

  place_is_in_group(lines, first)
  (a, b) = (Int(lines[first].purpose), Int(lines[second].purpose))
  if a == b { one_more(lines, first, a) }
}

proof fn place_is_in_group(lines: [Line], at: Int) {
  require 0 <= at < lines.size

  spec purpose = Int(lines[at].purpose)
  claim count_below(lines, purpose)
    <= place_of(lines, at)
    < count_below(lines, purpose + 1)
    <= lines.size
}

// Reads a signed number from 6 bytes.
spec fn narrow_at(packed: [u8], at: Int) -> Int {
  require 0 <= at, at + narrow_size <= packed.size

  high = Int(packed.load_le16(at + 4))
  Int(packed.load_le32(at)) + (1 << 32) * if high < 1 << 15 { high } else { high - (1 << 16) }
}

spec fn holds_line(
  packed: [u8],
  is_narrow: Bool,
  owner_bits: BitCount,
  place: Int,
  line: Line,
) -> Bool {
  place >= 0
    and if is_narrow {
      place * narrow_size + 8 <= packed.size
        and line.owner < 1 << owner_bits
        and narrow_at(packed, place * narrow_size) == line.cents * (1 << owner_bits) + line.owner
    } else {
      (place + 1) * wide_size <= packed.size
        and Int.wrap(packed.load_le64(place * wide_size)) == line.cents
        and packed.load_le32(place * wide_size + 8) == line.owner
    }
}

spec fn fits_narrow(owner: Int, cents: Int, owner_bits: BitCount) -> Bool {
  owner < 1 << owner_bits and -(1 << 47) <= cents * (1 << owner_bits) + owner < 1 << 47
}

proof fn is_narrow_enough(line: Line, widest: Int, owner_count: u32, owner_bits: BitCount) {
  require 0 <= widest <= Int.max_value(),
    -widest - 1 <= line.cents <= widest,
    line.owner < owner_count
  require owner_bits == u64(owner_count).bit_width()
  require 1 + u64(widest).bit_width() + owner_bits <= 8 * narrow_size
  claim fits_narrow(line.owner, line.cents, owner_bits)

  prove line.owner < 1 << owner_bits by bits
  prove widest < 1 << (47 - owner_bits) by bits
  prove fits_narrow(line.owner, line.cents, owner_bits) by { cases owner_bits }
}

proof fn narrow_comes_apart(both: Int, line: Line, owner_bits: BitCount) {
  require -(1 << 47) <= both < 1 << 47, line.owner < 1 << owner_bits
  require both == line.cents * (1 << owner_bits) + line.owner
  claim both & ((1 << owner_bits) - 1) == line.owner and both >> owner_bits == line.cents by {
    cases owner_bits
  }
}

spec fn is_same_outside(before: [u8], after: [u8], start: Int, size: Int) -> Bool {
  after.size == before.size
    and every at in 0..after.size { start <= at < start + size or after[at] == before[at] }
}

proof fn line_stays(
  before: [u8],
  after: [u8],
  is_narrow: Bool,
  owner_bits: BitCount,
  place: Int,
  line: Line,
  written: Int,
) {
  require holds_line(before, is_narrow, owner_bits, place, line), place != written
  require if is_narrow {
    is_same_outside(before, after, written * narrow_size, narrow_size)
  } else {
    is_same_outside(before, after, written * wide_size, wide_size)
  }

  claim holds_line(after, is_narrow, owner_bits, place, line)
}

// Those of the first `count` lines that have a purpose are in order, from that purpose's start.
proof fn group_is_packed(
  packed: [u8],
  is_narrow: Bool,
  owner_bits: BitCount,
  lines: [Line],
  purpose: Int,
  count: Int,
) {
  require 0 <= count <= lines.size
  require every at, line in lines {
    holds_line(packed, is_narrow, owner_bits, place_of(lines, at), line)
  }

  claim every at, line in with_purpose(lines[..count], purpose) {
    holds_line(packed, is_narrow, owner_bits, count_below(lines, purpose) + at, line)
  }

  decreases count

  if count > 0 {
    group_is_packed(packed, is_narrow, owner_bits, lines, purpose, count - 1)
    (earlier, last) = (with_purpose(lines[..count - 1], purpose), lines[count - 1])
    prove with_purpose(lines[..count], purpose)
      == if last.purpose == purpose { earlier + [last] } else { earlier }
  }
}
