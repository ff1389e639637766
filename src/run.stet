// Some of a budget's lines, grouped by purpose and packed. A budget is nearly all in runs while
// it's read, so they decide how much memory a build takes.

part proofs/run

import ./spellings { Spelling }

// What a line is filed under, besides its purpose: the spelling of its department, or in a dated
// budget, the number of its slot (src/slots.stet).
pub type Owner = u32

pub data Line { owner: Owner = 0, purpose: Spelling = 0, cents: Int = 0 }

// Lines before they're packed, with a list for each of their columns.
pub type Lines {
  pub readonly owners: List<Owner> = [],
  pub readonly purposes: List<Spelling> = [],
  pub readonly cents: List<Int> = [],
}
  claim @owners.size == @cents.size and @purposes.size == @cents.size

pub fn Lines.new() -> Lines { Lines {} }

pub spec fn Lines.all(self) -> List<Line> { lines_from(@owners, @purposes, @cents) }

pub spec fn lines_from(owners: [Owner], purposes: [Spelling], cents: [Int]) -> List<Line> {
  range_list(0, cents.size).map(at => Line {
    owner: owners.get(at) else 0,
    purpose: purposes.get(at) else 0,
    cents: (cents.get(at) else 0).clamp(Int.min_value(), Int.max_value()),
  })
}

pub fn Lines.size(self) -> Size { @cents.size }

pub fn Lines.extend(edit self, owners: [Owner], purposes: [Spelling], cents: [Int]) {
  require owners.size == cents.size, purposes.size == cents.size
  claim @all() == (old self).all() + lines_from(owners, purposes, cents)

  @owners.extend(owners)
  @purposes.extend(purposes)
  @cents.extend(cents)
}

pub fn Lines.clear(edit self) {
  @owners.clear()
  @purposes.clear()
  @cents.clear()
}

// If they all fit, lines are narrow: the cents and then the owner, in one 48-bit number.
// Otherwise each has 8 bytes of cents and 4 of owner.
const narrow_size = 6
const wide_size = 12

type BitCount = Int where 0 <= it <= 32

// `starts` has the number of each purpose's first line, and then the number of lines.
pub type Run {
  starts: List<u32>,
  packed: List<u8>,
  is_narrow: Bool,
  owner_bits: BitCount,
  // The lines that it was made from.
  pub readonly lines: ProofOnly<List<Line>>,
}
  claim are_starts(@starts, @lines)
  claim every at, line in @lines {
    holds_line(@packed, @is_narrow, @owner_bits, place_of(@lines, at), line)
  }

pub spec fn with_purpose(lines: [Line], purpose: Int) -> List<Line> {
  lines.filter(line => line.purpose == purpose)
}

// The counts are of the owners and the purposes that the lines may have.
pub simd fn Run.new(lines: Lines, owner_count: u32, purpose_count: Size) -> Run {
  proved require every line in lines.all() {
    line.owner < owner_count and line.purpose < purpose_count
  }

  claim result.lines == lines.all()

  var widest = 0
  for at, cents in lines.cents {
    invariant widest >= 0 and every done in 0..at { -widest - 1 <= lines.cents[done] <= widest }

    prove widest | (cents ^ (cents >> 63)) >= widest
      and widest | (cents ^ (cents >> 63)) >= max(cents, -cents - 1) by bits
    widest |= cents ^ (cents >> 63)
  }

  owner_bits = u64(owner_count).bit_width()
  is_narrow = 1 + u64(widest).bit_width() + owner_bits <= 8 * narrow_size
  var packed = List.filled(lines.size() * line_size(is_narrow) + 2, u8(0))
  spec all = lines.all()
  (starts, places) = sort(lines, purpose_count)
  for at, place in places {
    invariant packed.size == lines.cents.size * line_size(is_narrow) + 2
    invariant every done in 0..at {
      holds_line(packed, is_narrow, owner_bits, place_of(all, done), all[done])
    }

    spec before = packed
    prove all[at].owner == lines.owners[at] and all[at].cents == lines.cents[at]
    if is_narrow {
      proof is_narrow_enough(all[at], widest, owner_count, owner_bits)
      put_narrow(edit packed, place, owner_bits, lines.owners[at], lines.cents[at])
    } else {
      put_wide(edit packed, place, lines.owners[at], lines.cents[at])
    }

    prove every done in 0..at {
      holds_line(packed, is_narrow, owner_bits, place_of(all, done), all[done])
    } by {
      places_differ(all, done, at)
      line_stays(before, packed, is_narrow, owner_bits, place_of(all, done), all[done], place)
    }
  }

  Run { starts, packed, is_narrow, owner_bits, lines: proof_only(all) }
}

// A counting sort. Returns a run's starts, and each line's place in it.
inline fn sort(lines: Lines, purpose_count: Size) -> (List<u32>, List<u32>) {
  spec all = lines.all()
  proved require every line in all { line.purpose < purpose_count }
  claim are_starts(result.0, all)
  claim result.1.size == all.size and every at in 0..all.size { result.1[at] == place_of(all, at) }

  // Each purpose's place moves from its start to its end, which is the next one's start.
  var starts = List.filled(purpose_count + 2, u32(0))
  for at, purpose in lines.purposes {
    invariant every slot in 0..starts.size { starts[slot] == count_of(all[..at], slot - 2) }

    prove every slot in 0..starts.size {
      count_of(all[..at + 1], slot - 2) == count_of(all[..at], slot - 2) + Int(slot - 2 == purpose)
    } by {
      one_more(all, at, slot - 2)
    }

    starts[Int(purpose) + 2] += 1
  }

  for purpose in 2..starts.size {
    invariant every slot in 0..purpose { starts[slot] == count_below(all, slot - 1) }
    invariant every slot in purpose..starts.size { starts[slot] == count_of(all, slot - 2) }

    proof next_start(all, purpose - 2)
    starts[purpose] += starts[purpose - 1]
  }

  var places = List.filled(lines.size(), u32(0))
  for at, purpose in lines.purposes {
    invariant starts.size == purpose_count + 2 and places.size == all.size
    invariant every slot in 0..starts.size {
      starts[slot] == count_below(all, slot - 1) + count_of(all[..at], slot - 1)
    }

    prove every slot in 0..starts.size {
      count_of(all[..at + 1], slot - 1) == count_of(all[..at], slot - 1) + Int(slot - 1 == purpose)
    } by {
      one_more(all, at, slot - 1)
    }

    edit next = starts[Int(purpose) + 1]
    places[at] = next
    next += 1
  }

  starts.pop()
  (starts, places)
}

inline fn put_narrow(
  edit packed: [u8],
  place: u32,
  owner_bits: BitCount,
  owner: Owner,
  cents: Int,
) {
  proved require fits_narrow(owner, cents, owner_bits), Int(place) * narrow_size + 8 <= packed.size
  claim holds_line(packed, true, owner_bits, place, Line { owner, cents })
  claim is_same_outside(old packed, packed, Int(place) * narrow_size, narrow_size)

  both = cents * (1 << owner_bits) + owner
  at = Int(place) * narrow_size
  edit room = packed[at..][..narrow_size]
  room.store_le32(0, u32.wrap(both))
  room.store_le16(4, u16.wrap(both >> 32))
}

inline fn put_wide(edit packed: [u8], place: u32, owner: Owner, cents: Int) {
  claim holds_line(packed, false, 0, place, Line { owner, cents })
  claim is_same_outside(old packed, packed, Int(place) * wide_size, wide_size)

  edit room = packed[Int(place) * wide_size..][..wide_size]
  room.store_le64(0, u64.wrap(cents))
  room.store_le32(8, owner)
}

fn line_size(is_narrow: Bool) -> Size {
  if is_narrow { narrow_size } else { wide_size }
}

// Adds to each purpose's count.
pub fn Run.count_lines(self, edit counts: [Size]) {
  claim every purpose in 0..counts.size {
    counts[purpose] == (old counts)[purpose] + with_purpose(@lines, purpose).size
  }

  for purpose in 0..@starts.size - 1 {
    invariant every other in 0..counts.size {
      counts[other]
        == (old counts)[other] + if other < purpose { count_of(@lines, other) } else { 0 }
    }

    counts[purpose] += @starts[purpose + 1] - @starts[purpose]
  }
}

// Returns the lines of a purpose, which may have first been seen after this run was made.
pub inline fn Run.lines_of(self, purpose: Spelling) -> Group {
  claim result.lines == with_purpose(@lines, purpose)

  known = min(Int(purpose) + 1, @starts.size - 1)
  (start, end) = (Int(@starts[min(purpose, known)]), Int(@starts[known]))
  packed = @packed[start * line_size(@is_narrow)..]
  spec lines = with_purpose(@lines, purpose)
  proof next_start(@lines, purpose)
  prove start == count_below(@lines, purpose) and end - start == lines.size
  proof group_is_packed(@packed, @is_narrow, @owner_bits, @lines, purpose, @lines.size)

  Group {
    size: end - start,
    packed,
    is_narrow: @is_narrow,
    owner_bits: @owner_bits,
    lines: proof_only(lines),
  }
}

pub type Group {
  pub readonly size: Size,
  packed: [u8],
  is_narrow: Bool,
  owner_bits: BitCount,
  pub readonly lines: ProofOnly<List<Line>>,
}
  claim @size == @lines.size
  claim every at, line in @lines { holds_line(@packed, @is_narrow, @owner_bits, at, line) }

// Unpacks the lines, with the position that `position_of` gives for each one's owner.
pub inline fn Group.unpack(
  self,
  position_of: fn(Int) -> u32,
  edit positions: [u32],
  edit cents: [Int],
) {
  require positions.size == @size, cents.size == @size
  claim every at, line in @lines {
    positions[at] == position_of(line.owner) and cents[at] == line.cents
  }

  (packed, owner_bits) = (@packed, @owner_bits)
  if @is_narrow {
    for at in 0..@size {
      invariant every done in 0..at {
        positions[done] == position_of(@lines[done].owner) and cents[done] == @lines[done].cents
      }

      both = Int.wrap(packed.load_le64(at * narrow_size) <<% 16) >> 16
      proof narrow_comes_apart(both, @lines[at], owner_bits)
      positions[at] = position_of(both & ((1 << owner_bits) - 1))
      cents[at] = both >> owner_bits
    }
  } else {
    for at in 0..@size {
      positions[at] = position_of(packed.load_le32(at * wide_size + 8))
      cents[at] = Int.wrap(packed.load_le64(at * wide_size))
    }
  }
}

pub inline fn Group.prefetch(self) {
  for line in 0..3 { @packed.prefetch(64 * line) }
}
