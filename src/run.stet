// Some of a budget's lines, grouped by purpose and packed. A budget is nearly all in runs while
// it's read, so they decide how much memory a build takes.

import ./spellings { Spelling }

// Lines before they're packed, with a list for each of their columns.
pub data Lines {
  departments: List<Spelling> = [],
  purposes: List<Spelling> = [],
  cents: List<Int> = [],
}

pub fn Lines.size(self) -> Size { @cents.size }

pub fn Lines.extend(edit self, departments: [Spelling], purposes: [Spelling], cents: [Int]) {
  require departments.size == cents.size, purposes.size == cents.size

  @departments.extend(departments)
  @purposes.extend(purposes)
  @cents.extend(cents)
}

pub fn Lines.clear(edit self) {
  @departments.clear()
  @purposes.clear()
  @cents.clear()
}

// If they all fit, lines are narrow: the cents and then the department, in one 48-bit number.
// Otherwise each has 8 bytes of cents and 4 of department.
const narrow_size = 6
const wide_size = 12

type BitCount = Int where 0 <= it <= 32

// `starts` has the number of each purpose's first line, and then the number of lines.
pub type Run { starts: List<u32>, packed: List<u8>, is_narrow: Bool, department_bits: BitCount }

// The counts are of the spellings that the lines may have.
pub simd fn Run.new(lines: Lines, department_count: u32, purpose_count: Size) -> Run {
  // A counting sort. Each purpose's place moves from its start to its end, which is the next one's
  // start.
  var starts = List.filled(purpose_count + 2, u32(0)), widest = 0
  for purpose in lines.purposes { starts[Int(purpose) + 2] += 1 }
  for cents in lines.cents { widest |= cents ^ (cents >> 63) }
  for purpose in 2..starts.size { starts[purpose] += starts[purpose - 1] }

  department_bits = u64(department_count).bit_width()
  is_narrow = 1 + u64(widest).bit_width() + department_bits <= 8 * narrow_size
  var packed = List.filled(lines.size() * line_size(is_narrow) + 2, u8(0))
  places = lines.purposes.map(purpose => {
    edit next = starts[Int(purpose) + 1]
    next += 1
    next - 1
  })

  for at, place in places {
    (department, cents) = (lines.departments[at], lines.cents[at])
    if is_narrow {
      both = cents * (1 << department_bits) + department
      edit room = packed[Int(place) * narrow_size..][..narrow_size]
      room.store_le32(0, u32.wrap(both))
      room.store_le16(4, u16.wrap(both >> 32))
    } else {
      edit room = packed[Int(place) * wide_size..][..wide_size]
      room.store_le64(0, u64.wrap(cents))
      room.store_le32(8, department)
    }
  }

  starts.pop()
  Run { starts, packed, is_narrow, department_bits }
}

fn line_size(is_narrow: Bool) -> Size {
  if is_narrow { narrow_size } else { wide_size }
}

// Adds to each purpose's count.
pub fn Run.count_lines(self, edit counts: [Size]) {
  for purpose in 0..@starts.size - 1 { counts[purpose] += @starts[purpose + 1] - @starts[purpose] }
}

// Returns the lines of a purpose, which may have first been seen after this run was made.
pub inline fn Run.lines_of(self, purpose: Spelling) -> Group {
  known = min(Int(purpose) + 1, @starts.size - 1)
  (start, end) = (Int(@starts[min(purpose, known)]), Int(@starts[known]))
  packed = @packed[start * line_size(@is_narrow)..]
  Group { size: end - start, packed, is_narrow: @is_narrow, department_bits: @department_bits }
}

pub type Group { pub readonly size: Size, packed: [u8], is_narrow: Bool, department_bits: BitCount }

// Unpacks the lines, and has `number_of` renumber their departments.
pub inline fn Group.unpack(
  self,
  number_of: fn(Int) -> u32,
  edit departments: [u32],
  edit cents: [Int],
) {
  require departments.size == @size, cents.size == @size

  (packed, department_bits) = (@packed, @department_bits)
  if @is_narrow {
    for at in 0..@size {
      both = Int.wrap(packed.load_le64(at * narrow_size) <<% 16) >> 16
      departments[at] = number_of(both & ((1 << department_bits) - 1))
      cents[at] = both >> department_bits
    }
  } else {
    for at in 0..@size {
      departments[at] = number_of(packed.load_le32(at * wide_size + 8))
      cents[at] = Int.wrap(packed.load_le64(at * wide_size))
    }
  }
}

pub inline fn Group.prefetch(self) {
  for line in 0..3 { @packed.prefetch(64 * line) }
}
