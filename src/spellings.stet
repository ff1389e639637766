// Numbers the different cells of a column. Millions of rows spell only thousands of paths, so each
// path is taken apart once, and after that costs one lookup.

part proofs/spellings

import masks { bitmask_x64, first_set_bit }
import ./rows { Cell, unquoted }

// This many bytes have to be readable after a cell's end, since it's read by whole blocks.
pub const slack = block_size

const block_size = 64
const block_words = block_size / 8

type Block = [u64; block_words]

// An entry is a cell's size in 8 bytes, its number in 4, and its bytes, and starts on a multiple of
// 8. A slot has an entry's position in eighths, or 0 if it's free.
const number_offset = 8
const cell_offset = 12
const entry_alignment = 8

// A cell that finds no free slot this near is left out of the table, and gets a new number each
// time. So cells that are made to collide cost some memory, but can't make lookups slow.
const max_probes = 64

// Few lookups should need a second probe, whose branch can't be predicted.
const slots_per_cell = 8

pub type Spelling = u32

pub type Spellings {
  slots: List<u32> = List.filled(16, u32(0)),
  // The entry for a free slot has a size that no cell does.
  entries: List<u8> = List.filled(entry_alignment + slack, u8(0xff)),
  starts: List<Size> = [],
  // The cell that each number stands for.
  pub readonly written: ProofOnly<List<List<u8>>> = proof_only([]),
}
  claim are_entries(@entries, @starts, @written)
  claim every slot in @slots { is_slot(@entries, @starts, slot) }

// Whether a number stands for this cell.
pub spec fn Spellings.spells(self, number: Int, cell: [u8]) -> Bool {
  0 <= number < @written.size and @written[number] == cell
}

pub fn Spellings.new() -> Spellings {
  claim result.written.size == 0

  Spellings {}
}

pub fn Spellings.size(self) -> Size {
  claim result == @written.size

  @starts.size
}

pub fn Spellings.text(self, spelling: Spelling) -> Text {
  claim spelling < @written.size and result.bytes == unquoted(@written[spelling])

  rows.cell_text(@cell(spelling))
}

// Numbers some cells of a stretch. A new cell is added only if its text is accepted, and otherwise
// this stops and returns none.
//
// Each step is taken for all the cells before the next, so that their waits for memory overlap.
pub simd fn Spellings.number_all(
  edit self,
  window: [u8],
  cells: [Cell],
  accept: fn(Str) -> Bool,
) -> List<Spelling>? {
  require window.size == rows.window_size

  // Two different cells never share a number, and no number changes its meaning.
  claim if result is some(numbers) {
    numbers.size == cells.size
      and every row, cell in cells { @spells(numbers[row], cell.within(window)) }
  }

  claim (old @written).is_prefix_of(@written)

  // Until the end, this holds each cell's first slot, and then what's in that slot.
  (slots, entries) = (@slots[..], @entries[..])
  var numbers = cells.map(cell => {
    home = hash(window[cell.start..], cell.size) & (slots.size - 1)
    slots.prefetch(home)
    u32(home)
  })

  for row, edit number in numbers {
    invariant every done in 0..row { is_slot(entries, @starts, numbers[done]) }

    number = slots[number]
    for line in 0..2 { entries.prefetch(Int(number) * entry_alignment + 64 * line) }
  }

  // The rows whose first slot wasn't theirs are left for a loop that can add to the table.
  var missed = List<Size>()
  for row, cell in cells {
    invariant every later in row..cells.size { is_slot(entries, @starts, numbers[later]) }
    invariant every done in 0..row {
      missed.has(done) or @spells(numbers[done], cells[done].within(window))
    }

    if number_if_at(entries, numbers[row], window[cell.start..], cell.size) is some(number) {
      numbers[row] = number
    } else {
      missed.push(row)
    }
  }

  for at, row in missed {
    invariant numbers.size == cells.size and (old @written).is_prefix_of(@written)
    invariant every done in 0..cells.size {
      missed[at..].has(done) or @spells(numbers[done], cells[done].within(window))
    }

    numbers[row] = try @number(window[cells[row].start..], cells[row].size, text => accept(text))
  }

  numbers
}

// Returns the number of the cell that's written as text[..size], as `number_all` does.
inline fn Spellings.number(
  edit self,
  text: [u8],
  size: Size,
  accept: fn(Str) -> Bool,
) -> Spelling? {
  claim if result is some(number) { @spells(number, text[..size]) }
  claim (old @written).is_prefix_of(@written)

  if @find(text, size) is some(known) { return known }
  if accept(rows.cell_text(text[..size])) { @add(text[..size]) } else { none }
}

// The same, for a cell that has already been taken out of its quotes.
pub fn Spellings.number_text(edit self, cell: Str, accept: fn(Str) -> Bool) -> Spelling? {
  claim if result is some(number) {
    number < @written.size and unquoted(@written[number]) == cell.bytes
  }

  claim (old @written).is_prefix_of(@written)

  proof rows.quotes_come_off(cell.bytes)
  written = concat(["\"", cell.replace("\"", "\"\""), "\"", [0; slack]])
  @number(written, written.size - slack, text => accept(text))
}

// Returns the number here of each of the other's cells, after adding those that are new.
pub simd fn Spellings.add_all(edit self, other: Spellings) -> List<Spelling> {
  claim result.size == other.written.size
  claim every at, number in result { @spells(number, other.written[at]) }
  claim (old @written).is_prefix_of(@written)

  var numbers = List<Spelling>()
  for start in other.starts {
    (text, size) = (other.entries[start + cell_offset..], Int(other.entries.load_le64(start)))
    numbers.push(@find(text, size) else @add(text[..size]))
  }

  numbers
}

fn Spellings.cell(self, spelling: Spelling) -> [u8] {
  claim @spells(spelling, result)

  start = @starts[spelling]
  @entries[start + cell_offset..][..Int(@entries.load_le64(start))]
}

// Looks up text[..size].
inline fn Spellings.find(self, text: [u8], size: Size) -> Spelling? {
  require size + slack <= text.size
  claim if result is some(number) { @spells(number, text[..size]) }

  home = hash(text, size)
  for probe in 0..max_probes {
    slot = @slots[(home + probe) & (@slots.size - 1)]
    if slot == 0 { break }
    if number_if_at(@entries, slot, text, size) is some(found) { return found }
  }

  none
}

// Returns the number in a slot's entry, if that's for this cell.
inline fn number_if_at(entries: [u8], slot: u32, text: [u8], size: Size) -> Spelling? {
  entry = entries[Int(slot) * entry_alignment..]
  (saved_size, number) = (entry.load_le64(0), entry.load_le32(number_offset))
  if saved_size == u64(size) and is_same(entry[cell_offset..], text, size) { number } else { none }
}

// Gives a cell the next number.
fn Spellings.add(edit self, cell: [u8]) -> Spelling {
  claim @written == old @written + [cell] and result == old @written.size

  spelling = Spelling(@size())
  start = add_entry(edit @entries, spelling, cell)
  @starts.push(start)
  @written = proof_only(@written + [cell])

  if @size() * slots_per_cell > @slots.size {
    @slots = List.filled(@slots.size * 2, u32(0))
    for earlier in 0..spelling { @give_slot(Spelling(earlier)) }
  }

  @give_slot(spelling)
  spelling
}

// Returns where the entry starts.
fn add_entry(edit entries: List<u8>, number: Spelling, cell: [u8]) -> Size {
  proved require entries.size >= slack and entries.size % entry_alignment == 0
  claim is_entry(entries, result, number, cell) and entries.size % entry_alignment == 0
  claim result == old entries.size - slack and entries[..result] == (old entries)[..result]

  start = entries.size - slack
  entries.truncate(start)
  entries.put_le64(u64(cell.size))
  entries.put_le32(number)
  entries.extend(cell)
  entries.grow_to(entries.size.round_up(entry_alignment) + slack, 0)
  start
}

fn Spellings.give_slot(edit self, spelling: Spelling) {
  claim @written == old @written

  start = @starts[spelling]
  eighths = u32.of(start / entry_alignment) else return
  home = hash(@entries[start + cell_offset..], @cell(spelling).size)
  for probe in 0..max_probes {
    edit slot = @slots[(home + probe) & (@slots.size - 1)]
    if slot == 0 {
      slot = eighths
      return
    }
  }
}

const golden_ratio: u64 = 0x9e37_79b9_7f4a_7c15

const salts: Block = [
  0x243f_6a88_85a3_08d3, 0x1319_8a2e_0370_7344, 0xa409_3822_299f_31d0, 0x082e_fa98_ec4e_6c89,
  0x4528_21e6_38d0_1377, 0xbe54_66cf_34e9_0c6c, 0xc0ac_29b7_c97c_50dd, 0x3f84_d5b5_b547_0917,
]

inline fn hash(text: [u8], size: Size) -> Size {
  var sum = hash_block(text, min(size, block_size))
  if size > block_size { sum ^= hash_rest(text, size) }
  Int((sum *% golden_ratio) >> 32)
}

simd fn hash_rest(text: [u8], size: Size) -> u64 {
  var sum = u64(0)
  for at in block_size..size by block_size {
    sum = (sum +% hash_block(text[at..], min(size - at, block_size))) *% golden_ratio
  }

  sum
}

// Multiplies the halves of each salted word, as UMAC does, which suits vector instructions.
inline fn hash_block(text: [u8], size: Size) -> u64 {
  require size <= block_size <= text.size

  kept = kept_bytes[block_size - size..][..block_size]
  var sum = u64(0)
  for k in 0..block_words {
    salted = (text.load_le64(8 * k) & kept.load_le64(8 * k)) ^ salts[k]
    sum = sum +% (salted & 0xffff_ffff) * (salted >> 32)
  }

  sum
}

inline fn is_same(a: [u8], b: [u8], size: Size) -> Bool {
  claim if result and size <= min(a.size, b.size) { a[..size] == b[..size] }

  (first, second) = (a[..block_size], b[..block_size])
  shared = first_set_bit(bitmask_x64(k => first[k] != second[k]))
  shared >= size or (shared == block_size and a[block_size..size] == b[block_size..size])
}

// From position `block_size - n`, this masks all but the first n bytes of a block.
const kept_bytes: [u8; 2 * block_size] = ones_then_zeros()

fn ones_then_zeros() -> [u8; 2 * block_size] {
  var bytes = [u8(0); 2 * block_size]
  bytes[..block_size].fill(0xff)
  bytes
}
