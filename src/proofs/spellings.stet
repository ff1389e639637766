// What a table's bytes have to hold.

part of spellings

spec fn are_entries(entries: [u8], starts: [Size], written: [List<u8>]) -> Bool {
  entries.size >= entry_alignment + slack
    and entries.size % entry_alignment == 0
    and entries.load_le64(0) == u64.max_value()
    and starts.size == written.size
    and every number in 0..starts.size {
      is_entry(entries, starts[number], number, written[number])
    }
}

spec fn is_entry(entries: [u8], start: Int, number: Int, cell: [u8]) -> Bool {
  start >= 0
    and start % entry_alignment == 0
    and start + cell_offset + cell.size + slack <= entries.size
    and entries.load_le64(start) == cell.size
    and entries.load_le32(start + number_offset) == number
    and entries[start + cell_offset..start + cell_offset + cell.size] == cell
}

spec fn is_slot(entries: [u8], starts: [Size], slot: u32) -> Bool {
  at = Int(slot) * entry_alignment
  slot == 0
    or (at + cell_offset + slack <= entries.size
      and entries.load_le32(at + number_offset) < starts.size
      and starts[entries.load_le32(at + number_offset)] == at)
}
