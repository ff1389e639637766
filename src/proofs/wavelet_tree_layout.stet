// Where `family` puts each part of each node.

part of wavelet_tree

spec data Layout { siblings: List<Subtree>, parent_entries: Size, parent_entry_at: List<u32> }

// How far past the family's start a node's bit vector is.
spec fn Layout.body_at(self, number: Int) -> Int {
  claim result > 0
  decreases number

  earlier = @siblings.get(number - 1) else return 1 + @siblings.size * record_size
  @body_at(number - 1) + bit_vector.byte_size(@parent_entries) + earlier.sums.size
}

spec fn Layout.children_at(self, number: Int) -> Int {
  claim result > 0
  decreases number

  earlier = @siblings.get(number - 1) else return @body_at(@siblings.size)
  @children_at(number - 1) + joined(earlier.descendants).size
}

proof fn bodies_add_up(layout: Layout, count: Int) {
  require 0 <= count <= layout.siblings.size

  spec bits_size = bit_vector.byte_size(layout.parent_entries)
  claim layout.body_at(count)
    == 1
      + layout.siblings.size * record_size
      + layout.siblings[..count].sum(node => bits_size + node.sums.size)

  decreases count

  if count > 0 { bodies_add_up(layout, count - 1) }
}

// Which of its parent's entries a node has.
spec fn Layout.entries_of(self, node: Subtree) -> List<u32> {
  node.entries.positions.map(position => @parent_entry_at.get(position) else 0)
}

spec fn is_record(file: [u8], at: Int, node: Subtree, bits_at: Int, children_at: Int) -> Bool {
  0 <= at <= file.size - record_size
    and file.load_le32(at) == node.first
    and file.load_le32(at + 4) == node.last
    and file.load_le32(at + 8) == node.entries.positions.size
    and file.load_le64(at + bits_field) == bits_at
    and file.load_le64(at + children_field) == children_at
}

spec fn Layout.has_record(self, file: [u8], start: Int, number: Int) -> Bool {
  node = @siblings.get(number) else return false
  is_record(file, start + 1 + number * record_size, node, @body_at(number), @children_at(number))
}

spec fn Layout.has_body(self, file: [u8], start: Int, number: Int) -> Bool {
  node = @siblings.get(number) else return false
  bits_at = start + @body_at(number)
  sums_at = bits_at + bit_vector.byte_size(@parent_entries)
  0 <= bits_at
    and sums_at + node.sums.size <= file.size
    and file[sums_at..sums_at + node.sums.size] == node.sums
    and if is_rising(@entries_of(node)) {
      bit_vector.is_row(file[bits_at..sums_at], @parent_entries, @entries_of(node))
    }
}

spec fn Layout.has_children(self, file: [u8], start: Int, number: Int) -> Bool {
  node = @siblings.get(number) else return false
  appears_at(file, joined(node.descendants), start + @children_at(number))
}

spec fn Layout.is_at(self, file: [u8], start: Int) -> Bool {
  0 <= start < file.size and file[start] == @siblings.size and every number in 0..@siblings.size {
    @has_record(file, start, number)
      and @has_body(file, start, number)
      and @has_children(file, start, number)
  }
}

proof fn record_moves(layout: Layout, bytes: [u8], file: [u8], start: Int, number: Int) {
  require layout.has_record(bytes, 0, number), appears_at(file, bytes, start)
  claim layout.has_record(file, start, number)
}

proof fn sizes_add_up(pieces: [List<u8>]) {
  claim pieces.sum(piece => piece.size) == joined(pieces).size
  decreases pieces.size

  if pieces.size > 0 { sizes_add_up(pieces[..pieces.size - 1]) }
}

// A family means the same wherever it is in a file.
proof fn layout_moves(layout: Layout, bytes: [u8], file: [u8], start: Int) {
  require layout.is_at(bytes, 0), appears_at(file, bytes, start)
  claim layout.is_at(file, start)
}
