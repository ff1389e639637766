// An index as it's saved: a signature, a version, the sizes of its two outlines in 8 bytes each,
// those outlines, the wavelet tree, and then a CRC-32C of all that. Numbers are little-endian.
// A dated index has a version of its own, with a third size, and its calendar after the outlines.
//
// The first release had no version, and put a whole index in the Bytes format after the signature.

import bytes
import cores
import crc
import io
import ./budget_spec { Budget }
import ./calendar { Calendar }
import ./checksum
import ./claim_here { claim_here }
import ./first_format/saved_index
import ./index { Index }
import ./outline { Outline }
import ./period { Periods }
import ./store { read_into, read_span }
import ./tally { Span, tile }
import ./wavelet_tree { joined }

pub const signature = "spending index\n"

// The first release's files have 0x84 here.
const undated_version: u8 = 2
const dated_version: u8 = 3

const sizes_start = signature.size + 1
const undated_top_size = sizes_start + 2 * 8
const dated_top_size = sizes_start + 3 * 8
const checksum_size = 4

pub table Unreadable | message: LogLine {
  not_an_index       | "this isn't an index. Make one with `spending build`"
  damaged            | "the index is damaged. Build it again"
}

pub Unreadable is Shown {
  fn text(self) -> LogLine { @message }
}

// Whether a file ends with the checksum of all that comes before.
pub spec fn is_intact(file: [u8]) -> Bool {
  file.size >= 4 and file.load_le32(file.size - 4) == crc.crc32c_of(0, file[..file.size - 4])
}

// No change to any one byte goes unnoticed.
pub proof fn damage_shows(file: [u8], at: Int, byte: u8) {
  require is_intact(file), 0 <= at < file.size, byte != file[at]
  claim not is_intact(file.with_item_at(at, byte))

  end = file.size - 4
  if at < end { crc.crc32c_shows_change(0, file[..end], at, byte) }
}

// Whether a file has these outlines, this calendar or none, and this tree.
pub spec fn has_parts(
  file: [u8],
  departments: Outline,
  purposes: Outline,
  dates: Calendar?,
  tree: [u8],
) -> Bool {
  outlines_start = if dates is none { undated_top_size } else { dated_top_size }
  purposes_start = outlines_start + departments.bytes.size
  calendar_start = purposes_start + purposes.bytes.size
  tree_start = calendar_start + if dates is some(listed) { listed.byte_size() } else { 0 }
  file.size == tree_start + tree.size + checksum_size
    and file[..signature.size] == signature.bytes
    and file[signature.size] == (if dates is none { undated_version } else { dated_version })
    and file.load_le64(sizes_start) == departments.bytes.size
    and file.load_le64(sizes_start + 8) == purposes.bytes.size
    and file[outlines_start..purposes_start] == departments.bytes
    and file[purposes_start..calendar_start] == purposes.bytes
    and file[tree_start..tree_start + tree.size] == tree
    and if dates is some(listed) {
      file.load_le64(sizes_start + 16) == listed.byte_size()
        and listed.is_saved_as(file[calendar_start..tree_start])
    }
}

// Whether a budget's file is an index of it, as `build` makes one. It has no periods yet.
pub spec fn is_saved(budget: Budget) -> Bool {
  has_parts(
    budget.saved.file, budget.departments, budget.purposes, budget.calendar, budget.saved.tree,
  )
    and is_intact(budget.saved.file)
    and budget.periods == Periods {}
    and wavelet_tree.is_tree_of(budget.saved.tree, budget.position_count(), budget.saved.points)
}

// Returns a file in pieces, which are never copied into one list.
pub fn encode(
  departments: Outline,
  purposes: Outline,
  dates: Calendar?,
  take tree: List<List<u8>>,
) -> List<List<u8>> {
  claim has_parts(joined(result), departments, purposes, dates, joined(old tree))
    and is_intact(joined(result))

  saved_dates: List<u8> = dates?.to_bytes() else []
  var top = concat([signature, [if dates is none { undated_version } else { dated_version }]])
  top.put_le64(u64(departments.bytes.size))
  top.put_le64(u64(purposes.bytes.size))
  if dates is not none { top.put_le64(u64(saved_dates.size)) }

  spec body = top + departments.bytes + purposes.bytes + saved_dates + joined(tree)
  var pieces: List<List<u8>> = [top, departments.bytes, purposes.bytes, saved_dates]
  pieces.append(tree)
  prove joined(pieces) == body
  sum = checksum_of_all(pieces)
  var last = List<u8>()
  last.put_le32(sum)
  spec ending = last
  pieces.push(last)
  prove joined(pieces) == body + ending and joined(pieces)[..body.size] == body
  prove joined(pieces).load_le32(body.size) == sum
  pieces
}

fn checksum_of_all(pieces: [List<u8>]) -> u32 {
  claim result == crc.crc32c_of(0, joined(pieces))

  var sum = u32(0)
  for piece in pieces { sum = crc.crc32c(sum, piece) }
  sum
}

// Linux caches a file in larger blocks if it was written in large, aligned ones. Every later
// command reads all of the file, and takes about a tenth less time that way.
const write_size = 1 << 18

// Passes a file's pieces to `add`, in whole blocks.
pub fn write<E>(pieces: [List<u8>], add: fn([u8]) fails E, block_size: Size = write_size) {
  var block = List<u8>()
  spec var written = List<u8>()
  for at, piece in pieces {
    var rest = piece[..]
    while not rest.is_empty() {
      invariant written + block + rest == joined(pieces[..at + 1])

      taken = rest.first_items(block_size - block.size)
      block.extend(taken)
      rest = rest[taken.size..]
      if block.size == block_size {
        add(block)
        spec written += block
        block.clear()
      }
    }
  }

  claim_here(proof_only(written + block == joined(pieces)))
  add(block)
}

pub fn decode(take file: List<u8>) -> Index {
  claim if succeeds { is_intact(file) }
  claim every budget: Budget {
    if succeeds and is_saved(budget) and file == budget.saved.file {
      result.has_outlines(budget)
        and result.periods == Periods {}
        and result.lines is :in_memory(_, _)
        and result.lines.leads_to(budget.saved)
    }
  }

  if not file.starts_with(signature) { fail Unreadable.not_an_index }
  end = file.size - checksum_size
  if end < signature.size or file.load_le32(end) != crc.crc32c(0, file[..end]) {
    fail Unreadable.damaged
  }

  layout = find_layout(file, end) else return decode_first_format(file[signature.size..end])
  Layout { departments, purposes, dates, tree } = layout
  Index(
    outline_from(file[departments.start..departments.end]),
    outline_from(file[purposes.start..purposes.end]),
    if dates is some(span) { calendar_from(file[span.start..span.end]) } else { none },
    :in_memory(file, tree.start),
  )
}

// A file that's larger than this is checked in pieces of this size, on all cores.
const usual_piece_size = 1 << 20

// A piece passes through a buffer that fits in a core's own cache.
const buffer_size = 1 << 16

// Passes `ask` an index that keeps to these periods. All of the file is checked first, but of a
// large one only the outlines and the calendar are kept, and the tree is read again where the
// questions lead.
pub fn with_open<R: Owned, E>(
  path: Path,
  periods: Periods,
  ask: fn(Index) -> R fails E | io.Error,
  piece_size: Size = usual_piece_size,
) -> R {
  file = io.open(path)
  before = file.stat()
  var index = open_checked(file, before, piece_size)
  index.keep_to(periods)
  claim_here(proof_only(index.periods == periods))
  answer = ask(index)

  // Each read of the tree was checked, but a change may have come after the last of them.
  if index.lines is :on_disk(opened, _, _) { store.fail_if_changed(opened, before) }
  answer
}

// Every index that a command answers from comes from here.
pub fn open_checked(take file: io.File, stat: io.Stat, piece_size: Size) -> Index {
  claim never uses files except [files.read]

  // This is about a file that stays as it is, with the size that `stat` gives, while it's checked.
  claim every contents: List<u8> {
    if succeeds
        and io.holds(file.name, contents)
        and (stat.kind is not :file or stat.size == contents.size) {
      is_intact(contents)
    }
  }

  // The index stands for the budget that its file was built from.
  claim every budget: Budget {
    if succeeds
        and is_saved(budget)
        and io.holds(file.name, budget.saved.file)
        and budget.saved.file.size <= 1 << 48
        and (stat.kind is not :file or stat.size == budget.saved.file.size) {
      result.is_of(budget)
    }
  }

  if stat.kind is not :file or stat.size <= piece_size { return decode(file.read_all()) }
  open_large(file, stat, piece_size)
}

fn open_large(take file: io.File, stat: io.Stat, piece_size: Size) -> Index {
  claim every contents: List<u8> {
    if succeeds and io.holds(file.name, contents) and stat.size == contents.size {
      is_intact(contents)
    }
  }

  claim every budget: Budget {
    if succeeds
        and is_saved(budget)
        and io.holds(file.name, budget.saved.file)
        and stat.size == budget.saved.file.size <= 1 << 48 {
      result.is_of(budget)
    }
  }

  size: Size = stat.size
  top = read_span(file, Span { start: 0, end: min(dated_top_size, size) })
  if not top.starts_with(signature) { fail Unreadable.not_an_index }

  end = size - checksum_size
  layout = find_layout(top, end) else return decode(file.read_all())

  // Such large outlines can make for very many totals, and the tree adds little to what's held.
  if layout.tree.size() < 4 * layout.purposes.end { return decode(file.read_all()) }

  pieces = pieces_of(layout, piece_size)
  checked = check_pieces(file, pieces, layout)
  sum = join_pieces(top[..layout.departments.start], pieces, checked)
  if read_span(file, Span { start: end, end: size }).load_le32(0) != sum { fail Unreadable.damaged }
  (departments, purposes, dates) = sections_in(checked, layout)
  Index(departments, purposes, dates, :on_disk(file, layout.tree, stat))
}

// Each outline and any calendar is a piece by itself, and the tree is cut into many.
fn pieces_of(layout: Layout, piece_size: Size) -> List<Span> {
  require piece_size > 0
  claim tile(result, layout.departments.start, layout.tree.end)

  var pieces: List<Span> = [layout.departments, layout.purposes]
  if layout.dates is some(span) { pieces.push(span) }
  var start = layout.tree.start
  while start < layout.tree.end {
    piece = Span { start, end: min(start + piece_size, layout.tree.end) }
    pieces.push(piece)
    start = piece.end
  }

  pieces
}

// A piece's checksum, and what's kept of its bytes.
data Checked { sum: u32, kept: Kept }

// Nothing is kept of the tree, or of a piece that can't be read as what it should be.
type Kept = departments(Outline) | purposes(Outline) | dates(Calendar) | nothing

spec fn Kept.is_read_from(self, contents: [u8], layout: Layout) -> Bool {
  if layout.tree.start > contents.size { return true }
  match self {
    :departments(found) => found.bytes == contents[layout.departments.start..layout.departments.end]
    :purposes(found) => found.bytes == contents[layout.purposes.start..layout.purposes.end]
    :dates(found) =>
      layout.dates is some(span) and found.is_saved_as(contents[span.start..span.end])
    :nothing => true
  }
}

spec fn has_kept(checked: [Checked], kept: Kept) -> Bool {
  any piece in checked { identical(piece.kept, kept) }
}

// Returns the departments, the purposes, and the calendar if the layout has one.
fn sections_in(take checked: List<Checked>, layout: Layout) -> (Outline, Outline, Calendar?) {
  claim if succeeds {
    has_kept(old checked, :departments(result.0))
      and has_kept(old checked, :purposes(result.1))
      and (result.2 is none) == (layout.dates is none)
      and if result.2 is some(found) { has_kept(old checked, :dates(found)) }
  }

  var departments: Outline? = none, purposes: Outline? = none, dates: Calendar? = none
  for piece in take checked {
    // Whatever has been found so far came from one of the pieces.
    invariant if departments is some(found) { has_kept(old checked, :departments(found)) }
    invariant if purposes is some(found) { has_kept(old checked, :purposes(found)) }
    invariant if dates is some(found) { has_kept(old checked, :dates(found)) }

    match take piece.kept {
      :departments(found) => departments = found
      :purposes(found) => purposes = found
      :dates(found) => dates = found
      :nothing => {}
    }
  }

  if (dates is none) != (layout.dates is none) { fail Unreadable.damaged }
  (take departments else fail Unreadable.damaged, take purposes else fail Unreadable.damaged, dates)
}

spec fn is_checksum(sum: u32, contents: [u8], piece: Span) -> Bool {
  piece.start == piece.end and sum == 0
    or piece.end <= contents.size and sum == crc.crc32c_of(0, contents[piece.start..piece.end])
}

spec fn are_checksums(checked: [Checked], contents: [u8], pieces: [Span]) -> Bool {
  checked.size == pieces.size
    and every at in 0..pieces.size { is_checksum(checked[at].sum, contents, pieces[at]) }
}

fn check_pieces(file: io.File, pieces: [Span], layout: Layout) -> List<Checked> {
  claim every contents: List<u8> {
    if succeeds and io.holds(file.name, contents) { are_checksums(result, contents, pieces) }
  }

  claim every contents: List<u8> {
    if succeeds and io.holds(file.name, contents) {
      every piece in result { piece.kept.is_read_from(contents, layout) }
    }
  }

  cores.map(pieces, piece => check_piece(file, piece, layout))
}

fn check_piece(file: io.File, piece: Span, layout: Layout) -> Checked {
  claim every contents: List<u8> {
    if succeeds and io.holds(file.name, contents) {
      is_checksum(result.sum, contents, piece) and result.kept.is_read_from(contents, layout)
    }
  }

  if piece.end > layout.tree.start {
    return Checked { sum: checksum_of(file, piece), kept: :nothing }
  }

  saved = read_span(file, piece)
  Checked { sum: crc.crc32c(0, saved), kept: kept_of(saved, piece, layout) }
}

fn kept_of(take saved: List<u8>, piece: Span, layout: Layout) -> Kept {
  if piece == layout.dates {
    return :dates(Calendar.from_bytes(saved) else return :nothing)
  }

  if piece == layout.departments {
    return :departments(Outline.from_bytes(saved) else return :nothing)
  }

  if piece == layout.purposes {
    return :purposes(Outline.from_bytes(saved) else return :nothing)
  }

  :nothing
}

fn checksum_of(file: io.File, piece: Span) -> u32 {
  claim every contents: List<u8> {
    if succeeds and io.holds(file.name, contents) { is_checksum(result, contents, piece) }
  }

  var buffer = List.filled(min(buffer_size, piece.size()), u8(0)), sum = u32(0), at = piece.start
  while at < piece.end {
    edit room = buffer.first_items(piece.end - at)
    read_into(file, at, edit room)
    sum = crc.crc32c(sum, room)
    at += room.size
  }

  sum
}

// Returns the checksum of a file's top and all of its pieces.
fn join_pieces(top: [u8], pieces: [Span], checked: [Checked]) -> u32 {
  proved require pieces.size > 0 and tile(pieces, top.size, pieces[pieces.size - 1].end)
  spec end = pieces[pieces.size - 1].end
  claim every contents: List<u8> {
    if top.is_prefix_of(contents) and are_checksums(checked, contents, pieces) {
      end <= contents.size and result == crc.crc32c_of(0, contents[..end])
    }
  }

  var sum = crc.crc32c(0, top)
  spec var done = top.size
  for at, piece in pieces {
    invariant done == if at == 0 { top.size } else { pieces[at - 1].end }
    invariant every contents: List<u8> {
      if top.is_prefix_of(contents) and are_checksums(checked, contents, pieces) {
        done <= contents.size and sum == crc.crc32c_of(0, contents[..done])
      }
    }

    prove every contents: List<u8> {
      if piece.end <= contents.size {
        crc.crc32c_of(crc.crc32c_of(0, contents[..piece.start]), contents[piece.start..piece.end])
          == crc.crc32c_of(0, contents[..piece.end])
      }
    } by {
      checksum.carries_on(contents, 0, piece.start, piece.end)
    }

    sum = checksum.join(sum, checked[at].sum, piece.size())
    spec done = piece.end
  }

  sum
}

// Where a file has its outlines, any calendar and its tree, which follow one another.
data Layout { departments: Span, purposes: Span, dates: Span?, tree: Span }
  where departments.end == purposes.start,
    purposes.end == (dates?.start else tree.start),
    (dates?.end else purposes.end) == tree.start

// Takes the first bytes of a file, whose checksum starts at `end`. Returns none if it has no
// version.
fn find_layout(top: [u8], end: Int) -> Layout? {
  is_dated = top.get(signature.size) == dated_version
  if not is_dated and top.get(signature.size) != undated_version { return none }

  start = if is_dated { dated_top_size } else { undated_top_size }
  departments = span_from(start, top.le_i64(sizes_start), end)
  purposes = span_from(departments.end, top.le_i64(sizes_start + 8), end)
  dates: Span? = if is_dated {
    span_from(purposes.end, top.le_i64(sizes_start + 16), end)
  } else {
    none
  }

  Layout { departments, purposes, dates, tree: Span { start: dates?.end else purposes.end, end } }
}

fn span_from(start: Size, saved_size: Int?, limit: Int) -> Span {
  size = saved_size else fail Unreadable.damaged
  if not (0 <= size <= limit - start) { fail Unreadable.damaged }
  Span { start, end: start + size }
}

fn outline_from(take saved: List<u8>) -> Outline {
  Outline.from_bytes(saved) else fail Unreadable.damaged
}

fn calendar_from(saved: [u8]) -> Calendar {
  Calendar.from_bytes(saved) else fail Unreadable.damaged
}

fn decode_first_format(encoded: [u8]) -> Index {
  saved = bytes.try_decode<saved_index.Index>(encoded) else fail Unreadable.damaged
  Index(saved.departments.upgraded(), saved.purposes.upgraded(), none, :first_format(saved))
}
