// Reads a sheet from a file or from standard input.
//
// A large file is cut at line endings into parts, which the cores read side by side. A cut may fall
// inside a quoted cell, but then the part before it ends with a quote open. After that or any other
// trouble, the file is read again in order, which finds its first bad line if it has one.

import cores
import io
import system
import ./claim_here { claim_here }
import ./rows { window_size }
import ./sheet { BadLine, Header, Sheet, Stretch, Wanted }

// Text is read in pieces that fit in a core's own cache.
const piece_size = 1 << 17

// A smaller part doesn't repay the start of a thread, and the paths that it has to learn again.
const least_part_size = 1 << 20

const byte_order_mark = "\u{feff}"

// Passes the rows to `add_stretch` or `add_row`, as `Sheet.add_text` does. Each part of the file
// has its own state, and these are returned in order. `may_join` says whether parts that were
// accepted one by one would also be accepted together.
pub fn read<S: Copy + Owned>(
  path: Path?,
  wanted: Wanted,
  start: S,
  add_stretch: concurrent fn(edit S, Stretch) -> Bool,
  add_row: concurrent fn(edit S, Sheet) fails BadLine,
  may_join: fn([S]) -> Bool,
  part_size: Size = least_part_size,
) -> List<S> {
  // Either all of the parts were read to their ends, or the whole file was.
  claim if succeeds {
    read_in_parts<S> returned some(_) or read_in_order returned _
  }

  claim if succeeds { Sheet.finish returned _ }
  claim if succeeds { result.size == 1 or may_join(result) }

  // Either way, it reads all of the file.
  claim before read_in_order(reader) { reader.position() == 0 and reader.end == system.no_limit }
  claim before read_in_parts(_, size) { last io.File.size returned size }

  opened = if path is some(name) { io.open(name) } else { io.open_stdin() }
  file = take opened else return [read_in_order(io.stdin(), wanted, start, add_stretch, add_row)]
  if file.stat().kind is not :file {
    return [read_in_order(file.into_reader(), wanted, start, add_stretch, add_row)]
  }

  // A file that was written over meanwhile could give some rows of each version.
  file.fail_if_changed(() => {
    size = file.size()
    count = min(cores.count(), size / part_size)
    if count > 1
        and (read_in_parts(file, size, count, wanted, start, add_stretch, add_row) catch _ { none })
          is some(parts)
        and may_join(parts) {
      return parts
    }

    [read_in_order(file.reader(), wanted, start, add_stretch, add_row)]
  })
}

fn read_in_order<S: Copy>(
  take reader: io.Reader,
  wanted: Wanted,
  take state: S,
  add_stretch: fn(edit S, Stretch) -> Bool,
  add_row: fn(edit S, Sheet) fails BadLine,
) -> S {
  claim if succeeds { last io.Reader.fill returned 0 }
  claim if succeeds { is_accepted_to_end() }
  claim before Sheet.add_text { Sheet.finish never called }

  // The sheet is given each byte once, and in order.
  claim if succeeds { io.Reader.fill never failed }
  claim before Sheet.finish(sheet) {
    every contents: List<u8> {
      if io.holds(reader.name, contents) and is_at_start(reader, contents) {
        sheet.given == contents[mark_size(contents)..]
      }
    }
  }

  var sheet = Sheet(wanted), pieces = Pieces()
  skip_byte_order_mark(edit reader)
  loop {
    invariant reader.name == (old reader).name and reader.end == (old reader).end
    invariant every contents: List<u8> {
      if io.holds(reader.name, contents) and is_at_start(old reader, contents) {
        mark_size(contents) <= reader.position() <= contents.size
          and sheet.given + pieces.waiting() == contents[mark_size(contents)..reader.position()]
      }
    }

    edit room = pieces.room()
    size = min(reader.fill(1), room.size)
    room[..size].copy_from(reader.buffered()[..size])
    reader.skip(size)
    pieces.pass_on(size, edit sheet, edit state, add_stretch, add_row)
    if size == 0 { break }
  }

  sheet.finish()
  state
}

// Whether all of a file is still to come from this reader.
spec fn is_at_start(reader: io.Reader, contents: [u8]) -> Bool {
  reader.position() == 0 and contents.size <= reader.end
}

spec fn mark_size(contents: [u8]) -> Int {
  if contents.starts_with(byte_order_mark) { byte_order_mark.size } else { 0 }
}

// No row was refused, and nor was the way that the text ended.
spec fn is_accepted_to_end() -> Bool { Sheet.add_text never failed and Sheet.finish returned _ }

// Returns none if the file has no rows, or has become shorter.
fn read_in_parts<S: Copy + Owned>(
  file: io.File,
  size: Size,
  count: Int,
  wanted: Wanted,
  start: S,
  add_stretch: concurrent fn(edit S, Stretch) -> Bool,
  add_row: concurrent fn(edit S, Sheet) fails BadLine,
) -> List<S>? {
  require count >= 1
  claim if succeeds and result is some(states) {
    states.size == count and read_part.calls.size == count and read_part never failed
  }

  claim before read_part(_, from, to) {
    any cut returned some(parts) { parts.has((from, to)) }
  }

  claim before cut(_, end) { end == size }

  // No failed read is ignored on the way to the parts.
  claim if succeeds {
    skip_byte_order_mark never failed
      and io.Reader.read_until never failed
      and io.Reader.seek never failed
  }

  claim if succeeds and result is not none { Sheet.finish returned _ }

  var reader = file.reader(max_bytes: size), top = Sheet(wanted)
  skip_byte_order_mark(edit reader)
  while top.header is none {
    line = try reader.read_until('\n')
    _ = top.add_line(line.strip_suffix("\r") else line)
  }

  // A CR at the very end of a file isn't part of a line ending.
  if reader.position() == size { return none }
  header = try top.header

  parts = try cut(edit reader, size, count)
  cores.map(parts, ((from, to)) => read_part(file, from, to, header, start, add_stretch, add_row))
}

// Cuts the rest of a file at line endings. Returns none if it has become shorter.
fn cut(edit reader: io.Reader, size: Size, count: Int) -> List<(Int, Int)>? {
  require count >= 1

  // Each byte is in just one part.
  claim if succeeds and result is some(parts) {
    parts.size == count
      and parts[0].0 == (old reader).position()
      and (every at in 1..count { parts[at].0 == parts[at - 1].1 })
      and parts[count - 1].1 == size
  }

  var parts = List<(Int, Int)>()
  for number in 1..count + 1 {
    invariant if number == 1 {
      reader.position() == (old reader).position()
    } else {
      parts[0].0 == (old reader).position() and parts[number - 2].1 == reader.position()
    }

    from = reader.position()
    _ = reader.seek(max(from, size * number / count))
    _ = reader.read_until('\n')
    parts.push((from, reader.position()))
  }

  if reader.position() == size { parts } else { none }
}

fn read_part<S: Copy>(
  file: io.File,
  from: Int,
  to: Int,
  header: Header,
  take state: S,
  add_stretch: fn(edit S, Stretch) -> Bool,
  add_row: fn(edit S, Sheet) fails BadLine,
) -> S {
  claim if succeeds { is_accepted_to_end() }
  claim before Sheet.add_text { Sheet.finish never called }

  // The sheet is given each of the part's bytes once, and in order.
  claim if succeeds { io.File.read_at never failed }
  claim before Sheet.finish(sheet) {
    every contents: List<u8> {
      if io.holds(file.name, contents) { is_between(sheet.given, contents, from, to) }
    }
  }

  var sheet = Sheet.under(header), pieces = Pieces(), at = from
  loop {
    invariant every contents: List<u8> {
      if io.holds(file.name, contents) {
        is_between(sheet.given + pieces.waiting(), contents, from, at)
      }
    }

    edit room = pieces.room()
    size = min(to - at, room.size)
    if file.read_at(at, edit room[..size]) < size { fail file.error(:changed) }
    at += size
    pieces.pass_on(size, edit sheet, edit state, add_stretch, add_row)
    if size == 0 { break }
  }

  claim_here(proof_only(at == to))
  sheet.finish()
  state
}

// Whether this is the text between two places in a file.
spec fn is_between(text: [u8], contents: [u8], from: Int, to: Int) -> Bool {
  if from == to {
    text.size == 0
  } else {
    0 <= from < to <= contents.size and text == contents[from..to]
  }
}

fn skip_byte_order_mark(edit reader: io.Reader) {
  claim if succeeds { io.Reader.fill never failed }

  _ = reader.fill(byte_order_mark.size)
  if reader.buffered().starts_with(byte_order_mark) { reader.skip(byte_order_mark.size) }
}

// Takes text in pieces, and passes it on in whole lines, as `Sheet.add_text` needs. The first
// `held` bytes are waiting for their line to end.
type Pieces { buffer: List<u8>, held: Size }
  claim @held + piece_size + window_size <= @buffer.size

fn Pieces.new() -> Pieces {
  Pieces { buffer: List.filled(piece_size + window_size, 0), held: 0 }
}

spec fn Pieces.waiting(self) -> [u8] { @buffer[..@held] }

// Where to put the next piece.
fn Pieces.room(self) -> edit [u8] { @buffer[@held..@held + piece_size] }

// Takes a piece of this size from the start of the room. An empty one ends the text.
inline fn Pieces.pass_on<S>(
  edit self,
  size: Size,
  edit sheet: Sheet,
  edit state: S,
  add_stretch: fn(edit S, Stretch) -> Bool,
  add_row: fn(edit S, Sheet) fails BadLine,
) {
  require size <= piece_size

  // Each byte is passed on once, and in order, and none is left at the end.
  claim if succeeds {
    sheet.given + @waiting() == old sheet.given + (old @buffer)[..old @held + size]
      and (size > 0 or @held == 0)
  }

  // No line is cut in two.
  claim before Sheet.add_text(_, text, end) { size == 0 or text.get(end - 1) == '\n' }

  if size == 0 {
    sheet.add_text(@buffer, @held, edit state, add_stretch, add_row)
    @held = 0
  } else if @room()[..size].find_last('\n') is some(last) {
    end = @held + last + 1
    sheet.add_text(@buffer, end, edit state, add_stretch, add_row)
    @held = size - last - 1
    @buffer.copy_items(end, 0, @held)
  } else {
    @held += size
  }

  @buffer.grow_to(@held + piece_size + window_size, 0)
}
